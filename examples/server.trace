# A tiny server handles two requests. Its cache only ever needs the latest page.
call serve
  cache = new 64

  call handle cache
    request = new 2000
    request.cache = cache     # It only points up, but that ties it to the cache.
    page = call render
      html = new 300
      scratch = new 8000
      scratch.output = html   # The scratch space now goes wherever the page does.
    return html
    cache.latest = page
  return

  call handle cache
    request = new 2000        # This one links to nothing, and is freed on time.
    page = call render
      html = new 500
    return html
    cache.latest = page       # The first page is garbage now, but it can't leave the group.
  return
