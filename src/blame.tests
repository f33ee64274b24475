import server/scenarios
import ./testing/command { output }
import ./testing/histories { expect_same_blame, history_of }
import ./testing/random_traces { random_run, tight_run }
import ./testing/situations { OwnCall, reached_by }

with scenarios

// Returns the line and the byte-steps of each link.
fn charges(text: Str, heap_size: Int? = none) -> List<(Int, i128)> {
  history = history_of(text.lines().map(line => "{line}"), heap_size)
  costs = assign(history, :line).costs
  List.filled_by(costs.size, number => (Int(history.links[number].line), costs[number].byte_steps))
}

test "garbage that waits only for its own call is no write's fault" {
  blame = assign(history_of(["call f", "a = new 10", "a = null", "a = null", "return"]), :line)
  expect blame == Blame { grouping: :line, own_calls: 20, writes: 0, costs: [] }
}

test "a dead structure is charged to the write that ties it down, and not to those inside it" {
  expect charges("""
    call handle
      request = new 10
      body = new 100
      request.body = body
      global.last = request
    return
    global.last = null
    a = null
    """)
    == [(4, 0), (5, 220)]
}

test "scratch that points at a result is charged to that write, and not to the result's" {
  expect charges("""
    call build
      result = new 1
      scratch = new 100
      scratch.owner = result
      global.result = result
    return
    """)
    == [(4, 100), (5, 0)]
}

test "a write within one call is charged when a return drags its garbage along" {
  expect charges("""
    call outer
      call inner
        result = new 1
        scratch = new 100
        scratch.owner = result
      return result
      a = null
    return
    """)
    == [(5, 200)]
}

test "an object that's read back and returned is still charged to the write that cached it" {
  last_return = each("return", "return item")
  expect charges("""
    call put
      item = new 100
      global.cached = item
    return
    call get
      item = global.cached
    {last_return}
    global.cached = null
    a = null
    """)
    == [(3, 200)]
}

test "of two writes that hold the same garbage, the earlier pays while its object stays" {
  expect charges("""
    call outer
      near = new 1
      call inner near
        scratch = new 100
        scratch.near = near
        scratch.far = global
      return
      a = null
    return
    """)
    == [(5, 200), (6, 101)]
}

test "a write that merged nothing isn't charged, though it would be without the one before it" {
  expect charges("call f\na = new 10\na.x = global\na.y = global\nreturn") == [(3, 10)]
  expect charges("call f\na = new 10\n# removed\na.y = global\nreturn") == [(4, 10)]
}

test "a cost can pass what an Int holds" {
  expect charges("call f\na = new {Int.max_value()}\na.x = global\nreturn\na = null\na = null")
    == [(3, i128(Int.max_value()) * 3)]
}

test "an object that was collected is a reason to stay until its own call returns" {
  text = """
    call outer
      near = new 50
      call inner near
        item = new 10
        item.near = near
        global.item = item
      return
      item = global.item
      item.near = null
      near = null
      item = new 45       # A heap of 100 bytes collects `near` here.
      global.item = null
      item = null
    return
    """
  expect charges(text) == [(5, 20), (6, 60)]
  expect charges(text, heap_size: 100) == [(5, 20), (6, 10)]
}

test "a getter doesn't hide the write that cached its object" {
  input = """
    call put
      item = new 100
      global.cached = item
    return
    x = call get
      item = global.cached
    return item
    x = null
    global.cached = null
    x = null
    """
  expect output("", input) == """
    10 steps, 1 object

    Bytes at the end
      freed              0    0.0%
      live               0    0.0%
      needlessly kept  100  100.0%
      allocated        100  100.0%

    Most bytes held at once
      exact collection  100  after step 2
      contaminated      100  after step 2  1.00x as much

    Garbage waited, in byte-steps
      for its own call to return    0    0.0%
      because of writes           200  100.0%

    Writes that kept the most bytes waiting longest
      byte-steps   share  most bytes  steps  line  in   write
             200  100.0%         100      2     3  put  global.cached = item

    """
}

test "the return that moves a group gives its object to the caller, and no other member" {
  input = """
    call outer
      r = call first
        box = call make
          box = new 16
          item = new 100
          box.item = item
        return box
        item = box.item
      return item   # This return is what moves the group.
      r = null
      r = null
    return
    """
  expect output("", input) == """
    12 steps, 2 objects

    Bytes at the end
      freed            116  100.0%
      live               0    0.0%
      needlessly kept    0    0.0%
      allocated        116  100.0%

    Most bytes held at once
      exact collection  116  after step 5
      contaminated      116  after step 5  1.00x as much

    Garbage waited, in byte-steps
      for its own call to return  200  80.6%
      because of writes            48  19.4%

    Writes that kept the most bytes waiting longest
      byte-steps  share  most bytes  steps  line  in    write
              48  19.4%          16      3     6  make  box.item = item

    """
}

test "an object that its own call returns goes to the caller, though its group is older" {
  input = """
    call handle
      page = call render
        html = new 300
        html.settings = global
      return html   # Its own call returns it, though its group is older.
      page = null
      page = null
    return
    x = null
    x = null
    """
  expect output("", input) == """
    10 steps, 1 object

    Bytes at the end
      freed              0    0.0%
      live               0    0.0%
      needlessly kept  300  100.0%
      allocated        300  100.0%

    Most bytes held at once
      exact collection  300  after step 3
      contaminated      300  after step 3  1.00x as much

    Garbage waited, in byte-steps
      for its own call to return  600  40.0%
      because of writes           900  60.0%

    Writes that kept the most bytes waiting longest
      byte-steps  share  most bytes  steps  line  in      write
             900  60.0%         300      3     4  render  html.settings = global

    """
}

test "a loop that's cut short, and reads its cache through two getters" {
  input = """
    call main
      cache = new 64
      call refresh cache
        page = new 4000
        cache.latest = page
      return
      p = call fetch cache
        r = call get cache
          page = cache.latest
        return page
      return r
      p = null
      call refresh cache
        page = new 4000
        cache.latest = page
      return
      p = call fetch cache
        r = call get cache
          page = cache.latest
        return page
      return r
      p = null
      call refresh cache
        page = new 4000
        cache.latest = page
      return
      p = call fetch cache
        r = call get cache
          page = cache.latest
        return page
      return r
      p = null
    """
  expect output("--by site", input) == """
    32 steps, 4 objects, 1 call still running

    Bytes at the end
      freed                 0    0.0%
      live              4,064   33.7%
      needlessly kept   8,000   66.3%
      allocated        12,064  100.0%

    Most bytes held at once
      exact collection   8,064  after step 14
      contaminated      12,064  after step 24  1.50x as much

    Garbage waited, in byte-steps
      for its own call to return        0    0.0%
      because of writes           104,000  100.0%

    Writes that kept the most bytes waiting longest
      byte-steps   share  most bytes  steps  merges  in       write
         104,000  100.0%       8,000     18       3  refresh  cache.latest = page

    """
}

test "an object that was collected still links its neighbors for blame" {
  input = """
    call f
      a = new 20
      m = new 100
      b = new 30
      global.a = a
      a.m = m
      m.b = b
      global.b = b
      a.m = null
      m = null
      t = new 60
    return
    global.b = null
    global.a = null
    x = null
    """
  expect output("--heap 200", input) == """
    15 steps, 4 objects

    Bytes at the end
      freed            160   76.2%
      live               0    0.0%
      needlessly kept   50   23.8%
      allocated        210  100.0%

    Most bytes held at once
      exact collection  150  after step 4
      contaminated      150  after step 4  1.00x as much

    Marking in a heap of 200 bytes
                     collections  marked  most marked  collected  shortest gap
      contaminated             1     110          110        100
      tracing alone            1     110          110        100
      No marking is needed in a heap of 210 bytes or more.

    Garbage waited, in byte-steps
      for its own call to return  100  43.5%
      because of writes           130  56.5%

    Writes that kept the most bytes waiting longest
      byte-steps  share  most bytes  steps  line  in  write
             100  43.5%          50      2     5  f   global.a = a
              30  13.0%          30      1     6  f   a.m = m

    """
}

test "each write and site costs what the model says" (seed: u64, length: u8) {
  expect_same_blame(random_run(seed, length))
}

test "in a heap, each write and site costs what the model says" (seed: u64, length: u8, spare: u8) {
  expect_same_blame(tight_run(seed, length, spare))
}

// This doesn't rely on the model's rule for blame. Giving an object no bytes takes its wait off
// whichever write it was charged to, and cutting a trace short ends every wait there.
test "until it's freed, a byte is charged as it would be with no heap" (seed: u64, length: u8) {
  run = tight_run(seed, length, spare: 0)
  (whole, fitted) = (history_of(run.lines), history_of(run.lines, run.heap_size))
  var expected = List.filled(whole.links.size, i128(0))
  for end in Set.of(fitted.lifetimes.map(life => life.freed)) {
    var part = copy whole
    for object, edit life in part.lifetimes {
      life = Lifetime {
        bytes: if fitted.lifetimes[object].freed == end { life.bytes } else { 0 },
        born: min(life.born, end),
        died: min(life.died, end),
        orphaned: min(life.orphaned, end),
        freed: min(life.freed, end),
      }
    }

    for link, cost in assign(part, :line).costs { expected[link] += cost.byte_steps }
  }

  expect assign(fitted, :line).costs.map(cost => cost.byte_steps) == expected
}

// Rewrites each `a = b.field` to go through that many nested getters, or else to idle for as long.
fn with_slow_reads(lines: [Text], depth: Int, uses_getters: Bool) -> List<Text> {
  lines.flat_map(line => {
    (variable, some(value)) = line.cut_text(" = ") else return [line]
    (holder, some(field)) = value.cut('.') else return [line]
    if not uses_getters { return List<Text>.filled(2 * depth, "idle = null") + [line] }

    var steps: List<Text> = ["{variable} = call get from={holder}"]
    steps.grow_by(depth - 1, "item = call get from")
    steps.push("item = from.{field}")
    steps.grow_by(depth, "return item")
    steps
  })
}

// This doesn't rely on the model's rule for own calls, or on the program's.
test "reading a field through getters moves no blame" (seed: u64, length: u8) {
  (lines, depth) = (random_run(seed, length).lines, each(1, 3))
  direct = history_of(with_slow_reads(lines, depth, uses_getters: false))
  indirect = history_of(with_slow_reads(lines, depth, uses_getters: true))
  expect assign(indirect, :line) == assign(direct, :line)
  expect assign(indirect, :site) == assign(direct, :site)
}

// The tests against the model can only judge the returns that its traces reach.
test "every kind of return is followed by a drop in at least a fifth of the model's traces" {
  runs = List.filled_by(200, seed => reached_by(random_run(u64(seed), 100)))
  kinds: List<(OwnCall, Bool)> = [
    (:returning, true),
    (:returning, false),
    (:ended, true),
    (:ended, false),
    (:older, false),
  ]
  for kind in kinds {
    reached = runs.count(
      run => run.dropped_returns.any(dropped => (dropped.own_call, dropped.moves_group) == kind)
    )
    expect reached >= runs.size / 5
  }
}

test "the dearest comes first, ties stay in order, and what cost nothing is left out" {
  expect rank([5, 0, 9, 5, 1].map(byte_steps => Cost { byte_steps })) == [2, 0, 3, 4]
  expect rank([]).is_empty()
}
