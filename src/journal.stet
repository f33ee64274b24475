// What a trace told the collector, kept so that it can be run again under another rule for writes.
import ./collector { Object, Step }
import ./history { Link, Site }
import ./trace { Name }

pub type Event =
  | allocate
  | store(Link)  // the link that the write would be, if it merged
  | clear(holder: Object, field: Name)
  | call
  | leave(returned: Object?, step: Step)

// A link's site is a position in these sites, which include those that never merged.
pub data Journal { events: List<Event> = [], sites: Map<Site, ()> = Map() }

pub fn Journal.add_write(edit self, holder: Object, value: Object?, line: Size, site: Site) {
  @events.push(
    if value is some(target) {
      :store(Link { holder, target, line, site: @sites.position_or_insert(site, ()) })
    } else {
      :clear(holder, site.write.field)
    }
  )
}
