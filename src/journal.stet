// What a trace told the collector, kept so that it can be run again under another rule for writes.
import ./collector { Object, Step }
import ./history { Site }
import ./trace { Name }

// A write that put an object in a field, whether or not it merged two groups.
pub data Store {
  holder: Object,
  target: Object,
  line: Size,
  journal_site: Size,  // a position in the journal's sites
}

pub type Event =
  | allocate
  | store(Store)
  | clear(holder: Object, field: Name)
  | call
  | leave(returned: Object?, step: Step)

// Unlike a history's sites, these include those that never merged.
pub data Journal { events: List<Event> = [], sites: Map<Site, ()> = Map() }

pub fn Journal.add_write(edit self, holder: Object, value: Object?, line: Size, site: Site) {
  @events.push(
    if value is some(target) {
      :store(Store { holder, target, line, journal_site: @sites.position_or_insert(site, ()) })
    } else {
      :clear(holder, site.write.field)
    }
  )
}
