// Works out what a trace would have done if a write that points at an older group didn't merge.
//
// Groups have no effect on what's reachable or what's a mistake, so only the collector is run
// again, from the journal.
import ./collector { Call, Collector, Object, Step }
import ./history { History, Lifetime, Link, Site }
import ./journal { Journal }

type Rerun {
  collector: Collector,
  own_calls: List<Call>,   // by object
  links: List<Link> = [],  // Their sites are the journal's.
  skipped_merges: Size = 0,
}

// Changes the history to what it would have been with `--skip-older`.
pub fn skip_older(edit history: History, journal: Journal) {
  var rerun = Rerun()
  for event in journal.events {
    match event {
      :allocate => rerun.allocate()
      :store(link) => rerun.store(link)
      :clear(_, _) => {}
      :call => rerun.collector.enter_call()
      :leave(returned, step) => rerun.leave(returned, step)
    }
  }

  after_end = history.steps + 1
  for object, edit life in history.lifetimes {
    orphaned = rerun.collector.returned_at(rerun.own_calls[object]) else after_end
    freed = rerun.collector.freed_at(object) else after_end
    if freed < orphaned { panic("an object was freed before its own call returned") }
    life = Lifetime { ..life, orphaned, freed }
  }

  history.skipped_merges = rerun.skipped_merges
  history.links = take rerun.links
  history.sites = renumber_sites(edit history.links, journal)
}

// Returns just the sites that merged, in the order of their first link.
fn renumber_sites(edit links: [Link], journal: Journal) -> List<Site> {
  var merged = Map<Size, ()>()
  for edit link in links { link.site = merged.position_or_insert(link.site, ()) }
  merged.map((site, _) => journal.sites.key_at(site))
}

fn Rerun.new() -> Rerun {
  var rerun = Rerun { collector: Collector(), own_calls: [] }
  rerun.allocate()  // This is the object behind `global`.
  rerun
}

fn Rerun.allocate(edit self) {
  _ = @collector.allocate()
  @own_calls.push(@collector.current)
}

fn Rerun.store(edit self, link: Link) {
  if @collector.find_tie(link.target) < @collector.find_tie(link.holder) {
    @skipped_merges += 1
  } else {
    @merge(link)
  }
}

fn Rerun.merge(edit self, link: Link) {
  check_held(edit @collector, link.holder)
  check_held(edit @collector, link.target)
  if @collector.merge(link.holder, link.target) { @links.push(link) }
}

fn Rerun.leave(edit self, returned: Object?, now: Step) {
  returning = @collector.current
  if returned is some(object) { check_held(edit @collector, object) }
  moved_group = @collector.leave_call(returned, now)
  if returned is some(object) and (@own_calls[object] == returning or moved_group) {
    @own_calls[object] = @collector.current
  }
}

fn check_held(edit collector: Collector, object: Object) {
  if collector.freed_at(object) is not none { panic("a reachable object was freed") }
}
