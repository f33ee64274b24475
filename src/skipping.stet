// Works out what a trace would have done if a write that points at an older group didn't merge.
//
// Groups have no effect on what's reachable or what's a mistake, so only the collector is run
// again, from the journal.
//
// A skip isn't always safe. The holder's group may later join one that's older than the target's,
// and then outlive it. So a skipped write merges late, if a return is about to free its target
// while its holder stays reachable and still points there. A trace with no such return is left
// alone.
import ./collector { Call, Collector, Object, Step }
import ./history { History, Lifetime, Link, Site }
import ./journal { Journal }
import ./skipped_writes { SkippedWrites }
import ./trace { Name }

type Rerun {
  collector: Collector,
  own_calls: List<Call>,   // by object
  links: List<Link> = [],  // Their sites are the journal's.
  skipped_merges: Size = 0,
  skipped: SkippedWrites,
  // A stack with a member of every group that's held, under the call that the group is tied to.
  anchors: List<(Call, Object)> = [],
}

// Changes the history to what it would have been with `--skip-older`.
pub fn skip_older(edit history: History, journal: Journal) {
  var rerun = Rerun()
  for event in journal.events {
    match event {
      :allocate => rerun.allocate()
      :store(link) => rerun.store(link, journal.sites.key_at(link.site).write.field)
      :clear(holder, field) => rerun.skipped.overwrite(holder, field)
      :call => rerun.collector.enter_call()
      :leave(returned, step) => {
        for link in rerun.needed_writes(returned, step, history.lifetimes) { rerun.merge(link) }
        rerun.leave(returned, step)
      }
    }
  }

  after_end = history.steps + 1
  for object, edit life in history.lifetimes {
    orphaned = rerun.collector.returned_at(rerun.own_calls[object]) else after_end
    freed = rerun.collector.freed_at(object) else after_end
    if freed < orphaned { panic("an object was freed before its own call returned") }
    life = Lifetime { ..life, orphaned, freed }
  }

  history.skipped_merges = rerun.skipped_merges
  history.links = take rerun.links
  history.links.sort_by_int(link => link.line)  // A late merge takes its write's place.
  history.sites = renumber_sites(edit history.links, journal)
}

// Returns just the sites that merged, in the order of their first link.
fn renumber_sites(edit links: [Link], journal: Journal) -> List<Site> {
  var merged = Map<Size, ()>()
  for edit link in links { link.site = merged.position_or_insert(link.site, ()) }
  merged.map((site, _) => journal.sites.key_at(site))
}

fn Rerun.new() -> Rerun {
  var rerun = Rerun { collector: Collector(), own_calls: [], skipped: SkippedWrites() }
  rerun.allocate()  // This is the object behind `global`.
  rerun
}

fn Rerun.allocate(edit self) {
  object = @collector.allocate()
  @own_calls.push(@collector.current)
  @anchors.push((@collector.current, object))
  @skipped.add_object()
}

fn Rerun.store(edit self, link: Link, field: Name) {
  if @collector.find_tie(link.target) < @collector.find_tie(link.holder) {
    @skipped_merges += 1
    @skipped.add(link, field, @collector.find_group(link.target))
  } else {
    @skipped.overwrite(link.holder, field)
    @merge(link)
  }
}

fn Rerun.merge(edit self, link: Link) {
  check_held(edit @collector, link.holder)
  check_held(edit @collector, link.target)
  (first, second) = (@collector.find_group(link.holder), @collector.find_group(link.target))
  if @collector.merge(link.holder, link.target) {
    @links.push(link)
    @skipped.merge_groups(min(first, second), max(first, second))
  }
}

// Returns the skipped writes that lead from an object that's reachable after this step into a group
// that the return is about to free, in the trace's order.
fn Rerun.needed_writes(
  edit self,
  returned: Object?,
  now: Step,
  lifetimes: [Lifetime],
) -> List<Link> {
  returning = @collector.current
  spared = if returned is some(object) { some(@collector.find_group(object)) } else { none }
  var needed = List<Link>()
  while @anchors.last() is some((call, member)) and call == returning {
    _ = @anchors.pop()
    group = @collector.find_group(member)
    if group == spared or @collector.find_tie(group) != returning { continue }
    for link in @skipped.take_group(group) {
      if lifetimes[link.holder].died > now { needed.push(link) }
    }
  }

  needed.sort_by_int(link => link.line)
  needed
}

fn Rerun.leave(edit self, returned: Object?, now: Step) {
  returning = @collector.current
  if returned is some(object) { check_held(edit @collector, object) }
  moved_group = @collector.leave_call(returned, now)
  object = returned else return
  if @own_calls[object] == returning or moved_group { @own_calls[object] = @collector.current }
  if moved_group { @anchors.push((@collector.current, object)) }
}

fn check_held(edit collector: Collector, object: Object) {
  if collector.freed_at(object) is not none { panic("a reachable object was freed") }
}
