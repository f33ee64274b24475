// Works out what a trace would have done if a write that points at an older group didn't merge.
//
// Groups have no effect on what's reachable or what's a mistake, so only the collector is run
// again, from the journal.
//
// A skip isn't always safe. The holder's group may later join one that's older than the target's,
// and then outlive it. A skipped write threatens a return that would free its target, while its
// holder stays reachable and still points there. Such writes merge late, one at a time, until none
// is left. A trace with no such return is left alone.
import ./collector { Call, Collector, Object, Step, is_after_merge, is_unchanged }
import ./history { History, Lifetime, Link, Site }
import ./journal { Journal }
import ./ledger { allocated_after, held_after, live_after }
import ./own_calls { Ending, find_ending }
import ./skipped_writes { SkippedWrites, Threat, is_reachable }
import ./trace { Name }

type Rerun {
  collector: Collector,
  own_calls: List<Call>,   // by object
  links: List<Link> = [],  // Their sites are the journal's.
  skipped_merges: Size = 0,
  late_merges: Size = 0,
  skipped: SkippedWrites,
  // A stack with a member of every group that's held, under the call that the group is tied to.
  anchors: List<(Call, Object)> = [],
}

// Says whether each object was allocated and died as before, and is freed no later.
spec fn differ_only_in_freeing(now: [Lifetime], before: [Lifetime]) -> Bool {
  now.size == before.size and every object, life in now {
    (life.bytes, life.born, life.died)
        == (before[object].bytes, before[object].born, before[object].died)
      and life.freed <= before[object].freed
  }
}

// Changes the history to what it would have been with `--skip-older`.
pub fn skip_older(edit history: History, journal: Journal) {
  spec before = old history.lifetimes
  claim history.steps == old history.steps and history.running_calls == old history.running_calls
  claim differ_only_in_freeing(history.lifetimes, before)

  // The live and the allocated bytes are as they were, and no step holds more.
  claim every step in 0..=history.steps {
    live_after(history.lifetimes, step) == live_after(before, step)
      and allocated_after(history.lifetimes, step) == allocated_after(before, step)
      and held_after(history.lifetimes, step) <= held_after(before, step)
  }

  var rerun = Rerun()
  for event in journal.events {
    match event {
      :allocate => rerun.allocate()
      :store(link) => rerun.store(link, journal.sites.key_at(link.site).write.field)
      :clear(holder, field) => rerun.skipped.overwrite(holder, field)
      :call => rerun.collector.enter_call()
      :leave(returned, step) => rerun.leave(returned, step, history.lifetimes)
    }
  }

  rerun.finish_lifetimes(edit history.lifetimes, history.steps)
  history.skipped_merges = rerun.skipped_merges
  history.late_merges = rerun.late_merges
  history.links = take rerun.links
  history.links.sort_by_int(link => link.line)  // A late merge takes its write's place.
  history.sites = renumber_sites(edit history.links, journal)
}

// Gives each object the steps at which it was orphaned and freed in this run.
fn Rerun.finish_lifetimes(edit self, edit lifetimes: [Lifetime], steps: Step) {
  spec ended = old @collector
  claim differ_only_in_freeing(lifetimes, old lifetimes)

  // An object counts as freed from the very step at which its group's call returned, and no group
  // is freed while a member is live. That rests on the first check below.
  claim every object, life in lifetimes {
    every step in 0..=steps {
      (life.freed <= step) == ended.had_freed(object, step)
        and not (step < life.died and ended.had_freed(object, step))
    }
  }

  for object, edit life in lifetimes {
    Ending { orphaned, freed } = find_ending(edit @collector, object, @own_calls[object], steps)
    if freed < life.died { panic("a reachable object was freed") }
    if freed > life.freed { panic("skipping a merge kept an object for longer") }
    life = Lifetime { ..life, orphaned, freed }
  }
}

// Returns just the sites that merged, in the order of their first link.
fn renumber_sites(edit links: [Link], journal: Journal) -> List<Site> {
  var merged = Map<Size, ()>()
  for edit link in links { link.site = merged.position_or_insert(link.site, ()) }
  merged.map((site, _) => journal.sites.key_at(site))
}

fn Rerun.new() -> Rerun {
  var rerun = Rerun { collector: Collector(), own_calls: [], skipped: SkippedWrites() }
  rerun.allocate()  // This is the object behind `global`.
  rerun
}

fn Rerun.allocate(edit self) {
  object = @collector.allocate()
  @own_calls.push(@collector.current)
  @anchors.push((@collector.current, object))
  @skipped.add_object()
}

fn Rerun.store(edit self, link: Link, field: Name) {
  // A write is skipped and counted exactly when its target's group has the older call. Otherwise it
  // merges as ever, and only one that joins two groups can be blamed.
  spec before = old @collector
  claim if before.tie(link.target) < before.tie(link.holder) {
    is_unchanged(@collector, before)
      and @skipped_merges == old @skipped_merges + 1
      and @links == old @links
  } else {
    is_after_merge(@collector, before, link.holder, link.target)
      and @skipped_merges == old @skipped_merges
      and @links
        == if before.group(link.holder) == before.group(link.target) {
          old @links
        } else {
          old @links + [link]
        }
  }

  if @collector.find_tie(link.target) < @collector.find_tie(link.holder) {
    @skipped_merges += 1
    @skipped.add(link, field, @collector.find_group(link.holder))
  } else {
    @skipped.overwrite(link.holder, field)
    @merge(link)
  }
}

// The holder's call is never the newer one, so only the target's group can move.
fn Rerun.merge(edit self, link: Link) {
  check_held(edit @collector, link.holder)
  check_held(edit @collector, link.target)
  (first, second) = (@collector.find_group(link.holder), @collector.find_group(link.target))
  if @collector.find_tie(first) < @collector.find_tie(second) { @wake(second) }
  if @collector.merge(link.holder, link.target) {
    @links.push(link)
    @skipped.merge_groups(min(first, second), max(first, second))
  }
}

// Has the current call's return look at those of its groups that a moving group points into.
fn Rerun.wake(edit self, moving_group: Object) {
  claim is_unchanged(@collector, old @collector)

  for target in @skipped.wake(moving_group, edit @collector) {
    if @collector.find_tie(target) == @collector.current {
      @anchors.push((@collector.current, target))
    }
  }
}

// Says whether the current call's return would free the object, as the groups are now.
spec fn would_free(collector: Collector, returned: Object?, object: Int) -> Bool {
  is_returned = returned is some(value) and collector.group(value) == collector.group(object)
  collector.tie(object) == collector.current and not is_returned
}

fn Rerun.leave(edit self, returned: Object?, now: Step, lifetimes: [Lifetime]) {
  // A write merges late only if its holder stays reachable, and its target would still be freed.
  claim before Collector.merge(collector, holder, target) {
    is_reachable(holder, now, lifetimes) and would_free(collector, returned, target)
  }

  returning = @collector.current
  moved_group = returned is some(object) and @pass_to_caller(object)
  @merge_threats(now, lifetimes)
  _ = @collector.leave_call(none, now)
  object = returned else return
  edit own_call = @own_calls[object]
  own_call = own_calls.after_return(own_call, returning, @collector.current, moved_group)
  if moved_group { @anchors.push((@collector.current, object)) }
}

// Returns whether that moved the returned object's group.
fn Rerun.pass_to_caller(edit self, returned: Object) -> Bool {
  claim @collector.holds(returned) and @collector.tie(returned) < @collector.current

  check_held(edit @collector, returned)
  moved_group = @collector.pass_to_caller(returned)
  if moved_group { @wake(@collector.find_group(returned)) }
  moved_group
}

spec fn has_no_newer_ties(now: Collector, before: Collector) -> Bool {
  now.current == before.current
    and now.object_count() == before.object_count()
    and every object in 0..before.object_count() { now.tie(object) <= before.tie(object) }
}

// Merges the first write that threatens the current call's return, and looks again, until none
// does.
fn Rerun.merge_threats(edit self, now: Step, lifetimes: [Lifetime]) {
  var threats = Heap<Threat>()
  loop {
    invariant has_no_newer_ties(@collector, old @collector)
    invariant every threat in threats.items() { is_reachable(threat.link.holder, now, lifetimes) }

    // After a merge, these are the groups that the merged one points into.
    while @pop_doomed_group() is some(group) {
      invariant has_no_newer_ties(@collector, old @collector)
      invariant every threat in threats.items() { is_reachable(threat.link.holder, now, lifetimes) }

      threat = @skipped.first_threat(group, edit @collector, now, lifetimes) else continue
      threats.push(threat, (one, other) => one.comes_before(other))
    }

    threat = threats.pop((one, other) => one.comes_before(other)) else return
    if @collector.find_tie(threat.link.target) == @collector.current {
      @merge(threat.link)
      @late_merges += 1
    }
  }
}

// Returns the next group that the current call's return has to look at before it frees it.
fn Rerun.pop_doomed_group(edit self) -> Object? {
  claim is_unchanged(@collector, old @collector)

  while @anchors.last() is some((call, member)) and call == @collector.current {
    _ = @anchors.pop()
    if @collector.find_tie(member) == call { return @collector.find_group(member) }
  }

  none
}

fn check_held(edit collector: Collector, object: Object) {
  claim collector.holds(object) and is_unchanged(collector, old collector)

  if collector.freed_at(object) is not none { panic("a reachable object was freed") }
}
