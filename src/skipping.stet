// Works out what a trace would have done if a write that points at an older group didn't merge.
//
// Groups have no effect on what's reachable or what's a mistake, so only the collector is run
// again, from the journal.
//
// A skip isn't always safe. The holder's group may later join one that's older than the target's,
// and then outlive it. A skipped write threatens a return that would free its target, while its
// holder stays reachable and still points there. Such writes merge late, one at a time, until none
// is left. A trace with no such return is left alone.
import ./collector { Call, Collector, Object, Step, is_after_merge, is_unchanged }
import ./history { History, Lifetime, Link, SkipCounts }
import ./journal { Journal, Store }
import ./ledger { allocated_after, held_after, live_after }
import ./own_calls { Ending, find_ending }
import ./skipped_writes { SkippedWrites, Threat, is_reachable }
import ./trace { Name }

type Rerun {
  collector: Collector,
  own_calls: List<Call>,     // by object
  merges: List<Store> = [],  // the writes that joined two groups
  counts: SkipCounts = SkipCounts {},
  skipped: SkippedWrites,
  // A stack with a member of every group that's held, under the call that the group is tied to. An
  // entry stays when its group moves to an older call, and is passed over when it's popped.
  anchors: List<(Call, Object)> = [],
}

// Says whether each object was allocated and died as before, and is freed no later.
spec fn differ_only_in_freeing(now: [Lifetime], before: [Lifetime]) -> Bool {
  now.size == before.size and every object, life in now {
    (life.bytes, life.born, life.died)
        == (before[object].bytes, before[object].born, before[object].died)
      and life.freed <= before[object].freed
  }
}

// Changes the history to what it would have been with `--skip-older`.
pub fn skip_older(edit history: History, journal: Journal) {
  spec before = old history.lifetimes
  claim history.steps == old history.steps and history.running_calls == old history.running_calls
  claim differ_only_in_freeing(history.lifetimes, before)

  // The live and the allocated bytes are as they were, and no step holds more.
  claim every step in 0..=history.steps {
    live_after(history.lifetimes, step) == live_after(before, step)
      and allocated_after(history.lifetimes, step) == allocated_after(before, step)
      and held_after(history.lifetimes, step) <= held_after(before, step)
  }

  var rerun = Rerun()
  for event in journal.events {
    match event {
      :allocate => rerun.allocate()
      :store(store) => rerun.store(store, journal.sites.key_at(store.journal_site).write.field)
      :clear(holder, field) => rerun.skipped.overwrite(holder, field)
      :call => rerun.collector.enter_call()
      :leave(returned, step) => rerun.leave(returned, step, history.lifetimes)
    }
  }

  rerun.finish_lifetimes(edit history.lifetimes, history.steps)
  history.skips = rerun.counts
  replace_links(edit history, take rerun.merges, journal)
}

// Gives each object the steps at which it was orphaned and freed in this run.
fn Rerun.finish_lifetimes(edit self, edit lifetimes: [Lifetime], steps: Step) {
  spec ended = old @collector
  claim differ_only_in_freeing(lifetimes, old lifetimes)

  // An object counts as freed from the very step at which its group's call returned, and no group
  // is freed while a member is live. That rests on the first check below.
  claim every object, life in lifetimes {
    every step in 0..=steps {
      (life.freed <= step) == ended.had_freed(object, step)
        and not (step < life.died and ended.had_freed(object, step))
    }
  }

  for object, edit life in lifetimes {
    Ending { orphaned, freed } = find_ending(edit @collector, object, @own_calls[object], steps)
    if freed < life.died { panic("a reachable object was freed") }
    if freed > life.freed { panic("skipping a merge kept an object for longer") }
    life = Lifetime { ..life, orphaned, freed }
  }
}

// Gives the history a link for each merge, and just their sites, in the order of their first link.
fn replace_links(edit history: History, take merges: List<Store>, journal: Journal) {
  history.links = []  // There may be millions, so they're freed before the sort needs room.
  merges.sort_by_int(store => store.line)  // A late merge takes its write's place.
  var merged_sites = Map<Size, ()>()
  history.links = merges.map(store => {
    Store { holder, target, line, journal_site } = store
    Link { holder, target, line, site: merged_sites.position_or_insert(journal_site, ()) }
  })

  history.sites = merged_sites.map((journal_site, _) => journal.sites.key_at(journal_site))
}

fn Rerun.new() -> Rerun {
  var rerun = Rerun { collector: Collector(), own_calls: [], skipped: SkippedWrites() }
  rerun.allocate()  // This is the object behind `global`.
  rerun
}

fn Rerun.allocate(edit self) {
  object = @collector.allocate()
  @own_calls.push(@collector.current)
  @anchors.push((@collector.current, object))
  @skipped.add_object()
}

fn Rerun.store(edit self, store: Store, field: Name) {
  // A write is skipped and counted exactly when its target's group has the older call. Otherwise it
  // merges as ever, and only one that joins two groups can be blamed.
  spec before = old @collector
  claim if before.tie(store.target) < before.tie(store.holder) {
    is_unchanged(@collector, before)
      and @counts.skipped == old @counts.skipped + 1
      and @merges == old @merges
  } else {
    is_after_merge(@collector, before, store.holder, store.target)
      and @counts.skipped == old @counts.skipped
      and @merges
        == if before.group(store.holder) == before.group(store.target) {
          old @merges
        } else {
          old @merges + [store]
        }
  }

  if @collector.find_tie(store.target) < @collector.find_tie(store.holder) {
    @counts.skipped += 1
    @skipped.add(store, field, @collector.find_group(store.holder))
  } else {
    @skipped.overwrite(store.holder, field)
    _ = @merge(store)  // Whatever this wakes waits for the return that would free it.
  }
}

// The holder's call is never the newer one, so only the target's group can move. If it does, this
// returns the groups that its skipped writes point into.
fn Rerun.merge(edit self, store: Store) -> List<Object> {
  check_held(edit @collector, store.holder)
  check_held(edit @collector, store.target)
  (first, second) = (@collector.find_group(store.holder), @collector.find_group(store.target))
  moves_target = @collector.find_tie(first) < @collector.find_tie(second)
  woken: List<Object> = if moves_target { @skipped.wake(second, edit @collector) } else { [] }
  if @collector.merge(store.holder, store.target) {
    @merges.push(store)
    @skipped.merge_groups(first, second, leader: @collector.find_group(first))
  }

  woken
}

// Says whether the current call's return would free the object, as the groups are now.
spec fn would_free(collector: Collector, returned: Object?, object: Int) -> Bool {
  is_returned = returned is some(value) and collector.group(value) == collector.group(object)
  collector.tie(object) == collector.current and not is_returned
}

fn Rerun.leave(edit self, returned: Object?, now: Step, lifetimes: [Lifetime]) {
  // A write merges late only if its holder stays reachable, and its target would still be freed.
  claim before Collector.merge(collector, holder, target) {
    is_reachable(holder, now, lifetimes) and would_free(collector, returned, target)
  }

  // Late merges come between the two halves of a return. They have to see the returned object's
  // group as the caller's, and to move their targets before those are freed.
  returning = @collector.current
  moved_group = returned is some(object) and @pass_to_caller(object)
  @merge_threats(now, lifetimes)
  @collector.end_call(now)
  object = returned else return
  edit own_call = @own_calls[object]
  own_call = own_calls.after_return(own_call, returning, @collector.current, moved_group)
  if moved_group { @anchors.push((@collector.current, object)) }
}

// Returns whether that moved the returned object's group.
fn Rerun.pass_to_caller(edit self, returned: Object) -> Bool {
  claim @collector.holds(returned) and @collector.tie(returned) < @collector.current

  check_held(edit @collector, returned)
  moved_group = @collector.pass_to_caller(returned)
  if moved_group {
    // The return has yet to look at its groups, so it needs no list of those that this wakes.
    _ = @skipped.wake(@collector.find_group(returned), edit @collector)
  }

  moved_group
}

spec fn has_no_newer_ties(now: Collector, before: Collector) -> Bool {
  now.current == before.current
    and now.object_count() == before.object_count()
    and every object in 0..before.object_count() { now.tie(object) <= before.tie(object) }
}

spec fn have_reachable_holders(threats: Heap<Threat>, now: Step, lifetimes: [Lifetime]) -> Bool {
  every threat in threats.items() { is_reachable(threat.store.holder, now, lifetimes) }
}

// Merges the first write that threatens the current call's return, and looks again, until none
// does.
fn Rerun.merge_threats(edit self, now: Step, lifetimes: [Lifetime]) {
  var threats = Heap<Threat>()
  while @anchors.last() is some((call, member)) and call == @collector.current {
    _ = @anchors.pop()
    @queue_threat(member, edit threats, now, lifetimes)
  }

  while threats.pop((one, other) => one.comes_before(other)) is some(threat) {
    // Another late merge may have kept its target since it was queued.
    if @collector.find_tie(threat.store.target) != @collector.current { continue }
    @counts.merged_late += 1

    // The target's group now outlasts this return, so its own skipped writes may be threats.
    for group in @merge(threat.store) {
      invariant has_no_newer_ties(@collector, old @collector)
      invariant have_reachable_holders(threats, now, lifetimes)

      @queue_threat(group, edit threats, now, lifetimes)
    }
  }
}

// Queues the first threat to the member's group, if the current call's return would free that.
fn Rerun.queue_threat(
  edit self,
  member: Object,
  edit threats: Heap<Threat>,
  now: Step,
  lifetimes: [Lifetime],
) {
  claim is_unchanged(@collector, old @collector)

  if @collector.find_tie(member) != @collector.current { return }
  group = @collector.find_group(member)
  threat = @skipped.drain_awake(group, edit @collector, now, lifetimes) else return
  threats.push(threat, (one, other) => one.comes_before(other))
}

// The collector may only merge or move a group that's held. `Machine` proves that of every object
// that a statement can name, but here it takes the late merges to have been enough, which isn't
// proved. Moving a freed group would also bring it back, and hide it from `finish_lifetimes`.
fn check_held(edit collector: Collector, object: Object) {
  claim collector.holds(object) and is_unchanged(collector, old collector)

  if collector.freed_at(object) is not none { panic("a reachable object was freed") }
}
