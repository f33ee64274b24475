// Remembers the fields that point from one group into another, because a merge was skipped.
//
// A write can't threaten a return until its holder's group has an older call than its target's. So
// it sleeps with its holder's group, until that moves to an older call. It then waits with its
// target's group, until a return is about to free that. No return looks at any other write.
import ./collector { Call, Collector, Object, Step, is_unchanged }
import ./history { Lifetime, Link }
import ./trace { Name }

data Write { link: Link, is_overwritten: Bool = false }

// A skipped write that a return may have to merge.
pub data Threat { holder_tie: Call, link: Link }

// The oldest holder comes first, and then the earliest write.
pub fn Threat.comes_before(self, other: Threat) -> Bool {
  (@holder_tie, @link.line) < (other.holder_tie, other.link.line)
}

// A write is named by its position in `writes`.
pub type SkippedWrites {
  writes: List<Write> = [],                     // in the trace's order
  by_field: Map<(Object, Name), Size> = Map(),  // the write that each field still has
  asleep: List<List<Size>> = [],                // by their holder's leader
  awake: List<List<Size>> = [],                 // by their target's leader
}

pub fn SkippedWrites.new() -> SkippedWrites { SkippedWrites {} }

pub fn SkippedWrites.add_object(edit self) {
  @asleep.push([])
  @awake.push([])
}

pub fn SkippedWrites.add(edit self, link: Link, field: Name, holder_group: Object) {
  @overwrite(link.holder, field)
  @by_field[(link.holder, field)] = @writes.size
  @asleep[holder_group].push(@writes.size)
  @writes.push(Write { link })
}

pub fn SkippedWrites.overwrite(edit self, holder: Object, field: Name) {
  if @by_field.swap_remove((holder, field)) is some(write) { @writes[write].is_overwritten = true }
}

pub fn SkippedWrites.merge_groups(edit self, winner: Object, loser: Object) {
  join_lists(edit @asleep, winner, loser)
  join_lists(edit @awake, winner, loser)
}

// The shorter list is the one that's copied, so no write is copied more than log n times.
fn join_lists(edit lists: [List<Size>], winner: Object, loser: Object) {
  var writes = replace(edit lists[loser], [])
  if writes.size > lists[winner].size { swap(edit writes, edit lists[winner]) }
  lists[winner].append(writes)
}

// Wakes the writes of a group that moves to an older call. Returns the groups that they point into.
pub fn SkippedWrites.wake(edit self, group: Object, edit collector: Collector) -> List<Object> {
  claim is_unchanged(collector, old collector)

  var targets = List<Object>()
  for write in replace(edit @asleep[group], []) {
    invariant is_unchanged(collector, old collector)

    target = collector.find_group(@writes[write].link.target)
    if target == group { continue }
    @awake[target].push(write)
    targets.push(target)
  }

  targets
}

// Returns the first threat to a group that's about to be freed, of the writes that are awake.
//
// Those all go back to sleep, since the group will be tied to a call as old as any of their
// holders'.
pub fn SkippedWrites.first_threat(
  edit self,
  group: Object,
  edit collector: Collector,
  now: Step,
  lifetimes: [Lifetime],
) -> Threat? {
  claim is_unchanged(collector, old collector)
  claim if result is some(threat) { is_reachable(threat.link.holder, now, lifetimes) }

  var first: Threat? = none
  for write in replace(edit @awake[group], []) {
    invariant is_unchanged(collector, old collector)

    Write { link, is_overwritten } = @writes[write]
    if is_overwritten or lifetimes[link.holder].died <= now { continue }
    @asleep[collector.find_group(link.holder)].push(write)
    threat = Threat { holder_tie: collector.find_tie(link.holder), link }
    if first is some(other) and other.comes_before(threat) { continue }
    first = threat
  }

  first
}

pub spec fn is_reachable(object: Object, step: Step, lifetimes: [Lifetime]) -> Bool {
  lifetimes.get(object) is some(life) and life.died > step
}
