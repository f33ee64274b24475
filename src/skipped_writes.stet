// Remembers the fields that point from one group into another, because a merge was skipped.
//
// A write can't threaten a return until its holder's group has an older call than its target's. So
// it sleeps with its holder's group, until that moves to an older call. It then waits with its
// target's group, until a return is about to free that. No return looks at any other write.
//
// Writes between the same two groups sleep and wake together, as one bundle, so it costs no more to
// leave a million of them skipped than one.
import ./collector { Call, Collector, Object, Step, is_unchanged }
import ./history { Lifetime }
import ./journal { Store }
import ./skew_heaps { SkewHeaps }
import ./trace { Name }

data SkippedWrite { store: Store, is_overwritten: Bool = false }

// A skipped write that a return may have to merge.
pub data Threat { holder_tie: Call, store: Store }

// The oldest holder comes first, and then the earliest write.
pub fn Threat.comes_before(self, other: Threat) -> Bool {
  (@holder_tie, @store.line) < (other.holder_tie, other.store.line)
}

// A write is named by its position in `writes`, and a bundle by its earliest write.
type Bundle = Size

pub type SkippedWrites {
  writes: List<SkippedWrite> = [],              // in the trace's order
  by_field: Map<(Object, Name), Size> = Map(),  // the write that each field still has
  bundles: SkewHeaps,
  asleep: List<List<Bundle>> = [],  // by their holders' leader
  awake: List<List<Bundle>> = [],   // by their targets' leader
}

pub fn SkippedWrites.new() -> SkippedWrites { SkippedWrites { bundles: SkewHeaps(0) } }

pub fn SkippedWrites.add_object(edit self) {
  @asleep.push([])
  @awake.push([])
}

// If the field has that target already, the earlier write stands for both.
pub fn SkippedWrites.add(edit self, store: Store, field: Name, holder_group: Object) {
  if @by_field.get((store.holder, field)) is some(earlier) {
    if @writes[earlier].store.target == store.target { return }
    @writes[earlier].is_overwritten = true
  }

  write = @bundles.add()
  @writes.push(SkippedWrite { store })
  @by_field[(store.holder, field)] = write
  @asleep[holder_group].push(write)
}

pub fn SkippedWrites.overwrite(edit self, holder: Object, field: Name) {
  if @by_field.swap_remove((holder, field)) is some(write) { @writes[write].is_overwritten = true }
}

// Two groups have merged, and one of their two leaders now leads both.
pub fn SkippedWrites.merge_groups(edit self, first: Object, second: Object, leader: Object) {
  loser = if leader == first { second } else { first }
  join_lists(edit @asleep, leader, loser)
  join_lists(edit @awake, leader, loser)
}

// The shorter list is the one that's copied, so that joining them takes n log n time in all.
fn join_lists(edit lists: [List<Bundle>], winner: Object, loser: Object) {
  var bundles = replace(edit lists[loser], [])
  if bundles.size > lists[winner].size { swap(edit bundles, edit lists[winner]) }
  lists[winner].append(bundles)
}

// Wakes the writes of a group that moves to an older call. Returns the groups that they point into.
pub fn SkippedWrites.wake(edit self, group: Object, edit collector: Collector) -> List<Object> {
  claim is_unchanged(collector, old collector)

  var by_target = Map<Object, Bundle?>()
  for bundle in replace(edit @asleep[group], []) {
    target = collector.find_group(@writes[bundle].store.target)
    if target == group { continue }
    edit joined = by_target.get_or_insert(target, none)
    joined = @bundles.merge(joined, bundle)
  }

  for target, joined in by_target {
    if joined is some(bundle) { @awake[target].push(bundle) }
  }

  by_target.keys()
}

// Empties the list of writes that are awake with a group that's about to be freed, and returns the
// first threat among them.
//
// Lapsed writes are dropped. The rest go back to sleep, since the group will be tied to a call as
// old as any of their holders'.
pub fn SkippedWrites.drain_awake(
  edit self,
  group: Object,
  edit collector: Collector,
  now: Step,
  lifetimes: [Lifetime],
) -> Threat? {
  claim is_unchanged(collector, old collector)
  claim if result is some(threat) { is_reachable(threat.store.holder, now, lifetimes) }

  var first: Threat? = none
  for woken in replace(edit @awake[group], []) {
    bundle = @drop_lapsed(woken, now, lifetimes) else continue
    store = @writes[bundle].store
    @asleep[collector.find_group(store.holder)].push(bundle)
    threat = Threat { holder_tie: collector.find_tie(store.holder), store }
    if first is some(other) and other.comes_before(threat) { continue }
    first = threat
  }

  first
}

// Drops a bundle's earliest writes for as long as they're overwritten or their holders are garbage.
// Returns what's left.
fn SkippedWrites.drop_lapsed(
  edit self,
  bundle: Bundle,
  now: Step,
  lifetimes: [Lifetime],
) -> Bundle? {
  var earliest = bundle
  while @writes[earliest].is_overwritten or lifetimes[@writes[earliest].store.holder].died <= now {
    earliest = try @bundles.pop(earliest)
  }

  earliest
}

pub spec fn is_reachable(object: Object, step: Step, lifetimes: [Lifetime]) -> Bool {
  lifetimes.get(object) is some(life) and life.died > step
}
