// Contaminated collection. Linked objects form a group, each group is tied to one call, and that
// call's return frees it. Nothing here follows a reference or knows what's reachable.
import ./disjoint_sets { DisjointSets }

// Objects and calls are numbered from 0 as they're made, so an older call has a smaller number.
pub type Object = Size
pub type Call = Size

// A trace's statements are its steps, and the first is step 1.
pub type Step = Size

// The code outside every call. It never returns.
pub const top_level: Call = 0

type Frame { caller: Call, returned_at: Step? = none }

pub type Collector {
  groups: DisjointSets,
  ties: List<Call>,     // by object, but only a group's leader is kept up to date
  frames: List<Frame>,  // by call, including those that have returned
  pub readonly current: Call,
}
  claim @ties.size == @groups.size()
  claim every tie in @ties { tie < @frames.size }
  claim @current < @frames.size and @frames[@current].returned_at is none
  claim @frames[top_level].returned_at is none
  // The calls that haven't returned are the current one and its chain of callers.
  claim every call, frame in @frames {
    if frame.returned_at is none { call <= @current and is_stacked(@frames, call) }
  }

// A running call's caller is the next older call that's still running.
spec fn is_stacked(frames: [Frame], call: Int) -> Bool {
  if not 0 < call < frames.size { return true }
  caller = frames[call].caller
  caller < call
    and frames[caller].returned_at is none
    and every between in caller + 1..call { frames[between].returned_at is not none }
}

pub fn Collector.new() -> Collector {
  claim result.object_count() == 0 and result.call_count() == 1 and result.current == top_level

  frames: List<Frame> = [Frame { caller: top_level }]
  Collector { groups: DisjointSets(), ties: [], frames, current: top_level }
}

pub fn Collector.object_count(self) -> Size { @ties.size }

// The top level counts as a call.
pub fn Collector.call_count(self) -> Size { @frames.size }

pub fn Collector.caller(self) -> Call {
  // It's the newest of the other calls that are running.
  claim if @current != top_level {
    result < @current
      and @is_running(result)
      and every call in result + 1..@current { not @is_running(call) }
  }

  @frames[@current].caller
}

pub fn Collector.returned_at(self, call: Call) -> Step? { @frames[call].returned_at }

pub spec fn Collector.is_running(self, call: Int) -> Bool {
  0 <= call < @frames.size and @frames[call].returned_at is none
}

// The number of calls that are running, apart from the top level.
pub spec fn Collector.depth(self) -> Int {
  claim result >= 0 and (result == 0) == (@current == top_level)

  @frames[1..].count(frame => frame.returned_at is none)
}

pub spec fn Collector.group(self, object: Int) -> Int { @groups.leader(object) }

// The call that the object's group is tied to.
pub spec fn Collector.tie(self, object: Int) -> Int { @ties.get(@group(object)) else top_level }

// Says whether the object has been allocated and not yet freed.
pub spec fn Collector.holds(self, object: Int) -> Bool {
  0 <= object < @object_count() and @is_running(@tie(object))
}

// Says whether the call that the object is tied to had returned by the end of that step.
pub spec fn Collector.had_freed(self, object: Int, step: Int) -> Bool {
  @frames.get(@tie(object))?.returned_at is some(returned) and returned <= step
}

pub spec fn Collector.has_no_return_after(self, step: Int) -> Bool {
  every frame in @frames { (frame.returned_at else 0) <= step }
}

spec fn has_same_groups(now: Collector, before: Collector) -> Bool {
  every object in 0..before.object_count() { now.group(object) == before.group(object) }
}

spec fn has_same_ties(now: Collector, before: Collector) -> Bool {
  every object in 0..before.object_count() { now.tie(object) == before.tie(object) }
}

spec fn has_same_calls(now: Collector, before: Collector) -> Bool {
  now.frames == before.frames and now.current == before.current
}

pub spec fn is_unchanged(now: Collector, before: Collector) -> Bool {
  now.object_count() == before.object_count()
    and has_same_groups(now, before)
    and has_same_ties(now, before)
    and has_same_calls(now, before)
}

// A new object is in a group of its own, tied to the current call.
pub spec fn is_after_allocation(now: Collector, before: Collector) -> Bool {
  object = before.object_count()
  now.object_count() == object + 1
    and now.group(object) == object
    and now.tie(object) == before.current
    and has_same_groups(now, before)
    and has_same_ties(now, before)
    and has_same_calls(now, before)
}

pub fn Collector.allocate(edit self) -> Object {
  claim result == old @object_count() and is_after_allocation(self, old self)

  @ties.push(@current)
  @groups.add()
}

// The merged group takes the older of the two frames, and no other group changes.
pub spec fn is_after_merge(now: Collector, before: Collector, first: Int, second: Int) -> Bool {
  now.object_count() == before.object_count()
    and has_same_calls(now, before)
    and every object in 0..before.object_count() {
      group = before.group(object)
      if group == before.group(first) or group == before.group(second) {
        now.group(object) == min(before.group(first), before.group(second))
          and now.tie(object) == min(before.tie(first), before.tie(second))
      } else {
        now.group(object) == group and now.tie(object) == before.tie(object)
      }
    }
}

// Merges two objects' groups. Returns false if they were in one group already.
pub fn Collector.merge(edit self, first: Object, second: Object) -> Bool {
  proved require @holds(first) and @holds(second)
  claim result == ((old self).group(first) != (old self).group(second))
  claim is_after_merge(self, old self, first, second)

  first_leader = @groups.find(first)
  second_leader = @groups.find(second)
  if first_leader == second_leader { return false }

  leader = @groups.merge(first_leader, second_leader)
  @ties[leader] = min(@ties[first_leader], @ties[second_leader])
  true
}

// A new call is the current one, and no group changes.
pub spec fn is_after_call(now: Collector, before: Collector) -> Bool {
  now.current == before.call_count()
    and now.frames == before.frames + [Frame { caller: before.current }]
    and now.object_count() == before.object_count()
    and has_same_groups(now, before)
    and has_same_ties(now, before)
}

pub fn Collector.enter_call(edit self) {
  claim is_after_call(self, old self) and @depth() == old @depth() + 1

  @frames.push(Frame { caller: @current })
  @current = @frames.size - 1
}

// Ties a returned object's group to the caller, unless it has an older call already. Returns
// whether that moved it.
pub fn Collector.pass_to_caller(edit self, returned: Object) -> Bool {
  require @current != top_level
  proved require @holds(returned)
  spec before = old self
  claim result == (before.tie(returned) == @current)
  claim @object_count() == before.object_count()
  claim has_same_groups(self, before) and has_same_calls(self, before)
  claim every object in 0..@object_count() {
    is_returned = before.group(object) == before.group(returned)
    @tie(object)
      == if is_returned { min(before.tie(object), before.caller()) } else { before.tie(object) }
  }

  leader = @groups.find(returned)
  moves_group = @ties[leader] == @current
  @ties[leader] = min(@ties[leader], @caller())
  moves_group
}

// The current call has returned at that step, which frees every group that's still tied to it. The
// returned object's group is tied to the caller first, unless it has an older call already.
pub spec fn is_after_return(
  now: Collector,
  before: Collector,
  returned: Object?,
  step: Step,
) -> Bool {
  ended = Frame { caller: before.caller(), returned_at: step }
  now.current == before.caller()
    and now.frames == before.frames.with_item_at(before.current, ended)
    and now.object_count() == before.object_count()
    and has_same_groups(now, before)
    and every object in 0..before.object_count() {
      tie = before.tie(object)
      is_returned = returned is some(value) and before.group(object) == before.group(value)
      now.tie(object) == if is_returned { min(tie, before.caller()) } else { tie }
    }
}

// Returns whether that moved the returned object's group to the caller.
pub fn Collector.leave_call(edit self, returned: Object?, now: Step) -> Bool {
  require @current != top_level
  proved require if returned is some(object) { @holds(object) }
  claim is_after_return(self, old self, returned, now) and @depth() == old @depth() - 1
  claim result == (returned is some(object) and (old self).tie(object) == old @current)

  moves_group = returned is some(object) and @pass_to_caller(object)
  @end_call(now)
  moves_group
}

// The second half of a return, after any `pass_to_caller`. It frees the groups that are still tied
// to the current call.
pub fn Collector.end_call(edit self, now: Step) {
  require @current != top_level
  claim is_after_return(self, old self, none, now)

  caller = @caller()
  @frames[@current].returned_at = now
  @current = caller
}

// Returns the leader of the object's group, which is its oldest member.
pub fn Collector.find_group(edit self, object: Object) -> Object {
  require object < @object_count()
  claim result == @group(object) and is_unchanged(self, old self)

  @groups.find(object)
}

// Returns the call that the object's group is tied to.
pub fn Collector.find_tie(edit self, object: Object) -> Call {
  require object < @object_count()
  claim result == @tie(object) and is_unchanged(self, old self)

  leader = @groups.find(object)
  @ties[leader]
}

// Returns the step that freed the object, or none if it hasn't been freed.
pub fn Collector.freed_at(edit self, object: Object) -> Step? {
  require object < @object_count()
  claim result == @returned_at(@tie(object)) and (result is none) == @holds(object)
  claim is_unchanged(self, old self)

  leader = @groups.find(object)
  @returned_at(@ties[leader])
}
