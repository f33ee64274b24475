part of marking

spec fn dead_after(lifetimes: [Lifetime], step: Int) -> Int {
  lifetimes.sum(life => if life.died <= step { life.bytes } else { 0 })
}

// The bytes of these objects that a collection at step `last` doesn't free.
spec fn left_by(lifetimes: [Lifetime], last: Int) -> Int {
  lifetimes.sum(life => if life.died > last { life.bytes } else { 0 })
}

// Those of them that returns have then freed by a step.
spec fn returned_since(lifetimes: [Lifetime], last: Int, step: Int) -> Int {
  lifetimes.sum(life => if life.died > last and life.freed <= step { life.bytes } else { 0 })
}

spec fn are_releases(releases: [Lifetime], history: History, runtime: Runtime) -> Bool {
  if runtime is :tracing_alone { return releases.is_empty() }
  is_permutation(releases, history.lifetimes.filter(life => life.freed <= history.steps))
    and every later in 0..releases.size {
      every earlier in 0..later { releases[earlier].freed <= releases[later].freed }
    }
}

proof fn held_is_the_rest(
  history: History,
  runtime: Runtime,
  releases: [Lifetime],
  count: Int,
  last: Int,
  step: Int,
) {
  require are_releases(releases, history, runtime), last < step <= history.steps
  require 0 <= count <= releases.size, every done in 0..count { releases[done].freed <= step }
  require count == releases.size or releases[count].freed > step
  claim held_since(history.lifetimes, runtime, last, step)
    == allocated_after(history.lifetimes, step)
      - dead_after(history.lifetimes, last)
      - left_by(releases[..count], last)

  if runtime is :contaminated {
    prove returned_since(releases[count..], last, step) == 0
    prove returned_since(releases[..count], last, step) == left_by(releases[..count], last)
    prove returned_since(releases, last, step) == returned_since(history.lifetimes, last, step)
  }
}

proof fn collection_leaves_the_live(lifetimes: [Lifetime], released: [Lifetime], step: Int) {
  require every life in released { life.freed <= step }
  claim left_by(released, step) == 0
  claim dead_after(lifetimes, step)
    == allocated_after(lifetimes, step) - live_after(lifetimes, step)
}

// The number of collections that have run by the end of a step.
spec fn count_through(found: [Collection], step: Int) -> Int {
  claim 0 <= result <= found.size and step_before(found, result) <= max(step, -1)
  claim result == found.size or found[result].step > step

  last = found.last() else return 0
  if last.step <= step { found.size } else { count_through(found[..found.size - 1], step) }
}

proof fn holds_what_was_left(
  now: [Lifetime],
  before: [Lifetime],
  found: [Collection],
  count: Int,
  step: Int,
) {
  require are_after_collections(now, before, found),
    0 <= count <= found.size,
    step_before(found, count) <= step
  require is_in_order(found), count == found.size or found[count].step > step
  claim held_after(now, step) == held_since(before, :contaminated, step_before(found, count), step)
  decreases now.size

  if now.size > 0 {
    holds_what_was_left(now[..now.size - 1], before[..now.size - 1], found, count, step)
  }
}

proof fn fits_after(
  now: [Lifetime],
  before: [Lifetime],
  found: [Collection],
  heap_size: Int,
  end: Int,
  step: Int,
) {
  require are_after_collections(now, before, found),
    is_schedule(found, before, :contaminated, heap_size, end)
  require 0 <= step < end, live_after(before, step) <= heap_size
  claim held_after(now, step) <= heap_size

  holds_what_was_left(now, before, found, count_through(found, step), step)
}

// By induction, each of the first `count` collections with groups is no earlier than its
// counterpart without them: a runtime that collected later, and also frees groups, holds no more.
proof fn groups_collect_later(
  lifetimes: [Lifetime],
  grouped: [Collection],
  traced: [Collection],
  heap_size: Int,
  end: Int,
  count: Int,
) {
  require is_schedule(grouped, lifetimes, :contaminated, heap_size, end)
  require is_schedule(traced, lifetimes, :tracing_alone, heap_size, end)
  require 0 <= count <= grouped.size
  claim count <= traced.size and step_before(traced, count) <= step_before(grouped, count)
  decreases count

  if count > 0 {
    groups_collect_later(lifetimes, grouped, traced, heap_size, end, count - 1)
    step = grouped[count - 1].step
    prove held_since(lifetimes, :contaminated, step_before(grouped, count - 1), step)
      <= held_since(lifetimes, :tracing_alone, step_before(traced, count - 1), step)
  }
}
