part of marking

spec fn dead_after(lifetimes: [Lifetime], step: Int) -> Int {
  lifetimes.sum(life => if life.died <= step { life.bytes } else { 0 })
}

// The bytes of these objects that a collection at step `last` doesn't free.
spec fn left_by(lifetimes: [Lifetime], last: Int) -> Int {
  lifetimes.sum(life => if life.died > last { life.bytes } else { 0 })
}

// Those of them that returns have then freed by a step.
spec fn returned_since(lifetimes: [Lifetime], last: Int, step: Int) -> Int {
  lifetimes.sum(life => if life.died > last and life.freed <= step { life.bytes } else { 0 })
}

spec fn are_releases(releases: [Lifetime], history: History, runtime: Runtime) -> Bool {
  if runtime is :tracing_alone { return releases.is_empty() }
  is_permutation(releases, history.lifetimes.filter(life => life.freed <= history.steps))
    and every later in 0..releases.size {
      every earlier in 0..later { releases[earlier].freed <= releases[later].freed }
    }
}

proof fn held_is_the_rest(
  history: History,
  runtime: Runtime,
  releases: [Lifetime],
  count: Int,
  last: Int,
  step: Int,
) {
  require are_releases(releases, history, runtime), last < step <= history.steps
  require 0 <= count <= releases.size, every done in 0..count { releases[done].freed <= step }
  require count == releases.size or releases[count].freed > step
  claim held_since(history.lifetimes, runtime, last, step)
    == allocated_after(history.lifetimes, step)
      - dead_after(history.lifetimes, last)
      - left_by(releases[..count], last)

  if runtime is :contaminated {
    prove returned_since(releases[count..], last, step) == 0
    prove returned_since(releases[..count], last, step) == left_by(releases[..count], last)
    prove returned_since(releases, last, step) == left_by(releases[..count], last)
    prove returned_since(releases, last, step) == returned_since(history.lifetimes, last, step)
  }
}

proof fn collection_leaves_the_live(lifetimes: [Lifetime], released: [Lifetime], step: Int) {
  require every life in released { life.freed <= step }
  claim left_by(released, step) == 0
  claim dead_after(lifetimes, step)
    == allocated_after(lifetimes, step) - live_after(lifetimes, step)
}
