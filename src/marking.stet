// Works out when a heap of fixed size has to fall back on marking.
//
// Nothing is really marked. The history says when each object died, and a collection changes no
// group, so the objects that it leaves are freed by the same returns as ever.
import ./collector { Step }
import ./history { History, Lifetime }
import ./ledger { Balance, allocated_after, held_after, is_ledger_of, live_after }

part proofs/marking

pub data Collection {
  step: Step,
  marked: Int,     // the bytes that were live
  collected: Int,  // the bytes that it freed
}

pub data Marking {
  heap_size: Int,
  contaminated: List<Collection>,
  tracing_alone: List<Collection>,
  peak_without_marking: Int,
}

// What one runtime's collections came to.
pub data Totals {
  collections: Size,
  marked: i128 = 0,
  most_marked: Int = 0,
  collected: Int = 0,
  shortest_gap: Int? = none,  // in steps
}

// More bytes were live after this step than the heap holds.
pub data OutOfMemory { step: Step, live: Int, exact_peak: Int }

// Whether returns free groups, or only collections free anything.
type Runtime = contaminated | tracing_alone

// The bytes that a statement leaves held, if the last collection was at step `last`.
spec fn held_since(lifetimes: [Lifetime], runtime: Runtime, last: Int, step: Int) -> Int {
  lifetimes.sum(life => {
    is_returned = runtime is :contaminated and life.freed <= step
    if life.born <= step and life.died > last and not is_returned { life.bytes } else { 0 }
  })
}

// The step of the collection before this one, or -1 if there's none.
spec fn step_before(found: [Collection], index: Int) -> Int {
  if found.get(index - 1) is some(collection) { collection.step } else { -1 }
}

spec fn is_in_order(found: [Collection]) -> Bool {
  every later in 0..found.size {
    every earlier in 0..later { found[earlier].step < found[later].step }
  }
}

// Says whether these are just the collections that a runtime needs before step `end`.
spec fn is_schedule(
  found: [Collection],
  lifetimes: [Lifetime],
  runtime: Runtime,
  heap_size: Int,
  end: Int,
) -> Bool {
  is_in_order(found)
    and every index, collection in found {
      held = held_since(lifetimes, runtime, step_before(found, index), collection.step)
      collection.step < end
        and held > heap_size
        and collection.marked == live_after(lifetimes, collection.step)
        and collection.collected == held - collection.marked
    }
    and every index in 0..=found.size {
      last = step_before(found, index)
      next = if index < found.size { Int(found[index].step) } else { end }
      every step in last + 1..next { held_since(lifetimes, runtime, last, step) <= heap_size }
    }
}

// Says whether the object is now freed by the first collection that found it needlessly kept, if
// any did, and is otherwise as it was.
spec fn is_after_collections(now: Lifetime, before: Lifetime, found: [Collection]) -> Bool {
  (now.bytes, now.born, now.died, now.orphaned)
      == (before.bytes, before.born, before.died, before.orphaned)
    and now.freed <= before.freed
    and (now.freed == before.freed or any collection in found { collection.step == now.freed })
    and every collection in found { not (now.died <= collection.step < now.freed) }
}

spec fn are_after_collections(now: [Lifetime], before: [Lifetime], found: [Collection]) -> Bool {
  now.size == before.size
    and every object, life in now { is_after_collections(life, before[object], found) }
}

// Says whether this is the most bytes after any step.
spec fn is_most(bytes: Int, last_step: Int, bytes_after: fn(Int) -> Int) -> Bool {
  (any step in 0..=last_step { bytes_after(step) == bytes })
    and every step in 0..=last_step { bytes_after(step) <= bytes }
}

// Changes the history to what it would have been in a heap of this size.
pub fn fit(edit history: History, heap_size: Int) -> Marking {
  spec before = old history.lifetimes
  spec steps = old history.steps

  // Memory runs out exactly when the live bytes don't fit, and the first such step is named.
  claim fails == any step in 0..=steps { live_after(before, step) > heap_size }
  claim if fails OutOfMemory(error) {
    error.live == live_after(before, error.step)
      and error.live > heap_size
      and is_most(error.exact_peak, steps, step => live_after(before, step))
      and every step in 0..error.step { live_after(before, step) <= heap_size }
  }

  claim if succeeds {
    result.heap_size == heap_size
      and is_most(result.peak_without_marking, steps, step => held_after(before, step))
      and is_schedule(result.contaminated, before, :contaminated, heap_size, steps + 1)
      and is_schedule(result.tracing_alone, before, :tracing_alone, heap_size, steps + 1)
  }

  // Collections change when garbage is freed, and nothing else.
  claim if succeeds {
    are_after_collections(history.lifetimes, before, result.contaminated)
  }

  claim identical(history, History {
    ..old history,
    lifetimes: history.lifetimes,
    collected: history.collected,
  })

  // The heap never overflows, and nothing that's reachable is freed.
  claim if succeeds {
    every step in 0..=steps { held_after(history.lifetimes, step) <= heap_size }
  }

  claim every object, life in history.lifetimes { life.freed >= before[object].died }

  // Groups never cost an extra collection.
  claim if succeeds { result.contaminated.size <= result.tracing_alone.size }

  balances = ledger.balances(history)
  peaks = ledger.peaks(history, balances)
  if balances.find_where(balance => balance.live > heap_size) is some(step) {
    fail OutOfMemory { step, live: balances[step].live, exact_peak: peaks.exact.bytes }
  }

  contaminated = collections(history, balances, :contaminated, heap_size)
  tracing_alone = collections(history, balances, :tracing_alone, heap_size)
  for object, edit life in history.lifetimes {
    life.freed = collected_at(life, contaminated) else continue
    history.collected.push(object)
  }

  prove every step in 0..=steps { held_after(history.lifetimes, step) <= heap_size } by {
    fits_after(history.lifetimes, before, contaminated, heap_size, steps + 1, step)
  }

  proof groups_collect_later(
    before,
    contaminated,
    tracing_alone,
    heap_size,
    steps + 1,
    contaminated.size,
  )
  Marking { heap_size, contaminated, tracing_alone, peak_without_marking: peaks.contaminated.bytes }
}

pub fn totals(found: [Collection]) -> Totals {
  claim result.collections == found.size
  claim result.marked == found.sum(collection => collection.marked)
  claim result.collected == found.sum(collection => collection.collected)
  claim every collection in found { collection.marked <= result.most_marked }
  claim result.most_marked == 0
    or any collection in found { collection.marked == result.most_marked }
  claim (result.shortest_gap is none) == (found.size < 2)
  claim if result.shortest_gap is some(gap) {
    (any later in 1..found.size { found[later].step - found[later - 1].step == gap })
      and every later in 1..found.size { found[later].step - found[later - 1].step >= gap }
  }

  var sums = Totals { collections: found.size }
  for index, collection in found {
    sums.marked += collection.marked
    sums.most_marked = max(sums.most_marked, collection.marked)
    sums.collected += collection.collected
    if index > 0 {
      gap = collection.step - found[index - 1].step
      sums.shortest_gap = min(sums.shortest_gap else gap, gap)
    }
  }

  sums
}

// The first collection to find an object dead frees it, unless a return already has.
fn collected_at(life: Lifetime, found: [Collection]) -> Step? {
  proved require is_in_order(found)
  claim if result is some(step) {
    life.died <= step < life.freed and any collection in found { collection.step == step }
  }

  claim every collection in found {
    not (life.died <= collection.step < (result else life.freed))
  }

  first = try found.get(found.partition_point(collection => collection.step < life.died))
  if first.step < life.freed { first.step } else { none }
}

// Returns the collections that a runtime needs. The live bytes have to fit after every step.
fn collections(
  history: History,
  balances: [Balance],
  runtime: Runtime,
  heap_size: Int,
) -> List<Collection> {
  proved require is_ledger_of(balances, history)
  claim is_schedule(result, history.lifetimes, runtime, heap_size, history.steps + 1)

  releases = freed_by_returns(history, runtime)
  var found = List<Collection>(), freed = 0, next_release = 0
  var collected_through = -1  // What had died by this step has been freed.
  for step, balance in balances {
    invariant is_schedule(found, history.lifetimes, runtime, heap_size, step)
    invariant collected_through == step_before(found, found.size) and collected_through < step
    invariant freed
      == dead_after(history.lifetimes, collected_through)
        + left_by(releases[..next_release], collected_through)

    while releases.get(next_release) is some(life) and life.freed <= step {
      invariant freed
        == dead_after(history.lifetimes, collected_through)
          + left_by(releases[..next_release], collected_through)

      if life.died > collected_through { freed += life.bytes }
      next_release += 1
    }

    held = balance.allocated - freed
    proof held_is_the_rest(history, runtime, releases, next_release, collected_through, step)
    proof collection_leaves_the_live(history.lifetimes, releases[..next_release], step)
    if held > heap_size {
      found.push(Collection { step, marked: balance.live, collected: held - balance.live })
      freed = balance.allocated - balance.live
      collected_through = step
    }
  }

  found
}

// Returns the objects that a return frees unless a collection does first, in the order of those
// returns.
fn freed_by_returns(history: History, runtime: Runtime) -> List<Lifetime> {
  claim are_releases(result, history, runtime)

  if runtime is :tracing_alone { return [] }
  var releases = history.lifetimes.filter(life => life.freed <= history.steps)
  releases.sort_by_int(life => life.freed)
  releases
}
