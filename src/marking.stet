// Works out when a heap of fixed size has to fall back on marking.
//
// Nothing is really marked. The history says when each object died, and a collection changes no
// group, so the objects that it leaves are freed by the same returns as ever.
import ./collector { Step }
import ./history { History, Lifetime }
import ./ledger { Balance, allocated_after, is_ledger_of, live_after }

part proofs/marking

pub data Collection {
  step: Step,
  marked: Int,     // the bytes that were live
  collected: Int,  // the bytes that it freed
}

pub data Marking {
  heap_size: Int,
  contaminated: List<Collection>,
  tracing_alone: List<Collection>,
  peak_without_marking: Int,
}

// What one runtime's collections came to.
pub data Totals {
  collections: Size,
  marked: i128 = 0,
  most_marked: Int = 0,
  collected: Int = 0,
  shortest_gap: Int? = none,  // in steps
}

// More bytes were live after this step than the heap holds.
pub data OutOfMemory { step: Step, live: Int, exact_peak: Int }

// Whether returns free groups, or only collections free anything.
type Runtime = contaminated | tracing_alone

// The bytes that a statement leaves held, if the last collection was at step `last`.
spec fn held_since(lifetimes: [Lifetime], runtime: Runtime, last: Int, step: Int) -> Int {
  lifetimes.sum(life => {
    is_returned = runtime is :contaminated and life.freed <= step
    if life.born <= step and life.died > last and not is_returned { life.bytes } else { 0 }
  })
}

// The step of the collection before this one, or -1 if there's none.
spec fn step_before(found: [Collection], index: Int) -> Int {
  if found.get(index - 1) is some(collection) { collection.step } else { -1 }
}

spec fn is_in_order(found: [Collection]) -> Bool {
  every later in 0..found.size {
    every earlier in 0..later { found[earlier].step < found[later].step }
  }
}

// Says whether these are just the collections that a runtime needs before step `end`.
spec fn is_schedule(
  found: [Collection],
  lifetimes: [Lifetime],
  runtime: Runtime,
  heap_size: Int,
  end: Int,
) -> Bool {
  is_in_order(found)
    and every index, collection in found {
      held = held_since(lifetimes, runtime, step_before(found, index), collection.step)
      collection.step < end
        and held > heap_size
        and collection.marked == live_after(lifetimes, collection.step)
        and collection.collected == held - collection.marked
    }
    and every index in 0..=found.size {
      last = step_before(found, index)
      next = if index < found.size { Int(found[index].step) } else { end }
      every step in last + 1..next { held_since(lifetimes, runtime, last, step) <= heap_size }
    }
}

// Changes the history to what it would have been in a heap of this size.
pub fn fit(edit history: History, heap_size: Int) -> Marking {
  balances = ledger.balances(history)
  peaks = ledger.peaks(history, balances)
  if balances.find_where(balance => balance.live > heap_size) is some(step) {
    fail OutOfMemory { step, live: balances[step].live, exact_peak: peaks.exact.bytes }
  }

  contaminated = collections(history, balances, :contaminated, heap_size)
  tracing_alone = collections(history, balances, :tracing_alone, heap_size)
  for object, edit life in history.lifetimes {
    life.freed = collected_at(life, contaminated) else continue
    history.collected.push(object)
  }

  Marking { heap_size, contaminated, tracing_alone, peak_without_marking: peaks.contaminated.bytes }
}

pub fn totals(found: [Collection]) -> Totals {
  var sums = Totals { collections: found.size }
  for index, collection in found {
    sums.marked += collection.marked
    sums.most_marked = max(sums.most_marked, collection.marked)
    sums.collected += collection.collected
    if index > 0 {
      gap = collection.step - found[index - 1].step
      sums.shortest_gap = min(sums.shortest_gap else gap, gap)
    }
  }

  sums
}

// The first collection to find an object dead frees it, unless a return already has.
fn collected_at(life: Lifetime, found: [Collection]) -> Step? {
  first = try found.get(found.partition_point(collection => collection.step < life.died))
  if first.step < life.freed { first.step } else { none }
}

// Returns the collections that a runtime needs. The live bytes have to fit after every step.
fn collections(
  history: History,
  balances: [Balance],
  runtime: Runtime,
  heap_size: Int,
) -> List<Collection> {
  proved require is_ledger_of(balances, history)
  claim is_schedule(result, history.lifetimes, runtime, heap_size, history.steps + 1)

  releases = freed_by_returns(history, runtime)
  var found = List<Collection>(), freed = 0, next_release = 0
  var collected_through = -1  // What had died by this step has been freed.
  for step, balance in balances {
    invariant is_schedule(found, history.lifetimes, runtime, heap_size, step)
    invariant collected_through == step_before(found, found.size) and collected_through < step
    invariant 0 <= next_release <= releases.size
    invariant every done in 0..next_release { releases[done].freed < step }
    invariant freed
      == dead_after(history.lifetimes, collected_through)
        + left_by(releases[..next_release], collected_through)

    while releases.get(next_release) is some(life) and life.freed <= step {
      invariant 0 <= next_release <= releases.size
      invariant every done in 0..next_release { releases[done].freed <= step }
      invariant freed
        == dead_after(history.lifetimes, collected_through)
          + left_by(releases[..next_release], collected_through)

      if life.died > collected_through { freed += life.bytes }
      next_release += 1
    }

    held = balance.allocated - freed
    proof held_is_the_rest(history, runtime, releases, next_release, collected_through, step)
    proof collection_leaves_the_live(history.lifetimes, releases[..next_release], step)
    if held > heap_size {
      found.push(Collection { step, marked: balance.live, collected: held - balance.live })
      freed = balance.allocated - balance.live
      collected_through = step
    }
  }

  found
}

// Returns the objects that a return frees unless a collection does first, in the order of those
// returns.
fn freed_by_returns(history: History, runtime: Runtime) -> List<Lifetime> {
  claim are_releases(result, history, runtime)

  if runtime is :tracing_alone { return [] }
  var releases = history.lifetimes.filter(life => life.freed <= history.steps)
  releases.sort_by_int(life => life.freed)
  releases
}
