// Works out when a heap of fixed size has to fall back on marking.
//
// Nothing is really marked. The history says when each object died, and a collection changes no
// group, so the objects that it leaves are freed by the same returns as ever.
import ./collector { Step }
import ./history { History, Lifetime }
import ./ledger { Balance }

pub data Collection {
  step: Step,
  marked: Int,     // the bytes that were live
  collected: Int,  // the bytes that it freed
}

// Whether returns free groups, or only collections free anything.
type Runtime = contaminated | tracing_alone

// Returns the collections that a runtime needs. The live bytes have to fit after every step.
fn collections(
  history: History,
  balances: [Balance],
  runtime: Runtime,
  heap_size: Int,
) -> List<Collection> {
  releases = freed_by_returns(history, runtime)
  var found = List<Collection>(), freed = 0, next_release = 0
  var collected_through = -1  // What had died by this step has been freed.
  for step, balance in balances {
    while releases.get(next_release) is some(life) and life.freed <= step {
      if life.died > collected_through { freed += life.bytes }
      next_release += 1
    }

    held = balance.allocated - freed
    if held > heap_size {
      found.push(Collection { step, marked: balance.live, collected: held - balance.live })
      freed = balance.allocated - balance.live
      collected_through = step
    }
  }

  found
}

// Returns the objects that a return frees unless a collection does first, in the order of those
// returns.
fn freed_by_returns(history: History, runtime: Runtime) -> List<Lifetime> {
  if runtime is :tracing_alone { return [] }
  var releases = history.lifetimes.filter(life => life.freed <= history.steps)
  releases.sort_by_int(life => life.freed)
  releases
}
