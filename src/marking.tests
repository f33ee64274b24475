import ./testing/histories { expect_same_history, history_of }
import ./testing/model

// Returns each collection's step, and the bytes that it marked and freed.
fn collections_of(lines: [Text], runtime: Runtime, heap_size: Int) -> List<(Int, Int, Int)> {
  history = history_of(lines)
  collections(history, ledger.balances(history), runtime, heap_size)
    .map(each => (Int(each.step), each.marked, each.collected))
}

test "exactly the heap's size fits, and a collection frees what its statement just dropped" {
  runtime = each(Runtime.all)
  expect collections_of(["a = new 5", "a = new 8"], runtime, 13) == []
  expect collections_of(["a = new 5", "a = new 8"], runtime, 12) == [(2, 8, 5)]
}

test "a return frees only what a collection left of its group" {
  lines: List<Text> = [
    "call f",
    "a = new 10",
    "b = new 60",
    "b.owner = a",
    "b = new 40",
    "return",
    "c = new 100",
    "c = new 1",
  ]
  expect collections_of(lines, :contaminated, 100) == [(5, 50, 60), (8, 1, 100)]
  expect collections_of(lines, :tracing_alone, 100) == [(5, 50, 60), (7, 100, 50), (8, 1, 100)]
}

test "both runtimes collect when the model does" (seed: u64, length: u8, spare: u8) {
  run = model.tight_run(seed, length, spare)
  heap_size = run.heap_size else panic("a tight run has a heap")
  expect collections_of(run.lines, :contaminated, heap_size)
    == run.collections.map(each => (each.step, each.marked, each.collected))
  expect collections_of(run.lines, :tracing_alone, heap_size)
    == run.tracing_alone.map(each => (each.step, each.marked, each.collected))
}

test "each object is freed when the model frees it" (seed: u64, length: u8, spare: u8) {
  expect_same_history(model.tight_run(seed, length, spare))
}

test "memory runs out at the first step that leaves too much live" {
  var history = history_of(["a = new 6", "a = new 6", "b = new 5", "c = new 50", "c = null"])
  expect fit(edit history, 10) fails OutOfMemory { step: 3, live: 11, exact_peak: 61 }
  expect fit(edit history, 60) fails OutOfMemory { step: 4, live: 61, exact_peak: 61 }
  expect fit(edit history, 61).contaminated == [Collection { step: 4, marked: 61, collected: 6 }]
}

test "the last line's heap needs no marking, and one byte less does" (seed: u64, length: u8) {
  whole = history_of(model.random_run(seed, length).lines)
  var history = copy whole
  enough = fit(edit history, Int.max_value()).peak_without_marking
  expect fit(edit history, enough).contaminated == [] and history == whole
  if enough == 0 { return }

  smaller = fit(edit history, enough - 1) catch OutOfMemory(error) {
    expect error.exact_peak == enough
    return
  }

  expect smaller.contaminated != []
}

// What else was true of a linked object that a collection freed.
type Circumstance = own_call_running | stranded | live_neighbor | group_freed_later

fn was_collected(object: model.Object, neighbor: model.Object, circumstance: Circumstance) -> Bool {
  freed = object.freed else return false
  object.is_collected and match circumstance {
    :own_call_running => object.orphaned is some(step) and step > freed
    :stranded => object.orphaned is some(step) and step < freed
    :live_neighbor => neighbor.died is some(step) and step > freed
    :group_freed_later => not neighbor.is_collected and neighbor.freed is not none
  }
}

// The tests against the model can only judge the collections that its traces reach.
test "every kind of collected object is in at least a fifth of the model's tight runs" {
  runs = List.filled_by(100, seed => model.tight_run(u64(seed), 100, spare: 20))
  for circumstance in Circumstance.all {
    reached = runs.count(run => run.links.any(link => {
      (holder, target) = (run.objects[link.holder], run.objects[link.target])
      was_collected(holder, target, circumstance) or was_collected(target, holder, circumstance)
    }))

    expect reached >= runs.size / 5
  }
}
