import ./model
import ./replay { Replay }

fn history_of(lines: [Text]) -> History {
  var replay = Replay()
  for line in lines { _ = replay.add_line(line) }
  replay.finish().0
}

// Returns each collection's step, and the bytes that it marked and freed.
fn collections_of(lines: [Text], runtime: Runtime, heap_size: Int) -> List<(Int, Int, Int)> {
  history = history_of(lines)
  collections(history, ledger.balances(history), runtime, heap_size)
    .map(each => (Int(each.step), each.marked, each.collected))
}

test "exactly the heap's size fits, and a collection frees what its statement just dropped" {
  runtime = each(Runtime.all)
  expect collections_of(["a = new 5", "a = new 8"], runtime, 13) == []
  expect collections_of(["a = new 5", "a = new 8"], runtime, 12) == [(2, 8, 5)]
}

test "a return frees only what a collection left of its group" {
  lines: List<Text> = [
    "call f",
    "a = new 10",
    "b = new 60",
    "b.owner = a",
    "b = new 40",
    "return",
    "c = new 100",
    "c = new 1",
  ]
  expect collections_of(lines, :contaminated, 100) == [(5, 50, 60), (8, 1, 100)]
  expect collections_of(lines, :tracing_alone, 100) == [(5, 50, 60), (7, 100, 50), (8, 1, 100)]
}

test "both runtimes collect when the model does" (seed: u64, length: u8, spare: u8) {
  run = model.tight_run(seed, length, spare)
  heap_size = run.heap_size else panic("a tight run has a heap")
  expect collections_of(run.lines, :contaminated, heap_size)
    == run.collections.map(each => (each.step, each.marked, each.collected))
  expect collections_of(run.lines, :tracing_alone, heap_size)
    == run.tracing_alone.map(each => (each.step, each.marked, each.collected))
}
