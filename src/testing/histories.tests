// Replays traces without the command around them, and compares their histories with the model's.
import ../blame { Cost }
import ../history { History, SkipCounts }
import ../marking
import ../replay { Replay }
import ./model { Model }

pub fn history_of(lines: [Text], heap_size: Int? = none, skips_older: Bool = false) -> History {
  var replay = Replay(skips_older)
  for line in lines { _ = replay.add_line(line) }
  var history = replay.finish().0
  if heap_size is some(size) { _ = marking.fit(edit history, size) }
  history
}

// Returns the step that freed each of the trace's objects, or 0 for one that's still held.
pub fn freeing_steps(history: History) -> List<Int> {
  history.lifetimes[1..].map(life => if life.freed > history.steps { 0 } else { life.freed })
}

// Expects the program to treat every object and every write as the model did.
pub fn expect_same_history(run: Model) {
  history = history_of(run.lines, run.heap_size, run.skips_older)
  after_end = history.steps + 1
  expect history.lifetimes.size == run.objects.size
  for index, life in history.lifetimes {
    object = run.objects[index]
    expect life.died == (object.died else after_end)
    expect life.orphaned == (object.orphaned else after_end)
    expect life.freed == (object.freed else after_end)
  }

  expect history.collected
    == List.filled_by(run.objects.size, at => Size(at)).filter(at => run.objects[at].is_collected)
  expect history.links.map(link => (link.holder, link.target, link.line))
    == run.links.map(link => (link.holder, link.target, link.line))
  counts = SkipCounts { skipped: run.skips.size, merged_late: run.late_merges() }
  expect history.skips == if run.skips_older { some(counts) } else { none }
}

// Expects the program to charge every write and every site what the model did.
pub fn expect_same_blame(run: Model) {
  history = history_of(run.lines, run.heap_size, run.skips_older)
  by_line = blame.assign(history, :line)
  expect by_line.own_calls == run.own_call_waits
  expect by_line.costs == run.links.map(link => cost_of([link]))
  expect blame.assign(history, :site).costs == run.sites().map(links => cost_of(links))
}

fn cost_of(links: [model.Link]) -> Cost {
  model.Cost { byte_steps, most_bytes, steps } = model.cost_of(links)
  Cost { byte_steps, most_bytes, steps }
}
