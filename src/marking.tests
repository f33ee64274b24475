// With `--heap`: the collections, what's printed of them, and running out of memory.
import server/scenarios { CommandResult }
import ./testing/command { gba, output, output_rows, printed_rows }
import ./testing/histories { expect_same_history, history_of }
import ./testing/model
import ./testing/model_report
import ./testing/random_traces { random_run, tight_run }

with scenarios

// Returns each collection's step, and the bytes that it marked and freed.
fn collections_of(lines: [Text], runtime: Runtime, heap_size: Int) -> List<(Int, Int, Int)> {
  history = history_of(lines)
  collections(history, ledger.balances(history), runtime, heap_size)
    .map(each => (Int(each.step), each.marked, each.collected))
}

test "exactly the heap's size fits, and a collection frees what its statement just dropped" {
  runtime = each(Runtime.all)
  expect collections_of(["a = new 5", "a = new 8"], runtime, 13) == []
  expect collections_of(["a = new 5", "a = new 8"], runtime, 12) == [(2, 8, 5)]
}

test "a return frees only what a collection left of its group" {
  lines: List<Text> = [
    "call f",
    "a = new 10",
    "b = new 60",
    "b.owner = a",
    "b = new 40",
    "return",
    "c = new 100",
    "c = new 1",
  ]
  expect collections_of(lines, :contaminated, 100) == [(5, 50, 60), (8, 1, 100)]
  expect collections_of(lines, :tracing_alone, 100) == [(5, 50, 60), (7, 100, 50), (8, 1, 100)]
}

test "with --heap, the report compares the marking with that of tracing alone" {
  input = """
    cfg = new 24
    call handle
      req = new 400
      req.cfg = global
      call work
        tmp = new 300
      return
    return
    call handle
      req = new 400
      req.cfg = global
      call work
        tmp = new 300
      return
    return
    call handle
      req = new 400
      req.cfg = global
      call work
        tmp = new 300
      return
    return
    call handle
      req = new 400
      req.cfg = global
      call work
        tmp = new 300
      return
    return
    """
  expect output("--heap 1K --by site", input) == """
    29 steps, 9 objects

    Bytes at the end
      freed            2,400   85.0%
      live                24    0.8%
      needlessly kept    400   14.2%
      allocated        2,824  100.0%

    Most bytes held at once
      exact collection  724  after step 6
      contaminated      824  after step 10  1.14x as much

    Marking in a heap of 1,024 bytes
                     collections  marked  most marked  collected  shortest gap
      contaminated             3   2,172          724      1,200             7
      tracing alone            3   1,272          424      2,100             7
      No marking is needed in a heap of 1,924 bytes or more.

    Garbage waited, in byte-steps
      for its own call to return      0    0.0%
      because of writes           6,400  100.0%

    Writes that kept the most bytes waiting longest
      byte-steps   share  most bytes  steps  merges  in      write
           6,400  100.0%         400     16       4  handle  req.cfg = global

    """
}

test "a heap that's exactly full needs no collection" {
  input = """
    keep = new 100
    call f
      a = new 200
    return
    call f
      a = new 200
    return
    """
  expect output("--heap 300", input) == """
    7 steps, 3 objects

    Bytes at the end
      freed            400   80.0%
      live             100   20.0%
      needlessly kept    0    0.0%
      allocated        500  100.0%

    Most bytes held at once
      exact collection  300  after step 3
      contaminated      300  after step 3  1.00x as much

    Marking in a heap of 300 bytes
                     collections  marked  most marked  collected  shortest gap
      contaminated             0       0            0          0
      tracing alone            1     300          300        200
      No marking is needed in a heap of 300 bytes or more.

    Garbage waited, in byte-steps
      for its own call to return  0
      because of writes           0

    No write kept any bytes waiting.

    """
}

test "the bytes marked can pass what an Int holds" {
  input = """
    a = new 4611686018427387903
    b = new 1
    b = new 1
    b = new 1
    b = new 1
    b = new 1
    """
  expect output("--heap 4398046511104M --top 1", input) == """
    6 steps, 6 objects

    Bytes at the end
      freed                                    4    0.0%
      live             4,611,686,018,427,387,904  100.0%
      needlessly kept                          0    0.0%
      allocated        4,611,686,018,427,387,908  100.0%

    Most bytes held at once
      exact collection  4,611,686,018,427,387,904  after step 2
      contaminated      4,611,686,018,427,387,904  after step 2  1.00x as much

    Marking in a heap of 4,611,686,018,427,387,904 bytes
                     collections                      marked                most marked  collected  shortest gap
      contaminated             4  18,446,744,073,709,551,616  4,611,686,018,427,387,904          4             1
      tracing alone            4  18,446,744,073,709,551,616  4,611,686,018,427,387,904          4             1
      No marking is needed in a heap of 4,611,686,018,427,387,908 bytes or more.

    Garbage waited, in byte-steps
      for its own call to return  0
      because of writes           0

    No write kept any bytes waiting.

    """
}

test "the section on marking, with the smallest numbers and with ones that need commas" {
  expect output_rows("--heap 1", "")[9..14] == [
    "Marking in a heap of 1 byte",
    "collections marked most marked collected shortest gap",
    "contaminated 0 0 0 0",
    "tracing alone 0 0 0 0",
    "No marking is needed in a heap of 0 bytes or more.",
  ]

  input = "call f\na = new 1\nreturn\n".repeat(2001) + "a = new 400\n".repeat(1002)
  expect output_rows("--heap 799", input)[11..14] == [
    "contaminated 1,001 400,400 400 400,400 1",
    "tracing alone 1,004 400,802 400 402,401 1",
    "No marking is needed in a heap of 400,800 bytes or more.",
  ]
  expect output_rows("--heap 799", input.replace("400", "0"))[12]
    == "tracing alone 2 2 1 1,598 2,397"
}

test "with --heap, the timeline shows what each collection freed" {
  input = """
    call f
      a = new 10
      b = new 60
      a.x = b
      a.x = null
      b = null
      c = new 30
      # The old c is garbage in the same step.
      c = new 90
    return
    d = new 100
    """
  expect output("--timeline --heap 100", input) == """
         step      freed       live       kept  allocated  collected  statement
            1          0          0          0          0          0  call f
            2          0         10          0         10          0    a = new 10
            3          0         70          0         70          0    b = new 60
            4          0         70          0         70          0    a.x = b
            5          0         70          0         70          0    a.x = null
            6          0         10         60         70          0    b = null
            7          0         40         60        100          0    c = new 30
            8         90        100          0        190         90    c = new 90
            9        190          0          0        190          0  return
           10        190        100          0        290          0  d = new 100

    """
}

test "memory runs out at the first step that leaves too much live" {
  var history = history_of(["a = new 6", "a = new 6", "b = new 5", "c = new 50", "c = null"])
  expect fit(edit history, 10) fails OutOfMemory { step: 3, live: 11, exact_peak: 61 }
  expect fit(edit history, 60) fails OutOfMemory { step: 4, live: 61, exact_peak: 61 }
  expect fit(edit history, 61).contaminated == [Collection { step: 4, marked: 61, collected: 6 }]
}

test "running out of memory names the first such line, and the heap that's needed" {
  input = """
    # The heap is 1,024 bytes.
    a = new 600
    a = new 600

    call f
      # This one is too much.
      b = new 500
      c = new 5000
    return
    """
  stderr = "gba: line 7: out of memory: 1,100 bytes are live, and the trace needs a heap of 6,100\n"
  for options in ["--heap 1K --timeline", "--heap 1K"] {
    expect gba(options, input) == CommandResult { exit_code: 4, stderr }
    expect gba(options, "\n".repeat(1000) + input).stderr == stderr.replace("line 7", "line 1007")
  }
}

test "any heap below the model's exact peak runs out" (seed: u64, length: u8, size: u16) {
  run = random_run(seed, length)
  input = run.lines.map(line => "# a comment\n{line}\n\n").join("")
  peak = run.exact_peak()
  if peak < 2 { return }  // No heap is smaller.
  for heap in [1 + Int(size) % (peak - 1), peak - 1] {
    step = run.balances.find_where(balance => balance.live > heap) else panic("the peak is more")
    stderr = "gba: line {3 * step - 1}: out of memory: {run.balances[step].live.with_commas()} "
      + "bytes are live, and the trace needs a heap of {peak.with_commas()}\n"
    for options in ["--heap {heap}", "--heap {heap} --skip-older"] {
      expect gba(options, input) == CommandResult { exit_code: 4, stderr }
    }
  }
}

test "a mistake comes before running out of memory, even on a later line" {
  expect gba("--heap 10", "a = new 11\na = null\nb = a.next\n")
    == CommandResult { exit_code: 1, stderr: "gba: line 3: `a` is null, so it has no fields\n" }
}

test "both runtimes collect when the model does" (seed: u64, length: u8, spare: u8) {
  run = tight_run(seed, length, spare)
  heap_size = run.heap_size else panic("a tight run has a heap")
  expect collections_of(run.lines, :contaminated, heap_size)
    == run.collections.map(each => (each.step, each.marked, each.collected))
  expect collections_of(run.lines, :tracing_alone, heap_size)
    == run.tracing_alone.map(each => (each.step, each.marked, each.collected))
}

test "each object is freed when the model frees it" (seed: u64, length: u8, spare: u8) {
  expect_same_history(tight_run(seed, length, spare))
}

test "in a heap, every number in the report matches the model's" (
  seed: u64,
  length: u8,
  spare: u8,
) {
  run = tight_run(seed, length, spare)
  expect printed_rows(run) == model_report.report(run, by_site: false, top: 10)
  expect printed_rows(run, "--by site --top 2") == model_report.report(run, by_site: true, top: 2)
}

test "in a heap, the timeline matches the model's" (seed: u64, length: u8, spare: u8) {
  run = tight_run(seed, length, spare)
  expect printed_rows(run, "--timeline") == model_report.timeline(run)
}

test "the last line's heap needs no marking, and one byte less does" (seed: u64, length: u8) {
  whole = history_of(random_run(seed, length).lines)
  var history = copy whole
  enough = fit(edit history, Int.max_value()).peak_without_marking
  expect fit(edit history, enough).contaminated == [] and history == whole
  if enough == 0 { return }

  smaller = fit(edit history, enough - 1) catch OutOfMemory(error) {
    expect error.exact_peak == enough
    return
  }

  expect smaller.contaminated != []
}

// What else was true of a linked object that a collection freed.
type Circumstance = own_call_running | stranded | live_neighbor | group_freed_later

fn was_collected(object: model.Object, neighbor: model.Object, circumstance: Circumstance) -> Bool {
  freed = object.freed else return false
  object.is_collected and match circumstance {
    :own_call_running => object.orphaned is some(step) and step > freed
    :stranded => object.orphaned is some(step) and step < freed
    :live_neighbor => neighbor.died is some(step) and step > freed
    :group_freed_later => not neighbor.is_collected and neighbor.freed is not none
  }
}

// The tests against the model can only judge the collections that its traces reach.
test "every kind of collected object is in at least a fifth of the model's tight runs" {
  runs = List.filled_by(100, seed => tight_run(u64(seed), 100, spare: 20))
  for circumstance in Circumstance.all {
    reached = runs.count(run => run.links.any(link => {
      (holder, target) = (run.objects[link.holder], run.objects[link.target])
      was_collected(holder, target, circumstance) or was_collected(target, holder, circumstance)
    }))

    expect reached >= runs.size / 5
  }
}
