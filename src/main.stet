// gba [--top N] [--by line|site] [--timeline] [--heap SIZE] [--skip-older] [TRACE]
//
// Replays a trace under contaminated collection, and reports what that kept needlessly.
import cli
import io
import system
import ./blame
import ./heap_size { HeapSize }
import ./history { History }
import ./ledger
import ./marking { Marking, OutOfMemory }
import ./replay { Mistake, Replay }
import ./report
import ./timeline { Timeline }
import ./trace { Names }

// Replays a trace of calls, returns, allocations and writes under contaminated collection,
// compares the result with true reachability, and ranks the writes that kept the most garbage.
data Options {
  trace: cli.FileOrDash?,            // the trace to replay, or else standard input
  top: Top = 10,                     // how many writes to list
  grouping: blame.Grouping = :line,  // rank each line, or add up a function's repeats of a write
  timeline: Bool,                    // in place of the report, list the bytes after every step
  heap: HeapSize?,                   // mark whenever more than SIZE bytes are held, such as 64K
  skip_older: Bool,                  // don't merge when a write points at an older call's group
}

type Top = Int where it >= 1

Options is cli.Cli { trace as "TRACE", grouping as "--by", heap as "--heap SIZE" }

// A trace that has been replayed, with what the options need from its text.
data Replayed { history: History, names: Names, timeline: Timeline?, heap: HeapLimit? }

// The size that `--heap` gave, and each step's line, to say where memory ran out.
data HeapLimit { bytes: Int, step_lines: List<Size> = [] }

fn read_trace(options: Options) -> Replayed {
  claim if succeeds { Replay.add_line never failed }
  claim if fails Mistake(mistake) { mistake.line == Replay.add_line.calls.size }

  var replay = Replay(options.skip_older)
  var timeline = if options.timeline { some(Timeline()) } else { none }
  var heap = options.heap.map(size => HeapLimit { bytes: size.bytes })
  io.reader_or_stdin(options.trace?.path()).each_line(line => {
    is_step = replay.add_line(line)
    if not is_step { return }
    if edit timeline is some(steps) { steps.add_step(line) }
    if edit heap is some(limit) { limit.step_lines.push(replay.line) }
  })

  (history, names) = replay.finish()
  Replayed { history, names, timeline, heap }
}

fn print_report(
  history: History,
  names: Names,
  marked: Marking?,
  options: Options,
  add: fn([u8]) fails io.Error,
) {
  add(report.summary(history, ledger.balances(history)))
  add("\n")
  if marked is some(heap) { add(report.marking_needed(heap) + "\n") }
  add(report.culprits(history, names, blame.assign(history, options.grouping), options.top))
}

fn report_error(exit_code: u8, message: Str) -> u8 {
  io.report(exit_code, "gba: {system.unquoted_line(message)}")
}

fn out_of_memory(error: OutOfMemory, step_lines: [Size]) -> Text {
  "line {step_lines[error.step - 1]}: out of memory: {error.live.with_commas()} bytes are live, "
    + "and the trace needs a heap of {error.exact_peak.with_commas()}"
}

fn main() -> u8 {
  // A trace with a mistake gets no report, and never counts as a success.
  claim before io.with_stdout(_) { read_trace returned _ }
  claim if read_trace failed { result != 0 }
  claim never uses Stdout except [io.with_stdout, cli.read, cli.report]

  // Nor does one that runs out of memory, and only that exits with 4.
  claim before io.with_stdout(_) { marking.fit never failed }
  claim if cli.read returned _ { (result == 4) == marking.fit failed }

  // Any other trace gets its output, and is a success unless some of that was lost.
  claim read_trace never returned _ or marking.fit failed or io.with_stdout called
  claim if cli.read returned _ { (result == 0) == io.with_stdout returned _ }

  options = cli.read<Options>("gba") catch error { return cli.report(error) }
  var replayed = read_trace(options) catch error {
    return match error {
      Mistake(mistake) => report_error(1, "line {mistake.line}: {mistake.message}")
      io.Error(reason) => report_error(2, "{reason}")
    }
  }

  var marked: Marking? = none
  if replayed.heap is some(heap) {
    marked = marking.fit(edit replayed.history, heap.bytes) catch error {
      return report_error(4, out_of_memory(error, heap.step_lines))
    }
  }

  io.with_stdout(add => {
    if replayed.timeline is some(timeline) {
      timeline.write(ledger.balances(replayed.history), marked, add)
    } else {
      print_report(replayed.history, replayed.names, marked, options, add)
    }
  }) catch error {
    return report_error(3, "the output is incomplete: {error}")
  }

  0
}
