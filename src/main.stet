// gba [--top N] [--by line|site] [--timeline] [TRACE]
//
// Replays a trace under contaminated collection, and reports what that kept needlessly.
import cli
import io
import system
import ./blame
import ./history { History }
import ./ledger
import ./replay { Mistake, Replay }
import ./report
import ./timeline { Timeline }
import ./trace { Names }

// Replays a trace of calls, returns, allocations and writes under contaminated collection,
// compares the result with true reachability, and ranks the writes that kept the most garbage.
data Options {
  trace: cli.FileOrDash?,            // the trace to replay, or else standard input
  top: Top = 10,                     // how many writes to list
  grouping: blame.Grouping = :line,  // rank each line, or add up a function's repeats of a write
  timeline: Bool,                    // in place of the report, list the bytes after every step
}

type Top = Int where it >= 1

Options is cli.Cli { trace as "TRACE", grouping as "--by" }

// The timeline is left empty unless the options ask for it.
fn read_trace(options: Options) -> (History, Names, Timeline) {
  claim if succeeds { Replay.add_line never failed }
  claim if fails Mistake(mistake) { mistake.line == Replay.add_line.calls.size }

  var replay = Replay(), timeline = Timeline()
  io.reader_or_stdin(options.trace?.path()).each_line(line => {
    is_step = replay.add_line(line)
    if is_step and options.timeline { timeline.add_step(line) }
  })

  (history, names) = replay.finish()
  (history, names, timeline)
}

fn print_report(history: History, names: Names, options: Options, add: fn([u8]) fails io.Error) {
  add(report.summary(history, ledger.balances(history)))
  add("\n")
  add(report.culprits(history, names, blame.assign(history, options.grouping), options.top))
}

fn report_error(exit_code: u8, message: Str) -> u8 {
  io.report(exit_code, "gba: {system.unquoted_line(message)}")
}

fn main() -> u8 {
  // A trace with a mistake gets no report, and never counts as a success.
  claim before io.with_stdout(_) { read_trace returned _ }
  claim if read_trace failed { result != 0 }
  claim never uses Stdout except [io.with_stdout, cli.read, cli.report]

  // Any other trace gets its output, and is a success unless some of that was lost.
  claim read_trace never returned _ or io.with_stdout called
  claim if cli.read returned _ { (result == 0) == io.with_stdout returned _ }

  options = cli.read<Options>("gba") catch error { return cli.report(error) }
  (history, names, timeline) = read_trace(options) catch error {
    return match error {
      Mistake(mistake) => report_error(1, "line {mistake.line}: {mistake.message}")
      io.Error(reason) => report_error(2, "{reason}")
    }
  }

  io.with_stdout(add => {
    if options.timeline {
      timeline.write(ledger.balances(history), add)
    } else {
      print_report(history, names, options, add)
    }
  }) catch error {
    return report_error(3, "the output is incomplete: {error}")
  }

  0
}
