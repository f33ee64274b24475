// gba [--top N] [--by line|site] [TRACE]
//
// Replays a trace under contaminated collection, and reports what that kept needlessly.
import cli
import io
import system
import ./blame
import ./ledger
import ./replay { Mistake, Replay }
import ./report

// Replays a trace of calls, returns, allocations and writes under contaminated collection,
// compares the result with true reachability, and ranks the writes that kept the most garbage.
data Options {
  trace: cli.FileOrDash?,            // the trace to replay, or else standard input
  top: Top = 10,                     // how many writes to list
  grouping: blame.Grouping = :line,  // rank each line, or add up a function's repeats of a write
}

type Top = Int where it >= 1

Options is cli.Cli { trace as "TRACE", grouping as "--by" }

fn read_trace(options: Options) -> Replay {
  var replay = Replay()
  io.reader_or_stdin(options.trace?.path()).each_line(line => replay.add_line(line))
  replay
}

fn print_report(take replay: Replay, options: Options, add: fn([u8]) fails io.Error) {
  (history, names) = replay.finish()
  add(report.summary(history, ledger.balances(history)))
  add("\n")
  add(report.culprits(history, names, blame.assign(history, options.grouping), options.top))
}

fn report_error(exit_code: u8, message: Str) -> u8 {
  io.report(exit_code, "gba: {system.unquoted_line(message)}")
}

fn main() -> u8 {
  options = cli.read<Options>("gba") catch error { return cli.report(error) }
  replay = read_trace(options) catch error {
    return match error {
      Mistake(mistake) => report_error(1, "line {mistake.line}: {mistake.message}")
      io.Error(reason) => report_error(2, "{reason}")
    }
  }

  io.with_stdout(add => print_report(replay, options, add)) catch error {
    return report_error(3, "the output is incomplete: {error}")
  }

  0
}
