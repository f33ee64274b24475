// gba [TRACE]
//
// Replays a trace under contaminated collection, and reports what that kept needlessly.
import cli
import io
import system
import ./ledger
import ./replay { Mistake, Replay }
import ./report

// Replays a trace of calls, returns, allocations and writes under contaminated collection, and
// compares the result with true reachability.
data Options {
  trace: cli.FileOrDash?,  // the trace to replay, or else standard input
}

Options is cli.Cli { trace as "TRACE" }

fn read_trace(options: Options) -> Replay {
  var replay = Replay()
  io.reader_or_stdin(options.trace?.path()).each_line(line => replay.add_line(line))
  replay
}

fn report_error(exit_code: u8, message: Str) -> u8 {
  io.report(exit_code, "gba: {system.unquoted_line(message)}")
}

fn main() -> u8 {
  options = cli.read<Options>("gba") catch error { return cli.report(error) }
  replay = read_trace(options) catch error {
    return match error {
      Mistake(mistake) => report_error(1, "line {mistake.line}: {mistake.message}")
      io.Error(reason) => report_error(2, "{reason}")
    }
  }

  history = replay.finish()
  balances = ledger.balances(history)
  io.with_stdout(add => add(report.summary(history, balances))) catch error {
    return report_error(3, "the output is incomplete: {error}")
  }

  0
}
