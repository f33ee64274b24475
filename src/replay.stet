// Takes a trace a line at a time, and words its mistakes.
import ./history { History }
import ./machine { Machine, RunError }
import ./skipping
import ./trace { Names, SyntaxError }

pub data Mistake { line: Size, message: Text }

pub type Replay { names: Names, machine: Machine, pub readonly line: Size = 0 }

pub fn Replay.new(skips_older: Bool = false) -> Replay {
  claim result.line == 0

  Replay { names: Names(), machine: Machine(keeps_journal: skips_older) }
}

// Returns whether the line was a step. After a mistake, the replay can't go on.
pub fn Replay.add_line(edit self, line: [u8]) -> Bool {
  claim @line == old @line + 1
  claim if fails Mistake(mistake) { mistake.line == @line }
  claim succeeds == (trace.parse never failed and Machine.run never failed)

  @line += 1
  parsed = trace.parse(line, edit @names) catch error {
    fail Mistake { line: @line, message: error.message }
  }

  statement = parsed else return false
  @machine.run(statement, @line) catch error {
    fail Mistake { line: @line, message: explain(error, @names) }
  }

  true
}

pub fn Replay.finish(take self) -> (History, Names) {
  // With or without `--skip-older`, an object is live after just those steps at which it was truly
  // reachable, and isn't freed at any of them. With the option, that rests on a check in
  // `skipping`.
  claim result.0.lifetimes.size == (old @machine).object_count()
  claim every object, life in result.0.lifetimes {
    every step in 0..=result.0.steps {
      is_reachable = (old @machine).was_reachable(object, step)
      (life.born <= step < life.died) == is_reachable and not (is_reachable and life.freed <= step)
    }
  }

  var machine = take @machine
  kept = machine.take_journal()
  var history = machine.finish()
  if kept is some(journal) { skipping.skip_older(edit history, journal) }
  (history, take @names)
}

fn explain(error: RunError, names: Names) -> Text {
  match error {
    :unknown_variable(name) => "`{names.text(name)}` hasn't been set in this call"
    :null_holder(name) => "`{names.text(name)}` is null, so it has no fields"
    :repeated_parameter(name) => "the parameter `{names.text(name)}` is given twice"
    :return_outside_call => "there's no call to return from"
    :too_many_bytes => "more than {Int.max_value()} bytes have been allocated in all"
  }
}
