import ./replay { Replay }

fn history_of(lines: [Text], skips_older: Bool = true) -> History {
  var replay = Replay(skips_older)
  for line in lines { _ = replay.add_line(line) }
  replay.finish().0
}

// The steps that freed the trace's objects are 0 for those that are still held.
data Outcome { skipped: Int, merged_lines: List<Int>, freed: List<Int> }

// Runs statements that are separated by semicolons.
fn outcome(statements: Str) -> Outcome {
  history = history_of(statements.split(';').map(line => "{line}"))
  Outcome {
    skipped: history.skipped_merges else panic("the merges were counted"),
    merged_lines: history.links.map(link => Int(link.line)),
    freed: history.lifetimes[1..].map(life => if life.freed > history.steps {
      0
    } else {
      life.freed
    }),
  }
}

test "only a write that points at an older group is skipped" {
  (write, expected) = each(
    ("b.x = a", Outcome { skipped: 1, merged_lines: [], freed: [8, 7, 7] }),
    ("b.x = global", Outcome { skipped: 1, merged_lines: [], freed: [8, 7, 7] }),
    ("a.x = b", Outcome { skipped: 0, merged_lines: [6], freed: [8, 8, 7] }),
    ("b.x = c", Outcome { skipped: 0, merged_lines: [6], freed: [8, 7, 7] }),
    ("b.x = b", Outcome { skipped: 0, merged_lines: [], freed: [8, 7, 7] }),
    ("b.x = null", Outcome { skipped: 0, merged_lines: [], freed: [8, 7, 7] }),
  )

  expect outcome("call f; a = new 1; call g a; b = new 1; c = new 1; {write}; return; return")
    == expected
}

test "what counts is each group's tie, and not the call that allocated the object" {
  start = "call f; a = new 1; call g a; b = new 1; global.b = b"
  expect outcome("{start}; a.x = b; return; return")
    == Outcome { skipped: 1, merged_lines: [5], freed: [8, 0] }
  expect outcome("{start}; b.x = a; return; return")
    == Outcome { skipped: 0, merged_lines: [5, 6], freed: [0, 0] }
}

test "a write that was skipped merges if it's repeated once the ties are the same" {
  expect outcome("call f; a = new 1; b = call g a; b = new 1; b.x = a; return b; b.x = a; return")
    == Outcome { skipped: 1, merged_lines: [7], freed: [8, 8] }
}
