import ./ledger
import ./testing/histories { expect_same_blame, expect_same_history, freeing_steps, history_of }
import ./testing/model

data Outcome { skipped: Int, merged_lines: List<Int>, freed: List<Int> }

// Runs statements that are separated by semicolons, with `--skip-older`.
fn outcome(statements: Str) -> Outcome {
  history = history_of(statements.split(';').map(line => "{line}"), skips_older: true)
  Outcome {
    skipped: history.skipped_merges else panic("the merges were counted"),
    merged_lines: history.links.map(link => Int(link.line)),
    freed: freeing_steps(history),
  }
}

test "only a write that points at an older group is skipped" {
  (write, expected) = each(
    ("b.x = a", Outcome { skipped: 1, merged_lines: [], freed: [8, 7, 7] }),
    ("b.x = global", Outcome { skipped: 1, merged_lines: [], freed: [8, 7, 7] }),
    ("a.x = b", Outcome { skipped: 0, merged_lines: [6], freed: [8, 8, 7] }),
    ("b.x = c", Outcome { skipped: 0, merged_lines: [6], freed: [8, 7, 7] }),
    ("b.x = b", Outcome { skipped: 0, merged_lines: [], freed: [8, 7, 7] }),
    ("b.x = null", Outcome { skipped: 0, merged_lines: [], freed: [8, 7, 7] }),
  )

  expect outcome("call f; a = new 1; call g a; b = new 1; c = new 1; {write}; return; return")
    == expected
}

test "what counts is each group's tie, and not the call that allocated the object" {
  start = "call f; a = new 1; call g a; b = new 1; global.b = b"
  expect outcome("{start}; a.x = b; return; return")
    == Outcome { skipped: 1, merged_lines: [5], freed: [8, 0] }
  expect outcome("{start}; b.x = a; return; return")
    == Outcome { skipped: 0, merged_lines: [5, 6], freed: [0, 0] }
}

test "a write that was skipped merges if it's repeated once the ties are the same" {
  expect outcome("call f; a = new 1; b = call g a; b = new 1; b.x = a; return b; b.x = a; return")
    == Outcome { skipped: 1, merged_lines: [7], freed: [8, 8] }
}

// `req` points at `cfg` on line 5, and then joins a group that's older than `cfg`'s.
const escape = "call main; cfg = new 10; call handle cfg; req = new 100; req.cfg = cfg; "
  + "global.last = req; return"

test "a skipped write merges late, rather than let a return free what's reachable" {
  expect outcome("{escape}; return") == Outcome { skipped: 1, merged_lines: [5, 6], freed: [0, 0] }
  expect outcome("{escape}; return; req = global.last; cfg = req.cfg; cfg.x = req").freed == [0, 0]
}

test "a skip stands if its holder dies or its field changes in time" {
  (rest, freed_at) = each(
    ("global.last = null; return", 9),
    ("req = global.last; global.last = null; return", 10),
    ("req = global.last; req.cfg = null; return", 10),
    ("req = global.last; req.cfg = req; return", 10),
    ("a = null", 0),
  )

  expect outcome("{escape}; {rest}")
    == Outcome { skipped: 1, merged_lines: [6], freed: [freed_at, 0] }
}

test "a holder that dies as the return sets its caller's variable needs no merge" {
  expect outcome(
    "box = new 1; box = call main box; cfg = new 1; call handle cfg box; req = new 1; "
      + "req.cfg = cfg; box.req = req; return; return"
  ) == Outcome { skipped: 1, merged_lines: [7], freed: [0, 9, 0] }
}

test "a target that's returned needs no merge until the next return" {
  expect outcome("call outer; {escape}; return cfg").merged_lines == [7]
  expect outcome("call outer; {escape}; return cfg; return").merged_lines == [6, 7]
  expect outcome("call outer; {escape}; return cfg; global.last = null; return")
    == Outcome { skipped: 1, merged_lines: [7], freed: [11, 0] }
}

test "of two writes to one field, only the one that's still there merges late" {
  expect outcome(
    "call f; a = new 1; b = new 1; call g a b; c = new 1; c.x = a; c.x = b; global.c = c; return; "
      + "return"
  ) == Outcome { skipped: 2, merged_lines: [7, 8], freed: [10, 0, 0] }
}

test "of two writes of one object, the first merges late unless the field changed in between" {
  (between, skipped, line) =
    each(("c.y = null", 2, 5), ("c.x = null", 2, 7), ("c.x = c", 2, 7), ("c.x = global", 3, 7))

  expect outcome(
    "call f; a = new 1; call g a; c = new 1; c.x = a; {between}; c.x = a; global.c = c; return; return"
  ) == Outcome { skipped, merged_lines: [line, 8], freed: [0, 0] }
}

test "a chain of skipped writes is kept, whether its groups have one call or several" {
  expect outcome(
    "call f; a = new 1; call g a; b = new 1; b.x = a; call h b; c = new 1; c.x = b; global.c = c; "
      + "return; return; return"
  ) == Outcome { skipped: 2, merged_lines: [5, 8, 9], freed: [0, 0, 0] }
  expect outcome(
    "call f; a = new 1; b = call g a; b = new 1; b.x = a; return b; call h b; c = new 1; c.x = b; "
      + "global.c = c; return; return"
  ) == Outcome { skipped: 2, merged_lines: [5, 9, 10], freed: [0, 0, 0] }
}

test "a late merge keeps its target only as long as its holder" {
  expect outcome(
    "call outer; box = new 1; call main box; cfg = new 1; call handle cfg box; req = new 1; "
      + "req.cfg = cfg; box.req = req; return; return; return"
  ) == Outcome { skipped: 1, merged_lines: [7, 8], freed: [11, 11, 11] }
}

test "of several writes between two groups, the earliest that still threatens merges late" {
  start =
    "call f; a = new 1; b = new 1; a.x = b; call g a b; c = new 1; d = new 1; c.d = d; d.x = a; "
      + "c.x = b; c.y = a; global.c = c; return; c = global.c"
  (lapse, line) =
    each(("a = a; a = a", 9), ("c.d = null; a = a", 10), ("c.d = null; c.x = null", 11))

  expect outcome("{start}; {lapse}; return")
    == Outcome { skipped: 3, merged_lines: [4, 8, line, 12], freed: [0, 0, 0, 0] }
}

test "every object is freed, and every write merges, when the model says" (seed: u64, length: u8) {
  run = model.random_run(seed, length, skips_older: true)
  expect_same_history(run)
  expect_same_blame(run)
}

// This doesn't rely on the model's rules for skipping, or for merging late.
test "skipping changes no live or allocated bytes, and never holds more" (seed: u64, length: u8) {
  lines = model.random_run(seed, length, skips_older: true).lines
  plain = ledger.balances(history_of(lines))
  skipping = ledger.balances(history_of(lines, skips_older: true))
  expect skipping.size == plain.size
  for step, balance in skipping {
    expect balance.live == plain[step].live and balance.allocated == plain[step].allocated
    expect 0 <= balance.kept <= plain[step].kept
  }
}

// Nor does this. A write that stores what's there already should be no more than a step that
// passes.
test "repeating every write changes no lifetime and no link" (seed: u64, length: u8) {
  // Names are numbered as they first appear, so both traces begin with this one.
  var repeating: List<Text> = ["idle = null"], idling: List<Text> = ["idle = null"]
  for line in model.random_run(seed, length, skips_older: true).lines {
    is_write = line.cut(' ').0.has('.')
    repeating.append([line, if is_write { line } else { "idle = null" }])
    idling.append([line, "idle = null"])
  }

  repeated = history_of(repeating, skips_older: true)
  idle = history_of(idling, skips_older: true)
  expect History { ..repeated, skipped_merges: idle.skipped_merges } == idle
}

// The tests against the model can only judge the skips that its traces reach.
test "every fate of a skipped write is in at least a fifth of the model's traces" {
  runs = List.filled_by(200, seed => model.random_run(u64(seed), 100, skips_older: true))
  reached =
    model.Fate.all.map(fate => runs.count(run => run.skips.any(skip => skip.fates.has(fate))))
  expect reached.filter(count => count < runs.size / 5) == []
}

test "late merges are chosen as the model says, each way in at least a twentieth of its traces" {
  runs = List.filled_by(200, seed => model.random_run(u64(seed), 200, skips_older: true))
  reached = model.Choice.all.map(choice => runs.count(run => run.choices.has(choice)))
  expect reached.filter(count => count < runs.size / 20) == []
  for run in runs {
    expect_same_history(run)
    expect_same_blame(run)
  }
}
