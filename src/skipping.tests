import ./ledger
import ./testing/histories { expect_same_blame, expect_same_history, freeing_steps, history_of }
import ./testing/model

pub data Outcome { skipped: Int, merged_lines: List<Int>, freed: List<Int> }

// Runs statements that are separated by semicolons, with `--skip-older`.
pub fn outcome(statements: Str) -> Outcome {
  history = history_of(statements.split(';').map(line => "{line}"), skips_older: true)
  Outcome {
    skipped: history.skipped_merges else panic("the merges were counted"),
    merged_lines: history.links.map(link => Int(link.line)),
    freed: freeing_steps(history),
  }
}

test "only a write that points at an older group is skipped" {
  (write, expected) = each(
    ("b.x = a", Outcome { skipped: 1, merged_lines: [], freed: [8, 7, 7] }),
    ("b.x = global", Outcome { skipped: 1, merged_lines: [], freed: [8, 7, 7] }),
    ("a.x = b", Outcome { skipped: 0, merged_lines: [6], freed: [8, 8, 7] }),
    ("b.x = c", Outcome { skipped: 0, merged_lines: [6], freed: [8, 7, 7] }),
    ("b.x = b", Outcome { skipped: 0, merged_lines: [], freed: [8, 7, 7] }),
    ("b.x = null", Outcome { skipped: 0, merged_lines: [], freed: [8, 7, 7] }),
  )

  expect outcome("call f; a = new 1; call g a; b = new 1; c = new 1; {write}; return; return")
    == expected
}

test "what counts is each group's tie, and not the call that allocated the object" {
  start = "call f; a = new 1; call g a; b = new 1; global.b = b"
  expect outcome("{start}; a.x = b; return; return")
    == Outcome { skipped: 1, merged_lines: [5], freed: [8, 0] }
  expect outcome("{start}; b.x = a; return; return")
    == Outcome { skipped: 0, merged_lines: [5, 6], freed: [0, 0] }
}

test "a write that was skipped merges if it's repeated once the ties are the same" {
  expect outcome("call f; a = new 1; b = call g a; b = new 1; b.x = a; return b; b.x = a; return")
    == Outcome { skipped: 1, merged_lines: [7], freed: [8, 8] }
}

test "every object is freed, and every write merges, when the model says" (seed: u64, length: u8) {
  run = model.random_run(seed, length, skips_older: true)
  expect_same_history(run)
  expect_same_blame(run)
}

// This doesn't rely on the model's rules for skipping, or for merging late.
test "skipping changes no live or allocated bytes, and never holds more" (seed: u64, length: u8) {
  lines = model.random_run(seed, length, skips_older: true).lines
  plain = ledger.balances(history_of(lines))
  skipping = ledger.balances(history_of(lines, skips_older: true))
  expect skipping.size == plain.size
  for step, balance in skipping {
    expect balance.live == plain[step].live and balance.allocated == plain[step].allocated
    expect 0 <= balance.kept <= plain[step].kept
  }
}
