// Lays out the results as text.
import unicode
import ./history { History }
import ./ledger { Balance }

// Compares the collector with true reachability. `balances` is the history's ledger.
pub fn summary(history: History, balances: [Balance]) -> Text {
  object_count = history.lifetimes.size - 1  // The trace didn't allocate the one behind `global`.
  heading = "{history.steps.with_noun("step")}, {object_count.with_noun("object")}\n"
  [heading, final_bytes(balances[history.steps]), peak_bytes(balances)].join("\n")
}

fn final_bytes(balance: Balance) -> Text {
  rows = [
    ("freed", balance.freed),
    ("live", balance.live),
    ("needlessly kept", balance.kept),
    ("allocated", balance.allocated),
  ].map(((label, bytes)) => cells([label, bytes.with_commas(), percent(bytes, balance.allocated)]))

  section("Bytes at the end", rows, [:left, :right, :right])
}

fn peak_bytes(balances: [Balance]) -> Text {
  (exact_step, exact) = peak(balances, balance => balance.live)
  (held_step, held) = peak(balances, balance => balance.live + balance.kept)
  ratio = if exact == 0 { "" } else { "{(F64(held) / F64(exact)).to_fixed(2)}x as much" }
  rows = [
    cells(["exact collection", exact.with_commas(), "after step {exact_step.with_commas()}"]),
    cells(["contaminated", held.with_commas(), "after step {held_step.with_commas()}", ratio]),
  ]

  section("Most bytes held at once", rows, [:left, :right])
}

// Returns the first step after which the bytes are at their most, and those bytes.
fn peak(balances: [Balance], bytes: fn(Balance) -> Int) -> (Int, Int) {
  var best = (0, 0)
  for step, balance in balances {
    if bytes(balance) > best.1 { best = (step, bytes(balance)) }
  }

  best
}

fn percent(share: i128, whole: i128) -> Text {
  if whole == 0 { return "" }
  tenths = share.mul_div(1000, whole, :half_even) else panic("a share is at most the whole")
  "{tenths / 10}.{tenths % 10}%"
}

fn cells(take texts: List<Text>) -> List<Text> { texts }

fn section(title: Str, rows: [List<Text>], alignments: [unicode.Align]) -> Text {
  var text = "{title}\n"
  for line in unicode.format_table(rows, alignments).lines() { text.add("  {line.trim_end()}\n") }
  text
}
