// Lays out the results as text.
import unicode
import ./blame { Blame, rank }
import ./history { History, Site }
import ./ledger { Balance, Peak, Peaks }
import ./marking { Marking, Totals }
import ./shares
import ./trace { Names }

// Compares the collector with true reachability.
pub fn summary(history: History, balances: [Balance]) -> Text {
  proved require ledger.is_ledger_of(balances, history)

  peaks = ledger.peaks(history, balances)
  [first_line(history), final_bytes(balances[history.steps]), peak_bytes(peaks)].join("\n")
}

fn first_line(history: History) -> Text {
  object_count = history.lifetimes.size - 1  // The trace didn't allocate the one behind `global`.
  var line = "{history.steps.with_noun("step")}, {object_count.with_noun("object")}"
  if history.running_calls > 0 {
    line.add(", {history.running_calls.with_noun("call")} still running")
  }

  if history.skips is some(counts) {
    line.add(", {counts.skipped.with_noun("merge")} skipped")
    if counts.merged_late > 0 { line.add(", {counts.merged_late.with_commas()} merged late") }
  }

  line + "\n"
}

fn final_bytes(balance: Balance) -> Text {
  rows = [
    ("freed", balance.freed),
    ("live", balance.live),
    ("needlessly kept", balance.kept),
    ("allocated", balance.allocated),
  ].map(((label, bytes)) => share_row(label, bytes, shares.in_tenths(bytes, balance.allocated)))

  section("Bytes at the end", rows, [:left, :right, :right])
}

fn share_row(label: Str, amount: i128, share: i128?) -> List<Text> {
  [label, with_commas(amount), percent(share)]
}

fn peak_bytes(peaks: Peaks) -> Text {
  Peaks { exact, contaminated } = peaks
  ratio = times_as_much(shares.ratio_in_hundredths(contaminated.bytes, exact.bytes))
  rows = [peak_row("exact collection", exact), peak_row("contaminated", contaminated) + [ratio]]
  section("Most bytes held at once", rows, [:left, :right])
}

fn peak_row(label: Str, peak: Peak) -> List<Text> {
  [label, peak.bytes.with_commas(), "after step {peak.step.with_commas()}"]
}

// Compares the marking that a heap needs with groups and without them.
pub fn marking_needed(marked: Marking) -> Text {
  rows: List<List<Text>> = [
    ["", "collections", "marked", "most marked", "collected", "shortest gap"],
    marking_row("contaminated", marking.totals(marked.contaminated)),
    marking_row("tracing alone", marking.totals(marked.tracing_alone)),
  ]

  title = "Marking in a heap of {marked.heap_size.with_noun("byte")}"
  section(title, rows, [:left, :right, :right, :right, :right, :right])
    + "  No marking is needed in a heap of {marked.peak_without_marking.with_noun("byte")} or more.\n"
}

fn marking_row(label: Str, totals: Totals) -> List<Text> {
  [
    label,
    totals.collections.with_commas(),
    with_commas(totals.marked),
    totals.most_marked.with_commas(),
    totals.collected.with_commas(),
    if totals.shortest_gap is some(gap) { gap.with_commas() } else { "" },
  ]
}

// Says what the garbage waited for, and lists up to `top` of the writes that cost the most.
pub fn culprits(history: History, names: Names, blame: Blame, top: Int) -> Text {
  waits = [
    share_row("for its own call to return", blame.own_calls, blame.share(blame.own_calls)),
    share_row("because of writes", blame.writes, blame.share(blame.writes)),
  ]

  text = section("Garbage waited, in byte-steps", waits, [:left, :right, :right])
  text + "\n" + ranked_writes(history, names, blame, top)
}

fn ranked_writes(history: History, names: Names, blame: Blame, top: Int) -> Text {
  ranking = rank(blame.costs)
  if ranking.is_empty() { return "No write kept any bytes waiting.\n" }

  // Each write that's listed has a site, and a number in the one column that the grouping decides.
  listed = ranking.first_items(top)
  (heading, writes) = match blame.grouping {
    :line => ("line", sites_with_lines(history, listed))
    :site => ("merges", sites_with_merges(history, listed))
  }

  var rows = List<List<Text>>()
  rows.push(["byte-steps", "share", "most bytes", "steps", heading, "in", "write"])
  for place, (site, number) in take writes {
    cost = blame.costs[listed[place]]
    rows.push([
      with_commas(cost.byte_steps),
      percent(blame.share(cost.byte_steps)),
      cost.most_bytes.with_commas(),
      cost.steps.with_commas(),
      number,
      if site.function is some(name) { names.text(name) } else { "(top level)" },
      names.write_text(site.write),
    ])
  }

  title = "Writes that kept the most bytes waiting longest"
  text = section(title, rows, [:right, :right, :right, :right, :right])
  if ranking.size <= top { text } else { "{text}  and {(ranking.size - top).with_commas()} more\n" }
}

fn sites_with_lines(history: History, link_positions: [Size]) -> List<(Site, Text)> {
  link_positions.map(position => {
    link = history.links[position]
    (history.sites[link.site], "{link.line}")
  })
}

fn sites_with_merges(history: History, site_positions: [Size]) -> List<(Site, Text)> {
  var merges = List.filled(history.sites.size, Size(0))
  for link in history.links { merges[link.site] += 1 }
  site_positions.map(position => (history.sites[position], merges[position].with_commas()))
}

fn with_commas(number: i128) -> Text {
  require number >= 0

  if number < 1000 { return "{number}" }
  "{with_commas(number / 1000)},{Int(number % 1000).zero_pad(3)}"
}

expect with_commas(999) == "999" and with_commas(1000) == "1,000"
expect with_commas(i128(Int.max_value()) * 1000 + 7) == "9,223,372,036,854,775,807,007"

fn percent(share: i128?) -> Text {
  tenths = share else return ""
  "{tenths / 10}.{tenths % 10}%"
}

fn times_as_much(ratio: i128?) -> Text {
  hundredths = ratio else return ""
  "{hundredths / 100}.{Int(hundredths % 100).zero_pad(2)}x as much"
}

expect times_as_much(150_005) == "1500.05x as much"

fn section(title: Str, rows: [List<Text>], alignments: [unicode.Align]) -> Text {
  var text = "{title}\n"
  for line in unicode.format_table(rows, alignments).lines() { text.add("  {line.trim_end()}\n") }
  text
}
