// What the program should print for one of the model's runs, with one space between columns. Like
// the model, this calls nothing of the program's.
import ./model { Balance, Collection, Link, Model, cost_of }

pub fn timeline(run: Model) -> List<Text> {
  has_heap = run.heap_size is not none
  var rows: List<Text> = [
    "step freed live kept allocated {if has_heap { "collected " } else { "" }}statement",
  ]
  for index, line in run.lines {
    Balance { freed, live, kept, allocated } = run.balances[index + 1]
    collected = run.collections.first_where(each => each.step == index + 1)?.collected else 0
    column = if has_heap { "{collected} " } else { "" }
    rows.push("{index + 1} {freed} {live} {kept} {allocated} {column}{line}")
  }

  rows
}

pub fn report(run: Model, by_site: Bool, top: Int) -> List<Text> {
  end = run.balances[run.lines.size]
  (exact, exact_step) = peak(run.balances.map(balance => balance.live))
  (held, held_step) = peak(run.balances.map(balance => balance.allocated - balance.freed))
  ratio = if exact == 0 { "" } else { " {ratio_of(held, exact)}x as much" }
  waiting = run.balances.sum(balance => balance.kept)
  rows: List<Text> = [
    heading(run),
    "Bytes at the end",
    "freed {part_of(end.freed, end.allocated)}",
    "live {part_of(end.live, end.allocated)}",
    "needlessly kept {part_of(end.kept, end.allocated)}",
    "allocated {part_of(end.allocated, end.allocated)}",
    "Most bytes held at once",
    "exact collection {exact.with_commas()} after step {exact_step}",
    "contaminated {held.with_commas()} after step {held_step}{ratio}",
  ]
  waits: List<Text> = [
    "Garbage waited, in byte-steps",
    "for its own call to return {part_of(run.own_call_waits, waiting)}",
    "because of writes {part_of(cost_of(run.links).byte_steps, waiting)}",
  ]

  rows + marking(run) + waits + ranking(run, by_site, top, waiting)
}

fn marking(run: Model) -> List<Text> {
  size = run.heap_size else return []
  unlimited = model.replay(run.lines, skips_older: run.skips_older)
  (enough, _) = peak(unlimited.balances.map(balance => balance.allocated - balance.freed))
  [
    "Marking in a heap of {size.with_noun("byte")}",
    "collections marked most marked collected shortest gap",
    "contaminated {totals(run.collections)}",
    "tracing alone {totals(run.tracing_alone)}",
    "No marking is needed in a heap of {enough.with_noun("byte")} or more.",
  ]
}

fn totals(collections: [Collection]) -> Text {
  marked = collections.map(each => each.marked)
  collected = collections.sum(each => each.collected)
  var numbers: List<Int> = [collections.size, marked.sum(), marked.max() else 0, collected]
  gaps = collections.flat_map(
    first => collections.map(second => second.step - first.step).filter(gap => gap > 0)
  )
  if gaps.min() is some(gap) { numbers.push(gap) }
  numbers.map(number => number.with_commas()).join(" ")
}

fn heading(run: Model) -> Text {
  counts = "{run.lines.size.with_noun("step")}, {(run.objects.size - 1).with_noun("object")}"
  running = if run.depth() == 0 { "" } else { ", {run.depth().with_noun("call")} still running" }
  skipped = if run.skips_older { ", {run.skips.size.with_noun("merge")} skipped" } else { "" }
  late = if run.late_merges() == 0 { "" } else { ", {run.late_merges().with_commas()} merged late" }
  counts + running + skipped + late
}

fn ranking(run: Model, by_site: Bool, top: Int, waiting: Int) -> List<Text> {
  writes: List<List<Link>> = if by_site { run.sites() } else { run.links.map(link => [link]) }
  var left = writes.filter(links => cost_of(links).byte_steps > 0)
  if left.is_empty() { return ["No write kept any bytes waiting."] }

  var rows: List<Text> = [
    "Writes that kept the most bytes waiting longest",
    "byte-steps share most bytes steps {if by_site { "merges" } else { "line" }} in write",
  ]
  for _ in 0..min(top, left.size) {
    (_, dearest) = peak(left.map(links => cost_of(links).byte_steps))
    links = left.remove(dearest)
    (cost, first) = (cost_of(links), links[0])
    number = if by_site { links.size.with_commas() } else { "{first.line}" }
    rows.push(
      "{part_of(cost.byte_steps, waiting)} {cost.most_bytes.with_commas()} {cost.steps} {number} "
        + "{first.function} {run.lines[first.line - 1]}"
    )
  }

  if not left.is_empty() { rows.push("and {left.size} more") }
  rows
}

// Returns the largest number, and where it first appears.
fn peak(numbers: [Int]) -> (Int, Int) {
  most = numbers.max() else panic("there's a number")
  (most, numbers.find(most) else panic("it's one of them"))
}

// Spells a number and its percentage, to the nearest tenth. A tie goes to the even tenth.
fn part_of(amount: Int, whole: Int) -> Text {
  if whole == 0 { return amount.with_commas() }
  tenths = List
      .filled_by(1001, tenth => tenth)
      .min_by(tenth => ((tenth * whole - 1000 * amount).abs(), tenth % 2))
    else panic("there are tenths")
  "{amount.with_commas()} {tenths / 10}.{tenths % 10}%"
}

// Spells a ratio, to the nearest hundredth. A tie goes to the even hundredth.
fn ratio_of(amount: Int, base: Int) -> Text {
  below = 100 * amount / base
  hundredths = [below, below + 1].min_by(near => ((near * base - 100 * amount).abs(), near % 2))
    else panic("there are two")
  "{hundredths / 100}.{(hundredths % 100).zero_pad(2)}"
}
