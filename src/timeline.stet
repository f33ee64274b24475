// Lists every step of a trace beside the balance after it.
import ./ledger { Balance }
import ./marking { Marking }

pub type Timeline { statements: List<u8> = [] }  // Each ends with a line feed.

pub fn Timeline.new() -> Timeline { Timeline {} }

// The line has to have been parsed. Without its comment, it's then safe to print.
pub fn Timeline.add_step(edit self, line: [u8]) {
  @statements.extend(line.cut('#').0.trim_end())
  @statements.push('\n')
}

// Writes a row at a time, since there may be millions. The numbers have no commas, so that other
// programs can read them.
pub fn Timeline.write<E>(self, balances: [Balance], marked: Marking?, add: fn([u8]) fails E) {
  last_step = balances.size - 1
  width = max("allocated".size, "{max(last_step, balances[last_step].allocated)}".size)
  for heading in ["step", "freed", "live", "kept", "allocated"] { add(cell(heading, width)) }
  if marked is not none { add(cell("collected", width)) }
  add("statement\n")

  var rest = @statements[..], next_collection = 0
  for step in 1..balances.size {
    Balance { freed, live, kept, allocated } = balances[step]
    for number in [step, freed, live, kept, allocated] { add(cell("{number}", width)) }
    if marked is some(heap) {
      var collected = 0
      if heap.contaminated.get(next_collection) is some(collection) and collection.step == step {
        collected = collection.collected
        next_collection += 1
      }

      add(cell("{collected}", width))
    }

    end = rest.find_or_end('\n') + 1
    add(rest[..end])
    rest = rest[end..]
  }
}

fn cell(text: Str, width: Int) -> Text { "{text.pad_start(width)}  " }
