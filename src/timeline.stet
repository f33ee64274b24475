// Lists every step of a trace beside the balance after it.
import ./ledger { Balance }
import ./marking { Marking }

pub type Timeline { statements: List<u8> = [] }  // Each ends with a line feed.

pub fn Timeline.new() -> Timeline { Timeline {} }

// The line has to have been parsed. Without its comment, it's then safe to print.
pub fn Timeline.add_step(edit self, line: [u8]) {
  @statements.extend(line.cut('#').0.trim_end())
  @statements.push('\n')
}

// Writes a row at a time, since there may be millions. The numbers have no commas, so that other
// programs can read them.
pub fn Timeline.write<E>(self, balances: [Balance], marked: Marking?, add: fn([u8]) fails E) {
  last_step = balances.size - 1
  width = max("allocated".size, "{max(last_step, balances[last_step].allocated)}".size)
  headings = ["step", "freed", "live", "kept", "allocated", "collected"]
  (columns, collections) = if marked is some(heap) { (6, heap.contaminated[..]) } else { (5, []) }
  for heading in headings[..columns] { add("{heading.pad_start(width)}  ") }

  add("statement\n")
  var rest = @statements[..], next_collection = 0
  for step in 1..balances.size {
    var collected = 0
    if collections.get(next_collection) is some(collection) and collection.step == step {
      collected = collection.collected
      next_collection += 1
    }

    Balance { freed, live, kept, allocated } = balances[step]
    numbers = [step, freed, live, kept, allocated, collected]
    for number in numbers[..columns] { add("{"{number}".pad_start(width)}  ") }

    end = rest.find_or_end('\n') + 1
    add(rest[..end])
    rest = rest[end..]
  }
}
