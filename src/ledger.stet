// Says where every allocated byte is after each step.
import ./collector { Step }
import ./history { History, Lifetime }

part proofs/ledger

// `kept` is the bytes that are needlessly kept: unreachable, but not yet freed.
pub data Balance { allocated: Int = 0, freed: Int = 0, live: Int = 0, kept: Int = 0 }

pub data Peak { step: Step, bytes: Int }

// The most bytes that each kind of collection holds at once.
pub data Peaks { exact: Peak, contaminated: Peak }

pub spec fn allocated_after(lifetimes: [Lifetime], step: Int) -> Int {
  lifetimes.sum(life => if life.born <= step { life.bytes } else { 0 })
}

pub spec fn live_after(lifetimes: [Lifetime], step: Int) -> Int {
  lifetimes.sum(life => if life.born <= step < life.died { life.bytes } else { 0 })
}

spec fn kept_after(lifetimes: [Lifetime], step: Int) -> Int {
  lifetimes.sum(life => if life.died <= step < life.freed { life.bytes } else { 0 })
}

spec fn freed_after(lifetimes: [Lifetime], step: Int) -> Int {
  lifetimes.sum(life => if life.freed <= step { life.bytes } else { 0 })
}

spec fn is_balance_after(balance: Balance, lifetimes: [Lifetime], step: Int) -> Bool {
  balance.allocated == allocated_after(lifetimes, step)
    and balance.live == live_after(lifetimes, step)
    and balance.kept == kept_after(lifetimes, step)
    and balance.freed == freed_after(lifetimes, step)
}

// A ledger has the balance after each step, starting with the empty one before step 1.
pub spec fn is_ledger_of(balances: [Balance], history: History) -> Bool {
  balances.size == history.steps + 1
    and every step, balance in balances { is_balance_after(balance, history.lifetimes, step) }
}

pub fn balances(history: History) -> List<Balance> {
  claim is_ledger_of(result, history)
  claim every balance in result {
    balance.freed + balance.live + balance.kept == balance.allocated
  }

  claim every balance in result {
    balance.freed >= 0 and balance.live >= 0 and balance.kept >= 0
  }

  // Each entry starts as its step's change, and becomes the total up to that step.
  var entries = changes(history)
  var total = Balance {}
  for step in 0..entries.size {
    invariant is_balance_after(total, history.lifetimes, step - 1)
    invariant every done in 0..step { is_balance_after(entries[done], history.lifetimes, done) }

    proof advances(history.lifetimes, step)
    total = total.plus(entries[step])
    entries[step] = total
  }

  entries.truncate(history.steps + 1)

  entries
}

// The bytes that have been allocated and not yet freed.
pub spec fn held_after(lifetimes: [Lifetime], step: Int) -> Int {
  allocated_after(lifetimes, step) - freed_after(lifetimes, step)
}

// Says whether the peak has the most bytes of any step, and is the first step that has them.
spec fn is_peak(peak: Peak, last_step: Int, bytes_after: fn(Int) -> Int) -> Bool {
  peak.step <= last_step
    and bytes_after(peak.step) == peak.bytes
    and every step in 0..=last_step { bytes_after(step) <= peak.bytes }
    and every step in 0..peak.step { bytes_after(step) < peak.bytes }
}

pub fn peaks(history: History, balances: [Balance]) -> Peaks {
  proved require is_ledger_of(balances, history)
  claim is_peak(result.exact, history.steps, step => live_after(history.lifetimes, step))
  claim is_peak(result.contaminated, history.steps, step => held_after(history.lifetimes, step))

  // The shortcut never looks better than exact collection.
  claim result.exact.bytes <= result.contaminated.bytes

  prove every step, balance in balances {
    held_after(history.lifetimes, step) == balance.live + balance.kept and balance.kept >= 0
  }

  Peaks {
    exact: first_peak(balances, balance => balance.live),
    contaminated: first_peak(balances, balance => balance.live + balance.kept),
  }
}

fn first_peak(balances: [Balance], bytes: fn(Balance) -> Int) -> Peak {
  var best = Peak { step: 0, bytes: bytes(balances[0]) }
  for step, balance in balances {
    invariant best.step < balances.size and best.bytes == bytes(balances[best.step])
    invariant every done in 0..step { bytes(balances[done]) <= best.bytes }

    if bytes(balance) > best.bytes { best = Peak { step, bytes: bytes(balance) } }
  }

  best
}

// Returns each step's change. The extra one at the end is for what the trace never reached.
fn changes(history: History) -> List<Balance> {
  claim result.size == history.steps + 2
  claim every step, change in result { is_change_at(change, history.lifetimes, step) }

  var entries = List.filled(history.steps + 2, Balance {})
  for life in history.lifetimes {
    invariant entries.size == history.steps + 2

    entries[life.born].allocated += life.bytes
    entries[life.born].live += life.bytes
    entries[life.died].live -= life.bytes
    entries[life.died].kept += life.bytes
    entries[life.freed].kept -= life.bytes
    entries[life.freed].freed += life.bytes
  }

  entries
}

fn Balance.plus(self, change: Balance) -> Balance {
  Balance {
    allocated: @allocated + change.allocated,
    freed: @freed + change.freed,
    live: @live + change.live,
    kept: @kept + change.kept,
  }
}
