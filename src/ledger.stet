// Says where every allocated byte is after each step.
import ./history { History, Lifetime }

part proofs/ledger

// `kept` is the bytes that are needlessly kept: unreachable, but not yet freed.
pub data Balance { allocated: Int = 0, freed: Int = 0, live: Int = 0, kept: Int = 0 }

spec fn allocated_after(lifetimes: [Lifetime], step: Int) -> Int {
  lifetimes.sum(life => if life.born <= step { life.bytes } else { 0 })
}

spec fn live_after(lifetimes: [Lifetime], step: Int) -> Int {
  lifetimes.sum(life => if life.born <= step < life.died { life.bytes } else { 0 })
}

spec fn kept_after(lifetimes: [Lifetime], step: Int) -> Int {
  lifetimes.sum(life => if life.died <= step < life.freed { life.bytes } else { 0 })
}

spec fn freed_after(lifetimes: [Lifetime], step: Int) -> Int {
  lifetimes.sum(life => if life.freed <= step { life.bytes } else { 0 })
}

spec fn is_balance_after(balance: Balance, lifetimes: [Lifetime], step: Int) -> Bool {
  balance.allocated == allocated_after(lifetimes, step)
    and balance.live == live_after(lifetimes, step)
    and balance.kept == kept_after(lifetimes, step)
    and balance.freed == freed_after(lifetimes, step)
}

// Returns the balance after each step, starting with the empty one before step 1.
pub fn balances(history: History) -> List<Balance> {
  claim result.size == history.steps + 1
  claim every step, balance in result { is_balance_after(balance, history.lifetimes, step) }
  claim every balance in result {
    balance.freed + balance.live + balance.kept == balance.allocated
  }

  claim every balance in result {
    balance.freed >= 0 and balance.live >= 0 and balance.kept >= 0
  }

  // Each entry starts as its step's change, and becomes the total up to that step.
  var entries = changes(history)
  var total = Balance {}
  for step in 0..entries.size {
    invariant is_balance_after(total, history.lifetimes, step - 1)
    invariant every done in 0..step { is_balance_after(entries[done], history.lifetimes, done) }
    invariant every later in step..entries.size {
      is_change_at(entries[later], history.lifetimes, later)
    }

    proof advances(history.lifetimes, step)
    total = total.plus(entries[step])
    entries[step] = total
  }

  entries.truncate(history.steps + 1)

  entries
}

// Returns each step's change. The extra one at the end is for what the trace never reached.
fn changes(history: History) -> List<Balance> {
  claim result.size == history.steps + 2
  claim every step, change in result { is_change_at(change, history.lifetimes, step) }

  var entries = List.filled(history.steps + 2, Balance {})
  for life in history.lifetimes {
    invariant entries.size == history.steps + 2

    entries[life.born].allocated += life.bytes
    entries[life.born].live += life.bytes
    entries[life.died].live -= life.bytes
    entries[life.died].kept += life.bytes
    entries[life.freed].kept -= life.bytes
    entries[life.freed].freed += life.bytes
  }

  entries
}

fn Balance.plus(self, change: Balance) -> Balance {
  Balance {
    allocated: @allocated + change.allocated,
    freed: @freed + change.freed,
    live: @live + change.live,
    kept: @kept + change.kept,
  }
}
