part of ledger

spec fn bytes_at(life: Lifetime, event: Int, step: Int) -> Int {
  if event == step { life.bytes } else { 0 }
}

spec fn born_at(lifetimes: [Lifetime], step: Int) -> Int {
  lifetimes.sum(life => bytes_at(life, life.born, step))
}

spec fn died_at(lifetimes: [Lifetime], step: Int) -> Int {
  lifetimes.sum(life => bytes_at(life, life.died, step))
}

spec fn freed_at(lifetimes: [Lifetime], step: Int) -> Int {
  lifetimes.sum(life => bytes_at(life, life.freed, step))
}

spec fn is_change_at(change: Balance, lifetimes: [Lifetime], step: Int) -> Bool {
  change.allocated == born_at(lifetimes, step)
    and change.live == born_at(lifetimes, step) - died_at(lifetimes, step)
    and change.kept == died_at(lifetimes, step) - freed_at(lifetimes, step)
    and change.freed == freed_at(lifetimes, step)
}

spec fn adds_up(balance: Balance) -> Bool {
  balance.freed + balance.live + balance.kept == balance.allocated
    and balance.freed >= 0
    and balance.live >= 0
    and balance.kept >= 0
}

proof fn starts_empty(lifetimes: [Lifetime]) { claim is_balance_after(Balance {}, lifetimes, -1) }

proof fn advances(lifetimes: [Lifetime], step: Int) {
  claim allocated_after(lifetimes, step)
    == allocated_after(lifetimes, step - 1) + born_at(lifetimes, step)
  claim live_after(lifetimes, step)
    == live_after(lifetimes, step - 1) + born_at(lifetimes, step) - died_at(lifetimes, step)
  claim kept_after(lifetimes, step)
    == kept_after(lifetimes, step - 1) + died_at(lifetimes, step) - freed_at(lifetimes, step)
  claim freed_after(lifetimes, step) == freed_after(lifetimes, step - 1) + freed_at(lifetimes, step)
}

proof fn sums_add_up(lifetimes: [Lifetime], step: Int) {
  claim freed_after(lifetimes, step) + live_after(lifetimes, step) + kept_after(lifetimes, step)
    == allocated_after(lifetimes, step)
  claim freed_after(lifetimes, step) >= 0
    and live_after(lifetimes, step) >= 0
    and kept_after(lifetimes, step) >= 0
}
