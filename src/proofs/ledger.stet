part of ledger

spec fn bytes_at(life: Lifetime, event: Int, step: Int) -> Int {
  if event == step { life.bytes } else { 0 }
}

spec fn born_at(lifetimes: [Lifetime], step: Int) -> Int {
  lifetimes.sum(life => bytes_at(life, life.born, step))
}

spec fn died_at(lifetimes: [Lifetime], step: Int) -> Int {
  lifetimes.sum(life => bytes_at(life, life.died, step))
}

spec fn freed_at(lifetimes: [Lifetime], step: Int) -> Int {
  lifetimes.sum(life => bytes_at(life, life.freed, step))
}

spec fn is_change_at(change: Balance, lifetimes: [Lifetime], step: Int) -> Bool {
  change.allocated == born_at(lifetimes, step)
    and change.live == born_at(lifetimes, step) - died_at(lifetimes, step)
    and change.kept == died_at(lifetimes, step) - freed_at(lifetimes, step)
    and change.freed == freed_at(lifetimes, step)
}

proof fn advances(lifetimes: [Lifetime], step: Int) {
  claim allocated_after(lifetimes, step)
    == allocated_after(lifetimes, step - 1) + born_at(lifetimes, step)
  claim live_after(lifetimes, step)
    == live_after(lifetimes, step - 1) + born_at(lifetimes, step) - died_at(lifetimes, step)
  claim kept_after(lifetimes, step)
    == kept_after(lifetimes, step - 1) + died_at(lifetimes, step) - freed_at(lifetimes, step)
  claim freed_after(lifetimes, step) == freed_after(lifetimes, step - 1) + freed_at(lifetimes, step)
}
