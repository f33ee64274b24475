test "an object's bytes are live, then kept, then freed" {
  lifetimes: List<Lifetime> = [
    Lifetime { bytes: 10, born: 1, died: 2, orphaned: 4, freed: 4 },
    Lifetime { bytes: 5, born: 2, died: 3, orphaned: 3, freed: 3 },
    Lifetime { bytes: 1, born: 3, died: 5, orphaned: 5, freed: 5 },
  ]
  expect balances(History { steps: 4, lifetimes }) == [
    Balance {},
    Balance { allocated: 10, live: 10 },
    Balance { allocated: 15, live: 5, kept: 10 },
    Balance { allocated: 16, live: 1, kept: 10, freed: 5 },
    Balance { allocated: 16, live: 1, freed: 15 },
  ]
}
