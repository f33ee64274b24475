// A list of numbers for each key from 0 up to some count, all packed into one list.

pub type Adjacency { starts: List<Size>, values: List<Size> }
  claim every key in 1..@starts.size { @starts[key - 1] <= @starts[key] <= @values.size }

pub spec fn Adjacency.key_count(self) -> Int { @starts.size - 1 }

// `pair_at` gives a key and a value for each number from 0 up to `pair_count`.
pub fn Adjacency.new(
  key_count: Size,
  pair_count: Size,
  pair_at: fn(Size) -> (Size, Size),
) -> Adjacency {
  claim result.key_count() == key_count
  claim every at in 0..pair_count {
    (key, value) = pair_at(at)
    if key < key_count { result.get(key).has(value) }
  }

  claim every key in 0..key_count {
    every value in result.get(key) {
      any at in 0..pair_count { pair_at(at) == (key, value) }
    }
  }

  spec var keys: List<Size> = []
  var starts = List.filled(key_count + 1, Size(0))
  for at in 0..pair_count {
    invariant keys.size == at and every done, key in keys { key == pair_at(done).0 }
    invariant every key, start in starts { start == keys.count_of(key) }

    (key, _) = pair_at(at)
    starts[key] += 1
    spec keys = keys + [key]
  }

  spec counts = starts
  for key in 0..key_count {
    invariant every done in 1..=key { starts[done] == starts[done - 1] + counts[done] }
    invariant every high in 0..=key {
      every low in 0..high { starts[low] <= starts[high] - counts[high] }
    }

    starts[key + 1] += starts[key]
  }

  // Each key's range is filled from its end, which leaves `starts` at its beginning.
  spec ends = starts
  spec var slots: List<Int> = []  // by pair, where its value went
  var values = List.filled(starts[key_count], Size(0))
  spec var origins = values.map(_ => 0)  // by slot, the pair that filled it
  for at in 0..pair_count {
    invariant slots.size == at and origins.size == values.size
    invariant every key, start in starts { start == ends[key] - keys[..at].count_of(key) }
    invariant every key, start in starts { start >= ends[key] - counts[key] }
    invariant every done, slot in slots {
      keys[done] <= key_count
        and starts[keys[done]] <= slot < ends[keys[done]]
        and values[slot] == pair_at(done).1
    }

    invariant every key in 0..=key_count {
      every slot in starts[key]..ends[key] {
        0 <= origins[slot] < at and pair_at(origins[slot]) == (key, values[slot])
      }
    }

    (key, value) = pair_at(at)
    prove keys[..at].count_of(key) < keys.count_of(key)
    starts[key] -= 1
    values[starts[key]] = value
    spec slots = slots + [starts[key]]
    spec origins = origins.with_item_at(starts[key], at)
  }

  Adjacency { starts, values }
}

// Returns the key's values, with the last that was given first.
pub fn Adjacency.get(self, key: Size) -> [Size] { @values[@starts[key]..@starts[key + 1]] }

type Key = Int where 0 <= it < 4

test "each key gets its own values" (pairs: List<(Key, u8)>) {
  adjacency = Adjacency(4, pairs.size, at => (pairs[at].0, pairs[at].1))
  for key in 0..4 {
    expected = pairs.filter(pair => pair.0 == key).map(pair => Size(pair.1)).reversed()
    expect adjacency.get(key) == expected
  }
}
