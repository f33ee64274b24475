// A list of numbers for each key from 0 up to some count, all packed into one list.

pub type Adjacency { starts: List<Size>, values: List<Size> }

// `for_each_pair` gives each key and value to its argument. It's called twice, and has to give the
// same pairs both times.
pub fn Adjacency.new(key_count: Size, for_each_pair: fn(fn(Size, Size))) -> Adjacency {
  var starts = List.filled(key_count + 1, Size(0))
  for_each_pair((key, _) => { starts[key] += 1 })
  for key in 0..key_count { starts[key + 1] += starts[key] }

  // Each key's range is filled from its end, which leaves `starts` at its beginning.
  var values = List.filled(starts[key_count], Size(0))
  for_each_pair((key, value) => {
    starts[key] -= 1
    values[starts[key]] = value
  })

  Adjacency { starts, values }
}

// Returns the key's values, with the last that was given first.
pub fn Adjacency.get(self, key: Size) -> [Size] { @values[@starts[key]..@starts[key + 1]] }

type Key = Int where 0 <= it < 4

test "each key gets its own values" (pairs: List<(Key, u8)>) {
  adjacency = Adjacency(4, add => {
    for (key, value) in pairs { add(key, value) }
  })

  for key in 0..4 {
    expected = pairs.filter(pair => pair.0 == key).map(pair => Size(pair.1)).reversed()
    expect adjacency.get(key) == expected
  }
}
