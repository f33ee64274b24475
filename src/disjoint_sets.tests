type Member = Int where 0 <= it < 12

test "the sets match a list that labels each member" (pairs: List<(Member, Member)>) {
  var sets = DisjointSets(), labels = List.filled_by(12, member => member)
  for member in 0..12 { expect sets.add() == member }

  for (first, second) in pairs {
    (low, high) = (min(labels[first], labels[second]), max(labels[first], labels[second]))
    labels = labels.map(label => if label == high { low } else { label })
    first_leader = sets.find(first)
    second_leader = sets.find(second)
    expect sets.merge(first_leader, second_leader) == low
  }

  for member, label in labels { expect sets.find(member) == label }
}

test "a find halves a long chain" {
  var sets = DisjointSets()
  for _ in 0..7 { _ = sets.add() }
  for member in reverse 0..6 { _ = sets.merge(member, member + 1) }
  expect sets.parents == [0, 0, 1, 2, 3, 4, 5]
  expect sets.find(6) == 0
  expect sets.parents == [0, 0, 0, 2, 2, 4, 4]
}
