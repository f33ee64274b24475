// Union-find over the numbers from 0 up to `size`.
//
// A set's leader is its smallest member, so there are no ranks to store. With path halving, an
// operation takes amortized logarithmic time.

pub type DisjointSets {
  parents: List<Size> = [],
  leaders: ProofOnly<List<Size>> = proof_only([]),  // where each member's chain of parents ends
}
  claim @leaders.size == @parents.size
  claim every member, parent in @parents {
    parent <= member and @leaders[member] == @leaders[parent]
  }

  claim every member, parent in @parents { (parent == member) == (@leaders[member] == member) }

  claim every member, leader in @leaders { leader <= member and @leaders[leader] == leader }

pub fn DisjointSets.new() -> DisjointSets {
  claim result.size() == 0

  DisjointSets {}
}

pub fn DisjointSets.size(self) -> Size { @parents.size }

// Two members are in the same set if they have the same leader.
pub spec fn DisjointSets.leader(self, member: Int) -> Int {
  claim if 0 <= member < @size() { 0 <= result <= member }

  if 0 <= member < @leaders.size { @leaders[member] } else { member }
}

// Adds a member in a set of its own, and returns it.
pub fn DisjointSets.add(edit self) -> Size {
  claim result == old @size() and @size() == old @size() + 1
  claim @leader(result) == result
  claim every member in 0..result { @leader(member) == (old self).leader(member) }

  member = @parents.size
  @parents.push(member)
  @leaders = proof_only(@leaders + [member])
  member
}

// Returns the member's leader, and shortens the path to it.
pub fn DisjointSets.find(edit self, member: Size) -> Size {
  require member < @size()
  claim result == @leader(member) and @leader(result) == result
  claim @size() == old @size()
  claim every other in 0..@size() { @leader(other) == (old self).leader(other) }

  var at = member
  while @parents[at] != at {
    // Skipping to a grandparent never leaves the member's set.
    invariant at < @parents.size and @leaders[at] == @leaders[member]

    grandparent = @parents[@parents[at]]
    @parents[at] = grandparent
    at = grandparent
  }

  at
}

// Merges the sets that two leaders lead, and returns the one that leads both.
pub fn DisjointSets.merge(edit self, first: Size, second: Size) -> Size {
  require first < @size(), second < @size()
  proved require @leader(first) == first and @leader(second) == second
  claim result == min(first, second) and @size() == old @size()
  claim every member in 0..@size() {
    before = (old self).leader(member)
    @leader(member) == if before == first or before == second { result } else { before }
  }

  (winner, loser) = (min(first, second), max(first, second))
  @parents[loser] = winner
  @leaders = proof_only(@leaders.map(leader => if leader == loser { winner } else { leader }))
  winner
}
