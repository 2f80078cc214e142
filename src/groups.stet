// Positions in a list, which are joined into groups a pair at a time.

// Each position links to an earlier one in its group, apart from the first, which links to itself.
// `firsts` has the first position of each one's group.
pub type Groups { links: List<Int>, pub readonly firsts: ProofOnly<List<Int>> }
  claim @firsts.size == @links.size
  claim every at in 0..@links.size {
    0 <= @firsts[at] <= @links[at] <= at
      and @firsts[@links[at]] == @firsts[at]
      and @firsts[@firsts[at]] == @firsts[at]
      and (@links[at] != at or @firsts[at] == at)
  }

// Each position begins in a group of its own.
pub fn Groups.new(size: Size) -> Groups {
  claim result.firsts.size == size and every at in 0..size { result.firsts[at] == at }

  links = List.filled_by(size, at => at)
  Groups { firsts: proof_only(links), links }
}

// Follows the links, and shortens them on the way so that later searches are quick.
pub fn Groups.first_of(edit self, start: Int) -> Int {
  proved require 0 <= start < @firsts.size
  claim terminates
  claim result == @firsts[start] and @firsts == old @firsts

  var at = start
  while @links[at] != at {
    // Each step stays in the group, and goes to an earlier position.
    invariant 0 <= at < @links.size and @firsts[at] == @firsts[start]
    decreases at

    @links[at] = @links[@links[at]]
    at = @links[at]
  }

  at
}

pub fn Groups.join(edit self, one: Int, other: Int) {
  proved require 0 <= one < @firsts.size and 0 <= other < @firsts.size

  // The two groups become one, and the rest stay as they were.
  spec was = old @firsts
  claim @firsts.size == was.size
  claim every at in 0..was.size {
    is_joined = was[at] == was[one] or was[at] == was[other]
    @firsts[at] == if is_joined { min(was[one], was[other]) } else { was[at] }
  }

  first = @first_of(one)
  second = @first_of(other)
  (earlier, later) = (min(first, second), max(first, second))
  @links[later] = earlier
  @firsts = proof_only(@firsts.map(each => if each == later { earlier } else { each }))
}

test "joining is passed along a chain" {
  var groups = Groups(6)
  for (one, other) in [(4, 5), (3, 4), (0, 2), (5, 1)] { groups.join(one, other) }
  expect List.filled_by(6, at => groups.first_of(at)) == [0, 1, 0, 1, 1, 1]
}
