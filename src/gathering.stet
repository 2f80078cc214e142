// Gathers the spots that were set aside into clumps.
part of census

// How many times a spot is listed in the clumps.
spec fn times_listed(clumps: [Clump], listed: Spot) -> Int {
  clumps.sum(clump => clump.spots.count_of(listed))
}

// Whether no spot of one clump overlaps a spot of another.
spec fn are_apart(clumps: [Clump]) -> Bool {
  every j in 0..clumps.size {
    every i in 0..j {
      every one in clumps[i].spots {
        every other in clumps[j].spots { not one.overlaps(other) }
      }
    }
  }
}

// Whether no overlap leads out of `side`, to another of the spots.
spec fn is_cut_off(side: [Spot], spots: [Spot]) -> Bool {
  every one in spots {
    every other in spots {
      if one.overlaps(other) { side.has(one) == side.has(other) }
    }
  }
}

// Whether a clump has spots, and can't be cut in two without cutting an overlap.
spec fn is_one_chain(clump: Clump, spots: [Spot]) -> Bool {
  clump.spots.size > 0 and every side: List<Spot> {
    if is_cut_off(side, spots) {
      every member in clump.spots { side.has(member) == side.has(clump.spots[0]) }
    }
  }
}

// Puts spots in the same clump if a chain of overlaps joins them.
fn gather(spots: [Spot]) -> List<Clump> {
  proved require is_top_down(spots)
  claim result.sum(clump => clump.spots.size) == spots.size
  claim every listed: Spot { times_listed(result, listed) == spots.count_of(listed) }
  claim every clump in result {
    every member in clump.spots { spots.has(member) }
  }

  claim are_apart(result) and every clump in result { is_one_chain(clump, spots) }

  var groups = join_overlapping(spots), clumps = List<Clump>(), clump_of = List<Int>()
  spec firsts = groups.firsts
  spec var leaders = List<Int>()
  for at, current in spots {
    invariant groups.firsts == firsts and clump_of.size == at and leaders.size == clumps.size
    invariant clumps.sum(clump => clump.spots.size) == at
    invariant every listed: Spot { times_listed(clumps, listed) == spots[..at].count_of(listed) }
    invariant every i in 0..at {
      0 <= clump_of[i] < clumps.size and leaders[clump_of[i]] == firsts[i]
    }

    invariant every k in 0..clumps.size {
      0 <= leaders[k] < at
        and clump_of[leaders[k]] == k
        and clumps[k].spots.size > 0
        and clumps[k].spots[0] == spots[leaders[k]]
    }

    invariant every k in 0..clumps.size {
      every member in clumps[k].spots {
        any i in 0..at { spots[i] == member and firsts[i] == leaders[k] }
      }
    }

    first = groups.first_of(at)
    if first == at {
      spec leaders = leaders + [at]
      clump_of.push(clumps.size)
      clumps.push(Clump { spots: [current] })
    } else {
      clump_of.push(clump_of[first])
      clumps[clump_of[at]].spots.push(current)
    }
  }

  clumps
}

fn join_overlapping(spots: [Spot]) -> Groups {
  proved require is_top_down(spots)
  claim result.firsts.size == spots.size
  claim every i in 0..spots.size {
    every j in i + 1..spots.size {
      if spots[i].overlaps(spots[j]) { result.firsts[i] == result.firsts[j] }
    }
  }

  claim are_chains(result.firsts, spots)

  var groups = Groups(spots.size)
  for at in 0..spots.size {
    invariant groups.firsts.size == spots.size and are_chains(groups.firsts, spots)
    invariant every i in 0..at {
      every j in i + 1..spots.size {
        if spots[i].overlaps(spots[j]) { groups.firsts[i] == groups.firsts[j] }
      }
    }

    neighbors = later_neighbors(spots, at)
    for done, other in neighbors {
      invariant groups.firsts.size == spots.size and are_chains(groups.firsts, spots)
      invariant every i in 0..at {
        every j in i + 1..spots.size {
          if spots[i].overlaps(spots[j]) { groups.firsts[i] == groups.firsts[j] }
        }
      }

      invariant every j in neighbors[..done] { groups.firsts[at] == groups.firsts[j] }

      groups.join(at, other)
    }
  }

  groups
}

// Whether each group lies wholly on one side of any cut that no overlap crosses.
spec fn are_chains(firsts: [Int], spots: [Spot]) -> Bool {
  every side: List<Spot> {
    if is_cut_off(side, spots) {
      every i in 0..min(spots.size, firsts.size) {
        every j in 0..i {
          if firsts[i] == firsts[j] { side.has(spots[i]) == side.has(spots[j]) }
        }
      }
    }
  }
}
