// Finds the spots that overlap, and merges those that were found twice.
import ./spot { Spot }

pub spec fn is_top_down(spots: [Spot]) -> Bool {
  every j in 0..spots.size {
    every i in 0..j { spots[i].top() <= spots[j].top() }
  }
}

// Returns the positions of the later spots that overlap the one at `at`. Since the spots are
// sorted, the search can stop at the first one that begins below it.
pub fn later_neighbors(spots: [Spot], at: Size) -> List<Int> {
  proved require at < spots.size and is_top_down(spots)
  claim every other in result { at < other < spots.size and spots[at].overlaps(spots[other]) }
  claim every other in at + 1..spots.size {
    if spots[at].overlaps(spots[other]) { result.has(other) }
  }

  var neighbors = List<Int>()
  for other in at + 1..spots.size {
    if spots[other].top() > spots[at].bottom() { break }
    if spots[at].overlaps(spots[other]) { neighbors.push(other) }
  }

  neighbors
}

// Of two spots that are the same thing, this keeps the larger, so a cell wins over its nucleus. The
// result is in order from the top of the picture down.
pub fn merge_repeats(found: [Spot]) -> List<Spot> {
  claim is_top_down(result)
  claim every kept in result { found.has(kept) }
  claim every each in found {
    if each.shape is :irregular { result.has(each) }
  }

  claim every j in 0..result.size {
    every i in 0..j { not result[i].is_same_as(result[j]) }
  }

  spots = found.sorted_by(each => each.top())
  var is_repeat = List.filled(spots.size, false), kept = List<Spot>()
  for at, current in spots {
    invariant every i in 0..spots.size {
      if spots[i].shape is :irregular { not is_repeat[i] }
    }

    invariant every i in 0..at {
      if spots[i].shape is :irregular { kept.has(spots[i]) }
    }

    invariant every earlier in kept {
      every later in at..spots.size {
        earlier.top() <= spots[later].top()
          and (is_repeat[later] or not earlier.is_same_as(spots[later]))
      }
    }

    mark_repeats(spots, at, edit is_repeat)
    if not is_repeat[at] { kept.push(current) }
  }

  kept
}

// Marks the smaller of each pair of the spot at `at` and a later one that's the same thing.
fn mark_repeats(spots: [Spot], at: Size, edit is_repeat: [Bool]) {
  proved require at < spots.size and is_repeat.size == spots.size and is_top_down(spots)
  claim every i in 0..spots.size {
    if (old is_repeat)[i] { is_repeat[i] }
  }

  claim every i in 0..spots.size {
    if spots[i].shape is :irregular { is_repeat[i] == (old is_repeat)[i] }
  }

  claim every other in at + 1..spots.size {
    if spots[at].is_same_as(spots[other]) { is_repeat[at] or is_repeat[other] }
  }

  neighbors = later_neighbors(spots, at)
  for done, other in neighbors {
    invariant every seen in neighbors[..done] {
      if spots[at].is_same_as(spots[seen]) { is_repeat[at] or is_repeat[seen] }
    }

    if spots[at].is_same_as(spots[other]) {
      is_repeat[if spots[at].radius < spots[other].radius { at } else { other }] = true
    }
  }
}
