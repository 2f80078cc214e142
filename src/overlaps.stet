// Finds the spots that overlap, and merges those that were found twice.
import ./spot { Spot }

pub spec fn is_top_down(spots: [Spot]) -> Bool {
  every j in 0..spots.size {
    every i in 0..j { spots[i].top() <= spots[j].top() }
  }
}

// Returns the positions of the later spots that overlap the one at `at`. Since the spots are
// sorted, the search can stop at the first one that begins below it.
pub fn later_neighbors(spots: [Spot], at: Size) -> List<Int> {
  proved require at < spots.size and is_top_down(spots)
  claim every other in result { at < other < spots.size and spots[at].overlaps(spots[other]) }
  claim every other in at + 1..spots.size {
    if spots[at].overlaps(spots[other]) { result.has(other) }
  }

  var neighbors = List<Int>()
  for other in at + 1..spots.size {
    if spots[other].top() > spots[at].bottom() { break }
    if spots[at].overlaps(spots[other]) { neighbors.push(other) }
  }

  neighbors
}

// Whether `kept` may be counted in place of `dropped`.
pub spec fn stands_for(kept: Spot, dropped: Spot) -> Bool {
  kept.is_same_as(dropped) and kept.radius >= dropped.radius
}

// Of two spots that are the same thing, this keeps the larger, so a cell wins over its nucleus. The
// result is in order from the top of the picture down.
pub fn merge_repeats(found: [Spot]) -> List<Spot> {
  claim is_top_down(result)
  claim every kept in result { found.has(kept) }

  // A spot is only dropped in favor of one that's kept, at the same place and at least as large.
  claim every each in found {
    result.has(each) or any kept in result { stands_for(kept, each) }
  }

  claim every each in found {
    if each.shape is :irregular { result.has(each) }
  }

  claim every j in 0..result.size {
    every i in 0..j { not result[i].is_same_as(result[j]) }
  }

  spots = found.sorted_by(each => each.top())
  is_repeat = find_repeats(spots)
  var kept = List<Spot>()
  for at, current in spots {
    invariant every i in 0..at { is_repeat[i] or kept.has(spots[i]) }
    invariant every earlier in kept {
      every later in at..spots.size {
        earlier.top() <= spots[later].top()
          and (is_repeat[later] or not earlier.is_same_as(spots[later]))
      }
    }

    if not is_repeat[at] { kept.push(current) }
  }

  kept
}

// The largest spots go first, and one that's a repeat drops no others. Otherwise a chain of spots,
// each like the next, would shrink to one, however far apart its ends were.
fn find_repeats(spots: [Spot]) -> List<Bool> {
  proved require is_top_down(spots)
  claim result.size == spots.size
  claim every i in 0..spots.size {
    if result[i] {
      any j in 0..spots.size { not result[j] and stands_for(spots[j], spots[i]) }
    }
  }

  claim every j in 0..spots.size {
    every i in 0..j { result[i] or result[j] or not spots[i].is_same_as(spots[j]) }
  }

  order = largest_first(spots)
  var is_repeat = List.filled(spots.size, false)
  for done, at in order {
    invariant every i in 0..spots.size {
      if is_repeat[i] {
        any j in order[..done] { not is_repeat[j] and stands_for(spots[j], spots[i]) }
      }
    }

    invariant every j in order[..done] {
      every i in 0..spots.size {
        i == j or is_repeat[i] or is_repeat[j] or not spots[j].is_same_as(spots[i])
      }
    }

    if not is_repeat[at] { mark_repeats(spots, at, edit is_repeat) }
  }

  is_repeat
}

// The spots' positions. Those of one size stay in order.
fn largest_first(spots: [Spot]) -> List<Int> {
  claim every at in result { 0 <= at < spots.size }
  claim every at in 0..spots.size { result.has(at) }
  claim every j in 0..result.size {
    every i in 0..j { spots[result[i]].radius >= spots[result[j]].radius }
  }

  List.filled_by(spots.size, at => at).sorted_by(at => -spots[at].radius)
}

// Marks the other spots that the one at `at` stands for. Their tops are near its own.
fn mark_repeats(spots: [Spot], at: Size, edit is_repeat: [Bool]) {
  proved require at < spots.size and is_repeat.size == spots.size and is_top_down(spots)
  claim every i in 0..spots.size {
    is_repeat[i] == ((old is_repeat)[i] or (i != at and stands_for(spots[at], spots[i])))
  }

  kept = spots[at]
  var first = at
  while first > 0 and 2 * (kept.top() - spots[first - 1].top()) <= kept.radius { first -= 1 }
  for other in first..spots.size {
    if spots[other].top() > kept.y { break }
    if other != at and spots[other].radius <= kept.radius and kept.is_same_as(spots[other]) {
      is_repeat[other] = true
    }
  }
}
