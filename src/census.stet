// Decides which spots are cells, and sets the rest aside in clumps.
part gathering

import ./groups { Groups }
import ./overlaps { is_top_down, later_neighbors, stands_for }
import ./spot { Spot }

// Spots that overlap one another, or a single spot whose shape is doubtful.
pub data Clump { spots: List<Spot> }

// The smallest upright box around a clump. It may reach beyond the picture.
pub data Bounds { left: Int, top: Int, right: Int, bottom: Int }

pub fn Clump.bounds(self) -> Bounds {
  first = @spots[0]
  var box = Bounds { left: first.x, top: first.y, right: first.x, bottom: first.y }
  for member in @spots {
    box = Bounds {
      left: min(box.left, member.x - member.radius),
      top: min(box.top, member.top()),
      right: max(box.right, member.x + member.radius),
      bottom: max(box.bottom, member.bottom()),
    }
  }

  box
}

// Halfway between the outermost spots' centers, so always in the picture.
pub fn Clump.middle(self) -> Spot {
  Spot {
    x: midrange(@spots.map(member => member.x)),
    y: midrange(@spots.map(member => member.y)),
    radius: 0,
  }
}

fn midrange(values: [Int]) -> Int {
  (some(low), some(high)) = (values.min(), values.max()) else panic("a clump has spots")
  (low + high) / 2
}

// Both lists run from the top of the picture down.
pub data Census { cells: List<Spot>, clumps: List<Clump> }

pub fn of(found: [Spot]) -> Census {
  // No cell is doubtful, and none is counted twice.
  claim every cell in result.cells { cell.shape is :round and found.has(cell) }
  claim every j in 0..result.cells.size {
    every i in 0..j { not result.cells[i].overlaps(result.cells[j]) }
  }

  // A lone round spot is counted, however many times it was found.
  claim every each in found {
    if is_lone_cell(found, each) {
      any cell in result.cells { stands_for(cell, each) }
    }
  }

  // Nothing that was found vanishes. It's listed, or else a repeat of it is.
  claim every each in found {
    result.lists(each) or any kept in found { result.lists(kept) and stands_for(kept, each) }
  }

  // Nothing that's counted overlaps a clump, and nor does one clump overlap another.
  claim are_apart(result.clumps)
  claim every cell in result.cells { is_clear_of(cell, result.clumps) }

  // The census is just the merged spots, sorted out, so all that's claimed of those holds here.
  claim last overlaps.merge_repeats(found) returned merged
    and last sort_out(merged) returned sorted
    and result == sorted

  spots = overlaps.merge_repeats(found)
  prove every each in found {
    if each.shape is :round {
      any at in 0..spots.size { stands_for(spots[at], each) }
    }
  }

  prove every each in found {
    every at in 0..spots.size {
      if is_lone_cell(found, each) and stands_for(spots[at], each) { is_alone(spots, at) }
    }
  }

  sort_out(spots)
}

spec fn Census.lists(self, listed: Spot) -> Bool {
  @cells.has(listed) or any clump in @clumps { clump.spots.has(listed) }
}

spec fn is_clear_of(cell: Spot, clumps: [Clump]) -> Bool {
  every clump in clumps {
    every member in clump.spots { not cell.overlaps(member) }
  }
}

// Whether a spot is round, and it and its repeats overlap nothing but their own repeats.
spec fn is_lone_cell(found: [Spot], cell: Spot) -> Bool {
  cell.shape is :round and every repeat in found {
    if repeat.is_same_as(cell) {
      every other in found { other.is_same_as(repeat) or not other.overlaps(repeat) }
    }
  }
}

spec fn is_alone(spots: [Spot], at: Int) -> Bool {
  every other in 0..spots.size { other == at or not spots[at].overlaps(spots[other]) }
}

fn sort_out(spots: [Spot]) -> Census {
  proved require is_top_down(spots)

  // The cells are exactly the round spots that overlap no other.
  claim every cell in result.cells {
    any at in 0..spots.size {
      spots[at] == cell and cell.shape is :round and is_alone(spots, at)
    }
  }

  claim every at in 0..spots.size {
    if spots[at].shape is :round and is_alone(spots, at) { result.cells.has(spots[at]) }
  }

  claim every j in 0..result.cells.size {
    every i in 0..j { not result.cells[i].overlaps(result.cells[j]) }
  }

  // Every spot is listed once, as a cell or in a clump, and nothing else is.
  claim result.cells.size + result.clumps.sum(clump => clump.spots.size) == spots.size
  claim every listed: Spot {
    result.cells.count_of(listed) + times_listed(result.clumps, listed) == spots.count_of(listed)
  }

  // Each clump is one whole chain of overlaps.
  claim are_apart(result.clumps) and every clump in result.clumps { is_one_chain(clump, spots) }
  claim every cell in result.cells { is_clear_of(cell, result.clumps) }

  is_crowded = find_crowded(spots)
  var cells = List<Spot>(), set_aside = List<Spot>()
  for at, current in spots {
    invariant cells.size + set_aside.size == at and is_top_down(set_aside)
    invariant every listed: Spot {
      cells.count_of(listed) + set_aside.count_of(listed) == spots[..at].count_of(listed)
    }

    invariant every earlier in set_aside {
      any i in 0..at {
        spots[i] == earlier and (earlier.shape is not :round or is_crowded[i])
      }
    }

    invariant every cell in cells {
      any i in 0..at {
        spots[i] == cell and cell.shape is :round and is_alone(spots, i)
      }
    }

    if current.shape is :round and not is_crowded[at] {
      cells.push(current)
    } else {
      set_aside.push(current)
    }
  }

  prove every cell in cells {
    every member in set_aside { not cell.overlaps(member) }
  }

  Census { cells, clumps: gather(set_aside) }
}

// Says for each spot whether it overlaps another.
fn find_crowded(spots: [Spot]) -> List<Bool> {
  proved require is_top_down(spots)
  claim result.size == spots.size
  claim every at in 0..spots.size { result[at] == not is_alone(spots, at) }

  var is_crowded = List.filled(spots.size, false)
  for at in 0..spots.size {
    invariant every i in 0..spots.size {
      if is_crowded[i] { not is_alone(spots, i) }
    }

    invariant every i in 0..at {
      every j in i + 1..spots.size {
        if spots[i].overlaps(spots[j]) { is_crowded[i] and is_crowded[j] }
      }
    }

    neighbors = later_neighbors(spots, at)
    mark_all(neighbors, edit is_crowded)
    if not neighbors.is_empty() { is_crowded[at] = true }
  }

  is_crowded
}

fn mark_all(positions: [Int], edit marks: [Bool]) {
  claim every i in 0..marks.size { marks[i] == ((old marks)[i] or positions.has(i)) }

  for at in positions { marks[at] = true }
}
