// Decides which spots are cells, and sets the rest aside in clumps.
import ./overlaps { is_top_down, later_neighbors, stands_for }
import ./spot { Spot }

// Spots that overlap one another, or a single spot whose shape is doubtful.
pub data Clump { spots: List<Spot> }

// The smallest upright box around a clump. It may reach beyond the picture.
pub data Bounds { left: Int, top: Int, right: Int, bottom: Int }

pub fn Clump.bounds(self) -> Bounds {
  first = @spots[0]
  var box = Bounds { left: first.x, top: first.y, right: first.x, bottom: first.y }
  for member in @spots {
    box = Bounds {
      left: min(box.left, member.x - member.radius),
      top: min(box.top, member.top()),
      right: max(box.right, member.x + member.radius),
      bottom: max(box.bottom, member.bottom()),
    }
  }

  box
}

// Halfway between the outermost spots' centers, so always in the picture.
pub fn Clump.middle(self) -> Spot {
  Spot {
    x: midrange(@spots.map(member => member.x)),
    y: midrange(@spots.map(member => member.y)),
    radius: 0,
  }
}

fn midrange(values: [Int]) -> Int {
  (some(low), some(high)) = (values.min(), values.max()) else panic("a clump has spots")
  (low + high) / 2
}

// Both lists run from the top of the picture down.
pub data Census { cells: List<Spot>, clumps: List<Clump> }

pub fn of(found: [Spot]) -> Census {
  // No cell is doubtful, and none is counted twice.
  claim every cell in result.cells { cell.shape is :round and found.has(cell) }
  claim every j in 0..result.cells.size {
    every i in 0..j { not result.cells[i].overlaps(result.cells[j]) }
  }

  // A lone round spot is counted, however many times it was found.
  claim every each in found {
    if is_lone_cell(found, each) {
      any cell in result.cells { stands_for(cell, each) }
    }
  }

  spots = overlaps.merge_repeats(found)
  prove every each in found {
    if each.shape is :round {
      any at in 0..spots.size { stands_for(spots[at], each) }
    }
  }

  prove every each in found {
    every at in 0..spots.size {
      if is_lone_cell(found, each) and stands_for(spots[at], each) { is_alone(spots, at) }
    }
  }

  sort_out(spots)
}

// Whether a spot is round, and it and its repeats overlap nothing but their own repeats.
spec fn is_lone_cell(found: [Spot], cell: Spot) -> Bool {
  cell.shape is :round and every repeat in found {
    if repeat.is_same_as(cell) {
      every other in found { other.is_same_as(repeat) or not other.overlaps(repeat) }
    }
  }
}

spec fn is_alone(spots: [Spot], at: Int) -> Bool {
  every other in 0..spots.size { other == at or not spots[at].overlaps(spots[other]) }
}

fn sort_out(spots: [Spot]) -> Census {
  proved require is_top_down(spots)

  // The cells are exactly the round spots that overlap no other.
  claim every cell in result.cells {
    any at in 0..spots.size {
      spots[at] == cell and cell.shape is :round and is_alone(spots, at)
    }
  }

  claim every at in 0..spots.size {
    if spots[at].shape is :round and is_alone(spots, at) { result.cells.has(spots[at]) }
  }

  claim every j in 0..result.cells.size {
    every i in 0..j { not result.cells[i].overlaps(result.cells[j]) }
  }

  // The clumps hold as many spots as were left out of the count.
  claim result.cells.size + result.clumps.sum(clump => clump.spots.size) == spots.size

  is_crowded = find_crowded(spots)
  var cells = List<Spot>(), set_aside = List<Spot>()
  for at, current in spots {
    invariant cells.size + set_aside.size == at and is_top_down(set_aside)
    invariant every earlier in set_aside {
      every later in at..spots.size { earlier.top() <= spots[later].top() }
    }

    invariant every cell in cells {
      any i in 0..at {
        spots[i] == cell and cell.shape is :round and is_alone(spots, i)
      }
    }

    if current.shape is :round and not is_crowded[at] {
      cells.push(current)
    } else {
      set_aside.push(current)
    }
  }

  Census { cells, clumps: gather(set_aside) }
}

// Says for each spot whether it overlaps another.
fn find_crowded(spots: [Spot]) -> List<Bool> {
  proved require is_top_down(spots)
  claim result.size == spots.size
  claim every at in 0..spots.size { result[at] == not is_alone(spots, at) }

  var is_crowded = List.filled(spots.size, false)
  for at in 0..spots.size {
    invariant every i in 0..spots.size {
      if is_crowded[i] { not is_alone(spots, i) }
    }

    invariant every i in 0..at {
      every j in i + 1..spots.size {
        if spots[i].overlaps(spots[j]) { is_crowded[i] and is_crowded[j] }
      }
    }

    neighbors = later_neighbors(spots, at)
    mark_all(neighbors, edit is_crowded)
    if not neighbors.is_empty() { is_crowded[at] = true }
  }

  is_crowded
}

fn mark_all(positions: [Int], edit marks: [Bool]) {
  claim every i in 0..marks.size { marks[i] == ((old marks)[i] or positions.has(i)) }

  for at in positions { marks[at] = true }
}

// Puts spots in the same clump if a chain of overlaps joins them.
fn gather(spots: [Spot]) -> List<Clump> {
  proved require is_top_down(spots)
  claim result.sum(clump => clump.spots.size) == spots.size

  // Each spot links to an earlier one in its clump, apart from the first, which links to itself.
  var links = List.filled_by(spots.size, at => at)
  for at in 0..spots.size {
    for other in later_neighbors(spots, at) {
      one = first_of_clump(edit links, at)
      another = first_of_clump(edit links, other)
      links[max(one, another)] = min(one, another)
    }
  }

  var clumps = List<Clump>(), clump_of = List<Int>()
  for at, current in spots {
    invariant clumps.sum(clump => clump.spots.size) == at

    if links[at] == at {
      clump_of.push(clumps.size)
      clumps.push(Clump { spots: [current] })
    } else {
      clump_of.push(clump_of[links[at]])
      clumps[clump_of[at]].spots.push(current)
    }
  }

  clumps
}

// Follows the links, and shortens them on the way so that later searches are quick.
fn first_of_clump(edit links: [Int], start: Int) -> Int {
  var at = start
  while links[at] != at {
    links[at] = links[links[at]]
    at = links[at]
  }

  at
}
