fn circle(x: Int, y: Int, radius: Int) -> Spot { Spot { x, y, radius } }

test "spots that touch are a clump, and those just apart are cells" {
  left = circle(1000, 1000, 500)
  touching = circle(2000, 1000, 500)
  apart = circle(2001, 1000, 500)
  expect of([left, touching]) == Census { cells: [], clumps: [Clump { spots: [left, touching] }] }
  expect of([left, apart]) == Census { cells: [left, apart], clumps: [] }
}

test "a doubtful spot is a clump by itself" {
  doubtful = Spot { x: 1000, y: 1000, radius: 500, shape: each(:irregular, :oversized) }
  expect of([doubtful]) == Census { cells: [], clumps: [Clump { spots: [doubtful] }] }
}

test "a cell that's found twice is one cell, and not a clump" {
  expect of([circle(1000, 1000, 500), circle(1005, 1000, 495)])
    == Census { cells: [circle(1000, 1000, 500)], clumps: [] }
}

// Returns the spots that a chain of overlaps joins to `start`, the slow way.
fn joined_to(start: Spot, spots: [Spot]) -> Set<Spot> {
  var joined = Set.of([start])
  for _ in spots {
    for candidate in spots {
      if joined.any(member => member.overlaps(candidate)) { joined.add(candidate) }
    }
  }

  joined
}

test "each clump is one whole chain of overlaps" (circles: [(u8, u8, u8, spot.Shape)]) {
  found = circles.map(((x, y, size, shape)) => Spot { x, y, radius: size / 4, shape })
  spots = overlaps.merge_repeats(found)
  census = of(found)
  for clump in census.clumps {
    expect Set.of(clump.spots) == joined_to(clump.spots[0], spots)
  }

  for current in spots {
    expect Int(census.cells.has(current)) + census.clumps.count(clump => clump.spots.has(current))
      == 1
  }
}
