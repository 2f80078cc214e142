// Two rows of three squares, each 100 pixels wide.
fn six_squares() -> Grid {
  Grid { columns: Axis(30_000, 10_000, 0), rows: Axis(20_000, 10_000, 0) }
}

fn cell_at(x: Int, y: Int) -> Spot { Spot { x: x * 100, y: y * 100, radius: 500 } }

test "a square counts the cells on its top and left lines" {
  grid = six_squares()
  expect grid.square_of(cell_at(50, 50)) == 0
  expect grid.square_of(cell_at(94, 50)) == 0
  expect grid.square_of(cell_at(each(95, 100, 105), 50)) == 1
  expect grid.square_of(cell_at(50, each(95, 100, 105))) == 3
  expect grid.square_of(cell_at(100, 100)) == 4
}

test "cells at the picture's edges are counted too" {
  cells = [cell_at(0, 0), cell_at(299, 0), cell_at(0, 199), cell_at(299, 199)]
  expect six_squares().counts(cells) == [1, 0, 1, 1, 0, 1]
}

test "a shifted grid has partial squares at the edges" {
  axis = Axis(30_000, 10_000, each(2500, 12_500, 92_500))
  expect axis.count == 4
  expect axis.line(1) == 2500
  expect axis.strip_of(1000, 500) == 0
  expect axis.strip_of(29_000, 500) == 3
}

test "a square may be larger than the picture" { expect Axis(500, 10_000, 0).count == 1 }

test "a strip is whole even if a side is exactly on the picture's edge" {
  expect Axis(30_000, 10_000, 0).whole_strips() == Span { first: 1, last: 3 }
  expect Axis(29_999, 10_000, 0).whole_strips() == Span { first: 1, last: 2 }
  expect Axis(30_000, 10_000, each(1, 9999)).whole_strips() == Span { first: 2, last: 3 }
  expect Axis(30_001, 10_000, 1).whole_strips() == Span { first: 2, last: 4 }
  expect not Axis(500, 10_000, each(0, 200)).whole_strips().has(each(1, 2))
}
