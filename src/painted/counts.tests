// Helpers for slides that have just one or two things on them, placed by hand. A slide with many is
// a Scene.
import random
import ../census { Census }
import ../criteria { Criteria }
import ../detect { find }
import ../geometry { Circle, Point }
import ../slides { Slide, between }
import ../spot

pub fn circle_at(x: F64, y: F64, radius: F64) -> Circle {
  Circle { center: Point { x, y }, radius }
}

// A shade that stands out by the default contrast, and one that's up to seven times as strong.
pub fn faint_and_strong(edit rng: random.Rng) -> (F64, F64) {
  (between(edit rng, 0.13, 0.4), between(edit rng, 0.4, 0.9))
}

pub fn count(slide: Slide, noise: F64 = 4.0) -> Census {
  census.of(find(slide.photo(noise), Criteria {}).spots)
}

// The number of cells, and of clumps.
pub fn totals(slide: Slide) -> (Int, Int) {
  counted = count(slide)
  (counted.cells.size, counted.clumps.size)
}

// Expects just this one cell, to within `error` pixels.
pub fn expect_cell(slide: Slide, x: F64, y: F64, radius: F64, error: F64 = 0.3) {
  counted = count(slide)
  expect (counted.cells.size, counted.clumps.size) == (1, 0)
  cell = counted.cells[0]
  expect spot.in_pixels(cell.x).is_near(x, error) and spot.in_pixels(cell.y).is_near(y, error)
  expect spot.in_pixels(cell.radius).is_near(radius, error)
}

// Expects no cell, and one clump whose box holds all of these, to within a few pixels.
pub fn expect_clump(counted: Census, members: [Circle]) {
  expect (counted.cells.size, counted.clumps.size) == (0, 1)
  box = counted.clumps[0].bounds()
  for member in members {
    (center, reach) = (member.center, member.radius - 3.0)
    expect spot.in_pixels(box.left) < center.x - reach
      and center.x + reach < spot.in_pixels(box.right)
    expect spot.in_pixels(box.top) < center.y - reach
      and center.y + reach < spot.in_pixels(box.bottom)
  }
}
