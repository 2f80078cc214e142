// Draws cells as outlines, and checks which are counted, and at what size.
import random
import ../census
import ./counts { circle_at, expect_cell, totals }
import ../criteria { Criteria }
import ../detect { find }
import ../geometry { Circle, direction }
import ../slides { Slide, between, in_tone }

test "an outline of any size and thickness is one cell, as large as its outer edge" {
  var rng = random.new(each(0..100)), slide = Slide(90, 90)
  cell = circle_at(
    between(edit rng, 40.0, 50.0),
    between(edit rng, 40.0, 50.0),
    between(edit rng, 4.5, 29.5),
  )
  thickness = if rng.chance(0.5) { 2.0 } else { between(edit rng, 2.0, 0.6 * cell.radius) }
  inside = if rng.chance(0.5) { 0.0 } else { between(edit rng, 0.0, 0.4) }
  slide.ring(cell, thickness, between(edit rng, 0.15, 0.7), inside: inside)
  expect_cell(slide, cell.center.x, cell.center.y, cell.radius)
}

test "an outline has the same limits of size and contrast as any cell" {
  var slide = Slide(70, 70)
  slide.ring(circle_at(35.2, 34.7, 15.0), each(2.0, 5.0), shade: 30.0 / 220.0)
  (criteria, expected) = each(
    (Criteria { min_diameter: 29.0, max_diameter: 31.0, min_contrast: 30.0 }, (1, 0)),
    (Criteria { min_diameter: 31.0 }, (0, 0)),
    (Criteria { max_diameter: 29.0 }, (0, 1)),
    (Criteria { min_contrast: 34.0 }, (0, 0)),
  )

  counted = census.of(find(slide.photo(), criteria).spots)
  expect (counted.cells.size, counted.clumps.size) == expected
}

test "a rim of 1 pixel is a cell if it's strong enough" {
  var slide = Slide(60, 60)
  slide.ring(circle_at(30.0, 30.0, 15.0), 1.0)
  expect_cell(slide, 30.0, 30.0, 15.0, error: 0.6)
}

test "an outline may be bright, hold a nucleus, or be cut by the picture's edge" {
  cell = circle_at(each(30.0, 8.0, 2.0), 30.0, 14.0)
  var slide = Slide(60, 60)
  slide.ring(cell, 2.0)
  if each(false, true) { slide.disc(cell.center.x, 30.0, 5.0) }
  expect_cell(slide, cell.center.x, 30.0, 14.0)

  photo = slide.photo()
  negative = in_tone(photo, :bright)
  expect find(negative, Criteria { tone: :bright }) == find(photo, Criteria {})
}

test "outlines that are close but apart are counted separately" {
  radius = each(7.0, 11.0, 16.0)
  var slide = Slide(130, 130)
  middle = circle_at(65.0, 65.0, radius)
  slide.ring(middle, 2.0)
  for i in 0..6 {
    center = middle.center.moved(direction(F64(i) / 6.0), 2.0 * radius + 3.5)
    slide.ring(Circle { center, radius }, 2.0)
  }

  expect totals(slide) == (7, 0)
}

test "a broken rim is set aside, and a short arc is a scratch" {
  (drawn, clumps) = each((0.9, 1), (0.75, 1), (0.5, 1), (0.2, 0))
  var slide = Slide(80, 80)
  slide.ring(circle_at(40.0, 40.0, each(10.0, 25.0)), each(2.0, 3.0), drawn: drawn)
  expect totals(slide) == (0, clumps)
}
