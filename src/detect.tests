import random
import ./census
import ./geometry { direction }
import ./painted/counts { circle_at, count, expect_cell, expect_clump, totals }
import ./slides { Ink, Slide, between }

test "a narrow scratch of any slope is rejected" {
  var slide = Slide(120, 120)
  way = direction(each(0.0, 0.03, 0.125, 0.19, 0.25))
  slide.stroke((20.0, 20.0), (20.0 + 80.0 * way.x, 20.0 + 80.0 * way.y), each(1.0, 2.0, 3.0, 3.7))
  expect totals(slide) == (0, 0)
}

// A hairline is finer than the first blur, so it has no peaks to reject.
test "a rejected scratch is reported" {
  var slide = Slide(120, 60)
  slide.stroke((20.0, 20.0), (100.0, 35.0), each(2.0, 3.5))
  expect not find(slide.photo(4.0), Criteria {}).scratches.is_empty()
}

test "a cell on a line is still one cell, wherever the line cuts it" {
  radius = each(6.0, 12.0)
  way = direction(each(0.0, 0.1))
  middle = Point { x: 45.0, y: 45.0 }.moved(way.quarter_turned(), each(0.0, 0.5, 0.9, 1.1) * radius)
  (from, to) = (middle.moved(way, -70.0), middle.moved(way, 70.0))
  (shade, ink) =
    each((0.4, Ink.opaque), (0.25, Ink.translucent), (0.6, Ink.opaque), (-0.15, Ink.translucent))
  var slide = Slide(90, 90)
  slide.disc(45.0, 45.0, radius)
  slide.stroke((from.x, from.y), (to.x, to.y), each(0.5, 1.25), shade, ink)
  expect_cell(slide, 45.0, 45.0, radius, error: 0.6)
}

fn with_grid_crossing(half_width: F64, ink: Ink) -> Slide {
  var slide = Slide(90, 90)
  slide.stroke((45.0, 0.0), (45.0, 90.0), half_width, ink: ink)
  slide.stroke((0.0, 45.0), (90.0, 45.0), half_width, ink: ink)
  slide
}

test "a crossing of lines is neither a cell nor a clump" {
  expect totals(with_grid_crossing(each(0.5, 1.0, 1.5, 2.0, 2.5), each(Ink.all))) == (0, 0)
}

test "a cell on a crossing is one cell" {
  ink = each(Ink.all)
  (x, y) = each((45.0, 45.0), (49.0, 42.0), (53.0, 53.0))
  var slide = with_grid_crossing(1.0, ink)
  slide.disc(x, y, 8.0, ink: ink)
  expect_cell(slide, x, y, 8.0, error: 0.6)
}

test "a clump on a crossing is still a clump" {
  ink = each(Ink.all)
  way = direction(each(0.0, 0.06, 0.125))
  second = Point { x: 45.0, y: 45.0 }.moved(way, each(7.0, 11.0, 16.0))
  var slide = with_grid_crossing(1.0, ink)
  slide.disc(45.0, 45.0, 9.0, ink: ink)
  slide.disc(second.x, second.y, 9.0, ink: ink)
  expect totals(slide) == (0, 1)
}

test "a pair is one clump with both cells in its box, wherever a line or a scratch crosses it" {
  var rng = random.new(each(0..300)), slide = Slide(90, 90)
  (middle, way, ink) = (Point { x: 45.0, y: 45.0 }, direction(rng.float()), Ink.all[rng.below(2)])
  radius = between(edit rng, 6.0, 14.0)
  offset = between(edit rng, 0.5, 0.95) * radius
  pair = [-offset, offset].map(each => Circle { center: middle.moved(way, each), radius })
  for at, shade in [0.6, between(edit rng, 0.35, 0.6)] {
    slide.disc(pair[at].center.x, pair[at].center.y, radius, shade, ink)
  }

  slide.strip(
    middle.moved(way, between(edit rng, -0.7, 0.7) * radius),
    if rng.chance(0.5) { way.quarter_turned() } else { direction(rng.float()) },
    reach: between(edit rng, 35.0, 70.0),
    width: between(edit rng, 1.0, 3.5),
    shade: between(edit rng, 0.15, 0.6),
    ink: ink,
  )
  expect_clump(count(slide), pair)
}

test "two cells that only share a line between them are both counted" {
  var slide = Slide(90, 60)
  slide.strip(Point { x: 45.0, y: 30.0 }, direction(0.25), 40.0, 2.0, 0.25)
  offset = each(12.0, 13.0, 15.0)
  slide.disc(45.0 - offset, 30.0, 10.0, 0.6)
  slide.disc(45.0 + offset, 30.0, 10.0, 0.45)
  expect totals(slide) == (2, 0)
}

test "asking for smaller cells doesn't turn the grid into clumps" {
  var slide = with_grid_crossing(1.0, :translucent)
  slide.disc(45.0, 20.0, 8.0)
  slide.disc(20.0, 20.0, 2.8)
  counted = census.of(find(slide.photo(4.0), Criteria { min_diameter: 4.0 }).spots)
  expect (counted.cells.size, counted.clumps.size) == (2, 0)
}

test "a tangle that fills the picture is only covered once" {
  var rng = random.new(1)
  blocks = rng.bytes(400)
  pixels = List.filled_by(200 * 200, i => blocks[i / 2000 * 20 + i % 200 / 10])
  expect find(Picture { width: 200, height: 200, pixels }, Criteria {}).spots.size < 200 * 200 / 20
}

test "an outline is still one cell on a line or a crossing, wherever they cut it" {
  var rng = random.new(each(0..150)), slide = Slide(100, 100)
  (cell, ink) = (circle_at(50.0, 50.0, between(edit rng, 9.0, 25.0)), Ink.all[rng.below(2)])
  slide.ring(
    cell,
    between(edit rng, 2.0, 4.0),
    0.5,
    ink,
    inside: if rng.chance(0.5) { 0.0 } else { 0.2 },
  )
  (way, shade) =
    (direction(if rng.chance(0.5) { 0.0 } else { rng.float() }), between(edit rng, 0.15, 0.5))
  for along in [way, way.quarter_turned()][..1 + rng.below(2)] {
    middle = cell.center.moved(along.quarter_turned(), between(edit rng, 0.0, cell.radius + 3.0))
    slide.strip(middle, along, 100.0, 2.0, shade, ink)
  }

  expect_cell(slide, 50.0, 50.0, cell.radius, error: 0.6)
}

test "an empty square of the grid is nothing, whatever its size" {
  side = each(16.0, 24.0, 40.0, 58.0)
  var slide = Slide(150, 150)
  (middle, way) = (Point { x: 75.0, y: 75.0 }, direction(each(0.0, 0.04)))
  (width, ink) = (each(1.0, 2.0), each(Ink.all))
  for along in [way, way.quarter_turned()] {
    for offset in [-side / 2.0, side / 2.0] {
      slide.strip(middle.moved(along.quarter_turned(), offset), along, 100.0, width, 0.4, ink)
    }
  }

  expect totals(slide) == (0, 0)
}

test "the search for rims ends on pure noise, with the widest options" {
  var rng = random.new(each(0..3))
  noise = Picture { width: 200, height: 200, pixels: rng.bytes(200 * 200) }
  widest = Criteria { min_diameter: 4.0, max_diameter: 2e9, min_contrast: 1.0, tolerance: 1.0 }
  expect find(noise, widest).spots.size < 200 * 200 / 20
}

test "the search ends with a huge smallest diameter, and a line along the picture's edge" {
  var slide = Slide(60, 60)
  slide.ring(circle_at(30.0, 30.0, 12.0), 2.0)
  slide.stroke((0.0, 1.5), (60.0, 1.5), 2.0)
  expect find(slide.photo(), Criteria { min_diameter: 2e9, max_diameter: 2e9 }).spots.is_empty()
}
