// Draws dark lines and their crossings, and checks that they don't change the count.
import random
import ../census
import ./counts { circle_at, count, expect_cell, expect_clump, totals }
import ../criteria { Criteria }
import ../detect { find }
import ../geometry { Circle, Point, direction }
import ./scenes { Look, Scene }
import ../slides { Ink, Slide, between }

test "a cell on a line is still one cell, wherever the line cuts it" {
  radius = each(6.0, 12.0)
  way = direction(each(0.0, 0.1))
  middle = Point { x: 45.0, y: 45.0 }.moved(way.quarter_turned(), each(0.0, 0.5, 0.9, 1.1) * radius)
  (from, to) = (middle.moved(way, -70.0), middle.moved(way, 70.0))
  (shade, ink) =
    each((0.4, Ink.opaque), (0.25, Ink.translucent), (0.6, Ink.opaque), (-0.15, Ink.translucent))
  var slide = Slide(90, 90)
  slide.disc(45.0, 45.0, radius)
  slide.stroke((from.x, from.y), (to.x, to.y), each(0.5, 1.25), shade, ink)
  expect_cell(slide, 45.0, 45.0, radius, error: 0.6)
}

test "an outline is still one cell on a line or a crossing, wherever they cut it" {
  var rng = random.new(each(0..150)), slide = Slide(100, 100)
  (cell, ink) = (circle_at(50.0, 50.0, between(edit rng, 9.0, 25.0)), Ink.all[rng.below(2)])
  slide.ring(
    cell,
    between(edit rng, 2.0, 4.0),
    0.5,
    ink,
    inside: if rng.chance(0.5) { 0.0 } else { 0.2 },
  )
  (way, shade) =
    (direction(if rng.chance(0.5) { 0.0 } else { rng.float() }), between(edit rng, 0.15, 0.5))
  for along in [way, way.quarter_turned()][..1 + rng.below(2)] {
    middle = cell.center.moved(along.quarter_turned(), between(edit rng, 0.0, cell.radius + 3.0))
    slide.strip(middle, along, 100.0, 2.0, shade, ink)
  }

  expect_cell(slide, 50.0, 50.0, cell.radius, error: 0.6)
}

test "two cells that only share a line between them are both counted" {
  var slide = Slide(90, 60)
  slide.strip(Point { x: 45.0, y: 30.0 }, direction(0.25), 40.0, 2.0, 0.25)
  offset = each(12.0, 13.0, 15.0)
  slide.disc(45.0 - offset, 30.0, 10.0, 0.6)
  slide.disc(45.0 + offset, 30.0, 10.0, 0.45)
  expect totals(slide) == (2, 0)
}

test "a pair is one clump with both cells in its box, wherever a line or a scratch crosses it" {
  var rng = random.new(each(0..300)), slide = Slide(90, 90)
  (middle, way, ink) = (Point { x: 45.0, y: 45.0 }, direction(rng.float()), Ink.all[rng.below(2)])
  radius = between(edit rng, 6.0, 14.0)
  offset = between(edit rng, 0.5, 0.95) * radius
  pair = [-offset, offset].map(each => Circle { center: middle.moved(way, each), radius })
  for at, shade in [0.6, between(edit rng, 0.35, 0.6)] {
    slide.disc(pair[at].center.x, pair[at].center.y, radius, shade, ink)
  }

  slide.strip(
    middle.moved(way, between(edit rng, -0.7, 0.7) * radius),
    if rng.chance(0.5) { way.quarter_turned() } else { direction(rng.float()) },
    reach: between(edit rng, 35.0, 70.0),
    width: between(edit rng, 1.0, 3.5),
    shade: between(edit rng, 0.15, 0.6),
    ink: ink,
  )
  expect_clump(count(slide), pair)
}

fn with_grid_crossing(half_width: F64, ink: Ink) -> Slide {
  var slide = Slide(90, 90)
  slide.stroke((45.0, 0.0), (45.0, 90.0), half_width, ink: ink)
  slide.stroke((0.0, 45.0), (90.0, 45.0), half_width, ink: ink)
  slide
}

test "a crossing of lines is neither a cell nor a clump" {
  expect totals(with_grid_crossing(each(0.5, 1.0, 1.5, 2.0, 2.5), each(Ink.all))) == (0, 0)
}

test "a cell on a crossing is one cell" {
  ink = each(Ink.all)
  (x, y) = each((45.0, 45.0), (49.0, 42.0), (53.0, 53.0))
  var slide = with_grid_crossing(1.0, ink)
  slide.disc(x, y, 8.0, ink: ink)
  expect_cell(slide, x, y, 8.0, error: 0.6)
}

test "a clump on a crossing is still a clump" {
  ink = each(Ink.all)
  way = direction(each(0.0, 0.06, 0.125))
  second = Point { x: 45.0, y: 45.0 }.moved(way, each(7.0, 11.0, 16.0))
  var slide = with_grid_crossing(1.0, ink)
  slide.disc(45.0, 45.0, 9.0, ink: ink)
  slide.disc(second.x, second.y, 9.0, ink: ink)
  expect totals(slide) == (0, 1)
}

test "asking for smaller cells doesn't turn the grid into clumps" {
  var slide = with_grid_crossing(1.0, :translucent)
  slide.disc(45.0, 20.0, 8.0)
  slide.disc(20.0, 20.0, 2.8)
  counted = census.of(find(slide.photo(4.0), Criteria { min_diameter: 4.0 }).spots)
  expect (counted.cells.size, counted.clumps.size) == (2, 0)
}

test "an empty square of the grid is nothing, whatever its size" {
  side = each(16.0, 24.0, 40.0, 58.0)
  var slide = Slide(150, 150)
  (middle, way) = (Point { x: 75.0, y: 75.0 }, direction(each(0.0, 0.04)))
  (width, ink) = (each(1.0, 2.0), each(Ink.all))
  for along in [way, way.quarter_turned()] {
    for offset in [-side / 2.0, side / 2.0] {
      slide.strip(middle.moved(along.quarter_turned(), offset), along, 100.0, width, 0.4, ink)
    }
  }

  expect totals(slide) == (0, 0)
}

// Cells on lines that are as wide as README.md allows.
pub fn with_wide_lines(seed: Int) -> Scene {
  var scene = Scene(seed, 200)
  (width, spacing) = (scene.between(4.5, 5.9), scene.between(60.0, 100.0))
  (crossing, ink, shade) = (scene.any_point(50.0), Ink.all[seed % 2], scene.between(0.3, 0.6))
  way = if scene.rng.chance(0.8) { direction(0.0) } else { scene.any_way() }
  for along in [way, way.quarter_turned()] {
    for k in -2..=2 {
      scene.line(crossing.moved(along.quarter_turned(), F64(k) * spacing), along, width, shade, ink)
    }
  }

  for _ in 0..12 {
    cell = scene.room_for(scene.between(1.5 * width, 15.0)) else continue
    scene.add_lone(cell, Look { shade: 0.6, ink })
  }

  scene
}

test "on wide, dark lines, few lone cells are set aside, and no clump runs along the lines" {
  set_time_limit(120s)
  var drawn = 0, set_aside = 0
  for seed in 0..100 {
    scene = with_wide_lines(seed)
    drawn += scene.lone.size
    set_aside += scene.check().set_aside

    // A clump may be a crossing by itself, or cells that crowd one.
    for clump in scene.count().clumps {
      for piece in clump.spots.map(each => each.circle()) {
        expect piece.center.distance_to(clump.middle().circle().center) < 15.0
          or scene.lone.any(cell => cell.gap_to(piece.center) < 15.0)
      }
    }
  }

  expect 50 * set_aside <= drawn
}
