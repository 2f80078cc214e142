// Draws two cells that overlap, and checks that they're a clump, and that a nucleus isn't.
import random
import ./counts { circle_at, count, expect_clump, faint_and_strong, totals }
import ../geometry { Circle, direction }
import ./scenes { Doubts, Scene }
import ../slides { Ink, Slide, between, filled }

test "a faint cell that overlaps a strong one makes a clump" {
  var slide = Slide(110, 80)
  slide.disc(40.0, 40.0, 18.4, shade: 0.85)
  slide.disc(59.2, 40.0, 8.1, shade: 0.25)
  expect totals(slide) == (0, 1)
}

test "a pair is one clump, however much fainter one of its cells is" {
  var rng = random.new(each(0..150)), slide = Slide(130, 130)
  (faint, strong) = faint_and_strong(edit rng)
  first = circle_at(65.0, 65.0, between(edit rng, 6.0, 20.0))
  radius = between(edit rng, 6.0, 20.0)
  distance = between(edit rng, max(first.radius, radius), first.radius + radius - 1.0)
  second = Circle { center: first.center.moved(direction(rng.float()), distance), radius }
  slide.disc(65.0, 65.0, first.radius, strong)
  slide.disc(second.center.x, second.center.y, radius, faint, Ink.all[rng.below(2)])
  expect totals(slide) == (0, 1)
}

test "outlines that overlap each other or a filled cell are one clump" {
  var rng = random.new(each(0..150)), slide = Slide(110, 110)
  (way, ink) = (direction(rng.float()), Ink.all[rng.below(2)])
  first = circle_at(55.0, 55.0, between(edit rng, 7.0, 17.0))
  radius = between(edit rng, 7.0, 17.0)
  distance = (first.radius + radius) * between(edit rng, 0.5, 0.95)
  second = Circle { center: first.center.moved(way, distance), radius }
  slide.ring(first, between(edit rng, 2.0, 4.0), 0.5, ink)
  slide.ring(second, if rng.chance(0.5) { 2.0 } else { filled }, between(edit rng, 0.3, 0.6), ink)
  if rng.chance(0.5) {
    slide.strip(first.center.moved(way, first.radius), way.quarter_turned(), 100.0, 2.0, 0.25, ink)
  }

  expect_clump(count(slide), [first, second])
}

test "a small cell on the rim of a large one makes a clump" {
  var slide = Slide(90, 90)
  slide.disc(45.0, 45.0, 18.0)
  slide.disc(45.0 + each(18.0, 20.0, 22.0), 45.0, 5.0, ink: each(Ink.all))
  expect totals(slide) == (0, 1)
}

// Paints a cell, and returns it with a smaller circle that sticks out by a length in this range.
fn cell_and_spot(
  edit scene: Scene,
  rim: F64,
  radius: F64,
  least: F64,
  most: F64,
) -> (Circle, Circle) {
  cell = Circle {
    center: scene.any_point(43.0),
    radius: scene.between(max(10.0, 1.7 * radius), 29.0),
  }

  scene.slide.ring(cell, rim, 0.45)
  way = scene.any_way()
  (
    cell,
    Circle {
      center: cell.center.moved(way, cell.radius - radius + scene.between(least, most)),
      radius,
    },
  )
}

// The spot is darker than the cell or paler, by at least 25 levels of gray. If it sticks out, then
// either of the two may be an outline instead.
pub fn with_spot(seed: Int, least: F64, most: F64) -> Scene {
  var scene = Scene(seed, 90)
  kind = if least > 0.0 { seed % 5 } else { seed % 3 }
  radius = scene.between(if kind == 4 { 7.0 } else { 4.3 }, 13.0)
  (cell, spot) =
    cell_and_spot(edit scene, if kind == 3 { 2.5 } else { filled }, radius, least, most)
  match kind {
    0 => scene.slide.ring(spot, filled, scene.between(0.57, 0.9))
    1 => {
      paler = scene.between(146.0, 165.0)
      scene.slide.retouch(
        (point, gray) => gray + (paler - gray) * (0.5 - spot.gap_to(point)).clamp(0.0, 1.0)
      )
    }
    4 => scene.slide.ring(spot, 2.0, scene.between(0.35, 0.6), :translucent)
    else => scene.slide.ring(spot, filled, scene.between(0.21, 0.6), :translucent)
  }

  if least > 0.0 { scene.heaped = [cell, spot] } else { scene.lone = [cell] }
  scene
}

test "a round spot that crosses a cell's outline makes one clump with it" {
  set_time_limit(120s)
  scene = with_spot(each(0..250), 1.0, 4.0)
  expect scene.check() == Doubts {} and scene.count().clumps.size == 1
}

// A spot that's this far off center sometimes spoils the cell's outline.
test "a round spot that's over a pixel inside a cell's outline is nearly always part of it" {
  set_time_limit(120s)
  var set_aside = 0
  for seed in 0..150 { set_aside += with_spot(seed, -5.0, -1.1).check().set_aside }
  expect 20 * set_aside <= 150
}

test "a spot on a cell's outline is part of it, if it's too small or too faint for a cell" {
  var scene = Scene(each(0..100), 90)
  (radius, shade) = if scene.rng.chance(0.5) {
    (scene.between(1.5, 3.5), scene.between(0.2, 0.5))
  } else {
    (scene.between(4.5, 12.0), scene.between(0.04, 0.13))
  }

  (cell, spot) = cell_and_spot(edit scene, filled, radius, 0.0, 0.3)
  scene.slide.ring(spot, filled, shade, :translucent)
  scene.lone = [cell]
  expect scene.check() == Doubts {}
}
