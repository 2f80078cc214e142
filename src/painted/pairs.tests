// Draws cells that overlap, and compares what's found with what was drawn.
import ../geometry { Circle, Point }
import ./scenes { Doubts, Scene }
import ../slides { Ink, filled }

// Paints a cell, and returns it with a smaller circle that sticks out by a length in this range.
fn cell_and_spot(
  edit scene: Scene,
  rim: F64,
  radius: F64,
  least: F64,
  most: F64,
) -> (Circle, Circle) {
  cell = Circle {
    center: scene.any_point(43.0),
    radius: scene.between(max(10.0, 1.7 * radius), 29.0),
  }

  scene.slide.ring(cell, rim, 0.45)
  way = scene.any_way()
  (
    cell,
    Circle {
      center: cell.center.moved(way, cell.radius - radius + scene.between(least, most)),
      radius,
    },
  )
}

// The spot is darker than the cell or paler, by at least 25 levels of gray. If it sticks out, then
// either of the two may be an outline instead.
pub fn with_spot(seed: Int, least: F64, most: F64) -> Scene {
  var scene = Scene(seed, 90)
  kind = if least > 0.0 { seed % 5 } else { seed % 3 }
  radius = scene.between(if kind == 4 { 7.0 } else { 4.3 }, 13.0)
  (cell, spot) =
    cell_and_spot(edit scene, if kind == 3 { 2.5 } else { filled }, radius, least, most)
  match kind {
    0 => scene.slide.ring(spot, filled, scene.between(0.57, 0.9))
    1 => {
      paler = scene.between(146.0, 165.0)
      scene.slide.retouch(
        (point, gray) => gray + (paler - gray) * (0.5 - spot.gap_to(point)).clamp(0.0, 1.0)
      )
    }
    4 => scene.slide.ring(spot, 2.0, scene.between(0.35, 0.6), :translucent)
    else => scene.slide.ring(spot, filled, scene.between(0.21, 0.6), :translucent)
  }

  if least > 0.0 { scene.heaped = [cell, spot] } else { scene.lone = [cell] }
  scene
}

test "a round spot that crosses a cell's outline makes one clump with it" {
  set_time_limit(120s)
  scene = with_spot(each(0..250), 1.0, 4.0)
  expect scene.check() == Doubts {} and scene.count().clumps.size == 1
}

// One that's this far off center sometimes spoils the cell's outline.
test "one that's over a pixel inside is nearly always part of the cell" {
  set_time_limit(120s)
  var set_aside = 0
  for seed in 0..150 { set_aside += with_spot(seed, -5.0, -1.1).check().set_aside }
  expect 20 * set_aside <= 150
}

test "so is one on the outline that's too small or too faint for a cell" {
  var scene = Scene(each(0..100), 90)
  (radius, shade) = if scene.rng.chance(0.5) {
    (scene.between(1.5, 3.5), scene.between(0.2, 0.5))
  } else {
    (scene.between(4.5, 12.0), scene.between(0.04, 0.13))
  }

  (cell, spot) = cell_and_spot(edit scene, filled, radius, 0.0, 0.3)
  scene.slide.ring(spot, filled, shade, :translucent)
  scene.lone = [cell]
  expect scene.check() == Doubts {}
}

test "the rims of outlines that overlap aren't scratches, but a scratch nearby is" {
  var scene = Scene(1, 120)
  for (x, y) in [(45.0, 35.0), (62.0, 38.0), (52.0, 50.0)] {
    scene.slide.ring(Circle { center: Point { x, y }, radius: 14.0 }, 3.0)
  }

  scene.slide.stroke((30.0, 85.0), (90.0, 80.0), 1.25)
  scratches = scene.findings().scratches
  expect not scratches.is_empty() and scratches.all(point => point.y > 75.0)
}

// Outlines of about one size, each of which overlaps one of the first two.
fn with_heap(seed: Int) -> Scene {
  var scene = Scene(seed, 200)
  (radius, rim, shade) =
    (scene.between(7.0, 20.0), scene.between(2.0, 4.0), scene.between(0.25, 0.7))
  scene.heaped = [Circle { center: scene.any_point(99.0), radius }]
  for _ in 0..=seed % 3 {
    other = scene.heaped[scene.rng.below(min(scene.heaped.size, 2))]
    own = radius * scene.between(0.75, 1.1)
    apart = (own + other.radius) * scene.between(0.4, 0.9)
    scene.heaped.push(Circle { center: other.center.moved(scene.any_way(), apart), radius: own })
  }

  for cell in scene.heaped { scene.slide.ring(cell, rim, shade, Ink.all[seed % 2]) }
  scene
}

test "nothing in a clump of outlines is a scratch" {
  set_time_limit(120s)
  expect with_heap(each(0..150)).findings().scratches.is_empty()
}
