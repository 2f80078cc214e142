// Draws scratches, and checks that they're rejected, and that a cell on one isn't.
import ./counts { totals }
import ../criteria { Criteria }
import ../detect { find }
import ../geometry { Circle, Point, direction }
import ./scenes { Look, Scene }
import ../slides { Ink, Slide }

test "a narrow scratch of any slope is rejected" {
  var slide = Slide(120, 120)
  way = direction(each(0.0, 0.03, 0.125, 0.19, 0.25))
  slide.stroke((20.0, 20.0), (20.0 + 80.0 * way.x, 20.0 + 80.0 * way.y), each(1.0, 2.0, 3.0, 3.7))
  expect totals(slide) == (0, 0)
}

// A hairline is finer than the first blur, so it has no peaks to reject.
test "a rejected scratch is reported" {
  var slide = Slide(120, 60)
  slide.stroke((20.0, 20.0), (100.0, 35.0), each(2.0, 3.5))
  expect not find(slide.photo(4.0), Criteria {}).scratches.is_empty()
}

// Two scratches, which mostly cross at a shallow angle and near an edge.
pub fn with_crossed_scratches(seed: Int) -> Scene {
  var scene = Scene(seed, 100)
  (crossing, turn, ink) = (scene.any_point(), scene.rng.float(), Ink.all[seed % 2])
  apart = scene.between(6.0, if scene.rng.chance(0.8) { 30.0 } else { 90.0 }) / 360.0
  (width, shade) = (scene.between(1.5, 5.0), scene.between(0.2, 0.7))
  for each in [turn, turn + apart] { scene.line(crossing, direction(each), width, shade, ink) }
  scene
}

test "no crossing of scratches is a cell, and few are clumps" {
  set_time_limit(120s)
  first = 150 * each(0..4)
  var doubted = 0
  for seed in first..first + 150 {
    doubted += Int(with_crossed_scratches(seed).check().strays > 0)
  }

  expect 8 * doubted <= 150
}

test "a small cell on a scratch near the edge is still counted or set aside" {
  set_time_limit(120s)
  var set_aside = 0
  for seed in 0..150 {
    var scene = Scene(seed, 80)
    cell = Circle {
      center: Point { x: 40.0, y: scene.between(9.0, 20.0) },
      radius: scene.between(5.0, 8.0),
    }

    through = cell.center.moved(scene.any_way(), scene.between(0.0, cell.radius))
    scene.line(
      through,
      direction(scene.between(-0.04, 0.04)),
      scene.between(1.0, 3.0),
      0.3,
      :opaque,
    )
    scene.add_lone(cell, Look { shade: 0.5 })
    set_aside += scene.check().set_aside
  }

  expect 20 * set_aside <= 150
}
