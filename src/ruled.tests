// Draws slides with dark lines and scratches, and compares the count with what was drawn.
import ./geometry { Point, direction }
import ./scenes { Scene }
import ./slides { Ink }

// Cells on lines that are as wide as README.md allows.
pub fn with_wide_lines(seed: Int) -> Scene {
  var scene = Scene(seed, 200)
  (width, spacing) = (scene.between(4.5, 5.9), scene.between(60.0, 100.0))
  (crossing, ink, shade) = (scene.any_point(50.0), Ink.all[seed % 2], scene.between(0.3, 0.6))
  way = if scene.rng.chance(0.8) { direction(0.0) } else { scene.any_way() }
  for along in [way, way.quarter_turned()] {
    for k in -2..=2 {
      scene.line(crossing.moved(along.quarter_turned(), F64(k) * spacing), along, width, shade, ink)
    }
  }

  for _ in 0..12 {
    cell = scene.room_for(scene.between(1.5 * width, 15.0)) else continue
    scene.slide.ring(cell, 999.0, 0.6, ink)
    scene.lone.push(cell)
  }

  scene
}

test "on wide, dark lines, few lone cells are set aside, and no clump runs along the lines" {
  set_time_limit(120s)
  var drawn = 0, set_aside = 0
  for seed in 0..100 {
    scene = with_wide_lines(seed)
    drawn += scene.lone.size
    set_aside += scene.check().set_aside

    // A clump may be a crossing by itself, or cells that crowd one.
    for clump in scene.count().clumps {
      for piece in clump.spots.map(each => each.circle()) {
        expect piece.center.distance_to(clump.middle().circle().center) < 15.0
          or scene.lone.any(cell => cell.gap_to(piece.center) < 15.0)
      }
    }
  }

  expect 50 * set_aside <= drawn
}
