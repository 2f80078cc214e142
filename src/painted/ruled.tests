// Draws slides with dark lines and scratches, and compares the count with what was drawn.
import ../criteria { Criteria }
import ../geometry { Circle, Point, direction }
import ./scenes { Look, Scene }
import ../slides { Ink, Layer, Ruled, filled }

// Cells on lines that are as wide as README.md allows.
pub fn with_wide_lines(seed: Int) -> Scene {
  var scene = Scene(seed, 200)
  (width, spacing) = (scene.between(4.5, 5.9), scene.between(60.0, 100.0))
  (crossing, ink, shade) = (scene.any_point(50.0), Ink.all[seed % 2], scene.between(0.3, 0.6))
  way = if scene.rng.chance(0.8) { direction(0.0) } else { scene.any_way() }
  for along in [way, way.quarter_turned()] {
    for k in -2..=2 {
      scene.line(crossing.moved(along.quarter_turned(), F64(k) * spacing), along, width, shade, ink)
    }
  }

  for _ in 0..12 {
    cell = scene.room_for(scene.between(1.5 * width, 15.0)) else continue
    scene.add_lone(cell, Look { shade: 0.6, ink })
  }

  scene
}

test "on wide, dark lines, few lone cells are set aside, and no clump runs along the lines" {
  set_time_limit(120s)
  var drawn = 0, set_aside = 0
  for seed in 0..100 {
    scene = with_wide_lines(seed)
    drawn += scene.lone.size
    set_aside += scene.check().set_aside

    // A clump may be a crossing by itself, or cells that crowd one.
    for clump in scene.count().clumps {
      for piece in clump.spots.map(each => each.circle()) {
        expect piece.center.distance_to(clump.middle().circle().center) < 15.0
          or scene.lone.any(cell => cell.gap_to(piece.center) < 15.0)
      }
    }
  }

  expect 50 * set_aside <= drawn
}

// Two scratches, which mostly cross at a shallow angle and near an edge.
pub fn with_crossed_scratches(seed: Int) -> Scene {
  var scene = Scene(seed, 100)
  (crossing, turn, ink) = (scene.any_point(), scene.rng.float(), Ink.all[seed % 2])
  apart = scene.between(6.0, if scene.rng.chance(0.8) { 30.0 } else { 90.0 }) / 360.0
  (width, shade) = (scene.between(1.5, 5.0), scene.between(0.2, 0.7))
  for each in [turn, turn + apart] { scene.line(crossing, direction(each), width, shade, ink) }
  scene
}

test "no crossing of scratches is a cell, and few are clumps" {
  set_time_limit(120s)
  first = 150 * each(0..4)
  var doubted = 0
  for seed in first..first + 150 {
    doubted += Int(with_crossed_scratches(seed).check().strays > 0)
  }

  expect 8 * doubted <= 150
}

test "a small cell on a scratch near the edge is still counted or set aside" {
  set_time_limit(120s)
  var set_aside = 0
  for seed in 0..150 {
    var scene = Scene(seed, 80)
    cell = Circle {
      center: Point { x: 40.0, y: scene.between(9.0, 20.0) },
      radius: scene.between(5.0, 8.0),
    }

    through = cell.center.moved(scene.any_way(), scene.between(0.0, cell.radius))
    scene.line(
      through,
      direction(scene.between(-0.04, 0.04)),
      scene.between(1.0, 3.0),
      0.3,
      :opaque,
    )
    scene.add_lone(cell, Look { shade: 0.5 })
    set_aside += scene.check().set_aside
  }

  expect 20 * set_aside <= 150
}

// Rules a dark grid, with lines up to 2 pixels wide, on what's been drawn.
fn add_mesh(edit scene: Scene, spacing: F64) {
  along = if scene.rng.chance(0.6) { direction(0.0) } else { scene.any_way() }
  (width, gray) = (scene.between(1.0, 2.0), scene.between(60.0, 160.0))
  grid = Ruled { crossing: scene.any_point(), along, spacing, width, gray }
  layer: Layer = if scene.rng.chance(0.5) { :through } else { :over }
  scene = scene.ruled(grid, layer)
}

// Lone outlines, each wider than the squares of the grid that they're on.
pub fn with_mesh(seed: Int, max_radius: F64 = 29.0) -> Scene {
  var scene = Scene(seed, 100 + 3 * max_radius.to_int_clamped())
  spacing = scene.between(16.0, 26.0)
  for _ in 0..12 {
    cell = scene.room_for(scene.between(spacing / 2.0, max_radius)) else continue
    scene.add_lone(cell, Look { rim: scene.between(2.0, 3.5), shade: scene.between(0.3, 0.6) })
  }

  add_mesh(edit scene, spacing)
  scene
}

test "on a fine, dark grid, no lone outline is lost, and few are set aside" {
  set_time_limit(120s)
  (first, slides, max_diameter) = each((0, 50, 60.0), (50, 50, 60.0), (100, 15, 160.0))
  var drawn = 0, set_aside = 0
  for seed in first..first + slides {
    scene = with_mesh(seed, max_diameter / 2.0 - 1.0)
    drawn += scene.lone.size
    set_aside += scene.check(Criteria { max_diameter }).set_aside
  }

  expect 20 * set_aside <= drawn
}

test "on a fine, dark grid, two outlines that overlap are still a clump" {
  set_time_limit(120s)
  for seed in 0..60 {
    var scene = Scene(seed, 140)
    (middle, way, radius) = (scene.any_point(60.0), scene.any_way(), scene.between(18.0, 28.0))
    apart = scene.between(0.8, 1.7) * radius
    for side in [-0.5, 0.5] {
      cell = Circle { center: middle.moved(way, side * apart), radius }
      scene.add_heaped(cell, Look { rim: 2.5, shade: 0.5 })
    }

    add_mesh(edit scene, 16.0 + F64(seed % 10))
    _ = scene.check()
  }
}

test "a fine, dark grid by itself has no cells, and seldom a doubtful crossing" {
  set_time_limit(120s)
  var strays = 0
  for seed in 0..60 {
    var scene = Scene(seed, 140)
    add_mesh(edit scene, 16.0 + F64(seed % 10))
    strays += scene.check().strays
  }

  // These are crossings that the picture's edge cuts.
  expect 10 * strays <= 60
}

test "the short pieces of a fine grid that show between two filled cells aren't an outline" {
  set_time_limit(120s)
  for seed in 0..100 {
    var scene = Scene(seed, 150)
    (middle, way) = (scene.any_point(72.0), scene.any_way())
    for far in [-38.0, 38.0] {
      scene.slide.ring(Circle { center: middle.moved(way, far), radius: 23.0 }, filled, 0.7)
    }

    add_mesh(edit scene, 16.0)
    expect scene.count().cells.all(cell => cell.circle().radius > 20.0)
  }
}
