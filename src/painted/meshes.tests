// Draws dark grids that are finer than the cells, and compares the count with what was drawn.
import ../criteria { Criteria }
import ../geometry { Circle, direction }
import ./scenes { Look, Scene }
import ../slides { Layer, Ruled, filled }

// Rules a dark grid, with lines up to 2 pixels wide, on what's been drawn.
fn add_mesh(edit scene: Scene, spacing: F64) {
  along = if scene.rng.chance(0.6) { direction(0.0) } else { scene.any_way() }
  (width, gray) = (scene.between(1.0, 2.0), scene.between(60.0, 160.0))
  grid = Ruled { crossing: scene.any_point(), along, spacing, width, gray }
  layer: Layer = if scene.rng.chance(0.5) { :through } else { :over }
  scene = scene.ruled(grid, layer)
}

// Lone outlines, each wider than the squares of the grid that they're on.
pub fn with_mesh(seed: Int, max_radius: F64 = 29.0) -> Scene {
  var scene = Scene(seed, 100 + 3 * max_radius.to_int_clamped())
  spacing = scene.between(16.0, 26.0)
  for _ in 0..12 {
    cell = scene.room_for(scene.between(spacing / 2.0, max_radius)) else continue
    scene.add_lone(cell, Look { rim: scene.between(2.0, 3.5), shade: scene.between(0.3, 0.6) })
  }

  add_mesh(edit scene, spacing)
  scene
}

test "on a fine, dark grid, no lone outline is lost, and few are set aside" {
  set_time_limit(120s)
  (first, slides, max_diameter) = each((0, 50, 60.0), (50, 50, 60.0), (100, 15, 160.0))
  var drawn = 0, set_aside = 0
  for seed in first..first + slides {
    scene = with_mesh(seed, max_diameter / 2.0 - 1.0)
    drawn += scene.lone.size
    set_aside += scene.check(Criteria { max_diameter }).set_aside
  }

  expect 20 * set_aside <= drawn
}

test "on a fine, dark grid, two outlines that overlap are still a clump" {
  set_time_limit(120s)
  for seed in 0..60 {
    var scene = Scene(seed, 140)
    (middle, way, radius) = (scene.any_point(60.0), scene.any_way(), scene.between(18.0, 28.0))
    apart = scene.between(0.8, 1.7) * radius
    for side in [-0.5, 0.5] {
      cell = Circle { center: middle.moved(way, side * apart), radius }
      scene.add_heaped(cell, Look { rim: 2.5, shade: 0.5 })
    }

    add_mesh(edit scene, 16.0 + F64(seed % 10))
    _ = scene.check()
  }
}

test "a fine, dark grid by itself has no cells, and seldom a doubtful crossing" {
  set_time_limit(120s)
  var strays = 0
  for seed in 0..60 {
    var scene = Scene(seed, 140)
    add_mesh(edit scene, 16.0 + F64(seed % 10))
    strays += scene.check().strays
  }

  // These are crossings that the picture's edge cuts.
  expect 10 * strays <= 60
}

test "the short pieces of a fine grid that show between two filled cells aren't an outline" {
  set_time_limit(120s)
  for seed in 0..100 {
    var scene = Scene(seed, 150)
    (middle, way) = (scene.any_point(72.0), scene.any_way())
    for far in [-38.0, 38.0] {
      scene.slide.ring(Circle { center: middle.moved(way, far), radius: 23.0 }, filled, 0.7)
    }

    add_mesh(edit scene, 16.0)
    expect scene.count().cells.all(cell => cell.circle().radius > 20.0)
  }
}
