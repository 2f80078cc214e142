// Draws counting chambers with pale grids, or with a line of either shade along the edge, and
// compares the count with what was drawn.
import ../geometry { Circle, Point, direction }
import ./scenes { Look, Scene, expect_once, is_on }
import ../slides { Layer, Ruled, Slide }

const side = 160

// A bare slide of any gray.
pub fn empty_chamber(seed: Int) -> Scene {
  var scene = Scene(seed, side)
  lamp = scene.between(110.0, 220.0)
  Scene { ..scene, slide: Slide(side, side, lamp), gap: 5.0 }
}

// Pale lines that are under 6 pixels wide and at least 30 apart.
pub fn any_pale_grid(edit scene: Scene) -> Ruled {
  Ruled {
    crossing: Point { x: scene.between(0.0, 100.0), y: scene.between(0.0, 100.0) },
    along: if scene.rng.chance(0.7) { direction(0.0) } else { scene.any_way() },
    spacing: scene.between(30.0, 100.0),
    width: scene.between(1.0, 5.95),
    gray: scene.between(scene.slide.lamp + 10.0, 255.0),
  }
}

// Checks the scene with this grid on it, and that no bare slide is listed. Returns how many lone
// cells were set aside.
fn check_with_grid(scene: Scene, grid: Ruled, layer: Layer, error: F64) -> Int {
  (counted, cells) = (scene.ruled(grid, layer).count(), scene.cells())
  for piece in counted.clumps.flat_map(clump => clump.spots) {
    expect cells.any(drawn => drawn.gap_to(piece.circle().center) < grid.width)
  }

  scene.check_count(counted, error).set_aside
}

test "an empty chamber with pale lines has nothing in it" {
  var scene = empty_chamber(each(0..150))
  grid = any_pale_grid(edit scene)
  counted = scene.ruled(grid, :under).count()
  expect counted.cells.is_empty() and counted.clumps.is_empty()
}

test "a lone cell on a pale grid is counted at its true size, as often as on a dark one" {
  set_time_limit(120s)
  layer = each(Layer.under, Layer.through)
  var drawn = 0, set_aside = 0, set_aside_if_dark = 0
  for seed in 0..80 {
    var scene = empty_chamber(seed)
    var grid = any_pale_grid(edit scene)
    scene.scatter(:small(5.0), _ => true)
    drawn += scene.lone.size
    set_aside += check_with_grid(scene, grid, layer, error: if layer is :under { 0.6 } else { 1.2 })
    grid.gray = 0.75 * scene.slide.lamp
    set_aside_if_dark += scene.lone.size - scene.ruled(grid, layer).count().cells.size
  }

  expect set_aside <= set_aside_if_dark and 100 * set_aside <= drawn
}

// README.md asks for lines that are under a third of a cell's width.
test "a cell with a pale line drawn over it is counted once or set aside" {
  var scene = empty_chamber(each(0..150))
  grid = any_pale_grid(edit scene)
  scene.scatter(:small(max(5.0, 1.5 * grid.width)), _ => true)
  _ = check_with_grid(scene, grid, :over, error: 2.0)
}

test "cells that fill a square of a pale grid are one clump, which takes in no other cell" {
  var scene = empty_chamber(each(0..80))
  var grid = any_pale_grid(edit scene)
  (spacing, radius) = (scene.between(45.0, 90.0), scene.between(5.0, 11.0))
  inset = radius + scene.between(0.0, 7.0)
  corner = Point { x: 80.0, y: 80.0 }
    .moved(grid.along, -spacing / 2.0)
    .moved(grid.along.quarter_turned(), -spacing / 2.0)
  grid = Ruled { ..grid, crossing: corner, spacing }

  gaps = ((spacing - 2.0 * inset) / (scene.between(1.4, 1.9) * radius)).ceil().to_int_clamped(1, 99)
  (pitch, contrast) = ((spacing - 2.0 * inset) / F64(gaps), scene.between(30.0, 100.0))
  for at in 0..(gaps + 1) * (gaps + 1) {
    center = corner
      .moved(grid.along, inset + pitch * F64(at % (gaps + 1)))
      .moved(grid.along.quarter_turned(), inset + pitch * F64(at / (gaps + 1)))
    scene.add_heaped(Circle { center, radius }, Look { shade: scene.shade_for(contrast) })
  }

  scene.scatter(:small(5.0), _ => true)
  expect check_with_grid(scene, grid, :under, error: 0.6) == 0
    and scene.ruled(grid, :under).count().clumps.size == 1
}

test "a faint cell with a dark nucleus or a dark neighbor is found on a pale grid" {
  var scene = empty_chamber(each(0..80))
  grid = any_pale_grid(edit scene)
  for _ in 0..8 {
    radius = scene.between(8.0, 14.0)
    center = (scene.room_for(2.0 * radius) else continue).center
    if scene.rng.chance(0.5) {
      faint = scene.between(28.0, 45.0)
      scene.add_lone(Circle { center, radius }, Look { shade: scene.shade_for(faint) })
      nucleus = Circle { center, radius: scene.between(1.0, radius - 5.0) }
      scene.paint(nucleus, Look { shade: scene.shade_for(105.0) })
    } else {
      (way, offset) = (direction(scene.rng.float()), scene.between(0.55, 0.95) * radius)
      for (sense, contrast) in [(1.0, scene.between(28.0, 45.0)), (-1.0, 105.0)] {
        cell = Circle { center: center.moved(way, sense * offset), radius }
        scene.add_heaped(cell, Look { shade: scene.shade_for(contrast) })
      }
    }
  }

  _ = check_with_grid(scene, grid, :under, error: 1.5)
}

// The slide between rows of cells, or between the last row and the edge, is thin, straight and
// pale.
test "the gaps in a regular crowd aren't taken for a pale grid" {
  var scene = empty_chamber(each(0..60))
  var grid = any_pale_grid(edit scene)
  grid.gray = scene.slide.lamp
  (radius, contrast) = (scene.between(5.0, 20.0), scene.between(30.0, 100.0))
  is_sheet = scene.rng.chance(0.5)
  pitch = 2.0 * radius + if is_sheet { scene.between(-3.0, -1.0) } else { scene.between(3.5, 7.0) }
  first = radius + scene.between(0.0, 6.0)
  count = 1 + ((F64(side) - radius - first) / pitch).to_int_clamped()
  for at in 0..count * count {
    center = Point { x: first + pitch * F64(at % count), y: first + pitch * F64(at / count) }
    (cell, look) = (Circle { center, radius }, Look { shade: scene.shade_for(contrast) })
    if is_sheet { scene.add_heaped(cell, look) } else { scene.add_lone(cell, look) }
  }

  expect check_with_grid(scene, grid, :under, error: 0.6) == 0
}

// Moves the grid so that a line of either shade runs along any of the edges, or one along each of
// two. It may be tilted a little, and be partly beyond the edge.
pub fn move_to_edge(edit scene: Scene, edit grid: Ruled) {
  if scene.rng.chance(0.5) { grid.gray = scene.slide.lamp - scene.between(25.0, 100.0) }
  [x, y] = [0, 1].map(_ => {
    inset = scene.between(-0.5, 0.5) * grid.width
      + if scene.rng.chance(0.3) { 0.0 } else { scene.between(0.0, 10.0) }
    if scene.rng.chance(0.5) { inset } else { F64(side) - inset }
  }) else panic("there are two")

  grid.crossing = Point { x, y }
  grid.along = direction(if scene.rng.chance(0.7) { 0.0 } else { scene.between(-0.005, 0.005) })

  // Dark lines of 4 pixels or more may be listed wherever they cross, so those only cross here.
  if grid.gray < scene.slide.lamp and grid.width >= 4.0 { grid.spacing = 400.0 }
}

test "neither a line nor the slide beyond it is listed, however near the edge it runs" {
  var scene = empty_chamber(each(0..300))
  var grid = any_pale_grid(edit scene)
  move_to_edge(edit scene, edit grid)
  counted = scene.ruled(grid, :under).count()
  expect counted.cells.is_empty() and counted.clumps.is_empty()
}

test "a line along the edge makes no difference to the cells that are clear of it" {
  var scene = empty_chamber(each(0..150))
  var grid = any_pale_grid(edit scene)
  move_to_edge(edit scene, edit grid)
  grid.spacing = 400.0
  scene.scatter(:small(5.0), _ => true)
  counted = scene.ruled(grid, :under).count()
  for drawn in scene.lone {
    offset = drawn.center.moved(grid.crossing, -1.0)
    distance = min(offset.dot(grid.along).abs(), offset.dot(grid.along.quarter_turned()).abs())
    is_clear = distance > drawn.radius + grid.width / 2.0 + 2.0
    expect_once(counted, drawn)
    if is_clear {
      expect counted.cells.any(cell => drawn.differs_by(cell.circle()) < 0.6)
    }
  }

  expect counted.cells.all(cell => scene.lone.any(drawn => is_on(cell, drawn)))
  expect counted.clumps.all(
    clump => clump.spots.any(piece => scene.lone.any(drawn => is_on(piece, drawn)))
  )
}
