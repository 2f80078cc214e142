// Draws slides with margins, stains and uneven light, and compares the count with what was drawn.
import ../criteria { Criteria }
import ../geometry { Circle, Point, direction }
import ./scenes { Doubts, Look, Scene }
import ../slides { Ink, filled }

// A regular polygon around a circle. With many sides, it's as good as round.
type Patch { inner: Circle, normals: List<Point> }

fn any_patch(edit scene: Scene, center: Point, radius: F64) -> Patch {
  sides = [3, 4, 4, 6, 40][scene.rng.below(5)]
  turn = if scene.rng.chance(0.5) { 0.0 } else { scene.rng.float() }
  Patch {
    inner: Circle { center, radius },
    normals: List.filled_by(sides, k => direction(turn + F64(k) / F64(sides))),
  }
}

// How far a point is inside, or at least how far it's outside if that's negative.
fn Patch.depth(self, point: Point) -> F64 {
  var farthest = 0.0
  for normal in @normals {
    farthest = max(farthest, point.moved(@inner.center, -1.0).dot(normal))
  }

  @inner.radius - farthest
}

// Goes smoothly from 0 to 1, as `depth` passes through a band of this width.
fn fade(depth: F64, width: F64) -> F64 {
  share = (0.5 + depth / width).clamp(0.0, 1.0)
  share * share * (3.0 - 2.0 * share)
}

// Lone cells that are at least 10 pixels from a white margin, strip or label.
pub fn with_white(seed: Int) -> Scene {
  var scene = Scene(seed, 230, 140.0 + F64(seed % 100))
  (middle, way) = (Point { x: 115.0, y: 115.0 }, direction(F64(scene.rng.below(4)) / 4.0))
  inner = Circle { center: middle, radius: scene.between(75.0, 111.0) }
  (patch, sense) = match scene.rng.below(3) {
    0 => (any_patch(edit scene, middle, inner.radius), 1.0)
    1 => (Patch { inner, normals: [way] }, 1.0)
    else => {
      (center, radius) = (middle.moved(way, inner.radius), scene.between(6.0, 40.0))
      (any_patch(edit scene, center, radius), -1.0)
    }
  }

  scene.scatter(:all_sizes, cell => sense * patch.depth(cell.center) >= cell.radius + 10.0)
  scene.slide.retouch(
    (point, gray) => 255.0 + (gray - 255.0) * fade(sense * patch.depth(point), 1.0)
  )
  scene
}

test "the lone cells beside any white are counted, and nothing else is listed" {
  set_time_limit(120s)
  expect with_white(each(0..100)).check() == Doubts {}
}

test "the lone cells under a lamp's bright spot, or a shade that fades in, are all counted" {
  set_time_limit(120s)
  var scene = Scene(each(0..80), 230)
  scene.scatter(:all_sizes, _ => true)
  (center, way) = (scene.any_point(60.0), scene.any_way())
  (dimming, spread) = (scene.between(0.1, 0.35), scene.between(45.0, 120.0))
  is_lamp = scene.rng.chance(0.5)
  scene.slide.retouch((point, gray) => {
    shade = if is_lamp {
      1.0 - (-(point.distance_to(center) / spread).powi(2) / 2.0).exp()
    } else {
      fade(point.moved(center, -1.0).dot(way), spread)
    }

    gray * (1.0 - dimming * shade)
  })

  expect scene.check() == Doubts {}
}

// Paints a stain over cells that are in places where `suits` likes their depth and their radius.
fn stained(take scene: Scene, radius: F64, softness: F64, suits: fn(F64, F64) -> Bool) -> Scene {
  (center, dimming) = (scene.any_point(0.4 * scene.side), scene.between(0.06, 0.22))
  patch = any_patch(edit scene, center, radius)
  scene.scatter(:all_sizes, cell => suits(patch.depth(cell.center), cell.radius))
  scene.slide.retouch((point, gray) => gray * (1.0 - dimming * fade(patch.depth(point), softness)))
  scene
}

test "a stain that's over twice the largest diameter is background, however sharp its edge" {
  set_time_limit(120s)
  seed = each(0..60)
  (max_diameter, side) = if seed % 10 == 0 { (100.0, 380) } else { (60.0, 250) }
  radius = (1.05 + F64(seed) / 150.0) * max_diameter
  softness = [0.01, 1.0, 6.0, 30.0][seed % 4]
  scene = stained(Scene(seed, side), radius, softness, (depth, size) => depth.abs() > size + 5.0)
  expect scene.check(Criteria { max_diameter }) == Doubts {}
}

test "a cell that lies across a stain's sharp edge is counted or set aside" {
  set_time_limit(120s)
  scene = stained(Scene(each(0..40), 250), 75.0, 1.0, (depth, size) => depth.abs() < size + 5.0)
  expect scene.check().strays == 0
}

test "a stain that's too small for background takes in no cell that it doesn't touch" {
  set_time_limit(120s)
  seed = each(0..40)
  scene =
    stained(Scene(seed, 230), 32.0 + 0.7 * F64(seed), 1.0, (depth, size) => depth < -size - 5.0)
  expect scene.check().set_aside == 0
}

test "a packed sheet of cells is one clump, even if it's smooth from side to side" {
  set_time_limit(120s)
  var scene = Scene(each(0..60), 230)
  (radius, way) = (scene.between(7.0, 20.0), scene.any_way())
  (pitch, shade) = (scene.between(1.25, 1.9) * radius, scene.between(0.15, 0.5))
  (stagger, ink) = (F64(scene.rng.below(2)) / 2.0, Ink.all[scene.rng.below(2)])
  middle = Point { x: 115.0, y: 115.0 }
  patch = any_patch(edit scene, middle, 70.0)
  for row in -20..=20 {
    for column in -20..=20 {
      center = middle
        .moved(way, pitch * (F64(column) + stagger * F64(row % 2)))
        .moved(way.quarter_turned(), pitch * F64(row) * (1.0 - stagger * stagger).sqrt())
      if patch.depth(center) < 0.0 or center.distance_to(middle) > 100.0 { continue }

      scene.slide.disc(center.x, center.y, radius, shade, ink)
      scene.heaped.push(Circle { center, radius })
    }
  }

  scene.scatter(:all_sizes, _ => true)
  expect scene.check() == Doubts {} and scene.count().clumps.size == 1
}

test "a giant that's under twice the largest diameter is set aside, even in a corner" {
  var scene = Scene(each(0..60), 140)
  giant = Circle { center: scene.any_point(5.0), radius: scene.between(32.0, 54.0) }
  scene.add_heaped(giant, Look { shade: 0.4 })
  expect scene.check() == Doubts {}
}
