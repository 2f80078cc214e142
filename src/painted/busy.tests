// Draws slides with a bit of everything, and compares the count with what was drawn.
import ../census
import ../criteria { Criteria }
import ../detect
import ../geometry { Circle }
import ./scenes { Scene, is_set_aside }
import ../slides { Ink }

// Cells and pairs of cells, on a slide with a printed grid and some scratches. Each pair is one
// circle in `heaped`, which goes around both of its cells.
fn busy_scene(seed: Int, ink: Ink) -> Scene {
  var scene = Scene { ..Scene(seed, 400), gap: 4.0 }
  for at in [100.0, 200.0, 300.0] {
    scene.slide.stroke((at, 0.0), (at, 400.0), 1.0, 0.25, ink)
    scene.slide.stroke((0.0, at), (400.0, at), 1.0, 0.25, ink)
  }

  for _ in 0..3 {
    from = scene.any_point()
    to = from.moved(scene.any_way(), 150.0)
    (half_width, shade) = (scene.between(0.5, 1.5), scene.between(0.2, 0.5))
    scene.slide.stroke((from.x, from.y), (to.x, to.y), half_width, shade, ink)
  }

  for _ in 0..120 {
    (center, radius) = (scene.any_point(15.0), scene.between(6.0, 13.0))
    is_pair = scene.rng.chance(0.2)
    room = Circle { center, radius: if is_pair { 2.0 * radius } else { radius } }
    if not scene.is_clear(room) { continue }

    shade = scene.between(0.3, 0.55)
    if is_pair {
      (way, offset) = (scene.any_way(), scene.between(0.4, 0.95) * radius)
      for member in [center.moved(way, offset), center.moved(way, -offset)] {
        scene.slide.disc(member.x, member.y, radius, shade, ink)
      }

      scene.heaped.push(room)
    } else {
      scene.slide.disc(center.x, center.y, radius, shade, ink)
      scene.lone.push(room)
    }
  }

  scene
}

test "on a busy slide, nothing is lost or made up, and few cells are doubted" {
  var drawn = 0, set_aside = 0
  for seed in 0..16 {
    scene = busy_scene(seed, Ink.all[seed % 2])
    counted = census.of(detect.find(scene.slide.photo(noise: 6.0), Criteria {}).spots)
    drawn += scene.lone.size
    set_aside += scene.check_count(counted, error: 1.5).set_aside
    for pair in scene.heaped { expect is_set_aside(counted, pair) }
  }

  expect 100 * set_aside <= drawn
}
