// Draws heaps, rings and rows of cells, and checks that each is one clump.
import random
import ../census
import ./counts { count, expect_clump, totals }
import ../criteria { Criteria }
import ../detect { find }
import ../geometry { Circle, Point, direction }
import ./scenes { Scene }
import ../slides { Ink, Slide, between }
import ../spot

test "overlapping cells are one clump, and never a cell" {
  radius = each(6.0, 12.0)
  spacing = each(0.7, 1.0, 1.3, 1.6, 1.95) * radius
  ink = each(Ink.all)
  members = each(2, 3, 4)

  // This pile is as round as one small cell that's drawn in pixels, so no outline could tell.
  if radius == 6.0 and spacing < 5.0 and ink is :translucent and members == 4 { return }

  var slide = Slide(90, 90)
  for i in 0..members {
    from_middle = spacing / 2.0 / direction(0.5 / F64(members)).y
    center = Point { x: 45.0, y: 45.0 }.moved(direction(0.07 + F64(i) / F64(members)), from_middle)
    slide.disc(center.x, center.y, radius, ink: ink)
  }

  expect totals(slide) == (0, 1)
}

test "a heap of unlike cells is one clump" {
  seed = each(0..100)
  var rng = random.new(seed), slide = Slide(130, 130)
  size = 5.0 + 8.0 * rng.float()
  var heap: List<Circle> = [Circle { center: Point { x: 65.0, y: 65.0 }, radius: size }]
  for _ in 0..1 + rng.below(if seed % 3 == 0 { 9 } else { 2 }) {
    parent = heap[rng.below(heap.size)]
    radius = max(5.0, size * (0.75 + 0.5 * rng.float()))
    way = direction(rng.float())
    distance = (parent.radius + radius) * (0.45 + 0.5 * rng.float())
    heap.push(Circle { center: parent.center.moved(way, distance), radius })
  }

  for cell in heap {
    slide.disc(
      cell.center.x,
      cell.center.y,
      cell.radius,
      0.25 + 0.3 * rng.float(),
      Ink.all[seed % 2],
    )
  }

  expect totals(slide) == (0, 1)
}

test "a clump's box holds all of it, even if it's a ring" {
  members = each(5, 6, 8)
  spacing = each(12.0, 15.0)
  from_middle = spacing / 2.0 / direction(0.5 / F64(members)).y
  ink = each(Ink.all)
  var slide = Slide(90, 90)
  for i in 0..members {
    center = Point { x: 45.0, y: 45.0 }.moved(direction(F64(i) / F64(members)), from_middle)
    slide.disc(center.x, center.y, 9.0, ink: ink)
  }

  expect totals(slide) == (0, 1)
  box = count(slide).clumps[0].bounds()
  for span in [box.right - box.left, box.bottom - box.top] {
    expect spot.in_pixels(span).is_near(2.0 * from_middle + 18.0, 5.0)
  }
}

test "a ring of cells is a clump, even if it's nearly as round as a rim" {
  (members, radius) = each((8, 7.0), (12, 5.0), (14, 7.0))
  from_middle = each(1.25, 1.6) * radius / 2.0 / direction(0.5 / F64(members)).y
  var slide = Slide(100, 100)
  ring = List.filled_by(members, i => {
    Circle {
      center: Point { x: 50.0, y: 50.0 }.moved(direction(F64(i) / F64(members)), from_middle),
      radius,
    }
  })

  for cell in ring { slide.disc(cell.center.x, cell.center.y, radius) }
  expect_clump(count(slide), ring)
}

test "a straight row of cells is a clump, and not a scratch" {
  var slide = Slide(140, 60)
  spacing = each(10.0, 13.0, 15.5)
  for i in 0..6 { slide.disc(30.0 + spacing * F64(i), 30.0, 8.0) }
  expect totals(slide) == (0, 1)
}

test "a row of cells is one clump, however tight it is" {
  var rng = random.new(each(0..60)), slide = Slide(150, 150)
  (way, ink) = (direction(rng.float()), Ink.all[rng.below(2)])
  radius = between(edit rng, 4.6, 11.0)
  spacing = between(edit rng, 0.3, 1.3) * radius
  members = 4 + rng.below(6)
  row = List.filled_by(members, i => {
    place = (F64(i) - F64(members - 1) / 2.0) * spacing
    Circle { center: Point { x: 75.0, y: 75.0 }.moved(way, place), radius }
  })

  for cell in row { slide.disc(cell.center.x, cell.center.y, radius, 0.3, ink) }
  expect_clump(count(slide), row)
}

test "a strip is a clump if it's 8 pixels wide and as wide as a cell, however long it is" {
  (min_diameter, limit) = each((4.0, 8.0), (8.0, 8.0), (14.0, 14.0))
  width = limit + each(-2.0, -0.55, 0.55, 6.0)
  (middle, way) = (Point { x: 200.0, y: 50.0 }, direction(each(0.0, 0.025)))
  reach = each(30.0, 180.0)
  var slide = Slide(400, 100)
  slide.strip(middle, way, reach, width, 0.4)

  // Without noise, a long strip only has peaks at its ends.
  counted = census.of(find(slide.photo(each(0.0, 4.0)), Criteria { min_diameter }).spots)
  if width < limit {
    expect counted.cells.is_empty() and counted.clumps.is_empty()
  } else {
    ends =
      [-reach, reach].map(end => Circle { center: middle.moved(way, end), radius: width / 2.0 })
    expect_clump(counted, ends)
  }
}

test "the rims of outlines that overlap aren't scratches, but a scratch nearby is" {
  var scene = Scene(1, 120)
  for (x, y) in [(45.0, 35.0), (62.0, 38.0), (52.0, 50.0)] {
    scene.slide.ring(Circle { center: Point { x, y }, radius: 14.0 }, 3.0)
  }

  scene.slide.stroke((30.0, 85.0), (90.0, 80.0), 1.25)
  scratches = scene.findings().scratches
  expect not scratches.is_empty() and scratches.all(point => point.y > 75.0)
}

// Outlines of about one size, each of which overlaps one of the first two.
fn with_heap(seed: Int) -> Scene {
  var scene = Scene(seed, 200)
  (radius, rim, shade) =
    (scene.between(7.0, 20.0), scene.between(2.0, 4.0), scene.between(0.25, 0.7))
  scene.heaped = [Circle { center: scene.any_point(99.0), radius }]
  for _ in 0..=seed % 3 {
    other = scene.heaped[scene.rng.below(min(scene.heaped.size, 2))]
    own = radius * scene.between(0.75, 1.1)
    apart = (own + other.radius) * scene.between(0.4, 0.9)
    scene.heaped.push(Circle { center: other.center.moved(scene.any_way(), apart), radius: own })
  }

  for cell in scene.heaped { scene.slide.ring(cell, rim, shade, Ink.all[seed % 2]) }
  scene
}

test "nothing in a clump of outlines is a scratch" {
  set_time_limit(120s)
  expect with_heap(each(0..150)).findings().scratches.is_empty()
}
