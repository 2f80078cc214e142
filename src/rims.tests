import random
import ./picture { Picture }
import ./slides { Slide, smoothed }

fn rims_of(source: Picture, min_contrast: F64 = 20.0) -> List<Rim> {
  smooth = smoothed(source)
  var found = List<Rim>()
  for top in 0..source.height by tile {
    for left in 0..source.width by tile {
      found.append(
        Search { smooth, max_radius: 60.0, min_contrast }.in_tile(left, top, (_, _) => {})
      )
    }
  }

  found
}

fn Rim.true_circle(self) -> Circle { Circle { ..@circle, radius: @circle.radius - @bleed } }

test "a rim is found once, at its true size" {
  drawn = Circle { center: Point { x: 50.3, y: 49.6 }, radius: each(6.0, 15.0, 40.0) }
  var slide = Slide(100, 100)
  slide.ring(drawn, each(2.0, 3.5), inside: each(0.0, 0.3))
  [rim] = rims_of(slide.photo()) else panic("expected one rim")
  expect rim.true_circle().differs_by(drawn) < 0.3
  expect rim.is_closed and rim.curved.size == rim.crossings.size
}

test "a rim is found where the threads' tiles meet" {
  drawn = Circle { center: Point { x: F64(tile), y: F64(tile) }, radius: 12.0 }
  var slide = Slide(tile + 30, tile + 30)
  slide.ring(drawn, 2.0)
  found = rims_of(slide.photo())
  expect not found.is_empty() and found.all(rim => rim.true_circle().differs_by(drawn) < 0.3)
}

test "each of two rims that cross is found" {
  pair = [35.0, 55.0].map(x => Circle { center: Point { x, y: 40.0 }, radius: 15.0 })
  var slide = Slide(90, 80)
  for drawn in pair { slide.ring(drawn, 2.0) }
  found = rims_of(slide.photo(4.0))
  expect pair.all(drawn => found.any(rim => rim.true_circle().differs_by(drawn) < 0.5))
}

test "a break shows in a rim's crossings" {
  var slide = Slide(80, 80)
  slide.ring(Circle { center: Point { x: 40.0, y: 40.0 }, radius: 28.0 }, 2.0, drawn: 0.98)
  found = rims_of(slide.photo())
  expect not found.is_empty()
  expect found.all(rim => rim.crossings.any(crossing => crossing is :lost(_)))
}

test "a filled cell and a faint rim give none" {
  var slide = Slide(100, 60)
  slide.disc(25.0, 30.0, 15.0)
  slide.ring(Circle { center: Point { x: 70.0, y: 30.0 }, radius: 15.0 }, 3.0, shade: 0.07)
  expect rims_of(slide.photo(2.0)).is_empty()
}

test "the search ends on pure noise, in a picture of any shape" {
  (width, height) = each((1, 1), (1, 300), (300, 1), (5, 5), (120, 120))
  var rng = random.new(width)
  found = rims_of(Picture { width, height, pixels: rng.bytes(width * height) }, min_contrast: 1.0)
  expect found.all(rim => rim.circle.radius <= 60.0)
}
