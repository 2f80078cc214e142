import random
import ./geometry
import ./picture { Picture }
import ./slides { Slide }

fn peaks_of(source: Picture) -> List<Circle> {
  find(Plane.of(source, :dark).blurred(base_blur), 30.0, 20.0)
}

test "a disc of any size has a peak at its center, of about its radius" {
  radius = 2.5 * 1.1.powi(each(0..24))
  var slide = Slide(110, 100)
  slide.disc(53.3, 48.6, radius)
  expect peaks_of(slide.photo()).any(peak => {
    peak.center.distance_to(Point { x: 53.3, y: 48.6 }) < 0.4 * radius
      and 0.8 < peak.radius / radius < 1.3
  })
}

// A pair stands out about equally at several sizes, and these span the seam between two octaves.
test "no pair of cells is without a peak" {
  var rng = random.new(each(0..20))
  for _ in 0..150 {
    middle = Point { x: 20.0 + 4.0 * rng.float(), y: 20.0 + 4.0 * rng.float() }
    (way, radius) = (geometry.direction(rng.float()), 6.0 + 1.5 * rng.float())
    offset = (0.65 + 0.25 * rng.float()) * radius
    var slide = Slide(44, 44)
    for center in [middle.moved(way, offset), middle.moved(way, -offset)] {
      slide.disc(center.x, center.y, radius, 0.45 + 0.1 * rng.float())
    }

    expect peaks_of(slide.photo()).any(peak => {
      peak.center.distance_to(middle) < offset + radius and peak.radius > radius / 2.0
    })
  }
}

test "an empty slide has no peaks" {
  expect peaks_of(Slide(each(1, 2, 70), each(1, 50)).photo(noise: 2.0)).is_empty()
}

test "the vector search finds the same peaks as a look at every pixel" {
  width = each(1, 32, 33, 34, 100)
  var rng = random.new(width)
  planes = List.filled_by(3, _ => {
    Plane { width, height: 9, values: List.filled_by(width * 9, _ => F32(rng.float())) }
  })

  for y in 0..9 {
    plain = List.filled_by(width, x => x).filter(x => {
      value = planes[1].at(x, y)
      value >= 0.95 and planes.all(level => is_highest(value, level, x, y))
    })

    expect peaks_in_row(planes[0], planes[1], planes[2], y, 0.95) == plain
  }
}
