import random
import ./geometry
import ./plain/peaks as plain_peaks
import ./plain/plane as plain_plane
import ./slides { Slide }

fn peaks_of(source: Picture) -> List<Circle> { find(source, :dark, 30.0, 20.0) }

test "a disc of any size has a peak at its center, of about its radius" {
  radius = 2.5 * 1.1.powi(each(0..24))
  var slide = Slide(110, 100)
  slide.disc(53.3, 48.6, radius)
  expect peaks_of(slide.photo()).any(peak => {
    peak.center.distance_to(Point { x: 53.3, y: 48.6 }) < 0.4 * radius
      and 0.8 < peak.radius / radius < 1.3
  })
}

// A pair stands out about equally at several sizes, and these span the seam between two octaves.
test "no pair of cells is without a peak" {
  var rng = random.new(each(0..20))
  for _ in 0..150 {
    middle = Point { x: 20.0 + 4.0 * rng.float(), y: 20.0 + 4.0 * rng.float() }
    (way, radius) = (geometry.direction(rng.float()), 6.0 + 1.5 * rng.float())
    offset = (0.65 + 0.25 * rng.float()) * radius
    var slide = Slide(44, 44)
    for center in [middle.moved(way, offset), middle.moved(way, -offset)] {
      slide.disc(center.x, center.y, radius, 0.45 + 0.1 * rng.float())
    }

    expect peaks_of(slide.photo()).any(peak => {
      peak.center.distance_to(middle) < offset + radius and peak.radius > radius / 2.0
    })
  }
}

test "an empty slide has no peaks" {
  expect peaks_of(Slide(each(1, 2, 70), each(1, 50)).photo(noise: 2.0)).is_empty()
}

// Noise has peaks everywhere, so a slip at any seam between tiles, bands or batches shows.
test "the peaks are the plain search's, in the same order" {
  set_time_limit(120s)
  (width, height) = each(
    (1, 1),
    (2, 9),
    (33, 1),
    (100, 75),
    (tile_width + 1, 45),
    (3100, 20),
    (21, 2 * band_height + 77),
  )
  var rng = random.new(width)
  (noise, block) = (rng.bytes(width * height), each(1, 3, 9))
  pixels =
    List.filled_by(width * height, at => noise[at / width / block * width + at % width / block])
  source = Picture { width, height, pixels }
  base = plain_plane.Plane.of(source, :dark).blurred(plain_peaks.base_blur)
  expect find(source, :dark, 1000.0, 1.0) == plain_peaks.find(base, 1000.0, 1.0)
}
