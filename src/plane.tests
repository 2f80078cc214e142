import random
import ./plain/plane as plain_plane

fn speckled(width: Side, height: Side, seed: Int) -> Picture {
  var rng = random.new(seed)
  Picture { width, height, pixels: rng.bytes(width * height) }
}

// The textbook blur of one pixel, in two dimensions at once.
fn plain_blur_at(source: plain_plane.Plane, sigma: F64, x: Int, y: Int) -> F64 {
  var sum = 0.0, total = 0.0
  for down in -10..=10 {
    for across in -10..=10 {
      weight = (-F64(across * across + down * down) / (2.0 * sigma * sigma)).exp()
      sum += weight * F64(source.at(x + across, y + down))
      total += weight
    }
  }

  sum / total
}

test "the plain plane's blur agrees with the textbook, at the edges too" {
  (width, height) = each((1, 1), (5, 70), (31, 3), (32, 4), (33, 33), (97, 2))
  sigma = each(0.8, 2.4)
  source = plain_plane.Plane.of(speckled(width, height, 7), :bright)
  blurred = source.blurred(sigma)
  for y in 0..height {
    for x in 0..width {
      expect F64(blurred.at(x, y)).is_near(plain_blur_at(source, sigma, x, y), 0.05)
    }
  }
}

test "a sample is the plain plane's, whatever area is held" (seed: u32) {
  var rng = random.new(seed)
  (width, height) = each((1, 1), (2, 5), (40, 45), (1700, 11))
  (source, tone) = (speckled(width, height, seed), Tone.all[rng.below(2)])
  (left, top) = (rng.below(width) / 8 - 1, rng.below(height) / 2 - 1)
  area = Area { left, top, right: width - rng.below(9), bottom: top + rng.below(2 * height) }
  smooth = Plane.smooth(source, tone).holding(Area { ..area, right: max(area.right, left) })
  sharp = smooth.sharp().holding(smooth.area)
  plain_sharp = plain_plane.Plane.of(source, tone)
  plain_smooth = plain_sharp.blurred(base_blur)
  var points = Points<304>.zeros()
  for k in 0..304 {
    // Half of the points are on the lines between pixels, or through their centers.
    steps = if rng.chance(0.5) { 2 } else { 997 }
    point = Point {
      x: F64(rng.below((width + 4) * steps)) / F64(steps) - 2.0,
      y: F64(rng.below((height + 4) * steps)) / F64(steps) - 2.0,
    }

    expect smooth.sample(point) == plain_smooth.sample(point)
    expect sharp.sample(point) == plain_sharp.sample(point)
    points.put(k, point)
  }

  expect smooth.sample_row(points)[..] == List.filled_by(304, k => smooth.sample(points.at(k)))
  for start in 0..256 by 48 {
    surface = smooth.surface(Points<48>.of(k => points.at(start + k)))
    for k in 0..48 {
      expect surface.heights[k] == plain_smooth.sample(points.at(start + k))
      expect surface.slopes.at(k) == plain_smooth.slope_at(points.at(start + k))
    }
  }
}
