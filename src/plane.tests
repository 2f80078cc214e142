import random

fn speckled(width: Side, height: Side, seed: Int) -> Plane {
  var rng = random.new(seed)
  Plane.of(Picture { width, height, pixels: rng.bytes(width * height) }, :bright)
}

// The textbook blur of one pixel, in two dimensions at once.
fn plain_blur_at(source: Plane, sigma: F64, x: Int, y: Int) -> F64 {
  var sum = 0.0, total = 0.0
  for down in -10..=10 {
    for across in -10..=10 {
      weight = (-F64(across * across + down * down) / (2.0 * sigma * sigma)).exp()
      sum += weight * F64(source.at(x + across, y + down))
      total += weight
    }
  }

  sum / total
}

test "the vector blur agrees with a plain one, at the edges too" {
  (width, height) = each((1, 1), (5, 70), (31, 3), (32, 4), (33, 33), (97, 2))
  sigma = each(0.8, 2.4)
  source = speckled(width, height, 7)
  blurred = source.blurred(sigma)
  for y in 0..height {
    for x in 0..width {
      expect F64(blurred.at(x, y)).is_near(plain_blur_at(source, sigma, x, y), 0.05)
    }
  }
}
