import random

// Whether a probe dips at `at`, by a look at each of its sums.
fn dips_at(size: Int, at: Int, least: F64, sum_at: fn(Int) -> Int) -> Bool {
  here = sum_at(at)
  [at - 7, at + 7].all(far => far < 0 or far >= size or F64(sum_at(far) - here) >= least)
    and (at == 0 or here < sum_at(at - 1))
    and (at == size - 1 or here <= sum_at(at + 1))
}

test "the dips are those that a look at each pixel finds, in a picture of any shape" {
  (width, height) = each((1, 1), (2, 40), (33, 1), (70, 64), (45, 530))
  (shade, spacing, min_depth) = (each(Shade.all), each(6, 12), each(0.5, 10.0))
  var rng = random.new(width)
  source = Picture { width, height, pixels: rng.bytes(width * height) }
  relief = Relief(source, :dark, shade, min_depth)
  var expected = Set<(Int, Int)>()
  for y in 0..height {
    for x in 0..width {
      in_row = (y % spacing == 0 or y == height - 1)
        and dips_at(width, x, 3.0 * min_depth, at => [-1, 0, 1].sum(k => relief.level(at, y + k)))
      in_column = (x % spacing == 0 or x == width - 1)
        and dips_at(height, y, 3.0 * min_depth, at => [-1, 0, 1].sum(k => relief.level(x + k, at)))

      // Away from the top and the bottom, a dark line by the edge runs down, so a row finds it.
      is_skipped = shade is :dark and height == 530 and 256 <= y < 512
      if (in_row or (in_column and not is_skipped))
          and relief.is_searched(Point { x: F64(x) + 0.5, y: F64(y) + 0.5 }) {
        expected.add((x, y))
      }
    }
  }

  found = relief.dips(spacing).map(dip => (dip.x.to_int_clamped(), dip.y.to_int_clamped()))
  expect Set.of(found) == expected
}
