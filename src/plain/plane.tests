// A picture as floats, and the vector code that blurs and subtracts such pictures.
import random
import ../geometry { Point }
import ../picture { Picture, Side, Tone }

// The values are in reading order. Cells are always higher than their background.
pub data Plane { width: Side, height: Side, values: List<F32> } where values.size == width * height

// Four AVX2 vectors, so that four sums are in progress at once.
const lanes = 32

// How many rows a thread takes at a time.
const band_rows = 32

pub fn Plane.of(source: Picture, cells: Tone) -> Plane {
  values = source.pixels.map(gray => F32(if cells is :dark { 255 - gray } else { gray }))
  Plane { width: source.width, height: source.height, values }
}

pub fn Plane.row(self, y: Int) -> [F32] {
  claim result.size == @width

  @values[y * @width..y * @width + @width]
}

// Beyond its edges, a plane repeats its outermost pixels.
pub fn Plane.nearest_row(self, y: Int) -> [F32] {
  claim result.size == @width

  @row(y.clamp(0, @height - 1))
}

pub fn Plane.at(self, x: Int, y: Int) -> F32 { @nearest_row(y)[x.clamp(0, @width - 1)] }

pub fn Plane.has(self, point: Point) -> Bool {
  0.0 <= point.x < F64(@width) and 0.0 <= point.y < F64(@height)
}

// Interpolates between the four pixels around the point.
pub fn Plane.sample(self, point: Point) -> F64 {
  x = (point.x - 0.5).clamp(0.0, F64(@width - 1))
  y = (point.y - 0.5).clamp(0.0, F64(@height - 1))
  (left, top) = (x.to_int_clamped(0, @width - 1), y.to_int_clamped(0, @height - 1))
  right = min(left + 1, @width - 1)
  (upper, lower) = (top * @width, min(top + 1, @height - 1) * @width)
  blend(
    blend(F64(@values[upper + left]), F64(@values[upper + right]), x - F64(left)),
    blend(F64(@values[lower + left]), F64(@values[lower + right]), x - F64(left)),
    y - F64(top),
  )
}

// How much the plane rises in a pixel to the right, and in a pixel down.
pub fn Plane.slope_at(self, point: Point) -> Point {
  Point {
    x: @sample(Point { ..point, x: point.x + 0.5 }) - @sample(Point { ..point, x: point.x - 0.5 }),
    y: @sample(Point { ..point, y: point.y + 0.5 }) - @sample(Point { ..point, y: point.y - 0.5 }),
  }
}

fn blend(from: F64, to: F64, share: F64) -> F64 { from + (to - from) * share }

// Keeps every second pixel of every second row, starting with the first.
pub fn Plane.halved(self) -> Plane {
  width = @width.ceil_div(2)
  var values = List<F32>()
  for y in 0..@height by 2 {
    row = @row(y)
    for x in 0..width { values.push(row[2 * x]) }
  }

  Plane { width, height: @height.ceil_div(2), values }
}

// Returns the Gaussian's weights from its center outward. With their mirror image, they add up
// to 1.
fn gaussian_weights(sigma: F64) -> List<F32> {
  reach = (3.5 * sigma).ceil().to_int(1) else panic("a blur has a positive width")
  curve = List.filled_by(reach + 1, i => (-F64(i * i) / (2.0 * sigma * sigma)).exp())
  total = 2.0 * curve.sum() - curve[0]
  curve.map(height => F32(height / total))
}

// Blurs each row down and then across while it's still in the cache, so the plane is read just
// once.
pub fn Plane.blurred(self, sigma: F64) -> Plane {
  weights = gaussian_weights(sigma)
  reach = weights.size - 1
  var values = List.filled(@values.size, F32(0))
  values.parallel_chunks(band_rows * @width, (start, edit band) => {
    var padded = List.filled(@width + 2 * reach, F32(0))
    for at in 0..band.size / @width {
      y = start / @width + at
      weigh(edit padded[reach..reach + @width], weights, @values, step => {
        (y + step).clamp(0, @height - 1) * @width
      })

      (first, last) = (padded[reach], padded[reach + @width - 1])
      padded[..reach].fill(first)
      padded[reach + @width..].fill(last)
      weigh(edit band[at * @width..(at + 1) * @width], weights, padded, step => reach + step)
    }
  })

  Plane { width: @width, height: @height, values }
}

// Sets `out` to a weighted sum of runs of `source`. `start_of` says where the run begins that's a
// number of steps before or after the center.
simd fn weigh(edit out: [F32], weights: [F32], source: [F32], start_of: pure fn(Int) -> Int) {
  var x = 0
  while x + lanes <= out.size {
    var sums = [F32(0); lanes]
    center = source[start_of(0) + x..][..lanes]
    for k in 0..lanes { sums[k] = weights[0] * center[k] }
    for step in 1..weights.size {
      before = source[start_of(-step) + x..][..lanes]
      after = source[start_of(step) + x..][..lanes]
      for k in 0..lanes { sums[k] += weights[step] * (before[k] + after[k]) }
    }

    for k in 0..lanes { out[x + k] = sums[k] }
    x += lanes
  }

  for rest in x..out.size {
    var sum = weights[0] * source[start_of(0) + rest]
    for step in 1..weights.size {
      sum += weights[step] * (source[start_of(-step) + rest] + source[start_of(step) + rest])
    }

    out[rest] = sum
  }
}

pub fn Plane.subtract(edit self, other: Plane) {
  require other.width == @width, other.height == @height

  @values.parallel_chunks(band_rows * @width, (start, edit band) => {
    subtract_run(edit band, other.values[start..start + band.size])
  })
}

simd fn subtract_run(edit values: [F32], other: [F32]) {
  require other.size == values.size

  for i in 0..values.size { values[i] -= other[i] }
}

fn speckled(width: Side, height: Side, seed: Int) -> Plane {
  var rng = random.new(seed)
  Plane.of(Picture { width, height, pixels: rng.bytes(width * height) }, :bright)
}

test "subtracting works on every pixel" {
  before = speckled(37, 70, 1)
  other = speckled(37, 70, 2)
  var after = copy before
  after.subtract(other)
  expect after.values == List.filled_by(37 * 70, i => before.values[i] - other.values[i])
}

test "halving keeps the even rows and columns, and dark cells become high values" {
  source = Picture { width: 3, height: 3, pixels: [0, 1, 2, 3, 4, 5, 6, 7, 8] }
  expect Plane.of(source, :bright).halved().values == [0.0, 2.0, 6.0, 8.0]
  expect Plane.of(source, :dark).halved().values == [255.0, 253.0, 249.0, 247.0]
}
