// The vector code that blurs a picture. It works down a strip that's narrow enough for the cache,
// and keeps only the latest rows.
import ./picture { Picture, Side, Tone }

pub const lanes = 16

// How many rows are added at a time, and how many are kept.
pub const batch = 8
const kept_rows = 32

// A strip's width is at most this, margins included, so that several fit in a core's cache.
pub const max_stride = 832
pub type Stride = Int where lanes <= it <= max_stride

// The columns from `left` on, of a plane whose size is `width` by `height`. Beyond its edges, the
// plane repeats its outermost pixels.
pub type Strip {
  pub readonly left: Int,
  pub readonly stride: Stride,
  pub readonly width: Side,
  pub readonly height: Side,
  pub readonly values: List<F32>,
}
  claim @values.size == kept_rows * @stride

// It has at least the columns from `left` up to `right`, some of which have to be in the plane.
pub fn Strip.new(left: Int, right: Int, width: Side, height: Side) -> Strip {
  stride = (right - left).round_up(lanes)
  Strip { left, stride, width, height, values: List.filled(kept_rows * stride, F32(0)) }
}

pub type Start = Int where 0 <= it <= kept_rows * max_stride

// Where a row begins in `values`.
pub inline fn Strip.start(self, y: Int) -> Start { (y.clamp(0, @height - 1) % kept_rows) * @stride }

pub inline fn Strip.starts<n>(self, top: Int) -> [u16; n] {
  var starts = [u16(0); n]
  for at in 0..n { starts[at] = u16(@start(top + at)) }
  starts
}

pub inline fn Strip.row(self, y: Int) -> [F32] {
  // Any row is whole, even one that's beyond the plane's edge.
  claim never panics
  claim result.size == @stride

  @values[@start(y)..][..@stride]
}

// The strip's columns that are in the plane begin and end here.
pub fn Strip.inside(self) -> (Int, Int) { (max(@left, 0), min(@left + @stride, @width)) }

// Adds a row, whose columns inside the plane are set by `fill`. Rows beyond the plane are skipped.
pub inline fn Strip.add_row(edit self, y: Int, fill: fn(edit [F32])) {
  if y < 0 or y >= @height { return }

  (first, end) = @inside()
  start = @start(y) - @left
  fill(edit @values[start + first..start + end])
  @repeat_edges(y)
}

inline fn Strip.repeat_edges(edit self, y: Int) {
  (start, first, end) = (@start(y), -@left, @width - @left)
  edit row = @values[start..start + @stride]
  if first > 0 { row[..first].fill(row[first]) }
  if end < row.size { row[end..].fill(row[end - 1]) }
}

inline fn to_heights(grays: [u8], tone: Tone, edit heights: [F32]) {
  require grays.size == heights.size

  var x: Size = 0
  while x + lanes <= grays.size {
    for k in 0..lanes { heights[x + k] = F32(tone.height_of(grays[x + k])) }
    x += lanes
  }

  for rest in x..grays.size { heights[rest] = F32(tone.height_of(grays[rest])) }
}

// Adds a batch of the picture's rows, from `top` down.
pub simd fn Strip.add_grays(edit self, source: Picture, tone: Tone, top: Int) {
  (first, end) = @inside()
  for y in top..top + batch {
    // The rows are too far apart for the processor to see that the next batch is coming.
    coming = (y + batch).clamp(0, @height - 1) * @width
    for x in first..end + 63 by 64 { source.pixels.prefetch(coming + x) }
    @add_row(y, (edit heights) => to_heights(source.row(y)[first..end], tone, edit heights))
  }
}

// Returns the Gaussian's weights from its center outward. With their mirror image, they add up
// to 1.
pub fn gaussian<n>(sigma: F64) -> [F32; n] {
  require (3.5 * sigma).ceil() == F64(n - 1)

  curve = List.filled_by(n, i => (-F64(i * i) / (2.0 * sigma * sigma)).exp())
  total = 2.0 * curve.sum() - curve[0]
  var weights = [F32(0); n]
  for i in 0..n { weights[i] = F32(curve[i] / total) }
  weights
}

// Room for a batch that's been blurred down but not yet across.
pub type BlurBuffer { values: List<F32> }

pub fn BlurBuffer.new(stride: Stride) -> BlurBuffer {
  BlurBuffer { values: List.filled(batch * stride + 2 * lanes, F32(0)) }
}

// Adds a batch of rows from `top` down, by blurring those of `source`, which has the same columns.
// They're wrong within the blur's reach of the strip's sides. `span` is the number of rows that a
// batch depends on.
pub simd fn Strip.add_blurred<n, span>(
  edit self,
  source: Strip,
  weights: [F32; n],
  top: Int,
  edit buffer: BlurBuffer,
) {
  require span == batch + 2 * (n - 1), source.stride == @stride

  (reach, stride) = (n - 1, @stride)
  starts = source.starts<span>(top - reach)
  for block in 0..stride / lanes {
    var rows = [[F32(0); lanes]; span]
    for at in 0..span {
      run = source.values[Int(starts[at]) + block * lanes..][..lanes]
      for k in 0..lanes { rows[at][k] = run[k] }
    }

    for at in 0..batch {
      var sums = [F32(0); lanes]
      for k in 0..lanes { sums[k] = weights[0] * rows[at + reach][k] }
      for step in 1..n {
        for k in 0..lanes {
          sums[k] += weights[step] * (rows[at + reach - step][k] + rows[at + reach + step][k])
        }
      }

      edit run = buffer.values[at * stride + (block + 1) * lanes..][..lanes]
      for k in 0..lanes { run[k] = sums[k] }
    }
  }

  for y in max(top, 0)..min(top + batch, @height) {
    start = @start(y)
    padded = buffer.values[(y - top) * stride..][..stride + 2 * lanes]
    blur_across(padded, weights, edit @values[start..start + stride])
    @repeat_edges(y)
  }
}

inline fn blur_across<n>(padded: [F32], weights: [F32; n], edit row: [F32]) {
  require padded.size == row.size + 2 * lanes, n <= lanes

  var x: Size = 0
  while x + lanes <= row.size {
    var sums = [F32(0); lanes]
    for k in 0..lanes { sums[k] = weights[0] * padded[x + lanes + k] }
    for step in 1..n {
      for k in 0..lanes {
        sums[k] += weights[step] * (padded[x + lanes + k - step] + padded[x + lanes + k + step])
      }
    }

    for k in 0..lanes { row[x + k] = sums[k] }
    x += lanes
  }
}

// The highest that `source` less its blur is, at a pixel or its eight neighbors. This blurs just
// those pixels, whose column has to be two vectors from the strip's right side.
pub simd fn Strip.highest_over_blur<n>(self, weights: [F32; n], x: Int, y: Int) -> F32 {
  require n <= 14

  first = x - @left - n
  var highest = -F32.infinity()
  for middle in max(y - 1, 0)..min(y + 2, @height) {
    var down = [F32(0); 2 * lanes], sums = [F32(0); 4]
    center = @values[@start(middle) + first..][..2 * lanes]
    for k in 0..2 * lanes { down[k] = weights[0] * center[k] }
    for step in 1..n {
      before = @values[@start(middle - step) + first..][..2 * lanes]
      after = @values[@start(middle + step) + first..][..2 * lanes]
      for k in 0..2 * lanes { down[k] += weights[step] * (before[k] + after[k]) }
    }

    for k in 0..4 { sums[k] = weights[0] * down[n - 1 + k] }
    for step in 1..n {
      for k in 0..4 {
        sums[k] += weights[step] * (down[n - 1 + k - step] + down[n - 1 + k + step])
      }
    }

    for k in 0..3 {
      if 0 <= x - 1 + k < @width { highest = max(highest, center[n - 1 + k] - sums[k]) }
    }
  }

  highest
}
