// A picture's heights, as it was taken or after the first blur, to be sampled between its pixels.
// Cells are always higher than their background.
//
// A whole plane wouldn't fit in the cache, so only one area of it is held. Any other point has the
// same height as ever, but it's worked out from the picture each time, which is slow.
import ./geometry { Area, Point }
import ./picture { Picture, Side, Tone }
import ./rows { Points, lanes }
import ./strip { BlurBuffer, Strip, batch }

// How blurred a smooth plane is, in pixels.
pub const base_blur = 1.0
pub const base_reach = 4
pub const base_weights = strip.gaussian<5>(base_blur)

// `held` has the F32s of `area` as bytes, since then two neighbors can be read as one word.
pub type Plane {
  source: read Picture,
  tone: Tone,
  is_smooth: Bool,
  pub readonly width: Side,
  pub readonly height: Side,
  pub readonly area: Area = Area { left: 0, top: 0, right: 0, bottom: 0 },
  held: List<u8> = [],
  layout: Layout = Layout.of(Area { left: 0, top: 0, right: 0, bottom: 0 }),
}
  // It's as large as its picture, and holds one value for each pixel of an area within that.
  claim @width == @source.width and @height == @source.height
  claim 0 <= @area.left <= @width and 0 <= @area.right <= @width
  claim 0 <= @area.top <= @height and 0 <= @area.bottom <= @height
  claim @held.size == 4 * (@area.right - @area.left) * (@area.bottom - @area.top)

  // The vector code steps from row to row by the same distance as the rest.
  claim @held.is_empty() or @layout.row_bytes == 4 * (@area.right - @area.left)

// Adding this to a whole number leaves it in the low bits of the float.
const whole_bits = 4_503_599_627_370_496.0

// What it takes to find a point in the area that's held.
type Layout { left: F64, width: F64, origin: F64, row_bytes: Size }

fn Layout.of(area: Area) -> Layout {
  (left, width) = (F64(area.left), F64(area.width()))
  row_bytes = if area.size() == 0 { 0 } else { 4 * area.width() }
  Layout { left, width, origin: whole_bits - (F64(area.top) * width + left), row_bytes }
}

// Which of the area's pixels a position is in. It's a number beyond the area's end, unless that
// pixel is held, with `more` to its right.
inline fn Layout.place(self, x: F64, y: F64, more: F64) -> u64 {
  half = (@width - more) / 2.0
  shifted = y.floor().mul_add(@width, x.floor() + @origin)
  (if (x - (@left + half)).abs() < half { shifted } else { 0.0 }).bits() -% whole_bits.bits()
}

// These hold nothing yet.
pub fn Plane.smooth(source: Picture, tone: Tone) -> Plane {
  Plane { source, tone, is_smooth: true, width: source.width, height: source.height }
}

pub fn Plane.sharp(self) -> Plane {
  Plane { source: @source, tone: @tone, is_smooth: false, width: @width, height: @height }
}

// The same plane, but holding as much of this area as is in the picture.
pub fn Plane.holding(self, wanted: Area) -> Plane {
  var plane = Plane {
    source: @source,
    tone: @tone,
    is_smooth: @is_smooth,
    width: @width,
    height: @height,
  }

  plane.hold(wanted)
  plane
}

pub fn Plane.hold(edit self, wanted: Area) {
  claim @area == wanted.within(@width, @height)

  @area = wanted.within(@width, @height)
  @layout = Layout.of(@area)
  @held.truncate(4 * @area.size())
  @held.grow_to(4 * @area.size(), 0)
  if @area.size() == 0 { return }

  step = strip.max_stride - 2 * base_reach
  for left in @area.left..@area.right by step { @fill(left, min(left + step, @area.right)) }
}

// Whether the area that's held has all that the picture has of this one.
pub fn Plane.holds(self, wanted: Area) -> Bool { @area.covers(wanted.within(@width, @height)) }

simd fn Plane.fill(edit self, left: Int, right: Int) {
  var sharp = Strip(left - base_reach, right + base_reach, @width, @height)
  if not @is_smooth {
    for top in @area.top..@area.bottom by batch {
      sharp.add_grays(@source, @tone, top)
      @keep(sharp, left, right, top)
    }

    return
  }

  var smooth = copy sharp, buffer = BlurBuffer(sharp.stride)
  sharp.add_grays(@source, @tone, @area.top - base_reach)
  for top in @area.top..@area.bottom by batch {
    sharp.add_grays(@source, @tone, top + base_reach)
    smooth.add_blurred<5, 16>(sharp, base_weights, top, edit buffer)
    @keep(smooth, left, right, top)
  }
}

inline fn Plane.keep(edit self, latest: Strip, left: Int, right: Int, top: Int) {
  for y in top..min(top + batch, @area.bottom) {
    values = latest.row(y)[base_reach..][..right - left]
    start = @place(left, y)
    store_floats(values, edit @held[start..start + 4 * values.size])
  }
}

inline fn store_floats(values: [F32], edit bytes: [u8]) {
  require bytes.size == 4 * values.size

  for x in 0..values.size { bytes.store_le32(4 * x, values[x].bits()) }
}

inline fn Plane.place(self, x: Int, y: Int) -> Int {
  4 * ((y - @area.top) * @area.width() + x - @area.left)
}

// The picture's own heights in an area that's inside it, in reading order.
pub simd fn Plane.pixels_in(self, wanted: Area) -> List<u8> {
  var pixels = List<u8>()
  pixels.reserve_exact(wanted.size())
  for y in wanted.top..wanted.bottom { pixels.extend(@source.row(y)[wanted.left..wanted.right]) }
  tone = @tone
  for edit pixel in pixels { pixel = tone.height_of(pixel) }
  pixels
}

// Part of a row, which has to be held.
pub type Run { bytes: [u8] }

pub inline fn Plane.run(self, y: Int, left: Int, right: Int) -> Run {
  require @area.left <= left <= right <= @area.right, @area.top <= y < @area.bottom

  // All of it is there, with one value for each column.
  claim never panics
  claim result.bytes.size == 4 * (right - left)

  Run { bytes: @held[@place(left, y)..][..4 * (right - left)] }
}

pub inline fn Run.first(self, count: Int) -> Run {
  claim result.bytes.size == 4 * count

  Run { bytes: @bytes[..4 * count] }
}

pub inline fn Run.at(self, x: Int) -> F32 { F32.from_bits(@bytes.load_le32(4 * x)) }

pub inline fn Plane.has(self, point: Point) -> Bool {
  0.0 <= point.x < F64(@width) and 0.0 <= point.y < F64(@height)
}

// The mask of the points that are in the picture.
pub inline fn Plane.has_each<n>(self, points: Points<n>) -> u64 {
  (width, height) = (F64(@width), F64(@height))
  rows.mask<n>(k => 0.0 <= points.xs[k])
    & rows.mask<n>(k => points.xs[k] < width)
    & rows.mask<n>(k => 0.0 <= points.ys[k])
    & rows.mask<n>(k => points.ys[k] < height)
}

// Whether the picture has all that's within `reach` of a point, with a pixel to spare.
pub inline fn Plane.has_around(self, point: Point, reach: F64) -> Bool {
  room = reach.abs() + 1.0
  room < point.x < F64(@width) - room and room < point.y < F64(@height) - room
}

// Interpolates between the four pixels around the point. Beyond its edges, a plane repeats its
// outermost pixels.
pub fn Plane.sample(self, point: Point) -> F64 {
  (x, y) = (point.x - 0.5, point.y - 0.5)
  is_held =
    F64(@area.left) <= x < F64(@area.right - 1) and F64(@area.top) <= y < F64(@area.bottom - 1)
  if not is_held { return @sample_anywhere(point) }

  (left, top) = (x.floor(), y.floor())
  at = @place(left.to_int_clamped(), top.to_int_clamped())
  interpolate(@held.load_le64(at), @held.load_le64(at + 4 * @area.width()), x - left, y - top)
}

// `upper` and `lower` each have two neighbors.
inline fn interpolate(upper: u64, lower: u64, across: F64, down: F64) -> F64 {
  blend(blend_pair(upper, across), blend_pair(lower, across), down)
}

inline fn blend_pair(pair: u64, share: F64) -> F64 {
  blend(F64(F32.from_bits(u32.wrap(pair))), F64(F32.from_bits(u32.wrap(pair >> 32))), share)
}

// The samples at a row's first `count` points. The rest of the row means nothing.
pub inline fn Plane.sample_row<n>(self, points: Points<n>, count: Int = 1 << 30) -> [F64; n] {
  var heights = [0.0; n]
  size = min(count.round_up(lanes), n)
  @sample_all(points.xs[..size], points.ys[..size], edit heights[..size])
  heights
}

const chunk = 64

// Vectors find each point's pixels, a plain loop fetches them, and vectors blend them.
pub simd fn Plane.sample_all(self, xs: [F64], ys: [F64], edit heights: [F64]) {
  require ys.size == xs.size, heights.size == xs.size, xs.size % lanes == 0

  layout = @layout
  lowers = @held[layout.row_bytes..]
  uppers = @held[..lowers.size]
  end = u64(max(lowers.size / 4 - 1, 0))
  var upper = [u64(0); chunk], lower = [u64(0); chunk]
  for start in 0..xs.size by chunk {
    groups = min(xs.size - start, chunk) / lanes
    for group in 0..groups {
      (x_run, y_run) = (xs[start + group * lanes..][..lanes], ys[start + group * lanes..][..lanes])
      var places = [u64(0); lanes]
      for k in 0..lanes {
        places[k] = layout.place(x_run[k] - 0.5, y_run[k] - 0.5, 1.0)
      }

      for k in 0..lanes { upper[group * lanes + k] = places[k] }
    }

    var missed: u64 = 0
    for group in 0..groups {
      for k in 0..lanes {
        at = group * lanes + k
        place = upper[at]
        if place < end {
          upper[at] = uppers.load_le64(4 * Int(place))
          lower[at] = lowers.load_le64(4 * Int(place))
        } else {
          missed |= u64(1) << at
        }
      }
    }

    for group in 0..groups {
      (x_run, y_run) = (xs[start + group * lanes..][..lanes], ys[start + group * lanes..][..lanes])
      var blended = [0.0; lanes]
      for k in 0..lanes {
        (at, x, y) = (group * lanes + k, x_run[k] - 0.5, y_run[k] - 0.5)
        blended[k] = interpolate(upper[at], lower[at], fraction(x), fraction(y))
      }

      edit run = heights[start + group * lanes..][..lanes]
      for k in 0..lanes { run[k] = blended[k] }
    }

    if missed != 0 {
      @sample_missed(xs[start..], ys[start..], missed, edit heights[start..])
    }
  }
}

fn Plane.sample_missed(self, xs: [F64], ys: [F64], missed: u64, edit heights: [F64]) {
  rows.each_place(missed, k => { heights[k] = @sample_anywhere(Point { x: xs[k], y: ys[k] }) })
}

fn Plane.sample_anywhere(self, point: Point) -> F64 {
  x = (point.x - 0.5).clamp(0.0, F64(@width - 1))
  y = (point.y - 0.5).clamp(0.0, F64(@height - 1))
  (left, top) = (x.to_int_clamped(0, @width - 1), y.to_int_clamped(0, @height - 1))
  (right, bottom) = (min(left + 1, @width - 1), min(top + 1, @height - 1))
  corners = if @area.covers(Area { left, top, right: right + 1, bottom: bottom + 1 }) {
    [@at(left, top), @at(right, top), @at(left, bottom), @at(right, bottom)]
  } else {
    @work_out(left, top)
  }

  upper = blend(F64(corners[0]), F64(corners[1]), x - F64(left))
  blend(upper, blend(F64(corners[2]), F64(corners[3]), x - F64(left)), y - F64(top))
}

inline fn Plane.at(self, x: Int, y: Int) -> F32 { F32.from_bits(@held.load_le32(@place(x, y))) }

inline fn blend(from: F64, to: F64, share: F64) -> F64 { from + (to - from) * share }

// The heights of a square of four pixels, from the picture itself. This adds in the same order as a
// strip's blur. A pixel that's beyond the edge is wrong, but a sample gives it no weight.
simd fn Plane.work_out(self, left: Int, top: Int) -> [F32; 4] {
  var patch = [[F32(0); 16]; 10]
  first = left - base_reach
  for at in 0..10 {
    grays = @source.row((top - base_reach + at).clamp(0, @height - 1))
    var run = [u8(0); 16]
    if 0 <= first and first + 16 <= grays.size {
      for k in 0..16 { run[k] = grays[first + k] }
    } else {
      for k in 0..10 { run[k] = grays[(first + k).clamp(0, @width - 1)] }
    }

    for k in 0..16 { patch[at][k] = F32(@tone.height_of(run[k])) }
  }

  if not @is_smooth { return [patch[4][4], patch[4][5], patch[5][4], patch[5][5]] }

  var corners = [F32(0); 4]
  for down in 0..2 {
    var sums = [F32(0); 16]
    for k in 0..16 { sums[k] = base_weights[0] * patch[4 + down][k] }
    for step in 1..5 {
      for k in 0..16 {
        sums[k] += base_weights[step] * (patch[4 + down - step][k] + patch[4 + down + step][k])
      }
    }

    for x in 0..2 {
      var sum = base_weights[0] * sums[4 + x]
      for step in 1..5 {
        sum += base_weights[step] * (sums[4 + x - step] + sums[4 + x + step])
      }

      corners[2 * down + x] = sum
    }
  }

  corners
}

// A whole number of pixels from a point within which every sample is in the picture and at least
// `level`, or else 0. It's at most `limit`, and may be less than it could be.
pub simd fn Plane.solid_radius(self, center: Point, limit: F64, level: F64) -> Int {
  reach = (limit + 2.0).to_int_clamped(2, 15)
  (x, y) = (center.x.to_int_clamped(0, @width), center.y.to_int_clamped(0, @height))
  square = Area { left: x - 16, top: y - reach, right: x + 16, bottom: y + reach + 1 }
  if not @area.covers(square) { return 0 }

  // This finds the square of the distance to the nearest pixel that's too low.
  enough = F32(level + 0.001)
  var nearest = [F32(reach * reach); 32], across = [F32(0); 32]
  for k in 0..32 { across[k] = F32(k) - F32(center.x - F64(square.left) - 0.5) }
  for row in square.top..square.bottom {
    run = @run(row, square.left, square.right).first(32)
    down = F32(F64(row) + 0.5 - center.y)
    for k in 0..32 {
      squared = across[k] * across[k] + down * down
      nearer = if squared < nearest[k] { squared } else { nearest[k] }
      nearest[k] = if run.at(k) < enough { nearer } else { nearest[k] }
    }
  }

  // A sample's four pixels are all within 1.42 of it.
  var least = ~u32(0)
  for k in 0..32 { least = min(least, nearest[k].bits()) }
  min(F64(F32.from_bits(least)).sqrt() - 1.42, limit).to_int_clamped(0, reach)
}

// The plane's heights at a row of points, and how much it rises there in a pixel to the right and
// in a pixel down.
pub data Surface<n> { heights: [F64; n], slopes: Points<n> }

pub inline fn Plane.surface<n>(self, points: Points<n>, count: Int = 1 << 30) -> Surface<n> {
  var surface = Surface { heights: [0.0; n], slopes: Points<n>.zeros() }
  size = min(count.round_up(lanes), n)
  @surface_all(
    points.xs[..size],
    points.ys[..size],
    edit surface.heights[..size],
    edit surface.slopes.xs[..size],
    edit surface.slopes.ys[..size],
  )

  surface
}

// A slope is the difference of two samples that are half a pixel to each side. With the height,
// that makes five samples, but they share a square of nine pixels, so those are fetched once.
simd fn Plane.surface_all(
  self,
  xs: [F64],
  ys: [F64],
  edit heights: [F64],
  edit acrosses: [F64],
  edit downs: [F64],
) {
  require xs.size <= 48, xs.size % lanes == 0, ys.size == xs.size
  require heights.size == xs.size, acrosses.size == xs.size, downs.size == xs.size

  (layout, groups) = (@layout, xs.size / lanes)
  bottoms = @held[min(2 * layout.row_bytes, @held.size)..]
  middles = @held[layout.row_bytes..][..bottoms.size]
  tops = @held[..bottoms.size]
  end = u64(max(bottoms.size / 4 - 2, 0))

  // Each of the three rows has a pair of pixels on the left, and one on the right.
  var lefts = [[u64(0); 48]; 3], rights = [[u64(0); 48]; 3], missed: u64 = 0
  for group in 0..groups {
    (x_run, y_run) = (xs[group * lanes..][..lanes], ys[group * lanes..][..lanes])
    var places = [u64(0); lanes]
    for k in 0..lanes {
      (across, down) = (Straddle(x_run[k]), Straddle(y_run[k]))
      place = layout.place(across.before, down.before, 2.0)
      places[k] = if across.error() + down.error() == 0.0 { place } else { end }
    }

    for k in 0..lanes { lefts[0][group * lanes + k] = places[k] }
  }

  for at in 0..groups * lanes {
    place = lefts[0][at]
    if place < end {
      start = 4 * Int(place)
      (lefts[0][at], rights[0][at]) = (tops.load_le64(start), tops.load_le64(start + 4))
      (lefts[1][at], rights[1][at]) = (middles.load_le64(start), middles.load_le64(start + 4))
      (lefts[2][at], rights[2][at]) = (bottoms.load_le64(start), bottoms.load_le64(start + 4))
    } else {
      missed |= u64(1) << at
    }
  }

  for group in 0..groups {
    (x_run, y_run) = (xs[group * lanes..][..lanes], ys[group * lanes..][..lanes])
    var height = [0.0; lanes], rightward = [0.0; lanes], downward = [0.0; lanes]
    for k in 0..lanes {
      (at, across, down) = (group * lanes + k, Straddle(x_run[k]), Straddle(y_run[k]))
      (x, y) = (fraction(across.middle), fraction(down.middle))
      top = blend_pair(across.pick(lefts[0][at], rights[0][at]), x)
      middle = blend_pair(across.pick(lefts[1][at], rights[1][at]), x)
      bottom = blend_pair(across.pick(lefts[2][at], rights[2][at]), x)
      height[k] = blend(down.pick(top, middle), down.pick(middle, bottom), y)
      downward[k] =
        blend(middle, bottom, fraction(down.after)) - blend(top, middle, fraction(down.before))
      (upper_left, lower_left) =
        (down.pick(lefts[0][at], lefts[1][at]), down.pick(lefts[1][at], lefts[2][at]))
      (upper_right, lower_right) =
        (down.pick(rights[0][at], rights[1][at]), down.pick(rights[1][at], rights[2][at]))
      rightward[k] = interpolate(upper_right, lower_right, fraction(across.after), y)
        - interpolate(upper_left, lower_left, fraction(across.before), y)
    }

    for k in 0..lanes { heights[group * lanes + k] = height[k] }
    for k in 0..lanes { acrosses[group * lanes + k] = rightward[k] }
    for k in 0..lanes { downs[group * lanes + k] = downward[k] }
  }

  rows.each_place(missed, k => {
    point = Point { x: xs[k], y: ys[k] }
    slope = @slope_at(point)
    (heights[k], acrosses[k], downs[k]) = (@sample(point), slope.x, slope.y)
  })
}

// A position and those half a pixel to each side, as measured from the first pixel's center.
type Straddle { before: F64, middle: F64, after: F64 }

inline fn Straddle.new(at: F64) -> Straddle {
  Straddle { before: (at - 0.5) - 0.5, middle: at - 0.5, after: (at + 0.5) - 0.5 }
}

// This is 0, unless rounding has kept the two sides from being in neighboring pixels.
inline fn Straddle.error(self) -> F64 { (@after.floor() - @before.floor() - 1.0).abs() }

// Chooses by which side's pixel the middle is in.
inline fn Straddle.pick<T: Plain>(self, first: T, second: T) -> T {
  if @middle < @after.floor() { first } else { second }
}

inline fn fraction(position: F64) -> F64 { position - position.floor() }

fn Plane.slope_at(self, point: Point) -> Point {
  Point {
    x: @sample(Point { ..point, x: point.x + 0.5 }) - @sample(Point { ..point, x: point.x - 0.5 }),
    y: @sample(Point { ..point, y: point.y + 0.5 }) - @sample(Point { ..point, y: point.y - 0.5 }),
  }
}
