// A picture's heights, as it was taken or after the first blur, to be sampled between its pixels.
// Cells are always higher than their background.
//
// A whole plane wouldn't fit in the cache, so only one area of it is held. Any other point has the
// same height as ever, but it's worked out from the picture each time, which is slow.
import ./geometry { Area, Point }
import ./picture { Picture, Side, Tone }
import ./strip { Scratch, Strip, batch }

// How blurred a smooth plane is, in pixels.
pub const base_blur = 1.0
pub const base_reach = 4
pub const base_weights = strip.gaussian<5>(base_blur)

// `held` has the F32s of `area` as bytes, since then two neighbors can be read as one word.
pub type Plane {
  source: read Picture,
  tone: Tone,
  is_smooth: Bool,
  pub readonly width: Side,
  pub readonly height: Side,
  pub readonly area: Area = Area { left: 0, top: 0, right: 0, bottom: 0 },
  held: List<u8> = [],
}

// These hold nothing yet.
pub fn Plane.smooth(source: Picture, tone: Tone) -> Plane {
  Plane { source, tone, is_smooth: true, width: source.width, height: source.height }
}

pub fn Plane.sharp(self) -> Plane {
  Plane { source: @source, tone: @tone, is_smooth: false, width: @width, height: @height }
}

// The same plane, but holding as much of this area as is in the picture.
pub fn Plane.holding(self, wanted: Area) -> Plane {
  var plane = Plane {
    source: @source,
    tone: @tone,
    is_smooth: @is_smooth,
    width: @width,
    height: @height,
  }

  plane.hold(wanted)
  plane
}

pub fn Plane.hold(edit self, wanted: Area) {
  @area = wanted.within(@width, @height)
  @held.truncate(4 * @area.size())
  @held.grow_to(4 * @area.size(), 0)
  if @area.size() == 0 { return }

  step = strip.max_stride - 2 * base_reach
  for left in @area.left..@area.right by step { @fill(left, min(left + step, @area.right)) }
}

// Whether the area that's held has all that the picture has of this one.
pub fn Plane.holds(self, wanted: Area) -> Bool { @area.covers(wanted.within(@width, @height)) }

simd fn Plane.fill(edit self, left: Int, right: Int) {
  var sharp = Strip(left - base_reach, right + base_reach, @width, @height)
  if not @is_smooth {
    for top in @area.top..@area.bottom by batch {
      sharp.add_grays(@source, @tone, top)
      @keep(sharp, left, right, top)
    }

    return
  }

  var smooth = copy sharp, scratch = Scratch(sharp.stride)
  sharp.add_grays(@source, @tone, @area.top - base_reach)
  for top in @area.top..@area.bottom by batch {
    sharp.add_grays(@source, @tone, top + base_reach)
    smooth.add_blurred<5, 16>(sharp, base_weights, top, edit scratch)
    @keep(smooth, left, right, top)
  }
}

inline fn Plane.keep(edit self, rows: Strip, left: Int, right: Int, top: Int) {
  for y in top..min(top + batch, @area.bottom) {
    values = rows.row(y)[base_reach..][..right - left]
    start = @place(left, y)
    store_floats(values, edit @held[start..start + 4 * values.size])
  }
}

inline fn store_floats(values: [F32], edit bytes: [u8]) {
  require bytes.size == 4 * values.size

  for x in 0..values.size { bytes.store_le32(4 * x, values[x].bits()) }
}

inline fn Plane.place(self, x: Int, y: Int) -> Int {
  4 * ((y - @area.top) * @area.width() + x - @area.left)
}

// Part of a row, which has to be held.
pub type Run { bytes: [u8] }

pub inline fn Plane.run(self, y: Int, left: Int, right: Int) -> Run {
  require @area.left <= left <= right <= @area.right, @area.top <= y < @area.bottom

  Run { bytes: @held[@place(left, y)..][..4 * (right - left)] }
}

pub inline fn Run.at(self, x: Int) -> F32 { F32.from_bits(@bytes.load_le32(4 * x)) }

pub inline fn Plane.has(self, point: Point) -> Bool {
  0.0 <= point.x < F64(@width) and 0.0 <= point.y < F64(@height)
}

// Interpolates between the four pixels around the point. Beyond its edges, a plane repeats its
// outermost pixels.
pub fn Plane.sample(self, point: Point) -> F64 {
  x = (point.x - 0.5).clamp(0.0, F64(@width - 1))
  y = (point.y - 0.5).clamp(0.0, F64(@height - 1))
  (left, top) = (x.to_int_clamped(0, @width - 1), y.to_int_clamped(0, @height - 1))
  (right, bottom) = (min(left + 1, @width - 1), min(top + 1, @height - 1))
  corners = if @area.covers(Area { left, top, right: right + 1, bottom: bottom + 1 }) {
    [@at(left, top), @at(right, top), @at(left, bottom), @at(right, bottom)]
  } else {
    @work_out(left, top)
  }

  upper = blend(F64(corners[0]), F64(corners[1]), x - F64(left))
  blend(upper, blend(F64(corners[2]), F64(corners[3]), x - F64(left)), y - F64(top))
}

inline fn Plane.at(self, x: Int, y: Int) -> F32 { F32.from_bits(@held.load_le32(@place(x, y))) }

inline fn blend(from: F64, to: F64, share: F64) -> F64 { from + (to - from) * share }

// The heights of a square of four pixels, from the picture itself. This adds in the same order as a
// strip's blur. A pixel that's beyond the edge is wrong, but a sample gives it no weight.
simd fn Plane.work_out(self, left: Int, top: Int) -> [F32; 4] {
  var rows = [[F32(0); 16]; 10]
  first = left - base_reach
  for at in 0..10 {
    grays = @source.row((top - base_reach + at).clamp(0, @height - 1))
    var run = [u8(0); 16]
    if 0 <= first and first + 16 <= grays.size {
      for k in 0..16 { run[k] = grays[first + k] }
    } else {
      for k in 0..10 { run[k] = grays[(first + k).clamp(0, @width - 1)] }
    }

    for k in 0..16 { rows[at][k] = strip.height_of(run[k], @tone) }
  }

  if not @is_smooth { return [rows[4][4], rows[4][5], rows[5][4], rows[5][5]] }

  var corners = [F32(0); 4]
  for down in 0..2 {
    var sums = [F32(0); 16]
    for k in 0..16 { sums[k] = base_weights[0] * rows[4 + down][k] }
    for step in 1..5 {
      for k in 0..16 {
        sums[k] += base_weights[step] * (rows[4 + down - step][k] + rows[4 + down + step][k])
      }
    }

    for x in 0..2 {
      var sum = base_weights[0] * sums[4 + x]
      for step in 1..5 {
        sum += base_weights[step] * (sums[4 + x - step] + sums[4 + x + step])
      }

      corners[2 * down + x] = sum
    }
  }

  corners
}

// How much the plane rises in a pixel to the right, and in a pixel down.
pub fn Plane.slope_at(self, point: Point) -> Point {
  Point {
    x: @sample(Point { ..point, x: point.x + 0.5 }) - @sample(Point { ..point, x: point.x - 0.5 }),
    y: @sample(Point { ..point, y: point.y + 0.5 }) - @sample(Point { ..point, y: point.y - 0.5 }),
  }
}
