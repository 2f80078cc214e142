// A mesh is a grid of thin, dark lines that's finer than a cell. This finds which pixels it hides.
import ./blocks { Blocks }
import ./geometry { Area, Circle, Point, direction }
import ./lines { Line }
import ./plane { Plane }
import ./rows { Points }
import ./smudges { Smudges }

// One set of its lines runs `along`, and any other is at a right angle to that.
pub data Mesh { along: Point, spacing: F64 }

// Lines that are closer than this are taken for one.
const least_spacing = 12.0

// Looks for long lines that are side by side in an area, and at most `max_spacing` apart.
pub fn find(smooth: Plane, area: Area, max_spacing: F64, min_height: F64) -> Mesh? {
  search = lines.Search { smooth, background: -F64.infinity(), min_height, max_width: 5.0 }
  (width, height) = (F64(area.width()), F64(area.height()))
  seen = [(0.25, 0.25), (0.75, 0.25), (0.25, 0.75), (0.75, 0.75)].flat_map(((across, down)) => {
    center = Point { x: F64(area.left) + across * width, y: F64(area.top) + down * height }
    search.around(Circle { center, radius: max(width, height) / 6.0 })
  })

  long = seen.filter_map(line => lengthened(smooth, line, min_height))
  best = try long.max_by(one => long.count(other => are_parallel(one, other)))
  set = long.filter(line => are_parallel(best, line))
  tilt = rows.quantile(
    set.map(line => line.along.dot(best.along.quarter_turned()) / line.along.dot(best.along)),
    0.5,
  )
  along = best.along.moved(best.along.quarter_turned(), tilt).unit()
  places = set.map(line => line.through.dot(along.quarter_turned())).sorted_by(place => place)
  gaps = List.filled_by(places.size - 1, at => places[at + 1] - places[at])
  Mesh { along, spacing: try gaps.filter(gap => least_spacing <= gap <= max_spacing).min() }
}

fn are_parallel(one: Line, other: Line) -> Bool { one.along.dot(other.along).abs() > 0.999 }

// Returns the line with a better slope, if it goes on for too long to be part of a rim.
simd fn lengthened(smooth: Plane, line: Line, min_height: F64) -> Line? {
  across = line.along.quarter_turned()
  slopes = Points<16>.of(k => line.along.moved(across, 0.01 * F64(k - 8)))
  var lowest = [F64.infinity(); 16]
  for far in [-30.0, -22.0, -14.0, 14.0, 22.0, 30.0] {
    if not smooth.has(line.through.moved(line.along, far)) { continue }

    heights = smooth.sample_row(slopes.from(line.through, far))
    for k in 0..16 { lowest[k] = rows.lower(lowest[k], heights[k]) }
  }

  best = try lowest.find_max_by(height => height)
  beside = min(
    smooth.sample(line.through.moved(across, 5.0)),
    smooth.sample(line.through.moved(across, -5.0)),
  )
  if lowest[best] - beside < min_height {
    none
  } else {
    Line { ..line, along: slopes.at(best).unit() }
  }
}

// Ink is anything thin and dark that isn't the mesh.
pub type Pixel = blank | ink | hidden

// An area's pixels, in reading order.
pub type Stencil {
  pub readonly along: Point,
  pub readonly area: Area,
  pub readonly pixels: List<Pixel>,
  heights: List<u8>,
}

pub fn Stencil.at(self, x: Int, y: Int) -> Pixel {
  if @area.has(x, y) { @pixels[(y - @area.top) * @area.width() + x - @area.left] } else { :hidden }
}

pub fn Stencil.under(self, point: Point) -> Pixel {
  @at(
    point.x.floor().to_int_clamped(-1, @area.right),
    point.y.floor().to_int_clamped(-1, @area.bottom),
  )
}

pub inline fn Stencil.height(self, x: Int, y: Int) -> u8 {
  @heights[(y - @area.top) * @area.width() + x - @area.left]
}

// Blends the four pixels around a point, unless any is hidden.
pub fn Stencil.sample(self, point: Point) -> u8? {
  (left, top) = ((point.x - 0.5).floor(), (point.y - 0.5).floor())
  (x, y) = (left.to_int_clamped(-1, @area.right), top.to_int_clamped(-1, @area.bottom))
  var sum = 0.0
  for (across, down) in [(0, 0), (1, 0), (0, 1), (1, 1)] {
    if @at(x + across, y + down) is :hidden { return none }

    (far_x, far_y) = (point.x - 0.5 - left - F64(1 - across), point.y - 0.5 - top - F64(1 - down))
    sum += (far_x * far_y).abs() * F64(@height(x + across, y + down))
  }

  u8(sum.round().to_int_clamped(0, 255))
}

// A line hides a pixel if it passes within one of it, and goes on for this many either way.
pub const run = 24

// The area has to be in the picture, and not empty.
pub fn Mesh.stencil(self, smooth: Plane, smudges: Smudges, area: Area, min_height: F64) -> Stencil {
  ground = Blocks { columns: area.width(), rows: area.height(), heights: smooth.pixels_in(area) }
  thin = ground.minus(ground.lowest_within(4).highest_within(4))

  // A slanting line strays from a run by up to a pixel, so it may also hide what's `beside` it.
  var lined = @runs(thin)
  hide_smudges(smudges, area, edit lined)
  beside = @runs(thin.highest_within(1))

  // Noise lifts the blank slide, and scatters it by up to about twice this spread.
  (blank, spread) = usual(thin.heights)
  step = min_height.ceil().to_int_clamped(1, 256)
  Stencil {
    along: @along,
    area,
    pixels: sorted_out(thin.heights, lined, beside, blank, step, max(step, 2 * spread)),
    heights: take ground.heights,
  }
}

// The mesh's lines by the picture's edge have been erased, with any rim that grazed them.
fn hide_smudges(smudges: Smudges, area: Area, edit lined: [u8]) {
  (first, last) = (area.pixel(0), area.pixel(area.size() - 1))
  center = Point { x: (first.x + last.x) / 2.0, y: (first.y + last.y) / 2.0 }
  smudged = smudges.near(Circle { center, radius: center.distance_to(first) })
  if not smudged.has(:dark) { return }

  erased = smudged.lines()
  for at in 0..lined.size {
    if lines.hide(erased, area.pixel(at)) { lined[at] = 255 }
  }
}

// Heights count from `blank`. A line is at least `step` high, and ink at least `least_ink`.
simd fn sorted_out(
  thin: [u8],
  lined: [u8],
  beside: [u8],
  blank: Int,
  step: Int,
  least_ink: Int,
) -> List<Pixel> {
  require lined.size == thin.size, beside.size == thin.size

  (zero, line, ink) = (i16(blank), i16(step), i16(least_ink))
  var pixels = List.filled(thin.size, Pixel.blank)
  for at in 0..thin.size {
    (own, on, near) = (i16(thin[at]) -% zero, i16(lined[at]) -% zero, i16(beside[at]) -% zero)
    may_be_line = near >= line and 2 *% own >= line and 3 *% own < 4 *% near
    pixels[at] = if on >= line or may_be_line {
      :hidden
    } else if own >= ink {
      :ink
    } else {
      :blank
    }
  }

  pixels
}

// Gives each pixel the lowest height on a run that begins there, in the best of the four
// directions.
fn Mesh.runs(self, map: Blocks) -> List<u8> {
  var highest = List.filled(map.heights.size, u8(0))
  for way in [@along, @along.quarter_turned()] {
    raise_to_runs(map, way, edit highest)
    raise_to_runs(map, way.reversed(), edit highest)
  }

  highest
}

simd fn raise_to_runs(map: Blocks, way: Point, edit highest: [u8]) {
  (columns, row_count) = (map.columns, map.rows)
  offsets = List.filled_by(run / 3, k => {
    far = F64(3 * k + 3)
    (
      (far * way.x).round().to_int_clamped(-columns, columns),
      (far * way.y).round().to_int_clamped(-run, run),
    )
  })

  var lowest = List.filled(columns, u8(0))
  for y in 0..row_count {
    if offsets.any(((_, down)) => not (0 <= y + down < row_count)) { continue }

    lowest.copy_from(map.heights[y * columns..][..columns])
    for (across, down) in offsets {
      (first, end) = (max(-across, 0), min(columns - across, columns))
      lowest[..first].fill(0)
      lowest[end..].fill(0)
      edit inside = lowest[first..end]
      others = map.heights[(y + down) * columns + first + across..][..inside.size]
      for x in 0..inside.size { inside[x] = min(inside[x], others[x]) }
    }

    edit row = highest[y * columns..][..columns]
    for x in 0..columns { row[x] = max(row[x], lowest[x]) }
  }
}

// The blank slide's height, and how far below that it goes. Even the finest mesh leaves over two
// fifths of it blank.
fn usual(heights: [u8]) -> (Int, Int) {
  var few = List.filled_by(heights.size.ceil_div(101), at => Int(heights[101 * at]))
  few.sort()
  (few[2 * few.size / 5], few[2 * few.size / 5] - few[few.size / 20])
}
