// Finds the thin lines that pass by a spot: scratches, and a grid that's printed on the slide. A
// cell on a line would look like a clump unless the part of its outline that the line hides is left
// out.
import math { tau }
import ./geometry { Circle, Point, direction }
import ./plane { Plane }
import ./rows { Points, lanes }

// `margin` is how far the line reaches on each side of its middle, with its blur.
pub data Line { through: Point, along: Point, margin: F64 }

pub inline fn Line.covers(self, point: Point) -> Bool {
  ((point.x - @through.x) * @along.y - (point.y - @through.y) * @along.x).abs() < @margin
}

pub fn hide(passing: [Line], point: Point) -> Bool { passing.any(line => line.covers(point)) }

// The mask of the points that are hidden.
pub inline fn hide_each<n>(passing: [Line], points: Points<n>) -> u64 {
  var hidden: u64 = 0
  for line in passing { hidden |= rows.mask<n>(k => line.covers(points.at(k))) }
  hidden
}

// What to look for. A line stands at least `min_height` above both of its sides, or below them. One
// that's below has to be below the background too, or it may just be the gap between two cells.
pub data Search { smooth: read Plane, background: F64, min_height: F64, max_width: F64 }

// A line has to run straight for this many pixels each way from where it's noticed.
const half_run = 6

// A line is looked for at this many slopes, spread over half a turn.
pub const slope_count = 60

// The last few are only there to fill the row.
pub const slopes = Points<64>.of(k => direction(F64(k) / F64(2 * slope_count)))

// How many points of a ring are handled at a time.
const ring_row = 64

// Looks for lines where they cross two rings outside the spot, since a neighbor may block one.
pub fn Search.around(self, circle: Circle) -> List<Line> {
  inner = circle.radius + F64(half_run) + 1.0
  var found = List<Line>()
  @add_on_ring(circle.center, inner, edit found)
  @add_on_ring(circle.center, inner + F64(half_run), edit found)
  found
}

simd fn Search.add_on_ring(self, center: Point, radius: F64, edit found: List<Line>) {
  count = (tau * radius).to_int(1) else panic("a spot's size is finite")
  side = @max_width.to_int_clamped(1, count / 4)

  // The ring's values, with some from its other end before them and after them.
  var values = List.filled(count.round_up(ring_row) + 2 * side, 0.0)
  for start in 0..count by ring_row {
    points = rows.ways<ring_row>(count, start).from(center, radius)
    size = min((count - start).round_up(lanes), ring_row)
    @smooth.sample_all(points.xs[..size], points.ys[..size], edit values[side + start..][..size])
  }

  values.copy_items(count, 0, side)
  values.copy_items(side, side + count, side)
  for start in 0..count by ring_row {
    near = values[side + start - 1..][..ring_row + 2]
    (lefts, rights) = (values[start..][..ring_row], values[2 * side + start..][..ring_row])
    var rises = [0.0; ring_row], falls = [0.0; ring_row]
    for k in 0..ring_row {
      (left, right) = (lefts[k], rights[k])
      rises[k] = near[k + 1] - rows.higher(left, right)
      falls[k] = near[k + 1] - rows.lower(rows.lower(left, right), @background)
    }

    tops = rows.mask<ring_row>(k => rises[k] >= @min_height)
    bottoms = rows.mask<ring_row>(k => falls[k] <= -@min_height)
    var turns: u64 = 0
    if tops != 0 {
      turns = tops
        & rows.mask<ring_row>(k => near[k + 1] > near[k])
        & rows.mask<ring_row>(k => near[k + 1] >= near[k + 2])
    }

    if bottoms != 0 {
      turns |= bottoms
        & rows.mask<ring_row>(k => near[k + 1] < near[k])
        & rows.mask<ring_row>(k => near[k + 1] <= near[k + 2])
    }

    rows.each_place(turns & rows.first(count - start), k => {
      point = center.moved(rows.way(count, start + k), radius)
      height = if rows.has(tops, k) { rises[k] } else { falls[k] }
      ridge = Ridge { smooth: @smooth, point, foot: near[k + 1] - height, height }
      if @smooth.has(point) and ridge.line(@max_width) is some(line) { found.push(line) }
    })
  }
}

// A point that's `height` above its surroundings.
type Ridge { smooth: read Plane, point: Point, foot: F64, height: F64 }

// Returns the line through the point, if there is one.
simd fn Ridge.line(self, max_width: F64) -> Line? {
  along = slopes.at(try @best_slope())
  across = along.quarter_turned()
  (left, right) = try @flanks(across, max_width)
  if left + right > max_width { return none }

  Line {
    through: @point.moved(across, (left - right) / 2.0),
    along,
    margin: (left + right) / 2.0 + 1.0,
  }
}

// This is 1 on the ridge, and 0 beside it. It goes no higher, or a nearby cell would turn the line.
inline fn Ridge.share(self, value: F64) -> F64 { rows.lower((value - @foot) / @height, 1.0) }

// Where a slope is sampled, apart from its far end.
const run_distances = [-1.0, -0.7, -0.4, 0.4, 0.7].map(part => part * F64(half_run))

// Finds the first of the slopes along which the ridge's shares add up to the most, unless one of
// those shares is below a half. The share at a slope's far end rules out most of them.
inline fn Ridge.best_slope(self) -> Int? {
  var ends = @smooth.sample_row(slopes.from(@point, F64(half_run)))
  for k in 0..64 { ends[k] = @share(ends[k]) }
  likely = rows.mask<64>(k => ends[k] >= 0.5) & rows.first(slope_count)
  var best = Run { slope: 0, sum: -F64.infinity(), is_unbroken: false }
  @try_slopes(likely, ends, edit best)
  if not best.is_unbroken { return none }

  // No share is above 1.
  rivals = rows.mask<64>(k => 5.0 + ends[k] >= best.sum) & rows.first(slope_count) & ~likely
  @try_slopes(rivals, ends, edit best)
  if best.is_unbroken { best.slope } else { none }
}

type Run { slope: Int, sum: F64, is_unbroken: Bool }

simd fn Ridge.try_slopes(self, chosen: u64, ends: [F64; 64], edit best: Run) {
  var rest = chosen
  while rest != 0 {
    var taken = rest, ways = Points<12>.zeros(), count = 0
    while rest != 0 and count < 12 {
      ways.put(count, slopes.at(rest.trailing_zeros()))
      rest &= rest - 1
      count += 1
    }

    var points = Points<64>.zeros(), sums = [0.0; 12], lowest = [1.0; 12]
    for part in 0..5 {
      for k in 0..12 {
        points.put(12 * part + k, @point.moved(ways.at(k), run_distances[part]))
      }
    }

    for k in 60..64 { points.put(k, @point) }
    var shares = @smooth.sample_row(points)
    for k in 0..64 { shares[k] = @share(shares[k]) }
    for part in 0..5 {
      for k in 0..12 { sums[k] += shares[12 * part + k] }
      for k in 0..12 { lowest[k] = rows.lower(lowest[k], shares[12 * part + k]) }
    }

    for k in 0..count {
      slope = taken.trailing_zeros()
      taken &= taken - 1
      sum = sums[k] + ends[slope]
      if sum > best.sum or (sum == best.sum and slope < best.slope) {
        best = Run { slope, sum, is_unbroken: rows.lower(lowest[k], ends[slope]) >= 0.5 }
      }
    }
  }
}

const flank_step = 0.25

// Each side's steps take half of a row.
const flank_steps = List.filled_by(32, k => F64(k % 16) * flank_step)
const flank_sides = List.filled_by(32, k => if k < 16 { 1.0 } else { -1.0 })

// How far it is on each side to where the ridge has fallen to half of its height.
inline fn Ridge.flanks(self, across: Point, limit: F64) -> (F64, F64)? {
  var found = [-1.0; 2], start = 0.0
  while found[0] < 0.0 or found[1] < 0.0 {
    if start - flank_step > limit { return none }

    heights = @smooth.sample_row(Points<32>.of(k => {
      @point.moved(across, flank_sides[k] * (start + flank_steps[k]))
    }))

    fallen = ~rows.mask<32>(k => (heights[k] - @foot) / @height > 0.5)
    for side in 0..2 {
      steps = u16.wrap(fallen >> (16 * side)).trailing_zeros()
      if found[side] < 0.0 and steps < 16 { found[side] = start + F64(steps) * flank_step }
    }

    start += 16.0 * flank_step
  }

  if max(found[0], found[1]) - flank_step > limit { return none }
  (found[0] - flank_step / 2.0, found[1] - flank_step / 2.0)
}
