// Follows edges to find the stretches that curve around something high. A thin rim has no peak at
// its center, so this is how an outlined cell is first noticed.
import masks
import ./geometry { Circle, Point, fit_circle }
import ./plane { Plane, Relief, Run }
import ./rows { Points }

// In pixels along the edge.
const step = 1.5

// An edge is followed each way until it has turned this far, in radians.
const enough_turn = 1.2

// A circle can't be guessed from an arc that turns less than this in all.
const least_turn = 0.5

// Noise may turn an edge back this far. Any more, and it has run into a line or a neighbor.
const wobble = 0.3

// Adds the points in part of a row where the plane is steepest, if it rises or falls there by at
// least `min_slope` a pixel. The plane has to hold them, and two more pixels on each side.
pub simd fn add_edges(
  smooth: Plane,
  y: Int,
  left: Int,
  right: Int,
  min_slope: F64,
  edit found: List<Point>,
) {
  (first, end) = (max(left, 2), min(right, smooth.width - 2))
  least = F32(2.0 * min_slope)
  for start in first..end by 16 {
    count = min(end - start, 16)
    row = smooth.run(y, start - 2, start + count + 2)
    var steepest: u64 = 0
    if count == 16 {
      whole = row.first(20)
      steepest = masks.bitmask_x16(k => is_steepest(whole, k + 2, least))
    } else {
      for k in 0..count { steepest |= u64(Int(is_steepest(row, k + 2, least))) << k }
    }

    // The foot of an edge is smoother than its shoulder, which follows every change in a rim.
    rows.each_place(steepest, k => {
      is_falling = row.at(k + 3) < row.at(k + 1)
      found.push(Point { x: F64(start + k + Int(is_falling)), y: F64(y) + 0.5 })
    })
  }
}

inline fn is_steepest(row: Run, x: Int, least: F32) -> Bool {
  rise = (row.at(x + 1) - row.at(x - 1)).abs()
  (before, after) = ((row.at(x) - row.at(x - 2)).abs(), (row.at(x + 2) - row.at(x)).abs())
  (if rise > before { rise } else { 0.0 }) >= (if after > least { after } else { least })
}

// How many walks along an edge go on side by side.
const walkers = 32

// The points that a walk kept are in one lane of `count` rounds, from `round` on.
type Walk { lane: Int = 0, round: Int = 0, count: Int = 0 }

// The edges through some points. Each start has two walks, one each way.
pub type Trails {
  starts: [Point],
  max_radius: F64,
  levels: List<F64> = [],
  slopes: List<Point> = [],
  walks: List<Walk> = [],
  rounds: List<Points<walkers>> = [],
}

pub simd fn Trails.new(smooth: Plane, starts: [Point], max_radius: F64) -> Trails {
  var trails = Trails { starts, max_radius, walks: List.filled(2 * starts.size, Walk {}) }
  for some_starts in starts.chunks(walkers) {
    points = Points<walkers>.padded(some_starts)
    Relief { heights: levels, slopes } = smooth.relief(points)
    trails.levels.extend(levels[..some_starts.size])
    for k in 0..some_starts.size { trails.slopes.push(slopes.at(k)) }
  }

  if not starts.is_empty() { trails.follow(smooth) }
  trails
}

// Each walk keeps to the level of its start, for as long as the edge turns toward its high side.
// When one ends, the next takes over its lane.
simd fn Trails.follow(edit self, smooth: Plane) {
  var points = Points<walkers>.zeros(), uphills = Points<walkers>.zeros(), numbers = [0; walkers]
  var levels = [0.0; walkers], senses = [0.0; walkers], lengths = [0.0; walkers]
  var turns = [0.0; walkers], most_turns = [0.0; walkers], kept = [0.0; walkers]
  var busy: u64 = 0, next = 0
  loop {
    // With no walks left, a lane repeats the last one's first step, to stay where the plane is
    // held.
    rows.each_place(rows.first(walkers) & ~busy, k => {
      start = min(next / 2, @starts.size - 1)
      points.put(k, @starts[start])
      uphills.put(k, @slopes[start].unit())
      (levels[k], senses[k]) = (@levels[start], F64(1 - 2 * (next % 2)))
      (lengths[k], turns[k], most_turns[k], kept[k]) = (0.0, 0.0, 0.0, 0.0)
      if next < @walks.size {
        @walks[next] = Walk { lane: k, round: @rounds.size }
        (numbers[k], busy, next) = (next, busy | (u64(1) << k), next + 1)
      }
    })

    if busy == 0 { return }

    aheads = Points<walkers>.of(k => uphills.at(k).quarter_turned())
    reached = Points<walkers>.of(k => points.at(k).moved(aheads.at(k), senses[k] * step))
    Relief { heights, slopes } = smooth.relief(reached, busy.bit_width())
    var off_course = [0.0; walkers], steepness = [0.0; walkers]
    for k in 0..walkers { steepness[k] = slopes.at(k).length() }
    for k in 0..walkers { off_course[k] = (levels[k] - heights[k]) / steepness[k] }
    on_edge = smooth.has_each(reached)
      & rows.mask<walkers>(k => off_course[k].abs() < step)
      & rows.mask<walkers>(k => slopes.at(k).dot(uphills.at(k)) > 0.0)
    rows.each_place(busy & ~on_edge, k => { @walks[numbers[k]].count = steps_in(kept[k]) })
    busy &= on_edge

    uphills = Points<walkers>.of(k => {
      Point { x: slopes.xs[k] / steepness[k], y: slopes.ys[k] / steepness[k] }
    })

    points = Points<walkers>.of(k => reached.at(k).moved(uphills.at(k), off_course[k]))
    @rounds.push(points)
    for k in 0..walkers {
      lengths[k] += step
      turns[k] -= senses[k] * uphills.at(k).dot(aheads.at(k))
      kept[k] = if turns[k] > most_turns[k] { lengths[k] } else { kept[k] }
      most_turns[k] = rows.higher(turns[k], most_turns[k])
    }

    turning = rows.mask<walkers>(k => turns[k] < enough_turn) & rows.mask<walkers>(k => {
      turns[k] > rows.higher(most_turns[k], lengths[k] / @max_radius) - wobble
    })

    rows.each_place(busy & ~turning, k => { @walks[numbers[k]].count = steps_in(kept[k]) })
    busy &= turning
  }
}

inline fn steps_in(length: F64) -> Int { (length / step).to_int_clamped() }

// Returns the circle that a start's edge suggests, if it curves around the high side with a radius
// of at most `max_radius`. Then `points` has some points along it, in no order.
pub fn Trails.arc(self, number: Int, edit points: List<Point>) -> Circle? {
  (start, walks) = (@starts[number], @walks[2 * number..][..2])
  if 1 + walks[0].count + walks[1].count < 4 { return none }

  points.clear()
  points.push(start)
  for walk in walks {
    for round in @rounds[walk.round..][..walk.count] { points.push(round.at(walk.lane)) }
  }

  circle = try fit_circle(points)
  is_arc = circle.radius <= min(@max_radius, F64(points.size) * step / least_turn)
    and @slopes[number].dot(start.way_to(circle.center)) > 0.0
  if is_arc { circle } else { none }
}
