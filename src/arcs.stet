// Follows edges to find the stretches that curve around something high. A thin rim has no peak at
// its center, so this is how an outlined cell is first noticed.
import masks
import ./geometry { Circle, Point, fit_circle }
import ./plane { Plane, Surface, Run }
import ./rows { Points }

// In pixels along the edge.
const step = 1.5

// An edge is followed each way until it has turned this far, in radians.
const enough_turn = 1.2

// A circle can't be guessed from an arc that turns less than this in all.
const least_turn = 0.5

// Noise may turn an edge back this far. Any more, and it has run into a line or a neighbor.
const wobble = 0.3

// Adds the points in part of a row where the plane is steepest, if it rises or falls there by at
// least `min_slope` a pixel. The plane has to hold them, and two more pixels on each side.
pub simd fn add_edges(
  smooth: Plane,
  y: Int,
  left: Int,
  right: Int,
  min_slope: F64,
  edit found: List<Point>,
) {
  (first, end) = (max(left, 2), min(right, smooth.width - 2))
  least = F32(2.0 * min_slope)
  for start in first..end by 16 {
    count = min(end - start, 16)
    row = smooth.run(y, start - 2, start + count + 2)
    var steepest: u64 = 0
    if count == 16 {
      whole = row.first(20)
      steepest = masks.bitmask_x16(k => is_steepest(whole, k + 2, least))
    } else {
      for k in 0..count { steepest |= u64(Int(is_steepest(row, k + 2, least))) << k }
    }

    // The foot of an edge is smoother than its shoulder, which follows every change in a rim.
    rows.each_place(steepest, k => {
      is_falling = row.at(k + 3) < row.at(k + 1)
      found.push(Point { x: F64(start + k + Int(is_falling)), y: F64(y) + 0.5 })
    })
  }
}

inline fn is_steepest(row: Run, x: Int, least: F32) -> Bool {
  rise = (row.at(x + 1) - row.at(x - 1)).abs()
  (before, after) = ((row.at(x) - row.at(x - 2)).abs(), (row.at(x + 2) - row.at(x)).abs())
  (if rise > before { rise } else { 0.0 }) >= (if after > least { after } else { least })
}

// How many walks along an edge go on side by side.
const walkers = 32

// The points that a walk kept are in one lane of `count` rounds, from `round` on.
type Walk { lane: Int = 0, round: Int = 0, count: Int = 0 }

// The edges through some points. Each start has two walks, one each way.
pub type Trails {
  starts: [Point],
  max_radius: F64,
  levels: List<F64> = [],
  slopes: List<Point> = [],
  uphills: List<Point> = [],
  walks: List<Walk> = [],
  rounds: List<Points<walkers>> = [],
}

pub simd fn Trails.new(smooth: Plane, starts: [Point], max_radius: F64) -> Trails {
  var trails = Trails { starts, max_radius, walks: List.filled(2 * starts.size, Walk {}) }
  trails.rounds.reserve(starts.size / 2)
  for some_starts in starts.chunks(walkers) {
    points = Points<walkers>.padded(some_starts)
    Surface { heights: levels, slopes } = smooth.surface(points)
    trails.levels.extend(levels[..some_starts.size])
    slopes.add_to(rows.first(some_starts.size), edit trails.slopes)
    Points<walkers>
      .of(k => slopes.at(k).unit())
      .add_to(rows.first(some_starts.size), edit trails.uphills)
  }

  if not starts.is_empty() { trails.follow(smooth) }
  trails
}

// When one walk ends, the next takes over its lane.
fn Trails.follow(edit self, smooth: Plane) {
  var walking = Walkers {}, numbers = [0; walkers], busy: u64 = 0, next = 0
  loop {
    // With no walks left, a lane repeats the last one's first step, to stay where the plane is
    // held.
    rows.each_place(rows.first(walkers) & ~busy, k => {
      start = min(next / 2, @starts.size - 1)
      walking.begin(k, @starts[start], @uphills[start], @levels[start], F64(1 - 2 * (next % 2)))
      if next < @walks.size {
        @walks[next] = Walk { lane: k, round: @rounds.size }
        (numbers[k], busy, next) = (next, busy | (u64(1) << k), next + 1)
      }
    })

    if busy == 0 { return }

    going = busy & walking.step(smooth, busy.bit_width(), @max_radius)
    @rounds.push(walking.points)
    rows.each_place(busy & ~going, k => { @walks[numbers[k]].count = steps_in(walking.kept[k]) })
    busy = going
  }
}

// `kept` is how long each walk was when it had turned the most.
type Walkers {
  points: Points<walkers> = Points<walkers>.zeros(),
  uphills: Points<walkers> = Points<walkers>.zeros(),
  levels: [F64; walkers] = [0.0; walkers],
  senses: [F64; walkers] = [0.0; walkers],
  lengths: [F64; walkers] = [0.0; walkers],
  turns: [F64; walkers] = [0.0; walkers],
  most_turns: [F64; walkers] = [0.0; walkers],
  kept: [F64; walkers] = [0.0; walkers],
}

inline fn Walkers.begin(edit self, k: Int, start: Point, uphill: Point, level: F64, sense: F64) {
  @points.put(k, start)
  @uphills.put(k, uphill)
  (@levels[k], @senses[k]) = (level, sense)
  (@lengths[k], @turns[k], @most_turns[k], @kept[k]) = (0.0, 0.0, 0.0, 0.0)
}

// Takes a step in the first `count` lanes, and returns the mask of those that go on. Each keeps to
// the level of its start, for as long as the edge turns toward its high side.
simd fn Walkers.step(edit self, smooth: Plane, count: Int, max_radius: F64) -> u64 {
  reached = Points<walkers>.of(k => {
    @points.at(k).moved(@uphills.at(k).quarter_turned(), @senses[k] * step)
  })

  Surface { heights, slopes } = smooth.surface(reached, count)
  (in_view, sides) =
    (smooth.has_each(reached), rows.mask<walkers>(k => slopes.at(k).dot(@uphills.at(k)) > 0.0))
  var off_course = [0.0; walkers], kept = [0.0; walkers]
  for k in 0..walkers {
    (ahead, steepness) = (@uphills.at(k).quarter_turned(), slopes.at(k).length())
    uphill = Point { x: slopes.xs[k] / steepness, y: slopes.ys[k] / steepness }
    off_course[k] = (@levels[k] - heights[k]) / steepness
    @uphills.put(k, uphill)
    @points.put(k, reached.at(k).moved(uphill, off_course[k]))
    @lengths[k] += step
    @turns[k] -= @senses[k] * uphill.dot(ahead)
    kept[k] = if @turns[k] > @most_turns[k] { @lengths[k] } else { @kept[k] }
    @most_turns[k] = rows.higher(@turns[k], @most_turns[k])
  }

  // A step that has left the edge is never kept.
  on_edge = in_view & sides & rows.mask<walkers>(k => off_course[k].abs() < step)
  for k in 0..walkers {
    @kept[k] = if rows.has(on_edge, k) { kept[k] } else { @kept[k] }
  }

  on_edge
    & rows.mask<walkers>(k => @turns[k] < enough_turn)
    & rows.mask<walkers>(
      k => @turns[k] > rows.higher(@most_turns[k], @lengths[k] / max_radius) - wobble
    )
}

inline fn steps_in(length: F64) -> Int { (length / step).to_int_clamped() }

// Returns the circle that a start's edge suggests, if it curves around the high side with a radius
// of at most `max_radius`. Then `points` has some points along it, in no order.
pub fn Trails.arc(self, number: Int, edit points: List<Point>) -> Circle? {
  (start, walks) = (@starts[number], @walks[2 * number..][..2])
  if 1 + walks[0].count + walks[1].count < 4 { return none }

  points.clear()
  points.push(start)
  for walk in walks {
    for round in @rounds[walk.round..][..walk.count] { points.push(round.at(walk.lane)) }
  }

  circle = try fit_circle(points)
  is_arc = circle.radius <= min(@max_radius, F64(points.size) * step / least_turn)
    and @slopes[number].dot(start.way_to(circle.center)) > 0.0
  if is_arc { circle } else { none }
}
