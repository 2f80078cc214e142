// Follows edges to find the stretches that curve around something high. A thin rim has no peak at
// its center, so this is how an outlined cell is first noticed.
import ../geometry { Circle, Point }
import ./fit { fit_circle }
import ./plane { Plane }

// Points along an edge, in no order, and the circle that they suggest.
pub data Arc { points: List<Point>, circle: Circle }

// In pixels along the edge.
const step = 1.5

// An edge is followed each way until it has turned this far, in radians.
const enough_turn = 1.2

// A circle can't be guessed from an arc that turns less than this in all.
const least_turn = 0.5

// Noise may turn an edge back this far. Any more, and it has run into a line or a neighbor.
const wobble = 0.3

// Returns the points in part of a row where the plane is steepest, if it rises or falls there by at
// least `min_slope` a pixel.
pub fn edges_in_row(smooth: Plane, y: Int, left: Int, right: Int, min_slope: F64) -> List<Point> {
  row = smooth.row(y)
  least = F32(2.0 * min_slope)
  var found = List<Point>()
  for x in max(left, 2)..min(right, row.size - 2) {
    rise = row[x + 1] - row[x - 1]
    if rise.abs() < least { continue }

    if rise.abs() > (row[x] - row[x - 2]).abs() and rise.abs() >= (row[x + 2] - row[x]).abs() {
      // The foot of an edge is smoother than its shoulder, which follows every change in a rim.
      found.push(Point { x: F64(x) + if rise > 0 { 0.0 } else { 1.0 }, y: F64(y) + 0.5 })
    }
  }

  found
}

// Returns the arc that `start` is on, if its edge curves around the high side with a radius of at
// most `max_radius`.
pub fn through(smooth: Plane, start: Point, max_radius: F64) -> Arc? {
  points = follow(smooth, start, max_radius)
  if points.size < 4 { return none }

  circle = try fit_circle(points)
  is_arc = circle.radius <= min(max_radius, F64(points.size) * step / least_turn)
    and smooth.slope_at(start).dot(start.way_to(circle.center)) > 0.0
  if is_arc { Arc { points, circle } } else { none }
}

// Keeps to the level of `start`, and goes each way for as long as the edge turns toward its high
// side.
fn follow(smooth: Plane, start: Point, max_radius: F64) -> List<Point> {
  var points: List<Point> = [start]
  level = smooth.sample(start)
  for sense in [1.0, -1.0] {
    var point = start, uphill = smooth.slope_at(start).unit()
    var length = 0.0, turn = 0.0, most_turn = 0.0, kept = points.size
    while turn < enough_turn and turn > max(most_turn, length / max_radius) - wobble {
      ahead = uphill.quarter_turned()
      point = point.moved(ahead, sense * step)
      slope = smooth.slope_at(point)
      off_course = (level - smooth.sample(point)) / slope.length()
      is_same_edge = off_course.abs() < step and slope.dot(uphill) > 0.0
      if not (is_same_edge and smooth.has(point)) { break }

      uphill = slope.unit()
      point = point.moved(uphill, off_course)
      points.push(point)
      length += step
      turn -= sense * uphill.dot(ahead)
      if turn > most_turn { (most_turn, kept) = (turn, points.size) }
    }

    points.truncate(kept)
  }

  points
}
