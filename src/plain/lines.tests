// Finds the thin lines that pass by a spot: scratches, and a grid that's printed on the slide. A
// cell on a line would look like a clump unless the part of its outline that the line hides is left
// out.
import math { tau }
import ../geometry { Circle, Point, direction }
import ./plane { Plane }

// `margin` is how far the line reaches on each side of its middle, with its blur.
pub data Line { through: Point, along: Point, margin: F64 }

pub fn Line.covers(self, point: Point) -> Bool {
  ((point.x - @through.x) * @along.y - (point.y - @through.y) * @along.x).abs() < @margin
}

pub fn hide(passing: [Line], point: Point) -> Bool { passing.any(line => line.covers(point)) }

// What to look for. A line stands at least `min_height` above both of its sides, or below them. One
// that's below has to be below the background too, or it may just be the gap between two cells.
pub data Search { smooth: read Plane, background: F64, min_height: F64, max_width: F64 }

// A line has to run straight for this many pixels each way from where it's noticed.
const half_run = 6

const slope_count = 60

const slopes: List<Point> =
  List.filled_by(slope_count, i => direction(F64(i) / F64(2 * slope_count)))

// Looks for lines where they cross two rings outside the spot, since a neighbor may block one.
pub fn Search.around(self, circle: Circle) -> List<Line> {
  inner = circle.radius + F64(half_run) + 1.0
  @on_ring(circle.center, inner) + @on_ring(circle.center, inner + F64(half_run))
}

fn Search.on_ring(self, center: Point, radius: F64) -> List<Line> {
  count = (tau * radius).to_int(1) else panic("a spot's size is finite")
  ring = List.filled_by(count, i => center.moved(direction(F64(i) / F64(count)), radius))
  values = ring.map(point => @smooth.sample(point))
  side = @max_width.to_int_clamped(1, count / 4)
  var found = List<Line>()
  for i, value in values {
    (before, after) = (values[(i + count - 1) % count], values[(i + 1) % count])
    (left, right) = (values[(i + count - side) % count], values[(i + side) % count])
    height = if value > before and value >= after {
      max(value - max(left, right), 0.0)
    } else if value < before and value <= after {
      min(value - min(min(left, right), @background), 0.0)
    } else {
      0.0
    }

    if height.abs() >= @min_height
        and @smooth.has(ring[i])
        and @line_at(ring[i], height) is some(line) {
      found.push(line)
    }
  }

  found
}

// Returns the line through a point that's `height` above its surroundings, if there is one.
fn Search.line_at(self, point: Point, height: F64) -> Line? {
  ridge = Ridge { smooth: @smooth, foot: @smooth.sample(point) - height, height }
  along = slopes.max_by(slope => ridge.run(point, slope).sum()) else panic("there are slopes")
  if ridge.run(point, along).any(share => share < 0.5) { return none }

  across = along.quarter_turned()
  left = try ridge.flank(point, across, @max_width)
  right = try ridge.flank(point, across.reversed(), @max_width)
  if left + right > @max_width { return none }

  Line {
    through: point.moved(across, (left - right) / 2.0),
    along,
    margin: (left + right) / 2.0 + 1.0,
  }
}

type Ridge { smooth: read Plane, foot: F64, height: F64 }

// This is 1 on the ridge, and 0 beside it. It goes no higher, or a nearby cell would turn the line.
fn Ridge.share_at(self, point: Point) -> F64 { min((@smooth.sample(point) - @foot) / @height, 1.0) }

// The ridge's share at a few points on each side of `point`.
fn Ridge.run(self, point: Point, along: Point) -> [F64; 6] {
  var shares = [0.0; 6]
  for i, part in [-1.0, -0.7, -0.4, 0.4, 0.7, 1.0] {
    shares[i] = @share_at(point.moved(along, part * F64(half_run)))
  }

  shares
}

// How far it is to where the ridge has fallen to half of its height.
fn Ridge.flank(self, point: Point, way: Point, limit: F64) -> F64? {
  var distance = 0.0
  while @share_at(point.moved(way, distance)) > 0.5 {
    if distance > limit { return none }
    distance += 0.25
  }

  distance - 0.125
}
