// Traces a spot's outline, by following rays from its center until they reach the background.
import ./geometry { Circle, Point, direction }
import ./lines { Line }
import ./plane { Plane }
import ./rows { Points }

pub const ray_count = 48
pub const ways: List<Point> = List.filled_by(ray_count, i => direction(F64(i) / F64(ray_count)))

// How far a blurred edge shows beyond its true place, in pixels.
pub const blur_reach = 2.0

// How high the plane is inside a spot, and around it.
pub data Levels { inside: F64, background: F64 }

pub fn Levels.contrast(self) -> F64 { @inside - @background }

// The level that's a share of the way up from the background.
pub fn Levels.at(self, share: F64) -> F64 { @background + share * @contrast() }

// These are quantiles, so that a nucleus, a line or the neighbors don't shift them. In a crowd,
// most of what's around a cell is other cells, so the background is a low one.
pub fn levels_of(smooth: Plane, circle: Circle) -> Levels {
  Levels {
    inside: height_inside(smooth, circle, 0.5),
    background: quantile_on_rings(smooth, circle, outer_rings, 0.2),
  }
}

// How high a share of a spot's body is at most.
pub fn height_inside(smooth: Plane, circle: Circle, share: F64) -> F64 {
  quantile_on_rings(smooth, circle, inner_rings, share)
}

// Sixteen points on each of three rings, whose radii are shares of the spot's.
const ring_ways = Points<48>.of(k => direction(F64(3 * (k % 16)) / F64(ray_count)))
const inner_rings = List.filled_by(48, k => [0.4, 0.65, 0.75][k / 16])
const outer_rings = List.filled_by(48, k => [1.4, 1.8, 2.3][k / 16])

inline fn on_rings(smooth: Plane, circle: Circle, rings: [F64]) -> [F64; 48] {
  require rings.size == 48

  smooth.sample_row(
    Points<48>.of(k => circle.center.moved(ring_ways.at(k), rings[k] * circle.radius))
  )
}

simd fn quantile_on_rings(smooth: Plane, circle: Circle, rings: [F64], share: F64) -> F64 {
  rows.row_quantile(on_rings(smooth, circle, rings), 48, share)
}

// How a ray ended.
pub type End =
  | edge    // It found the outline, or went as far as it may.
  | unseen  // It left the picture first, or a line hides its end.
  | hollow  // It never got into the spot.

pub data Ray { end: End, length: F64 }

// Follows rays through what's higher than `level`, for at most `reach` pixels. It can't see what's
// under `lines`.
pub data Tracer { smooth: read Plane, level: F64, reach: F64, lines: [Line] = [] }

// `radius` is the length that's expected. The ray may be below the level for the first part of
// that, as in a red cell's pale center.
pub fn Tracer.follow(self, from: Point, way: Point, radius: F64 = 0.0) -> Ray {
  var length = 0.0, last_inside: F64? = none, was_hidden = false
  while length < @reach {
    point = from.moved(way, length)
    value = @smooth.sample(point)
    is_in_view = @smooth.has(point)
    if is_in_view and lines.hide(@lines, point) {
      // A line is no excuse for a ray that has already gone too far.
      if length > radius + 3.0 and last_inside is not none { return Ray { end: :edge, length } }
      if length > radius + 1.0 { return Ray { end: :unseen, length } }
      (last_inside, was_hidden) = (none, true)
    } else if is_in_view and value >= @level {
      last_inside = value
    } else if last_inside is some(last) {
      if not is_in_view { return Ray { end: :unseen, length: length - 1.0 } }
      return Ray { end: :edge, length: length - (@level - value) / (last - value) }
    } else if length > 0.7 * radius {
      // The edge may be under the line that was just passed, unless that's far too soon.
      is_unseen = not is_in_view or (was_hidden and length > radius - blur_reach)
      return Ray { end: if is_unseen { :unseen } else { :hollow }, length: 0.0 }
    }

    length += 1.0
  }

  Ray { end: :edge, length: @reach }
}

// Returns a ray for each of `ways`.
pub fn Tracer.trace(self, circle: Circle) -> List<Ray> {
  ways.map(way => @follow(circle.center, way, circle.radius))
}

// Looks across the lines that hide parts of a circle's outline. Returns the points where the spot
// goes on beyond them.
pub fn Tracer.beyond_lines(self, circle: Circle) -> List<Point> {
  widest = @lines.map(line => 2.0 * line.margin).max() else return []
  ways.filter_map(way => {
    var length = circle.radius, was_hidden = false
    while length < circle.radius + 2.0 * widest {
      point = circle.center.moved(way, length)
      if lines.hide(@lines, point) {
        was_hidden = true
      } else if not @smooth.has(point) or @smooth.sample(point) < @level {
        break
      } else if was_hidden and length >= circle.radius + blur_reach {
        return point
      }

      length += 0.5
    }

    none
  })
}

// The points where the rays found the outline.
pub fn edge_points(center: Point, rays: [Ray]) -> List<Point> {
  var points = List<Point>()
  for i, ray in rays {
    if ray.end is :edge { points.push(center.moved(ways[i], ray.length)) }
  }

  points
}
