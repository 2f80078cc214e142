// Fills irregular spots with circles, so that each one overlaps whatever it runs into.
import ./geometry { Area, Circle, Point }
import ./outline { Tracer, ray_count, ways }
import ./plane { Plane }

// The circles are grown by this many pixels, so that those that only touch are joined.
const margin = 1.0

// A circle isn't begun within this share of another's radius.
const spacing = 0.6

// A point in an irregular spot. The spot is what's higher than `level`, within `reach` pixels.
pub data Seed { origin: Point, level: F64, reach: F64 }

// `is_taken` marks the pixels where no more circles may begin. It's shared by all of the seeds, or
// a wide tangle with thousands of peaks would be filled thousands of times.
type Cover { smooth: Plane, is_taken: List<Bool>, circles: List<Circle> = [] }

// Every seed ends up inside a circle. The filling stops where a spot is narrower than `min_width`.
//
// One level doesn't suit a whole slide, so a seed only reaches so far. But a long strip may have no
// other peak, so `reseed` is asked for a new seed wherever a spot goes on beyond that.
pub fn fill(
  smooth: Plane,
  seeds: [Seed],
  min_width: F64,
  reseed: fn(Circle) -> Seed?,
) -> List<Circle> {
  var cover = Cover {
    smooth: copy smooth,
    is_taken: List.filled(smooth.width * smooth.height, false),
  }

  // The lowest level goes first, as it reaches the most.
  var frontier = List<Circle>()
  for seed in seeds.sorted_by(each => each.level) {
    frontier.append(cover.spread(seed, min_width / 2.0))
  }

  while frontier.pop() is some(piece) {
    if cover.is_free(piece.center) and reseed(piece) is some(seed) {
      frontier.append(cover.spread(seed, min_width / 2.0))
    }
  }

  cover.circles.map(circle => grown(circle))
}

pub fn grown(circle: Circle) -> Circle { Circle { ..circle, radius: circle.radius + margin } }

// Returns the circles that would have fitted, but are beyond the seed's reach.
fn Cover.spread(edit self, seed: Seed, min_radius: F64) -> List<Circle> {
  if not @is_free(seed.origin) { return [] }

  @move_to(seed.origin, 16.0)
  var next = @circles.size, frontier = List<Circle>()
  @add(Circle { center: seed.origin, radius: max(@clearance(seed, seed.origin), min_radius) })
  while next < @circles.size {
    parent = @circles[next]
    next += 1
    @move_to(parent.center, 2.0 * parent.radius + 2.0)
    for i in 0..ray_count by 4 {
      center = parent.center.moved(ways.at(i), 0.8 * parent.radius)
      if not @is_free(center) { continue }

      piece = Circle { center, radius: @clearance(seed, center) }
      if piece.radius < min_radius { continue }
      if center.distance_to(seed.origin) > seed.reach { frontier.push(piece) } else { @add(piece) }
    }
  }

  frontier
}

// Has the plane hold what's around a point, with room to go on for a while.
fn Cover.move_to(edit self, point: Point, reach: F64) {
  if not @smooth.holds(Area.around(point, reach)) {
    @smooth.hold(Area.around(point, 1.5 * reach + 16.0))
  }
}

fn Cover.is_free(self, point: Point) -> Bool {
  @smooth.has(point)
    and not @is_taken[point.y.to_int_clamped() * @smooth.width + point.x.to_int_clamped()]
}

fn Cover.add(edit self, circle: Circle) {
  @circles.push(circle)
  (width, height) = (@smooth.width, @smooth.height)
  (center, radius) = (circle.center, spacing * circle.radius)
  for y in (center.y - radius).to_int_clamped(0, height)..(center.y + radius + 1.0).to_int_clamped(
    0,
    height,
  ) {
    half = max(radius * radius - (F64(y) + 0.5 - center.y).powi(2), 0.0).sqrt()
    left = (center.x - half).round().to_int_clamped(0, width)
    right = (center.x + half).round().to_int_clamped(0, width)
    @is_taken[y * width + left..y * width + right].fill(true)
  }
}

// The distance from a point to the nearest edge, which is 0 outside the spot.
fn Cover.clearance(self, seed: Seed, point: Point) -> F64 {
  tracer = Tracer { smooth: @smooth, level: seed.level, reach: seed.reach }
  var nearest = min(tracer.reach, F64(max(tracer.smooth.width, tracer.smooth.height)))
  for i in 0..ray_count by 4 {
    ray = Tracer { ..tracer, reach: nearest }.follow(point, ways.at(i))
    if ray.end is not :unseen { nearest = min(nearest, ray.length) }
  }

  nearest
}
