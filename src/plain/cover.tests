// Fills irregular spots with circles, so that each one overlaps whatever it runs into.
import ../cover { Piece }
import ../geometry { Circle, Point }
import ./outline { Tracer, ray_count, ways }
import ./plane { Plane }

// The circles are grown by this many pixels, so that those that only touch are joined.
const margin = 1.0

// A circle isn't begun within this share of another's radius.
const spacing = 0.6

// A point in an irregular spot. The spot is what's higher than `level`, within `reach` pixels.
pub data Seed { origin: Point, level: F64, reach: F64 }

// `is_taken` marks the pixels where no more circles may begin. It's shared by all of the seeds, or
// a wide tangle with thousands of peaks would be filled thousands of times.
type Cover { smooth: read Plane, is_taken: List<Bool>, pieces: List<Piece> = [] }

// Every seed ends up inside a circle. The filling stops where a spot is narrower than `min_width`.
//
// One level doesn't suit a whole slide, so a seed only reaches so far. But a long strip may have no
// other peak, so `reseed` is asked for a new seed wherever a spot goes on beyond that.
pub fn fill(
  smooth: Plane,
  seeds: [Seed],
  min_width: F64,
  reseed: fn(Circle) -> Seed?,
) -> List<Piece> {
  var cover = Cover { smooth, is_taken: List.filled(smooth.values.size, false) }

  // The lowest level goes first, as it reaches the most.
  var frontier = List<Circle>()
  for seed in seeds.sorted_by(each => each.level) {
    frontier.append(cover.spread(seed, min_width / 2.0))
  }

  while frontier.pop() is some(piece) {
    if cover.is_free(piece.center) and reseed(piece) is some(seed) {
      frontier.append(cover.spread(seed, min_width / 2.0))
    }
  }

  cover.pieces.map(piece => Piece { ..piece, circle: grown(piece.circle) })
}

pub fn grown(circle: Circle) -> Circle { Circle { ..circle, radius: circle.radius + margin } }

// Returns the circles that would have fitted, but are beyond the seed's reach.
fn Cover.spread(edit self, seed: Seed, min_radius: F64) -> List<Circle> {
  if not @is_free(seed.origin) { return [] }

  tracer = Tracer { smooth: @smooth, level: seed.level, reach: seed.reach }
  var next = @pieces.size, frontier = List<Circle>()
  @add(
    Circle { center: seed.origin, radius: max(clearance(tracer, seed.origin), min_radius) },
    seed,
  )
  while next < @pieces.size {
    parent = @pieces[next].circle
    next += 1
    for i in 0..ray_count by 4 {
      center = parent.center.moved(ways[i], 0.8 * parent.radius)
      if not @is_free(center) { continue }

      piece = Circle { center, radius: clearance(tracer, center) }
      if piece.radius < min_radius { continue }
      if center.distance_to(seed.origin) > seed.reach {
        frontier.push(piece)
      } else {
        @add(piece, seed)
      }
    }
  }

  frontier
}

fn Cover.is_free(self, point: Point) -> Bool {
  @smooth.has(point)
    and not @is_taken[point.y.to_int_clamped() * @smooth.width + point.x.to_int_clamped()]
}

fn Cover.add(edit self, circle: Circle, seed: Seed) {
  @pieces.push(Piece { circle, level: seed.level })
  (width, height) = (@smooth.width, @smooth.height)
  (center, radius) = (circle.center, spacing * circle.radius)
  for y in (center.y - radius).to_int_clamped(0, height)..(center.y + radius + 1.0).to_int_clamped(
    0,
    height,
  ) {
    half = max(radius * radius - (F64(y) + 0.5 - center.y).powi(2), 0.0).sqrt()
    left = (center.x - half).round().to_int_clamped(0, width)
    right = (center.x + half).round().to_int_clamped(0, width)
    @is_taken[y * width + left..y * width + right].fill(true)
  }
}

// The distance from a point to the nearest edge, which is 0 outside the spot.
fn clearance(tracer: Tracer, point: Point) -> F64 {
  var nearest = min(tracer.reach, F64(max(tracer.smooth.width, tracer.smooth.height)))
  for i in 0..ray_count by 4 {
    ray = Tracer { ..tracer, reach: nearest }.follow(point, ways[i])
    if ray.end is not :unseen { nearest = min(nearest, ray.length) }
  }

  nearest
}
