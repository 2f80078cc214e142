// Fills irregular spots with circles, so that each one overlaps whatever it runs into.
import ./geometry { Area, Circle, Point }
import ./outline { Tracer, ray_count, ways }
import ./plane { Plane }
import ./rows { Points }

// The circles are grown by this many pixels, so that those that only touch are joined.
pub const margin = 1.0

// A circle isn't begun within this share of another's radius.
const spacing = 0.6

// A circle is measured, and its neighbors are begun, in this many directions.
const spoke_count = 12
const spokes = Points<48>.of(k => ways.at(k % spoke_count * ray_count / spoke_count))

// `spokes` has each direction four times, for as many steps along it.
const spoke_steps = List.filled_by(48, k => F64(k / spoke_count))

// A point in an irregular spot. The spot is what's higher than `level`, within `reach` pixels.
pub data Seed { origin: Point, level: F64, reach: F64 }

// One circle of a filling, and the level of its seed.
pub data Piece { circle: Circle, level: F64 }

// `taken` has a bit for each pixel where no more circles may begin. It's shared by all of the
// seeds, or a wide tangle with thousands of peaks would be filled thousands of times.
type Cover { smooth: Plane, taken: List<u64>, pieces: List<Piece> = [] }

// Every seed ends up inside a circle. The filling stops where a spot is narrower than `min_width`.
//
// One level doesn't suit a whole slide, so a seed only reaches so far. But a long strip may have no
// other peak, so `reseed` is asked for a new seed wherever a spot goes on beyond that.
pub fn fill(
  smooth: Plane,
  seeds: [Seed],
  min_width: F64,
  reseed: fn(Circle) -> Seed?,
) -> List<Piece> {
  var cover = Cover {
    smooth: copy smooth,
    taken: List.filled((smooth.width * smooth.height).ceil_div(64), u64(0)),
  }

  // The lowest level goes first, as it reaches the most.
  var frontier = List<Circle>()
  for seed in seeds.sorted_by(each => each.level) {
    frontier.append(cover.spread(seed, min_width / 2.0))
  }

  while frontier.pop() is some(piece) {
    if cover.is_free(piece.center) and reseed(piece) is some(seed) {
      frontier.append(cover.spread(seed, min_width / 2.0))
    }
  }

  cover.pieces.map(piece => Piece { ..piece, circle: grown(piece.circle) })
}

pub fn grown(circle: Circle) -> Circle { Circle { ..circle, radius: circle.radius + margin } }

// Returns the circles that would have fitted, but are beyond the seed's reach.
fn Cover.spread(edit self, seed: Seed, min_radius: F64) -> List<Circle> {
  if not @is_free(seed.origin) { return [] }

  @move_to(seed.origin, 16.0)
  var next = @pieces.size, frontier = List<Circle>()
  @add(Circle { center: seed.origin, radius: max(@clearance(seed, seed.origin), min_radius) }, seed)
  while next < @pieces.size {
    parent = @pieces[next].circle
    next += 1
    @move_to(parent.center, 2.0 * parent.radius + 2.0)
    for i in 0..spoke_count {
      center = parent.center.moved(spokes.at(i), 0.8 * parent.radius)
      if not @is_free(center) { continue }

      piece = Circle { center, radius: @clearance(seed, center) }
      if piece.radius < min_radius { continue }
      if center.distance_to(seed.origin) > seed.reach {
        frontier.push(piece)
      } else {
        @add(piece, seed)
      }
    }
  }

  frontier
}

// Has the plane hold what's around a point, with room to go on for a while.
fn Cover.move_to(edit self, point: Point, reach: F64) {
  if not @smooth.holds(Area.around(point, reach)) {
    @smooth.hold(Area.around(point, 1.5 * reach + 16.0))
  }
}

fn Cover.is_free(self, point: Point) -> Bool {
  if not @smooth.has(point) { return false }

  at = point.y.to_int_clamped() * @smooth.width + point.x.to_int_clamped()
  not rows.has(@taken[at / 64], at % 64)
}

fn Cover.add(edit self, circle: Circle, seed: Seed) {
  @pieces.push(Piece { circle, level: seed.level })
  (width, height) = (@smooth.width, @smooth.height)
  (center, radius) = (circle.center, spacing * circle.radius)
  for y in (center.y - radius).to_int_clamped(0, height)..(center.y + radius + 1.0).to_int_clamped(
    0,
    height,
  ) {
    half = max(radius * radius - (F64(y) + 0.5 - center.y).powi(2), 0.0).sqrt()
    left = (center.x - half).round().to_int_clamped(0, width)
    right = (center.x + half).round().to_int_clamped(0, width)
    (start, end) = (y * width + left, y * width + right)
    for word in start / 64..end.ceil_div(64) {
      @taken[word] |= rows.first(end - 64 * word) & ~rows.first(max(start - 64 * word, 0))
    }
  }
}

// The distance from a point to the nearest edge, which is 0 outside the spot.
fn Cover.clearance(self, seed: Seed, point: Point) -> F64 {
  tracer = Tracer { smooth: @smooth, level: seed.level, reach: seed.reach }
  var nearest = min(tracer.reach, F64(max(tracer.smooth.width, tracer.smooth.height)))
  if first_edge(tracer, point, nearest) is some(length) { return length }

  for i in 0..spoke_count {
    ray = Tracer { ..tracer, reach: nearest }.follow(point, spokes.at(i))
    if ray.end is not :unseen { nearest = min(nearest, ray.length) }
  }

  nearest
}

// The same, by following all of the spokes at once, as far as the first step that leaves the spot.
// Returns none near the picture's edge or the limit, or if an earlier spoke might have hidden it.
simd fn first_edge(tracer: Tracer, point: Point, limit: F64) -> F64? {
  var start = 0.0, lasts = [0.0; spoke_count]
  while start + 4.0 < limit and tracer.smooth.has_around(point, start + 4.0) {
    heights = tracer.smooth.sample_row(
      Points<48>.of(k => point.moved(spokes.at(k), start + spoke_steps[k]))
    )
    low = rows.mask<48>(k => heights[k] < tracer.level)
    if low == 0 {
      for k in 0..spoke_count { lasts[k] = heights[48 - spoke_count + k] }
      start += 4.0
      continue
    }

    // A ray is hollow if both of its first steps are outside the spot.
    at = low.trailing_zeros()
    (length, spoke) = (start + F64(at / spoke_count), at % spoke_count)
    if length == 0.0 {
      return if rows.has(low, spoke_count) { 0.0 } else { none }
    }

    last = if at < spoke_count { lasts[spoke] } else { heights[at - spoke_count] }
    edge = tracer.crossing(length, last, heights[at])
    is_clear = heights[at - spoke..at].all(height => height > tracer.level + 0.001)
    return if is_clear and edge < length { edge } else { none }
  }

  none
}
