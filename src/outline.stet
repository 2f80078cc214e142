// Traces a spot's outline, by following rays from its center until they reach the background.
import ./criteria { Criteria }
import ./geometry { Circle, Point, direction }
import ./lines { Line }
import ./plane { Plane }
import ./rows { Points }

pub const ray_count = 48
pub const ways = Points<ray_count>.of(k => direction(F64(k) / F64(ray_count)))
const all_rays = rows.first(ray_count)

// How far a blurred edge shows beyond its true place, in pixels.
pub const blur_reach = 2.0

// How high the plane is inside a spot, and around it.
pub data Levels { inside: F64, background: F64 }

pub fn Levels.contrast(self) -> F64 { @inside - @background }

// The level that's a share of the way up from the background.
pub fn Levels.at(self, share: F64) -> F64 { @background + share * @contrast() }

// These are quantiles, so that a nucleus, a line or the neighbors don't shift them. In a crowd,
// most of what's around a cell is other cells, so the background is a low one.
pub fn levels_of(smooth: Plane, circle: Circle) -> Levels { Rings(smooth, circle).levels() }

// The heights on three rings in a spot's body, and then on three around it.
pub type Rings { heights: [F64; 96] }

pub simd fn Rings.new(smooth: Plane, circle: Circle) -> Rings {
  points = Points<96>.of(k => circle.center.moved(ring_ways.at(k), ring_radii[k] * circle.radius))
  Rings { heights: smooth.sample_row(points) }
}

pub fn Rings.levels(self) -> Levels {
  Levels { inside: @inside(0.5), background: @quantile(48, 0.2) }
}

// How high a share of the body is at most.
pub fn Rings.inside(self, share: F64) -> F64 { @quantile(0, share) }

simd fn Rings.quantile(self, first: Int, share: F64) -> F64 {
  require first == 0 or first == 48

  var row = [0.0; 48]
  for k in 0..48 { row[k] = @heights[first + k] }
  rows.row_quantile(row, 48, share)
}

// Which of `ways` the spot seems to go on farthest along, as a line would.
fn Rings.longest_way(self) -> Int {
  var best = 0, most = -F64.infinity()
  for k in 0..8 {
    sum = @heights[48 + k] + @heights[56 + k] + @heights[80 + k] + @heights[88 + k]
    (best, most) = (if sum > most { k } else { best }, rows.higher(sum, most))
  }

  3 * best
}

// Each ring has sixteen points, and its radius is a share of the spot's.
const ring_ways = Points<96>.of(k => ways.at(3 * (k % 16)))
const ring_radii = List.filled_by(96, k => [0.4, 0.65, 0.75, 1.4, 1.8, 2.3][k / 16])

// How a ray ended.
pub type End =
  | edge    // It found the outline, or went as far as it may.
  | unseen  // It left the picture first, or a line hides its end.
  | hollow  // It never got into the spot.

pub data Ray { end: End, length: F64 }

// Follows rays through what's higher than `level`, for at most `reach` pixels. It can't see what's
// under `lines`.
pub data Tracer { smooth: read Plane, level: F64, reach: F64, lines: [Line] = [] }

// How far a ray has come. `last_inside` is the height at its last step, if that was in the spot.
type Progress { length: F64 = 0.0, last_inside: F64? = none, was_hidden: Bool = false }

// A ray is sampled this many steps at a time.
const stride = 16
const stride_steps = List.filled_by(stride, k => F64(k))

// `radius` is the length that's expected. The ray may be below the level for the first part of
// that, as in a red cell's pale center.
pub fn Tracer.follow(self, from: Point, way: Point, radius: F64 = 0.0) -> Ray {
  @follow_on(from, way, radius, Progress {})
}

simd fn Tracer.follow_on(self, from: Point, way: Point, radius: F64, progress: Progress) -> Ray {
  var length = progress.length, last_inside = progress.last_inside, was_hidden = progress.was_hidden
  while length < @reach {
    points = Points<stride>.of(k => from.moved(way, length + stride_steps[k]))
    values = @smooth.sample_row(points)
    in_view = @smooth.has_each(points)
    hidden = in_view & lines.hide_each(@lines, points)
    high = in_view & ~hidden & rows.mask<stride>(k => values[k] >= @level)
    var step = 0
    while step < stride and length < @reach {
      if rows.has(high, step) {
        run = (~(high >> step)).trailing_zeros()
        last_inside = values[step + run - 1]
        (step, length) = (step + run, length + F64(run))
        continue
      }

      if rows.has(hidden, step) {
        // A line is no excuse for a ray that has already gone too far.
        if length > radius + 3.0 and last_inside is not none { return Ray { end: :edge, length } }
        if length > radius + 1.0 { return Ray { end: :unseen, length } }
        (last_inside, was_hidden) = (none, true)
      } else if last_inside is some(last) {
        if not rows.has(in_view, step) { return Ray { end: :unseen, length: length - 1.0 } }
        return Ray { end: :edge, length: @crossing(length, last, values[step]) }
      } else if length > 0.7 * radius {
        // The edge may be under the line that was just passed, unless that's far too soon.
        is_unseen = not rows.has(in_view, step) or (was_hidden and length > radius - blur_reach)
        return Ray { end: if is_unseen { :unseen } else { :hollow }, length: 0.0 }
      }

      (step, length) = (step + 1, length + 1.0)
    }
  }

  Ray { end: :edge, length: @reach }
}

// Where a ray fell through the level, if it had `value` at `length` and `last` a step before.
pub inline fn Tracer.crossing(self, length: F64, last: F64, value: F64) -> F64 {
  length - (@level - value) / (last - value)
}

// One chord through a point, and the least that another can be.
pub data Cross { narrow: F64, long: F64 }

// The steps from 0 to 7 each way across a line, and from 1 to 16 each way along it.
const cross_steps = List.filled_by(48, k => F64(if k < 16 { k % 8 } else { k % 16 + 1 }))

// Follows just four of the rays, since most peaks are on thin lines, and those four show it.
// Returns none unless a trace would have these chords, and no hollow ray. This doesn't look at
// `lines`.
pub simd fn Tracer.cross(self, center: Point, rings: Rings) -> Cross? {
  first = rings.longest_way()
  (along, back) = (ways.at(first), ways.at(first + ray_count / 2))
  (left, right) = (ways.at(first + ray_count / 4), ways.at((first + 3 * ray_count / 4) % ray_count))
  has_edge = @smooth.has_around(center.moved(along, @reach), 0.0)
    or @smooth.has_around(center.moved(back, @reach), 0.0)
  if not (has_edge and @reach >= 16.0 and @smooth.has_around(center, 16.0)) { return none }

  var points = Points<48>.zeros()
  for k in 0..8 { points.put(k, center.moved(left, cross_steps[k])) }
  for k in 8..16 { points.put(k, center.moved(right, cross_steps[k])) }
  for k in 16..32 { points.put(k, center.moved(along, cross_steps[k])) }
  for k in 32..48 { points.put(k, center.moved(back, cross_steps[k])) }
  heights = @smooth.sample_row(points)
  low = ~rows.mask<48>(k => heights[k] >= @level)
  (to_left, to_right) = (u8.wrap(low).trailing_zeros(), u8.wrap(low >> 8).trailing_zeros())
  if not (0 < to_left < 8 and 0 < to_right < 8) { return none }

  Cross {
    narrow: @crossing(F64(to_left), heights[to_left - 1], heights[to_left])
      + @crossing(F64(to_right), heights[7 + to_right], heights[8 + to_right]),
    long: F64(u16.wrap(low >> 16).trailing_zeros() + u16.wrap(low >> 32).trailing_zeros()),
  }
}

// The samples around a circle's center at each step from `first` on, which traces at several levels
// can share. Up to that step, every ray is known to be in the spot.
pub type Fan { pub readonly circle: Circle, first: Int, steps: List<[F64; ray_count]> = [] }

// It's for levels up to `highest`.
pub fn Fan.new(smooth: Plane, circle: Circle, highest: F64) -> Fan {
  var fan = Fan { circle, first: smooth.solid_radius(circle.center, circle.radius, highest) }
  fan.steps.reserve_exact(10)
  fan
}

// A ray for each of `ways`. Those that are in neither mask are unseen.
pub data Rays { lengths: [F64; ray_count], edges: u64 = 0, hollows: u64 = 0 }

pub fn Rays.at(self, k: Int) -> Ray {
  end: End = if rows.has(@edges, k) {
    :edge
  } else if rows.has(@hollows, k) {
    :hollow
  } else {
    :unseen
  }

  Ray { end, length: @lengths[k] }
}

// Follows all of the rays a step at a time, by the same rules as `follow`, until few are left.
pub simd fn Tracer.trace(self, edit fan: Fan) -> Rays {
  (center, radius) = (fan.circle.center, fan.circle.radius)
  var rays = Rays { lengths: [0.0; ray_count] }, step = 0
  var going = all_rays, inside: u64 = 0, were_hidden: u64 = 0
  while going != 0 and F64(fan.first + step) < @reach {
    length = F64(fan.first + step)
    points = ways.from(center, length)
    if step == fan.steps.size {
      if going.count_ones() <= (if length > radius + 3.0 { 12 } else { 2 }) { break }
      fan.steps.push(@smooth.sample_row(points))
    }

    (values, lasts) = (fan.steps[step], fan.steps[max(step - 1, 0)])
    in_view = if @smooth.has_around(center, length) { all_rays } else { @smooth.has_each(points) }
    hidden = going & in_view & lines.hide_each(@lines, points)
    high = going & in_view & ~hidden & rows.mask<ray_count>(k => values[k] >= @level)
    low = going & ~hidden & ~high
    if length > radius + 1.0 {
      rows.each_place(hidden, k => { rays.lengths[k] = length })
      if length > radius + 3.0 { rays.edges |= hidden & inside }
      going &= ~hidden
    }

    rows.each_place(low & inside & ~in_view, k => { rays.lengths[k] = length - 1.0 })
    rows.each_place(low & inside & in_view, k => {
      rays.lengths[k] = @crossing(length, lasts[k], values[k])
    })

    rays.edges |= low & inside & in_view
    going &= ~(low & inside)
    if length > 0.7 * radius {
      excused = if length > radius - blur_reach { were_hidden } else { 0 }
      rays.hollows |= low & ~inside & in_view & ~excused
      going &= ~low
    }

    (inside, were_hidden) = (high, were_hidden | hidden)
    step += 1
  }

  rows.each_place(going, k => {
    ray = @follow_on(center, ways.at(k), radius, Progress {
      length: F64(fan.first + step),
      last_inside: if rows.has(inside, k) { fan.steps[step - 1][k] } else { none },
      was_hidden: rows.has(were_hidden, k),
    })

    rays.lengths[k] = ray.length
    rays.edges |= u64(Int(ray.end is :edge)) << k
    rays.hollows |= u64(Int(ray.end is :hollow)) << k
  })

  rays
}

// Looks across the lines that hide parts of a circle's outline. Returns the points where the spot
// goes on beyond them.
pub simd fn Tracer.beyond_lines(self, circle: Circle) -> List<Point> {
  widest = @lines.map(line => 2.0 * line.margin).max() else return []
  var length = circle.radius, going = all_rays, were_hidden: u64 = 0
  var found: u64 = 0, lengths = [0.0; ray_count]
  while going != 0 and length < circle.radius + 2.0 * widest {
    points = ways.from(circle.center, length)
    hidden = going & lines.hide_each(@lines, points)
    clear = going & ~hidden
    var high: u64 = 0
    if clear.count_ones() > 6 {
      values = @smooth.sample_row(points)
      high = clear & @smooth.has_each(points) & rows.mask<ray_count>(k => values[k] >= @level)
    } else {
      rows.each_place(clear, k => {
        point = circle.center.moved(ways.at(k), length)
        high |= u64(Int(@smooth.has(point) and @smooth.sample(point) >= @level)) << k
      })
    }

    beyond = if length >= circle.radius + blur_reach { high & were_hidden } else { 0 }
    rows.each_place(beyond, k => { lengths[k] = length })
    (found, going, were_hidden) = (found | beyond, hidden | (high & ~beyond), were_hidden | hidden)
    length += 0.5
  }

  points_at(circle.center, lengths, found)
}

// The points where the rays found the outline.
pub fn Rays.edge_points(self, center: Point) -> List<Point> { points_at(center, @lengths, @edges) }

fn points_at(center: Point, lengths: [F64; ray_count], chosen: u64) -> List<Point> {
  var rest = chosen
  List.filled_by(chosen.count_ones(), _ => {
    k = rest.trailing_zeros()
    rest &= rest - 1
    center.moved(ways.at(k), lengths[k])
  })
}

// The lines that pass by a spot, and may hide part of its outline.
pub fn lines_around(
  smooth: Plane,
  circle: Circle,
  levels: Levels,
  criteria: Criteria,
) -> List<Line> {
  // A line that's fainter than this doesn't move the outline enough to matter.
  min_height = max(0.12 * levels.contrast(), 0.4 * criteria.min_contrast)
  lines.Search {
    smooth,
    background: levels.background,
    min_height,
    max_width: min(criteria.line_width(), F64(smooth.width + smooth.height)),
  }.around(circle)
}
