// Finds the rims of cells that are drawn as outlines. Each is grown from an arc of its outer edge,
// so it's still found when lines or other cells cut it into pieces.
import math { tau }
import ./arcs
import ./geometry { Area, Circle, Point, Fit, direction, fit_circle }
import ./outline { Levels, blur_reach, ray_count, ways }
import ./plane { Plane }
import ./rows { Points, quantile }

// What a ray from a rim's center meets where the rim should be.
pub type Crossing =
  | rim(outer: Point, inner: Point?)  // It has no inner edge if it's solid to the center.
  | lost(Point)                       // There's a break, or something covers the outer edge.

// All or part of a rim.
pub data Rim {
  circle: Circle,             // its outer edge, as blurred
  bleed: F64,                 // how far the blur has moved that edge out
  levels: Levels,             // those of the blurred rim, and of the slide around it
  crossings: List<Crossing>,  // one for each ray that stays in the picture
  curved: List<Point>,        // where the outer edge bends with the circle, as no line's does
  is_closed: Bool,            // whether there's ink nearly all around, even if it's another's
}

// The rays are close enough together that a break can't slip between them.
pub fn rays_for(circle: Circle) -> Int {
  max(ray_count, (tau * circle.radius / 1.5).to_int_clamped())
}

pub data Search { smooth: read Plane, max_radius: F64, min_contrast: F64 }

// A thread takes a square of this many pixels at a time.
pub const tile = 240

// Arcs are begun in one row out of this many.
const row_step = 3

// A blurred rim's edge rises by about 0.28 of its contrast in a pixel. This asks for half of that.
const least_slope = 0.14

// A blurred rim keeps about 0.63 of its contrast.
const least_height = 0.4

// The inside has to be lower than the rim by this share of the rim's height.
const least_dip = 0.25

// Less of a circle than this is just a bent scratch.
const least_share = 0.3

// Even in a sharp picture, the pixels may leave a 2-pixel rim only this share of its contrast.
const thin_rim_share = 0.92

// A circle is fitted this many times at most, to this many rays.
const max_tries = 5
const rough_rays = 24
const rough_ways = Points<rough_rays>.of(k => direction(F64(k) / F64(rough_rays)))

// The plane has to hold the tile, and two more pixels on each side. The same rim may be found
// several times, and in several tiles. `add_other` gets the start and the circle of each arc that
// leads to no rim.
pub fn Search.in_tile(self, left: Int, top: Int, add_other: fn(Point, Circle)) -> List<Rim> {
  var starts = List<Point>()
  for y in top..min(top + tile, @smooth.height) by row_step {
    arcs.add_edges(@smooth, y, left, left + tile, least_slope * @min_contrast, edit starts)
  }

  trails = arcs.Trails(@smooth, starts, @max_radius)
  var found = List<Rim>(), edge = List<Point>(), first_open = 0
  for number, start in starts {
    // The starts come from the top down, so the first rims are soon out of reach.
    while found.get(first_open) is some(rim) and rim.is_above(start) { first_open += 1 }
    if found[first_open..].any(rim => rim.curves_through(start)) { continue }

    arc = trails.arc(number, edit edge) else continue
    if @rim_through(start, arc, edit edge) is some(rim) {
      found.push(rim)
    } else {
      add_other(start, arc)
    }
  }

  found
}

fn Rim.is_above(self, point: Point) -> Bool {
  point.y - @circle.center.y > @circle.radius + 2.0 * blur_reach
}

fn Rim.curves_through(self, point: Point) -> Bool {
  @circle.gap_to(point).abs() < blur_reach
    and @curved.any(each => each.distance_to(point) < 2.0 * blur_reach)
}

// How far an oval's edge, or the edge of a circle that's only a guess, may be from the circle.
fn slack(circle: Circle) -> F64 { 1.5 + 0.2 * circle.radius }

// A short arc only gives a rough circle, but that leads to more of the edge, and a better one. A
// line that grazes the rim can keep the circle from settling, so the last try stands anyway.
simd fn Search.rim_through(self, start: Point, arc: Circle, edit edge: List<Point>) -> Rim? {
  var circle = arc
  for tries in 1..=max_tries {
    profile = try @usual_profile(circle.center, edge)
    guess = circle
    in_view = @in_view(guess, rough_ways)
    (points, found) = @outer_points(guess, rough_ways, in_view, profile)
    facing = @facing(guess, points, found)
    edge.clear()
    points.add_to(facing, edit edge)
    circle = try fit_most(edge)
    has_strayed = circle.gap_to(start).abs() > slack(circle)
      or circle.radius > min(2.0 * guess.radius, @max_radius)
    if has_strayed { return none }

    is_enough = F64(edge.size) >= least_share * F64(in_view.count_ones())
    if tries > 1 and not is_enough { return none }
    if tries == max_tries or (is_enough and circle.differs_by(guess) < 0.2 + 0.01 * circle.radius) {
      // Nearly all of the arcs that noise makes along a line end here.
      if @curved(circle, profile, points, facing) == 0 { return none }
      return @trace(circle, profile)
    }
  }

  none
}

inline fn Search.in_view<n>(self, circle: Circle, rays: Points<n>) -> u64 {
  @smooth.has_each(rays.from(circle.center, circle.radius + 1.0))
}

simd fn Search.trace(self, circle: Circle, profile: Profile) -> Rim? {
  count = rays_for(circle)
  var crossings = List<Crossing>(), edge = List<Point>(), curved = List<Point>()
  crossings.reserve_exact(count)
  edge.reserve_exact(count)
  curved.reserve_exact(count)
  for start in 0..count by ray_count {
    rays = rows.ways<ray_count>(count, start)
    in_view = @in_view(circle, rays) & rows.first(count - start)
    (outers, found) = @outer_points(circle, rays, in_view, profile)
    (inners, hollow) = @inner_points(circle, rays, outers, found, profile)
    rows.each_place(in_view, k => {
      inner: Point? = if rows.has(hollow, k) { inners.at(k) } else { none }
      crossings.push(
        if rows.has(found, k) { :rim(outers.at(k), inner) } else { :lost(outers.at(k)) }
      )
    })

    facing = @facing(circle, outers, found)
    outers.add_to(facing, edit edge)
    outers.add_to(@curved(circle, profile, outers, facing), edit curved)
  }

  if edge.is_empty() { return none }

  Rim {
    circle,
    bleed: try @bleed(circle.center, edge, profile),
    levels: profile.levels(),
    crossings,
    curved,
    is_closed: @is_closed(circle, profile),
  }
}

// Fits a circle, and then again without the points that stray most, which may be a neighbor's.
simd fn fit_most(points: [Point]) -> Circle? {
  require points.size <= rough_rays

  var circle = try fit_circle(points), kept = rows.first(points.size), near = List<Point>()
  row = Points<rough_rays>.padded(points)
  for _ in 0..2 {
    var gaps = [0.0; rough_rays]
    for k in 0..rough_rays {
      gaps[k] = if k < points.size { circle.gap_to(row.at(k)).abs() } else { F64.infinity() }
    }

    limit = 0.3 + 2.0 * rows.row_quantile(gaps, points.size, 0.5)
    chosen = rows.mask<rough_rays>(k => gaps[k] <= limit) & rows.first(points.size)
    if chosen == kept { break }

    near.clear()
    row.add_to(chosen, edit near)
    (circle, kept) = (try fit_circle(near), chosen)
  }

  circle
}

// How high the plane is outside a rim, on it and inside it, and how far in the hole begins.
type Profile { foot: F64, crest: F64, hole: F64, depth: F64 }

fn Profile.levels(self) -> Levels { Levels { inside: @crest, background: @foot } }

// A rim's profile is the median of at most this many.
const most_profiles = 9

// A profile is sampled this many points at a time. The first are 3 and 1.5 pixels outside the edge.
const profile_row = 16

const profile_depths =
  List.filled_by(profile_row, k => if k < 2 { 1.5 * F64(k - 2) } else { F64(k - 2) })

// The median profile at some points of an outer edge, or none if most have no hole behind them.
simd fn Search.usual_profile(self, center: Point, edge: [Point]) -> Profile? {
  count = min(edge.size, most_profiles)
  var found = 0, parts = [[F64.infinity(); 16]; 4]

  // A filled cell is ruled out by the first half.
  for half in 0..2 {
    (first, end) = if half == 0 { (0, count.ceil_div(2)) } else { (count.ceil_div(2), count) }
    var starts = Points<8>.zeros(), points = Points<80>.zeros(), depths = [0.0; 8]
    for at in first..end { starts.put(at - first, edge[at * edge.size / count]) }
    inwards = Points<8>.of(k => starts.at(k).way_to(center))
    for k in 0..8 { depths[k] = starts.at(k).distance_to(center) }
    for at in 0..5 {
      for k in 0..profile_row {
        points.put(profile_row * at + k, starts.at(at).moved(inwards.at(at), profile_depths[k]))
      }
    }

    heights = @smooth.sample_row(points, profile_row * (end - first))
    for at in 0..end - first {
      near = heights[profile_row * at..][..profile_row]
      profile = @profile(starts.at(at), inwards.at(at), depths[at], near) else continue
      (parts[0][found], parts[1][found]) = (profile.foot, profile.crest)
      (parts[2][found], parts[3][found]) = (profile.hole, profile.depth)
      found += 1
    }

    if 2 * (found + count - end) <= count { return none }
  }

  Profile {
    foot: rows.row_quantile(parts[0], found, 0.4),
    crest: rows.row_quantile(parts[1], found, 0.5),
    hole: rows.row_quantile(parts[2], found, 0.5),
    depth: rows.row_quantile(parts[3], found, 0.5),
  }
}

// Goes from an outer edge toward the center, until the plane has dipped and stopped falling. `near`
// has the heights at `profile_depths`.
inline fn Search.profile(self, edge: Point, inward: Point, distance: F64, near: [F64]) -> Profile? {
  require near.size == profile_row

  last = distance.round().to_int_clamped(0, 1 << 40)
  foot = rows.lower(near[0], near[1])
  var crest = near[2], depth = 1, hole = 0.0
  loop {
    if depth > last { return none }

    hole = @height_at(edge, inward, depth, near)
    if hole < crest - least_dip * (crest - foot) { break }
    (crest, depth) = (rows.higher(crest, hole), depth + 1)
  }

  if rows.higher(crest, hole) - foot < least_height * @min_contrast { return none }

  for deeper in depth + 1..=last {
    value = @height_at(edge, inward, deeper, near)
    if value >= hole { break }
    hole = value
  }

  Profile { foot, crest, hole, depth: F64(depth) }
}

inline fn Search.height_at(self, edge: Point, inward: Point, depth: Int, near: [F64]) -> F64 {
  near.get(depth + 2) else @smooth.sample(edge.moved(inward, F64(depth)))
}

// What `outer_point` finds along each of the `wanted` rays, and a mask of those that found it. The
// others get the circle's own point. This steps out and in at once, so that the first edge is the
// nearest, and only asks `outer_point` if that's too close to call.
simd fn Search.outer_points<n>(
  self,
  circle: Circle,
  rays: Points<n>,
  wanted: u64,
  profile: Profile,
) -> (Points<n>, u64) {
  (expected, level) = (rays.from(circle.center, circle.radius), profile.levels().at(0.5))
  var outside = @smooth.sample_row(expected, wanted.bit_width()), inside = outside
  var points = expected, going = wanted, found: u64 = 0, unsure: u64 = 0, length = 0.0
  while going != 0 and length < slack(circle) {
    (count, next) = (going.bit_width(), length + 1.0)
    farther = @smooth.sample_row(Points<n>.of(k => expected.at(k).moved(rays.at(k), next)), count)
    nearer = @smooth.sample_row(Points<n>.of(k => expected.at(k).moved(rays.at(k), -next)), count)
    falls = going & rows.mask<n>(k => outside[k] >= level) & rows.mask<n>(k => farther[k] < level)
    rises = going & rows.mask<n>(k => inside[k] <= level) & rows.mask<n>(k => nearer[k] > level)
    rows.each_place(falls, k => {
      share = fall_share(outside[k] - level, farther[k] - level)
      points.put(k, expected.at(k).moved(rays.at(k), length + share))
      unsure |= u64(Int(share > 0.999)) << k
    })

    rows.each_place(rises, k => {
      share = fall_share(level - inside[k], level - nearer[k])
      points.put(k, expected.at(k).moved(rays.at(k), -(length + share)))
    })

    (found, unsure) = (found | falls | rises, unsure | (falls & rises))
    (going, outside, inside, length) = (going & ~found, farther, nearer, next)
  }

  rows.each_place(unsure, k => {
    points.put(k, @outer_point(circle, rays.at(k), level) else panic("the ray has an edge"))
  })

  (points, found)
}

// The outer edge that's nearest to the circle along a ray, whether it's outside or inside.
fn Search.outer_point(self, circle: Circle, way: Point, level: F64) -> Point? {
  expected = circle.center.moved(way, circle.radius)
  outside = first_fall(expected, way, slack(circle), point => @smooth.sample(point) - level)
  reach = outside?.distance_to(expected) else slack(circle)
  first_fall(expected, way.reversed(), reach, point => level - @smooth.sample(point)) else outside
}

// Goes in from the `wanted` points of an outer edge, to where the hole begins. The mask leaves out
// those that are solid to the center.
inline fn Search.inner_points<n>(
  self,
  circle: Circle,
  rays: Points<n>,
  outers: Points<n>,
  wanted: u64,
  profile: Profile,
) -> (Points<n>, u64) {
  level = (profile.crest + profile.hole) / 2.0
  var reaches = [0.0; n], last = @smooth.sample_row(outers, wanted.bit_width())
  for k in 0..n { reaches[k] = outers.at(k).distance_to(circle.center) }
  var points = outers, going = wanted, found: u64 = 0, length = 0.0
  loop {
    going &= rows.mask<n>(k => length < reaches[k])
    if going == 0 { return (points, found) }

    deeper = Points<n>.of(k => outers.at(k).moved(rays.at(k), -(length + 1.0)))
    next = @smooth.sample_row(deeper, going.bit_width())
    falls = going & rows.mask<n>(k => last[k] >= level) & rows.mask<n>(k => next[k] < level)
    rows.each_place(falls, k => {
      share = fall_share(last[k] - level, next[k] - level)
      points.put(k, outers.at(k).moved(rays.at(k), -(length + share)))
    })

    (going, found, last, length) = (going & ~falls, found | falls, next, length + 1.0)
  }
}

// How far through a step a height passes 0.
inline fn fall_share(last: F64, next: F64) -> F64 { last / (last - next) }

// The first point along a ray where `height` goes from above 0 to below it.
fn first_fall(from: Point, way: Point, reach: F64, height: fn(Point) -> F64) -> Point? {
  var length = 0.0, last = height(from)
  while length < reach {
    next = height(from.moved(way, length + 1.0))
    if last >= 0.0 and next < 0.0 { return from.moved(way, length + fall_share(last, next)) }
    (length, last) = (length + 1.0, next)
  }

  none
}

// The `wanted` points where the edge runs within 20 degrees of the circle's way, and not at a slant
// as a line's may.
simd fn Search.facing<n>(self, circle: Circle, points: Points<n>, wanted: u64) -> u64 {
  slopes = @smooth.surface(points, wanted.bit_width()).slopes
  wanted
    & @smooth.has_each(points)
    & rows.mask<n>(k => slopes.at(k).unit().dot(points.at(k).way_to(circle.center)) > 0.94)
}

// The `wanted` points around which the edge bends about as much as the circle does.
simd fn Search.curved<n>(
  self,
  circle: Circle,
  profile: Profile,
  points: Points<n>,
  wanted: u64,
) -> u64 {
  // An arc that turns this far each way bulges by about 0.7 pixels.
  turn = (1.4 / circle.radius).sqrt()
  rays = Points<n>.of(k => circle.center.way_to(points.at(k)))
  var sides = [points; 2], flanked = wanted
  for side, aside in [-turn, turn] {
    turned = Points<n>.of(k => rays.at(k).moved(rays.at(k).quarter_turned(), aside).unit())
    (outers, found) = @outer_points(circle, turned, flanked, profile)
    sides[side] = outers
    flanked = @facing(circle, outers, found)
    if flanked == 0 { return 0 }
  }

  var rooms = [0.0; n]
  for k in 0..n {
    (before, point, after) = (sides[0].at(k), points.at(k), sides[1].at(k))
    fit = Fit(before.plus(point).plus(after), 3).plus(before).plus(point).plus(after)
    bend = fit.circle()
    limit = 0.6 * rows.lower(circle.radius, bend.radius) + 0.2 * circle.radius
    room = limit - bend.center.distance_to(circle.center)
    rooms[k] = if fit.determinant() <= fit.least_determinant() { 0.0 } else { room }
  }

  flanked & rows.mask<n>(k => rooms[k] > 0.0)
}

simd fn Search.is_closed(self, circle: Circle, profile: Profile) -> Bool {
  // The middle of the thinnest rim is this far inside its blurred edge.
  middles = ways.from(circle.center, circle.radius - 1.3)
  (heights, level) = (@smooth.sample_row(middles), profile.levels().at(0.5))
  inked = @smooth.has_each(middles) & rows.mask<ray_count>(k => heights[k] >= level)
  10 * inked.count_ones() >= 9 * ray_count
}

// The first blur makes a thin rim fainter and wider, so its true edge is found in the sharp
// picture, where medians along the edge deal with the noise. Returns none if the rim is too faint
// there.
simd fn Search.bleed(self, center: Point, edge: [Point], profile: Profile) -> F64? {
  size = edge.size.round_up(rows.lanes)
  var starts = [List.filled(size, center.x), List.filled(size, center.y)]
  var inwards = [List.filled(size, 0.0), List.filled(size, 0.0)], farthest = 0.0
  for at, point in edge {
    inward = point.way_to(center)
    (starts[0][at], starts[1][at]) = (point.x, point.y)
    (inwards[0][at], inwards[1][at]) = (inward.x, inward.y)
    farthest = rows.higher(point.distance_to(center), farthest)
  }

  // A huge circle has more pixels inside it than there are samples to take.
  around = Area.around(center, farthest + 1.0).within(@smooth.width, @smooth.height)
  var sharp = @smooth.sharp()
  if around.size() < 256 * edge.size { sharp.hold(around) }

  depths = List.filled_by(4 * (profile.depth.to_int_clamped() + 1), i => F64(i) / 4.0 - 1.0)
  var points = copy starts, values = List.filled(size, 0.0), heights = List<F64>()
  for depth in depths {
    for axis in 0..2 {
      move_all(starts[axis], inwards[axis], depth, edit points[axis])
    }

    sharp.sample_all(points[0], points[1], edit values)
    heights.push(quantile(values[..edge.size], 0.5) - profile.foot)
  }

  contrast = try heights.max()
  at = try heights.find_where(height => height >= contrast / 2.0)
  if contrast < thin_rim_share * @min_contrast or at == 0 { return none }

  past = (heights[at] - contrast / 2.0) / (heights[at] - heights[at - 1])
  depths[at] - past * (depths[at] - depths[at - 1])
}

inline fn move_all(starts: [F64], ways_in: [F64], distance: F64, edit ends: [F64]) {
  require ways_in.size == starts.size, ends.size == starts.size

  for at in 0..ends.size { ends[at] = starts[at] + ways_in[at] * distance }
}
