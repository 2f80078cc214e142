// Finds the rims of cells that are drawn as outlines. Each is grown from an arc of its outer edge,
// so it's still found when lines or other cells cut it into pieces.
import math { tau }
import parallel
import ./arcs
import ../geometry { Circle, Point, direction }
import ./fit { fit_circle }
import ./outline { Levels, blur_reach, quantile, ray_count, ways }
import ./plane { Plane }

// What a ray from a rim's center meets where the rim should be.
pub type Crossing =
  | rim(outer: Point, inner: Point?)  // It has no inner edge if it's solid to the center.
  | lost(Point)                       // There's a break, or something covers the outer edge.

fn Crossing.outer(self) -> Point? {
  if self is :rim(outer, _) { outer } else { none }
}

// All or part of a rim.
pub data Rim {
  circle: Circle,             // its outer edge, as blurred
  bleed: F64,                 // how far the blur has moved that edge out
  levels: Levels,             // those of the blurred rim, and of the slide around it
  crossings: List<Crossing>,  // one for each ray that stays in the picture
  curved: List<Point>,        // where the outer edge bends with the circle, as no line's does
  is_closed: Bool,            // whether there's ink nearly all around, even if it's another's
}

// The rays are close enough together that a break can't slip between them.
pub fn rays_for(circle: Circle) -> Int {
  max(ray_count, (tau * circle.radius / 1.5).to_int_clamped())
}

// `sharp` is the picture as it was taken, and `smooth` is the same after the first blur.
pub data Search { sharp: read Plane, smooth: read Plane, max_radius: F64, min_contrast: F64 }

// A thread takes a square of this many pixels at a time.
const tile = 240

// Arcs are begun in one row out of this many.
const row_step = 3

// A blurred rim's edge rises by about 0.28 of its contrast in a pixel. This asks for half of that.
const least_slope = 0.14

// A blurred rim keeps about 0.63 of its contrast.
const least_height = 0.4

// The inside has to be lower than the rim by this share of the rim's height.
const least_dip = 0.25

// Less of a circle than this is just a bent scratch.
const least_share = 0.3

// Even in a sharp picture, the pixels may leave a 2-pixel rim only this share of its contrast.
const thin_rim_share = 0.92

// A circle is fitted this many times at most, to this many rays.
const max_tries = 5
const rough_rays = 24

// The same rim may be here several times. `others` has the start and the circle of each arc that
// leads to no rim.
pub data Found { rims: List<Rim> = [], others: List<(Point, Circle)> = [] }

pub fn Search.all(self) -> Found {
  across = @smooth.width.ceil_div(tile)
  tiles = parallel.filled_by(across * @smooth.height.ceil_div(tile), at => {
    @in_tile(at % across * tile, at / across * tile)
  })

  Found { rims: tiles.flat_map(found => found.rims), others: tiles.flat_map(found => found.others) }
}

fn Search.in_tile(self, left: Int, top: Int) -> Found {
  var found = Found {}
  for y in top..min(top + tile, @smooth.height) by row_step {
    for start in arcs.edges_in_row(@smooth, y, left, left + tile, least_slope * @min_contrast) {
      if found.rims.any(rim => rim.curves_through(start)) { continue }

      arc = arcs.through(@smooth, start, @max_radius) else continue
      if @rim_through(start, arc) is some(rim) {
        found.rims.push(rim)
      } else {
        found.others.push((start, arc.circle))
      }
    }
  }

  found
}

fn Rim.curves_through(self, point: Point) -> Bool {
  @circle.gap_to(point).abs() < blur_reach
    and @curved.any(each => each.distance_to(point) < 2.0 * blur_reach)
}

// How far an oval's edge, or the edge of a circle that's only a guess, may be from the circle.
fn slack(circle: Circle) -> F64 { 1.5 + 0.2 * circle.radius }

// A short arc only gives a rough circle, but that leads to more of the edge, and a better one. A
// line that grazes the rim can keep the circle from settling, so the last try stands anyway.
fn Search.rim_through(self, start: Point, arc: arcs.Arc) -> Rim? {
  var edge = arc.points, circle = arc.circle
  for tries in 1..=max_tries {
    profile = try @usual_profile(circle.center, edge)
    guess = circle
    in_view = @ways_in_view(guess, rough_rays)
    edge = in_view.filter_map(way => @facing_point(guess, way, profile))
    circle = try fit_most(edge)
    has_strayed = circle.gap_to(start).abs() > slack(circle)
      or circle.radius > min(2.0 * guess.radius, @max_radius)
    if has_strayed { return none }

    is_enough = F64(edge.size) >= least_share * F64(in_view.size)
    if tries > 1 and not is_enough { return none }
    if tries == max_tries or (is_enough and circle.differs_by(guess) < 0.2 + 0.01 * circle.radius) {
      // Nearly all of the arcs that noise makes along a line end here.
      if not edge.any(point => @is_curved(circle, profile, point)) { return none }
      return @trace(circle, profile)
    }
  }

  none
}

fn Search.ways_in_view(self, circle: Circle, count: Int) -> List<Point> {
  all = List.filled_by(count, i => direction(F64(i) / F64(count)))
  all.filter(way => @smooth.has(circle.center.moved(way, circle.radius + 1.0)))
}

fn Search.trace(self, circle: Circle, profile: Profile) -> Rim? {
  crossings = @ways_in_view(circle, rays_for(circle)).map(way => @cross(circle, way, profile))
  edge =
    crossings.filter_map(crossing => crossing.outer()).filter(point => @is_facing(circle, point))
  if edge.is_empty() { return none }

  Rim {
    circle,
    bleed: try @bleed(circle.center, edge, profile),
    levels: profile.levels(),
    crossings,
    curved: edge.filter(point => @is_curved(circle, profile, point)),
    is_closed: @is_closed(circle, profile),
  }
}

// Fits a circle, and then again without the points that stray most, which may be a neighbor's.
fn fit_most(points: [Point]) -> Circle? {
  var circle = try fit_circle(points)
  for _ in 0..2 {
    limit = 0.3 + 2.0 * quantile(points.map(point => circle.gap_to(point).abs()), 0.5)
    circle = try fit_circle(points.filter(point => circle.gap_to(point).abs() <= limit))
  }

  circle
}

// How high the plane is outside a rim, on it and inside it, and how far in the hole begins.
type Profile { foot: F64, crest: F64, hole: F64, depth: F64 }

fn Profile.levels(self) -> Levels { Levels { inside: @crest, background: @foot } }

// The median profile at some points of an outer edge, or none if most have no hole behind them.
fn Search.usual_profile(self, center: Point, edge: [Point]) -> Profile? {
  count = min(edge.size, 9)
  samples = List.filled_by(count, i => edge[i * edge.size / count])
  profiles = samples.filter_map(point => @profile(center, point))
  if 2 * profiles.size <= count { return none }

  Profile {
    foot: quantile(profiles.map(each => each.foot), 0.4),
    crest: quantile(profiles.map(each => each.crest), 0.5),
    hole: quantile(profiles.map(each => each.hole), 0.5),
    depth: quantile(profiles.map(each => each.depth), 0.5),
  }
}

// Goes from an outer edge toward the center, until the plane has dipped and stopped falling.
fn Search.profile(self, center: Point, edge: Point) -> Profile? {
  inward = edge.way_to(center)
  foot = min(@smooth.sample(edge.moved(inward, -1.5)), @smooth.sample(edge.moved(inward, -3.0)))
  var crest = @smooth.sample(edge), dip: Profile? = none
  for depth in 1..=edge.distance_to(center).round().to_int_clamped() {
    value = @smooth.sample(edge.moved(inward, F64(depth)))
    if edit dip is some(found) {
      if value >= found.hole { break }
      found.hole = value
    } else if value < crest - least_dip * (crest - foot) {
      dip = Profile { foot, crest, hole: value, depth: F64(depth) }
    }

    crest = max(crest, value)
  }

  if crest - foot < least_height * @min_contrast { none } else { dip }
}

fn Search.cross(self, circle: Circle, way: Point, profile: Profile) -> Crossing {
  outer =
    @outer_point(circle, way, profile) else return :lost(circle.center.moved(way, circle.radius))
  level = (profile.crest + profile.hole) / 2.0
  reach = outer.distance_to(circle.center)
  :rim(outer, first_fall(outer, way.reversed(), reach, point => @smooth.sample(point) - level))
}

// The outer edge that's nearest to the circle along a ray, whether it's outside or inside.
fn Search.outer_point(self, circle: Circle, way: Point, profile: Profile) -> Point? {
  expected = circle.center.moved(way, circle.radius)
  level = profile.levels().at(0.5)
  outside = first_fall(expected, way, slack(circle), point => @smooth.sample(point) - level)
  reach = outside?.distance_to(expected) else slack(circle)
  first_fall(expected, way.reversed(), reach, point => level - @smooth.sample(point)) else outside
}

// The first point along a ray where `height` goes from above 0 to below it.
fn first_fall(from: Point, way: Point, reach: F64, height: fn(Point) -> F64) -> Point? {
  var length = 0.0, last = height(from)
  while length < reach {
    next = height(from.moved(way, length + 1.0))
    if last >= 0.0 and next < 0.0 { return from.moved(way, length + last / (last - next)) }
    (length, last) = (length + 1.0, next)
  }

  none
}

// Whether an edge runs within 20 degrees of the circle's way, and not at a slant as a line's may.
fn Search.is_facing(self, circle: Circle, point: Point) -> Bool {
  @smooth.has(point) and @smooth.slope_at(point).unit().dot(point.way_to(circle.center)) > 0.94
}

fn Search.facing_point(self, circle: Circle, way: Point, profile: Profile) -> Point? {
  outer = try @outer_point(circle, way, profile)
  if @is_facing(circle, outer) { outer } else { none }
}

// Whether the edge around one of its points bends about as much as the circle does.
fn Search.is_curved(self, circle: Circle, profile: Profile, point: Point) -> Bool {
  // An arc that turns this far each way bulges by about 0.7 pixels.
  turn = (1.4 / circle.radius).sqrt()
  way = circle.center.way_to(point)
  [some(before), some(after)] = [-turn, turn].map(aside => {
    @facing_point(circle, way.moved(way.quarter_turned(), aside).unit(), profile)
  }) else return false

  bend = fit_circle([before, point, after]) else return false
  bend.center.distance_to(circle.center)
    < 0.6 * min(circle.radius, bend.radius) + 0.2 * circle.radius
}

fn Search.is_closed(self, circle: Circle, profile: Profile) -> Bool {
  // The middle of the thinnest rim is this far inside its blurred edge.
  middles = ways.map(way => circle.center.moved(way, circle.radius - 1.3))
  level = profile.levels().at(0.5)
  10 * middles.count(point => @smooth.has(point) and @smooth.sample(point) >= level)
    >= 9 * ray_count
}

// The first blur makes a thin rim fainter and wider, so its true edge is found in the sharp
// picture, where medians along the edge deal with the noise. Returns none if the rim is too faint
// there.
fn Search.bleed(self, center: Point, edge: [Point], profile: Profile) -> F64? {
  depths = List.filled_by(4 * (profile.depth.to_int_clamped() + 1), i => F64(i) / 4.0 - 1.0)
  heights = depths.map(depth => {
    values = edge.map(point => @sharp.sample(point.moved(point.way_to(center), depth)))
    quantile(values, 0.5) - profile.foot
  })

  contrast = try heights.max()
  at = try heights.find_where(height => height >= contrast / 2.0)
  if contrast < thin_rim_share * @min_contrast or at == 0 { return none }

  past = (heights[at] - contrast / 2.0) / (heights[at] - heights[at - 1])
  depths[at] - past * (depths[at] - depths[at - 1])
}
