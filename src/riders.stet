// Finds a rider: a second cell that lies over the side of another, but sticks out too little to
// spoil its outline. A picture can't always tell that from a nucleus, so it has to reach the
// outline.
//
// `is_rider` judges one that has been found as a rim, and `find` looks for the others.
import parallel
import ./circles { Circles }
import ./criteria { Criteria }
import ./geometry { Area, Circle, Point, direction, fit_circle }
import ./lines { Line }
import ./outline { blur_reach, levels_of, lines_around, ray_count, ways }
import ./plane { Plane }
import ./rims { Rim }
import ./rows { quantile }
import ./smudges { Smudges }
import ./spot { Spot }

// Whether a smaller circle reaches a cell's outline, as nearly as that can be measured.
fn reaches_outline(small: Circle, cell: Circle) -> Bool {
  small.radius < 0.85 * cell.radius and cell.gap_to(small.center) + small.radius > -0.3
}

// Whether a rim lies over the side of a larger cell, and plainly curves for a good part of the way.
pub fn is_rider(rim: Rim, cells: Circles) -> Bool {
  circle = Circle { ..rim.circle, radius: rim.circle.radius - rim.bleed }
  6 * rim.curved.size >= rims.rays_for(rim.circle)
    and cells.any_near(circle.center, 0.0, (_, cell) => {
      // A dent in the cell's own rim curves too.
      reaches_outline(circle, cell)
        and rim.curved.any(point => cell.gap_to(point).abs() > blur_reach)
    })
}

// Returns a rider for each of the round spots that has any.
pub fn find(smooth: Plane, smudges: Smudges, spots: [Spot], criteria: Criteria) -> List<Circle> {
  cells = spots.filter(each => each.shape is :round).map(each => each.circle())
  found = parallel.map(cells, cell => rider_on(smooth, smudges, cell, criteria))
  found.filter_map(rider => rider)
}

// The heights all around a cell, this far inside its outline.
simd fn ring(smooth: Plane, cell: Circle, depth: F64) -> [F64; ray_count] {
  smooth.sample_row(ways.from(cell.center, cell.radius - depth))
}

fn rider_on(smooth: Plane, smudges: Smudges, cell: Circle, criteria: Criteria) -> Circle? {
  inside = smooth.holding(Area.around(cell.center, cell.radius))
  hints = hints_in(inside, cell, criteria)
  if hints.is_empty() { return none }

  nearby = smooth.holding(Area.around(cell.center, cell.radius + 20.0))
  passing =
    lines_around(nearby, cell, levels_of(nearby, cell), criteria) + smudges.near(cell).lines()
  usual = List.filled_by(3 + (cell.radius / 3.0).to_int_clamped(), depth => {
    quantile(ring(nearby, cell, F64(depth)), 0.5)
  })

  for hint in hints {
    body = Body { smooth: nearby, cell, usual, passing, sense: hint.sense }
    clear = hint.rays & ~lines.hide_each(passing, ways.from(cell.center, hint.radius))
    for way in middles(clear)
        + (if clear == hint.rays or clear == 0 { [] } else { middles(hint.rays) }) {
      rider = body.rider_at(cell.center.moved(way, hint.radius), criteria)
      if rider is not none { return rider }
    }
  }

  none
}

// The rays that meet something darker than usual at this radius, or paler if `sense` is -1.
type Hint { radius: F64, sense: F64, rays: u64 }

// Looks on two rings, since a thick rim may cover the first.
fn hints_in(smooth: Plane, cell: Circle, criteria: Criteria) -> List<Hint> {
  var hints = List<Hint>()
  for depth in [0.4 * criteria.min_diameter, 0.7 * criteria.min_diameter] {
    if depth > cell.radius - blur_reach { break }

    heights = ring(smooth, cell, depth)
    usual = quantile(heights, 0.5)
    for sense in [1.0, -1.0] {
      rays = rows.mask<ray_count>(k => sense * (heights[k] - usual) >= 0.65 * criteria.min_contrast)
      if rays != 0 {
        hints.push(Hint { radius: cell.radius - depth, sense, rays })
      }
    }
  }

  hints
}

// The way to the middle of each run of rays in a mask, which can't have them all.
fn middles(mask: u64) -> List<Point> {
  var found = List<Point>()
  rows.each_place(mask, first => {
    if rows.has(mask, (first + ray_count - 1) % ray_count) { return }

    var last = first
    while rows.has(mask, (last + 1) % ray_count) { last += 1 }
    found.push(direction(F64(first + last) / F64(2 * ray_count)))
  })

  found
}

// A cell, its `usual` height at each pixel's depth, and the lines that hide parts of it. `sense` is
// -1 to look for a rider that's paler.
type Body { smooth: read Plane, cell: Circle, usual: [F64], passing: [Line], sense: F64 }

fn Body.usual_at(self, depth: F64) -> F64 {
  at = depth.to_int_clamped(0, @usual.size - 2)
  @usual[at] + (@usual[at + 1] - @usual[at]) * (depth - F64(at)).clamp(0.0, 1.0)
}

// How far a point stands out from the rest of the cell.
fn Body.excess(self, point: Point) -> F64 {
  @sense * (@smooth.sample(point) - @usual_at(-@cell.gap_to(point)))
}

// Traces what stands out at a point, and then again from its middle and by its own contrast.
fn Body.rider_at(self, start: Point, criteria: Criteria) -> Circle? {
  first = try @trace(start, @excess(start))
  (way, distance) =
    (@cell.center.way_to(first.circle.center), @cell.center.distance_to(first.circle.center))
  if not (distance > 0.0 and first.circle.radius < @cell.radius) { return none }

  (near, far) = (distance - first.circle.radius, min(distance + first.circle.radius, @cell.radius))
  Traced { points, circle, contrast } =
    try @trace(@cell.center.moved(way, (near + far) / 2.0), first.contrast)

  // Noise and the steps between pixels move each point, and the blur takes a little off the rest.
  leeway = 0.35 + criteria.tolerance * circle.radius
  on_circle = points.count(point => circle.gap_to(point).abs() < leeway)
  is_cell = 4 * on_circle >= 3 * points.size
    and on_circle >= ray_count / 5
    and contrast >= 0.92 * criteria.min_contrast
    and 2.0 * circle.radius + 0.3 >= criteria.min_diameter
    and reaches_outline(circle, @cell)
    and @smooth.has(circle.center)
  if is_cell { circle } else { none }
}

// What's seen of an outline, the circle that most of it follows, and the contrast across it.
type Traced { points: List<Point>, circle: Circle, contrast: F64 }

fn Body.trace(self, from: Point, contrast: F64) -> Traced? {
  if not (@excess(from) > contrast / 2.0 > 0.0) { return none }

  points =
    List.filled_by(ray_count, k => @edge(from, ways.at(k), contrast / 2.0)).filter_map(edge => edge)
  var circle = try fit_circle(points)
  for _ in 0..2 {
    limit = 0.2 + 1.5 * quantile(points.map(point => circle.gap_to(point).abs()), 0.5)
    circle = try fit_circle(points.filter(point => circle.gap_to(point).abs() <= limit))
  }

  steps = points.map(point => {
    inward = point.way_to(circle.center)
    @excess(point.moved(inward, blur_reach + 1.0)) - @excess(point.moved(inward, -blur_reach - 1.0))
  })

  Traced { points, circle, contrast: quantile(steps, 0.6) }
}

// Where a ray falls through a level, unless that's under a line or too near the cell's own edge.
fn Body.edge(self, from: Point, way: Point, level: F64) -> Point? {
  var last = @excess(from), length = 0.0
  loop {
    point = from.moved(way, length + 1.0)
    if @cell.gap_to(point) > -1.0 or not @smooth.has(point) { return none }

    next = @excess(point)
    if next < level {
      edge = from.moved(way, length + (last - level) / (last - next))
      return if @is_by_outline(edge, level) or lines.hide(@passing, edge) { none } else { edge }
    }

    (last, length) = (next, length + 1.0)
  }
}

// Whether a point is on the cell's blurred edge or its rim, where a slight shift would outweigh
// `level`.
fn Body.is_by_outline(self, point: Point, level: F64) -> Bool {
  depth = -@cell.gap_to(point)
  [0.5, 1.5, 2.5].any(
    more => (@usual_at(depth - 0.5) - @usual_at(depth + more)).abs() >= 0.7 * level
  )
}
