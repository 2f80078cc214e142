// Judges the rims of cells that are drawn as outlines.
part of detect

// Fewer curved points than this can come from the steps along a grid line.
const min_curved = 3

// A rim that isn't a cell is set aside if this share of its circle is seen to curve. A large one
// needs more, as a scratch may well bend that gently.
const doubtful_share = 0.15
const large_doubtful_share = 0.5

// Returns the rim's true circle, unless it's broken, out of round or run into by another cell.
fn whole_rim(smooth: Plane, smudges: Smudges, rim: Rim, criteria: Criteria) -> Round? {
  if rim.curved.size < min_curved { return none }

  // A line stands out more beside a blurred rim than beside a filled cell, so it hides more.
  passing = lines_around(smooth, rim.circle, rim.levels, criteria)
    .map(line => Line { ..line, margin: line.margin + 1.0 })

  // In a crowd, the neighbors' rims pass for lines, and may hide too much to judge by.
  is_crowded = 2 * rim.curved.count(point => lines.hide(passing, point)) > rim.curved.size
  smudged = smudges.near(rim.circle)
  views = [
    if is_crowded { seen_edges(rim, [], smudged) } else { none },
    seen_edges(rim, passing, smudged),
  ].filter_map(view => view)
  edges = try views.first_where(view => view.are_round(criteria))
  is_thick =
    edges.inner is some(hole) and edges.outer.circle.radius - hole.circle.radius >= criteria.thin()
  if is_thick and is_ring_of_cells(smooth, edges.outer.points, edges.outer.circle, rim.levels) {
    return none
  }

  // A line that grazes the rim pulls its circle over, but a short arc gives a worse one.
  edge = if 3 * edges.outer.points.size > rim.crossings.size {
    edges.outer.circle
  } else {
    rim.circle
  }

  tracer = Tracer { smooth, level: rim.levels.at(0.5), reach: 6.0 * edge.radius, lines: passing }
  beyond = tracer.beyond_lines(edge)
    .map(origin => Seed { origin, level: tracer.level, reach: tracer.reach })

  Round { circle: Circle { ..edge, radius: edge.radius - rim.bleed }, beyond }
}

// What can be seen of one side of a rim, and the circle that fits it.
type Edge { points: List<Point>, circle: Circle }

fn Edge.of(take points: List<Point>) -> Edge? {
  if points.size < min_rays_seen { return none }
  Edge { circle: try fit_circle(points), points }
}

// A small rim's hole may be too hidden to judge.
type Edges { outer: Edge, inner: Edge? }

// Returns a rim's edges if it's closed, wherever no line hides it.
fn seen_edges(rim: Rim, passing: [Line], smudged: Nearby) -> Edges? {
  if rim.curved.count(point => not lines.hide(passing, point)) < min_curved { return none }

  var outside = List<Point>(), inside = List<Point>()
  for crossing in rim.crossings {
    match crossing {
      :rim(outer, inner) => if not lines.hide(passing, outer) {
        outside.push(outer)
        if inner is some(point) and not lines.hide(passing, point) and not smudged.cover(point) {
          inside.push(point)
        }
      }
      :lost(point) => if not lines.hide(passing, point) and not smudged.cover(point) { return none }
    }
  }

  Edges { outer: try Edge.of(smudged.trusted(outside)), inner: Edge.of(inside) }
}

fn Edges.are_round(self, criteria: Criteria) -> Bool {
  leeway = criteria.tolerance * @outer.circle.radius
  if not is_round(@outer.points, @outer.circle, leeway) { return false }

  // The steps between pixels show more around a small hole.
  hole = @inner else return true
  is_round(hole.points, hole.circle, leeway + 2.0 * edge_noise)
}

// Whether a rim that isn't whole is enough of a cell to list. What's in a round cell is part of it.
fn is_doubtful(rim: Rim, cells: Circles, criteria: Criteria) -> Bool {
  if riders.is_rider(rim, cells) { return true }

  loose = rim.curved.count(point => not cells.are_near(point, blur_reach))
  is_large = 2.0 * rim.circle.radius > criteria.max_diameter
  share = if is_large { large_doubtful_share } else { doubtful_share }

  // In a heap, little of a rim is clear of the others, but it has no break.
  F64(loose) >= share * F64(rims.rays_for(rim.circle)) or (rim.is_closed and loose >= min_curved)
}

// A whole rim, and how high the plane is just outside it.
type Outline { round: Round, surround: F64 }

// The rims in a tile, or in the whole picture. A fragment is one that isn't whole.
type Rims { outlines: List<Outline> = [], fragments: List<Rim> = [], meshed: Meshed = Meshed {} }

fn Rims.append(edit self, take more: Rims) {
  @outlines.append(take more.outlines)
  @fragments.append(take more.fragments)
  @meshed.whole.extend(more.meshed.whole)
  @meshed.doubtful.extend(more.meshed.doubtful)
}

// The rims to set aside: those that are neither whole nor part of one of the round `cells`.
fn Rims.doubtful(self, smooth: Plane, cells: Circles, criteria: Criteria) -> List<Circle> {
  var found = List<Circle>()
  for rim in @fragments {
    if is_listed(smooth, rim.circle, criteria) and is_doubtful(rim, cells, criteria) {
      found.push(rim.circle)
    }
  }

  for rim in @meshed.doubtful {
    if is_listed(smooth, rim, criteria) and not is_counted(rim, cells) { found.push(rim) }
  }

  found
}

// Whole rims, filed so that those near a point are quick to find.
type Outlined { circles: Circles, surrounds: List<F64> }

fn Outlined.of(outlines: [Outline]) -> Outlined {
  Outlined {
    circles: Circles.of(outlines.map(each => each.round.circle)),
    surrounds: outlines.map(each => each.surround),
  }
}

// Whether a point is in or near a rim that doesn't lie in something as high as `level`.
fn Outlined.stands_clear(self, point: Point, margin: F64, level: F64) -> Bool {
  @circles.any_near(point, margin, (at, _) => not (@surrounds[at] >= level))
}

// Whether a peak only comes from one of these whole rims, which says more than the peak can.
fn is_from_rim(smooth: Plane, judgment: Judgment, outlined: Outlined, criteria: Criteria) -> Bool {
  match judgment {
    // A nucleus is clear of the rim, and stands out from the shade around it. The rim may also be
    // the nucleus of a much larger cell.
    :round(Round { circle, .. }, _) => outlined.circles.any_near(
      circle.center,
      blur_reach,
      (_, rim) => {
        is_nucleus = rim.gap_to(circle.center) + circle.radius < -blur_reach
          and not is_embedded(smooth, circle, criteria)
        not is_nucleus and circle.radius < 1.3 * rim.radius + blur_reach
      },
    )
    // Lines that pass close by merge with the rim into one blot, whose peak is just outside it.
    :irregular(peak, seed) => outlined.stands_clear(
      peak.center,
      blur_reach + peak.radius / 4.0,
      seed.level,
    ) or outlined.stands_clear(seed.origin, blur_reach, seed.level)
    :scratch(point) => outlined.circles.are_near(point, blur_reach)
    :nothing => false
  }
}

// Whether a circle lies in something that's nearly as high as it is.
fn is_embedded(smooth: Plane, circle: Circle, criteria: Criteria) -> Bool {
  level = Rings(smooth, circle).inside(0.5) - criteria.min_height()
  height_around(smooth, circle) >= level
}

simd fn height_around(smooth: Plane, circle: Circle) -> F64 {
  outside = smooth.sample_row(ways.from(circle.center, circle.radius + blur_reach + 1.0))
  rows.quantile(outside, 0.3)
}
