// Traces the outline around a peak, and judges whether it's round, a scratch or irregular.
part of detect

// `beyond` has a seed for whatever lies just across a line that hides part of the outline.
type Round { circle: Circle, beyond: List<Seed> }

// What the search makes of a peak, a rim or a shoulder. An irregular one has the circle that it was
// judged from, and a seed to fill it from.
type Judgment = round(Round, Shape) | irregular(Circle, Seed) | scratch(Point) | nothing

fn Judgment.cell(self) -> Circle? {
  if self is :round(round, :round) { round.circle } else { none }
}

// Shapes are judged at this share of a spot's contrast. It's below a half, since two translucent
// cells are twice as dark where they overlap, and the outline has to go around both.
const shape_level = 0.4
const clump_level = 0.3

// A scratch is at least this many times as long as it's wide.
const scratch_elongation = 3.0

// How much of a cell an erased line may have taken with it, in pixels.
const widest_smudge = 8.0

// `outlined` has some of the whole rims. A scratch that's on one of them may come back as nothing.
fn judge(
  smooth: Plane,
  smudges: Smudges,
  peak: Circle,
  outlined: Circles,
  criteria: Criteria,
) -> Judgment {
  rings = Rings(smooth, peak)
  levels = rings.levels()
  if levels.contrast() < criteria.min_contrast { return :nothing }

  if tracer_for(smooth, peak, levels, criteria).cross(peak.center, rings) is some(cross)
      and cross.narrow < criteria.thin() {
    if cross.long >= scratch_elongation * cross.narrow { return :scratch(peak.center) }
    if outlined.are_near(peak.center, blur_reach) { return :nothing }
  }

  if smooth.holds(Area.around(peak.center, 1.5 * peak.radius + 16.0)) {
    judge_outline(smooth, smudges, peak, rings, levels, criteria)
  } else {
    nearby = smooth.holding(Area.around(peak.center, 3.0 * peak.radius + 20.0))
    judge_outline(nearby, smudges, peak, rings, levels, criteria)
  }
}

fn tracer_for(smooth: Plane, peak: Circle, levels: Levels, criteria: Criteria) -> Tracer {
  reach = max(8.0 * peak.radius, criteria.max_diameter)
  Tracer { smooth, level: levels.at(shape_level), reach }
}

simd fn judge_outline(
  smooth: Plane,
  smudges: Smudges,
  peak: Circle,
  rings: Rings,
  levels: Levels,
  criteria: Criteria,
) -> Judgment {
  tracer = tracer_for(smooth, peak, levels, criteria)
  var view = View(smooth, peak, levels)
  rays = tracer.trace(edit view.fan)
  if rays.hollows != 0 { return :nothing }

  (width, length) = width_and_length(rays)
  if width < criteria.thin() and length >= scratch_elongation * width {
    return :scratch(peak.center)
  }

  // A line that was on top of a small cell may have left only part of it.
  is_cut = criteria.thin() <= length < criteria.thin() + widest_smudge
    and not smudges.near(peak).is_empty()
  if min(width, 2.0 * peak.radius) < criteria.thin() and not is_cut { return :nothing }

  // A peak that's much finer than its outline is a detail of something that has its own peak.
  short = rays.edges & rows.mask<ray_count>(k => rays.lengths[k] <= 3.0 * peak.radius)
  if short.count_ones() <= rays.edges.count_ones() / 2 { return :nothing }

  passing = lines_around(smooth, peak, levels, criteria)
  if round_around(smooth, smudges, view, passing, criteria) is some(round) {
    return judge_round(smooth, round, criteria)
  }

  // Where two lines cross, they're wider than either one.
  is_crossing = passing.any(line => line.covers(peak.center) and width <= 3.0 * line.margin)
  is_scratch =
    strip_width(tracer, peak.center, rays, levels) is some(across) and across < criteria.row_width()
  if is_crossing or is_scratch { return :scratch(peak.center) }

  // A clump's peaks are in its darkest parts, so its fainter cells need a lower level.
  // But a clump of outlines is mostly blank, and too low a level would take in the slide around it.
  darkest = Levels { ..levels, inside: rings.inside(0.9) }
  level = max(levels.at(clump_level), darkest.at(0.6 * clump_level))
  :irregular(peak, Seed { origin: solid_point(tracer, peak), level, reach: tracer.reach })
}

// The peak's center, unless that's a hole, as it is in a ring of cells.
fn solid_point(tracer: Tracer, peak: Circle) -> Point {
  if tracer.smooth.sample(peak.center) >= tracer.level { return peak.center }

  around = List.filled_by(ray_count, k => peak.center.moved(ways.at(k), 0.7 * peak.radius))
  in_view = around.filter(point => tracer.smooth.has(point))
  in_view.max_by(point => tracer.smooth.sample(point)) else peak.center
}

fn judge_round(smooth: Plane, round: Round, criteria: Criteria) -> Judgment {
  circle = round.circle
  if not is_listed(smooth, circle, criteria) { return :nothing }

  :round(round, if 2.0 * circle.radius > criteria.max_diameter { :oversized } else { :round })
}

// A cell whose center is beyond the edge belongs to the next field of view.
fn is_listed(smooth: Plane, circle: Circle, criteria: Criteria) -> Bool {
  smooth.has(circle.center) and 2.0 * circle.radius >= criteria.min_diameter
}

// The shortest and longest chords through the rays' origin. Where the picture's edge cuts a chord,
// the unseen part is taken to be at least as long as the other.
fn width_and_length(rays: Rays) -> (F64, F64) {
  half = ray_count / 2
  (ones, others) = (rays.edges & rows.first(half), rays.edges >> half)
  var width = F64.infinity(), length = 0.0
  rows.each_place(ones | others, k => {
    (one, other) = (rays.lengths[k], rays.lengths[k + half])
    chord = if rows.has(ones & others, k) { one + other } else { 2.0 * rows.higher(one, other) }
    (width, length) = (rows.lower(width, chord), rows.higher(length, chord))
  })

  (width, length)
}

// A guess at a spot's circle, and what's been sampled around it.
type View { fan: Fan, levels: Levels }

fn View.new(smooth: Plane, circle: Circle, levels: Levels) -> View {
  View { fan: Fan(smooth, circle, max(levels.at(shape_level), levels.at(0.5))), levels }
}

// Returns the circle that the outline around a peak follows, or none if it isn't round. A peak can
// be off center or of the wrong size, so the outline is traced again from each circle that's
// fitted.
fn round_around(
  smooth: Plane,
  smudges: Smudges,
  take at_peak: View,
  by_peak: [Line],
  criteria: Criteria,
) -> Round? {
  peak = at_peak.fan.circle
  var view = at_peak, passing = copy by_peak
  for tries in 1..=4 {
    (guess, levels) = (view.fan.circle, view.levels)
    tracer = Tracer {
      smooth,
      level: levels.at(shape_level),
      reach: 6.0 * guess.radius,
      lines: passing,
    }

    rays = tracer.trace(edit view.fan)
    smudged = smudges.near(guess)
    points = smudged.trusted(rays.edge_points(guess.center))
    circle = try fit_circle(points)
    has_strayed =
      circle.gap_to(peak.center) > peak.radius / 2.0 or circle.radius > 6.0 * peak.radius
    if has_strayed { return none }

    is_settled = guess.differs_by(circle) < 0.1 * circle.radius + 0.5
    if is_settled
        and rays.hollows == 0
        and is_round(points, circle, criteria.tolerance * circle.radius) {
      if is_ring_of_cells(smooth, points, circle, levels) { return none }

      // A blurred edge is truly where it's half as high as the cell.
      halfway = Tracer { ..tracer, level: levels.at(0.5) }
      measured =
        try fit_circle(smudged.trusted(halfway.trace(edit view.fan).edge_points(guess.center)))
      beyond = tracer.beyond_lines(measured).map(origin => {
        Seed { origin, level: levels.at(clump_level), reach: tracer.reach }
      })

      return Round { circle: measured, beyond }
    }

    if tries < 4 {
      view = View(smooth, circle, outline.levels_of(smooth, circle))
      passing = lines_around(smooth, circle, view.levels, criteria)
    }
  }

  none
}

// The spot's width, if it's a long and steady strip.
fn strip_width(tracer: Tracer, origin: Point, rays: Rays, levels: Levels) -> F64? {
  longest = rays.lengths.find_max_by(length => length) else panic("there are always rays")
  along = ways.at(longest)
  width = chord_across(tracer, origin, along)
  step = width / 8.0
  var steady = List<Point>()
  for sense in [1.0, -1.0] {
    var narrowest = width, widest = width
    for steps in 1..=24 {
      point = origin.moved(along, sense * F64(steps) * step)
      chord = chord_across(tracer, point, along)
      (narrowest, widest) = (min(narrowest, chord), max(widest, chord))
      if widest - narrowest > 0.1 * width + 4.0 * edge_noise { break }
      steady.push(point)
    }
  }

  if width == 0.0 or F64(steady.size) * step < (scratch_elongation - 1.0) * width { return none }

  // A peak's rings reach a strip's blurred edges, so its true height is taken along its middle. The
  // quantiles lean toward a row of cells, which is darker and narrower where they overlap.
  inside = rows.quantile(steady.map(point => tracer.smooth.sample(point)), 0.1)
  halfway = Tracer { ..tracer, level: Levels { ..levels, inside }.at(0.5) }
  rows.quantile(steady.map(point => chord_across(halfway, point, along)), 0.75)
}

fn chord_across(tracer: Tracer, point: Point, along: Point) -> F64 {
  left = along.quarter_turned()
  tracer.follow(point, left).length + tracer.follow(point, left.reversed()).length
}
