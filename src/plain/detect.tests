// Finds the spots in a picture, and judges each one by its outline.
import math
import parallel
import ../criteria { Criteria }
import ../detect { Findings, Meshed }
import ../circles as fast_circles
import ./circles { Circles }
import ./cover { Seed }
import ../geometry { Area, Circle, Point }
import ./fit { fit_circle }
import ../junctions { Sieve }
import ./lines { Line }
import ./outline { Levels, Ray, Tracer, blur_reach, ray_count, ways }
import ./peaks
import ../picture { Picture }
import ../plane as fast_plane
import ./plane { Plane }
import ../riders
import ../rims as fast_rims
import ./rims { Rim }
import ../smudges { Nearby, Smudges }
import ../spot { Shape, Spot }

// `beyond` has a seed for whatever lies just across a line that hides part of the outline.
type Round { circle: Circle, beyond: List<Seed> }

type Judgment = round(Round, Shape) | irregular(Seed) | scratch(Point) | nothing

fn Judgment.cell(self) -> Circle? {
  if self is :round(round, :round) { round.circle } else { none }
}

// Shapes are judged at this share of a spot's contrast. It's below a half, since two translucent
// cells are twice as dark where they overlap, and the outline has to go around both.
const shape_level = 0.4
const clump_level = 0.3

// How far the camera's noise and the steps between pixels may move an outline, in pixels.
const edge_noise = 0.1

// The same at its worst, for an outline that was drawn with hard, stepped edges.
const step_noise = 0.26

// A shape can't be judged from less of its outline than this.
const min_rays_seen = ray_count / 8

// A scratch is at least this many times as long as it's wide.
const scratch_elongation = 3.0

// Anything narrower than this can't be a cell or a clump of cells.
fn thin(criteria: Criteria) -> F64 { 0.75 * criteria.min_diameter }

// A picture can't tell a tight row of cells from a scratch, so a strip that's this wide is a clump.
fn row_width(criteria: Criteria) -> F64 { max(criteria.min_diameter, 8.0) }

// The widest line that a cell may lie on. The first blur makes even a hairline a few pixels wide.
fn line_width(criteria: Criteria) -> F64 { max(thin(criteria), 6.0) }

// Erasing lines and shading has no plain version. src/eraser.tests and src/shading.tests check it
// against slides that were painted without them.
pub fn find(source: Picture, criteria: Criteria) -> Findings {
  erased = detect.clean_up(source, criteria)
  find_spots(erased.picture else copy source, source, Smudges.of(erased.smudges), criteria)
}

fn find_spots(source: Picture, taken: Picture, smudges: Smudges, criteria: Criteria) -> Findings {
  (smooth, found) = smooth_and_rims(source, criteria)

  // The search on a mesh, the sieve and the search for riders have no plain versions. This calls
  // the fast ones, so only the painted slides can show that their answers are wrong.
  clean = fast_plane.Plane.smooth(source, criteria.tone)
  meshed = find_meshed(clean, smudges, criteria)
  mended = fast_circles.Circles.of(copy meshed.whole)

  found_rims = found.rims
  judged_rims = parallel.map(found_rims, rim => whole_rim(smooth, smudges, rim, criteria))
  whole_rims = judged_rims
      .filter_map(round => round)
      .filter(round => not detect.is_replaced(round.circle, mended))
    + meshed.whole.map(circle => Round { circle, beyond: [] })
  outlined = Circles.of(whole_rims.map(round => round.circle))

  // A clump is larger than a cell, so the search goes on to twice the largest cell's size.
  candidates = peaks.find(smooth, criteria.max_diameter, criteria.min_contrast)
  var judgments = parallel.map(candidates, peak => {
    judgment = judge(smooth, smudges, peak, criteria)
    if is_from_rim(smooth, peak, judgment, outlined, criteria) {
      Judgment.nothing
    } else {
      judgment
    }
  })

  for round in whole_rims { judgments.push(judge_round(smooth, round, criteria)) }
  cells = Circles.of(judgments.filter_map(judgment => judgment.cell()))
  var findings = Findings { spots: [], scratches: [] }, seeds = List<Seed>()
  for at, judgment in judgments {
    match judgment {
      :round(round, shape) => {
        findings.spots.push(to_spot(round.circle, shape))

        // The cell that's across the line may have no peak of its own.
        seeds.extend(round.beyond.filter(seed => cells.around(seed.origin, blur_reach).is_empty()))
      }
      :irregular(seed) => if not is_texture(candidates[at], cells) { seeds.push(seed) }
      :scratch(point) => findings.scratches.push(point)
      :nothing => {}
    }
  }

  filling = cover.fill(smooth, seeds, line_width(criteria), piece => {
    // A strip's peak is about 1.4 times as wide as the strip.
    judgment = judge(smooth, smudges, Circle { ..piece, radius: 1.4 * piece.radius }, criteria)
    if judgment is :irregular(seed) { seed } else { none }
  })

  for at, rim in found_rims {
    is_set_aside = judged_rims[at] is none
      and not detect.is_replaced(rim.circle, mended)
      and is_doubtful(rim, cells, criteria)
    if is_set_aside and is_listed(smooth, rim.circle, criteria) {
      findings.spots.push(to_spot(cover.grown(rim.circle), :irregular))
    }
  }

  for rim in meshed.doubtful {
    is_counted =
      cells.around(rim.center, 0.0).any(cell => cell.gap_to(rim.center) < -0.8 * rim.radius)
    if is_listed(smooth, rim, criteria) and not is_counted {
      findings.spots.push(to_spot(cover.grown(rim), :irregular))
    }
  }

  as_taken = fast_plane.Plane.smooth(taken, criteria.tone)
  sieve = Sieve { clean, taken: as_taken, smudges, line_width: line_width(criteria) }
  pieces = sieve.without_lines(filling, seeds.map(seed => seed.origin), findings.spots)
  for piece in pieces { findings.spots.push(to_spot(piece, :irregular)) }
  findings.spots.append(find_overlooked(smooth, sieve, found.others, findings.spots, criteria))
  findings.spots = sieve.without_crossings(findings.spots, criteria.min_contrast)
  second_cells = riders.find(clean, smudges, findings.spots, criteria)
  for rider in second_cells { findings.spots.push(to_spot(rider, :irregular)) }

  // By itself, a short piece of a rim looks like a scratch.
  listed = Circles.of(findings.spots.map(each => to_circle(each, 1.0)))
  findings.scratches.retain(point => listed.around(point, blur_reach).is_empty())
  findings
}

fn find_meshed(clean: fast_plane.Plane, smudges: Smudges, criteria: Criteria) -> Meshed {
  var all = Meshed {}
  for top in 0..clean.height by fast_rims.tile {
    for left in 0..clean.width by fast_rims.tile {
      tile = Area { left, top, right: left + fast_rims.tile, bottom: top + fast_rims.tile }
      found = detect.meshed_in(clean, smudges, tile.within(clean.width, clean.height), criteria)
      all.whole.extend(found.whole)
      all.doubtful.extend(found.doubtful)
    }
  }

  all
}

// The sharp plane is dropped here, before the search for peaks needs the memory.
fn smooth_and_rims(source: Picture, criteria: Criteria) -> (Plane, rims.Found) {
  sharp = Plane.of(source, criteria.tone)
  smooth = sharp.blurred(peaks.base_blur)
  max_radius = min(criteria.max_diameter, F64(source.width + source.height))
  min_contrast = criteria.min_contrast
  found = rims.Search { sharp, smooth, max_radius, min_contrast }.all()
  (smooth, found)
}

// Whether a peak is a small part of a round cell, such as the rim around a red cell's pale center.
fn is_texture(peak: Circle, cells: Circles) -> Bool {
  cells.around(peak.center, 0.0).any(cell => peak.radius < 0.7 * cell.radius)
}

fn to_spot(circle: Circle, shape: Shape) -> Spot {
  [some(x), some(y), some(radius)] = [circle.center.x, circle.center.y, circle.radius].map(
    spot.length_of
  ) else panic("a spot's center is in the picture")
  Spot { x, y, radius, shape }
}

fn judge(smooth: Plane, smudges: Smudges, peak: Circle, criteria: Criteria) -> Judgment {
  levels = outline.levels_of(smooth, peak)
  if levels.contrast() < criteria.min_contrast { return :nothing }

  judge_outline(smooth, smudges, peak, levels, criteria)
}

fn judge_outline(
  smooth: Plane,
  smudges: Smudges,
  peak: Circle,
  levels: Levels,
  criteria: Criteria,
) -> Judgment {
  reach = max(8.0 * peak.radius, criteria.max_diameter)
  tracer = Tracer { smooth, level: levels.at(shape_level), reach }
  rays = tracer.trace(peak)
  if rays.any(ray => ray.end is :hollow) { return :nothing }

  (width, length) = width_and_length(rays)
  if width < thin(criteria) and length >= scratch_elongation * width {
    return :scratch(peak.center)
  }

  // A line that was on top of a small cell may have hidden up to 8 pixels of it.
  is_cut = not smudges.near(peak).is_empty() and thin(criteria) <= length < thin(criteria) + 8.0
  if not is_cut and (width < thin(criteria) or 2.0 * peak.radius < thin(criteria)) {
    return :nothing
  }

  // A peak that's much finer than its outline is a detail of something that has its own peak.
  lengths = rays.filter(ray => ray.end is :edge).map(ray => ray.length)
  if lengths.is_empty() { return :nothing }
  if 3.0 * peak.radius < outline.quantile(lengths, 0.5) { return :nothing }

  if round_around(smooth, smudges, peak, levels, criteria) is some(round) {
    return judge_round(smooth, round, criteria)
  }

  // Where two lines cross, they're wider than either one.
  passing = lines_around(smooth, peak, levels, criteria)
  is_crossing = passing.any(line => line.covers(peak.center) and width <= 3.0 * line.margin)
  is_scratch =
    strip_width(tracer, peak.center, rays, levels) is some(across) and across < row_width(criteria)
  if is_crossing or is_scratch { return :scratch(peak.center) }

  // A clump's peaks are in its darkest parts, so its fainter cells need a lower level.
  // But a clump of outlines is mostly blank, and too low a level would take in the slide around it.
  darkest = Levels { ..levels, inside: outline.height_inside(smooth, peak, 0.9) }
  level = max(levels.at(clump_level), darkest.at(0.6 * clump_level))
  :irregular(Seed { origin: solid_point(tracer, peak), level, reach })
}

// The peak's center, unless that's a hole, as it is in a ring of cells.
fn solid_point(tracer: Tracer, peak: Circle) -> Point {
  if tracer.smooth.sample(peak.center) >= tracer.level { return peak.center }

  around = ways.map(way => peak.center.moved(way, 0.7 * peak.radius))
  in_view = around.filter(point => tracer.smooth.has(point))
  in_view.max_by(point => tracer.smooth.sample(point)) else peak.center
}

fn judge_round(smooth: Plane, round: Round, criteria: Criteria) -> Judgment {
  circle = round.circle
  if not is_listed(smooth, circle, criteria) { return :nothing }

  :round(round, if 2.0 * circle.radius > criteria.max_diameter { :oversized } else { :round })
}

// A cell whose center is beyond the edge belongs to the next field of view.
fn is_listed(smooth: Plane, circle: Circle, criteria: Criteria) -> Bool {
  smooth.has(circle.center) and 2.0 * circle.radius >= criteria.min_diameter
}

// The shortest and longest chords through the rays' origin. Where the picture's edge cuts a chord,
// the unseen part is taken to be at least as long as the other.
fn width_and_length(rays: [Ray]) -> (F64, F64) {
  var width = F64.infinity(), length = 0.0
  for i in 0..ray_count / 2 {
    (one, other) = (rays[i], rays[i + ray_count / 2])
    if one.end is not :edge and other.end is not :edge { continue }
    is_whole = one.end is :edge and other.end is :edge
    chord = if is_whole { one.length + other.length } else { 2.0 * max(one.length, other.length) }
    width = min(width, chord)
    length = max(length, chord)
  }

  (width, length)
}

// Returns the circle that the outline around a peak follows, or none if it isn't round. A peak can
// be off center or of the wrong size, so the outline is traced again from each circle that's
// fitted.
fn round_around(
  smooth: Plane,
  smudges: Smudges,
  peak: Circle,
  at_peak: Levels,
  criteria: Criteria,
) -> Round? {
  var guess = peak, levels = at_peak
  for _ in 0..4 {
    passing = lines_around(smooth, guess, levels, criteria)
    tracer = Tracer {
      smooth,
      level: levels.at(shape_level),
      reach: 6.0 * guess.radius,
      lines: passing,
    }

    rays = tracer.trace(guess)
    smudged = smudges.near(guess)
    points = smudged.trusted(outline.edge_points(guess.center, rays))
    circle = try fit_circle(points)
    has_strayed =
      circle.gap_to(peak.center) > peak.radius / 2.0 or circle.radius > 6.0 * peak.radius
    if has_strayed { return none }

    is_settled = guess.center.distance_to(circle.center) + (guess.radius - circle.radius).abs()
      < 0.1 * circle.radius + 0.5
    if is_settled
        and rays.all(ray => ray.end is not :hollow)
        and is_round(points, circle, criteria.tolerance * circle.radius) {
      if is_ring_of_cells(smooth, points, circle, levels) { return none }

      // A blurred edge is truly where it's half as high as the cell.
      halfway = Tracer { ..tracer, level: levels.at(0.5) }
      measured =
        try fit_circle(smudged.trusted(outline.edge_points(guess.center, halfway.trace(guess))))
      beyond = tracer.beyond_lines(measured).map(origin => {
        Seed { origin, level: levels.at(clump_level), reach: tracer.reach }
      })

      return Round { circle: measured, beyond }
    }

    (guess, levels) = (circle, outline.levels_of(smooth, circle))
  }

  none
}

// A line that's fainter than this doesn't move the outline enough to matter.
fn lines_around(smooth: Plane, circle: Circle, levels: Levels, criteria: Criteria) -> List<Line> {
  min_height = max(0.12 * levels.contrast(), 0.4 * criteria.min_contrast)
  lines.Search {
    smooth,
    background: levels.background,
    min_height,
    max_width: min(line_width(criteria), F64(smooth.width + smooth.height)),
  }.around(circle)
}

// A cell may be slightly oval, but lobes and bumps are the marks of a clump, so they get less
// leeway.
fn is_round(points: [Point], circle: Circle, leeway: F64) -> Bool {
  if points.size < min_rays_seen { return false }
  if root_mean_square(points.map(point => circle.gap_to(point))) > leeway + edge_noise {
    return false
  }

  gaps = lobes(points, circle)
  lobe_limit = 0.4 * leeway + edge_noise
  root_mean_square(gaps) <= lobe_limit and gaps.all(gap => gap.abs() <= 3.5 * lobe_limit)
}

// A tight ring of cells is about as round as an outlined cell, but it has bumps that a rim doesn't.
fn is_ring_of_cells(smooth: Plane, points: [Point], circle: Circle, levels: Levels) -> Bool {
  smooth.sample(circle.center) < levels.at(0.2)
    and root_mean_square(lobes(points, circle)) > step_noise
}

// How far each point is from the circle, apart from an oval's gaps, which rise and fall twice in a
// turn.
fn lobes(points: [Point], circle: Circle) -> List<F64> {
  var gaps = points.map(point => circle.gap_to(point))
  angles = points.map(point => (point.y - circle.center.y).atan2(point.x - circle.center.x))
  remove_wave(edit gaps, angles.map(angle => (2.0 * angle).cos()))
  remove_wave(edit gaps, angles.map(angle => (2.0 * angle).sin()))
  gaps
}

fn root_mean_square(values: [F64]) -> F64 { (math.dot(values, values) / F64(values.size)).sqrt() }

// Subtracts the multiple of `wave` that best matches `values`.
fn remove_wave(edit values: [F64], wave: [F64]) {
  amount = math.dot(values, wave) / math.dot(wave, wave)
  for i, height in wave { values[i] -= amount * height }
}

// The spot's width, if it's a long and steady strip.
fn strip_width(tracer: Tracer, origin: Point, rays: [Ray], levels: Levels) -> F64? {
  longest = rays.find_max_by(ray => ray.length) else panic("there are always rays")
  along = ways[longest]
  width = chord_across(tracer, origin, along)
  step = width / 8.0
  var steady = List<Point>()
  for sense in [1.0, -1.0] {
    var narrowest = width, widest = width
    for steps in 1..=24 {
      point = origin.moved(along, sense * F64(steps) * step)
      chord = chord_across(tracer, point, along)
      (narrowest, widest) = (min(narrowest, chord), max(widest, chord))
      if widest - narrowest > 0.1 * width + 4.0 * edge_noise { break }
      steady.push(point)
    }
  }

  if width == 0.0 or F64(steady.size) * step < (scratch_elongation - 1.0) * width { return none }

  // A peak's rings reach a strip's blurred edges, so its true height is taken along its middle. The
  // quantiles lean toward a row of cells, which is darker and narrower where they overlap.
  inside = outline.quantile(steady.map(point => tracer.smooth.sample(point)), 0.1)
  halfway = Tracer { ..tracer, level: Levels { ..levels, inside }.at(0.5) }
  outline.quantile(steady.map(point => chord_across(halfway, point, along)), 0.75)
}

fn chord_across(tracer: Tracer, point: Point, along: Point) -> F64 {
  left = along.quarter_turned()
  tracer.follow(point, left).length + tracer.follow(point, left.reversed()).length
}

// Fewer curved points than this can come from the steps along a grid line.
const min_curved = 3

// A rim that isn't a cell is set aside if this share of its circle is seen to curve. A large one
// needs more, as a scratch may well bend that gently.
const doubtful_share = 0.15
const large_doubtful_share = 0.5

// Returns the rim's true circle, unless it's broken, out of round or run into by another cell.
fn whole_rim(smooth: Plane, smudges: Smudges, rim: Rim, criteria: Criteria) -> Round? {
  if rim.curved.size < min_curved { return none }

  // A line stands out more beside a blurred rim than beside a filled cell, so it hides more.
  passing = lines_around(smooth, rim.circle, rim.levels, criteria)
    .map(line => Line { ..line, margin: line.margin + 1.0 })

  // In a crowd, the neighbors' rims pass for lines, and may hide too much to judge by.
  is_crowded = 2 * rim.curved.count(point => lines.hide(passing, point)) > rim.curved.size
  smudged = smudges.near(rim.circle)
  views = [
    if is_crowded { seen_edges(rim, [], smudged) } else { none },
    seen_edges(rim, passing, smudged),
  ].filter_map(view => view)
  edges = try views.first_where(view => view.are_round(criteria))
  is_thick =
    edges.inner is some(hole) and edges.outer.circle.radius - hole.circle.radius >= thin(criteria)
  if is_thick and is_ring_of_cells(smooth, edges.outer.points, edges.outer.circle, rim.levels) {
    return none
  }

  // A line that grazes the rim pulls its circle over, but a short arc gives a worse one.
  edge = if 3 * edges.outer.points.size > rim.crossings.size {
    edges.outer.circle
  } else {
    rim.circle
  }

  tracer = Tracer { smooth, level: rim.levels.at(0.5), reach: 6.0 * edge.radius, lines: passing }
  beyond = tracer.beyond_lines(edge)
    .map(origin => Seed { origin, level: tracer.level, reach: tracer.reach })

  Round { circle: Circle { ..edge, radius: edge.radius - rim.bleed }, beyond }
}

// What can be seen of one side of a rim, and the circle that fits it.
type Edge { points: List<Point>, circle: Circle }

fn Edge.of(take points: List<Point>) -> Edge? {
  if points.size < min_rays_seen { return none }
  Edge { circle: try fit_circle(points), points }
}

// A small rim's hole may be too hidden to judge.
type Edges { outer: Edge, inner: Edge? }

// Returns a rim's edges if it's closed, wherever no line hides it.
fn seen_edges(rim: Rim, passing: [Line], smudged: Nearby) -> Edges? {
  if rim.curved.count(point => not lines.hide(passing, point)) < min_curved { return none }

  var outside = List<Point>(), inside = List<Point>()
  for crossing in rim.crossings {
    match crossing {
      :rim(outer, inner) => if not lines.hide(passing, outer) {
        outside.push(outer)
        if inner is some(point) and not lines.hide(passing, point) and not smudged.cover(point) {
          inside.push(point)
        }
      }
      :lost(point) => if not lines.hide(passing, point) and not smudged.cover(point) { return none }
    }
  }

  Edges { outer: try Edge.of(smudged.trusted(outside)), inner: Edge.of(inside) }
}

fn Edges.are_round(self, criteria: Criteria) -> Bool {
  leeway = criteria.tolerance * @outer.circle.radius
  if not is_round(@outer.points, @outer.circle, leeway) { return false }

  // The steps between pixels show more around a small hole.
  hole = @inner else return true
  is_round(hole.points, hole.circle, leeway + 2.0 * edge_noise)
}

// Whether a rim that isn't whole is enough of a cell to list. What's in a round cell is part of it.
fn is_doubtful(rim: Rim, cells: Circles, criteria: Criteria) -> Bool {
  // A rim that lies over the side of a larger cell is a second one.
  circle = Circle { ..rim.circle, radius: rim.circle.radius - rim.bleed }
  is_rider = cells.around(circle.center, 0.0).any(cell => {
    circle.radius < 0.85 * cell.radius
      and cell.gap_to(circle.center) + circle.radius > -0.3
      and rim.curved.any(point => cell.gap_to(point).abs() > blur_reach)
  })

  if is_rider and 6 * rim.curved.size >= rims.rays_for(rim.circle) { return true }

  loose = rim.curved.count(point => cells.around(point, blur_reach).is_empty())
  is_large = 2.0 * rim.circle.radius > criteria.max_diameter
  share = if is_large { large_doubtful_share } else { doubtful_share }

  // In a heap, little of a rim is clear of the others, but it has no break.
  F64(loose) >= share * F64(rims.rays_for(rim.circle)) or (rim.is_closed and loose >= min_curved)
}

// Whether a peak only comes from one of these whole rims, which says more than the peak can.
fn is_from_rim(
  smooth: Plane,
  peak: Circle,
  judgment: Judgment,
  outlined: Circles,
  criteria: Criteria,
) -> Bool {
  match judgment {
    // A nucleus is clear of the rim, and stands out from the shade around it. The rim may also be
    // the nucleus of a much larger cell.
    :round(Round { circle, .. }, _) => outlined.around(circle.center, blur_reach).any(rim => {
      level = outline.levels_of(smooth, circle).inside - criteria.min_contrast / 2.0
      is_nucleus = rim.gap_to(circle.center) + circle.radius < -blur_reach
        and not is_embedded(smooth, circle, level)
      not is_nucleus and circle.radius < 1.3 * rim.radius + blur_reach
    })
    :irregular(seed) => {
      // Lines that pass close by merge with the rim into one blot, whose peak is just outside it.
      near = outlined.around(peak.center, blur_reach + peak.radius / 4.0)
        + outlined.around(seed.origin, blur_reach)
      near.any(rim => not is_embedded(smooth, rim, seed.level))
    }
    :scratch(point) => not outlined.around(point, blur_reach).is_empty()
    :nothing => false
  }
}

// Whether a circle lies in something that's as high as `level`.
fn is_embedded(smooth: Plane, circle: Circle, level: F64) -> Bool {
  outside =
    ways.map(way => smooth.sample(circle.center.moved(way, circle.radius + blur_reach + 1.0)))
  outline.quantile(outside, 0.3) >= level
}

// A curved edge with something solid behind it. `levels` are those on its two sides.
type Shoulder { start: Point, circle: Circle, levels: Levels }

// Returns none for a line's side, a faint edge, or a ripple on the slope of a blurred one.
fn shoulder_at(smooth: Plane, start: Point, arc: Circle, criteria: Criteria) -> Shoulder? {
  if not is_listed(smooth, arc, criteria) { return none }

  // The edge begins at place 3.
  inward = start.way_to(arc.center)
  heights = List.filled_by(11, k => smooth.sample(start.moved(inward, F64(k - 3))))
  rises = List.filled_by(10, k => heights[k + 1] - heights[k])
  var top = 3
  while top < 9 and 0.0 < rises[top] and rises[top + 1] < rises[top] { top += 1 }

  levels = Levels { inside: heights[top], background: min(heights[0], heights[1]) }
  is_shoulder = levels.contrast() >= criteria.min_contrast
    and rises[top] <= 0.6 * rises[3]
    and heights[5..10].all(height => height >= levels.at(0.5))
  if is_shoulder { Shoulder { start, circle: arc, levels } } else { none }
}

// Judges the shoulders that none of `spots` accounts for, each by its own levels.
fn find_overlooked(
  smooth: Plane,
  sieve: Sieve,
  arcs: [(Point, Circle)],
  spots: [Spot],
  criteria: Criteria,
) -> List<Spot> {
  known = Circles.of(spots.map(each => to_circle(each, 1.0)))
  var found = List<Spot>(), seeds = List<Seed>(), wide = List<Shoulder>()
  for (start, arc) in arcs {
    shoulder = shoulder_at(smooth, start, arc, criteria) else continue
    if not known.around(start, blur_reach).is_empty() { continue }

    match judge_shoulder(smooth, sieve.smudges, shoulder, criteria) {
      :round(round, shape) => {
        found.push(to_spot(round.circle, shape))
        seeds.extend(round.beyond.filter(seed => known.around(seed.origin, blur_reach).is_empty()))
        wide.push(shoulder)
      }
      :irregular(_) => wide.push(shoulder)
      :scratch(_) | :nothing => {}
    }
  }

  // A round judgment may be about a stronger spot nearby, and leave the edge as loose as it was.
  explained = Circles.of((spots + found).map(each => to_circle(each, 1.1)))
  for shoulder in wide {
    (circle, levels) = (shoulder.circle, shoulder.levels)
    is_wide_enough = ways.all(way => {
      smooth.sample(circle.center.moved(way, row_width(criteria) / 2.0)) >= levels.at(0.5)
    })

    if is_wide_enough and explained.around(shoulder.start, blur_reach).is_empty() {
      reach = max(8.0 * circle.radius, criteria.max_diameter)
      seeds.push(Seed { origin: circle.center, level: levels.at(clump_level), reach })
    }
  }

  filling = cover.fill(smooth, seeds, line_width(criteria), _ => none)
  pieces = sieve.without_lines(filling, seeds.map(seed => seed.origin), spots + found)
  found + pieces.map(piece => to_spot(piece, :irregular))
}

fn judge_shoulder(
  smooth: Plane,
  smudges: Smudges,
  shoulder: Shoulder,
  criteria: Criteria,
) -> Judgment {
  (circle, levels) = (shoulder.circle, shoulder.levels)

  // Beside a pale line, the slide itself has an edge.
  background = outline.levels_of(smooth, circle).background
  if levels.inside - background < criteria.min_contrast { return :nothing }

  // A line that grazes a cell has the cell behind its far side.
  behind = shoulder.start.moved(shoulder.start.way_to(circle.center), 1.0)
  if lines.hide(lines_around(smooth, circle, levels, criteria), behind) { return :nothing }

  judge_outline(smooth, smudges, circle, levels, criteria)
}

fn to_circle(found: Spot, scale: F64) -> Circle {
  center = Point { x: spot.in_pixels(found.x), y: spot.in_pixels(found.y) }
  Circle { center, radius: scale * spot.in_pixels(found.radius) }
}
