// Finds the spots in a picture, and judges each one by its outline.
part meshed, outlined, overlooked, survey

import math
import parallel
import ./circles { Circles }
import ./cover { Seed }
import ./criteria { Criteria }
import ./eraser { Erased }
import ./geometry { Area, Circle, Point, fit_circle }
import ./hoops
import ./junctions { Sieve }
import ./lines { Line }
import ./mesh { Mesh }
import ./outline { Fan, Levels, Rays, Rings, Tracer, blur_reach, lines_around, ray_count, ways }
import ./peaks
import ./picture { Picture, Tone }
import ./plane { Plane }
import ./riders
import ./rims { Rim }
import ./rows { Points }
import ./shading
import ./smudges { Nearby, Smudges }
import ./spot { Shape, Spot }

// The same spot is usually here several times. `scratches` has the points that were rejected.
pub data Findings { spots: List<Spot>, scratches: List<Point> }

// `beyond` has a seed for whatever lies just across a line that hides part of the outline.
type Round { circle: Circle, beyond: List<Seed> }

type Judgment = round(Round, Shape) | irregular(Seed) | scratch(Point) | nothing

fn Judgment.cell(self) -> Circle? {
  if self is :round(round, :round) { round.circle } else { none }
}

// Shapes are judged at this share of a spot's contrast. It's below a half, since two translucent
// cells are twice as dark where they overlap, and the outline has to go around both.
const shape_level = 0.4
const clump_level = 0.3

// How far the camera's noise and the steps between pixels may move an outline, in pixels.
const edge_noise = 0.1

// The same at its worst, for an outline that was drawn with hard, stepped edges.
const step_noise = 0.26

// A shape can't be judged from less of its outline than this.
const min_rays_seen = ray_count / 8

// A scratch is at least this many times as long as it's wide.
const scratch_elongation = 3.0

// How much of a cell an erased line may have taken with it, in pixels.
const widest_smudge = 8.0

pub fn find(source: Picture, criteria: Criteria) -> Findings {
  erased = clean_up(source, criteria)
  smudges = Smudges.of(erased.smudges)
  if erased.picture is some(clean) { return find_spots(clean, source, smudges, criteria) }
  find_spots(source, source, smudges, criteria)
}

// Erases the lines and the shading that would mislead the search. The lines go first, since pale
// ones cut the background into pieces.
pub fn clean_up(source: Picture, criteria: Criteria) -> Erased {
  (tone, min_height) = (criteria.tone, criteria.min_height())
  var erased = eraser.erase(source, tone, min_height)
  evened = if erased.picture is some(clean) {
    shading.even_out(clean, tone, criteria.max_diameter, min_height)
  } else {
    shading.even_out(source, tone, criteria.max_diameter, min_height)
  }

  if evened is not none { erased.picture = evened }
  erased
}

fn find_spots(source: Picture, taken: Picture, smudges: Smudges, criteria: Criteria) -> Findings {
  // A clump is larger than a cell, so the search goes on to twice the largest cell's size.
  candidates = peaks.find(source, criteria.tone, criteria.max_diameter, criteria.min_contrast)
  smooth = Plane.smooth(source, criteria.tone)
  Survey { peaks: found_peaks, tiles } = take survey(smooth, smudges, candidates, criteria)
  outlined = Outlined.of(tiles)
  var judged = found_peaks.into_filtered(peak => {
    not is_from_rim(smooth, candidates[peak.place], peak.judgment, outlined, criteria)
  })

  for tile in tiles {
    for each in tile.outlines {
      judged.push(Judged { place: 0, judgment: judge_round(smooth, each.round, criteria) })
    }
  }

  cells = Circles.of(judged.filter_map(each => each.judgment.cell()))
  var findings = Findings { spots: [], scratches: [] }, seeds = List<Seed>()
  for each in judged {
    match each.judgment {
      :round(round, shape) => {
        findings.spots.push(to_spot(round.circle, shape))

        // The cell that's across the line may have no peak of its own.
        seeds.extend(round.beyond.filter(seed => not cells.are_near(seed.origin, blur_reach)))
      }
      :irregular(seed) => if not is_texture(candidates[each.place], cells) { seeds.push(seed) }
      :scratch(point) => findings.scratches.push(point)
      :nothing => {}
    }
  }

  filling = cover.fill(smooth, seeds, criteria.line_width(), piece => {
    // A strip's peak is about 1.4 times as wide as the strip.
    judgment = judge(
      smooth,
      smudges,
      Circle { ..piece, radius: 1.4 * piece.radius },
      outlined.circles,
      criteria,
    )
    if judgment is :irregular(seed) { seed } else { none }
  })

  for tile in tiles {
    for rim in tile.fragments {
      if is_listed(smooth, rim.circle, criteria) and is_doubtful(rim, cells, criteria) {
        findings.spots.push(to_spot(cover.grown(rim.circle), :irregular))
      }
    }
  }

  for rim in tiles.flat_map(tile => copy tile.meshed.doubtful) {
    if is_listed(smooth, rim, criteria) and not is_counted(rim, cells) {
      findings.spots.push(to_spot(cover.grown(rim), :irregular))
    }
  }

  as_taken = Plane.smooth(taken, criteria.tone)
  sieve = Sieve { clean: smooth, taken: as_taken, smudges, line_width: criteria.line_width() }
  pieces = sieve.without_lines(filling, seeds.map(seed => seed.origin), findings.spots)
  for piece in pieces { findings.spots.push(to_spot(piece, :irregular)) }
  findings.spots.append(find_overlooked(sieve, tiles, findings.spots, criteria))
  findings.spots = sieve.without_crossings(findings.spots, criteria.min_contrast)
  second_cells = riders.find(smooth, smudges, findings.spots, criteria)
  for rider in second_cells { findings.spots.push(to_spot(rider, :irregular)) }

  // By itself, a short piece of a rim looks like a scratch.
  listed = Circles.of(findings.spots.map(each => each.circle()))
  findings.scratches.retain(point => not listed.are_near(point, blur_reach))
  findings
}

// Whether a peak is a small part of a round cell, such as the rim around a red cell's pale center.
fn is_texture(peak: Circle, cells: Circles) -> Bool {
  cells.any_near(peak.center, 0.0, (_, cell) => peak.radius < 0.7 * cell.radius)
}

fn to_spot(circle: Circle, shape: Shape) -> Spot {
  [some(x), some(y), some(radius)] = [circle.center.x, circle.center.y, circle.radius].map(
    spot.length_of
  ) else panic("a spot's center is in the picture")
  Spot { x, y, radius, shape }
}

// `outlined` has some of the whole rims. A scratch that's on one of them may come back as nothing.
fn judge(
  smooth: Plane,
  smudges: Smudges,
  peak: Circle,
  outlined: Circles,
  criteria: Criteria,
) -> Judgment {
  rings = Rings(smooth, peak)
  levels = rings.levels()
  if levels.contrast() < criteria.min_contrast { return :nothing }

  if tracer_for(smooth, peak, levels, criteria).cross(peak.center, rings) is some(cross)
      and cross.narrow < criteria.thin() {
    if cross.long >= scratch_elongation * cross.narrow { return :scratch(peak.center) }
    if outlined.are_near(peak.center, blur_reach) { return :nothing }
  }

  if smooth.holds(Area.around(peak.center, 1.5 * peak.radius + 16.0)) {
    judge_outline(smooth, smudges, peak, rings, levels, criteria)
  } else {
    nearby = smooth.holding(Area.around(peak.center, 3.0 * peak.radius + 20.0))
    judge_outline(nearby, smudges, peak, rings, levels, criteria)
  }
}

fn tracer_for(smooth: Plane, peak: Circle, levels: Levels, criteria: Criteria) -> Tracer {
  reach = max(8.0 * peak.radius, criteria.max_diameter)
  Tracer { smooth, level: levels.at(shape_level), reach }
}

simd fn judge_outline(
  smooth: Plane,
  smudges: Smudges,
  peak: Circle,
  rings: Rings,
  levels: Levels,
  criteria: Criteria,
) -> Judgment {
  tracer = tracer_for(smooth, peak, levels, criteria)
  var view = View(smooth, peak, levels)
  rays = tracer.trace(edit view.fan)
  if rays.hollows != 0 { return :nothing }

  (width, length) = width_and_length(rays)
  if width < criteria.thin() and length >= scratch_elongation * width {
    return :scratch(peak.center)
  }

  // A line that was on top of a small cell may have left only part of it.
  is_cut = criteria.thin() <= length < criteria.thin() + widest_smudge
    and not smudges.near(peak).is_empty()
  if min(width, 2.0 * peak.radius) < criteria.thin() and not is_cut { return :nothing }

  // A peak that's much finer than its outline is a detail of something that has its own peak.
  short = rays.edges & rows.mask<ray_count>(k => rays.lengths[k] <= 3.0 * peak.radius)
  if short.count_ones() <= rays.edges.count_ones() / 2 { return :nothing }

  passing = lines_around(smooth, peak, levels, criteria)
  if round_around(smooth, smudges, view, passing, criteria) is some(round) {
    return judge_round(smooth, round, criteria)
  }

  // Where two lines cross, they're wider than either one.
  is_crossing = passing.any(line => line.covers(peak.center) and width <= 3.0 * line.margin)
  is_scratch =
    strip_width(tracer, peak.center, rays, levels) is some(across) and across < criteria.row_width()
  if is_crossing or is_scratch { return :scratch(peak.center) }

  // A clump's peaks are in its darkest parts, so its fainter cells need a lower level.
  // But a clump of outlines is mostly blank, and too low a level would take in the slide around it.
  darkest = Levels { ..levels, inside: rings.inside(0.9) }
  level = max(levels.at(clump_level), darkest.at(0.6 * clump_level))
  :irregular(Seed { origin: solid_point(tracer, peak), level, reach: tracer.reach })
}

// The peak's center, unless that's a hole, as it is in a ring of cells.
fn solid_point(tracer: Tracer, peak: Circle) -> Point {
  if tracer.smooth.sample(peak.center) >= tracer.level { return peak.center }

  around = List.filled_by(ray_count, k => peak.center.moved(ways.at(k), 0.7 * peak.radius))
  in_view = around.filter(point => tracer.smooth.has(point))
  in_view.max_by(point => tracer.smooth.sample(point)) else peak.center
}

fn judge_round(smooth: Plane, round: Round, criteria: Criteria) -> Judgment {
  circle = round.circle
  if not is_listed(smooth, circle, criteria) { return :nothing }

  :round(round, if 2.0 * circle.radius > criteria.max_diameter { :oversized } else { :round })
}

// A cell whose center is beyond the edge belongs to the next field of view.
fn is_listed(smooth: Plane, circle: Circle, criteria: Criteria) -> Bool {
  smooth.has(circle.center) and 2.0 * circle.radius >= criteria.min_diameter
}

// The shortest and longest chords through the rays' origin. Where the picture's edge cuts a chord,
// the unseen part is taken to be at least as long as the other.
fn width_and_length(rays: Rays) -> (F64, F64) {
  half = ray_count / 2
  (ones, others) = (rays.edges & rows.first(half), rays.edges >> half)
  var width = F64.infinity(), length = 0.0
  rows.each_place(ones | others, k => {
    (one, other) = (rays.lengths[k], rays.lengths[k + half])
    chord = if rows.has(ones & others, k) { one + other } else { 2.0 * rows.higher(one, other) }
    (width, length) = (rows.lower(width, chord), rows.higher(length, chord))
  })

  (width, length)
}

// A guess at a spot's circle, and what's been sampled around it.
type View { fan: Fan, levels: Levels }

fn View.new(smooth: Plane, circle: Circle, levels: Levels) -> View {
  View { fan: Fan(smooth, circle, max(levels.at(shape_level), levels.at(0.5))), levels }
}

// Returns the circle that the outline around a peak follows, or none if it isn't round. A peak can
// be off center or of the wrong size, so the outline is traced again from each circle that's
// fitted.
fn round_around(
  smooth: Plane,
  smudges: Smudges,
  take at_peak: View,
  by_peak: [Line],
  criteria: Criteria,
) -> Round? {
  peak = at_peak.fan.circle
  var view = at_peak, passing = copy by_peak
  for tries in 1..=4 {
    (guess, levels) = (view.fan.circle, view.levels)
    tracer = Tracer {
      smooth,
      level: levels.at(shape_level),
      reach: 6.0 * guess.radius,
      lines: passing,
    }

    rays = tracer.trace(edit view.fan)
    smudged = smudges.near(guess)
    points = smudged.trusted(rays.edge_points(guess.center))
    circle = try fit_circle(points)
    has_strayed =
      circle.gap_to(peak.center) > peak.radius / 2.0 or circle.radius > 6.0 * peak.radius
    if has_strayed { return none }

    is_settled = guess.differs_by(circle) < 0.1 * circle.radius + 0.5
    if is_settled
        and rays.hollows == 0
        and is_round(points, circle, criteria.tolerance * circle.radius) {
      if is_ring_of_cells(smooth, points, circle, levels) { return none }

      // A blurred edge is truly where it's half as high as the cell.
      halfway = Tracer { ..tracer, level: levels.at(0.5) }
      measured =
        try fit_circle(smudged.trusted(halfway.trace(edit view.fan).edge_points(guess.center)))
      beyond = tracer.beyond_lines(measured).map(origin => {
        Seed { origin, level: levels.at(clump_level), reach: tracer.reach }
      })

      return Round { circle: measured, beyond }
    }

    if tries < 4 {
      view = View(smooth, circle, outline.levels_of(smooth, circle))
      passing = lines_around(smooth, circle, view.levels, criteria)
    }
  }

  none
}

// A cell may be slightly oval, but lobes and bumps are the marks of a clump, so they get less
// leeway.
fn is_round(points: [Point], circle: Circle, leeway: F64) -> Bool {
  if points.size < min_rays_seen { return false }

  var gaps = points.map(point => circle.gap_to(point))
  if root_mean_square(gaps) > leeway + edge_noise { return false }

  // The quick waves differ from the others in their last bits, which only matters in a close call.
  lobe_limit = 0.4 * leeway + edge_noise
  if remove_quick_waves(edit gaps, points, circle) {
    if are_within(gaps, 0.999_999 * lobe_limit) { return true }
    if not are_within(gaps, 1.000_001 * lobe_limit) { return false }
  }

  are_within(lobes(points, circle), lobe_limit)
}

fn are_within(gaps: [F64], lobe_limit: F64) -> Bool {
  root_mean_square(gaps) <= lobe_limit and gaps.all(gap => gap.abs() <= 3.5 * lobe_limit)
}

// Does what `lobes` does, without angles. Returns false if a wave is too weak for that to be safe.
fn remove_quick_waves(edit gaps: [F64], points: [Point], circle: Circle) -> Bool {
  var cosines = List.filled(points.size, 0.0), sines = List.filled(points.size, 0.0)
  for at, point in points {
    (x, y) = (point.x - circle.center.x, point.y - circle.center.y)
    scale = 1.0 / (x * x + y * y)
    (cosines[at], sines[at]) = ((x * x - y * y) * scale, 2.0 * x * y * scale)
  }

  remove_wave(edit gaps, cosines)
  remove_wave(edit gaps, sines)
  math.dot(cosines, cosines) > 0.1 and math.dot(sines, sines) > 0.1
}

// A tight ring of cells is about as round as an outlined cell, but it has bumps that a rim doesn't.
fn is_ring_of_cells(smooth: Plane, points: [Point], circle: Circle, levels: Levels) -> Bool {
  smooth.sample(circle.center) < levels.at(0.2)
    and root_mean_square(lobes(points, circle)) > step_noise
}

// How far each point is from the circle, apart from an oval's gaps, which rise and fall twice in a
// turn.
fn lobes(points: [Point], circle: Circle) -> List<F64> {
  var gaps = points.map(point => circle.gap_to(point))
  angles = points.map(point => (point.y - circle.center.y).atan2(point.x - circle.center.x))
  remove_wave(edit gaps, angles.map(angle => (2.0 * angle).cos()))
  remove_wave(edit gaps, angles.map(angle => (2.0 * angle).sin()))
  gaps
}

fn root_mean_square(values: [F64]) -> F64 { (math.dot(values, values) / F64(values.size)).sqrt() }

// Subtracts the multiple of `wave` that best matches `values`.
fn remove_wave(edit values: [F64], wave: [F64]) {
  amount = math.dot(values, wave) / math.dot(wave, wave)
  for i, height in wave { values[i] -= amount * height }
}

// The spot's width, if it's a long and steady strip.
fn strip_width(tracer: Tracer, origin: Point, rays: Rays, levels: Levels) -> F64? {
  longest = rays.lengths.find_max_by(length => length) else panic("there are always rays")
  along = ways.at(longest)
  width = chord_across(tracer, origin, along)
  step = width / 8.0
  var steady = List<Point>()
  for sense in [1.0, -1.0] {
    var narrowest = width, widest = width
    for steps in 1..=24 {
      point = origin.moved(along, sense * F64(steps) * step)
      chord = chord_across(tracer, point, along)
      (narrowest, widest) = (min(narrowest, chord), max(widest, chord))
      if widest - narrowest > 0.1 * width + 4.0 * edge_noise { break }
      steady.push(point)
    }
  }

  if width == 0.0 or F64(steady.size) * step < (scratch_elongation - 1.0) * width { return none }

  // A peak's rings reach a strip's blurred edges, so its true height is taken along its middle. The
  // quantiles lean toward a row of cells, which is darker and narrower where they overlap.
  inside = rows.quantile(steady.map(point => tracer.smooth.sample(point)), 0.1)
  halfway = Tracer { ..tracer, level: Levels { ..levels, inside }.at(0.5) }
  rows.quantile(steady.map(point => chord_across(halfway, point, along)), 0.75)
}

fn chord_across(tracer: Tracer, point: Point, along: Point) -> F64 {
  left = along.quarter_turned()
  tracer.follow(point, left).length + tracer.follow(point, left.reversed()).length
}
