// Looks again wherever an edge belongs to no spot. A spot is judged against its own contrast, and a
// strong one swamps the peak of a faint one. So the peaks alone would take a dark nucleus for its
// cell, or a strong cell for the pair that it's half of.
part of detect

// A curved edge with something solid behind it. `levels` are those on its two sides.
type Shoulder { start: Point, circle: Circle, levels: Levels }

// An edge is sampled at each pixel, from this far outside it.
const foot_reach = 3

// What's behind it has to be this many pixels deep, which rules out most lines at once.
const solid_depth = 6

// Behind an edge, the plane's slope has to ease to this share of the edge's own.
const shoulder_slope = 0.6

// Returns none for a line's side, a faint edge, or a ripple on the slope of a blurred one.
simd fn shoulder_at(smooth: Plane, start: Point, arc: Circle, criteria: Criteria) -> Shoulder? {
  if not is_listed(smooth, arc, criteria) { return none }

  inward = start.way_to(arc.center)
  heights = smooth.sample_row(Points<16>.of(k => start.moved(inward, F64(k - foot_reach))))

  // The shoulder's top is where the slope stops easing, since a nucleus may rise again behind it.
  var rises = [0.0; 10], top = foot_reach
  for k in 0..10 { rises[k] = heights[k + 1] - heights[k] }
  while top < 9 and 0.0 < rises[top] and rises[top + 1] < rises[top] { top += 1 }

  levels = Levels { inside: heights[top], background: min(heights[0], heights[1]) }
  is_shoulder = levels.contrast() >= criteria.min_contrast
    and rises[top] <= shoulder_slope * rises[foot_reach]
    and heights[foot_reach + 2..=foot_reach + solid_depth].all(height => height >= levels.at(0.5))
  if is_shoulder { Shoulder { start, circle: arc, levels } } else { none }
}

// An oval's end, or a cell's edge beside a line, may be this many radii from its center.
const farthest_edge = 1.1

// Judges the shoulders that none of `spots` accounts for, each by its own levels.
fn find_overlooked(
  sieve: Sieve,
  by_tile: [List<Shoulder>],
  spots: [Spot],
  criteria: Criteria,
) -> List<Spot> {
  smooth = sieve.clean
  known = Circles.of(spots.map(each => each.circle()))
  loose = by_tile.flat_map(shoulders => {
    shoulders.filter(shoulder => not known.are_near(shoulder.start, blur_reach))
  })

  judgments =
    parallel.map(loose, shoulder => judge_shoulder(smooth, sieve.smudges, shoulder, criteria))
  found = round_spots(judgments)
  var seeds = List<Seed>()
  for judgment in judgments {
    if judgment is :round(round, _) { seeds.append(round.seeds_clear_of(known)) }
  }

  // A round judgment may be about a stronger spot nearby, and leave the edge as loose as it was.
  all = spots + found
  explained = Circles.of(all.map(each => each.circle(farthest_edge)))
  for at, shoulder in loose {
    if judgments[at] is :scratch(_) | :nothing { continue }
    if explained.are_near(shoulder.start, blur_reach) { continue }
    if seed_behind(smooth, shoulder, criteria) is some(seed) { seeds.push(seed) }
  }

  found + fill_clumps(sieve, seeds, all, _ => none)
}

fn judge_shoulder(
  smooth: Plane,
  smudges: Smudges,
  shoulder: Shoulder,
  criteria: Criteria,
) -> Judgment {
  (circle, levels) = (shoulder.circle, shoulder.levels)
  nearby = smooth.holding(Area.around(circle.center, 1.5 * circle.radius + 16.0))

  // Beside a pale line, the slide itself has an edge.
  rings = Rings(nearby, circle)
  if levels.inside - rings.levels().background < criteria.min_contrast { return :nothing }

  // A line that grazes a cell has the cell behind its far side.
  behind = shoulder.start.moved(shoulder.start.way_to(circle.center), 1.0)
  if lines.hide(lines_around(nearby, circle, levels, criteria), behind) { return :nothing }

  judge_outline(nearby, smudges, circle, rings, levels, criteria)
}

// Returns none if it's too narrow for a clump. From its end, a scratch doesn't look like a strip.
fn seed_behind(smooth: Plane, shoulder: Shoulder, criteria: Criteria) -> Seed? {
  (circle, levels) = (shoulder.circle, shoulder.levels)
  core = smooth.sample_row(ways.from(circle.center, criteria.row_width() / 2.0))
  if core.any(height => height < levels.at(0.5)) { return none }

  reach = tracer_for(smooth, circle, levels, criteria).reach
  Seed { origin: circle.center, level: levels.at(clump_level), reach }
}
