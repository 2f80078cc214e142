// Finds the spots in a picture, and judges each one by its outline.
part judging, meshed, outlined, overlooked, roundness, survey

import math
import parallel
import ./circles { Circles }
import ./cover { Seed }
import ./criteria { Criteria }
import ./eraser { Erased }
import ./geometry { Area, Circle, Point, fit_circle }
import ./hoops
import ./junctions { Sieve }
import ./lines { Line }
import ./mesh { Mesh }
import ./outline { Fan, Levels, Rays, Rings, Tracer, blur_reach, lines_around, ray_count, ways }
import ./peaks
import ./picture { Picture, Tone }
import ./plane { Plane }
import ./riders
import ./rims { Rim }
import ./rows { Points }
import ./shading
import ./smudges { Nearby, Smudges }
import ./spot { Shape, Spot }

// The same spot is usually here several times. `scratches` has the points that were rejected.
pub data Findings { spots: List<Spot>, scratches: List<Point> }

pub fn find(source: Picture, criteria: Criteria) -> Findings {
  erased = clean_up(source, criteria)
  smudges = Smudges.of(erased.smudges)
  if erased.picture is some(clean) { return find_spots(clean, source, smudges, criteria) }
  find_spots(source, source, smudges, criteria)
}

// Erases the lines and the shading that would mislead the search. The lines go first, since pale
// ones cut the background into pieces.
pub fn clean_up(source: Picture, criteria: Criteria) -> Erased {
  (tone, min_height) = (criteria.tone, criteria.min_height())
  var erased = eraser.erase(source, tone, min_height)
  evened = if erased.picture is some(clean) {
    shading.even_out(clean, tone, criteria.max_diameter, min_height)
  } else {
    shading.even_out(source, tone, criteria.max_diameter, min_height)
  }

  if evened is not none { erased.picture = evened }
  erased
}

fn find_spots(source: Picture, taken: Picture, smudges: Smudges, criteria: Criteria) -> Findings {
  // A clump is larger than a cell, so the search goes on to twice the largest cell's size.
  candidates = peaks.find(source, criteria.tone, criteria.max_diameter, criteria.min_contrast)
  smooth = Plane.smooth(source, criteria.tone)
  Survey { peaks: found_peaks, tiles } = take survey(smooth, smudges, candidates, criteria)
  outlined = Outlined.of(tiles)
  var judged = found_peaks.into_filtered(peak => {
    not is_from_rim(smooth, candidates[peak.place], peak.judgment, outlined, criteria)
  })

  for tile in tiles {
    for each in tile.outlines {
      judged.push(Judged { place: 0, judgment: judge_round(smooth, each.round, criteria) })
    }
  }

  cells = Circles.of(judged.filter_map(each => each.judgment.cell()))
  var findings = Findings { spots: [], scratches: [] }, seeds = List<Seed>()
  for each in judged {
    match each.judgment {
      :round(round, shape) => {
        findings.spots.push(to_spot(round.circle, shape))

        // The cell that's across the line may have no peak of its own.
        seeds.extend(round.beyond.filter(seed => not cells.are_near(seed.origin, blur_reach)))
      }
      :irregular(seed) => if not is_texture(candidates[each.place], cells) { seeds.push(seed) }
      :scratch(point) => findings.scratches.push(point)
      :nothing => {}
    }
  }

  filling = cover.fill(smooth, seeds, criteria.line_width(), piece => {
    // A strip's peak is about 1.4 times as wide as the strip.
    judgment = judge(
      smooth,
      smudges,
      Circle { ..piece, radius: 1.4 * piece.radius },
      outlined.circles,
      criteria,
    )
    if judgment is :irregular(seed) { seed } else { none }
  })

  for tile in tiles {
    for rim in tile.fragments {
      if is_listed(smooth, rim.circle, criteria) and is_doubtful(rim, cells, criteria) {
        findings.spots.push(to_spot(cover.grown(rim.circle), :irregular))
      }
    }
  }

  for rim in tiles.flat_map(tile => copy tile.meshed.doubtful) {
    if is_listed(smooth, rim, criteria) and not is_counted(rim, cells) {
      findings.spots.push(to_spot(cover.grown(rim), :irregular))
    }
  }

  as_taken = Plane.smooth(taken, criteria.tone)
  sieve = Sieve { clean: smooth, taken: as_taken, smudges, line_width: criteria.line_width() }
  pieces = sieve.without_lines(filling, seeds.map(seed => seed.origin), findings.spots)
  for piece in pieces { findings.spots.push(to_spot(piece, :irregular)) }
  findings.spots.append(find_overlooked(sieve, tiles, findings.spots, criteria))
  findings.spots = sieve.without_crossings(findings.spots, criteria.min_contrast)
  second_cells = riders.find(smooth, smudges, findings.spots, criteria)
  for rider in second_cells { findings.spots.push(to_spot(rider, :irregular)) }

  // By itself, a short piece of a rim looks like a scratch.
  listed = Circles.of(findings.spots.map(each => each.circle()))
  findings.scratches.retain(point => not listed.are_near(point, blur_reach))
  findings
}

// Whether a peak is a small part of a round cell, such as the rim around a red cell's pale center.
fn is_texture(peak: Circle, cells: Circles) -> Bool {
  cells.any_near(peak.center, 0.0, (_, cell) => peak.radius < 0.7 * cell.radius)
}

fn to_spot(circle: Circle, shape: Shape) -> Spot {
  [some(x), some(y), some(radius)] = [circle.center.x, circle.center.y, circle.radius].map(
    spot.length_of
  ) else panic("a spot's center is in the picture")
  Spot { x, y, radius, shape }
}
