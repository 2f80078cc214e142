// Finds the spots in a picture, and judges each one by its outline.
part judging, listing, meshed, outlined, overlooked, roundness, survey

import math
import parallel
import ./circles { Circles }
import ./cover { Seed }
import ./criteria { Criteria }
import ./eraser { Erased }
import ./geometry { Area, Circle, Point, fit_circle }
import ./hoops
import ./junctions { Sieve }
import ./lines { Line }
import ./mesh { Mesh }
import ./outline { Fan, Levels, Rays, Rings, Tracer, blur_reach, lines_around, ray_count, ways }
import ./peaks
import ./picture { Picture, Tone }
import ./plane { Plane }
import ./riders
import ./rims { Rim }
import ./rows { Points }
import ./shading
import ./smudges { Nearby, Smudges }
import ./spot { Shape, Spot }

// The same spot is usually here several times. `scratches` has the points that were rejected.
pub data Findings { spots: List<Spot>, scratches: List<Point> }

pub fn find(source: Picture, criteria: Criteria) -> Findings {
  erased = clean_up(source, criteria)
  smudges = Smudges.of(erased.smudges)
  if erased.picture is some(clean) { return find_spots(clean, source, smudges, criteria) }
  find_spots(source, source, smudges, criteria)
}

// Steps 1 and 2 erase the lines and the shading that would mislead the search. The lines go first,
// since pale ones cut the background into pieces.
pub fn clean_up(source: Picture, criteria: Criteria) -> Erased {
  (tone, min_height) = (criteria.tone, criteria.min_height())
  var erased = eraser.erase(source, tone, min_height)
  evened = if erased.picture is some(clean) {
    shading.even_out(clean, tone, criteria.max_diameter, min_height)
  } else {
    shading.even_out(source, tone, criteria.max_diameter, min_height)
  }

  if evened is not none { erased.picture = evened }
  erased
}

// `clean` is the picture that's searched, and `taken` is the same before it was cleaned up. The
// steps are README.md's.
fn find_spots(clean: Picture, taken: Picture, smudges: Smudges, criteria: Criteria) -> Findings {
  (smooth, as_taken) = (Plane.smooth(clean, criteria.tone), Plane.smooth(taken, criteria.tone))
  sieve = Sieve { clean: smooth, taken: as_taken, smudges, line_width: criteria.line_width() }

  // Step 3. A clump is larger than a cell, so the search goes on to twice the largest cell's size.
  candidates = peaks.find(clean, criteria.tone, criteria.max_diameter, criteria.min_contrast)

  // Steps 4 and 5.
  surveyed = survey(smooth, smudges, candidates, criteria)
  var spots = list_spots(sieve, surveyed, criteria)

  // Step 6.
  spots.append(find_overlooked(sieve, surveyed.shoulders, spots, criteria))

  // Step 7.
  spots = sieve.without_crossings(spots, criteria.min_contrast)
  spots.append(set_aside(riders.find(smooth, smudges, spots, criteria)))

  Findings { scratches: list_scratches(surveyed.judgments, spots), spots }
}
