// Finds the spots in a picture, and judges each one by its outline. README.md lists the steps.
//
// The search works on heights, which are grays turned so that cells are high. So "dark" means the
// cells' own tone, and "pale" the other.
//
// It has several words for lines:
// - A line is any thin, straight mark, printed or scratched, that may hide part of an outline. Most
//   dark ones stay in the picture, and are found afresh around each spot (lines.stet).
// - A groove is one cross section of a line that may have to be erased (grooves.stet).
// - A ruling is a straight run of grooves, and is erased. It's a pale line anywhere, or a dark one
//   by the picture's edge (rulings.stet).
// - A smudge is the place where a ruling was erased. An outline is trusted less there
//   (smudges.stet).
// - A mesh is a dark grid that's finer than a cell. The pixels that it hides are filled in for one
//   rim at a time, in a small picture of its own (mesh.stet).
//
// And several for the signs of a cell:
// - A peak is a point that stands out in both position and size (peaks.stet).
// - An arc is a stretch of an edge that curves around something high (arcs.stet).
// - A rim is the ring of a cell that's drawn as an outline. It's grown from an arc, and its circle
//   is its outer edge (rims.stet).
// - A hoop is a guess at a rim that a mesh has cut up, and its circle runs along the middle of the
//   scraps. It only counts once it's been mended and found as a rim (hoops.stet).
// - A shoulder is an arc with something solid behind it, and no hole (overlooked.stet).
// - A rider is a second cell that lies over the side of another (riders.stet).
part judging, listing, meshed, outlined, overlooked, roundness, survey

import math
import parallel
import ./circles { Circles }
import ./cover { Seed }
import ./criteria { Criteria }
import ./eraser { Erased }
import ./geometry { Area, Circle, Point, fit_circle }
import ./hoops
import ./junctions { Sieve }
import ./lines { Line }
import ./mesh { Mesh }
import ./outline { Fan, Levels, Rays, Rings, Tracer, blur_reach, lines_around, ray_count, ways }
import ./peaks
import ./picture { Picture, Tone }
import ./plane { Plane }
import ./riders
import ./rims { Rim }
import ./rows { Points }
import ./shading
import ./smudges { Nearby, Smudges }
import ./spot { Shape, Spot }

// The same spot is usually here several times. `scratches` has the points that were rejected.
pub data Findings { spots: List<Spot>, scratches: List<Point> }

pub fn find(source: Picture, criteria: Criteria) -> Findings {
  erased = clean_up(source, criteria)
  smudges = Smudges.of(erased.smudges)
  if erased.picture is some(clean) { return find_spots(clean, source, smudges, criteria) }
  find_spots(source, source, smudges, criteria)
}

// Steps 1 and 2 erase the lines and the shading that would mislead the search. The lines go first,
// since pale ones cut the background into pieces.
pub fn clean_up(source: Picture, criteria: Criteria) -> Erased {
  (tone, min_height) = (criteria.tone, criteria.min_height())
  var erased = eraser.erase(source, tone, min_height)
  evened = if erased.picture is some(clean) {
    shading.even_out(clean, tone, criteria.max_diameter, min_height)
  } else {
    shading.even_out(source, tone, criteria.max_diameter, min_height)
  }

  if evened is not none { erased.picture = evened }
  erased
}

// `clean` is the picture that's searched, and `taken` is the same before it was cleaned up. The
// steps are README.md's.
fn find_spots(clean: Picture, taken: Picture, smudges: Smudges, criteria: Criteria) -> Findings {
  (smooth, as_taken) = (Plane.smooth(clean, criteria.tone), Plane.smooth(taken, criteria.tone))
  sieve = Sieve { clean: smooth, taken: as_taken, smudges, line_width: criteria.line_width() }

  // Step 3. A clump is larger than a cell, so the search goes on to twice the largest cell's size.
  candidates = peaks.find(clean, criteria.tone, criteria.max_diameter, criteria.min_contrast)

  // Steps 4 and 5.
  surveyed = survey(smooth, smudges, candidates, criteria)
  var spots = list_spots(sieve, surveyed, criteria)

  // Step 6.
  spots.append(find_overlooked(sieve, surveyed.shoulders, spots, criteria))

  // Step 7.
  spots = sieve.without_crossings(spots, criteria.min_contrast)
  spots.append(set_aside(riders.find(smooth, smudges, spots, criteria)))

  Findings { scratches: list_scratches(surveyed.judgments, spots), spots }
}
