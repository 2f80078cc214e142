// Finds the points that stand out in both position and size, as differences of Gaussian blurs.
//
// The blur doubles over each octave, in three steps, and then the picture is halved. A cell's peak
// is in the difference whose blur is about 0.7 of its radius.
import parallel
import random
import ./circles { Circles }
import ../geometry { Circle, Point }
import ./plane { Plane }

// How blurred each octave's first plane is, in that octave's pixels.
pub const base_blur = 1.0

const steps_per_octave = 3

// A disc's peak is about 0.17 of its contrast. Neighbors lower it, so this asks for less than half.
const least_response = 0.07

// The next octave has a quarter of the samples, and may see a flat peak on this side of the seam
// while this one sees it on the other. So an octave's last level keeps a peak that the next level
// only beats by this factor.
const seam_slack: F32 = 1.08

const block = 32

// Returns the places to look for cells, each accurate to a step of its octave. The smallest have a
// radius of 2 pixels. `base` has to be blurred by `base_blur` already.
pub fn find(base: Plane, max_radius: F64, min_contrast: F64) -> List<Circle> {
  threshold = F32(least_response * min_contrast)
  var found = Found {}, pixel_size = 2.0
  var next = search_octave(base, 1.0, threshold, edit found)
  while pixel_size * radius_at(1) <= max_radius and max(next.width, next.height) > 1 {
    next = search_octave(next, pixel_size, threshold, edit found)
    pixel_size *= 2.0
  }

  // Most near misses are parts of a spot whose peak a later octave did find.
  sure = Circles.of(found.peaks.filter(peak => peak.radius > radius_at(steps_per_octave)))
  missed = parallel.filter(found.near_misses, miss => {
    not sure.around(miss.center, 0.0).any(peak => miss.radius <= peak.radius < 3.5 * miss.radius)
  })

  found.peaks + missed
}

// A near miss is only a peak by `seam_slack`.
type Found { peaks: List<Circle> = [], near_misses: List<Circle> = [] }

fn blur_at(level: F64) -> F64 { base_blur * (level / F64(steps_per_octave)).exp2() }

// The radius of the disc that gives the strongest difference between this level and the next.
fn radius_at(level: Int) -> F64 { 2.0.sqrt() * blur_at(F64(level) + 0.5) }

// Blurs a level's plane by just enough to make the next level's.
fn next_level(blurred: Plane, level: Int) -> Plane {
  blurred.blurred((blur_at(F64(level + 1)).powi(2) - blur_at(F64(level)).powi(2)).sqrt())
}

// Moves `blurred` on from `level` to the next, and returns the difference between the two.
fn advance(edit blurred: Plane, level: Int) -> Plane {
  next = next_level(blurred, level)
  var difference = replace(edit blurred, next)
  difference.subtract(blurred)
  difference
}

// Adds the octave's peaks to `found`, and returns the next octave's first plane. This searches one
// level into the next octave, since otherwise each could leave a peak between them to the other.
fn search_octave(base: Plane, pixel_size: F64, threshold: F32, edit found: Found) -> Plane {
  var blurred = next_level(base, 0), finer = copy base
  finer.subtract(blurred)
  var middle = advance(edit blurred, 1), next_base: Plane? = none
  for level in 1..=steps_per_octave + 1 {
    coarser = advance(edit blurred, level + 1)
    if level + 2 == steps_per_octave { next_base = blurred.halved() }
    slack = if level == steps_per_octave + 1 { seam_slack } else { F32(1) }
    rows = parallel.filled_by(
      base.height,
      y => peaks_in_row(finer, middle, coarser, y, threshold, slack),
    )
    for y, columns in rows {
      for x in columns {
        edit list = if is_highest(middle.at(x, y), coarser, x, y) {
          found.peaks
        } else {
          found.near_misses
        }

        list.push(Circle {
          center: Point { x: F64(x) * pixel_size + 0.5, y: F64(y) * pixel_size + 0.5 },
          radius: radius_at(level) * pixel_size,
        })
      }
    }

    finer = replace(edit middle, coarser)
  }

  next_base else panic("an octave passes through twice its first blur")
}

// Returns the columns where `middle` reaches the threshold, and none of its 26 neighbors is higher.
// Those in `coarser` may be `slack` times as high.
fn peaks_in_row(
  finer: Plane,
  middle: Plane,
  coarser: Plane,
  y: Int,
  threshold: F32,
  slack: F32 = 1.0,
) -> List<Int> {
  row = middle.row(y)
  summits(middle.nearest_row(y - 1), row, middle.nearest_row(y + 1), threshold).filter(x => {
    // Of a level run, as along a perfect line, only the first pixel counts.
    is_tied = (x > 0 and row[x - 1] == row[x]) or (y > 0 and middle.at(x, y - 1) == row[x])
    not is_tied
      and is_highest(row[x], middle, x, y)
      and is_highest(row[x], finer, x, y)
      and is_highest(slack * row[x], coarser, x, y)
  })
}

fn is_highest(value: F32, around: Plane, x: Int, y: Int) -> Bool {
  for down in -1..=1 {
    for across in -1..=1 {
      if around.at(x + across, y + down) > value { return false }
    }
  }

  true
}

// Rules out nearly all of a row, a block at a time. Returns the columns that reach the threshold
// and their four nearest neighbors, along with the columns at either end that don't fill a block.
simd fn summits(above: [F32], row: [F32], below: [F32], threshold: F32) -> List<Int> {
  require above.size == row.size, below.size == row.size, row.size > 0

  var columns = List<Int>(), start: Size = 1
  if row[0] >= threshold { columns.push(0) }
  while start + block < row.size {
    var mask: u32 = 0
    for k in 0..block {
      x = start + k
      is_summit = (row[x] >= threshold)
        & (row[x] >= row[x - 1])
        & (row[x] >= row[x + 1])
        & (row[x] >= above[x])
        & (row[x] >= below[x])
      mask |= if is_summit { u32(1) << k } else { 0 }
    }

    while mask != 0 {
      columns.push(start + mask.trailing_zeros())
      mask &= mask - 1
    }

    start += block
  }

  for x in start..row.size {
    if row[x] >= threshold { columns.push(x) }
  }

  columns
}

test "the vector search finds the same peaks as a look at every pixel" {
  width = each(1, 32, 33, 34, 100)
  var rng = random.new(width)
  planes = List.filled_by(3, _ => {
    Plane { width, height: 9, values: List.filled_by(width * 9, _ => F32(rng.float())) }
  })

  for y in 0..9 {
    plain = List.filled_by(width, x => x).filter(x => {
      value = planes[1].at(x, y)
      value >= 0.95 and planes.all(level => is_highest(value, level, x, y))
    })

    expect peaks_in_row(planes[0], planes[1], planes[2], y, 0.95) == plain
  }
}
