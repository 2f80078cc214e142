// Finds the points that stand out in both position and size, as differences of Gaussian blurs.
//
// The blur doubles over each octave, in three steps, and then the picture is halved. A cell's peak
// is in the difference whose blur is about 0.7 of its radius.
//
// No blur is ever held whole. Each tile of an octave is blurred a few rows at a time, and searched
// while those are in the cache.
import masks
import parallel
import ./circles { Circles }
import ./geometry { Area, Circle, Point }
import ./picture { Picture, Side, Tone }
import ./plane { base_blur, base_reach, base_weights }
import ./rows
import ./strip { BlurBuffer, Strip, batch, gaussian, lanes }

const steps_per_octave = 3

// A disc's peak is about 0.17 of its contrast. Neighbors lower it, so this asks for less than half.
const least_response = 0.07

// The next octave has a quarter of the samples, and may see a flat peak on this side of the seam
// while this one sees it on the other. So an octave's last level keeps a peak that the next level
// only beats by this factor.
const seam_slack: F32 = 1.08

// Each octave's first plane has the first blur, in that octave's pixels.
fn blur_at(level: F64) -> F64 { base_blur * (level / F64(steps_per_octave)).exp2() }

// The radius of the disc that gives the strongest difference between this level and the next.
fn radius_at(level: Int) -> F64 { 2.0.sqrt() * blur_at(F64(level) + 0.5) }

// Blurs the level before by just enough to make this one.
fn weights_for<n>(level: Int) -> [F32; n] {
  gaussian<n>((blur_at(F64(level)).powi(2) - blur_at(F64(level - 1)).powi(2)).sqrt())
}

const weights_1 = weights_for<4>(1)
const weights_2 = weights_for<5>(2)
const weights_3 = weights_for<6>(3)
const weights_4 = weights_for<7>(4)
const weights_5 = weights_for<8>(5)
const weights_6 = weights_for<10>(6)

// An octave is searched one level into the next, since otherwise each could leave a peak between
// them to the other.
const last_level = steps_per_octave + 1

// How far from a pixel each level is needed, to tell if there's a peak: the reach of all the later
// blurs, and one more for the pixel's neighbors. The picture itself is needed a little farther.
const leads = [35, 32, 28, 23, 17, 10, 1]
const margin = 40

const tile_width = strip.max_stride - 2 * margin
const band_height = 1024

// Returns the places to look for cells, each accurate to a step of its octave. The smallest have a
// radius of 2 pixels.
pub fn find(source: Picture, tone: Tone, max_radius: F64, min_contrast: F64) -> List<Circle> {
  var octaves: List<Octave> = [Octave { width: source.width, height: source.height }]
  loop {
    next = octaves[octaves.size - 1].halved()
    if next.pixel_size * radius_at(1) > max_radius or max(next.width, next.height) == 1 { break }
    octaves.push(next)
  }

  // Each octave keeps up with the one before, so that little of its first plane is held at once.
  search = Search { source, tone, threshold: F32(least_response * min_contrast) }
  while octaves[0].searched < source.height {
    var slabs = List<Slab>(), known = min(octaves[0].searched + band_height, source.height)
    for edit octave in octaves {
      octave.slabs.append(slabs)
      slabs = octave.search_up_to(known, search)
      known = octave.searched.ceil_div(2)
    }
  }

  peaks = octaves.flat_map(octave => octave.circles(octave.peaks))
  near_misses = octaves.flat_map(octave => octave.circles(octave.near_misses))

  // Most near misses are parts of a spot whose peak a later octave did find.
  sure = Circles.of(peaks.filter(peak => peak.radius > radius_at(steps_per_octave)))
  missed = parallel.filter(near_misses, miss => {
    not sure.any_near(miss.center, 0.0, (_, peak) => miss.radius <= peak.radius < 3.5 * miss.radius)
  })

  peaks + missed
}

type Search { source: read Picture, tone: Tone, threshold: F32 }

type Peak { level: u8, x: u32, y: u32 }

// The rows above `searched` are done. `slabs` has what's still needed of the first plane, unless
// that's the picture. A near miss is only a peak by `seam_slack`.
type Octave {
  width: Side,
  height: Side,
  pixel_size: F64 = 1.0,
  searched: Int = 0,
  slabs: List<Slab> = [],
  peaks: List<Peak> = [],
  near_misses: List<Peak> = [],
}

fn Octave.halved(self) -> Octave {
  Octave { width: @width.ceil_div(2), height: @height.ceil_div(2), pixel_size: 2.0 * @pixel_size }
}

// The peaks' circles, from the finest level up, and then in reading order.
fn Octave.circles(self, found: [Peak]) -> List<Circle> {
  radii = List.filled_by(last_level + 1, level => radius_at(level) * @pixel_size)
  var sorted = copy found
  sorted.sort_by_int(peak => (Int(peak.level) * @height + peak.y) * @width + peak.x)
  sorted.map(peak => Circle {
    center: Point { x: F64(peak.x) * @pixel_size + 0.5, y: F64(peak.y) * @pixel_size + 0.5 },
    radius: radii[peak.level],
  })
}

// Searches as far down as it can with this many rows. Returns what that gives of the next octave.
fn Octave.search_up_to(edit self, known: Int, search: Search) -> List<Slab> {
  bottom = if known == @height { known } else { (known - leads[0]) / 2 * 2 }
  if bottom <= @searched { return [] }

  width = @width.ceil_div(@width.ceil_div(tile_width)).round_up(2)
  tiles = parallel.filled_by(@width.ceil_div(width), at => {
    area = Area { left: at * width, right: min((at + 1) * width, @width), top: @searched, bottom }
    search.tile(self, area)
  })

  @searched = bottom
  for edit slab in @slabs { slab.drop_above(bottom - leads[0]) }
  @slabs.retain(slab => not slab.values.is_empty())
  var slabs = List<Slab>()
  for tile in take tiles {
    @peaks.extend(tile.peaks)
    @near_misses.extend(tile.near_misses)
    slabs.push(take tile.halved)
  }

  slabs
}

// Part of an octave's first plane, in reading order.
type Slab { area: Area, values: List<F32> }

fn Slab.drop_above(edit self, y: Int) {
  top = y.clamp(@area.top, @area.bottom)
  @values = copy @values[(top - @area.top) * @area.width()..]
  @area.top = top
}

// Copies what the slab has of a row, whose first value is in the column `left`.
fn Slab.copy_row(self, y: Int, left: Int, edit row: [F32]) {
  (first, end) = (max(left, @area.left), min(left + row.size, @area.right))
  if first >= end or y < @area.top or y >= @area.bottom { return }

  start = (y - @area.top) * @area.width() - @area.left
  row[first - left..end - left].copy_from(@values[start + first..start + end])
}

// `halved` has every second pixel of every second row, at twice the first blur.
type Tile { area: Area, halved: Slab, peaks: List<Peak> = [], near_misses: List<Peak> = [] }

fn Search.tile(self, octave: Octave, area: Area) -> Tile {
  blank = Strip(area.left - margin, area.right + margin, octave.width, octave.height)
  var tile = Tile { area, halved: Slab { area: area.halved(), values: [] } }
  tile.halved.values.reserve_exact(tile.halved.area.size())
  var levels = List.filled(last_level + 2, blank)
  var sharp = copy blank
  var buffer = BlurBuffer(blank.stride)

  // Each level stays `leads` ahead of `y`, and begins as far above the tile.
  for y in area.top - 2 * margin..area.bottom by batch {
    if octave.pixel_size == 1.0 { sharp.add_grays(@source, @tone, y + leads[0] + base_reach) }
    for level in 0..levels.size {
      top = y + leads[level]
      if top + batch <= max(area.top - leads[level], 0) or top >= octave.height { continue }

      if level > 0 {
        add_level(levels[level - 1], level, top, edit levels[level], edit buffer)
      } else if octave.pixel_size == 1.0 {
        levels[0].add_blurred<5, 16>(sharp, base_weights, top, edit buffer)
      } else {
        for row in top..top + batch {
          levels[0].add_row(row, (edit values) => {
            for slab in octave.slabs { slab.copy_row(row, max(blank.left, 0), edit values) }
          })
        }
      }
    }

    tile.add_halved(levels[steps_per_octave], y + leads[steps_per_octave])
    for level in 1..=last_level {
      tile.search(levels, level, y + leads[level + 2] - 1, @threshold)
    }
  }

  tile
}

fn add_level(finer: Strip, level: Int, top: Int, edit blurred: Strip, edit buffer: BlurBuffer) {
  match level {
    1 => blurred.add_blurred<4, 14>(finer, weights_1, top, edit buffer)
    2 => blurred.add_blurred<5, 16>(finer, weights_2, top, edit buffer)
    3 => blurred.add_blurred<6, 18>(finer, weights_3, top, edit buffer)
    4 => blurred.add_blurred<7, 20>(finer, weights_4, top, edit buffer)
    else => blurred.add_blurred<8, 22>(finer, weights_5, top, edit buffer)
  }
}

simd fn Tile.add_halved(edit self, blurred: Strip, top: Int) {
  for y in max(top, @area.top).round_up(2)..min(top + batch, @area.bottom) by 2 {
    row = blurred.row(y)[margin..][..2 * @halved.area.width()]
    for x in 0..row.size / 2 { @halved.values.push(row[2 * x]) }
  }
}

inline fn higher(one: F32, other: F32) -> F32 {
  if one > other { one } else { other }
}

// Searches a batch of rows in the difference between `level` and the next.
fn Tile.search(edit self, levels: [Strip], level: Int, top: Int, threshold: F32) {
  if top + batch <= @area.top or top >= @area.bottom { return }

  upper = levels[level]
  found = summits(
    [levels[level - 1].values[..], upper.values[..], levels[level + 1].values[..]],
    upper.starts<10>(top - 1),
    (margin + @area.width()).ceil_div(lanes),
    threshold,
  )

  for block in margin / lanes..(margin + @area.width()).ceil_div(lanes) {
    for half in 0..2 {
      rows.each_place(found[block][half], place => {
        (x, y) = (upper.left + block * lanes + place % lanes, top + 4 * half + place / lanes)
        if @area.has(x, y) { @add_if_peak(levels, level, x, y) }
      })
    }
  }
}

const most_blocks = strip.max_stride / lanes

// Rules out all but the pixels that reach the threshold, their neighbors in their own difference,
// and the same pixel in the finer one. `blurs` has the three that make those differences, and
// `starts` has the batch's rows and one more at each end. Returns two masks for each block of
// columns, with four rows in each.
simd fn summits(
  blurs: [[F32]; 3],
  starts: [u16; batch + 2],
  blocks: Int,
  threshold: F32,
) -> [[u64; 2]; most_blocks] {
  require blocks < most_blocks

  uppers = blurs[1]
  (finers, lowers) = (blurs[0][..uppers.size], blurs[2][..uppers.size])
  var found = [[u64(0); 2]; most_blocks]
  for block in margin / lanes..blocks {
    var middles = [[F32(0); lanes]; batch + 2], highest = [-F32.infinity(); lanes]
    for at in 0..batch + 2 {
      start = Int(starts[at]) + block * lanes
      (high, low) = (uppers[start..][..lanes], lowers[start..][..lanes])
      for k in 0..lanes { middles[at][k] = high[k] - low[k] }
      for k in 0..lanes { highest[k] = higher(highest[k], middles[at][k]) }
    }

    if masks.bitmask_x16(k => highest[k] >= threshold) == 0 { continue }

    var widest = [[F32(0); lanes]; batch + 2]
    for at in 0..batch + 2 {
      start = Int(starts[at]) + block * lanes - 1
      (high, low) = (uppers[start..][..lanes + 2], lowers[start..][..lanes + 2])
      for k in 0..lanes {
        widest[at][k] = higher(middles[at][k], higher(high[k] - low[k], high[k + 2] - low[k + 2]))
      }
    }

    var halves = [u64(0); 2]
    for at in 0..batch {
      start = Int(starts[at + 1]) + block * lanes
      (high, low) = (finers[start..][..lanes], uppers[start..][..lanes])
      var needed = [F32(0); lanes]
      for k in 0..lanes {
        around = higher(higher(widest[at][k], widest[at + 1][k]), widest[at + 2][k])
        needed[k] = higher(around, higher(high[k] - low[k], threshold))
      }

      halves[at / 4] |= u64(masks.bitmask_x16(k => middles[at + 1][k] >= needed[k]))
        << (lanes * (at % 4))
    }

    found[block] = halves
  }

  found
}

// Adds a summit if none of its neighbors in size is higher either.
fn Tile.add_if_peak(edit self, levels: [Strip], level: Int, x: Int, y: Int) {
  value = difference(levels, level, x, y)

  // Of a level run, as along a perfect line, only the first pixel counts.
  is_tied = (x > 0 and difference(levels, level, x - 1, y) == value)
    or (y > 0 and difference(levels, level, x, y - 1) == value)
  if is_tied or (level < last_level and difference(levels, level + 1, x, y) > value) { return }
  if highest_around(levels, level - 1, x, y) > value { return }

  // The coarsest blur is only needed here, so that's the only place where it's made.
  peak = Peak { level: u8(level), x: u32(x), y: u32(y) }
  coarser = if level == last_level {
    levels[level + 1].highest_over_blur(weights_6, x, y)
  } else {
    highest_around(levels, level + 1, x, y)
  }

  if coarser <= value {
    @peaks.push(peak)
  } else if level == last_level and coarser <= seam_slack * value {
    @near_misses.push(peak)
  }
}

inline fn difference(levels: [Strip], level: Int, x: Int, y: Int) -> F32 {
  at = levels[level].start(y) + x - levels[level].left
  levels[level].values[at] - levels[level + 1].values[at]
}

inline fn highest_around(levels: [Strip], level: Int, x: Int, y: Int) -> F32 {
  var highest = -F32.infinity()
  for down in -1..=1 {
    at = levels[level].start(y + down) + x - 1 - levels[level].left
    (high, low) = (levels[level].values[at..][..3], levels[level + 1].values[at..][..3])
    for k in 0..3 { highest = higher(highest, high[k] - low[k]) }
  }

  highest
}
