// Finds the bare background: smooth areas that are too wide to be cells, at whatever heights.
import ./arcs { Trails }
import ./blocks { Blocks }
import ./geometry { Point }
import ./outline { Tracer, blur_reach }
import ./plane { Plane }

// Background has room for an octagon that's this many times as wide as the largest cell. A round
// area has to be a little wider than that.
const least_width = 1.7

// Even in a dense crowd, this share of the background's blocks are bare.
const least_bare_share = 0.2

// A sheet of cells may be smooth too, but more of its edge than this curves as a cell's does.
const scalloped_share = 0.5

// An edge is looked at in this many places.
const most_brinks = 256

// `levels` has the background's height in each bare block. It's no higher than that in the others.
pub data Bare { is_bare: List<Bool>, levels: Blocks }

// `floor` is how high the octagon can be pushed up under each block, so it has no cells. Where it's
// steep there's a cliff, and a terrace is all that's joined without crossing one.
type Terrain {
  smooth: read Plane,
  ground: read Blocks,
  floor: Blocks,
  step: Int,
  max_diameter: F64,
}

// Heights that differ by less than `step` are alike. Returns none if the background is even.
pub fn find_bare(smooth: Plane, ground: Blocks, max_diameter: F64, step: Int) -> Bare? {
  radius = least_width * max_diameter / 2.0
  if radius > F64(max(smooth.width, smooth.height)) { return none }

  // However small the cells are, a line isn't background.
  reach = max(radius.to_int_clamped() / blocks.side, 2)
  lowest = ground.lowest_within(reach)
  floor = lowest.highest_within(reach)
  if not floor.are_above(lowest, step).has(true) { return none }

  terrain = Terrain { smooth, ground, floor, step, max_diameter }
  terrain.spread(terrain.kinds())
}

// What a block's terrace is. A rough one may be a heap of cells, or the top of a gentle hill.
type Kind = smooth | rough | sheet

// A terrace's last block, and the cliff beside it.
type Brink { at: Int, cliff: Int }

type Terrace { places: List<u32>, brinks: List<Brink> = [] }

// Each block's kind. A cliff is smooth, unless it's the side of a terrace that isn't.
fn Terrain.kinds(self) -> List<Kind> {
  (is_cliff, is_uneven) = (@floor.are_steep(@step), @ground.are_steep(@step))
  is_covered = @ground.are_above(@floor, @step)
  var kinds = List.filled(is_cliff.size, Kind.smooth), is_done = copy is_cliff
  for first in 0..is_done.size {
    if is_done[first] { continue }

    Terrace { places, brinks } = take @terrace(first, is_cliff, edit is_done)
    smooth_count = places.count(at => not (is_covered[at] and is_uneven[at]))
    is_rough = F64(smooth_count) < least_bare_share * F64(places.size)

    // If little of a terrace is covered, then a covered brink just leads to the side of a cell.
    is_open = 2 * places.count(at => is_covered[at]) < places.size
    own = brinks.filter(brink => not (is_open and is_covered[brink.at]))
    kind: Kind = if @is_scalloped(own, places.size) {
      :sheet
    } else if is_rough {
      :rough
    } else {
      continue
    }

    for at in places { kinds[at] = kind }
    for brink in brinks {
      for at in @floor.around(brink.cliff, 2) { kinds[at] = kind }
    }
  }

  kinds
}

fn Terrain.terrace(self, first: Int, is_cliff: [Bool], edit is_done: [Bool]) -> Terrace {
  var terrace = Terrace { places: [u32(first)] }, next = 0
  is_done[first] = true
  while terrace.places.get(next) is some(at) {
    next += 1
    @floor.each_beside(at, beside => {
      if not is_done[beside] {
        is_done[beside] = true
        terrace.places.push(u32(beside))
      } else if is_cliff[beside] {
        terrace.brinks.push(Brink { at, cliff: beside })
      }
    })
  }

  terrace
}

// Whether the edge of a terrace with this many blocks is mostly the sides of cells.
fn Terrain.is_scalloped(self, brinks: [Brink], size: Int) -> Bool {
  count = min(brinks.size, most_brinks)
  descents = List.filled_by(count, k => @descents_beyond(brinks[k * brinks.size / count])).flatten()
  starts = descents.map(descent => descent.point)

  // A short arc may give a radius that's somewhat too large. And the picture's edge may leave a
  // terrace so small that it could be part of one oversized cell.
  is_small = F64(size * blocks.side * blocks.side) < 2.0 * @max_diameter * @max_diameter
  trails = Trails(@smooth, starts, (if is_small { 1.0 } else { 0.6 }) * @max_diameter)
  var curved = 0, points = List<Point>()
  for number, start in starts {
    // Noise makes arcs on a soft edge too.
    inward = start.way_to((trails.arc(number, edit points) else continue).center)
    (inside, outside) = (start.moved(inward, blur_reach), start.moved(inward, -blur_reach))
    curved += Int(@smooth.sample(inside) - @smooth.sample(outside) >= 0.45 * descents[number].drop)
  }

  // A few curves may just be cells that lie on a short cliff.
  F64(curved) > scalloped_share * F64(max(starts.size, 32))
}

// A point that's halfway down a terrace's edge, and how far the edge falls in all.
type Descent { point: Point, drop: F64 }

// Gives a few points side by side, or none if the cliff goes up.
fn Terrain.descents_beyond(self, brink: Brink) -> List<Descent> {
  top = Int(@floor.heights[brink.at])
  var foot = top
  for at in @floor.around(brink.cliff, 3) { foot = min(foot, Int(@floor.heights[at])) }
  if top - foot < @step { return [] }

  reach = @max_diameter + F64(3 * blocks.side)
  tracer = Tracer { smooth: @smooth, level: F64(top + foot) / 2.0, reach }
  way = @floor.center(brink.at).way_to(@floor.center(brink.cliff))
  [-1.5, 0.0, 1.5].filter_map(aside => {
    from = @floor.center(brink.at).moved(way.quarter_turned(), aside)
    ray = tracer.follow(from, way)
    if ray.end is not :edge or ray.length >= reach { return none }
    Descent { point: from.moved(way, ray.length), drop: F64(top - foot) }
  })
}

// A block that the background has reached at some level, over this many that are covered.
type Reached { at: Int, level: u8, hops: Int = 0 }

// A line may cover this many blocks.
const most_hops = 2

// What lies on a smooth floor is bare. From there, the background goes on into the corners that the
// octagon doesn't fit, and over the tops of gentle hills.
fn Terrain.spread(self, kinds: [Kind]) -> Bare {
  (heights, floors) = (@ground.heights[..], @floor.heights[..])
  var is_bare = @floor.are_above(@ground, -@step / 2), levels = copy @floor
  for at, kind in kinds { is_bare[at] = is_bare[at] and kind is :smooth }

  var waiting = Deque<Reached>()
  for at in 0..heights.size {
    if is_bare[at] { continue }

    levels.heights[at] = heights[at]
    @ground.each_beside(at, beside => {
      if is_bare[beside] { waiting.push_back(Reached { at, level: floors[beside] }) }
    })
  }

  while waiting.pop_front() is some(Reached { at, level, hops }) {
    rise = Int(heights[at]) - level
    if is_bare[at] or kinds[at] is :sheet or rise <= -@step { continue }

    var next = Reached { at, level, hops: hops + 1 }
    if rise < @step {
      next = Reached { at, level: max(min(level, heights[at]), @least_level(at)) }
      (is_bare[at], levels.heights[at]) = (true, next.level)
    } else if hops == most_hops or Int(level) - floors[at] < @step {
      continue
    }

    @ground.each_beside(at, beside => {
      if not is_bare[beside] { waiting.push_back(Reached { ..next, at: beside }) }
    })
  }

  Bare { is_bare, levels }
}

// The background only climbs where it's gentle on all sides, or it could edge its way up a cell.
fn Terrain.least_level(self, at: Int) -> u8 {
  var lowest = @ground.heights[at], highest = lowest
  @ground.each_beside(at, beside => {
    (lowest, highest) =
      (min(lowest, @ground.heights[beside]), max(highest, @ground.heights[beside]))
  })

  if highest - lowest < @step { max(lowest, @floor.heights[at]) } else { @floor.heights[at] }
}
