// Takes rulings out of a picture, by filling each one in from its two sides. The search for spots
// then sees the slide as if it had no such lines.
import ./circles { Circles }
import ./geometry { Area, Circle, Lane, Point }
import ./grooves { Relief, Shade }
import ./lines { Line }
import ./picture { Heights, Picture, Tone }
import ./rulings { Ruling }
import ./smudges { Smudge }

// `picture` is none if there was nothing to erase.
pub data Erased { picture: Picture?, smudges: List<Smudge> }

// What stands out by less than `min_height` is taken to be slide.
pub fn erase(source: Picture, tone: Tone, min_height: F64) -> Erased {
  var erased = Erased { picture: none, smudges: [] }

  // The pale lines go first, or the slide between one and the edge would pass for a dark line.
  for shade in [Shade.pale, Shade.dark] {
    found = if erased.picture is some(latest) {
      rulings.find(Relief(latest, tone, shade, min_height))
    } else {
      rulings.find(Relief(source, tone, shade, min_height))
    }

    if found.is_empty() { continue }

    var eraser = Eraser { picture: erased.picture.take() else copy source, tone }

    for ruling in found {
      cuts = eraser.cuts_across(ruling)
      match shade {
        :pale => eraser.raise(cuts, min_height)
        :dark => for cut in cuts { eraser.lower(cut) }
      }

      erased.smudges.push(Smudge { line: ruling.line, start: ruling.start, end: ruling.end, shade })
    }

    if shade is :pale { eraser.raise_leftovers(found, min_height) }
    erased.picture = take eraser.picture
  }

  erased
}

// The copy that lines are taken out of. It's read and written as heights.
type Eraser { picture: Picture, tone: Tone }

inline fn Eraser.at(self, place: Int) -> Int {
  Heights { source: @picture, tone: @tone }.at_place(place)
}

inline fn Eraser.put(edit self, place: Int, height: Int) {
  @picture.pixels[place] = @tone.gray_of(u8(height))
}

// The pixels from `from` up to `to` of a row or a column, where a ruling crosses it. `slide` is the
// bare slide's height there.
type Cut { lane: Lane, from: Int, to: Int, slide: Int }

// There's one in each row, or in each column if the ruling is nearer level than upright.
fn Eraser.cuts_across(self, ruling: Ruling) -> List<Cut> {
  Line { through, along, margin } = ruling.line
  (start, way, size, count, stride, pitch) = if along.y.abs() >= along.x.abs() {
    (through, along, @picture.width, @picture.height, 1, @picture.width)
  } else {
    (swapped(through), swapped(along), @picture.height, @picture.width, @picture.width, 1)
  }

  one = (start.y + ruling.start * way.y).to_int_clamped(0, count)
  other = (start.y + ruling.end * way.y).to_int_clamped(0, count)
  half = margin / way.y.abs()
  List.filled_by((one - other).abs(), number => {
    row = min(one, other) + number
    at = (F64(row) + 0.5 - start.y) / way.y
    middle = start.x + at * way.x
    Cut {
      lane: Lane { origin: row * pitch, stride, size },
      from: (middle - half + 0.5).to_int_clamped(0, size),
      to: (middle + half + 0.5).to_int_clamped(0, size),
      slide: (rulings.slide_at(ruling.stations, at) + 0.5).to_int_clamped(0, 255),
    }
  })
}

fn swapped(point: Point) -> Point { Point { x: point.y, y: point.x } }

// The heights `distance` pixels beyond a cut's two ends, or at the picture's edge if that's nearer.
// An end that's at the edge itself has 0 beyond it.
inline fn Eraser.flanks(self, cut: Cut, distance: Int) -> (Int, Int) {
  (
    if cut.from > 0 { @at(cut.lane.place(max(cut.from - distance, 0))) } else { 0 },
    if cut.to < cut.lane.size {
      @at(cut.lane.place(min(cut.to + distance, cut.lane.size) - 1))
    } else {
      0
    },
  )
}

// The same right beside a pale line. A cut takes in the line's blur, so a cell may end within it.
inline fn Eraser.shores(self, cut: Cut) -> (Int, Int) {
  (before, after) = @flanks(cut, 1)
  if cut.to - cut.from < 4 { return (before, after) }
  (max(before, @at(cut.lane.place(cut.from))), max(after, @at(cut.lane.place(cut.to - 1))))
}

// Takes out a dark line, apart from what joins on to something beside it, which may be a cell.
fn Eraser.lower(edit self, cut: Cut) {
  (before, after) = @flanks(cut, 1)
  var joined = List.filled(cut.to - cut.from, 0), level = before
  for k in cut.from..cut.to {
    level = min(level, @at(cut.lane.place(k)))
    joined[k - cut.from] = level
  }

  level = after
  for k in reverse cut.from..cut.to {
    level = min(level, @at(cut.lane.place(k)))
    @put(cut.lane.place(k), max(level, joined[k - cut.from]))
  }
}

// Raises a pale line to the slide's height, or to a cell's if it has that on both sides.
fn Eraser.raise(edit self, cuts: [Cut], min_height: F64) {
  var fills = cuts.map(cut => {
    (one, other) = @shores(cut)
    cut.slide.clamp(min(one, other), max(one, other))
  })

  var first = 0
  while first < cuts.size {
    var end = first, highest = 0
    while end < cuts.size and F64(fills[end] - cuts[end].slide) >= min_height {
      (end, highest) = (end + 1, max(highest, fills[end] - cuts[end].slide))
    }

    // It may run between two cells. Those both widen away from it, which one cell can't.
    if end > first {
      ends = [cuts[max(first - 4, 0)..first], cuts[end..min(end + 4, cuts.size)]]
      if ends.all(beyond => 3 * @widening(beyond, min_height) > highest) {
        for at in first..end { fills[at] = cuts[at].slide }
      }
    }

    first = end + 1
  }

  for at, cut in cuts {
    for k in cut.from..cut.to {
      @put(cut.lane.place(k), max(@at(cut.lane.place(k)), fills[at]))
    }
  }
}

// How much more there is a little way from the line than right beside it.
fn Eraser.widening(self, cuts: [Cut], min_height: F64) -> Int {
  cuts.sum(cut => {
    (near, far) = (@shores(cut), @flanks(cut, 4))
    [far.0 - near.0, far.1 - near.1].sum(more => if F64(more) >= min_height { more } else { 0 })
  })
}

// What's left of a line may be no longer than the line is wide.
const leftover_spacing = 6

// A line may show too little to be followed, in a crowd or across the picture's corner. It's known
// by being about as pale as the rulings nearby.
fn Eraser.raise_leftovers(edit self, found: [Ruling], min_height: F64) {
  var places = List<Circle>(), levels = List<(F64, F64)>()
  for ruling in found {
    for station in ruling.stations {
      center = ruling.line.through.moved(ruling.line.along, station.at)
      places.push(Circle { center, radius: 0.0 })
      levels.push((station.slide, max(ruling.depth / 2.0, 1.5 * min_height)))
    }
  }

  filed = Circles.of(places)
  dips = Relief(@picture, @tone, :pale, min_height).dips(leftover_spacing)
  for dip in dips {
    (x, y) = (dip.x.to_int_clamped(), dip.y.to_int_clamped())
    height = @at(y * @picture.width + x)
    if F64(@height_around(x, y) - height) < 1.5 * min_height { continue }

    nearby = filed.places_near(dip, rulings.max_gap).map(at => levels[at])
    (slide, least_depth) = nearby.min_by(each => each.0) else continue
    if F64(height) > slide - least_depth { continue }

    area = Area.around(dip, F64(2 * leftover_spacing)).within(@picture.width, @picture.height)
    for row in area.top..area.bottom {
      for column in area.left..area.right {
        fill = min(@height_around(column, row), slide.to_int_clamped(0, 255))
        place = row * @picture.width + column
        @put(place, max(@at(place), fill))
      }
    }
  }
}

// A slanting line is at most this many pixels across, in a row or a column.
const widest_cut = 9

// How high the picture is on both sides of a pixel, across or down, beyond any line that it's on.
fn Eraser.height_around(self, x: Int, y: Int) -> Int {
  across = min(@at_or_inside(x - widest_cut, y), @at_or_inside(x + widest_cut, y))
  max(across, min(@at_or_inside(x, y - widest_cut), @at_or_inside(x, y + widest_cut)))
}

// Beyond the edge, this is the height of what's next to a line there. A margin is wider than that.
fn Eraser.at_or_inside(self, x: Int, y: Int) -> Int {
  (width, height) = (@picture.width, @picture.height)
  (edge_x, edge_y) = (x.clamp(0, width - 1), y.clamp(0, height - 1))
  inner_x = (edge_x + widest_cut * (edge_x - x).sign()).clamp(0, width - 1)
  inner_y = (edge_y + widest_cut * (edge_y - y).sign()).clamp(0, height - 1)
  max(@at(edge_y * width + edge_x), @at(inner_y * width + inner_x))
}
