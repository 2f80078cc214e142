// Tells where ink is only lines, even where they cross or fork. lines.stet needs a clear stretch of
// each line at a set distance, which a cell or the picture's edge may not leave. This follows them
// until it finds one.
import ./geometry { Circle, Point }
import ./lines { Line, slope_count, slopes }
import ./outline { ray_count, ways }
import ./plane { Plane }
import ./rows { Points }

// What's at least as high as `level`. It can't be seen on `cells`, or beyond the picture's edge. A
// line of it is under `max_width` wide.
pub data Ink { smooth: read Plane, level: F64, cells: [Circle], max_width: F64 }

// A line is followed in steps of this many pixels. It has to go on for a few of them each way and
// for twice as many one way, and to keep its width for some in a row.
const step = 2.0
const few_steps = 6
const steady_steps = 4
const most_steps = 24

// Nearly all that's sampled is within this many pixels of a circle.
pub const usual_reach = F64(2 * few_steps) * step

// How far the blur fills in a corner, in pixels.
const fillet = 1.5

// Whether all of the ink that's seen in a circle is on lines, or in the corners between them.
pub fn Ink.is_all_lines(self, circle: Circle) -> Bool {
  var found = List<Line>()
  for radius in [circle.radius - 0.5, 0.5 * circle.radius] {
    for k in 0..ray_count by 3 {
      point = circle.center.moved(ways.at(k), radius)
      is_inked = @at(point) is some(height) and height >= 0.0
      if is_inked and not lines.hide(found, point) and not @explain(point, edit found) {
        return false
      }
    }
  }

  true
}

inline fn Ink.is_by_cell(self, point: Point, margin: F64 = 1.0) -> Bool {
  @cells.any(cell => cell.gap_to(point) < margin)
}

// How far the plane is above the level.
fn Ink.at(self, point: Point) -> F64? {
  if @smooth.has(point) and not @is_by_cell(point) { @smooth.sample(point) - @level } else { none }
}

// The mask of the slopes that are seen to be blank, this far along and aside from a point.
simd fn Ink.blanks(self, point: Point, far: F64, aside: F64) -> u64 {
  points =
    Points<64>.of(k => point.moved(slopes.at(k), far).moved(slopes.at(k).quarter_turned(), aside))
  heights = @smooth.sample_row(points)
  var blank = @smooth.has_each(points) & rows.mask<64>(k => heights[k] < @level)
  for cell in @cells {
    blank &= rows.mask<64>(k => cell.gap_to(points.at(k)) >= 1.0)
  }

  blank
}

// Adds the lines that pass by a point, until one covers it. It's also explained if it's between a
// line and either a cell or a line that runs another way.
fn Ink.explain(self, point: Point, edit found: List<Line>) -> Bool {
  for aside in [0.0, -fillet, fillet] {
    var likely = rows.first(slope_count)
      & ~(@blanks(point, usual_reach, aside) & @blanks(point, -usual_reach, aside))
    for steps in -few_steps..=few_steps {
      if likely != 0 { likely &= ~@blanks(point, F64(steps) * step, aside) }
    }

    while likely != 0 {
      along = slopes.at(likely.trailing_zeros())
      likely &= likely - 1
      line = @line_through(point.moved(along.quarter_turned(), aside), along) else continue
      found.push(line)
      if line.covers(point) { return true }
    }
  }

  near = found.filter(line => Line { ..line, margin: line.margin + fillet }.covers(point))
  near.any(one => {
    @is_by_cell(point, 1.0 + fillet) or near.any(other => one.along.dot(other.along).abs() < 0.99)
  })
}

fn Ink.line_through(self, point: Point, along: Point) -> Line? {
  across = along.quarter_turned()
  for sense in [1.0, -1.0] {
    var latest = [(0.0, 0.0); steady_steps]
    for steps in 0..most_steps {
      station = point.moved(along, sense * F64(steps) * step)
      if @at(station) is some(height) and height < 0.0 { break }

      (left, right) = (@extent(station, across), @extent(station, across.reversed()))
      if steps > few_steps and min(left, right) >= @max_width { break }

      latest[steps % steady_steps] = (left, right)
      is_steady =
        latest.all(sides => (sides.0 - left).abs() < 0.5 and (sides.1 - right).abs() < 0.5)
      if is_steady and 1.0 < left + right < @max_width {
        through = station.moved(across, (left - right) / 2.0)
        return Line { through, along, margin: (left + right) / 2.0 + 0.3 }
      }
    }
  }

  none
}

// How far the ink is seen to reach from a point, up to a line's width.
fn Ink.extent(self, point: Point, way: Point) -> F64 {
  var last = @at(point) else return 0.0
  var length = 0.0
  while length < @max_width {
    next = @at(point.moved(way, length + 1.0)) else break
    if next < 0.0 { return length + last / (last - next) }
    (last, length) = (next, length + 1.0)
  }

  length
}
