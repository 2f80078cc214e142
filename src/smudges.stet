// The places where a line was erased, and an outline may not be quite as it was drawn.
import ./circles { Circles }
import ./geometry { Circle, Point, fit_circle }
import ./grooves { Shade }
import ./lines { Line }

// The stretch of a line from `start` to `end`.
pub data Smudge { line: Line, start: F64, end: F64, shade: Shade }

// The first blur spreads a smudge by a pixel.
fn Smudge.covers(self, point: Point, reach: F64 = 1.0) -> Bool {
  Line { ..@line, margin: @line.margin + reach }.covers(point)
}

// All of a picture's smudges, in short stretches that are quick to look up.
pub type Smudges { stretches: Circles, owners: List<Int>, all: List<Smudge> }

const stretch_length = 48.0

pub fn Smudges.of(take all: List<Smudge>) -> Smudges {
  var stretches = List<Circle>(), owners = List<Int>()
  for owner, smudge in all {
    for at in 0..=((smudge.end - smudge.start) / stretch_length).to_int_clamped() {
      center = smudge.line.through.moved(smudge.line.along, smudge.start + F64(at) * stretch_length)
      stretches.push(Circle { center, radius: stretch_length / 2.0 + smudge.line.margin })
      owners.push(owner)
    }
  }

  Smudges { stretches: Circles.of(stretches), owners, all }
}

pub fn Smudges.near(self, circle: Circle) -> Nearby {
  var found = List<Int>()
  reach = circle.radius + 4.0
  for at in @stretches.places_near(circle.center, reach) {
    if @all[@owners[at]].covers(circle.center, reach) { found.push_unique(@owners[at]) }
  }

  Nearby { all: found.map(owner => @all[owner]) }
}

// The smudges that pass by one spot.
pub type Nearby { all: List<Smudge> }

pub fn Nearby.is_empty(self) -> Bool { @all.is_empty() }
pub fn Nearby.lines(self) -> List<Line> { @all.map(smudge => smudge.line) }
pub fn Nearby.cover(self, point: Point) -> Bool { @all.any(smudge => smudge.covers(point)) }
pub fn Nearby.has(self, shade: Shade) -> Bool { @all.any(smudge => smudge.shade == shade) }

// The points of an outline that can be trusted. Where a pale line was, there may be a dent, but a
// bump is real and may be a second cell. A dark line may leave either.
pub fn Nearby.trusted(self, take points: List<Point>) -> List<Point> {
  if @all.is_empty() { return points }

  clear = points.filter(point => not @cover(point))
  if 4 * clear.size < points.size { return points }

  circle = fit_circle(clear) else return points
  points.filter(point => {
    is_dent = circle.gap_to(point) < -0.3
    not @all.any(smudge => smudge.covers(point) and (is_dent or smudge.shade is :dark))
  })
}
