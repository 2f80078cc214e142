// Pieces together the rims that a mesh has cut up, from the scraps of ink between its lines.
import math { tau }
import ./geometry { Area, Circle, Point, fit_circle }
import ./mesh { Stencil }
import ./picture { Picture }
import ./rows

// Some ink that's all joined, and a circle that holds it.
type Scrap { points: List<Point>, bounds: Circle }

// Fewer pixels than this may be noise.
const least_scrap = 4

// A rim's pixels are within this distance of its middle, even if it's a little oval.
fn band(circle: Circle) -> F64 { 2.5 + 0.03 * circle.radius }

// A circle is guessed from a scrap and this many of its neighbors.
const most_neighbors = 6

// Returns the middles of the rims that are between these two radii.
pub fn find(stencil: Stencil, min_radius: F64, max_radius: F64) -> List<Circle> {
  scraps = scraps_in(stencil)
  var found = List<Circle>(), tried = List<Circle>()
  for scrap in scraps {
    if found.any(circle => scrap.is_on(circle)) { continue }

    for guess in guesses(scrap, scraps, max_radius) {
      if not scrap.is_on(guess) { continue }

      circle = settled(guess, scraps, max_radius) else continue
      if tried.any(other => other.differs_by(circle) < 0.2) { continue }

      tried.push(circle)
      if is_closed(stencil, circle, 1.0) and found.all(other => other.differs_by(circle) > 1.0) {
        found.push(circle)
        break
      }
    }
  }

  found.filter(circle => circle.radius >= min_radius)
}

// The middle of a rim, and whether it plainly curves, with no other ink up against its outside.
pub data Hoop { circle: Circle, is_clear: Bool }

// Fits a rim again, on a stencil that has all of it.
pub fn confirm(stencil: Stencil, rough: Circle) -> Hoop? {
  scraps = scraps_in(stencil)
  circle = try settled(rough, scraps, 2.0 * rough.radius)
  if not is_closed(stencil, circle, 0.7) { return none }

  // A line that's cut short by cells, or by the picture's edge, passes for ink.
  parts = scraps.filter(scrap => scrap.is_on(circle))
  (all, straight) = (ink_of(parts), ink_of(parts.filter(scrap => scrap.is_straight(stencil.along))))
  if 10 * straight > 9 * all { return none }

  stray = scraps.sum(scrap => {
    scrap.points.count(point => 1.0 < circle.gap_to(point) - band(circle) < 3.0)
  })

  is_alone = F64(stray) < F64(least_scrap) + circle.radius / 20.0
  Hoop { circle, is_clear: 3 * straight <= 2 * all and is_alone }
}

fn Scrap.is_on(self, circle: Circle) -> Bool {
  circle.gap_to(@bounds.center).abs() < @bounds.radius + band(circle)
    and 4 * @points.count(point => circle.gap_to(point).abs() < band(circle)) >= 3 * @points.size
}

fn ink_of(scraps: [Scrap]) -> Int { scraps.sum(scrap => scrap.points.size) }

// Whether it's as narrow as a line, in one of the mesh's directions.
fn Scrap.is_straight(self, along: Point) -> Bool {
  @bounds.radius > 3.0 and [along, along.quarter_turned()].any(way => {
    @points.all(point => point.moved(@bounds.center, -1.0).dot(way).abs() < 1.3)
  })
}

fn scraps_in(stencil: Stencil) -> List<Scrap> {
  area = stencil.area
  var scraps = List<Scrap>(), is_done = List.filled(area.size(), false)
  for first, pixel in stencil.pixels {
    if pixel is not :ink or is_done[first] { continue }

    var waiting: List<Int> = [first], points = List<Point>(), total = Point { x: 0.0, y: 0.0 }
    is_done[first] = true
    while waiting.pop() is some(at) {
      (x, y) = (area.left + at % area.width(), area.top + at / area.width())
      point = Point { x: F64(x) + 0.5, y: F64(y) + 0.5 }
      points.push(point)
      total = total.plus(point)
      for (across, down) in [(-1, 0), (1, 0), (0, -1), (0, 1)] {
        next = at + down * area.width() + across
        if stencil.at(x + across, y + down) is :ink and not is_done[next] {
          is_done[next] = true
          waiting.push(next)
        }
      }
    }

    if points.size < least_scrap { continue }

    center = Point { x: total.x / F64(points.size), y: total.y / F64(points.size) }
    radius = points.map(point => point.distance_to(center)).max() else panic("there are points")
    scraps.push(Scrap { points, bounds: Circle { center, radius } })
  }

  scraps
}

// Fits a scrap with each neighbor, as others may not be on its rim, and with all of them so far, as
// a large rim hardly bends in two.
fn guesses(scrap: Scrap, scraps: [Scrap], max_radius: F64) -> List<Circle> {
  distances = scraps.map(other => other.bounds.center.distance_to(scrap.bounds.center))
  near = List.filled_by(scraps.size, at => at).filter(at => distances[at] < max_radius)
  var found = List<Circle?>(), all = List<Point>()
  for at in near.sorted_by(each => distances[each]).first_items(1 + most_neighbors) {
    all.extend(scraps[at].points)
    found.push(fit_circle(copy scrap.points + scraps[at].points))
    found.push(fit_circle(all))
  }

  found.filter_map(circle => circle)
}

// Fits a circle to the ink that's near it, until it stops moving.
fn settled(guess: Circle, scraps: [Scrap], max_radius: F64) -> Circle? {
  var circle = guess, near = List<Point>()
  for _ in 0..8 {
    if circle.radius > max_radius { return none }

    near.clear()
    for scrap in scraps {
      if circle.gap_to(scrap.bounds.center).abs() > scrap.bounds.radius + band(circle) { continue }
      for point in scrap.points {
        if circle.gap_to(point).abs() < band(circle) { near.push(point) }
      }
    }

    last = replace(edit circle, try fit_circle(near))
    if circle.differs_by(last) < 0.1 { return circle }
  }

  none
}

// Whether there's ink nearly all around a circle, wherever that isn't hidden. The ink's lean is 0
// if it's spread evenly around, and nearly 1 if it's all on one side.
fn is_closed(stencil: Stencil, circle: Circle, max_lean: F64) -> Bool {
  count = (tau * circle.radius).to_int_clamped()
  var seen = 0, inked = 0, lean = Point { x: 0.0, y: 0.0 }
  for k in 0..count {
    way = rows.way(count, k)
    if stencil.under(circle.center.moved(way, circle.radius)) is :hidden { continue }

    beside = [-0.5, 0.0, 0.5].map(share => {
      stencil.under(circle.center.moved(way, circle.radius + share * band(circle)))
    })

    seen += Int(beside.has(:ink) or not beside.has(:hidden))
    if beside.has(:ink) { (inked, lean) = (inked + 1, lean.plus(way)) }
    if 10 * (seen - inked) > count { return false }
  }

  10 * inked >= 9 * seen and 12 * inked >= count and lean.length() <= max_lean * F64(inked)
}

// The heights in an area around a rim, as they'd be without the mesh. Each hidden pixel is filled
// in from the nearest that shows at the same distance from `center`.
pub fn mended(stencil: Stencil, area: Area, center: Point) -> Picture {
  pixels = List.filled_by(area.size(), at => {
    (x, y) = (area.left + at % area.width(), area.top + at / area.width())
    if stencil.at(x, y) is not :hidden { return stencil.height(x, y) }
    nearest_around(stencil, area.pixel(at), center) else stencil.height(x, y)
  })

  Picture { width: area.width(), height: area.height(), pixels }
}

fn nearest_around(stencil: Stencil, point: Point, center: Point) -> u8? {
  radius = max(point.distance_to(center), 1.0)
  (cosine, sine) = ((1.0 - 1.0 / (radius * radius)).sqrt(), 1.0 / radius)
  var arms = [point.moved(center, -1.0); 2]
  for _ in 0..(3.0 * radius).to_int_clamped() {
    for side, turn in [sine, -sine] {
      arms[side] =
        arms[side].moved(arms[side], cosine - 1.0).moved(arms[side].quarter_turned(), turn)
      height = stencil.sample(center.plus(arms[side]))
      if height is not none { return height }
    }
  }

  none
}
