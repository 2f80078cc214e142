// Circles that are filed by the squares that they reach, so that those at a point are quick to
// find.
import ./geometry { Circle, Point }

// A square's circles are `members[starts[square]..starts[square + 1]]`, as places in `all`.
pub type Circles {
  all: List<Circle>,
  columns: Scale,
  rows: Scale,
  starts: List<u32> = [],
  members: List<u32> = [],
}

// Cuts one axis into `count` steps from `start`. The first and the last go on for ever.
type Scale { start: F64, per_pixel: F64, count: Int }

inline fn Scale.step_at(self, position: F64) -> Int {
  ((position - @start) * @per_pixel).to_int_clamped(0, @count - 1)
}

fn span_of(positions: [F64]) -> (F64, F64) {
  (some(low), some(high)) = (positions.min(), positions.max()) else return (0.0, 0.0)
  (low, high - low)
}

// There are about as many squares as circles, and a circle only reaches a few on average.
pub fn Circles.of(take all: List<Circle>) -> Circles {
  (left, width) = span_of(all.map(circle => circle.center.x))
  (top, height) = span_of(all.map(circle => circle.center.y))
  room = width * height + all.sum(circle => 4.0 * circle.radius * circle.radius)
  count = F64(max(all.size, 1))
  per_pixel = 1.0 / (1.0 + max((room / count).sqrt(), (width + height) / count))
  var filed = Circles {
    all,
    columns: Scale { start: left, per_pixel, count: 1 + (width * per_pixel).to_int_clamped() },
    rows: Scale { start: top, per_pixel, count: 1 + (height * per_pixel).to_int_clamped() },
  }

  var ends = List.filled(filed.columns.count * filed.rows.count + 1, u32(0))
  for circle in filed.all {
    filed.each_row(circle, (first, last) => for square in first..=last { ends[square] += 1 })
  }

  for square in 1..ends.size { ends[square] += ends[square - 1] }
  var members = List.filled(ends[ends.size - 1], u32(0))
  for at, circle in filed.all {
    filed.each_row(
      circle,
      (first, last) => for square in first..=last {
        ends[square] -= 1
        members[ends[square]] = u32(at)
      },
    )
  }

  (filed.starts, filed.members) = (ends, members)
  filed
}

// Passes the first and last squares that a circle reaches in each row, with a pixel to spare.
inline fn Circles.each_row(self, circle: Circle, visit: fn(Int, Int)) {
  (center, reach) = (circle.center, circle.radius.abs() + 1.0)
  (left, right) = (@columns.step_at(center.x - reach), @columns.step_at(center.x + reach))
  for row in @rows.step_at(center.y - reach)..=@rows.step_at(center.y + reach) {
    visit(row * @columns.count + left, row * @columns.count + right)
  }
}

// Whether any circle that holds a point, or comes within `margin` of it, passes a test. The test
// gets its place in the list too, and may get it more than once.
pub fn Circles.any_near(self, point: Point, margin: F64, test: fn(Int, Circle) -> Bool) -> Bool {
  var is_found = false
  @each_row(Circle { center: point, radius: margin }, (first, last) => {
    is_found = is_found or @members[@starts[first]..@starts[last + 1]].any(at => {
      @all[at].gap_to(point) < margin and test(at, @all[at])
    })
  })

  is_found
}

// The places of all of those circles, some of them more than once.
pub fn Circles.places_near(self, point: Point, margin: F64) -> List<Int> {
  var places = List<Int>()
  _ = @any_near(point, margin, (at, _) => {
    places.push(at)
    false
  })

  places
}

pub fn Circles.are_near(self, point: Point, margin: F64) -> Bool {
  @any_near(point, margin, (_, _) => true)
}

test "the search finds the same circles as a look at each" (
  places: List<(u8, u8, u8)>,
  x: u8,
  y: u8,
) {
  all = places.map(((across, down, size)) => {
    Circle { center: Point { x: F64(across), y: F64(down) }, radius: F64(size) / 4.0 }
  })

  point = Point { x: F64(x), y: F64(y) }
  filed = Circles.of(all)
  for at, circle in all {
    expect filed.any_near(point, 2.0, (place, _) => place == at) == (circle.gap_to(point) < 2.0)
    expect filed.places_near(point, 2.0).has(at) == (circle.gap_to(point) < 2.0)
  }

  expect filed.are_near(point, 2.0) == all.any(circle => circle.gap_to(point) < 2.0)
}
