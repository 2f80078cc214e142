// Circles in order of their centers, from the top down, so that those at a point are quick to find.
import ./geometry { Circle, Point }

pub type Circles { sorted: List<Circle>, max_radius: F64 }

pub fn Circles.of(circles: [Circle]) -> Circles {
  Circles {
    sorted: circles.sorted_by(circle => circle.center.y),
    max_radius: circles.map(circle => circle.radius).max() else 0.0,
  }
}

// The circles that hold a point, or come within `margin` of it.
pub fn Circles.around(self, point: Point, margin: F64) -> List<Circle> {
  reach = @max_radius + margin
  first = @sorted.partition_point(circle => circle.center.y < point.y - reach)
  end = @sorted.partition_point(circle => circle.center.y <= point.y + reach)
  @sorted[first..end].filter(circle => circle.gap_to(point) < margin)
}

test "the search finds the same circles as a look at each" (
  places: List<(u8, u8, u8)>,
  x: u8,
  y: u8,
) {
  all = places.map(((across, down, size)) => {
    Circle { center: Point { x: F64(across), y: F64(down) }, radius: F64(size) / 4.0 }
  })

  point = Point { x: F64(x), y: F64(y) }
  near = all.filter(circle => circle.gap_to(point) < 2.0)
  expect Circles.of(all).around(point, 2.0) == near.sorted_by(circle => circle.center.y)
}
