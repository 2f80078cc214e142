// Circles in order of their centers, from the top down, so that those at a point are quick to find.
import ../geometry { Circle, Point }

pub type Circles { sorted: List<Circle>, max_radius: F64 }

pub fn Circles.of(circles: [Circle]) -> Circles {
  Circles {
    sorted: circles.sorted_by(circle => circle.center.y),
    max_radius: circles.map(circle => circle.radius).max() else 0.0,
  }
}

// The circles that hold a point, or come within `margin` of it.
pub fn Circles.around(self, point: Point, margin: F64) -> List<Circle> {
  reach = @max_radius + margin
  first = @sorted.partition_point(circle => circle.center.y < point.y - reach)
  end = @sorted.partition_point(circle => circle.center.y <= point.y + reach)
  @sorted[first..end].filter(circle => circle.gap_to(point) < margin)
}
