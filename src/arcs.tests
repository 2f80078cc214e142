import ./slides { Slide, smoothed }

type Arc { points: List<Point>, circle: Circle }

fn arcs_in_row(slide: Slide, y: Int, max_radius: F64 = 60.0) -> List<Arc> {
  photo = slide.photo()
  smooth = smoothed(photo)
  var starts = List<Point>(), found = List<Arc>(), points = List<Point>()
  add_edges(smooth, y, 0, smooth.width, 3.0, edit starts)
  trails = Trails(smooth, starts, max_radius)
  for number in 0..starts.size {
    if trails.arc(number, edit points) is some(circle) { found.push(Arc { points, circle }) }
  }

  found
}

test "a rim gives an arc on each side, from its outer edge and not its inner one" {
  rim = Circle { center: Point { x: 40.3, y: 39.6 }, radius: each(6.0, 15.0, 30.0) }
  var slide = Slide(80, 80)
  slide.ring(rim, each(2.0, 4.0))
  found = arcs_in_row(slide, 41)
  expect found.size == 2 and found.all(arc => arc.circle.differs_by(rim) < 1.5)
}

test "an arc stops where a line runs into it" {
  rim = Circle { center: Point { x: 40.0, y: 40.0 }, radius: 20.0 }
  var slide = Slide(80, 80)
  slide.ring(rim, 2.0)
  slide.stroke((0.0, 32.0), (80.0, 32.0), 1.0)
  found = arcs_in_row(slide, 41)
  expect found.size == 2
  expect found.all(arc => arc.points.all(point => point.y > 32.0 and rim.gap_to(point).abs() < 1.5))
}

test "a straight line gives no arc, however large a radius is allowed" {
  var slide = Slide(80, 80)
  slide.stroke((40.0, -10.0), (each(40.0, 45.0, 90.0), 90.0), each(1.0, 3.0))
  expect arcs_in_row(slide, 40, max_radius: each(60.0, 1000.0)).is_empty()
}
