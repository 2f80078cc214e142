import ../geometry { Circle, Point }

// Fits a circle by Kåsa's least squares. Returns none if the points lie on one straight line.
pub fn fit_circle(points: [Point]) -> Circle? {
  if points.size < 3 { return none }

  count = F64(points.size)
  mean = Point { x: points.sum(point => point.x) / count, y: points.sum(point => point.y) / count }
  var xx = 0.0, xy = 0.0, yy = 0.0, pull_x = 0.0, pull_y = 0.0
  for point in points {
    (x, y) = (point.x - mean.x, point.y - mean.y)
    xx += x * x
    xy += x * y
    yy += y * y
    pull_x += x * (x * x + y * y) / 2.0
    pull_y += y * (x * x + y * y) / 2.0
  }

  determinant = xx * yy - xy * xy
  if determinant <= 1e-9 * (xx + yy) * (xx + yy) { return none }

  right = (pull_x * yy - pull_y * xy) / determinant
  down = (pull_y * xx - pull_x * xy) / determinant
  Circle {
    center: Point { x: mean.x + right, y: mean.y + down },
    radius: (right * right + down * down + (xx + yy) / count).sqrt(),
  }
}
