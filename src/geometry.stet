// Points and circles, in pixels. The pixel at the top left has its center at 0.5, 0.5.
import math { tau }

pub data Point { x: F64, y: F64 }
pub data Circle { center: Point, radius: F64 }

// Whole pixels, from `left` up to `right` and from `top` up to `bottom`.
pub data Area { left: Int, top: Int, right: Int, bottom: Int }

pub fn Area.width(self) -> Int { @right - @left }
pub fn Area.height(self) -> Int { @bottom - @top }
pub fn Area.size(self) -> Int { @width() * @height() }
pub fn Area.has(self, x: Int, y: Int) -> Bool { @left <= x < @right and @top <= y < @bottom }

// The center of the pixel that's at this place in reading order.
pub fn Area.pixel(self, at: Int) -> Point {
  Point { x: F64(@left + at % @width()) + 0.5, y: F64(@top + at / @width()) + 0.5 }
}

pub fn Area.covers(self, other: Area) -> Bool {
  @left <= other.left and other.right <= @right and @top <= other.top and other.bottom <= @bottom
}

pub fn Area.grown(self, margin: Int) -> Area {
  Area {
    left: @left - margin,
    top: @top - margin,
    right: @right + margin,
    bottom: @bottom + margin,
  }
}

// The part that's in a picture of this size.
pub fn Area.within(self, width: Size, height: Size) -> Area {
  Area {
    left: @left.clamp(0, width),
    top: @top.clamp(0, height),
    right: @right.clamp(0, width),
    bottom: @bottom.clamp(0, height),
  }
}

// The pixels that it takes to sample a picture anywhere within `reach` of a point.
pub fn Area.around(point: Point, reach: F64) -> Area {
  far = 1 << 32  // beyond any picture
  Area {
    left: (point.x - reach - 2.0).to_int_clamped(-far, far),
    top: (point.y - reach - 2.0).to_int_clamped(-far, far),
    right: (point.x + reach + 2.0).to_int_clamped(-far, far),
    bottom: (point.y + reach + 2.0).to_int_clamped(-far, far),
  }
}

// The area's even columns and rows, in a plane of half the size.
pub fn Area.halved(self) -> Area {
  Area {
    left: @left.ceil_div(2),
    top: @top.ceil_div(2),
    right: @right.ceil_div(2),
    bottom: @bottom.ceil_div(2),
  }
}

// A row or a column of something that's kept in reading order. Its `size` places are `stride`
// apart, from `origin` on.
pub data Lane { origin: Int, stride: Int, size: Int }

pub inline fn Lane.place(self, k: Int) -> Int { @origin + k * @stride }

// Returns the direction, of length 1, that's a share of a full turn from the x axis.
pub fn direction(turns: F64) -> Point { Point { x: (tau * turns).cos(), y: (tau * turns).sin() } }

pub fn Point.moved(self, way: Point, distance: F64) -> Point {
  Point { x: @x + way.x * distance, y: @y + way.y * distance }
}

pub fn Point.plus(self, other: Point) -> Point { Point { x: @x + other.x, y: @y + other.y } }
pub fn Point.quarter_turned(self) -> Point { Point { x: -@y, y: @x } }
pub fn Point.reversed(self) -> Point { Point { x: -@x, y: -@y } }

pub fn Point.distance_to(self, other: Point) -> F64 {
  ((@x - other.x) * (@x - other.x) + (@y - other.y) * (@y - other.y)).sqrt()
}

pub fn Point.dot(self, other: Point) -> F64 { @x * other.x + @y * other.y }
pub fn Point.length(self) -> F64 { @dot(self).sqrt() }

// The same direction, with a length of 1.
pub fn Point.unit(self) -> Point { Point { x: @x / @length(), y: @y / @length() } }

pub fn Point.way_to(self, other: Point) -> Point { other.moved(self, -1.0).unit() }

// The farthest that either circle's edge is from the other's.
pub fn Circle.differs_by(self, other: Circle) -> F64 {
  @center.distance_to(other.center) + (@radius - other.radius).abs()
}

// How far the point is outside the circle, or negative if it's inside.
pub fn Circle.gap_to(self, point: Point) -> F64 { @center.distance_to(point) - @radius }

// Fits a circle by Kåsa's least squares. Returns none if the points lie on one straight line.
pub fn fit_circle(points: [Point]) -> Circle? {
  if points.size < 3 { return none }

  var total = Point { x: 0.0, y: 0.0 }
  for point in points { total = total.plus(point) }
  var fit = Fit(total, points.size)
  for point in points { fit = fit.plus(point) }
  if fit.determinant() <= fit.least_determinant() { none } else { fit.circle() }
}

// The sums that a fit takes, over the points' offsets from their mean.
pub type Fit {
  count: F64,
  mean: Point,
  xx: F64 = 0.0,
  xy: F64 = 0.0,
  yy: F64 = 0.0,
  pull_x: F64 = 0.0,
  pull_y: F64 = 0.0,
}

pub inline fn Fit.new(total: Point, count: Int) -> Fit {
  Fit { count: F64(count), mean: Point { x: total.x / F64(count), y: total.y / F64(count) } }
}

pub inline fn Fit.plus(self, point: Point) -> Fit {
  (x, y) = (point.x - @mean.x, point.y - @mean.y)
  Fit {
    ..self,
    xx: @xx + x * x,
    xy: @xy + x * y,
    yy: @yy + y * y,
    pull_x: @pull_x + x * (x * x + y * y) * 0.5,
    pull_y: @pull_y + y * (x * x + y * y) * 0.5,
  }
}

// If the determinant is no more than the least, the points lie on one straight line.
pub inline fn Fit.determinant(self) -> F64 { @xx * @yy - @xy * @xy }
pub inline fn Fit.least_determinant(self) -> F64 { 1e-9 * (@xx + @yy) * (@xx + @yy) }

pub inline fn Fit.circle(self) -> Circle {
  right = (@pull_x * @yy - @pull_y * @xy) / @determinant()
  down = (@pull_y * @xx - @pull_x * @xy) / @determinant()
  Circle {
    center: Point { x: @mean.x + right, y: @mean.y + down },
    radius: (right * right + down * down + (@xx + @yy) / @count).sqrt(),
  }
}

test "a circle is recovered from any arc of it" {
  center = Point { x: 5000.5, y: -3.0 }
  arc = List.filled_by(each(3, 10, 40), i => center.moved(direction(F64(i) / 40.0), 7.25))
  fitted = fit_circle(arc) else panic("an arc isn't straight")
  expect fitted.center.distance_to(center) < 1e-6 and fitted.radius.is_near(7.25, 1e-6)
}

expect fit_circle(List.filled_by(5, i => Point { x: F64(i), y: 2.0 * F64(i) })) is none
