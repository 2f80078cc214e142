// A spot that was found in a picture. Its geometry is in whole numbers, so that the rules about
// overlaps and grid lines are exact.
import ./geometry { Circle, Point }

// Lengths are in hundredths of a pixel. The picture's top left corner is at 0, 0, and y runs down.
pub const per_pixel = 100

// A PNG's side has fewer than 2^31 pixels, so this leaves room for any picture.
pub type Length = Int where 0 <= it <= 1 << 40

// Only a round spot can be a cell. An oversized one is round too, but larger than any cell.
pub type Shape = round | irregular | oversized

pub data Spot { x: Length, y: Length, radius: Length, shape: Shape = :round }

// Rounds a length in pixels to hundredths. Returns none if it's negative or absurdly large.
pub fn length_of(pixels: F64) -> Length? { (pixels * F64(per_pixel)).round().to_int(0, 1 << 40) }

pub fn in_pixels(length: Int) -> F64 { F64(length) / F64(per_pixel) }

expect length_of(12.345678) == 1235
expect length_of(-1.0) is none
expect in_pixels(250) == 2.5

fn Spot.squared_distance(self, other: Spot) -> i128 {
  across = i128(@x - other.x)
  down = i128(@y - other.y)
  across * across + down * down
}

// Whether the two circles share a point. Circles that only touch count as overlapping.
pub fn Spot.overlaps(self, other: Spot) -> Bool {
  claim result
    == ((@x - other.x) * (@x - other.x) + (@y - other.y) * (@y - other.y)
      <= (@radius + other.radius) * (@radius + other.radius))
  claim if result { @top() <= other.bottom() and other.top() <= @bottom() }

  // Most pairs are far apart, which shows without multiplying.
  reach = @radius + other.radius
  if (@x - other.x).abs() > reach or (@y - other.y).abs() > reach { return false }
  @squared_distance(other) <= i128(reach) * i128(reach)
}

// Whether these are one thing that was found twice. An irregular spot is never merged, since that
// could make a doubt go away, or drop the piece that holds a clump together.
pub fn Spot.is_same_as(self, other: Spot) -> Bool {
  claim result
    == (@shape == other.shape
      and @shape is not :irregular
      and 4 * ((@x - other.x) * (@x - other.x) + (@y - other.y) * (@y - other.y))
        <= min(@radius, other.radius) * min(@radius, other.radius))
  claim if result {
    @overlaps(other) and 2 * (@y - other.y).abs() <= min(@radius, other.radius)
  }

  smaller = i128(min(@radius, other.radius))
  @shape == other.shape
    and @shape is not :irregular
    and 4 * @squared_distance(other) <= smaller * smaller
}

pub fn Spot.top(self) -> Int { @y - @radius }
pub fn Spot.bottom(self) -> Int { @y + @radius }

// In pixels, with the radius times `scale`.
pub fn Spot.circle(self, scale: F64 = 1.0) -> Circle {
  Circle {
    center: Point { x: in_pixels(@x), y: in_pixels(@y) },
    radius: scale * in_pixels(@radius),
  }
}
