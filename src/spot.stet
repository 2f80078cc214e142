// A spot that was found in a picture. Its geometry is in whole numbers, so that the rules about
// overlaps and grid lines are exact.

// Lengths are in hundredths of a pixel. The picture's top left corner is at 0, 0, and y runs down.
pub const per_pixel = 100

// A PNG's side has fewer than 2^31 pixels, so this leaves room for any picture.
pub type Length = Int where 0 <= it <= 1 << 40

pub table Shape | description: Str {
  round         | "round"
  irregular     | "not round"
  oversized     | "too large"
}

pub data Spot { x: Length, y: Length, radius: Length, shape: Shape = :round }

// Rounds a length in pixels to hundredths. Returns none if it's negative or absurdly large.
pub fn length_of(pixels: F64) -> Length? { (pixels * F64(per_pixel)).round().to_int(0, 1 << 40) }

pub fn in_pixels(length: Int) -> F64 { F64(length) / F64(per_pixel) }

expect length_of(12.345678) == 1235
expect length_of(-1.0) is none
expect in_pixels(250) == 2.5
