// A gray picture to draw on in a few colors. Positions are whole pixels, and whatever falls outside
// the picture is cut off.
import ./picture { Picture, Side }
import ./png
import ./rows

pub table Color | rgb: [u8; 3] {
  green         | [0, 170, 50]
  red           | [230, 20, 30]
  blue          | [20, 90, 240]
  orange        | [255, 150, 0]
  white         | [255, 255, 255]
}

// The palette's first entries are the colors, and the rest are grays.
const first_gray = Color.all.size
const gray_steps = 255 - first_gray

pub type Canvas { pub readonly width: Side, pub readonly height: Side, indexes: List<u8> }

// The picture's own pixels become the canvas.
pub simd fn Canvas.new(take source: Picture) -> Canvas {
  var canvas = Canvas { width: source.width, height: source.height, indexes: take source.pixels }
  for edit pixel in canvas.indexes {
    pixel = u8(first_gray + (u16(pixel) * gray_steps + 127) / 255)
  }

  canvas
}

// Passes a PNG to `add`, a piece at a time.
pub fn Canvas.write_png<E>(self, add: fn([u8]) fails E) fails E {
  grays = List.filled_by(gray_steps + 1, step => [picture.to_gray(step, gray_steps); 3])
  png.write(@width, @height, @indexes, Color.all.map(color => color.rgb) + grays, add)
}

// Returns the color that's drawn at a pixel, or none if the picture shows there.
pub fn Canvas.color_at(self, x: Int, y: Int) -> Color? { Color.all.get(@indexes[y * @width + x]) }

pub fn Canvas.fill(edit self, left: Int, top: Int, width: Int, height: Int, color: Color) {
  (first, end) = (max(left, 0), min(left + width, @width))
  for y in max(top, 0)..min(top + height, @height) {
    for at in y * @width + first..y * @width + end { @indexes[at] = u8(Int(color)) }
  }
}

// Draws a rectangle's sides, just inside it.
pub fn Canvas.frame(
  edit self,
  left: Int,
  top: Int,
  width: Int,
  height: Int,
  pen: Int,
  color: Color,
) {
  @fill(left, top, width, pen, color)
  @fill(left, top + height - pen, width, pen, color)
  @fill(left, top, pen, height, color)
  @fill(left + width - pen, top, pen, height, color)
}

// Colors the pixels whose centers are between two distances from a point.
pub simd fn Canvas.ring(edit self, x: F64, y: F64, inner: F64, outer: F64, color: Color) {
  left = (x - outer).to_int_clamped(0, @width)
  right = (x + outer + 1.0).to_int_clamped(0, @width)
  for first in left..right by 32 {
    var across = [0.0; 32]
    for k in 0..32 { across[k] = (F64(first) + F64(k) + 0.5 - x).powi(2) }
    for row in (y - outer).to_int_clamped(0, @height)..(y + outer + 1.0).to_int_clamped(
      0,
      @height,
    ) {
      down = (F64(row) + 0.5 - y).powi(2)
      inked = rows.mask<32>(k => inner * inner <= across[k] + down)
        & rows.mask<32>(k => across[k] + down <= outer * outer)
        & rows.first(right - first)
      rows.each_place(inked, k => { @indexes[row * @width + first + k] = u8(Int(color)) })
    }
  }
}

// Each digit is 5 dots wide and 7 high. A row's highest bit is its left dot.
const digits: [[u8; 7]; 10] = [
  [0x0e, 0x11, 0x11, 0x11, 0x11, 0x11, 0x0e],
  [0x04, 0x0c, 0x04, 0x04, 0x04, 0x04, 0x0e],
  [0x0e, 0x11, 0x01, 0x02, 0x04, 0x08, 0x1f],
  [0x1e, 0x01, 0x01, 0x0e, 0x01, 0x01, 0x1e],
  [0x02, 0x06, 0x0a, 0x12, 0x1f, 0x02, 0x02],
  [0x1f, 0x10, 0x1e, 0x01, 0x01, 0x11, 0x0e],
  [0x06, 0x08, 0x10, 0x1e, 0x11, 0x11, 0x0e],
  [0x1f, 0x01, 0x02, 0x04, 0x08, 0x08, 0x08],
  [0x0e, 0x11, 0x11, 0x0e, 0x11, 0x11, 0x0e],
  [0x0e, 0x11, 0x11, 0x0f, 0x01, 0x02, 0x0c],
]

// The width and height of a number's label, whose dots are `pen` pixels wide.
pub fn label_size(number: Size, pen: Int) -> (Int, Int) {
  ((6 * "{number}".size + 1) * pen, 9 * pen)
}

// Writes a number in white on a colored tag.
pub fn Canvas.label(edit self, left: Int, top: Int, number: Size, pen: Int, color: Color) {
  (width, height) = label_size(number, pen)
  @fill(left, top, width, height, color)
  text = "{number}"
  for place, digit in text.bytes {
    for row, dots in digits[digit - '0'] {
      for column in 0..5 {
        if (dots & (0x10 >> column)) != 0 {
          @fill(left + (1 + 6 * place + column) * pen, top + (1 + row) * pen, pen, pen, :white)
        }
      }
    }
  }
}
