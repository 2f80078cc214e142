// A picture in 256 levels of gray, whatever format it came from.

// This is PNG's own limit.
pub type Side = Int where 1 <= it < 1 << 31

// The pixels are in reading order, and 0 is black.
pub data Picture { width: Side, height: Side, pixels: List<u8> } where pixels.size == width * height

pub fn Picture.row(self, y: Int) -> [u8] {
  claim result.size == @width

  @pixels[y * @width..][..@width]
}

// Whether cells are darker or brighter than their background.
pub type Tone = dark | bright

pub fn Tone.opposite(self) -> Tone {
  if self is :dark { :bright } else { :dark }
}

// The search works on heights. Cells are always higher than their background, whatever their tone.
pub inline fn Tone.height_of(self, gray: u8) -> u8 {
  gray ^ if self is :dark { 255 } else { 0 }
}

pub inline fn Tone.gray_of(self, height: u8) -> u8 { @height_of(height) }

test "a cell of either tone is higher than its background, and a height gives its gray back" {
  (tone, cell, background) = each((Tone.dark, u8(90), u8(200)), (Tone.bright, u8(200), u8(90)))
  expect tone.height_of(cell) - tone.height_of(background) == 110
  expect tone.opposite().height_of(cell) == 255 - tone.height_of(cell)
  expect tone.gray_of(tone.height_of(cell)) == cell
}

// A picture that's read as heights, in which things of this tone are high.
pub data Heights { source: read Picture, tone: Tone }

pub inline fn Heights.has(self, x: Int, y: Int) -> Bool {
  0 <= x < @source.width and 0 <= y < @source.height
}

pub inline fn Heights.at(self, x: Int, y: Int) -> Int { @at_place(y * @source.width + x) }

// The pixel that's at this place in reading order.
pub inline fn Heights.at_place(self, place: Int) -> Int {
  Int(@tone.height_of(@source.pixels[place]))
}

// Why a file can't be read as a picture.
pub table Problem | message: LogLine {
  unknown_format  | "it isn't a PNG, or a binary PGM or PPM picture"
  cut_short       | "the file is cut short"
  bad_checksum    | "the file is damaged: a checksum doesn't match"
  bad_header      | "its header is damaged"
  bad_pixels      | "its pixels are damaged"
  extra_data      | "there's more after the picture, perhaps a second one"
}

// Scales a value from 0 to `max_value` to the nearest level of gray.
pub fn to_gray(value: Int, max_value: Int) -> u8 {
  require 0 <= value <= max_value, max_value > 0

  u8((255 * value + max_value / 2) / max_value)
}

// Sets each gray to the mean of a red, a green and a blue byte, as `to_gray` rounds it.
pub simd fn mean_of_colors(colors: [u8], edit grays: [u8]) {
  require colors.size >= 3 * grays.size

  for x in 0..grays.size {
    sum = u16(colors[3 * x]) + u16(colors[3 * x + 1]) + u16(colors[3 * x + 2])
    grays[x] = u8((sum + 1) / 3)
  }
}

test "the mean of three bytes is rounded like any other value" {
  colors = List.filled_by(3 * 766, at => u8((at / 3 + at % 3) / 3))
  var grays = List.filled(766, u8(0))
  mean_of_colors(colors, edit grays)
  expect grays == List.filled_by(766, sum => to_gray(sum, 765))
}
