// A picture in 256 levels of gray, whatever format it came from.

// This is PNG's own limit.
pub type Side = Int where 1 <= it < 1 << 31

// The pixels are in reading order, and 0 is black.
pub data Picture { width: Side, height: Side, pixels: List<u8> } where pixels.size == width * height

// Why a file can't be read as a picture.
pub table Problem | message: LogLine {
  unknown_format  | "it isn't a PNG, or a binary PGM or PPM picture"
  cut_short       | "the file is cut short"
  bad_checksum    | "the file is damaged: a checksum doesn't match"
  bad_header      | "its header is damaged"
  bad_pixels      | "its pixels are damaged"
  extra_data      | "there's more after the picture, perhaps a second one"
}

// Scales a value from 0 to `max_value` to the nearest level of gray.
pub fn to_gray(value: Int, max_value: Int) -> u8 {
  require 0 <= value <= max_value, max_value > 0

  u8((255 * value + max_value / 2) / max_value)
}
