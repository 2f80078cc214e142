// Reads binary PGM (P5) and PPM (P6) pictures.
import ./picture { Picture, Problem, Side }

pub fn has_signature(file: [u8]) -> Bool { file.starts_with("P5") or file.starts_with("P6") }

// A color's gray is the mean of its channels, so that no stain is fainter than another.
pub fn decode(file: [u8]) -> Picture {
  if not has_signature(file) { fail Problem.unknown_format }

  channels = if file[1] == '5' { 1 } else { 3 }
  var header_size = 2
  width = Side.of(next_number(file, edit header_size)) else fail Problem.bad_header
  height = Side.of(next_number(file, edit header_size)) else fail Problem.bad_header
  max_value = next_number(file, edit header_size)
  if not (1 <= max_value <= 65_535) or not file[header_size].is_space() { fail Problem.bad_header }

  samples = file[header_size + 1..]
  sample_bytes = if max_value < 256 { 1 } else { 2 }
  pixel_bytes = channels * sample_bytes
  if samples.size / pixel_bytes < width * height { fail Problem.cut_short }
  if not samples[width * height * pixel_bytes..].trim().is_empty() { fail Problem.extra_data }

  // Most pictures are like this, and need no conversion.
  if channels == 1 and max_value == 255 {
    return Picture { width, height, pixels: copy samples[..width * height] }
  }

  var pixels = List<u8>()
  for start in 0..width * height * pixel_bytes by pixel_bytes {
    var sum = 0
    for at in start..start + pixel_bytes by sample_bytes {
      sample = if sample_bytes == 1 { Int(samples[at]) } else { Int(samples.load_be16(at)) }
      if sample > max_value { fail Problem.bad_pixels }
      sum += sample
    }

    pixels.push(picture.to_gray(sum, channels * max_value))
  }

  Picture { width, height, pixels }
}

const line_breaks = ascii_set("\n\r")

// Skips spaces and comments, and reads a number. Something always follows a header's number.
fn next_number(file: [u8], edit at: Int) -> Int {
  var rest = file[at..].trim_start()
  while rest.starts_with("#") {
    end = rest.find_in(line_breaks) else fail Problem.cut_short
    rest = rest[end..].trim_start()
  }

  digits = rest.find_where(byte => not byte.is_digit()) else fail Problem.cut_short
  at = file.size - rest.size + digits
  rest[..digits].to_int() else fail Problem.bad_header
}
