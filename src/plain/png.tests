// Reads PNG pictures of every color type and depth as gray, and writes them with a palette.
import crc
import cursor { Cursor }
import ../picture { Picture, Problem, Side }
import ./zlib

const signature: [u8; 8] = [0x89, 'P', 'N', 'G', '\r', '\n', 0x1a, '\n']

pub fn has_signature(file: [u8]) -> Bool { file.starts_with(signature) }

table ColorType | code: u8 | colors: Int | has_alpha: Bool | min_depth: Int | max_depth: Int {
  gray          | 0        | 1           | false           | 1              | 16
  rgb           | 2        | 3           | false           | 8              | 16
  indexed       | 3        | 1           | false           | 1              | 8
  gray_alpha    | 4        | 1           | true            | 8              | 16
  rgba          | 6        | 3           | true            | 8              | 16
}

type Header { width: Side, height: Side, depth: Int, color_type: ColorType, is_interlaced: Bool }

fn Header.channels(self) -> Int { @color_type.colors + Int(@color_type.has_alpha) }
fn Header.row_bytes(self, pixels: Int) -> Int { (pixels * @channels() * @depth).ceil_div(8) }

// The chunks that affect the pixels. `transparency` is the tRNS chunk.
type Contents { header: Header, palette: [u8] = [], transparency: [u8] = [], stream: List<u8> = [] }

// A color's gray is the mean of its channels. What's transparent shows the lamp, which is white.
pub fn decode(file: [u8]) -> Picture fails Problem {
  if not has_signature(file) { fail Problem.unknown_format }

  contents = read_chunks(file[signature.size..])
  header = contents.header
  passes = passes_of(header)
  var size = 0
  for pass in passes {
    pass_size =
      pass.height.checked_mul(1 + header.row_bytes(pass.width)) else fail Problem.bad_header
    size = size.checked_add(pass_size) else fail Problem.bad_header
  }

  var rows = zlib.decompress(contents.stream, size) catch _ { fail Problem.bad_pixels }
  var pixels = List.filled(header.width * header.height, u8(0)), start = 0
  for pass in passes {
    row_bytes = header.row_bytes(pass.width)
    var above = List.filled(row_bytes, u8(0))
    for y in 0..pass.height {
      filter = rows[start]
      edit row = rows[start + 1..start + 1 + row_bytes]
      unfilter(filter, edit row, above, header.row_bytes(1))
      first = (pass.top + y * pass.down) * header.width + pass.left
      for x in 0..pass.width { pixels[first + x * pass.across] = contents.gray_at(row, x) }
      above.copy_from(row)
      start += 1 + row_bytes
    }
  }

  Picture { width: header.width, height: header.height, pixels }
}

fn read_chunks(chunks: [u8]) -> Contents fails Problem {
  var input = cursor.new(chunks)
  (first_name, first_body) = read_chunk(edit input)
  if first_name != "IHDR".bytes { fail Problem.bad_header }

  var contents = Contents { header: read_header(first_body) }
  loop {
    (name, body) = read_chunk(edit input)
    match name.utf8() else "?" {
      "IDAT" => contents.stream.extend(body)
      "PLTE" => contents.palette = body
      "tRNS" => contents.transparency = body
      "IEND" => return contents
      // A chunk whose name begins in lower case is safe to ignore.
      else => if name[0] is not 'a'..='z' { fail Problem.bad_header }
    }
  }
}

// Returns the next chunk's name and body.
fn read_chunk(edit input: Cursor) -> ([u8], [u8]) fails Problem {
  size = input.be32() catch _ { fail Problem.cut_short }
  named = input.bytes(4 + Int(size)) catch _ { fail Problem.cut_short }
  checksum = input.be32() catch _ { fail Problem.cut_short }
  if checksum != crc.crc32(0, named) { fail Problem.bad_checksum }
  (named[..4], named[4..])
}

fn read_header(body: [u8]) -> Header fails Problem {
  [_, _, _, _, _, _, _, _, depth, code, 0, 0, interlace] = body else fail Problem.bad_header
  width = Side.of(Int(body.load_be32(0))) else fail Problem.bad_header
  height = Side.of(Int(body.load_be32(4))) else fail Problem.bad_header
  color_type = ColorType.all.first_where(each => each.code == code) else fail Problem.bad_header
  is_valid_depth = depth.is_power_of_two() and color_type.min_depth <= depth <= color_type.max_depth
  if not is_valid_depth or interlace > 1 { fail Problem.bad_header }
  Header { width, height, depth, color_type, is_interlaced: interlace == 1 }
}

// A lattice of the picture's pixels, which is stored as a small picture of its own.
type Pass { left: Int, top: Int, across: Int, down: Int, width: Int, height: Int }

// Each pass's left, top, and steps across and down.
const adam7: List<(Int, Int, Int, Int)> = [
  (0, 0, 8, 8),
  (4, 0, 8, 8),
  (0, 4, 4, 8),
  (2, 0, 4, 4),
  (0, 2, 2, 4),
  (1, 0, 2, 2),
  (0, 1, 1, 2),
]

fn passes_of(header: Header) -> List<Pass> {
  lattices: List<(Int, Int, Int, Int)> = if header.is_interlaced { adam7 } else { [(0, 0, 1, 1)] }
  lattices.filter_map(((left, top, across, down)) => {
    if left >= header.width or top >= header.height { return none }
    width = (header.width - left).ceil_div(across)
    Pass { left, top, across, down, width, height: (header.height - top).ceil_div(down) }
  })
}

// Each byte is stored as its difference from a guess. `step` is the distance to the pixel before.
fn unfilter(filter: u8, edit row: [u8], above: [u8], step: Int) fails Problem {
  match filter {
    0 => {}
    1 => add_guesses(edit row, above, step, (left, _, _) => left)
    2 => add_guesses(edit row, above, step, (_, up, _) => up)
    3 => add_guesses(edit row, above, step, (left, up, _) => (left + up) / 2)
    4 => add_guesses(edit row, above, step, paeth)
    else => fail Problem.bad_pixels
  }
}

inline fn add_guesses(edit row: [u8], above: [u8], step: Int, guess: fn(Int, Int, Int) -> Int) {
  for i in 0..step { row[i] = row[i] +% u8(guess(0, above[i], 0)) }
  for i in step..row.size {
    row[i] = row[i] +% u8(guess(row[i - step], above[i], above[i - step]))
  }
}

pub fn paeth(left: Int, up: Int, corner: Int) -> Int {
  estimate = left + up - corner
  nearer = if (estimate - left).abs() <= (estimate - up).abs() { left } else { up }
  if (estimate - nearer).abs() <= (estimate - corner).abs() { nearer } else { corner }
}

inline fn Contents.gray_at(self, row: [u8], x: Int) -> u8 fails Problem {
  (color_type, depth) = (@header.color_type, @header.depth)
  first = x * @header.channels()
  if color_type is :indexed {
    index = sample(row, first, depth)
    some([red, green, blue]) = @palette.slice(3 * index, 3 * index + 3) else fail Problem.bad_pixels

    // The palette's later colors are opaque if the list of opacities stops short.
    gray = picture.to_gray(Int(red) + Int(green) + Int(blue), 3 * 255)
    return over_white(gray, @transparency.get(index) else 255)
  }

  // Without an alpha channel, one color may be named as the transparent one.
  var sum = 0, is_transparent = not @transparency.is_empty()
  for channel in 0..color_type.colors {
    value = sample(row, first + channel, depth)
    sum += value
    is_transparent = is_transparent and @transparency.be16(2 * channel) == u16(value)
  }

  max_value = (1 << depth) - 1
  gray = picture.to_gray(sum, color_type.colors * max_value)
  if not color_type.has_alpha {
    return if is_transparent { 255 } else { gray }
  }

  over_white(gray, picture.to_gray(sample(row, first + color_type.colors, depth), max_value))
}

inline fn sample(row: [u8], index: Int, depth: Int) -> Int {
  match depth {
    8 => row[index]
    16 => row.load_be16(2 * index)
    else => (Int(row[index * depth / 8]) >> (8 - depth - index * depth % 8)) & ((1 << depth) - 1)
  }
}

pub fn over_white(gray: u8, opacity: u8) -> u8 {
  255 - picture.to_gray(Int(255 - gray) * opacity, 255 * 255)
}

// `indexes` has each pixel's place in the palette, whose colors are red, green and blue.
pub fn encode(width: Side, height: Side, indexes: [u8], palette: [[u8; 3]]) -> List<u8> {
  require indexes.size == width * height, 1 <= palette.size <= 256

  var rows = List<u8>()
  for row in indexes.chunks(width) {
    rows.push(0)  // no filter
    rows.extend(row)
  }

  var file = copy signature[..]
  format: [u8; 5] = [8, ColorType.indexed.code, 0, 0, 0]
  add_chunk(edit file, "IHDR", concat([u32(width).be_bytes(), u32(height).be_bytes(), format]))
  add_chunk(edit file, "PLTE", palette.flat_map(color => copy color[..]))
  stream = zlib.store(rows)
  for piece in stream.chunks(1 << 20) { add_chunk(edit file, "IDAT", piece) }
  add_chunk(edit file, "IEND", [])
  file
}

fn add_chunk(edit file: List<u8>, name: [u8], body: [u8]) {
  file.put_be32(u32(body.size))
  file.extend(name)
  file.extend(body)
  file.put_be32(crc.crc32(crc.crc32(0, name), body))
}
