// Reads PNG pictures of every color type and depth as gray, and writes them with a palette.
part png_chunks, png_rows

import crc
import ./picture { Picture, Problem, Side }
import ./zlib { Damaged }

pub const signature: [u8; 8] = [0x89, 'P', 'N', 'G', '\r', '\n', 0x1a, '\n']

pub fn has_signature(file: [u8]) -> Bool { file.starts_with(signature) }

table ColorType | code: u8 | colors: Int | has_alpha: Bool | min_depth: Int | max_depth: Int {
  gray          | 0        | 1           | false           | 1              | 16
  rgb           | 2        | 3           | false           | 8              | 16
  indexed       | 3        | 1           | false           | 1              | 8
  gray_alpha    | 4        | 1           | true            | 8              | 16
  rgba          | 6        | 3           | true            | 8              | 16
}

type Header { width: Side, height: Side, depth: Int, color_type: ColorType, is_interlaced: Bool }

fn Header.channels(self) -> Int { @color_type.colors + Int(@color_type.has_alpha) }
fn Header.row_bytes(self, pixels: Int) -> Int { (pixels * @channels() * @depth).ceil_div(8) }

// A color's gray is the mean of its channels. What's transparent shows the lamp, which is white.
pub fn decode(file: [u8]) -> Picture fails Problem {
  if not has_signature(file) { fail Problem.unknown_format }

  read(file.size, (at, edit into) => {
    piece = file[at..].first_items(into.size)
    into[..piece.size].copy_from(piece)
    piece.size
  })
}

// The same, for a file that has the signature. `read_at` fills a buffer from a place in the file,
// and returns how many bytes there were.
pub fn read<E>(file_size: Int, read_at: fn(Int, edit [u8]) -> Int fails E) -> Picture
    fails E | Problem {
  var colors: Colors? = none
  loop {
    var chunks = Chunks {}
    header = chunks.header(read_at)
    guess = colors else chunks.colors
    size = stream_size(header)
    found = if size is some(bytes) {
      read_rows(edit chunks, Rows(header, guess, file_size), bytes, read_at)
    } else {
      none
    }

    // A fault in a chunk is the better reason, wherever it is.
    while not chunks.has_ended { chunks.skip_pixels(read_at) }
    if size is none { fail Problem.bad_header }
    if colors is not none or chunks.colors == guess { return found else fail Problem.bad_pixels }

    // The colors came after some of the pixels, so those have to be read again.
    colors = chunks.colors
  }
}

// Returns none if the pixels are damaged.
fn read_rows<E>(
  edit chunks: Chunks,
  take empty: Rows,
  size: Int,
  read_at: fn(Int, edit [u8]) -> Int fails E,
) -> Picture? fails E | Problem {
  var rows = empty
  zlib.inflate(
    size,
    (edit into) => chunks.read_pixels(edit into, read_at),
    piece => { rows.add(piece) },
  ) catch Damaged(_) {
    return none
  }

  rows.into_picture()
}

// The size of all the filtered rows, or none if that's absurd.
fn stream_size(header: Header) -> Int? {
  var size = 0
  for pass in passes_of(header) {
    size = try size.checked_add(try pass.height.checked_mul(1 + header.row_bytes(pass.width)))
  }

  size
}

const header_size = 13

fn read_header(body: [u8]) -> Header fails Problem {
  [_, _, _, _, _, _, _, _, depth, code, 0, 0, interlace] = body else fail Problem.bad_header
  width = Side.of(Int(body.load_be32(0))) else fail Problem.bad_header
  height = Side.of(Int(body.load_be32(4))) else fail Problem.bad_header
  color_type = ColorType.all.first_where(each => each.code == code) else fail Problem.bad_header
  is_valid_depth = depth.is_power_of_two() and color_type.min_depth <= depth <= color_type.max_depth
  if not is_valid_depth or interlace > 1 { fail Problem.bad_header }
  Header { width, height, depth, color_type, is_interlaced: interlace == 1 }
}

// A lattice of the picture's pixels, which is stored as a small picture of its own.
type Pass { left: Int, top: Int, across: Int, down: Int, width: Int, height: Int }

// Each pass's left, top, and steps across and down.
const adam7: List<(Int, Int, Int, Int)> = [
  (0, 0, 8, 8),
  (4, 0, 8, 8),
  (0, 4, 4, 8),
  (2, 0, 4, 4),
  (0, 2, 2, 4),
  (1, 0, 2, 2),
  (0, 1, 1, 2),
]

fn passes_of(header: Header) -> List<Pass> {
  lattices: List<(Int, Int, Int, Int)> = if header.is_interlaced { adam7 } else { [(0, 0, 1, 1)] }
  lattices.filter_map(((left, top, across, down)) => {
    if left >= header.width or top >= header.height { return none }
    width = (header.width - left).ceil_div(across)
    Pass { left, top, across, down, width, height: (header.height - top).ceil_div(down) }
  })
}

// The compressed pixels are written in chunks of this size.
const pixel_chunk = 1 << 20

// Passes a PNG to `add`, a piece at a time. `indexes` has each pixel's place in the palette, whose
// colors are red, green and blue.
pub fn write<E>(width: Side, height: Side, indexes: [u8], palette: [[u8; 3]], add: fn([u8]) fails E)
    fails E {
  require indexes.size == width * height, 1 <= palette.size <= 256

  add(signature)
  format: [u8; 5] = [8, ColorType.indexed.code, 0, 0, 0]
  write_chunk("IHDR", concat([u32(width).be_bytes(), u32(height).be_bytes(), format]), add)
  write_chunk("PLTE", palette.flat_map(color => copy color[..]), add)
  var storer = zlib.Storer(indexes.size + height)
  for row in indexes.chunks(width) {
    storer.add([0])  // no filter
    storer.add(row)
    while storer.stream.size >= pixel_chunk {
      write_chunk("IDAT", storer.stream[..pixel_chunk], add)
      storer.stream.remove_range(0, pixel_chunk)
    }
  }

  if not storer.stream.is_empty() { write_chunk("IDAT", storer.stream, add) }
  write_chunk("IEND", [], add)
}

fn write_chunk<E>(name: [u8], body: [u8], add: fn([u8]) fails E) fails E {
  add(concat([u32(body.size).be_bytes(), name]))
  add(body)
  add(crc.crc32(crc.crc32(0, name), body).be_bytes())
}
