import random
import ./plain/png as plain_png
import ./plain/zlib as plain_zlib

// One pattern, saved in several of PNG's ways by another encoder. Its rows use every filter. In
// some, the white is made by transparency.
const samples = embed "../test/pictures/"

fn pattern() -> Picture {
  pixels = List.filled_by(110, i => {
    (x, y) = (i % 11, i / 11)
    u8(17 * ((x * x + 5 * y + x * y * y) % 16))
  })

  Picture { width: 11, height: 10, pixels }
}

fn any_sample() -> [u8] { samples[each(0..samples.size)].1 }

test "every kind of PNG gives the same grays" { expect decode(any_sample()) == pattern() }

test "a file that's cut short is refused" {
  file = any_sample()
  for size in signature.size..file.size { expect decode(file[..size]) fails Problem.cut_short }
}

test "a file with any one byte changed is refused" {
  var file = copy any_sample()
  for at in 0..file.size {
    file[at] ^= 0x10
    expect decode(file) fails _
    file[at] ^= 0x10
  }
}

// The header's body is at 16..29, and its checksum follows.
fn with_header_bytes(file: [u8], changes: [(Int, u8)]) -> List<u8> {
  var changed = copy file
  for (at, byte) in changes { changed[16 + at] = byte }
  changed.store_be32(29, crc.crc32(0, changed[12..29]))
  changed
}

test "a header that lies doesn't crash the reader" (changes: [(u8, u8)]) {
  file = with_header_bytes(any_sample(), changes.map(((at, byte)) => (Int(at) % 13, byte)))
  _ = decode(file) catch _ { return }
}

test "a huge size is refused without reserving room for it" {
  expect decode(with_header_bytes(samples[0].1, [(0, 0x10), (4, 0x01)])) fails Problem.bad_pixels
  expect decode(with_header_bytes(samples[0].1, [
    (0, 0x7f),
    (4, 0x7f),
    (8, 16),
    (9, 6),
  ])) fails Problem.bad_header
}

fn encode(width: Side, height: Side, indexes: [u8], palette: [[u8; 3]]) -> List<u8> {
  var file = List<u8>()
  write(width, height, indexes, palette, piece => file.extend(piece))
  file
}

fn add_chunk(edit file: List<u8>, name: [u8], body: [u8]) {
  write_chunk(name, body, piece => file.extend(piece))
}

// In the third, the stream ends exactly where a chunk does.
test "a picture is written as the plain code writes it" {
  (width, height) = each((1, 1), (1100, 1000), (pixel_chunk - 87, 1), (2 * pixel_chunk + 9, 1))
  indexes = List.filled_by(width * height, at => u8(at % 251))
  grays = List.filled_by(256, i => [u8(i); 3])
  expect encode(width, height, indexes, grays) == plain_png.encode(width, height, indexes, grays)
}

test "a picture that's written reads back" {
  grays = List.filled_by(256, i => [u8(i); 3])
  expect decode(encode(11, 10, pattern().pixels, grays)) == pattern()
}

test "the guess and the blend are the plain ones, for any bytes" (a: u8, b: u8, c: u8) {
  near = Int(b) + Int(c) % 9 - 4
  for corner in [Int(c), near.clamp(0, 255), (2 * Int(a) + b) / 3, (Int(a) + 2 * Int(b)) / 3] {
    expect Int(paeth(i16(a), i16(b), i16(corner))) == plain_png.paeth(a, b, corner)
  }

  expect over_white(a, b) == plain_png.over_white(a, b)
}

// A PNG of any kind whose rows are random bytes. Its chunks are cut anywhere and come in any order.
fn drawn_png(edit rng: random.Rng, width: Side, height: Side) -> List<u8> {
  color_type = ColorType.all[rng.below(5)]
  depth = [1, 2, 4, 8, 8, 8, 16][rng.below(7)].clamp(color_type.min_depth, color_type.max_depth)
  header = Header { width, height, depth, color_type, is_interlaced: rng.chance(0.3) }
  var rows = List<u8>()
  for pass in passes_of(header) {
    for _ in 0..pass.height {
      rows.push(u8(rng.below(if rng.chance(0.002) { 256 } else { 5 })))
      rows.append(rng.bytes(header.row_bytes(pass.width)))
    }
  }

  stream = plain_zlib.store(rows)
  var chunks: List<(Text, List<u8>)> =
    stream.chunks(1 + rng.below(stream.size)).map(piece => ("IDAT", copy piece))
  for (name, chance, size) in [("PLTE", 0.9, 768), ("tRNS", 0.3, 6), ("tEXt", 0.3, 9)] {
    place = if rng.chance(0.7) { 0 } else { rng.below(chunks.size + 1) }
    if rng.chance(chance) {
      chunks.insert(place, (name, rng.bytes(size).map(byte => byte & 0xc1)))
    }
  }

  var file = copy signature[..]
  format: [u8; 5] = [u8(depth), color_type.code, 0, 0, u8(Int(header.is_interlaced))]
  add_chunk(edit file, "IHDR", concat([u32(width).be_bytes(), u32(height).be_bytes(), format]))
  for (name, body) in chunks { add_chunk(edit file, name, body) }
  add_chunk(edit file, "IEND", [])
  file
}

fn expect_plain_outcome(file: [u8]) {
  plain = plain_png.decode(file) catch problem {
    _ = decode(file) catch found {
      expect found == problem
      return
    }

    panic("only the plain reader refused it")
  }

  expect decode(file) == plain
}

test "any PNG, whole or damaged, gets the plain reader's grays or reason" (seed: u32) {
  var rng = random.new(seed)
  for size in [3, 9, 20, 40, 300] {
    var file = drawn_png(edit rng, 1 + rng.below(size), 1 + rng.below(size))
    expect_plain_outcome(file)
    expect_plain_outcome(file[..rng.below(file.size)])
    at = rng.below(file.size)
    file[at] ^= 4
    expect_plain_outcome(file)
  }
}
