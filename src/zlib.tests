import codec
import random
import cursor/low_bits { Writer }
import ./plain/zlib as plain_zlib

// These streams were made by the zlib library.
const stored = "7801010400fbff63656c6c040301a1"
const fixed = "78da4b4ecdc95148861100264b0521"
const dynamic = "7801edc14101c02000c430ade9e15f0333b11f8998e290914f89a1834c28469ee7171753d8f8af"

fn bytes_of(hex: Str) -> List<u8> { codec.from_hex(hex) else panic("the sample is in hex") }

// Returns all of a stream's contents.
fn decompress(stream: [u8], size: Int) -> List<u8> fails Damaged {
  var rest = stream, contents = List<u8>()
  inflate(
    size,
    (edit buffer) => {
      count = min(rest.size, buffer.size)
      buffer[..count].copy_from(rest[..count])
      rest = rest[count..]
      count
    },
    piece => contents.extend(piece),
  )
  contents
}

fn store(bytes: [u8]) -> List<u8> {
  var storer = Storer(bytes.size)
  storer.add(bytes)
  take storer.stream
}

test "each kind of block is read" {
  expect decompress(bytes_of(stored), 4) == "cell".bytes
  expect decompress(bytes_of(fixed), 14) == "cell cell cell".bytes
  expect decompress(bytes_of(dynamic), 656)
    == concat(["abaacabbaadaabacaabaaaabbabaacaaabdaaabacabaaabbaacaabaa", "a".repeat(600)])
}

test "a stream of another size is refused" {
  expect decompress(bytes_of(dynamic), each(0, 655, 657, 1 << 60)) fails Damaged {}
}

test "a stream that's cut short is refused" {
  stream = bytes_of(dynamic)
  expect decompress(stream[..each(0..stream.size)], 656) fails Damaged {}
}

// Adler-32 is weak enough that other contents can match it. A PNG's own checksums catch those.
test "a changed byte is refused, unless the checksum still matches" (position: u8, byte: u8) {
  var stream = bytes_of(dynamic)
  stream[Int(position) % stream.size] = byte
  contents = decompress(stream, 656) catch _ { return }
  expect contents.size == 656 and adler32(contents) == adler32(decompress(bytes_of(dynamic), 656))
}

expect adler32("Wikipedia") == 0x11e60398

test "stored bytes read back, across the ends of blocks" {
  bytes = List.filled_by(each(0, 1, 65_535, 65_536, 140_000), i => u8(i % 251))
  expect decompress(store(bytes), bytes.size) == bytes
}

// Writes a symbol of the fixed code, whose highest bit comes first.
fn put_code(edit bits: Writer, code: Int, length: Int) {
  bits.put(Int(u16(code).reverse_bits() >> (16 - length)), length)
}

// A stream in the fixed code, with matches of every length and distance, and what it holds.
fn drawn_stream(seed: Int, size: Int) -> (List<u8>, List<u8>) {
  var rng = random.new(seed), bits = Writer.append_to([0x78, 0x01]), contents = List<u8>()
  bits.put(3, 3)
  while contents.size < size {
    length_ranges = if rng.chance(0.9) { 8 } else { 28 }
    (length_range, distance_range) = (rng.below(length_ranges), rng.below(30))
    (least_length, length_bits) = huffman.range(length_range, 4)
    (least_distance, distance_bits) = huffman.range(distance_range, 2)
    (longer, farther) = (rng.below(1 << length_bits), rng.below(1 << distance_bits))
    distance = 1 + least_distance + farther
    if rng.chance(0.6) or distance > contents.size {
      byte = rng.below(256)
      if byte < 144 {
        put_code(edit bits, 48 + byte, 8)
      } else {
        put_code(edit bits, 256 + byte, 9)
      }

      contents.push(u8(byte))
      continue
    }

    if length_range < 23 {
      put_code(edit bits, 1 + length_range, 7)
    } else {
      put_code(edit bits, 169 + length_range, 8)
    }

    bits.put(longer, length_bits)
    put_code(edit bits, distance_range, 5)
    bits.put(farther, distance_bits)
    for _ in 0..3 + least_length + longer { contents.push(contents[contents.size - distance]) }
  }

  put_code(edit bits, 0, 7)
  (concat([bits.finish(), adler32(contents).be_bytes()]), contents)
}

test "matches of every kind are read, across the ends of the buffers" (seed: u32) {
  (stream, contents) = drawn_stream(seed, each(300, 5 * piece_size))
  expect decompress(stream, contents.size) == contents
  expect plain_zlib.decompress(stream, contents.size) == contents
}

// The zlib library packed this from noise of several strengths, so that some codes are very long.
const noisy: [u8] = embed "../test/noise.zlib"
const noisy_size = 12_000

test "a damaged stream is read or refused just as by the plain code" (changes: [(u16, u8)]) {
  var stream = copy noisy
  expect decompress(stream, noisy_size).size == noisy_size
  for (at, byte) in changes.first_items(2) { stream[Int(at) % stream.size] = byte }
  fast: List<u8>? = decompress(stream, noisy_size) catch _ { none }
  plain: List<u8>? = plain_zlib.decompress(stream, noisy_size) catch _ { none }
  expect fast == plain
}

test "the checksum's sums don't overflow" {
  bytes = List.filled(2 * adler_rows * lanes + 77, u8(255))
  expect store(bytes) == plain_zlib.store(bytes)
}
