// One pattern, saved in several of PNG's ways by another encoder. Its rows use every filter. In
// some, the white is made by transparency.
const samples = embed "../test/pictures/"

fn pattern() -> Picture {
  pixels = List.filled_by(110, i => {
    (x, y) = (i % 11, i / 11)
    u8(17 * ((x * x + 5 * y + x * y * y) % 16))
  })

  Picture { width: 11, height: 10, pixels }
}

fn any_sample() -> [u8] { samples[each(0..samples.size)].1 }

test "every kind of PNG gives the same grays" { expect decode(any_sample()) == pattern() }

test "a file that's cut short is refused" {
  file = any_sample()
  for size in signature.size..file.size { expect decode(file[..size]) fails Problem.cut_short }
}

test "a file with any one byte changed is refused" {
  var file = copy any_sample()
  for at in 0..file.size {
    file[at] ^= 0x10
    expect decode(file) fails _
    file[at] ^= 0x10
  }
}

// The header's body is at 16..29, and its checksum follows.
fn with_header_bytes(file: [u8], changes: [(Int, u8)]) -> List<u8> {
  var changed = copy file
  for (at, byte) in changes { changed[16 + at] = byte }
  changed.store_be32(29, crc.crc32(0, changed[12..29]))
  changed
}

test "a header that lies doesn't crash the reader" (changes: [(u8, u8)]) {
  file = with_header_bytes(any_sample(), changes.map(((at, byte)) => (Int(at) % 13, byte)))
  _ = decode(file) catch _ { return }
}

test "a huge size is refused without reserving room for it" {
  expect decode(with_header_bytes(samples[0].1, [(0, 0x10), (4, 0x01)])) fails Problem.bad_pixels
  expect decode(with_header_bytes(samples[0].1, [
    (0, 0x7f),
    (4, 0x7f),
    (8, 16),
    (9, 6),
  ])) fails Problem.bad_header
}

test "a picture that's written reads back" {
  grays = List.filled_by(256, i => [u8(i); 3])
  expect decode(encode(11, 10, pattern().pixels, grays)) == pattern()
}
