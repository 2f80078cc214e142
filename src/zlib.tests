import codec

// These streams were made by the zlib library.
const stored = "7801010400fbff63656c6c040301a1"
const fixed = "78da4b4ecdc95148861100264b0521"
const dynamic = "7801edc14101c02000c430ade9e15f0333b11f8998e290914f89a1834c28469ee7171753d8f8af"

fn bytes_of(hex: Str) -> List<u8> { codec.from_hex(hex) else panic("the sample is in hex") }

test "each kind of block is read" {
  expect decompress(bytes_of(stored), 4) == "cell".bytes
  expect decompress(bytes_of(fixed), 14) == "cell cell cell".bytes
  expect decompress(bytes_of(dynamic), 656)
    == concat(["abaacabbaadaabacaabaaaabbabaacaaabdaaabacabaaabbaacaabaa", "a".repeat(600)])
}

test "a stream of another size is refused" {
  expect decompress(bytes_of(dynamic), each(0, 655, 657, 1 << 60)) fails Damaged {}
}

test "a stream that's cut short is refused" {
  stream = bytes_of(dynamic)
  expect decompress(stream[..each(0..stream.size)], 656) fails Damaged {}
}

// Adler-32 is weak enough that other contents can match it. A PNG's own checksums catch those.
test "a changed byte is refused, unless the checksum still matches" (position: u8, byte: u8) {
  var stream = bytes_of(dynamic)
  stream[Int(position) % stream.size] = byte
  contents = decompress(stream, 656) catch _ { return }
  expect contents.size == 656 and adler32(contents) == adler32(decompress(bytes_of(dynamic), 656))
}

expect adler32("Wikipedia") == 0x11e60398

test "stored bytes read back, across the ends of blocks" {
  bytes = List.filled_by(each(0, 1, 65_535, 65_536, 140_000), i => u8(i % 251))
  expect decompress(store(bytes), bytes.size) == bytes
}
