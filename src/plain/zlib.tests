// The compression inside a PNG: zlib (RFC 1950) around DEFLATE (RFC 1951).
import cursor/low_bits { Reader }

pub type Damaged {}

// Fails unless `stream` is intact and holds exactly `size` bytes. The output grows as it's decoded,
// so a false size can't reserve memory.
pub fn decompress(stream: [u8], size: Int) -> List<u8> fails Damaged {
  header = stream.be16(0) else fail Damaged {}
  is_deflate = (header & 0x8f00) == 0x0800
  has_dictionary = (header & 0x20) != 0
  if header % 31 != 0 or not is_deflate or has_dictionary { fail Damaged {} }

  var bits = low_bits.reader(stream[2..]), out = List<u8>()
  read_blocks(edit bits, edit out, size) catch _ { fail Damaged {} }
  if out.size != size or stream.be32(2 + bits.bytes_read().size) != adler32(out) { fail Damaged {} }
  out
}

fn read_blocks(edit bits: Reader, edit out: List<u8>, max_size: Int) {
  loop {
    is_last = bits.unsigned(1) == 1
    match bits.unsigned(2) {
      0 => read_stored(edit bits, edit out)
      1 => read_coded(edit bits, edit out, max_size, Code(fixed_lengths), Code([5; 32]))
      2 => {
        (symbols, distances) = read_codes(edit bits)
        read_coded(edit bits, edit out, max_size, symbols, distances)
      }
      else => fail Damaged {}
    }

    if is_last { return }
  }
}

fn read_stored(edit bits: Reader, edit out: List<u8>) {
  _ = bits.align()
  size = bits.unsigned(16)
  if bits.unsigned(16) != 0xffff - size { fail Damaged {} }
  bits.skip(8 * size)
  out.extend(bits.bytes_read().last_items(size))
}

// A Huffman code, as a table that's indexed by the next bits. An entry is a symbol times 16, plus
// the length of its code. It's 0 where no code begins with those bits.
type Code { entries: List<u16> }

const fixed_lengths: List<Int> =
  List.filled(144, 8) + List.filled(112, 9) + List.filled(24, 7) + List.filled(8, 8)

// `lengths` has the length of each symbol's code, from 1 to 15, or 0 if it has none.
fn Code.new(lengths: [Int]) -> Code {
  longest = lengths.max() else 0
  var entries = List.filled(1 << longest, u16(0)), next_code = 0
  for length in 1..=longest {
    next_code *= 2
    for symbol, its_length in lengths {
      if its_length != length { continue }
      if next_code >= 1 << length { fail Damaged {} }

      // A code's highest bit comes first in the stream, so it's the lowest of the index.
      first = Int(u16(next_code).reverse_bits() >> (16 - length))
      for rest in 0..entries.size >> length {
        entries[first + (rest << length)] = u16(16 * symbol + length)
      }

      next_code += 1
    }
  }

  Code { entries }
}

inline fn Code.read(self, edit bits: Reader) -> Int {
  entry = Int(@entries[Int(bits.peek() & u64(@entries.size - 1))])
  if entry == 0 { fail Damaged {} }
  bits.skip(entry % 16)
  entry / 16
}

const length_order = [16, 17, 18, 0, 8, 7, 9, 6, 10, 5, 11, 4, 12, 3, 13, 2, 14, 1, 15]

// Reads a block's code for bytes and lengths, and its code for distances.
fn read_codes(edit bits: Reader) -> (Code, Code) {
  symbol_count = bits.unsigned(5) + 257
  total = symbol_count + bits.unsigned(5) + 1
  var length_lengths = [0; 19]
  for symbol in length_order[..bits.unsigned(4) + 4] { length_lengths[symbol] = bits.unsigned(3) }

  length_code = Code(length_lengths)
  var lengths = List<Int>()
  while lengths.size < total {
    match length_code.read(edit bits) {
      16 => {
        previous = lengths.last() else fail Damaged {}
        lengths.grow_by(bits.unsigned(2) + 3, previous)
      }
      17 => lengths.grow_by(bits.unsigned(3) + 3, 0)
      18 => lengths.grow_by(bits.unsigned(7) + 11, 0)
      length => lengths.push(length)
    }
  }

  if lengths.size > total { fail Damaged {} }
  (Code(lengths[..symbol_count]), Code(lengths[symbol_count..]))
}

const end_of_block = 256

fn read_coded(
  edit bits: Reader,
  edit out: List<u8>,
  max_size: Int,
  symbols: Code,
  distances: Code,
) {
  while out.size <= max_size {
    symbol = symbols.read(edit bits)
    if symbol < end_of_block {
      out.push(u8(symbol))
      continue
    }

    if symbol == end_of_block { return }
    if symbol > 285 { fail Damaged {} }
    length = if symbol == 285 { 258 } else { 3 + read_range(edit bits, symbol - 257, 4) }

    distance_symbol = distances.read(edit bits)
    if distance_symbol > 29 { fail Damaged {} }
    distance = 1 + read_range(edit bits, distance_symbol, 2)
    if distance > out.size { fail Damaged {} }
    for _ in 0..length { out.push(out[out.size - distance]) }
  }

  fail Damaged {}
}

// Lengths and distances are coded as a range and then a place in it. The ranges come in groups, and
// after the first two groups, each group's ranges are twice as wide as the last one's.
inline fn read_range(edit bits: Reader, range: Int, group_size: Int) -> Int {
  if range < 2 * group_size { return range }
  extra_bits = range / group_size - 1
  ((group_size + range % group_size) << extra_bits) + bits.unsigned(extra_bits)
}

// Wraps bytes in a stream without compressing them, since a camera's noise hardly compresses.
pub fn store(bytes: [u8]) -> List<u8> {
  var stream: List<u8> = [0x78, 0x01], rest = bytes
  loop {
    block = rest.first_items(0xffff)
    rest = rest[block.size..]
    stream.push(if rest.is_empty() { 1 } else { 0 })
    stream.put_le16(u16(block.size))
    stream.put_le16(~u16(block.size))
    stream.extend(block)
    if rest.is_empty() { break }
  }

  stream.put_be32(adler32(bytes))
  stream
}

fn adler32(bytes: [u8]) -> u32 {
  var low = 1, high = 0
  for chunk in bytes.chunks(4096) {
    for byte in chunk {
      low += byte
      high += low
    }

    low %= 65_521
    high %= 65_521
  }

  u32((high << 16) | low)
}
