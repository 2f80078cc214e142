// DEFLATE's Huffman codes, and the tables that read most of a block without a branch.
pub type Invalid {}

const longest = 15

// A code of up to this many bits is found by one lookup.
pub const table_bits = 11
pub const table_size = 1 << table_bits

// `entries` is indexed by the next bits. An entry is a symbol times 16, plus the length of its
// code, or 0 if no short code begins with those bits. `sorted` has the symbols in their codes'
// order, and `counts` has how many codes there are of each length.
pub type Code { entries: [u16; table_size], counts: [u16; 16], sorted: [u16; 288] }

// `lengths` has the length of each symbol's code, from 1 to 15, or 0 if it has none.
pub fn Code.new(lengths: [u8]) -> Code fails Invalid {
  var code = Code { entries: [0; table_size], counts: [0; 16], sorted: [0; 288] }
  for length in lengths { code.counts[length] += 1 }
  var places = [0; 17], unused = 1
  for length in 1..=longest {
    places[length + 1] = places[length] + code.counts[length]
    unused = 2 * unused - code.counts[length]
    if unused < 0 { fail Invalid {} }
  }

  for symbol, length in lengths {
    if length == 0 { continue }
    code.sorted[places[length]] = u16(symbol)
    places[length] += 1
  }

  // The table for each length begins as two copies of the last one.
  var next_code = 0, place = 0
  for length in 1..=table_bits {
    half = 1 << (length - 1)
    code.entries.copy_items(0, half, half)
    next_code *= 2
    for _ in 0..Int(code.counts[length]) {
      // A code's highest bit comes first in the stream, so it's the lowest of the index.
      index = u16(next_code).reverse_bits() >> (16 - length)
      code.entries[index] = 16 * code.sorted[place] + u16(length)
      (next_code, place) = (next_code + 1, place + 1)
    }
  }

  code
}

// Returns the symbol that `bits` begin with, and the length of its code.
pub inline fn Code.find(self, bits: u64) -> (Int, Int) fails Invalid {
  entry = Int(@entries[Int(bits % table_size)])
  if entry == 0 { @find_long(bits) } else { (entry / 16, entry % 16) }
}

fn Code.find_long(self, bits: u64) -> (Int, Int) fails Invalid {
  var rank = 0, place = 0
  for length in 1..=longest {
    rank = 2 * rank + Int((bits >> (length - 1)) & 1)
    if rank < @counts[length] { return (Int(@sorted[place + rank]), length) }
    rank -= @counts[length]
    place += @counts[length]
  }

  fail Invalid {}
}

// A step is up to two bytes, or up to one byte and then a short match. From its lowest bit up, it
// holds how many bits it takes (6 bits), how many bytes it has (2), its match's length (8) and the
// bytes (16). Anything else is `no_step`, whose match is longer than any that a step may have.
const no_step: u32 = 0xff00

const first_length = 257
const lengths_without_extra_bits = 8

// The step for each symbol alone, apart from its code's length.
const lone_steps: List<u32> = List.filled_by(4096, symbol => {
  is_short_match = first_length <= symbol < first_length + lengths_without_extra_bits
  if symbol < 256 { return u32((symbol << 16) | (1 << 6)) }
  if is_short_match { u32((symbol - first_length + 3) << 8) } else { no_step }
})

// The step that each run of bits begins with, if this is a code for bytes and lengths.
pub simd fn Code.steps(self) -> [u32; table_size] {
  var lone = [u32(0); table_size], seconds = [u32(0); table_size], steps = [u32(0); table_size]
  for bits in 0..table_size {
    entry = @entries[bits]
    lone[bits] = if entry == 0 { no_step } else { lone_steps[entry / 16] | (entry % 16) }
  }

  for bits in 0..table_size { seconds[bits] = lone[bits >> Int(lone[bits] % 16)] }
  for bits in 0..table_size {
    (first, second) = (lone[bits], seconds[bits])
    both = first +% (second & 0xffff) +% ((second & 0xff_0000) << 8)
    fitting = if both % 64 <= table_bits { both } else { first }
    paired = if (second & no_step) == no_step { first } else { fitting }
    steps[bits] = if (first & no_step) == 0 { paired } else { first }
  }

  steps
}

// Lengths and distances are coded as a range and then a place in it. The ranges come in groups, and
// after the first two groups, each group's ranges are twice as wide as the last one's. Returns
// where a range starts, and how many bits give the place.
pub inline fn range(number: Int, group_size: Int) -> (Int, Int) {
  if number < 2 * group_size { return (number, 0) }
  extra_bits = number / group_size - 1
  ((group_size + number % group_size) << extra_bits, extra_bits)
}

pub const distance_symbols = 30

// The range that each 8 bits begin with, if this is a code for distances. From its lowest byte up,
// an entry holds the bits of the code and the place together, those of the code, and in two bytes
// the least distance. It's 0 if the code is longer, or invalid.
pub fn Code.distance_ranges(self) -> [u32; 256] {
  var ranges = [u32(0); 256]
  for bits in 0..256 {
    (symbol, length) = (Int(@entries[bits] / 16), Int(@entries[bits] % 16))
    if length == 0 or length > 8 or symbol >= distance_symbols { continue }
    (start, extra_bits) = range(symbol, 2)
    ranges[bits] = u32(((1 + start) << 16) | (length << 8) | (length + extra_bits))
  }

  ranges
}
