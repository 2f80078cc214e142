// The compression inside a PNG: zlib (RFC 1950) around DEFLATE (RFC 1951).
import ./huffman { Code }

pub data Damaged {}

// A match reaches at most this far back.
const history = 32 * 1024

// How much is read or passed on at a time. The buffers stay in the cache.
const piece_size = 96 * 1024

// The longest block header and the longest match fit in these, with a word or a vector to spare.
const input_margin = 1024
const output_margin = 320

const input_size = piece_size + 2 * input_margin
const output_end = history + piece_size
const output_size = output_end + output_margin

// `position` counts the bits of `input` that are used. Once the stream has ended, zeros follow it.
// `output` is filled up to `written`, and passed on up to `passed`. `owed` bytes are yet to be.
type Inflater {
  input: List<u8> = List.filled(input_size, u8(0)),
  position: Int = 0,
  filled: Int = 0,
  has_ended: Bool = false,
  output: List<u8> = List.filled(output_size, u8(0)),
  written: Int = 0,
  passed: Int = 0,
  owed: Int,
  checksum: u32 = 1,
}

// Passes a stream's contents to `add`, a piece at a time. Fails unless the stream is intact and
// holds exactly `size` bytes. `read` puts the stream's next bytes in a buffer, and returns how
// many, which is 0 at the end.
pub fn inflate<E>(
  size: Int,
  read: fn(edit [u8]) -> Int fails E | Damaged,
  add: fn([u8]) fails E | Damaged,
) fails E | Damaged {
  var inflater = Inflater { owed: size }, is_last = false
  inflater.top_up(read)
  header = 256 * inflater.unsigned(8) + inflater.unsigned(8)
  is_deflate = (header & 0x8f00) == 0x0800
  has_dictionary = (header & 0x20) != 0
  if header % 31 != 0 or not is_deflate or has_dictionary { fail Damaged {} }

  while not is_last {
    inflater.top_up(read)
    is_last = inflater.unsigned(1) == 1
    kind = inflater.unsigned(2)
    if kind == 0 {
      var left = inflater.stored_size()
      while left > 0 {
        left -= inflater.copy_stored(left)
        inflater.make_room(read, add)
      }
    } else {
      block = inflater.read_codes(kind) catch huffman.Invalid(_) { fail Damaged {} }
      while not (inflater.read_coded(block) catch huffman.Invalid(_) { fail Damaged {} }) {
        inflater.make_room(read, add)
      }
    }
  }

  inflater.pass_on(add)
  inflater.top_up(read)
  inflater.position = inflater.position.round_up(8)
  checksum = u32(inflater.unsigned(32)).swap_bytes()
  inflater.top_up(read)
  if inflater.owed != 0 or checksum != inflater.checksum { fail Damaged {} }
}

// Reads on if the input is running low. Fails if more has been used than the stream has.
fn Inflater.top_up<E>(edit self, read: fn(edit [u8]) -> Int fails E | Damaged) fails E | Damaged {
  if @position > 8 * @filled { fail Damaged {} }

  used = @position / 8
  if @has_ended or @filled - used > input_margin { return }

  @input.copy_items(used, 0, @filled - used)
  (@position, @filled) = (@position % 8, @filled - used)
  while not @has_ended and @filled < piece_size {
    count = read(edit @input[@filled..piece_size])
    @filled += count
    @has_ended = count == 0
  }

  @input[@filled..@filled + input_margin].fill(0)
}

fn Inflater.pass_on<E>(edit self, add: fn([u8]) fails E | Damaged) fails E | Damaged {
  piece = @output[@passed..@written]
  if piece.size > @owed { fail Damaged {} }
  add(piece)
  @checksum = adler32(piece, @checksum)
  @owed -= piece.size
  @passed = @written
}

fn Inflater.make_room<E>(
  edit self,
  read: fn(edit [u8]) -> Int fails E | Damaged,
  add: fn([u8]) fails E | Damaged,
) fails E | Damaged {
  @top_up(read)
  if @written < output_end { return }

  @pass_on(add)
  @output.copy_items(@written - history, 0, history)
  (@written, @passed) = (history, history)
}

// At least the next 57 bits.
inline fn Inflater.peek(self) -> u64 { @input.load_le64(@position / 8) >> (@position % 8) }

inline fn Inflater.unsigned(edit self, count: Int) -> Int {
  value = Int(@peek() & ((u64(1) << count) - 1))
  @position += count
  value
}

inline fn Inflater.symbol(edit self, code: Code) -> Int {
  (symbol, length) = code.find(@peek())
  @position += length
  symbol
}

inline fn Inflater.in_range(edit self, number: Int, group_size: Int) -> Int {
  (start, extra_bits) = huffman.range(number, group_size)
  start + @unsigned(extra_bits)
}

fn Inflater.stored_size(edit self) -> Int {
  @position = @position.round_up(8)
  size = @unsigned(16)
  if @unsigned(16) != 0xffff - size { fail Damaged {} }
  size
}

// Copies what the buffers allow of the bytes that a stored block has `left`, and returns how many.
fn Inflater.copy_stored(edit self, left: Int) -> Int {
  start = @position / 8
  if start >= @filled { fail Damaged {} }

  count = min(left, min(@filled - start, output_size - @written))
  @output[@written..@written + count].copy_from(@input[start..start + count])
  @position += 8 * count
  @written += count
  count
}

// A block's code for bytes and lengths, its code for distances, and their tables.
type Block { symbols: Code, distances: Code, steps: [u32; huffman.table_size], ranges: [u32; 256] }

fn Block.new(symbol_lengths: [u8], distance_lengths: [u8]) -> Block {
  (symbols, distances) = (Code(symbol_lengths), Code(distance_lengths))
  Block { steps: symbols.steps(), ranges: distances.distance_ranges(), symbols, distances }
}

const fixed_lengths: List<u8> =
  List.filled(144, u8(8)) + List.filled(112, u8(9)) + List.filled(24, u8(7)) + List.filled(8, u8(8))

const length_order = [16, 17, 18, 0, 8, 7, 9, 6, 10, 5, 11, 4, 12, 3, 13, 2, 14, 1, 15]

fn Inflater.read_codes(edit self, kind: Int) -> Block {
  if kind == 1 { return Block(fixed_lengths, [5; 32]) }
  if kind != 2 { fail Damaged {} }

  symbol_count = @unsigned(5) + 257
  total = symbol_count + @unsigned(5) + 1
  var length_lengths = [u8(0); 19]
  for symbol in length_order[..@unsigned(4) + 4] { length_lengths[symbol] = u8(@unsigned(3)) }

  length_code = Code(length_lengths)
  var lengths = List<u8>()
  while lengths.size < total {
    match @symbol(length_code) {
      16 => {
        previous = lengths.last() else fail Damaged {}
        lengths.grow_by(@unsigned(2) + 3, previous)
      }
      17 => lengths.grow_by(@unsigned(3) + 3, 0)
      18 => lengths.grow_by(@unsigned(7) + 11, 0)
      length => lengths.push(u8(length))
    }
  }

  if lengths.size > total { fail Damaged {} }
  Block(lengths[..symbol_count], lengths[symbol_count..])
}

const end_of_block = 256

// Returns true at the block's end, and false if a buffer needs attention first.
simd fn Inflater.read_coded(edit self, block: Block) -> Bool {
  last_start = if @has_ended { @filled } else { @filled - 16 }
  while @position / 8 <= last_start and @written < output_end {
    (@position, @written) =
      take_steps(block, @input[..@filled], @position, edit @output[..output_end], @written)
    symbol = @symbol(block.symbols)
    if symbol == end_of_block { return true }
    if symbol > 285 { fail Damaged {} }
    if symbol < end_of_block {
      @output[@written] = u8(symbol)
      @written += 1
      continue
    }

    length = if symbol == 285 { 258 } else { 3 + @in_range(symbol - 257, 4) }
    distance_symbol = @symbol(block.distances)
    if distance_symbol >= huffman.distance_symbols { fail Damaged {} }
    distance = 1 + @in_range(distance_symbol, 2)
    if distance > @written { fail Damaged {} }
    repeat(edit @output, @written, distance, length)
    @written += length
  }

  false
}

// Copies a match, and may spoil a few bytes after it. A close one doubles until vectors can go on.
inline fn repeat(edit output: [u8], at: Int, distance: Int, length: Int) {
  var done = 0, period = distance
  while done < length {
    output.copy16(at + done - period, at + done)
    done += min(period, 16)
    if period < 16 { period *= 2 }
  }
}

// Decodes steps until something unusual comes, or a buffer runs low, and returns the new position
// and count. In a noisy picture, nothing could predict whether a match is next. So every step has
// one, which may be empty.
inline fn take_steps(
  block: Block,
  input: [u8],
  position: Int,
  edit output: [u8],
  written: Int,
) -> (Int, Int) {
  if position / 8 + 32 > input.size { return (position, written) }

  // `bits` holds `count` bits from before `next`, and is topped up to at least 56 in each step.
  var bits = input.load_le64(position / 8) >> (position % 8), next: Size = position / 8 + 7
  var count = u64(56 - position % 8), at: Size = written
  var step = block.steps[Int(bits % huffman.table_size)]
  while next + 24 <= input.size and at + 20 <= output.size {
    bits |= input.load_le64(next) <<% Int(count % 64)
    next += Int((~count % 64) / 8)
    count |= 56

    length = Int((step >> 8) % 256)
    match_mask = u32.wrap((0 - length) >> 8)
    rest = bits >> Int(step % 64)
    range = block.ranges[Int(rest % 256)] & match_mask
    place = (rest & ((u64(1) << Int(range % 64)) - 1)) >> Int((range >> 8) % 64)
    distance = Int(range >> 16) + Int(u16.wrap(place))
    to = at + Int((step >> 6) % 4)
    if length > 16 or length > distance or distance > to { break }

    output.store_le16(at, u16(step >> 16))
    output.copy16((to - distance) & Int(match_mask), to)
    at = to + length
    count = count -% step -% range
    bits = rest >> Int(range % 64)
    step = block.steps[Int(bits % huffman.table_size)]
  }

  (8 * next - Int(count % 64), at)
}

// Wraps bytes in a stream without compressing them, since a camera's noise hardly compresses. The
// caller may take bytes from the front of `stream`. `left` bytes are yet to be added, and `room` of
// those go in the current block.
pub type Storer { pub stream: List<u8>, left: Size, room: Size = 0, checksum: u32 = 1 }

pub fn Storer.new(size: Size) -> Storer {
  var storer = Storer { stream: [0x78, 0x01], left: size }
  storer.begin_block()
  if size == 0 { storer.stream.put_be32(storer.checksum) }
  storer
}

fn Storer.begin_block(edit self) {
  @room = min(@left, 0xffff)
  @stream.push(if @room == @left { 1 } else { 0 })
  @stream.put_le16(u16(@room))
  @stream.put_le16(~u16(@room))
}

// The stream is finished once it has all of its bytes.
pub fn Storer.add(edit self, bytes: [u8]) {
  require bytes.size <= @left

  @checksum = adler32(bytes, @checksum)
  var rest = bytes
  while not rest.is_empty() {
    piece = rest.first_items(@room)
    @stream.extend(piece)
    (rest, @room, @left) = (rest[piece.size..], @room - piece.size, @left - piece.size)
    if @left == 0 { @stream.put_be32(@checksum) } else if @room == 0 { @begin_block() }
  }
}

const adler_modulus = 65_521
const lanes = 64

// Each lane sums every 64th byte. Over this many rows, the sum of its sums fits in 32 bits.
const adler_rows = 4096

// `before` is the checksum of the bytes that came earlier.
simd fn adler32(bytes: [u8], before: u32 = 1) -> u32 {
  var low = Int(before % 65_536), high = Int(before >> 16)
  for chunk in bytes.chunks(adler_rows * lanes) {
    rows = chunk.size / lanes
    var sums = [u32(0); lanes], earlier = [u32(0); lanes]
    for row in 0..rows {
      run = chunk[row * lanes..][..lanes]
      for k in 0..lanes { earlier[k] = earlier[k] +% sums[k] }
      for k in 0..lanes { sums[k] = sums[k] +% u32(run[k]) }
    }

    high += low * rows * lanes
    for k in 0..lanes {
      low += sums[k]
      high += lanes * Int(earlier[k]) + (lanes - k) * Int(sums[k])
    }

    for byte in chunk[rows * lanes..] {
      low += byte
      high += low
    }

    (low, high) = (low % adler_modulus, high % adler_modulus)
  }

  u32((high << 16) | low)
}
