// Reads a PNG's chunks in order, without holding the whole file.
part of png

// The chunks that say what a pixel's value means: PLTE and tRNS.
type Colors { palette: List<u8> = [], transparency: List<u8> = [] }

const buffer_size = 64 * 1024

// `buffer[used..filled]` is read but not yet used, and `offset` is the place in the file after it.
// The current chunk has `left` bytes to go, and `checksum` covers the rest of it.
type Chunks {
  buffer: List<u8> = List.filled(buffer_size, u8(0)),
  used: Int = 0,
  filled: Int = 0,
  offset: Int = signature.size,
  name: [u8; 4] = [0; 4],
  left: Int = 0,
  checksum: u32 = 0,
  colors: Colors = Colors {},
  has_ended: Bool = false,
}

// Makes sure that the buffer has another byte.
fn Chunks.top_up<E>(edit self, read_at: fn(Int, edit [u8]) -> Int fails E) {
  if @used < @filled { return }

  (@used, @filled) = (0, read_at(@offset, edit @buffer))
  @offset += @filled
  if @filled == 0 { fail Problem.cut_short }
}

fn Chunks.next_word<E>(edit self, read_at: fn(Int, edit [u8]) -> Int fails E) -> u32 {
  var word: u32 = 0
  for _ in 0..4 {
    @top_up(read_at)
    word = (word << 8) | @buffer[@used]
    @used += 1
  }

  word
}

fn Chunks.begin<E>(edit self, read_at: fn(Int, edit [u8]) -> Int fails E) {
  @left = @next_word(read_at)
  @name = @next_word(read_at).be_bytes()
  @checksum = crc.crc32(0, @name)
}

// Passes on some of the current chunk's body: at least one byte, and at most `limit`.
fn Chunks.pass_body<E>(
  edit self,
  limit: Int,
  read_at: fn(Int, edit [u8]) -> Int fails E,
  add: fn([u8]),
) {
  @top_up(read_at)
  piece = @buffer[@used..@filled].first_items(min(limit, @left))
  add(piece)
  @checksum = crc.crc32(@checksum, piece)
  @used += piece.size
  @left -= piece.size
}

// Reads the rest of the current chunk, and checks it. Returns at most `limit` bytes of that rest.
fn Chunks.finish<E>(edit self, limit: Int, read_at: fn(Int, edit [u8]) -> Int fails E) -> List<u8> {
  var body = List<u8>()
  while @left > 0 {
    @pass_body(@left, read_at, piece => body.extend(piece.first_items(limit - body.size)))
  }

  if @next_word(read_at) != @checksum { fail Problem.bad_checksum }
  body
}

// Reads the first chunk, and goes on to the first of the pixels.
fn Chunks.header<E>(edit self, read_at: fn(Int, edit [u8]) -> Int fails E) -> Header {
  @begin(read_at)
  body = @finish(header_size + 1, read_at)
  if @name[..] != "IHDR".bytes { fail Problem.bad_header }

  header = read_header(body)
  @find_pixels(read_at)
  header
}

// Goes on to the next IDAT chunk, or else to the end.
fn Chunks.find_pixels<E>(edit self, read_at: fn(Int, edit [u8]) -> Int fails E) {
  while not @has_ended {
    @begin(read_at)
    name = @name
    match name.utf8() else "?" {
      "IDAT" => return
      "PLTE" => @colors.palette = @finish(3 * 256, read_at)
      "tRNS" => @colors.transparency = @finish(256, read_at)
      else => {
        _ = @finish(0, read_at)
        @has_ended = name[..] == "IEND".bytes

        // A chunk whose name begins in lower case is safe to ignore.
        if not @has_ended and name[0] is not 'a'..='z' { fail Problem.bad_header }
      }
    }
  }
}

fn Chunks.skip_pixels<E>(edit self, read_at: fn(Int, edit [u8]) -> Int fails E) {
  _ = @finish(0, read_at)
  @find_pixels(read_at)
}

// Puts the next bytes of the compressed pixels in `into`. Returns how many, which is 0 at the end.
fn Chunks.read_pixels<E>(
  edit self,
  edit into: [u8],
  read_at: fn(Int, edit [u8]) -> Int fails E,
) -> Int {
  while @left == 0 and not @has_ended { @skip_pixels(read_at) }
  if @has_ended { return 0 }

  var count = 0
  @pass_body(into.size, read_at, piece => {
    into[..piece.size].copy_from(piece)
    count = piece.size
  })

  count
}
