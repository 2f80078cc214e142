// Turns a PNG's filtered rows into grays, as they come out of the stream.
part of png

// A row has this many spare bytes after it, so that any pixel can be handled as one word.
const spare = 8

// `stored` collects a row as it's in the stream. `grays` has each pass's pixels after the last's.
type Rows {
  header: Header,
  colors: Colors,
  passes: List<Pass>,
  pass: Int = 0,
  y: Int = 0,
  stored: List<u8> = [],
  row: List<u8> = [],
  above: List<u8> = [],
  grays: List<u8> = [],
}

// A false size mustn't reserve memory. So beyond what a camera's file could hold, the lists only
// grow as the rows come.
fn Rows.new(header: Header, colors: Colors, file_size: Int) -> Rows {
  var rows = Rows { header, colors, passes: passes_of(header) }
  rows.grays.reserve_exact(min(header.width * header.height, 8 * file_size))
  rows
}

fn Rows.add(edit self, piece: [u8]) fails Damaged {
  var rest = piece
  while not rest.is_empty() {
    size = 1 + @header.row_bytes(@passes[@pass].width)
    if @stored.is_empty() and rest.size >= size + spare {
      @add_row(rest[..size + spare])
      rest = rest[size..]
      continue
    }

    part = rest.first_items(size - @stored.size)
    @stored.extend(part)
    rest = rest[part.size..]
    if @stored.size == size {
      var whole = @stored.take()
      whole.grow_by(spare, 0)
      @add_row(whole)
      whole.clear()
      @stored = whole
    }
  }
}

fn Rows.add_row(edit self, stored: [u8]) fails Damaged {
  pass = @passes[@pass]
  if @y == 0 {
    @above = List.filled(stored.size - 1, u8(0))
    @row = copy @above
  }

  unfilter(stored[0], stored[1..], @above, @header.row_bytes(1), edit @row)
  start = @grays.size
  @grays.grow_by(pass.width, 0)
  to_grays(@header, @colors, @row, edit @grays[start..])
  swap(edit @row, edit @above)
  @y += 1
  if @y == pass.height { (@pass, @y) = (@pass + 1, 0) }
}

fn Rows.into_picture(take self) -> Picture {
  (width, height) = (@header.width, @header.height)
  if not @header.is_interlaced { return Picture { width, height, pixels: take @grays } }

  var pixels = List.filled(width * height, u8(0)), next = 0
  for pass in @passes {
    for y in 0..pass.height {
      first = (pass.top + y * pass.down) * width + pass.left
      for x in 0..pass.width { pixels[first + x * pass.across] = @grays[next + x] }
      next += pass.width
    }
  }

  Picture { width, height, pixels }
}

// Each byte is stored as its difference from a guess. `step` is the distance to the pixel before.
simd fn unfilter(filter: u8, stored: [u8], above: [u8], step: Int, edit row: [u8]) fails Damaged {
  require stored.size == row.size, above.size == row.size, 1 <= step <= spare

  match filter {
    0 => row.copy_from(stored)
    1 => add_guesses(stored, above, step, edit row, (left, _, _) => left)
    2 => for i in 0..row.size { row[i] = stored[i] +% above[i] }
    3 => add_guesses(stored, above, step, edit row, (left, up, _) => (left +% up) >> 1)
    4 => add_guesses(stored, above, step, edit row, paeth)
    else => fail Damaged {}
  }
}

// A pixel's bytes go side by side. The lanes beyond them are overwritten by the next pixel.
inline fn add_guesses(
  stored: [u8],
  above: [u8],
  step: Int,
  edit row: [u8],
  guess: fn(i16, i16, i16) -> i16,
) {
  require stored.size == row.size, above.size == row.size, 1 <= step <= spare

  var left = [i16(0); spare], corner = [i16(0); spare], at: Size = 0
  while at + spare < row.size {
    var up = [i16(0); spare]
    for k in 0..spare { up[k] = i16(above[at + k]) }
    for k in 0..spare {
      left[k] = (i16(stored[at + k]) +% guess(left[k], up[k], corner[k])) & 255
    }

    for k in 0..spare { row[at + k] = u8.wrap(left[k]) }
    corner = up
    at += step
  }
}

// Whichever of the three is nearest to `left + up - corner`.
inline fn paeth(left: i16, up: i16, corner: i16) -> i16 {
  (low, high) = (min(left, up), max(left, up))
  turning_point = 3 *% corner -% up -% left
  if turning_point <= low { high } else if high <= turning_point { low } else { corner }
}

simd fn to_grays(header: Header, colors: Colors, row: [u8], edit grays: [u8]) fails Damaged {
  is_opaque = header.depth == 8 and colors.transparency.is_empty()
  if is_opaque and header.color_type is :rgb { return picture.mean_of_colors(row, edit grays) }
  if is_opaque and header.color_type is :gray { return grays.copy_from(row[..grays.size]) }
  if header.depth == 8 and header.color_type is :rgba { return blend_colors(row, edit grays) }
  for x in 0..grays.size { grays[x] = gray_at(header, colors, row, x) }
}

inline fn blend_colors(row: [u8], edit grays: [u8]) {
  require row.size >= 4 * grays.size

  for x in 0..grays.size {
    sum = u16(row[4 * x]) + u16(row[4 * x + 1]) + u16(row[4 * x + 2])
    grays[x] = over_white(u8((sum + 1) / 3), row[4 * x + 3])
  }
}

inline fn over_white(gray: u8, opacity: u8) -> u8 {
  255 - u8((u16(255 - gray) * u16(opacity) + 127) / 255)
}

inline fn gray_at(header: Header, colors: Colors, row: [u8], x: Int) -> u8 fails Damaged {
  (color_type, depth) = (header.color_type, header.depth)
  first = x * header.channels()
  if color_type is :indexed {
    index = sample(row, first, depth)
    some([red, green, blue]) = colors.palette.slice(3 * index, 3 * index + 3) else fail Damaged {}

    // The palette's later colors are opaque if the list of opacities stops short.
    gray = picture.to_gray(Int(red) + Int(green) + Int(blue), 3 * 255)
    return over_white(gray, colors.transparency.get(index) else 255)
  }

  // Without an alpha channel, one color may be named as the transparent one.
  var sum = 0, is_transparent = not colors.transparency.is_empty()
  for channel in 0..color_type.colors {
    value = sample(row, first + channel, depth)
    sum += value
    is_transparent = is_transparent and colors.transparency.be16(2 * channel) == u16(value)
  }

  max_value = (1 << depth) - 1
  gray = picture.to_gray(sum, color_type.colors * max_value)
  if not color_type.has_alpha {
    return if is_transparent { 255 } else { gray }
  }

  over_white(gray, picture.to_gray(sample(row, first + color_type.colors, depth), max_value))
}

inline fn sample(row: [u8], index: Int, depth: Int) -> Int {
  match depth {
    8 => row[index]
    16 => row.load_be16(2 * index)
    else => (Int(row[index * depth / 8]) >> (8 - depth - index * depth % 8)) & ((1 << depth) - 1)
  }
}
