// Evens out a picture's background, so that margins, stains and uneven light are gone, and each
// cell stands as high above the whole slide as it did above what it lay on.
import ./blocks { Blocks, side }
import ./geometry { Lane }
import ./ledges
import ./picture { Picture, Tone }
import ./plane { Plane }
import ./terraces { Bare }

// Returns none if the background is even already. Heights that differ by less than `min_height` are
// taken to be alike.
pub fn even_out(source: Picture, tone: Tone, max_diameter: F64, min_height: F64) -> Picture? {
  step = max(min_height.ceil().to_int_clamped(1, 256), noise_in(source))
  (smooth, ground) = (Plane.smooth(source, tone), Blocks.of(source, tone))
  bare = try terraces.find_bare(smooth, ground, max_diameter, step)
  base = bare.levels.heights.min() else panic("a picture has pixels")
  background = filled_in(bare, base)
  if background.heights.all(height => height - base < step) { return none }

  var evened = enlarged(background, source)
  ledges.sharpen(edit evened, source, tone, background, bare.is_bare, step)
  subtract(source.pixels, tone, base, edit evened.pixels)
  evened
}

// The sums for a weighted mean.
type Guess { height: F32 = 0, weight: F32 = 0 }

// The background under each block. It's `base` if there's nothing bare in its row or its column.
fn filled_in(bare: Bare, base: u8) -> Blocks {
  (is_bare, columns, rows) = (bare.is_bare[..], bare.levels.columns, bare.levels.rows)
  var guesses = List.filled(is_bare.size, Guess {})
  for at in 0..is_bare.size {
    if is_bare[at] { continue }

    (row, column) = (at / columns, at % columns)
    if column == 0 or is_bare[at - 1] {
      bridge(bare, Lane { origin: row * columns, stride: 1, size: columns }, column, edit guesses)
    }

    if row == 0 or is_bare[at - columns] {
      bridge(bare, Lane { origin: column, stride: columns, size: rows }, row, edit guesses)
    }
  }

  var background = copy bare.levels
  for at, guess in guesses {
    if is_bare[at] { continue }

    mean = if guess.weight > 0 { F64(guess.height / guess.weight) } else { F64(base) }
    background.heights[at] = u8(mean.round().to_int_clamped(base, background.heights[at]))
  }

  background
}

// Guesses that the background runs straight under the covered blocks from `first` on. That counts
// for most if it's short and level, so an edge is carried on under a cell that lies across it.
fn bridge(bare: Bare, lane: Lane, first: Int, edit guesses: [Guess]) {
  var end = first + 1
  while end < lane.size and not bare.is_bare[lane.place(end)] { end += 1 }
  if first == 0 and end == lane.size { return }

  from = F32(bare.levels.heights[lane.place(if first > 0 { first - 1 } else { end })])
  to = F32(bare.levels.heights[lane.place(if end < lane.size { end } else { first - 1 })])

  // In levels of gray. At the picture's edge, there's only one end to go by.
  doubt: F32 = if first == 0 or end == lane.size { 20 } else { 4 + (to - from).abs() }
  weight = 1 / (doubt * doubt * F32(end - first))
  for k in first..end {
    edit guess = guesses[lane.place(k)]
    guess.height += weight * (from + (to - from) * F32(k - first + 1) / F32(end - first + 1))
    guess.weight += weight
  }
}

// The background's height at each pixel, blended from the four nearest blocks.
fn enlarged(background: Blocks, source: Picture) -> Picture {
  var pixels = List.filled(source.pixels.size, u8(0))
  pixels.parallel_chunks(
    source.width,
    (first, edit row) => enlarge_row(background, first / source.width, edit row),
  )
  Picture { width: source.width, height: source.height, pixels }
}

simd fn enlarge_row(background: Blocks, y: Int, edit row: [u8]) {
  columns = background.columns
  upper = background.heights[max(y - 2, 0) / side * columns..][..columns]
  lower = background.heights[min((y + 2) / side, background.rows - 1) * columns..][..columns]
  eighths = u16(2 * ((y + 2) % side) + 1)
  var blends = List.filled(columns + 2, u16(0)), wide = List.filled(side * columns, u8(0))
  for x in 0..columns {
    blends[x + 1] = (8 - eighths) * u16(upper[x]) + eighths * u16(lower[x])
  }

  (blends[0], blends[columns + 1]) = (blends[1], blends[columns])
  for x in 0..columns {
    (left, here, right) = (blends[x], blends[x + 1], blends[x + 2])
    wide[4 * x] = u8.wrap((3 *% left +% 5 *% here +% 32) / 64)
    wide[4 * x + 1] = u8.wrap((left +% 7 *% here +% 32) / 64)
    wide[4 * x + 2] = u8.wrap((right +% 7 *% here +% 32) / 64)
    wide[4 * x + 3] = u8.wrap((3 *% right +% 5 *% here +% 32) / 64)
  }

  row.copy_from(wide[..row.size])
}

// How far the camera's noise may move a pixel. It's about twice the standard deviation, and leaves
// out pure black and white, which have none.
fn noise_in(source: Picture) -> Int {
  var twists = List<Int>()
  spacing = 1 + source.pixels.size.isqrt() / 64
  for y in 0..source.height - 1 by spacing {
    (upper, lower) = (source.row(y), source.row(y + 1))
    for x in 0..source.width - 1 by spacing {
      if upper[x] is 0 | 255 { continue }
      twists.push((Int(upper[x]) - upper[x + 1] - lower[x] + lower[x + 1]).abs())
    }
  }

  twists.sort()
  if twists.is_empty() { 0 } else { 3 * twists[twists.size / 2] / 2 }
}

// Turns the background's heights into the grays that the picture would have if they were all
// `base`.
simd fn subtract(grays: [u8], tone: Tone, base: u8, edit heights: [u8]) {
  require heights.size == grays.size

  for at in 0..grays.size {
    heights[at] = tone.gray_of(tone.height_of(grays[at]).saturating_sub(heights[at] -% base))
  }
}
