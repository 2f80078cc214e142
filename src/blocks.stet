// A coarse map of a picture's heights, with one for each small block of its pixels.
import parallel
import ./geometry { Area, Point }
import ./picture { Picture, Side, Tone }

// A block's side, in pixels.
pub const side = 4

// The heights are in reading order, and a block is known by its place among them.
pub data Blocks { columns: Side, rows: Side, heights: List<u8> }
  where heights.size == columns * rows

// Each block is as high as its lowest square of four pixels. So a thin dark line doesn't show, but
// a thin gap between cells does.
pub fn Blocks.of(source: Picture, tone: Tone) -> Blocks {
  rows = source.height.ceil_div(side)
  heights = parallel.filled_by(rows, row => lowest_in_row(source, tone, side * row)).flatten()
  Blocks { columns: source.width.ceil_div(side), rows, heights }
}

// Beyond its edges, the picture repeats its outermost pixels.
simd fn lowest_in_row(source: Picture, tone: Tone, top: Int) -> List<u8> {
  width = source.width
  var pairs = List.filled(width.round_up(side), u16(0))
  var lowest = List.filled(pairs.size / side, u8(255))
  for y in top..top + side - 1 {
    (upper, lower) =
      (source.row(min(y, source.height - 1)), source.row(min(y + 1, source.height - 1)))
    edit sums = pairs[..width]
    for x in 0..width {
      sums[x] = u16(tone.height_of(upper[x])) + u16(tone.height_of(lower[x]))
    }

    pairs[width..].fill(pairs[width - 1])
    lower_to_squares(pairs, edit lowest)
  }

  lowest
}

inline fn lower_to_squares(pairs: [u16], edit lowest: [u8]) {
  require pairs.size == side * lowest.size

  for at in 0..lowest.size {
    (a, b, c, d) = (pairs[4 * at], pairs[4 * at + 1], pairs[4 * at + 2], pairs[4 * at + 3])
    lowest[at] = min(lowest[at], u8.wrap(min(min(a +% b, b +% c), c +% d) / 4))
  }
}

pub fn Blocks.center(self, at: Int) -> Point {
  Point { x: F64(side * (at % @columns) + side / 2), y: F64(side * (at / @columns) + side / 2) }
}

// Visits the blocks that share a side with this one.
pub inline fn Blocks.each_beside(self, at: Int, visit: fn(Int)) {
  column = at % @columns
  if at >= @columns { visit(at - @columns) }
  if at + @columns < @heights.size { visit(at + @columns) }
  if column > 0 { visit(at - 1) }
  if column + 1 < @columns { visit(at + 1) }
}

// Gives each block the highest height in an octagon that reaches this many blocks from it.
pub fn Blocks.highest_within(self, reach: Int) -> Blocks { @spread(reach, 0) }
pub fn Blocks.lowest_within(self, reach: Int) -> Blocks { @spread(reach, 255) }

// A regular octagon takes in the corners at two steps out of five.
simd fn Blocks.spread(self, reach: Int, flip: u8) -> Blocks {
  columns = @columns
  var last = @heights.map(height => height ^ flip), next = copy last
  var beside = List.filled(columns + 2, u8(0))
  for step in 0..reach {
    for row in 0..@rows {
      above = last[max(row - 1, 0) * columns..][..columns]
      here = last[row * columns..][..columns]
      below = last[min(row + 1, @rows - 1) * columns..][..columns]
      edit highest = next[row * columns..][..columns]
      for x in 0..columns { highest[x] = max(max(above[x], below[x]), here[x]) }
      beside[1..=columns].copy_from(if step % 5 is 0 | 3 { highest } else { here })
      (lefts, rights) = (beside[..columns], beside[2..][..columns])
      for x in 0..columns { highest[x] = max(max(lefts[x], rights[x]), highest[x]) }
    }

    swap(edit last, edit next)
  }

  for edit height in last { height ^= flip }
  Blocks { columns, rows: @rows, heights: last }
}

// Which blocks are at least `rise` higher than they are in the other map.
pub simd fn Blocks.are_above(self, other: Blocks, rise: Int) -> List<Bool> {
  (highs, lows, least) = (@heights[..], other.heights[..@heights.size], i16(rise))
  var above = List.filled(highs.size, false)
  for at in 0..highs.size { above[at] = i16(highs[at]) - i16(lows[at]) >= least }
  above
}

// The blocks that are within `reach` rows and columns of this one.
pub fn Blocks.around(self, at: Int, reach: Int) -> List<Int> {
  var near = List<Int>()
  for row in max(at / @columns - reach, 0)..min(at / @columns + reach + 1, @rows) {
    for column in max(at % @columns - reach, 0)..min(at % @columns + reach + 1, @columns) {
      near.push(row * @columns + column)
    }
  }

  near
}

// A block's pixels. At the right and the bottom, they may go beyond the picture.
pub fn Blocks.area(self, at: Int) -> Area {
  (left, top) = (side * (at % @columns), side * (at / @columns))
  Area { left, top, right: left + side, bottom: top + side }
}

// This is 1 where the slope changes by at least `least` from one block to the next, and else 0.
pub simd fn Blocks.bends(self, least: Int) -> Blocks {
  var bends = @highest_within(1)
  lowest = @lowest_within(1)
  edit highs = bends.heights[..]
  (heres, lows, limit) = (@heights[..highs.size], lowest.heights[..highs.size], i16(least))
  for at in 0..highs.size {
    highs[at] = u8(Int((i16(highs[at]) + i16(lows[at]) - 2 * i16(heres[at])).abs() >= limit))
  }

  bends
}

// Which blocks differ by at least `rise` among themselves and their eight neighbors.
pub fn Blocks.are_steep(self, rise: Int) -> List<Bool> {
  @highest_within(1).are_above(@lowest_within(1), rise)
}

// How far each block is above its height in a map that's nowhere higher.
pub simd fn Blocks.minus(self, take lower: Blocks) -> Blocks {
  edit lows = lower.heights[..]
  highs = @heights[..lows.size]
  for at in 0..lows.size { lows[at] = highs[at] - lows[at] }
  lower
}
