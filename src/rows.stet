// Rows of numbers and points, which vector code works on side by side. A mask has a bit for each
// place in a row, from the lowest bit up.
import masks
import ./geometry { Point, direction }

// A row's size is a multiple of this.
pub const lanes = 8

pub data Points<n> { xs: [F64; n], ys: [F64; n] }

pub inline fn Points.zeros<n>() -> Points<n> { Points { xs: [0.0; n], ys: [0.0; n] } }

pub inline fn Points.of<n>(point_at: fn(Int) -> Point) -> Points<n> {
  var points = Points<n>.zeros()
  for group in 0..n / lanes {
    var xs = [0.0; lanes], ys = [0.0; lanes]
    for k in 0..lanes {
      point = point_at(group * lanes + k)
      (xs[k], ys[k]) = (point.x, point.y)
    }

    for k in 0..lanes { points.xs[group * lanes + k] = xs[k] }
    for k in 0..lanes { points.ys[group * lanes + k] = ys[k] }
  }

  points
}

// These points, and then the last of them again.
pub inline fn Points.padded<n>(some_points: [Point]) -> Points<n> {
  require 1 <= some_points.size <= n

  var points = Points<n>.zeros()
  for k in 0..n { points.put(k, some_points[min(k, some_points.size - 1)]) }
  points
}

pub inline fn Points.at<n>(self, k: Int) -> Point { Point { x: @xs[k], y: @ys[k] } }

pub inline fn Points.put<n>(edit self, k: Int, point: Point) {
  @xs[k] = point.x
  @ys[k] = point.y
}

// Adds the points that are in a mask to a list.
pub inline fn Points.add_to<n>(self, chosen: u64, edit list: List<Point>) {
  each_place(chosen, k => list.push(@at(k)))
}

// Where each of these ways leads from a point.
pub inline fn Points.from<n>(self, point: Point, distance: F64) -> Points<n> {
  Points<n>.of(k => point.moved(@at(k), distance))
}

// These take one instruction, unlike `max` and `min`, but they may lose a NaN.
pub inline fn higher(one: F64, other: F64) -> F64 {
  if one > other { one } else { other }
}

pub inline fn lower(one: F64, other: F64) -> F64 {
  if one < other { one } else { other }
}

// The mask of the first `count` places.
pub inline fn first(count: Int) -> u64 {
  if count >= 64 { ~u64(0) } else { (u64(1) << count) - 1 }
}

// Sixteen comparisons at a time make the best code.
pub inline fn mask<n>(is_set: fn(Int) -> Bool) -> u64 {
  var bits: u64 = 0
  for group in 0..n / 16 {
    bits |= u64(masks.bitmask_x16(k => is_set(16 * group + k))) << (16 * group)
  }

  if n % 16 != 0 {
    var last: u8 = 0
    for k in 0..lanes {
      last |= if is_set(n - lanes + k) { u8(1) << k } else { 0 }
    }

    bits |= u64(last) << (n - lanes)
  }

  bits
}

pub inline fn has(bits: u64, k: Int) -> Bool { (bits >> k) % 2 == 1 }

pub inline fn each_place(bits: u64, visit: fn(Int)) {
  var rest = bits
  while rest != 0 {
    visit(rest.trailing_zeros())
    rest &= rest - 1
  }
}

// The value that a share of the others are below.
pub simd fn quantile(values: [F64], share: F64) -> F64 {
  require values.size > 0

  if values.size <= 16 { return padded_quantile<16>(values, share) }
  if values.size <= 48 { return padded_quantile<48>(values, share) }
  if values.size <= 64 { return padded_quantile<64>(values, share) }
  sorted_quantile(values, share)
}

inline fn padded_quantile<n>(values: [F64], share: F64) -> F64 {
  var row = [F64.infinity(); n]
  row[..values.size].copy_from(values)
  row_quantile(row, values.size, share)
}

pub inline fn rank_of(share: F64, count: Int) -> Int {
  (share * F64(count)).to_int_clamped(0, count - 1)
}

fn sorted_quantile(values: [F64], share: F64) -> F64 {
  values.sorted_by(value => value)[rank_of(share, values.size)]
}

// The same for a row's first `count` values, if the rest are infinite. This counts the values below
// each one. Rounding them makes that quicker, and only matters if it ties the answer with another.
pub inline fn row_quantile<n>(row: [F64; n], count: Int, share: F64) -> F64 {
  var rounded = [F32(0); n], below = [i32(0); n]
  for k in 0..n { rounded[k] = F32(row[k]) }
  for other in rounded[..count] {
    for k in 0..n {
      below[k] = below[k] +% if other < rounded[k] { 1 } else { 0 }
    }
  }

  rank = i32(rank_of(share, count))
  found = mask<n>(k => below[k] == rank) & first(count)
  if found.is_power_of_two() {
    row[found.trailing_zeros()]
  } else {
    tied_quantile(row, count, share)
  }
}

// Takes one value, counts those on each side of it, and goes on with the side that has the answer.
simd fn tied_quantile<n>(row: [F64; n], count: Int, share: F64) -> F64 {
  rank = rank_of(share, count)
  var candidates = first(count)
  if mask<n>(k => row[k] != row[k]) != 0 { return sorted_quantile(row[..count], share) }

  loop {
    pivot = row[candidates.trailing_zeros()]
    (below, above) = (mask<n>(k => row[k] < pivot), mask<n>(k => row[k] > pivot))
    is_lower = rank < below.count_ones()
    is_higher = rank >= n - above.count_ones()
    candidates &= (below & (0 -% u64(Int(is_lower)))) | (above & (0 -% u64(Int(is_higher))))
    if candidates == 0 { return pivot }
  }
}

// The ways for each count up to this are worked out as the program is built.
const most_listed = 240

// The ways for each count follow those for the one before, with a long row to spare at the end.
const listed: List<Point> = List
  .filled_by(most_listed + 2, count => {
    List.filled_by(count, k => direction(F64(k) / F64(count)))
  })
  .flatten()

const listed_xs: List<F64> = listed.map(way => way.x)
const listed_ys: List<F64> = listed.map(way => way.y)

// Some of `count` ways that are evenly spaced around a turn, beginning with number `start`. Any
// places after the last way have other directions.
pub inline fn ways<n>(count: Int, start: Int) -> Points<n> {
  require 0 <= start < count, n <= most_listed

  if count > most_listed { return unlisted_ways<n>(count, start) }

  at = count * (count - 1) / 2 + start
  (xs, ys) = (listed_xs[at..][..n], listed_ys[at..][..n])
  Points<n>.of(k => Point { x: xs[k], y: ys[k] })
}

pub inline fn way(count: Int, number: Int) -> Point {
  if count > most_listed { return direction(F64(number) / F64(count)) }

  at = count * (count - 1) / 2 + number
  Point { x: listed_xs[at], y: listed_ys[at] }
}

fn unlisted_ways<n>(count: Int, start: Int) -> Points<n> {
  Points<n>.of(k => direction(F64(start + k) / F64(count)))
}
