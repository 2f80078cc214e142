// Looks for thin lines in the picture as it was taken, and measures their cross sections.
import masks
import parallel
import ./geometry { Point }
import ./picture { Heights, Picture, Side, Tone }
import ./rows

// A dark line is in the cells' own tone, and a pale one is in the other, whichever that is.
pub type Shade = pale | dark

// A picture's heights, the way up that makes grooves of the lines of one shade. A groove is at
// least `min_depth` below the slide.
pub type Relief { heights: Heights, pub readonly shade: Shade, pub readonly min_depth: F64 }

pub fn Relief.new(source: Picture, cells: Tone, shade: Shade, min_depth: F64) -> Relief {
  tone = if shade is :pale { cells } else { cells.opposite() }
  Relief { heights: Heights { source, tone }, shade, min_depth }
}

pub inline fn Relief.width(self) -> Side { @heights.source.width }
pub inline fn Relief.height(self) -> Side { @heights.source.height }

// A section reaches this many pixels to each side. A line and its blur are within `bank`.
const side = 14
const bank = 7

// A dark line that's farther than this from the picture's edge is left to lines.stet.
const edge_reach = 14

// Whether lines are looked for here. The middle of one may be just beyond the picture's edge.
pub fn Relief.is_searched(self, point: Point) -> Bool {
  @has(point, -F64(bank)) and (@shade is :pale or not @has(point, F64(edge_reach)))
}

fn Relief.has(self, point: Point, inset: F64 = 0.0) -> Bool {
  inset <= point.x < F64(@width()) - inset and inset <= point.y < F64(@height()) - inset
}

inline fn Relief.level(self, x: Int, y: Int) -> Int {
  @heights.at(x.clamp(0, @width() - 1), y.clamp(0, @height() - 1))
}

fn Relief.sample(self, point: Point) -> F64 {
  (left, top) = ((point.x - 0.5).floor(), (point.y - 0.5).floor())
  (x, y) = (left.to_int_clamped(-1, @width()), top.to_int_clamped(-1, @height()))
  (across, down) = (point.x - 0.5 - left, point.y - 0.5 - top)
  upper = F64(@level(x, y)) * (1.0 - across) + F64(@level(x + 1, y)) * across
  lower = F64(@level(x, y + 1)) * (1.0 - across) + F64(@level(x + 1, y + 1)) * across
  upper * (1.0 - down) + lower * down
}

// Probes one row and one column out of every `spacing`, and returns the points where they dip. Each
// probe adds up three rows or columns, against the noise.
pub fn Relief.dips(self, spacing: Int) -> List<Point> {
  columns = probes(@width(), spacing)
  in_rows = parallel.map(probes(@height(), spacing), y => @dips_in_row(y))
  in_columns = parallel.filled_by(@height().ceil_div(band_height), band => {
    @dips_in_columns(columns, band * band_height)
  })

  (in_rows + in_columns).flatten()
}

// The picture's first and last rows and columns are among those that are probed.
fn probes(size: Int, spacing: Int) -> List<Int> {
  List.filled_by((size - 1).ceil_div(spacing) + 1, at => min(at * spacing, size - 1))
}

// Beyond the picture's edge, a probe is higher than any sum.
const unseen: i16 = 2000

simd fn Relief.dips_in_row(self, y: Int) -> List<Point> {
  var sums = List.filled(@width() + 2 * bank, unseen)
  edit inside = sums[bank..][..@width()]
  inside.fill(0)
  tone = @heights.tone
  for row in y - 1..=y + 1 {
    grays = @heights.source.row(row.clamp(0, @height() - 1))[..inside.size]
    for x in 0..inside.size { inside[x] = inside[x] +% i16(tone.height_of(grays[x])) }
  }

  @dips_among(sums, 1, at => (at, y))
}

// The columns are probed side by side, this many rows at a time.
const band_height = 256

fn Relief.dips_in_columns(self, columns: [Int], top: Int) -> List<Point> {
  bottom = min(top + band_height, @height())
  is_by_edge = top <= edge_reach or bottom >= @height() - edge_reach
  if @shade is :dark and not is_by_edge { return [] }

  var sums = List.filled((bottom - top + 2 * bank) * columns.size, unseen)
  tone = @heights.tone
  for y in max(top - bank, 0)..min(bottom + bank, @height()) {
    grays = @heights.source.row(y)
    edit row = sums[(y - top + bank) * columns.size..][..columns.size]
    for at, x in columns {
      (left, right) = (grays[max(x - 1, 0)], grays[min(x + 1, grays.size - 1)])
      row[at] =
        i16(tone.height_of(left)) + i16(tone.height_of(grays[x])) + i16(tone.height_of(right))
    }
  }

  @dips_among(sums, columns.size, at => (columns[at % columns.size], top + at / columns.size))
}

// A probe's sums are `stride` apart, and it has `bank` more at each end. `pixel_of` gets a dip's
// place among the rest.
simd fn Relief.dips_among(
  self,
  sums: [i16],
  stride: Int,
  pixel_of: fn(Int) -> (Int, Int),
) -> List<Point> {
  least = i16((3.0 * @min_depth).ceil().to_int_clamped(1, 3 * 255 + 1))
  size = sums.size - 2 * bank * stride
  (befores, heres, afters) =
    (sums[..size], sums[bank * stride..][..size], sums[2 * bank * stride..][..size])
  var found = List<Point>()
  for start in 0..size by 32 {
    var low = rows.first(size - start) & rows.first(32)
    if start + 32 <= size {
      (before, here, after) = (befores[start..][..32], heres[start..][..32], afters[start..][..32])
      low = u64(masks.bitmask_x32(k => min(before[k], after[k]) -% here[k] >= least))
    }

    rows.each_place(low, k => {
      at = start + k
      is_dip = min(befores[at], afters[at]) - heres[at] >= least
        and heres[at] < sums[at + (bank - 1) * stride]
        and heres[at] <= sums[at + (bank + 1) * stride]
      if is_dip {
        (x, y) = pixel_of(at)
        point = Point { x: F64(x) + 0.5, y: F64(y) + 0.5 }
        if @is_searched(point) { found.push(point) }
      }
    })
  }

  found
}

// The way in which the picture changes least around a point, if one stands out.
pub fn Relief.grain(self, point: Point) -> Point? {
  if @width() < 13 or @height() < 11 { return none }

  left = (point.x - 6.0).to_int_clamped(0, @width() - 13)
  top = (point.y - 5.0).to_int_clamped(0, @height() - 11)
  var xx = 0, xy = 0, yy = 0
  for y in top + 1..top + 10 by 2 {
    (above, row, below) = (
      @heights.source.row(y - 1)[left..][..13],
      @heights.source.row(y)[left..][..13],
      @heights.source.row(y + 1)[left..][..13],
    )

    for x in 1..12 {
      (across, down) = (Int(row[x + 1]) - Int(row[x - 1]), Int(below[x]) - Int(above[x]))
      (xx, xy, yy) = (xx + across * across, xy + across * down, yy + down * down)
    }
  }

  (cosine, sine) = (F64(xx - yy), 2.0 * F64(xy))
  if cosine.hypot(sine) <= 0.5 * F64(xx + yy) { return none }

  angle = sine.atan2(cosine) / 2.0
  Point { x: -angle.sin(), y: angle.cos() }
}

// The levels across a line, a pixel apart. Those from `first` up to `end` are in the picture.
pub type Section { levels: [F64; 2 * side + 1], first: Int, end: Int }

pub fn Relief.section(self, middle: Point, along: Point) -> Section {
  var section = Section { levels: [0.0; 2 * side + 1], first: 2 * side + 1, end: 0 }
  for k in 0..=2 * side {
    point = middle.moved(along.quarter_turned(), F64(k - side))
    if not @has(point) { continue }

    section.levels[k] = (@sample(point.moved(along, -0.8)) + @sample(point.moved(along, 0.8))) / 2.0
    (section.first, section.end) = (min(section.first, k), k + 1)
  }

  section
}

// The levels that are in view, from `first` up to `end`.
fn Section.between(self, first: Int, end: Int) -> [F64] {
  (from, to) = (max(first, @first), min(end, @end))
  if from < to { @levels[from..to] } else { [] }
}

fn Section.within(self, reach: Int) -> [F64] { @between(side - reach, side + reach + 1) }

// The palest of four short stretches beside the line, since cells may lie on the others.
fn Section.beside(self, shade: Shade) -> [F64]? {
  var best: Int? = none, palest = F64.infinity()
  for first in [0, 4, side + bank, side + bank + 4] {
    stretch = @between(first, first + 4)
    darkness = if shade is :pale { stretch.sum() } else { -stretch.sum() }
    if stretch.size == 4 and darkness < palest { (best, palest) = (first, darkness) }
  }

  @levels[(try best)..][..4]
}

pub fn Section.slide(self, shade: Shade) -> F64? { (try @beside(shade)).sum() / 4.0 }

// Whether all of the middle is above a level.
pub fn Section.is_blank(self, level: F64) -> Bool {
  not @within(2).is_empty() and @within(2).all(each => each > level)
}

// Whether what's as low as a pale groove is wider here than the groove is.
pub fn Section.opens_out(self, groove: Groove) -> Bool {
  low = groove.floor + (groove.slide - groove.floor) / 3.0
  reach = (groove.width / 2.0 + 2.0).to_int_clamped(2, bank)
  (@slide(:pale) is some(slide) and slide < low)
    or (@within(reach).size > reach + 1 and @within(reach).all(level => level < low))
}

// Where the section first rises to `level`, going one way from a lower place.
type Rise = at(F64) | beyond_picture | too_far

fn Section.rise(self, from: Int, sense: Int, level: F64) -> Rise {
  var k = from
  while (k - side).abs() <= bank + 1 {
    if not (@first <= k + sense < @end) { return :beyond_picture }

    (here, next) = (@levels[k], @levels[k + sense])
    if next >= level {
      return :at(F64(k - side) + F64(sense) * (level - here) / (next - here))
    }

    k += sense
  }

  :too_far
}

// Places are in pixels across the line. It has all but faded at `left` and `right`, and its `width`
// is at half of its depth.
pub data Groove {
  middle: F64,
  width: F64,
  left: F64,
  right: F64,
  floor: F64,
  slide: F64,
  is_cut: Bool,  // by the picture's edge
  has_flat_side: Bool,
}

pub fn Groove.moved(self, by: F64) -> Groove {
  Groove { ..self, middle: @middle + by, left: @left + by, right: @right + by }
}

pub fn Groove.is_like(self, other: Groove, leeway: F64) -> Bool {
  (@middle - other.middle).abs() <= leeway and (@width - other.width).abs() <= leeway
}

// A line of under 6 pixels looks wider once it's blurred.
const widest_line = 8.0

// But a wide dark one may be a row of cells.
fn Shade.max_width(self) -> F64 {
  if self is :pale { widest_line } else { 6.5 }
}

// The groove in the section's middle, if there's one that stands out from the noise.
pub fn Section.groove(self, relief: Relief) -> Groove? {
  lowest = max(@first, side - 2) + try @within(2).find_min_by(level => level)
  beside = try @beside(relief.shade)
  (floor, slide) = (@levels[lowest], beside.sum() / 4.0)
  roughness = (try beside.max()) - (try beside.min())
  if slide - floor < max(relief.min_depth, 2.0 * roughness) { return none }

  // Where the picture's edge cuts a line, only its inner wall shows where it runs.
  half = (floor + slide) / 2.0
  walls = (@rise(lowest, -1, half), @rise(lowest, 1, half))
  (left, right, width_seen) = match walls {
    (:at(one), :at(other)) => (one, other, other - one)
    (:at(wall), :beyond_picture) => (wall, wall + 2.0, F64(@end - side) - 0.5 - wall)
    (:beyond_picture, :at(wall)) => (wall - 2.0, wall, wall + 0.5 - F64(@first - side))
    else => return none
  }

  if width_seen > relief.shade.max_width() { return none }

  faded = slide - max(relief.min_depth, roughness) / 2.0
  (left_skirt, right_skirt) = (
    match @rise(lowest, -1, faded) {
      :at(place) => place
      :beyond_picture => right - widest_line
      :too_far => left
    },
    match @rise(lowest, 1, faded) {
      :at(place) => place
      :beyond_picture => left + widest_line
      :too_far => right
    },
  )

  sides = [
    @between(0, side + left_skirt.to_int_clamped(-side, side) - 1),
    @between(side + right_skirt.to_int_clamped(-side, side) + 2, 2 * side + 1),
  ]

  leeway = max(relief.min_depth, 2.0 * roughness)
  Groove {
    middle: (left + right) / 2.0,
    width: right - left,
    left: left_skirt,
    right: right_skirt,
    floor,
    slide,
    is_cut: walls is not (:at(_), :at(_)),
    has_flat_side: sides.any(levels => {
      levels.size >= 4 and levels.all(level => (level - slide).abs() < leeway)
    }),
  }
}
