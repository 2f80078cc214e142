// The counting grid. Its squares cover the whole picture, so those at the edges may be partial.
import ./spot { Length, Spot }
import ./tally

pub type Extent = Length where it > 0

// The grid's columns, or its rows. The first line is at the picture's edge, or before it.
// `extent` is the picture's width or height.
pub type Axis {
  first_line: Int,
  pub readonly spacing: Extent,
  pub readonly count: Extent,
  pub readonly extent: Extent,
} where -spacing < first_line <= 0
  claim @end_of(@count - 1) < @extent <= @end_of(@count)

// `crossing` is the position of any one of the lines.
pub fn Axis.new(extent: Extent, spacing: Extent, crossing: Length) -> Axis {
  // The strips between the lines cover the picture, and none is wholly outside it.
  claim result.line(0) <= 0 < result.line(1)
  claim result.line(result.count - 1) < extent <= result.line(result.count)
  claim result.spacing == spacing and (crossing - result.line(0)) % spacing == 0
  claim result.extent == extent

  offset = crossing % spacing
  first_line = if offset == 0 { 0 } else { offset - spacing }
  Axis { first_line, spacing, count: (extent - first_line).ceil_div(spacing), extent }
}

// Returns the position of the line at which a strip begins.
pub fn Axis.line(self, strip: Int) -> Int { @first_line + strip * @spacing }

// The rule of the counting chamber: a cell that touches a line belongs to the strip after that
// line. The picture's far edge isn't a line, since there's no strip after it.
pub fn Axis.strip_of(self, center: Length, radius: Length) -> Int {
  claim 0 <= result < @count
  claim @line(result) <= center + radius
  claim result == @count - 1 or center + radius < @line(result + 1)

  // A cell is never given to a strip that it doesn't reach into.
  claim if center < @line(@count) { center - radius < @line(result + 1) }

  min((center + radius - @first_line) / @spacing, @count - 1)
}

// Some rows or columns, as people count them, from 1. There are none if `last` is before `first`.
pub data Span { first: Int, last: Int }

pub fn Span.has(self, number: Int) -> Bool { @first <= number <= @last }

pub fn Span.shared_with(self, other: Span) -> Span {
  Span { first: max(@first, other.first), last: min(@last, other.last) }
}

// Where the row or column with this number ends, and the next begins.
spec fn Axis.end_of(self, number: Int) -> Int { @first_line + number * @spacing }

// Whether a row or column lies entirely in the picture. Its sides may be on the edges.
pub spec fn Axis.is_whole(self, number: Int) -> Bool {
  0 <= @end_of(number - 1) and @end_of(number) <= @extent
}

pub fn Axis.whole_strips(self) -> Span {
  claim every number: Int { result.has(number) == @is_whole(number) }
  claim 1 <= result.first and result.last <= @count

  Span { first: if @first_line == 0 { 1 } else { 2 }, last: (@extent - @first_line) / @spacing }
}

// Whether there's such a row or column, and it overlaps or touches what runs from `low` to `high`.
pub spec fn Axis.is_reached(self, number: Int, low: Int, high: Int) -> Bool {
  1 <= number <= @count and low <= @end_of(number) and @end_of(number - 1) <= high
}

pub fn Axis.strips_reached(self, low: Int, high: Int) -> Span {
  claim every number: Int { result.has(number) == @is_reached(number, low, high) }

  Span {
    first: max((low - @first_line).ceil_div(@spacing), 1),
    last: min((high - @first_line).floor_div(@spacing) + 1, @count),
  }
}

pub data Grid { columns: Axis, rows: Axis }

pub fn Grid.square_count(self) -> Size { @rows.count * @columns.count }

// Squares are numbered from 0, in reading order.
pub fn Grid.square_of(self, cell: Spot) -> Int {
  claim 0 <= result < @square_count()
  claim result / @columns.count == @rows.strip_of(cell.y, cell.radius)
  claim result % @columns.count == @columns.strip_of(cell.x, cell.radius)

  @rows.strip_of(cell.y, cell.radius) * @columns.count + @columns.strip_of(cell.x, cell.radius)
}

// The row and the column of a cell's square, as people count them, from 1.
pub fn Grid.place_of(self, cell: Spot) -> (Int, Int) {
  claim (result.0 - 1) * @columns.count + (result.1 - 1) == @square_of(cell)

  (@rows.strip_of(cell.y, cell.radius) + 1, @columns.strip_of(cell.x, cell.radius) + 1)
}

// How many of the cells are in a row, in a column, or in both. These count from 0.
pub spec fn Grid.in_row(self, cells: [Spot], row: Int) -> Int {
  cells.count(cell => @rows.strip_of(cell.y, cell.radius) == row)
}

pub spec fn Grid.in_column(self, cells: [Spot], column: Int) -> Int {
  cells.count(cell => @columns.strip_of(cell.x, cell.radius) == column)
}

pub spec fn Grid.in_square(self, cells: [Spot], row: Int, column: Int) -> Int {
  cells.count(cell => {
    @rows.strip_of(cell.y, cell.radius) == row and @columns.strip_of(cell.x, cell.radius) == column
  })
}

// Returns the number of cells in each square, in reading order.
pub fn Grid.counts(self, cells: [Spot]) -> List<Int> {
  claim result.size == @square_count()
  claim result.sum() == cells.size
  claim every square in 0..result.size {
    result[square] == cells.count(cell => @square_of(cell) == square)
  }

  claim every square in 0..result.size {
    result[square] == @in_square(cells, square / @columns.count, square % @columns.count)
  }

  tally.by_bin(cells, @square_count(), cell => @square_of(cell))
}

pub fn Grid.row_totals(self, cells: [Spot]) -> List<Int> {
  claim result.size == @rows.count and result.sum() == cells.size
  claim every row in 0..result.size { result[row] == @in_row(cells, row) }

  tally.by_bin(cells, @rows.count, cell => @rows.strip_of(cell.y, cell.radius))
}

pub fn Grid.column_totals(self, cells: [Spot]) -> List<Int> {
  claim result.size == @columns.count and result.sum() == cells.size
  claim every column in 0..result.size { result[column] == @in_column(cells, column) }

  tally.by_bin(cells, @columns.count, cell => @columns.strip_of(cell.x, cell.radius))
}
