// Writes a slide's answers as text: the sheet that's printed, and a CSV list of the cells.
part working

import unicode
import ./census { Census, Clump }
import ./concentration { Concentration }
import ./criteria { Criteria }
import ./grid { Grid }
import ./sizes { Unit, two_places }
import ./spot { Spot }
import ./verdicts { Verdict }

pub data Sheet {
  name: Text,
  census: read Census,
  grid: Grid,
  unit: Unit,
  criteria: Criteria,
  concentration: Concentration? = none,
}

// The histogram's longest bar, in characters.
const max_bar = 40

pub fn Sheet.text(self) -> Text {
  // It has the two totals, and the three tables, whose own claims say what's in them.
  claim result.contains("\nCells counted: {@census.cells.size}\n")
  claim result.contains("\nClumps set aside, and not counted: {@census.clumps.size}\n")
  claim result.contains(right_aligned(@square_table()))
  claim @census.cells.is_empty()
    or result.contains(numbers_aligned(bar_table(@diameters(), @unit.bar_width()), 3))
  claim @census.clumps.is_empty() or result.contains(numbers_aligned(@clump_table(), 7))
  claim if @concentration is some(sum) { result.contains(working(sum)) }

  if @concentration is some(sum) {
    [@summary(), @squares(), @histogram(), @clumps(), working(sum), @settings()].join("\n")
  } else {
    [@summary(), @squares(), @histogram(), @clumps(), @settings()].join("\n")
  }
}

pub fn Sheet.cells_csv(self) -> Text {
  // After its header, it has one line for each cell, and no others.
  claim result.bytes == @csv_header().bytes + @census.cells.flat_map(cell => @line_about(cell))

  var csv = @csv_header()
  for cell in @census.cells {
    (row, column) = @grid.place_of(cell)
    csv.add(
      "{sizes.text(cell.x)},{sizes.text(cell.y)},{sizes.text(@diameter(cell))},{row},{column}\n"
    )
  }

  csv
}

fn Sheet.csv_header(self) -> Text {
  "x_px,y_px,diameter_{if @unit is :pixels { "px" } else { "um" }},row,column\n"
}

spec fn Sheet.line_about(self, cell: Spot) -> [u8] {
  row = @grid.rows.strip_of(cell.y, cell.radius) + 1
  column = @grid.columns.strip_of(cell.x, cell.radius) + 1
  two_places(cell.x)
    + [',']
    + two_places(cell.y)
    + [',']
    + two_places(@diameter(cell))
    + [',']
    + signed_decimal(row)
    + [',']
    + signed_decimal(column)
    + ['\n']
}

fn Sheet.diameter(self, cell: Spot) -> Size {
  claim if @unit is :pixels { result == 2 * cell.radius }

  @unit.convert(2 * cell.radius)
}

fn Sheet.summary(self) -> Text {
  claim result.contains("\nCells counted: {@census.cells.size}\n")
  claim result.ends_with("\nClumps set aside, and not counted: {@census.clumps.size}\n")

  """
    Answer sheet for {@name}

    Cells counted: {@census.cells.size}
    Clumps set aside, and not counted: {@census.clumps.size}

    """
}

fn Sheet.squares(self) -> Text {
  claim result.ends_with(right_aligned(@square_table()))

  """
    CELLS IN EACH SQUARE
    A square counts the cells that touch its top or left line, and not its bottom or right line.
    {right_aligned(@square_table())}
    """
}

// The grid's squares, with headings above and to the left, and totals below and to the right.
fn Sheet.square_table(self) -> List<List<Text>> {
  spec cells = @census.cells
  spec height = @grid.rows.count
  spec width = @grid.columns.count
  claim result.size == height + 2 and every line in result { line.size == width + 2 }
  claim every row in 0..height {
    every column in 0..width {
      shows(result[row + 1][column + 1], @grid.in_square(cells, row, column))
    }
  }

  claim every row in 0..height {
    shows(result[row + 1][0], row + 1)
      and shows(result[row + 1][width + 1], @grid.in_row(cells, row))
  }

  claim every column in 0..width {
    shows(result[0][column + 1], column + 1)
      and shows(result[height + 1][column + 1], @grid.in_column(cells, column))
  }

  claim shows(result[height + 1][width + 1], cells.size)

  counts = @grid.counts(@census.cells)
  columns = @grid.columns.count
  var rows: List<List<Text>> = [labeled("Row", List.filled_by(columns, at => at + 1), "Total")]
  for row, total in @grid.row_totals(@census.cells) {
    rows.push(labeled("{row + 1}", counts[row * columns..(row + 1) * columns], "{total}"))
  }

  rows.push(labeled("Total", @grid.column_totals(@census.cells), "{@census.cells.size}"))
  rows
}

spec fn shows(text: Str, number: Int) -> Bool { text.bytes == signed_decimal(number) }

fn labeled(first: Str, numbers: [Int], last: Str) -> List<Text> {
  claim result.size == numbers.size + 2 and result[0] == first and result[numbers.size + 1] == last
  claim every at in 0..numbers.size { shows(result[at + 1], numbers[at]) }

  var row: List<Text> = [first]
  for number in numbers { row.push("{number}") }
  row.push(last)
  row
}

// Lays out a table whose first few columns are numbers.
fn numbers_aligned(rows: [List<Text>], columns: Size) -> Text {
  unicode.format_table(rows, List.filled(columns, unicode.Align.right))
}

fn right_aligned(rows: [List<Text>]) -> Text { numbers_aligned(rows, rows[0].size) }

fn Sheet.diameters(self) -> List<Size> {
  claim result.size == @census.cells.size
  claim every at, cell in @census.cells { result[at] == @diameter(cell) }

  @census.cells.map(cell => @diameter(cell))
}

fn Sheet.histogram(self) -> Text {
  claim @census.cells.is_empty()
    or result.ends_with(numbers_aligned(bar_table(@diameters(), @unit.bar_width()), 3))

  diameters = @diameters()
  title = "DIAMETERS ({@unit.symbol()})"
  if diameters.is_empty() { return "{title}\nThere are no cells.\n" }

  mean = (diameters.sum() + diameters.size / 2) / diameters.size
  bars = bar_table(diameters, @unit.bar_width())
  "{title}\nThe mean is {sizes.text(mean)}.\n{numbers_aligned(bars, 3)}"
}

fn bar_table(diameters: [Size], bar_width: Int) -> List<List<Text>> {
  require bar_width > 0

  // Below the headings, each bar shows its limits, and how many diameters are between them. Every
  // diameter is in one of the bars.
  spec start = sizes.histogram(diameters, bar_width).start
  claim result.size >= 1
  claim every bar in 0..result.size - 1 {
    (line, from) = (result[bar + 1], start + bar * bar_width)
    line.size == 4
      and line[0].bytes == two_places(from)
      and line[1].bytes == two_places(from + bar_width)
      and shows(line[2], diameters.count(size => from <= size < from + bar_width))
  }

  claim every size in diameters { start <= size < start + (result.size - 1) * bar_width }

  histogram = sizes.histogram(diameters, bar_width)
  tallest = histogram.counts.max() else 0
  var rows: List<List<Text>> = [["From", "Below", "Cells"]]
  for bar, count in histogram.counts {
    from = histogram.start + bar * histogram.bar_width
    length = (count * min(tallest, max_bar)).ceil_div(tallest)
    rows.push([
      sizes.text(from),
      sizes.text(from + histogram.bar_width),
      "{count}",
      "#".repeat(length),
    ])
  }

  rows
}

fn Sheet.clumps(self) -> Text {
  claim @census.clumps.is_empty() or result.ends_with(numbers_aligned(@clump_table(), 7))

  if @census.clumps.is_empty() { return "CLUMPS\nThere are none.\n" }

  """
    CLUMPS
    These are in none of the counts above. Judge them by eye, in the marked picture's red boxes.
    {numbers_aligned(@clump_table(), 7)}
    """
}

fn Sheet.clump_table(self) -> List<List<Text>> {
  // Below the headings, each clump has a line that begins with its number and its square.
  claim result.size == @census.clumps.size + 1
  claim every at, clump in @census.clumps {
    (line, place) = (result[at + 1], @grid.place_of(clump.middle()))
    line.size == 8
      and shows(line[0], at + 1)
      and shows(line[1], place.0)
      and shows(line[2], place.1)
  }

  symbol = @unit.symbol()
  var rows: List<List<Text>> = [
    ["Clump", "Row", "Column", "x (px)", "y (px)", "Width ({symbol})", "Height ({symbol})", "Why"],
  ]
  for at, clump in @census.clumps {
    middle = clump.middle()
    box = clump.bounds()
    (row, column) = @grid.place_of(middle)
    rows.push([
      "{at + 1}",
      "{row}",
      "{column}",
      "{middle.x / spot.per_pixel}",
      "{middle.y / spot.per_pixel}",
      sizes.text(@unit.convert(box.right - box.left)),
      sizes.text(@unit.convert(box.bottom - box.top)),
      reason(clump),
    ])
  }

  rows
}

fn reason(clump: Clump) -> Str {
  if clump.spots.any(member => member.shape is :oversized) { return "too large" }
  if clump.spots.any(member => member.shape is :irregular) { "not round" } else { "spots overlap" }
}

fn Sheet.settings(self) -> Text {
  (columns, rows) = (@grid.columns, @grid.rows)
  corner = "{spot.in_pixels(columns.line(0))}, {spot.in_pixels(rows.line(0))}"
  scale = if @unit is :microns(per_pixel) { " A pixel is {per_pixel} µm." } else { "" }
  """
    SETTINGS
    Cells are {@criteria.tone.name}, {@criteria.min_diameter} to {@criteria.max_diameter} px across, with a contrast of at least {@criteria.min_contrast}, and round to within {(100.0 * @criteria.tolerance).round_to(4)}%.
    Squares are {spot.in_pixels(columns.spacing)} px wide, and the first one's top left corner is at {corner}.{scale}

    """
}
