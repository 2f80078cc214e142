// Writes a slide's answers as text: the sheet that's printed, and a CSV list of the cells.
import unicode
import ./census { Census, Clump }
import ./detect { Criteria }
import ./grid { Grid }
import ./sizes { Unit }
import ./spot { Spot }

pub data Sheet { name: Text, census: read Census, grid: Grid, unit: Unit, criteria: Criteria }

// The histogram's longest bar, in characters.
const max_bar = 40

pub fn Sheet.text(self) -> Text {
  [@summary(), @squares(), @histogram(), @clumps(), @settings()].join("\n")
}

pub fn Sheet.cells_csv(self) -> Text {
  var csv = "x_px,y_px,diameter_{if @unit is :pixels { "px" } else { "um" }},row,column\n"
  for cell in @census.cells {
    (row, column) = @grid.place_of(cell)
    csv.add(
      "{sizes.text(cell.x)},{sizes.text(cell.y)},{sizes.text(@diameter(cell))},{row},{column}\n"
    )
  }

  csv
}

fn Sheet.diameter(self, cell: Spot) -> Size { @unit.convert(2 * cell.radius) }

fn Sheet.summary(self) -> Text {
  """
    Answer sheet for {@name}

    Cells counted: {@census.cells.size}
    Clumps set aside, and not counted: {@census.clumps.size}

    """
}

fn Sheet.squares(self) -> Text {
  counts = @grid.counts(@census.cells)
  columns = @grid.columns.count
  var rows: List<List<Text>> = [labeled("Row", List.filled_by(columns, at => at + 1), "Total")]
  var column_totals = List.filled(columns, 0)
  for row in 0..@grid.rows.count {
    in_row = counts[row * columns..(row + 1) * columns]
    rows.push(labeled("{row + 1}", in_row, "{in_row.sum()}"))
    for column, count in in_row { column_totals[column] += count }
  }

  rows.push(labeled("Total", column_totals, "{column_totals.sum()}"))
  """
    CELLS IN EACH SQUARE
    A square counts the cells that touch its top or left line, and not its bottom or right line.
    {right_aligned(rows)}
    """
}

fn labeled(first: Str, numbers: [Int], last: Str) -> List<Text> {
  var row: List<Text> = [first]
  for number in numbers { row.push("{number}") }
  row.push(last)
  row
}

fn right_aligned(rows: [List<Text>]) -> Text {
  unicode.format_table(rows, List.filled(rows[0].size, unicode.Align.right))
}

fn Sheet.histogram(self) -> Text {
  diameters = @census.cells.map(cell => @diameter(cell))
  histogram = sizes.histogram(diameters, @unit.bar_width())
  title = "DIAMETERS ({@unit.symbol()})"
  tallest = histogram.counts.max() else return "{title}\nThere are no cells.\n"

  var rows: List<List<Text>> = [["From", "Below", "Cells"]]
  for bar, count in histogram.counts {
    from = histogram.start + bar * histogram.bar_width
    length = (count * min(tallest, max_bar)).ceil_div(tallest)
    rows.push([
      sizes.text(from),
      sizes.text(from + histogram.bar_width),
      "{count}",
      "#".repeat(length),
    ])
  }

  mean = (diameters.sum() + diameters.size / 2) / diameters.size
  "{title}\nThe mean is {sizes.text(mean)}.\n{unicode.format_table(rows, [:right, :right, :right])}"
}

fn Sheet.clumps(self) -> Text {
  if @census.clumps.is_empty() { return "CLUMPS\nThere are none.\n" }

  symbol = @unit.symbol()
  var rows: List<List<Text>> = [
    ["Clump", "Row", "Column", "x (px)", "y (px)", "Width ({symbol})", "Height ({symbol})", "Why"],
  ]
  for at, clump in @census.clumps {
    middle = clump.middle()
    box = clump.bounds()
    (row, column) = @grid.place_of(middle)
    rows.push([
      "{at + 1}",
      "{row}",
      "{column}",
      "{middle.x / spot.per_pixel}",
      "{middle.y / spot.per_pixel}",
      sizes.text(@unit.convert(box.right - box.left)),
      sizes.text(@unit.convert(box.bottom - box.top)),
      reason(clump),
    ])
  }

  """
    CLUMPS
    These are in none of the counts above. Judge them by eye, in the marked picture's red boxes.
    {unicode.format_table(rows, List.filled(7, unicode.Align.right))}
    """
}

fn reason(clump: Clump) -> Str {
  if clump.spots.any(member => member.shape is :oversized) { return "too large" }
  if clump.spots.any(member => member.shape is :irregular) { "not round" } else { "spots overlap" }
}

fn Sheet.settings(self) -> Text {
  (columns, rows) = (@grid.columns, @grid.rows)
  corner = "{spot.in_pixels(columns.line(0))}, {spot.in_pixels(rows.line(0))}"
  scale = if @unit is :microns(per_pixel) { " A pixel is {per_pixel} µm." } else { "" }
  """
    SETTINGS
    Cells are {@criteria.tone.name}, {@criteria.min_diameter} to {@criteria.max_diameter} px across, with a contrast of at least {@criteria.min_contrast}, and round to within {(100.0 * @criteria.tolerance).round_to(4)}%.
    Squares are {spot.in_pixels(columns.spacing)} px wide, and the first one's top left corner is at {corner}.{scale}

    """
}
