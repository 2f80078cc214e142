import random
import ./grid { Axis }
import ./squares { Selection }
import ./volume { Sample }

fn circle(x: Int, y: Int, radius: Int) -> Spot { Spot { x: 100 * x, y: 100 * y, radius } }

fn sheet_of(counted: Census, unit: Unit) -> Sheet {
  squares = Grid { columns: Axis(30_000, 10_000, 0), rows: Axis(20_000, 10_000, 0) }
  Sheet { name: "a.png", census: counted, grid: squares, unit, criteria: Criteria {} }
}

fn sample() -> Census {
  census.of([
    circle(20, 20, 500),
    circle(100, 50, 520),
    circle(200, 100, 610),
    circle(50, 150, 600),
    circle(58, 150, 600),
    Spot { ..circle(250, 160, 3500), shape: :oversized },
  ])
}

test "a sheet has its totals, squares, histogram, clumps and settings" {
  counted = sample()
  expect sheet_of(counted, :pixels).text() == """
    Answer sheet for a.png

    Cells counted: 3
    Clumps set aside, and not counted: 2

    CELLS IN EACH SQUARE
    A square counts the cells that touch its top or left line, and not its bottom or right line.
      Row  1  2  3  Total
        1  1  1  0      2
        2  0  0  1      1
    Total  1  1  1      3

    DIAMETERS (px)
    The mean is 10.87.
     From  Below  Cells
    10.00  11.00      2  ##
    11.00  12.00      0
    12.00  13.00      1  #

    CLUMPS
    These are in none of the counts above. Judge them by eye, in the marked picture's red boxes.
    Clump  Row  Column  x (px)  y (px)  Width (px)  Height (px)  Why
        1    2       3     250     160       70.00        70.00  too large
        2    2       1      54     150       20.00        12.00  spots overlap

    SETTINGS
    Cells are dark, 8 to 60 px across, with a contrast of at least 20, and round to within 4%.
    Squares are 100 px wide, and the first one's top left corner is at 0, 0.

    """
}

test "the list of cells gives their sizes in microns, if there's a scale" {
  counted = sample()
  expect sheet_of(counted, :microns(0.5)).cells_csv() == """
    x_px,y_px,diameter_um,row,column
    20.00,20.00,5.00,1,1
    100.00,50.00,5.20,1,2
    200.00,100.00,6.10,2,3

    """
}

test "an empty slide has a sheet too" {
  counted = census.of([])
  text = sheet_of(counted, :pixels).text()
  expect text.contains("Total  0  0  0      0\n")
  expect text.contains("There are no cells.") and text.contains("There are none.")
}

// Returns what the sample's sheet gains, which is all between CLUMPS and SETTINGS.
fn added_by(list: Str, lines: Str) -> Text {
  counted = sample()
  plain = sheet_of(counted, :microns(0.25))
  sum = concentration.of(counted, plain.grid, concentration.Request {
    sample: Sample(10_000, 0.25, 20.0, 2.5),
    named: Selection.read(list),
    verdicts: verdicts.read("picture,clump,row,column,x,y,cells\n{lines}"),
  })

  (without, text) = (plain.text(), Sheet { ..plain, concentration: sum }.text())
  at = without.find_bytes("SETTINGS") else panic("the sheet has every section")
  expect text.starts_with(without[..at]) and text.ends_with(without[at..])
  text[at..text.size - (without.size - at)]
}

test "the concentration's section has all that it takes to redo the sum" {
  expect added_by("1:1-2:2", "a.png,2,2,1,54,150,2\na.png,1,2,3,250,160,7") == """
    CONCENTRATION
    These are the squares that were used. Judged cells are those that the teacher saw in clumps.
      Row  Column  Counted  Judged  Cells
        1       1        1       0      1
        1       2        1       0      1
        2       1        0       2      2
        2       2        0       0      0
    Total                2       2      4
    These are the teacher's verdicts. Only those in a used square are added.
    Clump  Row  Column  x (px)  y (px)  Cells
        2    2       1      54     150      2
        1    2       3     250     160      7
    Clumps still to judge: none
    A square's side is 25 µm, the depth is 20 µm, and the dilution is 2.5. A mL is 10¹² µm³.
    The sum is 4 cells × 2.5 × 10¹² ÷ (4 squares × 25 × 25 × 20).
    Concentration: 200,000,000 cells/mL


    """
}

test "the concentration's section names the clumps that are still to judge" {
  expect added_by("2:1-2:3", "").ends_with("""
    Total                1       0      1
    There are no verdicts.
    Clumps still to judge: 1, 2
    A square's side is 25 µm, the depth is 20 µm, and the dilution is 2.5. A mL is 10¹² µm³.
    The sum is 1 cell × 2.5 × 10¹² ÷ (3 squares × 25 × 25 × 20).
    Concentration: at least 66,666,667 cells/mL, 2 clumps to judge


    """)
}

// The words of a section's table, without its headings.
fn table_in(sheet: Str, title: Str) -> List<List<Text>> {
  section = sheet.split_text("\n\n").first_where(each => each.starts_with(title))
    else panic("the sheet has every section")
  lines = section.lines()
  lines[min(3, lines.size)..].map(line => line.words().map(word => copy word))
}

fn hundredths(text: Str) -> Int { text.replace(".", "").to_int() else panic("it's a decimal") }

// Counts from 1, and adds one for each line in the picture that a cell's far edge reaches.
fn strip_by_hand(far_edge: Int, extent: Int, spacing: Int, crossing: Int) -> Int {
  var strip = 1
  for line in crossing % spacing..extent by spacing {
    if 0 < line <= far_edge { strip += 1 }
  }

  strip
}

test "the sheet and the list read back as the census, on any grid" (seed: u32) {
  var rng = random.new(seed)
  (spacing, x, y) = (1500 + 500 * rng.below(60), 100 * rng.below(400), 100 * rng.below(400))
  counted = census.of(List.filled_by(rng.below(150), _ => Spot {
    ..circle(rng.below(300), rng.below(200), 50 * (4 + rng.below(12))),
    shape: if rng.chance(0.1) { :irregular } else { :round },
  }))

  scale = each(1, 3)
  sheet = Sheet {
    ..sheet_of(counted, if scale == 1 { :pixels } else { :microns(3.0) }),
    grid: Grid { columns: Axis(30_000, spacing, x), rows: Axis(20_000, spacing, y) },
  }

  (text, listed) = (sheet.text(), sheet.cells_csv())
  places = counted.cells.map(
    cell => (
      strip_by_hand(cell.y + cell.radius, 20_000, spacing, y),
      strip_by_hand(cell.x + cell.radius, 30_000, spacing, x),
    )
  )

  expect listed.lines()[1..].map(line => line.split(',').map(hundredths))
    == List.filled_by(places.size, at => {
      cell = counted.cells[at]
      fields: List<Int> = [cell.x, cell.y, 2 * cell.radius * scale, places[at].0, places[at].1]
      fields
    })

  // The last row and the last column have the totals.
  squares = table_in(text, "CELLS IN EACH SQUARE")
  expect squares.size == strip_by_hand(20_000, 20_000, spacing, y) + 1
  for row, words in squares {
    expect words.size == strip_by_hand(30_000, 30_000, spacing, x) + 2
    for column in 1..words.size {
      count = places.count(place => {
        (row == squares.size - 1 or place.0 == row + 1)
          and (column == words.size - 1 or place.1 == column)
      })

      expect words[column] == "{count}"
    }
  }

  diameters = counted.cells.map(cell => 2 * cell.radius * scale)
  bars = table_in(text, "DIAMETERS").map(words => words[..3].map(word => hundredths(word)))
  expect bars.sum(bar => bar[2]) == diameters.size
  for bar in bars {
    expect bar[2] == diameters.count(size => bar[0] <= size < bar[1])
  }

  clumps = table_in(text, "CLUMPS")
  expect clumps.size == counted.clumps.size
  for at, clump in counted.clumps {
    expect clumps[at][0] == "{at + 1}"
    expect hundredths(clumps[at][5]) == scale * span(clump, member => member.x)
    expect hundredths(clumps[at][6]) == scale * span(clump, member => member.y)
  }
}

// The farthest that one of a clump's edges is from another, along one axis.
fn span(clump: Clump, center: fn(Spot) -> Int) -> Int {
  var farthest = 0
  for one in clump.spots {
    for other in clump.spots {
      farthest = max(farthest, center(one) - center(other) + one.radius + other.radius)
    }
  }

  farthest
}
