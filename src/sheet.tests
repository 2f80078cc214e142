import ./grid { Axis }

fn circle(x: Int, y: Int, radius: Int) -> Spot { Spot { x: 100 * x, y: 100 * y, radius } }

fn sheet_of(counted: Census, unit: Unit) -> Sheet {
  squares = Grid { columns: Axis(30_000, 10_000, 0), rows: Axis(20_000, 10_000, 0) }
  Sheet { name: "a.png", census: counted, grid: squares, unit, criteria: Criteria {} }
}

fn sample() -> Census {
  census.of([
    circle(20, 20, 500),
    circle(100, 50, 520),
    circle(200, 100, 610),
    circle(50, 150, 600),
    circle(58, 150, 600),
    Spot { ..circle(250, 160, 3500), shape: :oversized },
  ])
}

test "a whole sheet" {
  counted = sample()
  expect sheet_of(counted, :pixels).text() == """
    Answer sheet for a.png

    Cells counted: 3
    Clumps set aside, and not counted: 2

    CELLS IN EACH SQUARE
    A square counts the cells that touch its top or left line, and not its bottom or right line.
      Row  1  2  3  Total
        1  1  1  0      2
        2  0  0  1      1
    Total  1  1  1      3

    DIAMETERS (px)
    The mean is 10.87.
     From  Below  Cells
    10.00  11.00      2  ##
    11.00  12.00      0
    12.00  13.00      1  #

    CLUMPS
    These are in none of the counts above. Judge them by eye, in the marked picture's red boxes.
    Clump  Row  Column  x (px)  y (px)  Width (px)  Height (px)  Why
        1    2       3     250     160       70.00        70.00  too large
        2    2       1      54     150       20.00        12.00  spots overlap

    SETTINGS
    Cells are dark, 8 to 60 px across, with a contrast of at least 20, and round to within 4%.
    Squares are 100 px wide, and the first one's top left corner is at 0, 0.

    """
}

test "the list of cells, in microns" {
  counted = sample()
  expect sheet_of(counted, :microns(0.5)).cells_csv() == """
    x_px,y_px,diameter_um,row,column
    20.00,20.00,5.00,1,1
    100.00,50.00,5.20,1,2
    200.00,100.00,6.10,2,3

    """
}

test "an empty slide has a sheet too" {
  counted = census.of([])
  text = sheet_of(counted, :pixels).text()
  expect text.contains("Total  0  0  0      0\n")
  expect text.contains("There are no cells.") and text.contains("There are none.")
}
