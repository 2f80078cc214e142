// Chooses the squares that a concentration comes from, and finds those that a clump reaches.
import ./census { Bounds }
import ./grid { Grid, Span }

// Rows and columns count from 1, as on the sheet.
pub data Square { row: Int, column: Int }

pub Square is Shown {
  fn text(self) -> LogLine { "{@row}:{@column}" }
}

// Reads the number of a row, a column or a clump.
pub fn read_ordinal(text: Str) -> Int? {
  number = try text.parse_digits(10)
  if number >= 1 { number } else { none }
}

fn read_square(text: Str) -> Square? {
  (row, column) = text.cut(':')
  Square { row: try read_ordinal(row), column: try read_ordinal(try column) }
}

pub data Block { rows: Span, columns: Span }

pub fn Block.has(self, square: Square) -> Bool {
  @rows.has(square.row) and @columns.has(square.column)
}

fn Block.top_left(self) -> Square { Square { row: @rows.first, column: @columns.first } }
fn Block.bottom_right(self) -> Square { Square { row: @rows.last, column: @columns.last } }
fn Block.is_empty(self) -> Bool { @rows.last < @rows.first or @columns.last < @columns.first }

fn read_block(text: Str) -> Block? {
  (from, to) = text.cut('-')
  (first, last) = (try read_square(from), try read_square(to else from))
  Block {
    rows: Span { first: first.row, last: last.row },
    columns: Span { first: first.column, last: last.column },
  }
}

// Some squares. Their blocks may overlap, and are never listed square by square until they're known
// to fit a picture, since a command line can name billions.
pub type Selection { blocks: List<Block> }
  where blocks.size > 0 and every block in blocks { not block.is_empty() }

pub Selection is Shown {
  fn text(self) -> Text {
    @blocks.map(block => "{block.top_left()}-{block.bottom_right()}").join(",")
  }
}

pub Selection is FromText {
  misfit = "must be squares such as 2:2, or blocks from top left to bottom right such as 2:2-3:5, between commas"

  fn read(text: Str) -> Selection? {
    var blocks = List<Block>()
    for item in text.split(',') { blocks.push(try read_block(item)) }
    if blocks.is_empty() or blocks.any(block => block.is_empty()) { return none }
    Selection { blocks }
  }
}

pub fn Selection.has(self, square: Square) -> Bool { @blocks.any(block => block.has(square)) }

// Whether squares are in reading order, with none twice.
pub spec fn are_in_order(listed: [Square]) -> Bool {
  every j in 0..listed.size {
    every i in 0..j {
      listed[i].row < listed[j].row
        or (listed[i].row == listed[j].row and listed[i].column < listed[j].column)
    }
  }
}

// Returns those of a grid's squares that are selected.
pub fn Selection.list(self, squares: Grid) -> List<Square> {
  claim are_in_order(result)
  claim every square: Square {
    result.has(square)
      == (@has(square)
        and 1 <= square.row <= squares.rows.count
        and 1 <= square.column <= squares.columns.count)
  }

  var listed = List<Square>()
  for row in 1..squares.rows.count + 1 {
    for column in 1..squares.columns.count + 1 {
      invariant every square: Square {
        listed.has(square)
          == (@has(square)
            and 1 <= square.row
            and 1 <= square.column <= squares.columns.count
            and (square.row < row or (square.row == row and square.column < column)))
      }

      if @has(Square { row, column }) { listed.push(Square { row, column }) }
    }
  }

  listed
}

// Why a picture hasn't the squares that were asked for.
pub type Lack = no_whole_square | not_whole(Square)

pub Lack is Shown {
  fn text(self) -> LogLine {
    match self {
      :no_whole_square => "it has no whole square"
      :not_whole(square) => "square {square} isn't whole in it"
    }
  }
}

pub spec fn is_whole(squares: Grid, square: Square) -> Bool {
  squares.rows.is_whole(square.row) and squares.columns.is_whole(square.column)
}

// Whether a square was named, or is whole if none were.
pub spec fn is_used(squares: Grid, named: Selection?, square: Square) -> Bool {
  if named is some(selection) { selection.has(square) } else { is_whole(squares, square) }
}

// Returns the squares that were named, or else every whole one.
pub fn choose(squares: Grid, named: Selection?) -> Selection fails Lack {
  claim if succeeds {
    every square: Square { result.has(square) == is_used(squares, named, square) }
  }

  claim if succeeds {
    every square: Square {
      if result.has(square) { is_whole(squares, square) }
    }
  }

  // A picture is only refused for cause.
  claim if fails Lack.no_whole_square {
    every square: Square { not is_whole(squares, square) }
  }

  claim if fails Lack.not_whole(square) {
    is_used(squares, named, square) and not is_whole(squares, square)
  }

  whole = Block { rows: squares.rows.whole_strips(), columns: squares.columns.whole_strips() }
  if whole.is_empty() { fail Lack.no_whole_square }

  selection = named else return Selection { blocks: [whole] }
  for block in selection.blocks {
    if not whole.has(block.top_left()) { fail Lack.not_whole(block.top_left()) }
    if not whole.has(block.bottom_right()) { fail Lack.not_whole(block.bottom_right()) }
  }

  selection
}

// Whether a box overlaps or touches one of the grid's squares.
pub spec fn reaches(box: Bounds, squares: Grid, square: Square) -> Bool {
  squares.rows.is_reached(square.row, box.top, box.bottom)
    and squares.columns.is_reached(square.column, box.left, box.right)
}

pub fn reach_of(box: Bounds, squares: Grid) -> Block {
  claim every square: Square { result.has(square) == reaches(box, squares, square) }

  Block {
    rows: squares.rows.strips_reached(box.top, box.bottom),
    columns: squares.columns.strips_reached(box.left, box.right),
  }
}

// Returns a square that's in both, if there is one.
pub fn Selection.first_in(self, other: Block) -> Square? {
  claim if result is some(square) { @has(square) and other.has(square) }
  claim if result is none {
    every square: Square { not (@has(square) and other.has(square)) }
  }

  for block in @blocks {
    both = Block {
      rows: block.rows.shared_with(other.rows),
      columns: block.columns.shared_with(other.columns),
    }

    if not both.is_empty() { return both.top_left() }
  }

  none
}
