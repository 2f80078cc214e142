// Reads the teacher's verdicts on clumps, from CSV as a spreadsheet saves it.
import csv
import unicode
import ./squares { Square, read_ordinal }

pub type Cells = Int where 0 <= it <= 100_000

// How many of a clump's cells are in one square. `x` and `y` are in pixels, as on the sheet. `line`
// is where the verdict is in its file, and `picture` has its accents composed.
pub data Verdict {
  line: Size,
  picture: Text,
  clump: Int,
  square: Square,
  x: Int,
  y: Int,
  cells: Cells,
}

const headings: List<Text> = ["picture", "clump", "row", "column", "x", "y", "cells"]

pub data Malformed { line: Size, reason: LogLine }

pub fn read(contents: [u8]) -> List<Verdict> fails Malformed {
  // No picture, clump and square is given twice.
  claim if succeeds {
    every j in 0..result.size {
      every i in 0..j { result[i].subject() != result[j].subject() }
    }
  }

  text = csv.repair(decode(contents), ',', csv.Leniency { allow_lone_cr: true })
  var rows = csv.reader(text, ',')
  if not next_filled(edit rows) or rows.row != headings {
    fail Malformed {
      line: rows.line,
      reason: "the headings have to be picture,clump,row,column,x,y,cells",
    }
  }

  var given = List<Verdict>(), lines = Map<(Text, Int, Square), Size>()
  while next_filled(edit rows) {
    verdict = read_verdict(rows.row, rows.line)
    if lines.get(verdict.subject()) is some(earlier) {
      fail Malformed {
        line: verdict.line,
        reason: "it repeats the picture, clump and square of line {earlier}",
      }
    }

    lines[verdict.subject()] = verdict.line
    given.push(verdict)
  }

  given
}

fn Verdict.subject(self) -> (Text, Int, Square) { (@picture, @clump, @square) }

fn decode(contents: [u8]) -> Str fails Malformed {
  if contents.utf8() is some(text) { return text }

  at = contents.split('\n').list().find_where(line => line.utf8() is none)
    else panic("a line break is never inside a character")
  fail Malformed { line: at + 1, reason: "it isn't UTF-8, so save the file as CSV UTF-8" }
}

// Moves to the next row that isn't blank. A spreadsheet saves a blank one as just commas.
fn next_filled(edit rows: csv.Reader) -> Bool fails Malformed {
  loop {
    has_row = rows.next() catch e {
      fail Malformed { line: e.line, reason: "{e.kind.message()}" }
    }

    if not has_row or rows.row.any(field => not field.is_blank()) { return has_row }
  }
}

fn read_verdict(fields: [Text], line: Size) -> Verdict fails Malformed {
  [picture, clump, row, column, x, y, cells] = fields
    else fail Malformed { line, reason: "it has to have 7 columns, and has {fields.size}" }
  if picture.is_empty() or picture.has('/') {
    fail Malformed { line, reason: "the picture has to be a name without its folder" }
  }

  [some(number), some(down), some(across)] = [
    read_ordinal(clump),
    read_ordinal(row),
    read_ordinal(column),
  ]
    else fail Malformed {
      line,
      reason: "the clump, row and column have to be whole numbers from 1",
    }

  [some(left), some(top)] = [x.parse_digits(10), y.parse_digits(10)]
    else fail Malformed { line, reason: "x and y have to be whole numbers from 0" }
  seen = read_cells(cells)
    else fail Malformed { line, reason: "the cells have to be a whole number from 0 to 100,000" }

  Verdict {
    line,
    picture: unicode.nfc(picture),
    clump: number,
    square: Square { row: down, column: across },
    x: left,
    y: top,
    cells: seen,
  }
}

fn read_cells(text: Str) -> Cells? { Cells.of(try text.parse_digits(10)) }

// Returns the verdicts on one picture. A disk and a keyboard may write its accents differently.
pub fn about(given: [Verdict], name: Str) -> List<Verdict> {
  claim result == given.filter(verdict => verdict.picture == unicode.nfc(name))

  composed = unicode.nfc(name)
  given.filter(verdict => verdict.picture == composed)
}
