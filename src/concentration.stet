// Adds up the counted and the judged cells in the used squares, and gives the concentration.
import big { Integer }
import ./census { Census, Clump }
import ./grid { Grid }
import ./spot { Spot, per_pixel }
import ./squares {
  Lack, Selection, Square, are_in_order, choose, is_used, is_whole, reach_of, reaches,
}
import ./verdicts { Verdict }
import ./volume { Sample }

// What's asked for one picture. With no squares `named`, every whole one is used.
pub data Request { sample: Sample, named: Selection?, verdicts: List<Verdict> }

pub data SquareCount { square: Square, counted: Int, judged: Int }

// `to_judge` has the numbers of the clumps that reach a used square, and have no verdict.
pub data Concentration {
  request: Request,
  used: List<SquareCount>,
  counted: Int,
  judged: Int,
  to_judge: List<Int>,
  per_ml: Integer,
}

// Why a picture gets no concentration.
pub type Refusal = lacks(Lack) | misfit(Verdict, Misfit)
pub type Misfit = no_such_clump | elsewhere(x: Int, y: Int) | out_of_reach

pub Refusal is Shown {
  fn text(self) -> LogLine {
    match self {
      :lacks(lack) => "{lack}"
      :misfit(verdict, misfit) =>
        "the verdict on line {verdict.line} doesn't fit: {misfit.explain(verdict)}"
    }
  }
}

fn Misfit.explain(self, verdict: Verdict) -> LogLine {
  match self {
    :no_such_clump => "there's no clump {verdict.clump}"
    :elsewhere(x, y) => "clump {verdict.clump} is at {x}, {y}, and not {verdict.x}, {verdict.y}"
    :out_of_reach => "clump {verdict.clump} doesn't reach square {verdict.square}"
  }
}

pub fn of(found: Census, layout: Grid, take request: Request) -> Concentration fails Refusal {
  spec named = (old request).named
  spec given = (old request).verdicts
  claim if succeeds { result.request == old request }

  // Exactly the used squares are listed, once each, with the cells that are in them.
  claim if succeeds {
    every square: Square {
      result.used.any(line => line.square == square) == is_used(layout, named, square)
    }
  }

  claim if succeeds { are_in_order(result.used.map(line => line.square)) }
  claim if succeeds {
    every line in result.used {
      is_whole(layout, line.square)
        and line.counted == found.cells.count(cell => square_of(layout, cell) == line.square)
        and line.judged == judged_in(given, line.square)
    }
  }

  // Each counted or judged cell in them is added once, and no other is.
  claim if succeeds {
    result.counted == found.cells.count(cell => is_used(layout, named, square_of(layout, cell)))
  }

  claim if succeeds {
    result.judged == given.sum(verdict => if is_used(layout, named, verdict.square) {
      verdict.cells
    } else {
      0
    })
  }

  claim if succeeds {
    result.counted == result.used.sum(line => line.counted)
      and result.judged == result.used.sum(line => line.judged)
  }

  claim if succeeds {
    result.request.sample.gives(
      result.counted + result.judged,
      result.used.size,
      result.per_ml.value(),
    )
  }

  // A clump is left to judge exactly if it has no verdict, and reaches a used square.
  claim if succeeds {
    every number: Int {
      result.to_judge.has(number) == awaits_verdict(found.clumps, layout, named, given, number)
    }
  }

  // Every verdict fits the clump that it names. A picture is only refused for cause.
  claim if succeeds {
    every verdict in given { fits(verdict, found.clumps, layout) }
  }

  claim if fails Refusal.misfit(verdict, _) {
    given.has(verdict) and not fits(verdict, found.clumps, layout)
  }

  claim if fails Refusal.lacks(Lack.no_whole_square) {
    every square: Square { not is_whole(layout, square) }
  }

  claim if fails Refusal.lacks(Lack.not_whole(square)) {
    is_used(layout, named, square) and not is_whole(layout, square)
  }

  selection = choose(layout, request.named) catch lack { fail Refusal.lacks(lack) }
  for verdict in request.verdicts {
    if misfit_of(verdict, found.clumps, layout) is some(misfit) {
      fail Refusal.misfit(verdict, misfit)
    }
  }

  used = count_squares(found.cells, request.verdicts, layout, selection.list(layout))
  (counted, judged) = (used.sum(line => line.counted), used.sum(line => line.judged))
  to_judge = find_unjudged(found.clumps, request.verdicts, layout, selection)
  per_ml = request.sample.cells_per_ml(counted + judged, used.size)
  Concentration { request, used, counted, judged, to_judge, per_ml }
}

// The figure, as it's printed and as it's on the sheet.
pub fn Concentration.wording(self) -> Text {
  claim result.starts_with("at least ") == (@to_judge.size > 0)

  wording_of(@per_ml, @to_judge.size)
}

// One picture's figure and a pooled one are worded alike.
pub fn wording_of(per_ml: Integer, clumps_to_judge: Size) -> Text {
  claim result.starts_with("at least ") == (clumps_to_judge > 0)

  figure = "{per_ml.decimal().with_commas()} cells/mL"
  if clumps_to_judge == 0 { return figure }
  "at least {figure}, {clumps_to_judge.with_noun("clump", "clumps")} to judge"
}

// Whether the sheet has a clump with this verdict's number, x and y, which reaches its square.
spec fn fits(verdict: Verdict, clumps: [Clump], layout: Grid) -> Bool {
  clumps.get(verdict.clump - 1) is some(clump)
    and clump.middle().x / per_pixel == verdict.x
    and clump.middle().y / per_pixel == verdict.y
    and reaches(clump.bounds(), layout, verdict.square)
}

fn misfit_of(verdict: Verdict, clumps: [Clump], layout: Grid) -> Misfit? {
  claim (result is none) == fits(verdict, clumps, layout)

  clump = clumps.get(verdict.clump - 1) else return :no_such_clump
  middle = clump.middle()
  (x, y) = (middle.x / per_pixel, middle.y / per_pixel)
  if (x, y) != (verdict.x, verdict.y) { return :elsewhere(x, y) }
  if reach_of(clump.bounds(), layout).has(verdict.square) { none } else { :out_of_reach }
}

spec fn square_of(layout: Grid, cell: Spot) -> Square {
  Square {
    row: layout.rows.strip_of(cell.y, cell.radius) + 1,
    column: layout.columns.strip_of(cell.x, cell.radius) + 1,
  }
}

spec fn judged_in(given: [Verdict], square: Square) -> Int {
  given.sum(verdict => if verdict.square == square { verdict.cells } else { 0 })
}

// Returns a line for each square in the list.
fn count_squares(
  cells: [Spot],
  given: [Verdict],
  layout: Grid,
  listed: [Square],
) -> List<SquareCount> {
  proved require are_in_order(listed)
  claim result.map(line => line.square) == listed
  claim every line in result {
    line.counted == cells.count(cell => square_of(layout, cell) == line.square)
      and line.judged == judged_in(given, line.square)
  }

  claim result.sum(line => line.counted) == cells.count(cell => listed.has(square_of(layout, cell)))
  claim result.sum(line => line.judged)
    == given.sum(verdict => if listed.has(verdict.square) { verdict.cells } else { 0 })

  (counted, judged) = (counted_by_square(cells, layout), judged_by_square(given))
  var lines = List<SquareCount>()
  for at, square in listed {
    invariant lines.map(line => line.square) == listed[..at]
    invariant lines.sum(line => line.counted)
      == cells.count(cell => listed[..at].has(square_of(layout, cell)))
    invariant lines.sum(line => line.judged)
      == given.sum(verdict => if listed[..at].has(verdict.square) { verdict.cells } else { 0 })

    lines.push(SquareCount {
      square,
      counted: counted.get(square) else 0,
      judged: judged.get(square) else 0,
    })
  }

  lines
}

fn counted_by_square(cells: [Spot], layout: Grid) -> Map<Square, Int> {
  claim every square: Square {
    (result.get(square) else 0) == cells.count(cell => square_of(layout, cell) == square)
  }

  var counts = Map<Square, Int>()
  for cell in cells {
    (row, column) = layout.place_of(cell)
    counts.increment(Square { row, column })
  }

  counts
}

fn judged_by_square(given: [Verdict]) -> Map<Square, Int> {
  claim every square: Square { (result.get(square) else 0) == judged_in(given, square) }

  var counts = Map<Square, Int>()
  for verdict in given { counts.get_or_insert(verdict.square, 0) += verdict.cells }
  counts
}

spec fn awaits_verdict(
  clumps: [Clump],
  layout: Grid,
  named: Selection?,
  given: [Verdict],
  number: Int,
) -> Bool {
  1 <= number <= clumps.size
    and not given.any(verdict => verdict.clump == number)
    and any square: Square {
      is_used(layout, named, square) and reaches(clumps[number - 1].bounds(), layout, square)
    }
}

fn find_unjudged(
  clumps: [Clump],
  given: [Verdict],
  layout: Grid,
  selection: Selection,
) -> List<Int> {
  claim every number: Int {
    result.has(number) == awaits_verdict(clumps, layout, selection, given, number)
  }

  judged = Set.of(given.map(verdict => verdict.clump))
  var numbers = List<Int>()
  for at, clump in clumps {
    if not judged.has(at + 1) and selection.first_in(reach_of(clump.bounds(), layout)) is not none {
      numbers.push(at + 1)
    }
  }

  numbers
}
