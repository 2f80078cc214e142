// The sheet's section on the concentration, from which a student can redo the sum.
part of sheet

fn working(sum: Concentration) -> Text {
  claim result.contains(right_aligned(used_table(sum)))
  claim result.ends_with("\nConcentration: {sum.wording()}\n")

  (side, depth, dilution) =
    (sum.request.sample.side, sum.request.sample.depth, sum.request.sample.dilution)
  cells = (sum.counted + sum.judged).with_noun("cell", "cells")
  used = sum.used.size.with_noun("square", "squares")
  to_judge = if sum.to_judge.is_empty() {
    "none"
  } else {
    sum.to_judge.map(number => "{number}").join(", ")
  }

  """
    CONCENTRATION
    These are the squares that were used. Judged cells are those that the teacher saw in clumps.
    {right_aligned(used_table(sum))}{verdict_list(sum.request.verdicts)}Clumps still to judge: {to_judge}
    A square's side is {side} µm, the depth is {depth} µm, and the dilution is {dilution}. A mL is 10¹² µm³.
    The sum is {cells} × {dilution} × 10¹² ÷ ({used} × {side} × {side} × {depth}).
    Concentration: {sum.wording()}

    """
}

fn used_table(sum: Concentration) -> List<List<Text>> {
  // Between the headings and the totals, each used square has a line.
  claim result.size == sum.used.size + 2
  claim every at, used in sum.used {
    line = result[at + 1]
    line.size == 5
      and shows(line[0], used.square.row)
      and shows(line[1], used.square.column)
      and shows(line[2], used.counted)
      and shows(line[3], used.judged)
      and shows(line[4], used.counted + used.judged)
  }

  spec totals = result[sum.used.size + 1]
  claim totals.size == 5
    and shows(totals[2], sum.counted)
    and shows(totals[3], sum.judged)
    and shows(totals[4], sum.counted + sum.judged)

  var rows: List<List<Text>> = [["Row", "Column", "Counted", "Judged", "Cells"]]
  for used in sum.used {
    rows.push([
      "{used.square.row}",
      "{used.square.column}",
      "{used.counted}",
      "{used.judged}",
      "{used.counted + used.judged}",
    ])
  }

  rows.push(["Total", "", "{sum.counted}", "{sum.judged}", "{sum.counted + sum.judged}"])
  rows
}

fn verdict_list(given: [Verdict]) -> Text {
  if given.is_empty() { return "There are no verdicts.\n" }

  var rows: List<List<Text>> = [["Clump", "Row", "Column", "x (px)", "y (px)", "Cells"]]
  for verdict in given {
    numbers: List<Int> = [
      verdict.clump,
      verdict.square.row,
      verdict.square.column,
      verdict.x,
      verdict.y,
      verdict.cells,
    ]
    rows.push(numbers.map(number => "{number}"))
  }

  "These are the teacher's verdicts. Only those in a used square are added.\n{right_aligned(rows)}"
}
