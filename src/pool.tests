// Each picture is its cells, squares and clumps to judge. One cell a square is 4,000,000 per mL.
fn pooled(pictures: [(Int, Int, Int)]) -> Text? {
  var pool = Pool()
  for (cells, squares, to_judge) in pictures { pool.add(Share { cells, squares, to_judge }) }
  pool.line(Sample(5000, 1.0, 100.0, 1.0))
}

test "the figure comes from the totals, and isn't the mean of the pictures' figures" {
  expect pooled([(3, 2, 0), (2, 1, 0)])
    == "Pooled from 2 pictures: 5 cells in 3 squares; 6,666,667 cells/mL"
  expect pooled([(3, 2, 0), (0, 4, 0)])
    == "Pooled from 2 pictures: 3 cells in 6 squares; 2,000,000 cells/mL"
}

test "no picture gives no line, one is singular, and thousands have commas" {
  expect pooled([]) is none
  expect pooled([(1, 1, 0)]) == "Pooled from 1 picture: 1 cell in 1 square; 4,000,000 cells/mL"
  expect pooled(List.filled(1000, (3, 2, 0)))
    == "Pooled from 1,000 pictures: 3,000 cells in 2,000 squares; 6,000,000 cells/mL"
}

test "a pooled half is rounded up" {
  expect pooled([(1, 1, 0), (0, 511, 0)])
    == "Pooled from 2 pictures: 1 cell in 512 squares; 7,813 cells/mL"
}

test "an unjudged clump in any picture makes the pooled figure a lower bound" {
  start = "Pooled from 2 pictures: 5 cells in 3 squares; at least 6,666,667 cells/mL"
  expect pooled([(3, 2, 1), (2, 1, 0)]) == "{start}, 1 clump to judge"
  expect pooled([(3, 2, 0), (2, 1, 1)]) == "{start}, 1 clump to judge"
  expect pooled([(3, 2, 2), (2, 1, 1)]) == "{start}, 3 clumps to judge"
}
