// Pools several pictures of one sample into one figure, from all their cells and all their squares.
import ./concentration { Concentration, wording_of }
import ./volume { Sample }

// What one picture adds: its used squares, the counted and judged cells in them, and the number of
// unjudged clumps that reach them.
pub data Share { cells: Int, squares: Size, to_judge: Size } where squares > 0

pub fn share_of(sum: Concentration) -> Share {
  // These are the totals that the sheet shows.
  claim result.cells == sum.counted + sum.judged and result.squares == sum.used.size
  claim result.to_judge == sum.to_judge.size

  Share { cells: sum.counted + sum.judged, squares: sum.used.size, to_judge: sum.to_judge.size }
}

pub type Pool { shares: List<Share> }

pub fn Pool.new() -> Pool {
  claim result.shares.is_empty()

  Pool { shares: [] }
}

pub fn Pool.add(edit self, share: Share) {
  claim @shares == old @shares + [share]

  @shares.push(share)
}

// The line that's printed. There's none for an empty pool.
pub fn Pool.line(self, sample: Sample) -> Text? {
  if @shares.is_empty() { return none }

  cells = @shares.sum(share => share.cells)
  squares = @shares.sum(share => share.squares)
  to_judge = @shares.sum(share => share.to_judge)
  figure = wording_of(sample.cells_per_ml(cells, squares), to_judge)
  "{heading(@shares.size, cells, squares)}; {figure}"
}

fn heading(pictures: Int, cells: Int, squares: Int) -> Text {
  totals = "{cells.with_noun("cell", "cells")} in {squares.with_noun("square", "squares")}"
  "Pooled from {pictures.with_noun("picture", "pictures")}: {totals}"
}
