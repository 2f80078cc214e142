// Pools several pictures of one sample into one figure, from all their cells and all their squares.
import ./concentration { Concentration, wording_of }
import ./volume { Sample }

// What one picture adds: its used squares, the counted and judged cells in them, and the number of
// unjudged clumps that reach them.
pub data Share { cells: Int, squares: Size, to_judge: Size } where squares > 0

pub fn share_of(sum: Concentration) -> Share {
  // These are the totals that the sheet shows.
  claim result.cells == sum.counted + sum.judged and result.squares == sum.used.size
  claim result.to_judge == sum.to_judge.size

  Share { cells: sum.counted + sum.judged, squares: sum.used.size, to_judge: sum.to_judge.size }
}

pub type Pool { shares: List<Share> }

pub fn Pool.new() -> Pool {
  claim result.shares.is_empty()

  Pool { shares: [] }
}

pub fn Pool.add(edit self, share: Share) {
  claim @shares == old @shares + [share]

  @shares.push(share)
}

data Totals { pictures: Size, cells: Int, squares: Int, to_judge: Int }

fn Pool.totals(self) -> Totals {
  claim result.pictures == @shares.size
  claim result.cells == @shares.sum(share => share.cells)
  claim result.squares == @shares.sum(share => share.squares)
  claim result.to_judge == @shares.sum(share => share.to_judge)

  // Pooling never hides a clump that's left to judge.
  claim (result.to_judge > 0) == @shares.any(share => share.to_judge > 0)

  Totals {
    pictures: @shares.size,
    cells: @shares.sum(share => share.cells),
    squares: @shares.sum(share => share.squares),
    to_judge: @shares.sum(share => share.to_judge),
  }
}

// The line that's printed. There's none for an empty pool.
pub fn Pool.line(self, sample: Sample) -> Text? {
  claim (result is none) == @shares.is_empty()
  claim if result is some(text) { text == @totals().line(sample) }

  if @shares.is_empty() { none } else { @totals().line(sample) }
}

// The line is made from just the totals and the sample, so it's the same in any order too.
pub proof fn order_is_ignored(one: Pool, other: Pool, sample: Sample) {
  require is_permutation(one.shares, other.shares)
  claim one.totals() == other.totals()
}

fn Totals.line(self, sample: Sample) -> Text {
  // It ends as the line of one picture with these totals would.
  claim result.ends_with("; {wording_of(sample.cells_per_ml(@cells, @squares), @to_judge)}")

  pictures = @pictures.with_noun("picture", "pictures")
  cells = @cells.with_noun("cell", "cells")
  squares = @squares.with_noun("square", "squares")
  figure = wording_of(sample.cells_per_ml(@cells, @squares), @to_judge)
  "Pooled from {pictures}: {cells} in {squares}; {figure}"
}
