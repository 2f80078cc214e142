// Draws the answers on a copy of the picture.
import ./canvas { Canvas }
import ./census { Census, Clump }
import ./geometry { Point }
import ./grid { Axis, Grid }
import ./picture { Picture }
import ./spot { in_pixels, per_pixel }

// Cells get green rings, clumps get numbered red boxes, and scratches get orange dots. Each square
// has its count in blue, in its top left corner.
pub fn draw(take source: Picture, counted: Census, scratches: [Point], squares: Grid) -> Canvas {
  // A large picture is seen scaled down, so its marks are thicker. Any more, and the labels would
  // hide cells.
  pen = if min(source.width, source.height) < 1000 { 1 } else { 2 }
  var marked = Canvas(source)
  for point in scratches {
    // The printed grid is rejected as scratches too, which needs no pointing out.
    if is_on_line(squares.columns, point.x) or is_on_line(squares.rows, point.y) { continue }
    marked.ring(point.x, point.y, 0.0, 0.5 + F64(pen), :orange)
  }

  draw_grid(edit marked, squares, squares.counts(counted.cells), pen)
  for cell in counted.cells {
    inner = in_pixels(cell.radius) + 0.5
    marked.ring(in_pixels(cell.x), in_pixels(cell.y), inner, inner + 0.6 + F64(pen), :green)
  }

  for at, clump in counted.clumps { draw_clump(edit marked, clump, at + 1, pen) }
  marked
}

fn is_on_line(axis: Axis, position: F64) -> Bool {
  spacing = in_pixels(axis.spacing)
  past_line = (position - in_pixels(axis.line(0))).floor_mod(spacing)
  min(past_line, spacing - past_line) < 3.0
}

fn draw_grid(edit marked: Canvas, squares: Grid, counts: [Int], pen: Int) {
  (columns, rows) = (squares.columns, squares.rows)
  for column in 1..columns.count {
    marked.fill(columns.line(column) / per_pixel, 0, 1, marked.height, :blue)
  }

  for row in 1..rows.count {
    marked.fill(0, rows.line(row) / per_pixel, marked.width, 1, :blue)
  }

  for square, count in counts {
    (row, column) = (square / columns.count, square % columns.count)
    (left, top) = (max(columns.line(column), 0) / per_pixel, max(rows.line(row), 0) / per_pixel)
    right = min(columns.line(column + 1) / per_pixel, marked.width)
    bottom = min(rows.line(row + 1) / per_pixel, marked.height)

    // In a tiny square, the label would hide what it counts. The sheet has every count.
    (width, height) = canvas.label_size(count, pen)
    if 2 * width <= right - left and 2 * height <= bottom - top {
      marked.label(left, top, count, pen, :blue)
    }
  }
}

fn draw_clump(edit marked: Canvas, clump: Clump, number: Size, pen: Int) {
  box = clump.bounds()
  margin = pen + 2
  (left, top) = (box.left / per_pixel - margin, box.top / per_pixel - margin)
  (right, bottom) = (box.right / per_pixel + margin + 1, box.bottom / per_pixel + margin + 1)
  marked.frame(left, top, right - left, bottom - top, pen, :red)

  // The number goes above the box, or below it if there's no room.
  (width, height) = canvas.label_size(number, pen)
  label_top = if top >= height { top - height } else { min(bottom, marked.height - height) }
  marked.label(max(min(left, marked.width - width), 0), label_top, number, pen, :red)
}
