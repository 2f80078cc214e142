// Draws the answers on the picture's own pixels, so that a large one isn't held twice.
import ./canvas { Canvas }
import ./census { Census, Clump }
import ./geometry { Area, Point }
import ./grid { Axis, Grid }
import ./picture { Picture }
import ./spot { Spot, in_pixels, per_pixel }

// Cells get green rings, clumps get numbered red boxes, and scratches get orange dots. Each square
// has its count in blue, in its top left corner.
pub fn draw(take source: Picture, counted: Census, scratches: [Point], squares: Grid) -> Canvas {
  // Each cell is ringed once, and nothing else is.
  claim draw_cell.calls.size == counted.cells.size
  claim before draw_cell(_, cell) { counted.cells.get(draw_cell.calls.size) == cell }
  claim Canvas.ring(color: :green).calls.size == counted.cells.size

  // Each clump is boxed once, with the number that it has on the sheet.
  claim draw_clump.calls.size == counted.clumps.size
  claim before draw_clump(_, clump, number) {
    number == draw_clump.calls.size + 1 and counted.clumps.get(number - 1) == clump
  }

  // Each square is labeled once, with the number of cells that are in it.
  claim draw_count.calls.size == squares.square_count()
  claim before draw_count(_, box, count) {
    row = draw_count.calls.size / squares.columns.count
    column = draw_count.calls.size % squares.columns.count
    box == area_of(squares, row, column) and count == squares.in_square(counted.cells, row, column)
  }

  // A large picture is seen scaled down, so its marks are thicker. Any more, and the labels would
  // hide cells.
  pen = if min(source.width, source.height) < 1000 { 1 } else { 2 }
  var marked = Canvas(source)
  for point in scratches {
    // The printed grid is rejected as scratches too, which needs no pointing out.
    if is_on_line(squares.columns, point.x) or is_on_line(squares.rows, point.y) { continue }
    marked.ring(point.x, point.y, 0.0, 0.5 + F64(pen), :orange)
  }

  draw_lines(edit marked, squares)
  for square, count in squares.counts(counted.cells) {
    (row, column) = (square / squares.columns.count, square % squares.columns.count)
    draw_count(edit marked, area_of(squares, row, column), count, pen)
  }

  for cell in counted.cells { draw_cell(edit marked, cell, pen) }
  for at, clump in counted.clumps { draw_clump(edit marked, clump, at + 1, pen) }
  marked
}

fn is_on_line(axis: Axis, position: F64) -> Bool {
  spacing = in_pixels(axis.spacing)
  past_line = (position - in_pixels(axis.line(0))).floor_mod(spacing)
  min(past_line, spacing - past_line) < 3.0
}

fn draw_lines(edit marked: Canvas, squares: Grid) {
  (columns, rows) = (squares.columns, squares.rows)
  for column in 1..columns.count {
    marked.fill(columns.line(column) / per_pixel, 0, 1, marked.height, :blue)
  }

  for row in 1..rows.count {
    marked.fill(0, rows.line(row) / per_pixel, marked.width, 1, :blue)
  }
}

// A square's pixels. At the picture's right or bottom edge, they may go beyond it.
fn area_of(squares: Grid, row: Int, column: Int) -> Area {
  Area {
    left: max(squares.columns.line(column), 0) / per_pixel,
    top: max(squares.rows.line(row), 0) / per_pixel,
    right: squares.columns.line(column + 1) / per_pixel,
    bottom: squares.rows.line(row + 1) / per_pixel,
  }
}

// In a tiny square, the label would hide what it counts. The sheet has every count.
fn draw_count(edit marked: Canvas, square: Area, count: Size, pen: Int) {
  claim before Canvas.label(_, left, top, number) {
    left == square.left and top == square.top and number == count
  }

  spec label = canvas.label_size(count, pen)
  spec has_room = 2 * label.0 <= min(square.right, old marked.width) - square.left
    and 2 * label.1 <= min(square.bottom, old marked.height) - square.top
  claim Canvas.label.calls.size == Int(has_room)

  (width, height) = canvas.label_size(count, pen)
  (right, bottom) = (min(square.right, marked.width), min(square.bottom, marked.height))
  if 2 * width <= right - square.left and 2 * height <= bottom - square.top {
    marked.label(square.left, square.top, count, pen, :blue)
  }
}

fn draw_cell(edit marked: Canvas, cell: Spot, pen: Int) {
  claim Canvas.ring(x: in_pixels(cell.x), y: in_pixels(cell.y), color: :green) called

  inner = in_pixels(cell.radius) + 0.5
  marked.ring(in_pixels(cell.x), in_pixels(cell.y), inner, inner + 0.6 + F64(pen), :green)
}

fn draw_clump(edit marked: Canvas, clump: Clump, number: Size, pen: Int) {
  claim Canvas.frame(color: :red) called and Canvas.label(number: number, color: :red) called
  claim Canvas.label.calls.size == 1

  box = clump.bounds()
  margin = pen + 2
  (left, top) = (box.left / per_pixel - margin, box.top / per_pixel - margin)
  (right, bottom) = (box.right / per_pixel + margin + 1, box.bottom / per_pixel + margin + 1)
  marked.frame(left, top, right - left, bottom - top, pen, :red)

  // The number goes above the box, or below it if there's no room.
  (width, height) = canvas.label_size(number, pen)
  label_top = if top >= height { top - height } else { min(bottom, marked.height - height) }
  marked.label(max(min(left, marked.width - width), 0), label_top, number, pen, :red)
}
