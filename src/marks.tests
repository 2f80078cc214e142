import random
import ./plain/marks as plain_marks
import ./png
import ./spot { Spot }

fn marked_with(spots: [Spot]) -> Canvas {
  source = Picture { width: 100, height: 60, pixels: List.filled(6000, u8(200)) }
  squares = Grid { columns: Axis(10_000, 5000, 0), rows: Axis(6000, 5000, 0) }
  draw(source, census.of(spots), [Point { x: 90.0, y: 20.0 }, Point { x: 48.5, y: 20.5 }], squares)
}

fn Canvas.to_png(self) -> List<u8> {
  var file = List<u8>()
  @write_png(piece => file.extend(piece))
  file
}

test "each kind of thing has its own mark, and the cells still show" {
  clump = Spot { x: 7000, y: 3500, radius: 600, shape: :irregular }
  marked = marked_with([Spot { x: 2500, y: 2500, radius: 800 }, clump])
  expect marked.color_at(34, 25) == :green and marked.color_at(25, 25) is none
  expect marked.color_at(61, 35) == :red and marked.color_at(70, 35) is none
  expect marked.color_at(50, 30) == :blue and marked.color_at(20, 50) == :blue
  expect marked.color_at(90, 20) == :orange and marked.color_at(48, 20) is none
  expect png.decode(marked.to_png()).pixels[25 * 100 + 25] == 200
}

test "a square shows its count" {
  marked = marked_with([Spot { x: 2500, y: 2500, radius: 800 }])
  dots = List.filled_by(
    7,
    y => List
      .filled_by(5, x => if marked.color_at(1 + x, 1 + y) == :white { "#" } else { "." })
      .join(""),
  )
  expect dots.join(" ") == "..#.. .##.. ..#.. ..#.. ..#.. ..#.. .###."
}

test "marks may run off any edge" (x: u8, y: u8, radius: u16, shape: spot.Shape) {
  _ = marked_with([Spot { x: Int(x) % 100 * 100, y: Int(y) % 60 * 100, radius, shape }])
}

test "the marked picture is the plain code's" (places: [(u16, u16, u16, spot.Shape)]) {
  var rng = random.new(places.size)
  source = Picture { width: 100, height: 60, pixels: rng.bytes(6000) }
  squares = Grid { columns: Axis(10_000, 5000, 1234), rows: Axis(6000, 5000, 0) }
  spots = places.first_items(6).map(((x, y, radius, shape)) => {
    Spot { x: Int(x) % 10_000, y: Int(y) % 6000, radius: Int(radius) % 4000, shape }
  })

  scratches = spots.map(each => Point { x: in_pixels(each.y), y: in_pixels(each.radius) })
  expect draw(source, census.of(spots), scratches, squares).to_png()
    == plain_marks.draw(source, census.of(spots), scratches, squares).to_png()
}

// The digits from 0 to 9, side by side.
const font = """
  .###. ..#.. .###. ####. ...#. ##### ..##. ##### .###. .###.
  #...# .##.. #...# ....# ..##. #.... .#... ....# #...# #...#
  #...# ..#.. ....# ....# .#.#. ####. #.... ...#. #...# #...#
  #...# ..#.. ...#. .###. #..#. ....# ####. ..#.. .###. .####
  #...# ..#.. ..#.. ....# ##### ....# #...# .#... #...# ....#
  #...# ..#.. .#... ....# ...#. #...# #...# .#... #...# ...#.
  .###. .###. ##### ####. ...#. .###. .###. .#... .###. .##..
  """

fn Canvas.digit_at(self, left: Int, top: Int, pen: Int) -> Int? {
  shapes = font.lines()
  seen = List.filled_by(35, at => @color_at(left + at % 5 * pen, top + at / 5 * pen) == :white)
  for digit in 0..10 {
    if seen == List.filled_by(35, at => shapes[at / 5][6 * digit + at % 5] == '#') { return digit }
  }

  none
}

// Reads a label's white digits, as a person would.
fn Canvas.number_at(self, left: Int, top: Int, pen: Int) -> Int? {
  var number = ""
  while @digit_at(left + (1 + 6 * number.size) * pen, top + pen, pen) is some(digit) {
    number.add("{digit}")
  }

  number.to_int()
}

// Fills the six squares at the top left with cells, away from the labels, and the row below them
// with clumps. Then it reads the answers back from the pixels.
fn expect_marks_read_back(side: Int, pen: Int, seed: Int) {
  var rng = random.new(seed), spots = List<Spot>(), counts = [0; 6]
  for square in 0..6 {
    counts[square] = rng.below(43)
    for at in 0..counts[square] {
      (x, y) = (square % 3 * 100 + 8 + at % 7 * 14, square / 3 * 100 + 26 + at / 7 * 13)
      spots.push(Spot { x: 100 * x + 50, y: 100 * y + 50, radius: 300 })
    }
  }

  clumps = List.filled_by(rng.below(4), at => {
    Spot { x: 10_000 * (2 - at) + 6000, y: 25_000 + 1000 * at, radius: 500, shape: :irregular }
  })

  source = Picture { width: side, height: side, pixels: List.filled(side * side, u8(200)) }
  squares = Grid { columns: Axis(100 * side, 10_000, 0), rows: Axis(100 * side, 10_000, 0) }
  marked = draw(source, census.of(spots + clumps), [], squares)
  for square, count in counts {
    expect marked.number_at(square % 3 * 100, square / 3 * 100, pen) == count
  }

  for cell in spots {
    (x, y) = (cell.x / 100, cell.y / 100)
    expect marked.color_at(x, y) is none
    for (across, down) in [(4, 0), (0, 4), (-4, 0), (0, -4)] {
      expect marked.color_at(x + across, y + down) == :green
    }
  }

  for at, clump in clumps {
    (left, top) = (clump.x / 100 - 7 - pen, clump.y / 100 - 7 - pen)
    expect marked.color_at(left, clump.y / 100) == :red
    expect marked.number_at(left, top - 9 * pen, pen) == at + 1
    expect marked.number_at(clump.x / 10_000 * 100, 200, pen) == 0
  }
}

test "the counts, the rings and the clumps' numbers read back from the pixels" (seed: u32) {
  expect_marks_read_back(300, pen: 1, seed: seed)
}

test "the thicker marks of a large picture read back from its pixels" {
  expect_marks_read_back(1000, pen: 2, seed: each(0..4))
}
