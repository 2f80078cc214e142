import random
import ./plain/marks as plain_marks
import ./png
import ./spot { Spot }

fn marked_with(spots: [Spot]) -> Canvas {
  source = Picture { width: 100, height: 60, pixels: List.filled(6000, u8(200)) }
  squares = Grid { columns: Axis(10_000, 5000, 0), rows: Axis(6000, 5000, 0) }
  draw(source, census.of(spots), [Point { x: 90.0, y: 20.0 }, Point { x: 48.5, y: 20.5 }], squares)
}

fn Canvas.to_png(self) -> List<u8> {
  var file = List<u8>()
  @write_png(piece => file.extend(piece))
  file
}

test "each kind of thing has its own mark, and the cells still show" {
  clump = Spot { x: 7000, y: 3500, radius: 600, shape: :irregular }
  marked = marked_with([Spot { x: 2500, y: 2500, radius: 800 }, clump])
  expect marked.color_at(34, 25) == :green and marked.color_at(25, 25) is none
  expect marked.color_at(61, 35) == :red and marked.color_at(70, 35) is none
  expect marked.color_at(50, 30) == :blue and marked.color_at(20, 50) == :blue
  expect marked.color_at(90, 20) == :orange and marked.color_at(48, 20) is none
  expect png.decode(marked.to_png()).pixels[25 * 100 + 25] == 200
}

test "a square shows its count" {
  marked = marked_with([Spot { x: 2500, y: 2500, radius: 800 }])
  dots = List.filled_by(
    7,
    y => List
      .filled_by(5, x => if marked.color_at(1 + x, 1 + y) == :white { "#" } else { "." })
      .join(""),
  )
  expect dots.join(" ") == "..#.. .##.. ..#.. ..#.. ..#.. ..#.. .###."
}

test "marks may run off any edge" (x: u8, y: u8, radius: u16, shape: spot.Shape) {
  _ = marked_with([Spot { x: Int(x) % 100 * 100, y: Int(y) % 60 * 100, radius, shape }])
}

test "the marked picture is the plain code's" (places: [(u16, u16, u16, spot.Shape)]) {
  var rng = random.new(places.size)
  source = Picture { width: 100, height: 60, pixels: rng.bytes(6000) }
  squares = Grid { columns: Axis(10_000, 5000, 1234), rows: Axis(6000, 5000, 0) }
  spots = places.first_items(6).map(((x, y, radius, shape)) => {
    Spot { x: Int(x) % 10_000, y: Int(y) % 6000, radius: Int(radius) % 4000, shape }
  })

  scratches = spots.map(each => Point { x: in_pixels(each.y), y: in_pixels(each.radius) })
  expect draw(source, census.of(spots), scratches, squares).to_png()
    == plain_marks.draw(source, census.of(spots), scratches, squares).to_png()
}
