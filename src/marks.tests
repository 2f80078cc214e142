import ./png
import ./spot { Spot }

fn marked_with(spots: [Spot]) -> Canvas {
  source = Picture { width: 100, height: 60, pixels: List.filled(6000, u8(200)) }
  squares = Grid { columns: Axis(10_000, 5000, 0), rows: Axis(6000, 5000, 0) }
  draw(source, census.of(spots), [Point { x: 90.0, y: 20.0 }, Point { x: 48.5, y: 20.5 }], squares)
}

test "each kind of thing has its own mark, and the cells still show" {
  clump = Spot { x: 7000, y: 3500, radius: 600, shape: :irregular }
  marked = marked_with([Spot { x: 2500, y: 2500, radius: 800 }, clump])
  expect marked.color_at(34, 25) == :green and marked.color_at(25, 25) is none
  expect marked.color_at(61, 35) == :red and marked.color_at(70, 35) is none
  expect marked.color_at(50, 30) == :blue and marked.color_at(20, 50) == :blue
  expect marked.color_at(90, 20) == :orange and marked.color_at(48, 20) is none
  expect png.decode(marked.to_png()).pixels[25 * 100 + 25] == 200
}

test "a square shows its count" {
  marked = marked_with([Spot { x: 2500, y: 2500, radius: 800 }])
  dots = List.filled_by(
    7,
    y => List
      .filled_by(5, x => if marked.color_at(1 + x, 1 + y) == :white { "#" } else { "." })
      .join(""),
  )
  expect dots.join(" ") == "..#.. .##.. ..#.. ..#.. ..#.. ..#.. .###."
}

test "marks may run off any edge" (x: u8, y: u8, radius: u16, shape: spot.Shape) {
  _ = marked_with([Spot { x: Int(x) % 100 * 100, y: Int(y) % 60 * 100, radius, shape }])
}
