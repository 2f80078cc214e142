// Helpers for the tests in command/, which run the real main on a simulated machine.
import server/scenarios { read_file, write_file }
import ./slides { Slide }

// Three cells, of which one is on the line at x = 50, and a pair that overlaps.
pub fn sample_slide() -> List<u8> {
  var slide = Slide(100, 60)
  for (x, y) in [(15.0, 15.0), (50.0, 20.0), (80.0, 15.0), (20.0, 42.0), (28.0, 44.0)] {
    slide.disc(x, y, 6.2)
  }

  concat(["P5 100 60 255\n", slide.photo().pixels])
}

pub fn with_tool(scene: fn()) {
  scenarios.run(main, autostart: false, files: [("notes.txt", "hello")], () => {
    write_file("a.pgm", sample_slide())
    scene()
  })
}

// The machine has this many cores, and no files.
pub fn with_cores(core_count: Int, scene: fn()) {
  scenarios.run(main, autostart: false, settings: ["STET_CORES={core_count}"], scene)
}

pub const sample_summary = "a.pgm: 3 cells counted, 1 clump set aside\n"

pub fn sample_sheet() -> Text { read_file("out/a-sheet.txt") else "" }

// A narrow slide with this many cells.
pub fn slide_of(cells: Int) -> List<u8> {
  var slide = Slide(20 * cells, 20)
  for at in 0..cells { slide.disc(10.0 + 20.0 * F64(at), 10.0, 5.5) }
  concat(["P5 {20 * cells} 20 255\n", slide.photo().pixels])
}

// Slides that were painted as examples, so their answers are known.
const painted_slides = embed "../test/slides/"

pub fn painted_slide(name: Str) -> List<u8> {
  (painted_slides.first_where(file => file.0 == name) else panic("no such slide")).1
}

// Rows 2 and 3 of chamber.pgm are whole, and so are its columns 2 to 4. Of corner.pgm, only square
// 2:2 is, with two sides on the picture's edges.
pub fn with_chamber(scene: fn()) {
  with_tool(() => {
    for name in ["chamber.pgm", "corner.pgm"] { write_file(name, painted_slide(name)) }
    scene()
  })
}

pub const on_grid = "--out out --grid 50 --grid-x 20 --grid-y 20"
pub const in_chamber = "--out out --grid 50 --grid-x 20 --grid-y 20 --scale 1 --depth 100"

pub fn chamber_line(ending: Str) -> Text {
  "chamber.pgm: 10 cells counted, 3 clumps set aside; {ending}\n"
}

pub const corner_line = "corner.pgm: 3 cells counted, 0 clumps set aside; 8,000,000 cells/mL\n"

pub fn has_answers(stem: Str) -> Bool {
  Answer.all.any(answer => scenarios.read_file_bytes("out/{stem}{answer.suffix}") is not none)
}

pub fn write_verdicts(lines: Str) {
  write_file("verdicts.csv", "picture,clump,row,column,x,y,cells\n{lines}")
}
