// These tests run the real main on a simulated machine.
import server/scenarios { CommandResult, read_file, run_command, write_file }
import ./slides { Slide }

// Three cells, of which one is on the line at x = 50, and a pair that overlaps.
fn sample_slide() -> List<u8> {
  var slide = Slide(100, 60)
  for (x, y) in [(15.0, 15.0), (50.0, 20.0), (80.0, 15.0), (20.0, 42.0), (28.0, 44.0)] {
    slide.disc(x, y, 6.2)
  }

  concat(["P5 100 60 255\n", slide.photo().pixels])
}

fn with_tool(scene: fn()) {
  scenarios.run(main, autostart: false, files: [("notes.txt", "hello")], () => {
    write_file("a.pgm", sample_slide())
    scene()
  })
}

// The machine has this many cores, and no files.
pub fn with_cores(core_count: Int, scene: fn()) {
  scenarios.run(main, autostart: false, settings: ["STET_CORES={core_count}"], scene)
}

const sample_summary = "a.pgm: 3 cells counted, 1 clump set aside\n"

fn sample_sheet() -> Text { read_file("out/a-sheet.txt") else "" }

test "a picture gets a sheet, a list of its cells and a marked copy" with scenarios {
  with_tool(() => {
    expect run_command("a.pgm --out out --grid 50") == CommandResult { stdout: sample_summary }
    expect sample_sheet().contains("    1  1  2      3\n    2  0  0      0\nTotal  1  2      3\n")
    expect sample_sheet().contains("12.00  13.00      3  ###\n")
    expect read_file("out/a-cells.csv")?.lines().size == 4
    expect png.decode(scenarios.read_file_bytes("out/a-marked.png") else []).width == 100
  })
}

test "the options reach the count" with scenarios {
  with_tool(() => {
    _ = run_command("a.pgm -o out --grid 70 --grid-x 30 --grid-y 5 --scale 0.5")
    expect sample_sheet().contains("    1  0  0      0\n    2  1  2      3\n")
    expect sample_sheet().contains("6.00   6.50      3  ###\n")
    expect sample_sheet().ends_with("corner is at -40, -65. A pixel is 0.5 µm.\n")
    expect run_command("a.pgm -o out --contrast 100").stdout.contains(" 0 cells counted, 0 clumps")
    expect run_command("a.pgm -o out --min-diameter 14").stdout.contains(" 0 cells counted")
    expect run_command("a.pgm -o out --max-diameter 11").stdout
      .contains(" 0 cells counted, 4 clumps")
  })
}

test "bright cells are counted as their negative is, and the tolerance reaches the count"
    with scenarios {
  with_tool(() => {
    _ = run_command("a.pgm -o dark")
    (header, grays) = (sample_slide().first_items(14), sample_slide().last_items(6000))
    write_file("a.pgm", concat([header, grays.map(gray => 255 - gray)]))
    expect run_command("a.pgm -o out --cells bright") == CommandResult { stdout: sample_summary }
    expect read_file("out/a-cells.csv") == read_file("dark/a-cells.csv")

    var oval = Slide(60, 60)
    oval.stroke((28.0, 30.0), (32.0, 30.0), 8.0)
    write_file("b.pgm", concat(["P5 60 60 255\n", oval.photo().pixels]))
    expect run_command("b.pgm -o out").stdout.contains(" 0 cells counted, 1 clump ")
    expect run_command("b.pgm -o out --tolerance 12").stdout.contains(" 1 cell counted, 0 clumps ")
  })
}

test "a bad picture gets no sheet, and the others still do" with scenarios {
  with_tool(() => {
    expect run_command("notes.txt gone.png a.pgm -o out") == CommandResult {
      exit_code: 1,
      stdout: sample_summary,
      stderr: """
        cellcount: notes.txt: it isn't a PNG, or a binary PGM or PPM picture
        cellcount: "gone.png": no such file or folder

        """,
    }

    expect read_file("out/notes-sheet.txt") is none and sample_sheet().contains("Cells counted: 3")
  })
}

const sample_png: [u8] = embed "../test/pictures/rgb8.png"

// A file is decoded as it's read, which the tests of png.stet don't cover.
test "a damaged PNG is refused with a reason, and its earlier answers stay" with scenarios {
  at = each(8, 20, 45, sample_png.size / 2, sample_png.size - 14, sample_png.size - 1)
  var damaged = copy sample_png
  if each(true, false) { damaged.truncate(at) } else { damaged[at] ^= 0x10 }
  with_tool(() => {
    write_file("b.png", sample_png)
    expect run_command("b.png -o out --grid 7").exit_code == 0
    earlier = read_file("out/b-sheet.txt")

    write_file("b.png", damaged)
    result = run_command("b.png -o out")
    expect result.exit_code == 1 and result.stdout.is_empty()
    expect picture.Problem.all.any(
      problem => result.stderr == "cellcount: b.png: {problem.message}\n"
    )
    expect read_file("out/b-sheet.txt") == earlier
  })
}

test "pictures that are counted at the same time are reported in order, each with its own answers"
    with scenarios {
  with_tool(() => {
    var names = List<Text>(), expected = ""
    for number in 1..=9 {
      // The first is the slowest.
      var slide = Slide(30 * number, 400 / number)
      for at in 0..number { slide.disc(15.0 + 30.0 * F64(at), 20.0, 7.0) }
      write_file("{number}.pgm", concat([
        "P5 {30 * number} {400 / number} 255\n",
        slide.photo().pixels,
      ]))
      names.push("{number}.pgm")
      expected.add(
        "{number}.pgm: {number.with_noun("cell", "cells")} counted, 0 clumps set aside\n"
      )
    }

    expect run_command("{names.join(" ")} -o out") == CommandResult { stdout: expected }
    for number in 1..=9 {
      expect read_file("out/{number}-cells.csv")?.lines().size == number + 1
    }
  })
}

// A narrow slide with this many cells.
pub fn slide_of(cells: Int) -> List<u8> {
  var slide = Slide(20 * cells, 20)
  for at in 0..cells { slide.disc(10.0 + 20.0 * F64(at), 10.0, 5.5) }
  concat(["P5 {20 * cells} 20 255\n", slide.photo().pixels])
}

// The agenda is proved, but not the lock around it, or that a waiting core really wakes.
test "in whatever order the cores run, a batch ends with each picture's own answers"
    with scenarios {
  set_time_limit(120s)
  with_cores(each(1, 2, 3), () => {
    // Every third picture is cut short.
    for number in 1..=7 {
      write_file(
        "{number}.pgm",
        slide_of(number).first_items(if number % 3 == 0 { 99 } else { 9999 }),
      )
    }

    simulate(only: [], () => {
      result = run_command("1.pgm 2.pgm 3.pgm 4.pgm 5.pgm 6.pgm 7.pgm -o out")
      expect result == CommandResult {
        exit_code: 1,
        stdout: [1, 2, 4, 5, 7]
          .map(number => {
            "{number}.pgm: {number.with_noun("cell", "cells")} counted, 0 clumps set aside\n"
          })
          .join(""),
        stderr: [3, 6].map(number => "cellcount: {number}.pgm: the file is cut short\n").join(""),
      }
    })

    for number in 1..=7 {
      sheet = read_file("out/{number}-sheet.txt")
      if number % 3 == 0 {
        expect sheet is none
      } else {
        expect sheet?.starts_with("Answer sheet for {number}.pgm\n\nCells counted: {number}\n")
          == true
        expect read_file("out/{number}-cells.csv")?.lines().size == number + 1
        expect png.decode(scenarios.read_file_bytes("out/{number}-marked.png") else []).width
          == 20 * number
      }
    }
  })
}

test "a picture that an earlier one's answers create is counted in its turn" with scenarios {
  with_tool(() => {
    result = run_command("a.pgm out/a-marked.png -o out")
    expect result.exit_code == 0 and result.stdout.contains("\na-marked.png: ")
  })
}

test "the answers overwrite neither a picture nor each other" with scenarios {
  with_tool(() => {
    write_file("A.ppm", sample_slide())
    twins = run_command("a.pgm A.ppm -o out")
    expect twins.exit_code == 2 and twins.stderr.contains("would share the answers for A")

    write_file("a-sheet.txt", sample_slide())
    overwrite = run_command("a.pgm a-sheet.txt -o .")
    expect overwrite.exit_code == 2 and overwrite.stderr.contains("would overwrite a-sheet.txt")
    expect read_file("a-cells.csv") is none
  })
}

// A Mac's disk takes each of these pairs for one name.
test "pictures whose names are one word, typed in two ways, would share their answers"
    with scenarios {
  (one, other) = each(("\u{623}1", "\u{627}\u{654}1"), ("\u{e9}", "E\u{301}"), ("οδοσ", "ΟΔΟΣ"))
  with_tool(() => {
    for name in ["{one}.pgm", "{other}.ppm"] { write_file(name, sample_slide()) }
    twins = run_command("{one}.pgm {other}.ppm -o out")
    expect twins.exit_code == 2 and twins.stderr.contains("would share the answers")
  })
}

test "a wrong option is refused" with scenarios {
  with_tool(() => {
    for wrong in [
      "--grid 0", "--grid nan", "--min-diameter 3", "--min-diameter 61", "--scale 0", "--cells red",
    ] {
      expect run_command("a.pgm -o out {wrong}").exit_code == 2
    }

    expect run_command("-o out").exit_code == 2
    expect run_command("--help").stdout.contains("usage")
  })
}

test "answers that can't be saved end the run with 3" with scenarios {
  with_tool(() => {
    scenarios.set_disk_fault(:full, checks_next_run: false)
    result = run_command("a.pgm -o out")
    expect result.exit_code == 3 and result.stdout.is_empty()
  })
}

// Slides that were painted as examples, so their answers are known.
pub const painted_slides = embed "../test/slides/"

// Counts one of them, and expects this summary.
fn expect_count(name: Str, summary: Str, options: Str = "") {
  slide = painted_slides.first_where(file => file.0 == name) else panic("no such slide")
  write_file(name, slide.1)
  expect run_command("{name} --out answers{options}")
    == CommandResult { stdout: "{name}: {summary} set aside\n" }
}

test "a pair is a clump when a line passes where its cells meet" with scenarios {
  with_tool(() => {
    expect_count("pair-on-line.pgm", "0 cells counted, 1 clump")
    expect_count("pair-and-cell.pgm", "1 cell counted, 1 clump")
  })
}

test "a small pair, a tight row and a wide strip are each a clump" with scenarios {
  name = each("small-pair.pgm", "row.pgm", "strips.pgm")
  with_tool(() => expect_count(name, "0 cells counted, 1 clump"))
}

test "a cell that's drawn as an outline is counted, and two that overlap are a clump"
    with scenarios {
  with_tool(() => {
    expect_count("outline.pgm", "1 cell counted, 0 clumps")
    expect_count("outline-size.pgm", "1 cell counted, 0 clumps", " --max-diameter 42")
    expect_count("two-outlines.pgm", "0 cells counted, 1 clump")

    row = (read_file("answers/outline-size-cells.csv") else "").lines()[1]
    diameter = row.split(',').get(2)?.to_float() else panic("a row has a diameter")
    expect diameter.is_near(40.0, 0.5)
  })
}

test "a grid that's paler than the slide is neither a cell nor a clump" with scenarios {
  squares = " --grid 80 --grid-x 40 --grid-y 40"
  (name, summary, options) = each(
    ("white-grid.pgm", "8 cells counted, 0 clumps", squares),
    ("wider-lines.pgm", "5 cells counted, 1 clump", squares),
    ("empty-chamber.pgm", "0 cells counted, 0 clumps", " --grid 40 --grid-x 20 --grid-y 20"),
    (
      "bright-cells.pgm",
      "8 cells counted, 0 clumps",
      " --grid 80 --grid-x 40 --grid-y 40 --cells bright",
    ),
    ("packed-square.pgm", "2 cells counted, 1 clump", squares),
  )

  with_tool(() => expect_count(name, summary, options))
}

test "a line along the picture's edge is just a line" with scenarios {
  (name, summary, options) = each(
    ("line-at-edge.pgm", "5 cells counted, 0 clumps", " --grid 80 --grid-x 79 --grid-y 32"),
    ("dark-line-at-edge.pgm", "0 cells counted, 0 clumps", " --grid 44 --grid-x 2 --grid-y 11"),
  )

  with_tool(() => expect_count(name, summary, options))
}

test "a white margin, caption or label, or a round field, isn't a clump" with scenarios {
  (name, summary, options) = each(
    ("margin.pgm", "8 cells counted, 1 clump", ""),
    ("caption.pgm", "9 cells counted, 0 clumps", ""),
    ("label.pgm", "9 cells counted, 0 clumps", ""),
    ("round-field.pgm", "9 cells counted, 0 clumps", " --cells bright"),
  )

  with_tool(() => expect_count(name, summary, options))
}

test "the lone cells in a shade, under a lamp or on a stain are counted" with scenarios {
  (name, summary) = each(
    ("shade.pgm", "24 cells counted, 0 clumps"),
    ("lamp.pgm", "24 cells counted, 0 clumps"),
    ("stain.pgm", "1 cell counted, 1 clump"),
  )

  with_tool(() => expect_count(name, summary))
}

test "wide, dark lines don't join the lone cells that touch them" with scenarios {
  squares = " --grid 80 --grid-x 3 --grid-y 66"
  with_tool(() => expect_count("wide-lines.pgm", "4 cells counted, 0 clumps", squares))
}

test "scratches that cross near the edge aren't cells" with scenarios {
  with_tool(() => {
    expect_count("scratches.pgm", "0 cells counted, 0 clumps")
    expect_count("scratches-and-cell.pgm", "1 cell counted, 0 clumps")
  })
}

test "a small cell over the side of a large one makes a clump, and a nucleus doesn't"
    with scenarios {
  with_tool(() => {
    expect_count("small-on-large.pgm", "0 cells counted, 1 clump")
    expect_count("small-on-medium.pgm", "0 cells counted, 1 clump")
    expect_count("nucleus.pgm", "1 cell counted, 0 clumps")
  })
}

test "outlines on a fine, dark grid are counted" with scenarios {
  with_tool(() => {
    expect_count("fine-grid.pgm", "4 cells counted, 0 clumps")
    expect run_command("fine-grid.pgm --out answers --scale 0.5 --depth 100").stdout
      == "fine-grid.pgm: 4 cells counted, 0 clumps set aside; 4,000,000 cells/mL\n"
  })
}

// Rows 2 and 3 of chamber.pgm are whole, and so are its columns 2 to 4. Of corner.pgm, only square
// 2:2 is, with two sides on the picture's edges.
pub fn with_chamber(scene: fn()) {
  with_tool(() => {
    for (name, contents) in painted_slides {
      if name == "chamber.pgm" or name == "corner.pgm" { write_file(name, contents) }
    }

    scene()
  })
}

pub const on_grid = "--out out --grid 50 --grid-x 20 --grid-y 20"
pub const in_chamber = "--out out --grid 50 --grid-x 20 --grid-y 20 --scale 1 --depth 100"

pub fn chamber_line(ending: Str) -> Text {
  "chamber.pgm: 10 cells counted, 3 clumps set aside; {ending}\n"
}

pub const corner_line = "corner.pgm: 3 cells counted, 0 clumps set aside; 8,000,000 cells/mL\n"

pub fn has_answers(stem: Str) -> Bool {
  Answer.all.any(answer => scenarios.read_file_bytes("out/{stem}{answer.suffix}") is not none)
}

pub fn write_verdicts(lines: Str) {
  write_file("verdicts.csv", "picture,clump,row,column,x,y,cells\n{lines}")
}
