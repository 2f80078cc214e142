// These tests run the real main on a simulated machine.
import server/scenarios { CommandResult, read_file, run_command, write_file }
import ./slides { Slide }

// Three cells, of which one is on the line at x = 50, and a pair that overlaps.
fn sample_slide() -> List<u8> {
  var slide = Slide(100, 60)
  for (x, y) in [(15.0, 15.0), (50.0, 20.0), (80.0, 15.0), (20.0, 42.0), (28.0, 44.0)] {
    slide.disc(x, y, 6.2)
  }

  concat(["P5 100 60 255\n", slide.photo().pixels])
}

fn with_tool(scene: fn()) {
  scenarios.run(main, autostart: false, files: [("notes.txt", "hello")], () => {
    write_file("a.pgm", sample_slide())
    scene()
  })
}

const sample_summary = "a.pgm: 3 cells counted, 1 clump set aside\n"

fn sample_sheet() -> Text { read_file("out/a-sheet.txt") else "" }

test "a picture gets a sheet, a list of its cells and a marked copy" with scenarios {
  with_tool(() => {
    expect run_command("a.pgm --out out --grid 50") == CommandResult { stdout: sample_summary }
    expect sample_sheet().contains("    1  1  2      3\n    2  0  0      0\nTotal  1  2      3\n")
    expect sample_sheet().contains("12.00  13.00      3  ###\n")
    expect read_file("out/a-cells.csv")?.lines().size == 4
    expect png.decode(scenarios.read_file_bytes("out/a-marked.png") else []).width == 100
  })
}

test "the options reach the count" with scenarios {
  with_tool(() => {
    _ = run_command("a.pgm -o out --grid 70 --grid-x 30 --grid-y 5 --scale 0.5")
    expect sample_sheet().contains("    1  0  0      0\n    2  1  2      3\n")
    expect sample_sheet().contains("6.00   6.50      3  ###\n")
    expect sample_sheet().ends_with("corner is at -40, -65. A pixel is 0.5 µm.\n")
    expect run_command("a.pgm -o out --contrast 100").stdout.contains(" 0 cells counted, 0 clumps")
    expect run_command("a.pgm -o out --min-diameter 14").stdout.contains(" 0 cells counted")
    expect run_command("a.pgm -o out --max-diameter 11").stdout
      .contains(" 0 cells counted, 4 clumps")
  })
}

test "bright cells are counted as their negative is, and the tolerance reaches the count"
    with scenarios {
  with_tool(() => {
    _ = run_command("a.pgm -o dark")
    (header, grays) = (sample_slide().first_items(14), sample_slide().last_items(6000))
    write_file("a.pgm", concat([header, grays.map(gray => 255 - gray)]))
    expect run_command("a.pgm -o out --cells bright") == CommandResult { stdout: sample_summary }
    expect read_file("out/a-cells.csv") == read_file("dark/a-cells.csv")

    var oval = Slide(60, 60)
    oval.stroke((28.0, 30.0), (32.0, 30.0), 8.0)
    write_file("b.pgm", concat(["P5 60 60 255\n", oval.photo().pixels]))
    expect run_command("b.pgm -o out").stdout.contains(" 0 cells counted, 1 clump ")
    expect run_command("b.pgm -o out --tolerance 12").stdout.contains(" 1 cell counted, 0 clumps ")
  })
}

test "a bad picture gets no sheet, and the others still do" with scenarios {
  with_tool(() => {
    expect run_command("notes.txt gone.png a.pgm -o out") == CommandResult {
      exit_code: 1,
      stdout: sample_summary,
      stderr: """
        cellcount: notes.txt: it isn't a PNG, or a binary PGM or PPM picture
        cellcount: "gone.png": no such file or folder

        """,
    }

    expect read_file("out/notes-sheet.txt") is none and sample_sheet().contains("Cells counted: 3")
  })
}

const sample_png: [u8] = embed "../test/pictures/rgb8.png"

// A file is decoded as it's read, which the tests of png.stet don't cover.
test "a damaged PNG is refused with a reason, and its earlier answers stay" with scenarios {
  at = each(8, 20, 45, sample_png.size / 2, sample_png.size - 14, sample_png.size - 1)
  var damaged = copy sample_png
  if each(true, false) { damaged.truncate(at) } else { damaged[at] ^= 0x10 }
  with_tool(() => {
    write_file("b.png", sample_png)
    expect run_command("b.png -o out --grid 7").exit_code == 0
    earlier = read_file("out/b-sheet.txt")

    write_file("b.png", damaged)
    result = run_command("b.png -o out")
    expect result.exit_code == 1 and result.stdout.is_empty()
    expect picture.Problem.all.any(
      problem => result.stderr == "cellcount: b.png: {problem.message}\n"
    )
    expect read_file("out/b-sheet.txt") == earlier
  })
}

test "pictures that are counted at the same time are reported in order, each with its own answers"
    with scenarios {
  with_tool(() => {
    var names = List<Text>(), expected = ""
    for number in 1..=9 {
      // The first is the slowest.
      var slide = Slide(30 * number, 400 / number)
      for at in 0..number { slide.disc(15.0 + 30.0 * F64(at), 20.0, 7.0) }
      write_file("{number}.pgm", concat([
        "P5 {30 * number} {400 / number} 255\n",
        slide.photo().pixels,
      ]))
      names.push("{number}.pgm")
      expected.add(
        "{number}.pgm: {number.with_noun("cell", "cells")} counted, 0 clumps set aside\n"
      )
    }

    expect run_command("{names.join(" ")} -o out") == CommandResult { stdout: expected }
    for number in 1..=9 {
      expect read_file("out/{number}-cells.csv")?.lines().size == number + 1
    }
  })
}

// A narrow slide with this many cells.
fn slide_of(cells: Int) -> List<u8> {
  var slide = Slide(20 * cells, 20)
  for at in 0..cells { slide.disc(10.0 + 20.0 * F64(at), 10.0, 5.5) }
  concat(["P5 {20 * cells} 20 255\n", slide.photo().pixels])
}

// The agenda is proved, but not the lock around it, or that a waiting core really wakes.
test "in whatever order the cores run, a batch ends with each picture's own answers"
    with scenarios {
  set_time_limit(120s)
  scenarios.run(main, autostart: false, settings: ["STET_CORES={each(1, 2, 3)}"], () => {
    // Every third picture is cut short.
    for number in 1..=7 {
      write_file(
        "{number}.pgm",
        slide_of(number).first_items(if number % 3 == 0 { 99 } else { 9999 }),
      )
    }

    simulate(only: [], () => {
      result = run_command("1.pgm 2.pgm 3.pgm 4.pgm 5.pgm 6.pgm 7.pgm -o out")
      expect result == CommandResult {
        exit_code: 1,
        stdout: [1, 2, 4, 5, 7]
          .map(number => {
            "{number}.pgm: {number.with_noun("cell", "cells")} counted, 0 clumps set aside\n"
          })
          .join(""),
        stderr: [3, 6].map(number => "cellcount: {number}.pgm: the file is cut short\n").join(""),
      }
    })

    for number in 1..=7 {
      sheet = read_file("out/{number}-sheet.txt")
      if number % 3 == 0 {
        expect sheet is none
      } else {
        expect sheet?.starts_with("Answer sheet for {number}.pgm\n\nCells counted: {number}\n")
          == true
        expect read_file("out/{number}-cells.csv")?.lines().size == number + 1
        expect png.decode(scenarios.read_file_bytes("out/{number}-marked.png") else []).width
          == 20 * number
      }
    }
  })
}

test "a picture that an earlier one's answers create is counted in its turn" with scenarios {
  with_tool(() => {
    result = run_command("a.pgm out/a-marked.png -o out")
    expect result.exit_code == 0 and result.stdout.contains("\na-marked.png: ")
  })
}

test "the answers overwrite neither a picture nor each other" with scenarios {
  with_tool(() => {
    write_file("A.ppm", sample_slide())
    twins = run_command("a.pgm A.ppm -o out")
    expect twins.exit_code == 2 and twins.stderr.contains("would share the answers for A")

    write_file("a-sheet.txt", sample_slide())
    overwrite = run_command("a.pgm a-sheet.txt -o .")
    expect overwrite.exit_code == 2 and overwrite.stderr.contains("would overwrite a-sheet.txt")
    expect read_file("a-cells.csv") is none
  })
}

// A Mac's disk takes each of these pairs for one name.
test "pictures whose names are one word, typed in two ways, would share their answers"
    with scenarios {
  (one, other) = each(("\u{623}1", "\u{627}\u{654}1"), ("\u{e9}", "E\u{301}"), ("οδοσ", "ΟΔΟΣ"))
  with_tool(() => {
    for name in ["{one}.pgm", "{other}.ppm"] { write_file(name, sample_slide()) }
    twins = run_command("{one}.pgm {other}.ppm -o out")
    expect twins.exit_code == 2 and twins.stderr.contains("would share the answers")
  })
}

test "a wrong option is refused" with scenarios {
  with_tool(() => {
    for wrong in [
      "--grid 0", "--grid nan", "--min-diameter 3", "--min-diameter 61", "--scale 0", "--cells red",
    ] {
      expect run_command("a.pgm -o out {wrong}").exit_code == 2
    }

    expect run_command("-o out").exit_code == 2
    expect run_command("--help").stdout.contains("usage")
  })
}

test "answers that can't be saved end the run with 3" with scenarios {
  with_tool(() => {
    scenarios.set_disk_fault(:full, checks_next_run: false)
    result = run_command("a.pgm -o out")
    expect result.exit_code == 3 and result.stdout.is_empty()
  })
}

// Slides that were painted as examples, so their answers are known.
const painted_slides = embed "../test/slides/"

// Counts one of them, and expects this summary.
fn expect_count(name: Str, summary: Str, options: Str = "") {
  slide = painted_slides.first_where(file => file.0 == name) else panic("no such slide")
  write_file(name, slide.1)
  expect run_command("{name} --out answers{options}")
    == CommandResult { stdout: "{name}: {summary} set aside\n" }
}

test "a pair is a clump when a line passes where its cells meet" with scenarios {
  with_tool(() => {
    expect_count("pair-on-line.pgm", "0 cells counted, 1 clump")
    expect_count("pair-and-cell.pgm", "1 cell counted, 1 clump")
  })
}

test "a small pair, a tight row and a wide strip are each a clump" with scenarios {
  name = each("small-pair.pgm", "row.pgm", "strips.pgm")
  with_tool(() => expect_count(name, "0 cells counted, 1 clump"))
}

test "a cell that's drawn as an outline is counted, and two that overlap are a clump"
    with scenarios {
  with_tool(() => {
    expect_count("outline.pgm", "1 cell counted, 0 clumps")
    expect_count("outline-size.pgm", "1 cell counted, 0 clumps", " --max-diameter 42")
    expect_count("two-outlines.pgm", "0 cells counted, 1 clump")

    row = (read_file("answers/outline-size-cells.csv") else "").lines()[1]
    diameter = row.split(',').get(2)?.to_float() else panic("a row has a diameter")
    expect diameter.is_near(40.0, 0.5)
  })
}

test "a grid that's paler than the slide is neither a cell nor a clump" with scenarios {
  squares = " --grid 80 --grid-x 40 --grid-y 40"
  (name, summary, options) = each(
    ("white-grid.pgm", "8 cells counted, 0 clumps", squares),
    ("wider-lines.pgm", "5 cells counted, 1 clump", squares),
    ("empty-chamber.pgm", "0 cells counted, 0 clumps", " --grid 40 --grid-x 20 --grid-y 20"),
    (
      "bright-cells.pgm",
      "8 cells counted, 0 clumps",
      " --grid 80 --grid-x 40 --grid-y 40 --cells bright",
    ),
    ("packed-square.pgm", "2 cells counted, 1 clump", squares),
  )

  with_tool(() => expect_count(name, summary, options))
}

test "a line along the picture's edge is just a line" with scenarios {
  (name, summary, options) = each(
    ("line-at-edge.pgm", "5 cells counted, 0 clumps", " --grid 80 --grid-x 79 --grid-y 32"),
    ("dark-line-at-edge.pgm", "0 cells counted, 0 clumps", " --grid 44 --grid-x 2 --grid-y 11"),
  )

  with_tool(() => expect_count(name, summary, options))
}

test "a white margin, caption or label, or a round field, isn't a clump" with scenarios {
  (name, summary, options) = each(
    ("margin.pgm", "8 cells counted, 1 clump", ""),
    ("caption.pgm", "9 cells counted, 0 clumps", ""),
    ("label.pgm", "9 cells counted, 0 clumps", ""),
    ("round-field.pgm", "9 cells counted, 0 clumps", " --cells bright"),
  )

  with_tool(() => expect_count(name, summary, options))
}

test "the lone cells in a shade, under a lamp or on a stain are counted" with scenarios {
  (name, summary) = each(
    ("shade.pgm", "24 cells counted, 0 clumps"),
    ("lamp.pgm", "24 cells counted, 0 clumps"),
    ("stain.pgm", "1 cell counted, 1 clump"),
  )

  with_tool(() => expect_count(name, summary))
}

test "wide, dark lines don't join the lone cells that touch them" with scenarios {
  squares = " --grid 80 --grid-x 3 --grid-y 66"
  with_tool(() => expect_count("wide-lines.pgm", "4 cells counted, 0 clumps", squares))
}

test "scratches that cross near the edge aren't cells" with scenarios {
  with_tool(() => {
    expect_count("scratches.pgm", "0 cells counted, 0 clumps")
    expect_count("scratches-and-cell.pgm", "1 cell counted, 0 clumps")
  })
}

test "a small cell over the side of a large one makes a clump, and a nucleus doesn't"
    with scenarios {
  with_tool(() => {
    expect_count("small-on-large.pgm", "0 cells counted, 1 clump")
    expect_count("small-on-medium.pgm", "0 cells counted, 1 clump")
    expect_count("nucleus.pgm", "1 cell counted, 0 clumps")
  })
}

test "outlines on a fine, dark grid are counted" with scenarios {
  with_tool(() => {
    expect_count("fine-grid.pgm", "4 cells counted, 0 clumps")
    expect run_command("fine-grid.pgm --out answers --scale 0.5 --depth 100").stdout
      == "fine-grid.pgm: 4 cells counted, 0 clumps set aside; 4,000,000 cells/mL\n"
  })
}

// Rows 2 and 3 of chamber.pgm are whole, and so are its columns 2 to 4. Of corner.pgm, only square
// 2:2 is, with two sides on the picture's edges.
fn with_chamber(scene: fn()) {
  with_tool(() => {
    for (name, contents) in painted_slides {
      if name == "chamber.pgm" or name == "corner.pgm" { write_file(name, contents) }
    }

    scene()
  })
}

const on_grid = "--out out --grid 50 --grid-x 20 --grid-y 20"
const in_chamber = "--out out --grid 50 --grid-x 20 --grid-y 20 --scale 1 --depth 100"

fn chamber_line(ending: Str) -> Text {
  "chamber.pgm: 10 cells counted, 3 clumps set aside; {ending}\n"
}

const corner_line = "corner.pgm: 3 cells counted, 0 clumps set aside; 8,000,000 cells/mL\n"

fn has_answers(stem: Str) -> Bool {
  Answer.all.any(answer => scenarios.read_file_bytes("out/{stem}{answer.suffix}") is not none)
}

test "the printed line and the sheet give the concentration" with scenarios {
  (options, ending) = each(
    ("", "at least 4,000,000 cells/mL, 2 clumps to judge"),
    ("--squares 2:4", "at least 4,000,000 cells/mL, 1 clump to judge"),
    ("--squares 2:2,3:2 --dilution 1.5", "6,000,000 cells/mL"),
  )

  with_chamber(() => {
    expect run_command("chamber.pgm {in_chamber} {options}")
      == CommandResult { stdout: chamber_line(ending) }
    expect read_file("out/chamber-sheet.txt")?.contains("\nConcentration: {ending}\n\nSETTINGS\n")
      == true
  })
}

test "the depth adds a section to the sheet, and changes nothing else" with scenarios {
  with_chamber(() => {
    saved = Answer.all.map(answer => "out/chamber{answer.suffix}")
    _ = run_command("chamber.pgm {on_grid} --scale 1")
    without = saved.map(path => scenarios.read_file_bytes(path))
    sections = (read_file(saved[2]) else "").split_text("\n\n").map(section => copy section)

    _ = run_command("chamber.pgm {in_chamber}")
    for at in 0..2 { expect scenarios.read_file_bytes(saved[at]) == without[at] }
    var more = (read_file(saved[2]) else "").split_text("\n\n").map(section => copy section)
    expect more.remove(5).starts_with("CONCENTRATION\n") and more == sections
  })
}

test "a picture without the squares gets no answers, and the others still do" with scenarios {
  with_chamber(() => {
    expect run_command("corner.pgm {in_chamber} --squares 2:1,2:2") == CommandResult {
      exit_code: 1,
      stderr: "cellcount: corner.pgm: square 2:1 isn't whole in it\n",
    }

    expect not has_answers("corner")

    expect run_command("a.pgm corner.pgm {in_chamber}") == CommandResult {
      exit_code: 1,
      stdout: corner_line,
      stderr: "cellcount: a.pgm: it has no whole square\n",
    }

    expect not has_answers("a") and has_answers("corner")
  })
}

test "a wrong option for the concentration is refused, by name" with scenarios {
  with_chamber(() => {
    for (wrong, message) in [
      ("--depth 100", "--depth needs --scale"),
      ("--scale 1 --dilution 1", "--dilution needs --depth"),
      ("--scale 1 --squares 2:2", "--squares needs --depth"),
      ("--scale 1 --verdicts notes.txt", "--verdicts needs --depth"),
      ("--scale 1 --pool", "--pool needs --depth"),
      ("--scale 1 --depth 0.9", "--depth"),
      ("--scale 1 --depth 10000.1", "--depth"),
      ("--scale 1 --depth nan", "--depth"),
      ("--scale 1 --depth 1 --dilution 0.9", "--dilution"),
      ("--scale 1 --depth 1 --dilution 1000000.1", "--dilution"),
      ("--scale 1 --depth 1 --squares 3:3-2:2", "--squares"),
    ] {
      result = run_command("corner.pgm {on_grid} {wrong}")
      expect result.exit_code == 2 and result.stderr.contains(message) and not has_answers("corner")
    }
  })
}

fn write_verdicts(lines: Str) {
  write_file("verdicts.csv", "picture,clump,row,column,x,y,cells\n{lines}")
}

fn copy_chamber(path: Str) {
  write_file(path, scenarios.read_file_bytes("chamber.pgm") else panic("it was written"))
}

test "verdicts settle the clumps, and may share one out" with scenarios {
  with_chamber(() => {
    copy_chamber("slides/chamber.pgm")
    lines = """
      picture,clump,row,column,x,y,cells
      chamber.pgm,2,3,4,142,89,2
      chamber.pgm,1,2,3,114,52,1
      chamber.pgm,1,2,4,114,52,1
      chamber.pgm,3,4,3,94,140,2

      "day 2, last.png",1,2,3,114,52,9

      """
    write_file("verdicts.csv", lines.replace("\n", "\r\n"))
    expect run_command("slides/chamber.pgm {in_chamber} --verdicts verdicts.csv")
      == CommandResult { stdout: chamber_line("6,666,667 cells/mL") }
  })
}

test "a clump may be dirt, and the scale, depth and dilution all reach the figure" with scenarios {
  with_chamber(() => {
    write_verdicts("chamber.pgm,2,3,4,142,89,0\n")
    options = "--scale 0.4 --depth 20 --dilution 2.5 --squares 2:2-3:2,3:3-3:4,2:2"
    expect run_command("chamber.pgm {on_grid} {options} --verdicts verdicts.csv")
      == CommandResult { stdout: chamber_line("234,375,000 cells/mL") }
  })
}

test "a verdict whose number has shifted refuses its picture, and earlier answers stay"
    with scenarios {
  with_chamber(() => {
    _ = run_command("chamber.pgm {in_chamber}")
    earlier = read_file("out/chamber-sheet.txt")

    write_verdicts("chamber.pgm,1,3,4,142,89,2\n")
    reason = "the verdict on line 2 doesn't fit: clump 1 is at 114, 52, and not 142, 89"
    expect run_command("chamber.pgm corner.pgm {in_chamber} --verdicts verdicts.csv")
      == CommandResult {
        exit_code: 1,
        stdout: corner_line,
        stderr: "cellcount: chamber.pgm: {reason}\n",
      }

    expect read_file("out/chamber-sheet.txt") == earlier
  })
}

test "copies of a slide that are counted at the same time each get only their own verdicts"
    with scenarios {
  with_chamber(() => {
    for name in ["b.pgm", "c.pgm"] { copy_chamber(name) }
    write_verdicts("c.pgm,1,2,4,114,52,2\nb.pgm,1,2,4,114,52,5\nChamber.pgm,1,2,4,114,52,7\n")
    result =
      run_command("b.pgm chamber.pgm c.pgm {in_chamber} --squares 2:4 --verdicts verdicts.csv")
    expect result.stdout == """
      b.pgm: 10 cells counted, 3 clumps set aside; 24,000,000 cells/mL
      chamber.pgm: 10 cells counted, 3 clumps set aside; at least 4,000,000 cells/mL, 1 clump to judge
      c.pgm: 10 cells counted, 3 clumps set aside; 12,000,000 cells/mL

      """
  })
}

test "a bad verdict file stops the run before anything is written" with scenarios {
  with_chamber(() => {
    write_verdicts("chamber.pgm,2,3,4,142,89,2\nchamber.pgm,2,3,4,142,89,3\n")
    for (file, reason) in [
      ("verdicts.csv", "verdicts.csv: line 3: it repeats the picture, clump and square of line 2"),
      (
        "notes.txt",
        "notes.txt: line 1: the headings have to be picture,clump,row,column,x,y,cells",
      ),
      ("gone.csv", `"gone.csv": no such file or folder`),
    ] {
      expect run_command("corner.pgm {in_chamber} --verdicts {file}")
        == CommandResult { exit_code: 2, stderr: "cellcount: {reason}\n" }
      expect not has_answers("corner")
    }
  })
}

test "the answers don't overwrite the verdict file" with scenarios {
  path = "out/chamber{each(Answer.all).suffix}"
  with_chamber(() => {
    write_file(path, "picture,clump,row,column,x,y,cells\n")
    result = run_command("corner.pgm chamber.pgm {in_chamber} --verdicts ./{path}")
    expect result.exit_code == 2 and result.stderr.contains("would overwrite ./{path}")
    expect read_file(path) == "picture,clump,row,column,x,y,cells\n" and not has_answers("corner")
  })
}

// Squares 2:2 and 2:3 of field.pgm are whole. So is 2:4 of empty.pgm, which has no cells.
fn with_fields(scene: fn()) {
  with_chamber(() => {
    for (name, contents) in painted_slides {
      if name == "field.pgm" or name == "empty.pgm" { write_file(name, contents) }
      if name == "corner.pgm" { write_file("cut.pgm", contents.first_items(200)) }
    }

    scene()
  })
}

const field_line = "field.pgm: 4 cells counted, 0 clumps set aside; 6,000,000 cells/mL\n"

fn answers_for(stem: Str) -> List<List<u8>> {
  Answer.all.map(answer => {
    scenarios.read_file_bytes("out/{stem}{answer.suffix}") else panic("it was saved")
  })
}

test "pooling adds one line, in either order, and changes nothing else" with scenarios {
  pooled = "Pooled from 2 pictures: 5 cells in 3 squares; 6,666,667 cells/mL\n"
  with_fields(() => {
    expect run_command("field.pgm corner.pgm {in_chamber}")
      == CommandResult { stdout: field_line + corner_line }
    without = answers_for("field") + answers_for("corner")

    expect run_command("field.pgm corner.pgm {in_chamber} --pool")
      == CommandResult { stdout: field_line + corner_line + pooled }
    expect run_command("corner.pgm field.pgm {in_chamber} --pool")
      == CommandResult { stdout: corner_line + field_line + pooled }
    expect answers_for("field") + answers_for("corner") == without
    expect run_command("--help").stdout.contains("\n  --pool  ")
  })
}

test "a single picture is pooled too" with scenarios {
  with_fields(() => {
    expect run_command("field.pgm {in_chamber} --pool --squares 2:3") == CommandResult {
      stdout: """
        field.pgm: 4 cells counted, 0 clumps set aside; 4,000,000 cells/mL
        Pooled from 1 picture: 1 cell in 1 square; 4,000,000 cells/mL

        """,
    }
  })
}

test "empty squares are pooled, and the scale, depth and dilution reach the figure" with scenarios {
  options = "--scale 0.4 --depth 20 --dilution 2.5 --squares 2:2"
  with_fields(() => {
    expect run_command("--pool field.pgm empty.pgm corner.pgm {on_grid} {options}")
      == CommandResult {
        stdout: """
          field.pgm: 4 cells counted, 0 clumps set aside; 625,000,000 cells/mL
          empty.pgm: 0 cells counted, 0 clumps set aside; 0 cells/mL
          corner.pgm: 3 cells counted, 0 clumps set aside; 625,000,000 cells/mL
          Pooled from 3 pictures: 4 cells in 3 squares; 416,666,667 cells/mL

          """,
      }
  })
}

test "the pooled figure is a lower bound until the clumps are judged" with scenarios {
  with_fields(() => {
    expect run_command("chamber.pgm corner.pgm {in_chamber} --pool") == CommandResult {
      stdout: chamber_line("at least 4,000,000 cells/mL, 2 clumps to judge")
        + corner_line
        + "Pooled from 2 pictures: 8 cells in 7 squares; "
        + "at least 4,571,429 cells/mL, 2 clumps to judge\n",
    }

    write_verdicts("""
      chamber.pgm,1,2,3,114,52,1
      chamber.pgm,1,2,4,114,52,1
      chamber.pgm,2,3,4,142,89,2
      chamber.pgm,3,4,3,94,140,2

      """)
    expect run_command("corner.pgm chamber.pgm {in_chamber} --pool --verdicts verdicts.csv")
      == CommandResult {
        stdout: corner_line
          + chamber_line("6,666,667 cells/mL")
          + "Pooled from 2 pictures: 12 cells in 7 squares; 6,857,143 cells/mL\n",
      }
  })
}

test "a refused picture isn't pooled, even if it has an earlier sheet" with scenarios {
  refusals = """
    cellcount: cut.pgm: the file is cut short
    cellcount: corner.pgm: square 2:3 isn't whole in it

    """
  with_fields(() => {
    expect run_command("corner.pgm {in_chamber}").exit_code == 0
    expect run_command(
      "field.pgm cut.pgm empty.pgm corner.pgm {in_chamber} --pool --squares 2:2-2:3"
    )
      == CommandResult {
        exit_code: 1,
        stdout: field_line
          + "empty.pgm: 0 cells counted, 0 clumps set aside; 0 cells/mL\n"
          + "Pooled from 2 pictures: 3 cells in 4 squares; 3,000,000 cells/mL\n",
        stderr: refusals,
      }

    expect run_command("cut.pgm corner.pgm {in_chamber} --pool --squares 2:3")
      == CommandResult { exit_code: 1, stderr: refusals }
  })
}

test "nothing is pooled if a later picture's answers can't be saved" with scenarios {
  with_fields(() => {
    write_file("out/corner-sheet.txt/in-the-way", "")
    result = run_command("field.pgm corner.pgm {in_chamber} --pool")
    expect result.exit_code == 3 and result.stdout == field_line
  })
}

test "a picture that's only found in its turn is pooled once" with scenarios {
  with_fields(() => {
    result = run_command("empty.pgm out/empty-marked.png {in_chamber} --contrast 255 --pool")
    expect result.exit_code == 0
    expect result.stdout.ends_with("\nPooled from 2 pictures: 0 cells in 6 squares; 0 cells/mL\n")
  })
}

test "in whatever order the cores run, each printed picture is pooled once" with scenarios {
  set_time_limit(120s)
  scenarios.run(main, autostart: false, settings: ["STET_CORES={each(1, 3)}"], () => {
    for number in [1, 2, 4] { write_file("{number}.pgm", slide_of(number)) }
    simulate(only: [], () => {
      result = run_command("4.pgm 3.pgm 1.pgm 2.pgm -o out --grid 20 --scale 5 --depth 100 --pool")
      expect result.exit_code == 1
      expect result.stdout.lines()[3..]
        == ["Pooled from 3 pictures: 7 cells in 7 squares; 1,000,000 cells/mL"]
    })
  })
}
