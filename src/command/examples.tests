// Runs the command on the painted slides in test/slides/.
import server/scenarios { CommandResult, read_file, run_command, write_file }
import ../main { painted_slide, with_tool }

// Counts one of them, and expects this summary.
fn expect_count(name: Str, summary: Str, options: Str = "") {
  write_file(name, painted_slide(name))
  expect run_command("{name} --out answers{options}")
    == CommandResult { stdout: "{name}: {summary} set aside\n" }
}

test "a spot under the smallest diameter is ignored, and one over the largest is set aside"
    with scenarios {
  options = " --min-diameter 16 --max-diameter 36"
  with_tool(() => expect_count("sizes.pgm", "1 cell counted, 1 clump", options))
}

test "a spot that's fainter than the contrast is ignored" with scenarios {
  with_tool(() => expect_count("faint.pgm", "1 cell counted, 0 clumps", " --contrast 60"))
}

test "an oval is a cell within the tolerance, and a clump beyond it" with scenarios {
  with_tool(() => expect_count("ovals.pgm", "1 cell counted, 1 clump", " --tolerance 12"))
}

test "colored cells are counted by their grays" with scenarios {
  with_tool(() => expect_count("colors.ppm", "3 cells counted, 0 clumps"))
}

test "a cell that the edge cuts is counted by its center, and a broken rim is set aside"
    with scenarios {
  with_tool(() => {
    for name in ["cut-by-edge.pgm", "broken-rims.pgm"] { write_file(name, painted_slide(name)) }
    expect run_command("cut-by-edge.pgm broken-rims.pgm --out answers") == CommandResult {
      stdout: """
        cut-by-edge.pgm: 1 cell counted, 0 clumps set aside
        broken-rims.pgm: 0 cells counted, 1 clump set aside

        """,
    }
  })
}

test "a cell that's drawn as an outline is counted, and two that overlap are a clump"
    with scenarios {
  with_tool(() => {
    expect_count("outline.pgm", "1 cell counted, 0 clumps")
    expect_count("outline-size.pgm", "1 cell counted, 0 clumps", " --max-diameter 42")
    expect_count("two-outlines.pgm", "0 cells counted, 1 clump")

    row = (read_file("answers/outline-size-cells.csv") else "").lines()[1]
    diameter = row.split(',').get(2)?.to_float() else panic("a row has a diameter")
    expect diameter.is_near(40.0, 0.5)
  })
}

test "a small pair, a tight row and a wide strip are each a clump" with scenarios {
  name = each("small-pair.pgm", "row.pgm", "strips.pgm")
  with_tool(() => expect_count(name, "0 cells counted, 1 clump"))
}

test "a small cell over the side of a large one makes a clump, and a nucleus doesn't"
    with scenarios {
  with_tool(() => {
    expect_count("small-on-large.pgm", "0 cells counted, 1 clump")
    expect_count("small-on-medium.pgm", "0 cells counted, 1 clump")
    expect_count("nucleus.pgm", "1 cell counted, 0 clumps")
  })
}

test "a pair is a clump when a line passes where its cells meet" with scenarios {
  with_tool(() => {
    expect_count("pair-on-line.pgm", "0 cells counted, 1 clump")
    expect_count("pair-and-cell.pgm", "1 cell counted, 1 clump")
  })
}

test "a grid that's paler than the slide is neither a cell nor a clump" with scenarios {
  squares = " --grid 80 --grid-x 40 --grid-y 40"
  (name, summary, options) = each(
    ("white-grid.pgm", "8 cells counted, 0 clumps", squares),
    ("wider-lines.pgm", "5 cells counted, 1 clump", squares),
    ("empty-chamber.pgm", "0 cells counted, 0 clumps", " --grid 40 --grid-x 20 --grid-y 20"),
    (
      "bright-cells.pgm",
      "8 cells counted, 0 clumps",
      " --grid 80 --grid-x 40 --grid-y 40 --cells bright",
    ),
    ("packed-square.pgm", "2 cells counted, 1 clump", squares),
  )

  with_tool(() => expect_count(name, summary, options))
}

test "a line along the picture's edge is just a line" with scenarios {
  (name, summary, options) = each(
    ("line-at-edge.pgm", "5 cells counted, 0 clumps", " --grid 80 --grid-x 79 --grid-y 32"),
    ("dark-line-at-edge.pgm", "0 cells counted, 0 clumps", " --grid 44 --grid-x 2 --grid-y 11"),
  )

  with_tool(() => expect_count(name, summary, options))
}

test "wide, dark lines don't join the lone cells that touch them" with scenarios {
  squares = " --grid 80 --grid-x 3 --grid-y 66"
  with_tool(() => expect_count("wide-lines.pgm", "4 cells counted, 0 clumps", squares))
}

test "outlines on a fine, dark grid are counted" with scenarios {
  with_tool(() => {
    expect_count("fine-grid.pgm", "4 cells counted, 0 clumps")
    expect run_command("fine-grid.pgm --out answers --scale 0.5 --depth 100").stdout
      == "fine-grid.pgm: 4 cells counted, 0 clumps set aside; 4,000,000 cells/mL\n"
  })
}

test "scratches that cross near the edge aren't cells" with scenarios {
  with_tool(() => {
    expect_count("scratches.pgm", "0 cells counted, 0 clumps")
    expect_count("scratches-and-cell.pgm", "1 cell counted, 0 clumps")
  })
}

test "a white margin, caption or label, or a round field, isn't a clump" with scenarios {
  (name, summary, options) = each(
    ("margin.pgm", "8 cells counted, 1 clump", ""),
    ("caption.pgm", "9 cells counted, 0 clumps", ""),
    ("label.pgm", "9 cells counted, 0 clumps", ""),
    ("round-field.pgm", "9 cells counted, 0 clumps", " --cells bright"),
  )

  with_tool(() => expect_count(name, summary, options))
}

test "the lone cells in a shade, under a lamp or on a stain are counted" with scenarios {
  (name, summary) = each(
    ("shade.pgm", "24 cells counted, 0 clumps"),
    ("lamp.pgm", "24 cells counted, 0 clumps"),
    ("stain.pgm", "1 cell counted, 1 clump"),
  )

  with_tool(() => expect_count(name, summary))
}
