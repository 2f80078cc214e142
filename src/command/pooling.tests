// Runs the command with --pool.
import server/scenarios { CommandResult, run_command, write_file }
import ../file_names { Answer }
import ../main {
  chamber_line, corner_line, in_chamber, on_grid, painted_slide, slide_of, with_chamber, with_cores,
  with_tool, write_verdicts,
}

// Squares 2:2 and 2:3 of field.pgm are whole. So is 2:4 of empty.pgm, which has no cells.
fn with_fields(scene: fn()) {
  with_chamber(() => {
    for name in ["field.pgm", "empty.pgm"] { write_file(name, painted_slide(name)) }
    write_file("cut.pgm", painted_slide("corner.pgm").first_items(200))
    scene()
  })
}

const field_line = "field.pgm: 4 cells counted, 0 clumps set aside; 6,000,000 cells/mL\n"

fn answers_for(stem: Str) -> List<List<u8>> {
  Answer.all.map(answer => {
    scenarios.read_file_bytes("out/{stem}{answer.suffix}") else panic("it was saved")
  })
}

test "pooling adds one line, in either order, and changes nothing else" with scenarios {
  pooled = "Pooled from 2 pictures: 5 cells in 3 squares; 6,666,667 cells/mL\n"
  with_fields(() => {
    expect run_command("field.pgm corner.pgm {in_chamber}")
      == CommandResult { stdout: field_line + corner_line }
    without = answers_for("field") + answers_for("corner")

    expect run_command("field.pgm corner.pgm {in_chamber} --pool")
      == CommandResult { stdout: field_line + corner_line + pooled }
    expect run_command("corner.pgm field.pgm {in_chamber} --pool")
      == CommandResult { stdout: corner_line + field_line + pooled }
    expect answers_for("field") + answers_for("corner") == without
    expect run_command("--help").stdout.contains("\n  --pool  ")
  })
}

test "a single picture is pooled too" with scenarios {
  with_fields(() => {
    expect run_command("field.pgm {in_chamber} --pool --squares 2:3") == CommandResult {
      stdout: """
        field.pgm: 4 cells counted, 0 clumps set aside; 4,000,000 cells/mL
        Pooled from 1 picture: 1 cell in 1 square; 4,000,000 cells/mL

        """,
    }
  })
}

test "empty squares are pooled, and the scale, depth and dilution reach the figure" with scenarios {
  options = "--scale 0.4 --depth 20 --dilution 2.5 --squares 2:2"
  with_fields(() => {
    expect run_command("--pool field.pgm empty.pgm corner.pgm {on_grid} {options}")
      == CommandResult {
        stdout: """
          field.pgm: 4 cells counted, 0 clumps set aside; 625,000,000 cells/mL
          empty.pgm: 0 cells counted, 0 clumps set aside; 0 cells/mL
          corner.pgm: 3 cells counted, 0 clumps set aside; 625,000,000 cells/mL
          Pooled from 3 pictures: 4 cells in 3 squares; 416,666,667 cells/mL

          """,
      }
  })
}

test "the pooled figure is a lower bound until the clumps are judged" with scenarios {
  with_fields(() => {
    expect run_command("chamber.pgm corner.pgm {in_chamber} --pool") == CommandResult {
      stdout: chamber_line("at least 4,000,000 cells/mL, 2 clumps to judge")
        + corner_line
        + "Pooled from 2 pictures: 8 cells in 7 squares; "
        + "at least 4,571,429 cells/mL, 2 clumps to judge\n",
    }

    write_verdicts("""
      chamber.pgm,1,2,3,114,52,1
      chamber.pgm,1,2,4,114,52,1
      chamber.pgm,2,3,4,142,89,2
      chamber.pgm,3,4,3,94,140,2

      """)
    expect run_command("corner.pgm chamber.pgm {in_chamber} --pool --verdicts verdicts.csv")
      == CommandResult {
        stdout: corner_line
          + chamber_line("6,666,667 cells/mL")
          + "Pooled from 2 pictures: 12 cells in 7 squares; 6,857,143 cells/mL\n",
      }
  })
}

test "a refused picture isn't pooled, even if it has an earlier sheet" with scenarios {
  refusals = """
    cellcount: cut.pgm: the file is cut short
    cellcount: corner.pgm: square 2:3 isn't whole in it

    """
  with_fields(() => {
    expect run_command("corner.pgm {in_chamber}").exit_code == 0
    expect run_command(
      "field.pgm cut.pgm empty.pgm corner.pgm {in_chamber} --pool --squares 2:2-2:3"
    )
      == CommandResult {
        exit_code: 1,
        stdout: field_line
          + "empty.pgm: 0 cells counted, 0 clumps set aside; 0 cells/mL\n"
          + "Pooled from 2 pictures: 3 cells in 4 squares; 3,000,000 cells/mL\n",
        stderr: refusals,
      }

    expect run_command("cut.pgm corner.pgm {in_chamber} --pool --squares 2:3")
      == CommandResult { exit_code: 1, stderr: refusals }
  })
}

test "nothing is pooled if a later picture's answers can't be saved" with scenarios {
  with_fields(() => {
    write_file("out/corner-sheet.txt/in-the-way", "")
    result = run_command("field.pgm corner.pgm {in_chamber} --pool")
    expect result.exit_code == 3 and result.stdout == field_line
  })
}

test "a failed save is named, and neither a later picture's line nor the pooled one follows"
    with scenarios {
  options = "--out answers --grid 40 --scale 1 --depth 100 --pool"
  with_tool(() => {
    for stem in ["first", "second", "third"] {
      write_file("{stem}.pgm", painted_slide("one-cell.pgm"))
    }

    write_file("answers/second-sheet.txt/keep.txt", "in the way\n")
    result = run_command("first.pgm second.pgm third.pgm {options}")
    expect result.exit_code == 3 and result.stderr.contains("second-sheet.txt")
    expect result.stdout == "first.pgm: 1 cell counted, 0 clumps set aside; 6,250,000 cells/mL\n"
  })
}

test "a picture that's only found in its turn is pooled once" with scenarios {
  with_fields(() => {
    result = run_command("empty.pgm out/empty-marked.png {in_chamber} --contrast 255 --pool")
    expect result.exit_code == 0
    expect result.stdout.ends_with("\nPooled from 2 pictures: 0 cells in 6 squares; 0 cells/mL\n")
  })
}

test "in whatever order the cores run, each printed picture is pooled once" with scenarios {
  set_time_limit(120s)
  with_cores(each(1, 3), () => {
    for number in [1, 2, 4] { write_file("{number}.pgm", slide_of(number)) }
    simulate(only: [], () => {
      result = run_command("4.pgm 3.pgm 1.pgm 2.pgm -o out --grid 20 --scale 5 --depth 100 --pool")
      expect result.exit_code == 1
      expect result.stdout.lines()[3..]
        == ["Pooled from 3 pictures: 7 cells in 7 squares; 1,000,000 cells/mL"]
    })
  })
}
