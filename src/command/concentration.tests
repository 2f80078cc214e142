// Runs the command with --depth, for the concentration.
import server/scenarios { CommandResult, read_file, run_command, write_file }
import ../file_names { Answer }
import ../main {
  chamber_line, corner_line, has_answers, in_chamber, on_grid, painted_slide, with_chamber,
  with_tool,
}

test "the printed line and the sheet give the concentration" with scenarios {
  (options, ending) = each(
    ("", "at least 4,000,000 cells/mL, 2 clumps to judge"),
    ("--squares 2:4", "at least 4,000,000 cells/mL, 1 clump to judge"),
    ("--squares 2:2,3:2 --dilution 1.5", "6,000,000 cells/mL"),
  )

  with_chamber(() => {
    expect run_command("chamber.pgm {in_chamber} {options}")
      == CommandResult { stdout: chamber_line(ending) }
    expect read_file("out/chamber-sheet.txt")?.contains("\nConcentration: {ending}\n\nSETTINGS\n")
      == true
  })
}

test "a cell at a crossing counts in the square below and to the right" with scenarios {
  options = "--grid 50 --scale 1 --depth 100 --squares 2:2"
  with_tool(() => {
    write_file("at-crossing.pgm", painted_slide("at-crossing.pgm"))
    expect run_command("at-crossing.pgm --out answers {options}") == CommandResult {
      stdout: "at-crossing.pgm: 3 cells counted, 0 clumps set aside; 4,000,000 cells/mL\n",
    }
  })
}

test "the depth adds a section to the sheet, and changes nothing else" with scenarios {
  with_chamber(() => {
    saved = Answer.all.map(answer => "out/chamber{answer.suffix}")
    _ = run_command("chamber.pgm {on_grid} --scale 1")
    without = saved.map(path => scenarios.read_file_bytes(path))
    sections = (read_file(saved[2]) else "").split_text("\n\n").map(section => copy section)

    _ = run_command("chamber.pgm {in_chamber}")
    for at in 0..2 { expect scenarios.read_file_bytes(saved[at]) == without[at] }
    var more = (read_file(saved[2]) else "").split_text("\n\n").map(section => copy section)
    expect more.remove(5).starts_with("CONCENTRATION\n") and more == sections
  })
}

test "a picture without the squares gets no answers, and the others still do" with scenarios {
  with_chamber(() => {
    expect run_command("corner.pgm {in_chamber} --squares 2:1,2:2") == CommandResult {
      exit_code: 1,
      stderr: "cellcount: corner.pgm: square 2:1 isn't whole in it\n",
    }

    expect not has_answers("corner")

    expect run_command("a.pgm corner.pgm {in_chamber}") == CommandResult {
      exit_code: 1,
      stdout: corner_line,
      stderr: "cellcount: a.pgm: it has no whole square\n",
    }

    expect not has_answers("a") and has_answers("corner")
  })
}

test "a wrong option for the concentration is refused, by name" with scenarios {
  with_chamber(() => {
    for (wrong, message) in [
      ("--depth 100", "--depth needs --scale"),
      ("--scale 1 --dilution 1", "--dilution needs --depth"),
      ("--scale 1 --squares 2:2", "--squares needs --depth"),
      ("--scale 1 --verdicts notes.txt", "--verdicts needs --depth"),
      ("--scale 1 --pool", "--pool needs --depth"),
      ("--scale 1 --depth 0.9", "--depth"),
      ("--scale 1 --depth 10000.1", "--depth"),
      ("--scale 1 --depth nan", "--depth"),
      ("--scale 1 --depth 1 --dilution 0.9", "--dilution"),
      ("--scale 1 --depth 1 --dilution 1000000.1", "--dilution"),
      ("--scale 1 --depth 1 --squares 3:3-2:2", "--squares"),
    ] {
      result = run_command("corner.pgm {on_grid} {wrong}")
      expect result.exit_code == 2 and result.stderr.contains(message) and not has_answers("corner")
    }
  })
}
