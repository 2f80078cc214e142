// Runs the command with a file of the teacher's verdicts.
import server/scenarios { CommandResult, read_file, run_command, write_file }
import ../file_names { Answer }
import ../main {
  chamber_line, corner_line, has_answers, in_chamber, on_grid, with_chamber, write_verdicts,
}

fn copy_chamber(path: Str) {
  write_file(path, scenarios.read_file_bytes("chamber.pgm") else panic("it was written"))
}

test "verdicts settle the clumps, and may share one out" with scenarios {
  with_chamber(() => {
    copy_chamber("slides/chamber.pgm")
    lines = """
      picture,clump,row,column,x,y,cells
      chamber.pgm,2,3,4,142,89,2
      chamber.pgm,1,2,3,114,52,1
      chamber.pgm,1,2,4,114,52,1
      chamber.pgm,3,4,3,94,140,2

      "day 2, last.png",1,2,3,114,52,9

      """
    write_file("verdicts.csv", lines.replace("\n", "\r\n"))
    expect run_command("slides/chamber.pgm {in_chamber} --verdicts verdicts.csv")
      == CommandResult { stdout: chamber_line("6,666,667 cells/mL") }
  })
}

test "a clump may be dirt, and the scale, depth and dilution all reach the figure" with scenarios {
  with_chamber(() => {
    write_verdicts("chamber.pgm,2,3,4,142,89,0\n")
    options = "--scale 0.4 --depth 20 --dilution 2.5 --squares 2:2-3:2,3:3-3:4,2:2"
    expect run_command("chamber.pgm {on_grid} {options} --verdicts verdicts.csv")
      == CommandResult { stdout: chamber_line("234,375,000 cells/mL") }
  })
}

test "a verdict whose number has shifted refuses its picture, and earlier answers stay"
    with scenarios {
  with_chamber(() => {
    _ = run_command("chamber.pgm {in_chamber}")
    earlier = read_file("out/chamber-sheet.txt")

    write_verdicts("chamber.pgm,1,3,4,142,89,2\n")
    reason = "the verdict on line 2 doesn't fit: clump 1 is at 114, 52, and not 142, 89"
    expect run_command("chamber.pgm corner.pgm {in_chamber} --verdicts verdicts.csv")
      == CommandResult {
        exit_code: 1,
        stdout: corner_line,
        stderr: "cellcount: chamber.pgm: {reason}\n",
      }

    expect read_file("out/chamber-sheet.txt") == earlier
  })
}

test "copies of a slide that are counted at the same time each get only their own verdicts"
    with scenarios {
  with_chamber(() => {
    for name in ["b.pgm", "c.pgm"] { copy_chamber(name) }
    write_verdicts("c.pgm,1,2,4,114,52,2\nb.pgm,1,2,4,114,52,5\nChamber.pgm,1,2,4,114,52,7\n")
    result =
      run_command("b.pgm chamber.pgm c.pgm {in_chamber} --squares 2:4 --verdicts verdicts.csv")
    expect result.stdout == """
      b.pgm: 10 cells counted, 3 clumps set aside; 24,000,000 cells/mL
      chamber.pgm: 10 cells counted, 3 clumps set aside; at least 4,000,000 cells/mL, 1 clump to judge
      c.pgm: 10 cells counted, 3 clumps set aside; 12,000,000 cells/mL

      """
  })
}

test "a bad verdict file stops the run before anything is written" with scenarios {
  with_chamber(() => {
    write_verdicts("chamber.pgm,2,3,4,142,89,2\nchamber.pgm,2,3,4,142,89,3\n")
    for (file, reason) in [
      ("verdicts.csv", "verdicts.csv: line 3: it repeats the picture, clump and square of line 2"),
      (
        "notes.txt",
        "notes.txt: line 1: the headings have to be picture,clump,row,column,x,y,cells",
      ),
      ("gone.csv", `"gone.csv": no such file or folder`),
    ] {
      expect run_command("corner.pgm {in_chamber} --verdicts {file}")
        == CommandResult { exit_code: 2, stderr: "cellcount: {reason}\n" }
      expect not has_answers("corner")
    }
  })
}

test "the answers don't overwrite the verdict file" with scenarios {
  path = "out/chamber{each(Answer.all).suffix}"
  with_chamber(() => {
    write_file(path, "picture,clump,row,column,x,y,cells\n")
    result = run_command("corner.pgm chamber.pgm {in_chamber} --verdicts ./{path}")
    expect result.exit_code == 2 and result.stderr.contains("would overwrite ./{path}")
    expect read_file(path) == "picture,clump,row,column,x,y,cells\n" and not has_answers("corner")
  })
}
