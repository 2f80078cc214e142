// Runs the command to see what it saves, and what it won't overwrite.
import server/scenarios { CommandResult, read_file, run_command, write_file }
import ../main { painted_slide, sample_sheet, sample_slide, sample_summary, with_tool }
import ../png

test "a picture gets a sheet, a list of its cells and a marked copy" with scenarios {
  with_tool(() => {
    expect run_command("a.pgm --out out --grid 50") == CommandResult { stdout: sample_summary }
    expect sample_sheet().contains("    1  1  2      3\n    2  0  0      0\nTotal  1  2      3\n")
    expect sample_sheet().contains("12.00  13.00      3  ###\n")
    expect read_file("out/a-cells.csv")?.lines().size == 4
    expect png.decode(scenarios.read_file_bytes("out/a-marked.png") else []).width == 100
  })
}

test "the answers overwrite neither a picture nor each other" with scenarios {
  with_tool(() => {
    write_file("A.ppm", sample_slide())
    twins = run_command("a.pgm A.ppm -o out")
    expect twins.exit_code == 2 and twins.stderr.contains("would share the answers for A")

    write_file("a-sheet.txt", sample_slide())
    overwrite = run_command("a.pgm a-sheet.txt -o .")
    expect overwrite.exit_code == 2 and overwrite.stderr.contains("would overwrite a-sheet.txt")
    expect read_file("a-cells.csv") is none
  })
}

test "pictures in two folders would share their answers, if their names differ only in case"
    with scenarios {
  with_tool(() => {
    for path in ["day1/slide.pgm", "day2/Slide.pgm"] {
      write_file(path, painted_slide("one-cell.pgm"))
    }

    twins = run_command("day1/slide.pgm day2/Slide.pgm --out answers")
    expect twins.exit_code == 2 and twins.stdout.is_empty()
    expect twins.stderr.contains("would share the answers for Slide")
  })
}

// A Mac's disk takes each of these pairs for one name.
test "pictures whose names are one word, typed in two ways, would share their answers"
    with scenarios {
  (one, other) = each(("\u{623}1", "\u{627}\u{654}1"), ("\u{e9}", "E\u{301}"), ("οδοσ", "ΟΔΟΣ"))
  with_tool(() => {
    for name in ["{one}.pgm", "{other}.ppm"] { write_file(name, sample_slide()) }
    twins = run_command("{one}.pgm {other}.ppm -o out")
    expect twins.exit_code == 2 and twins.stderr.contains("would share the answers")
  })
}

test "answers that can't be saved end the run with 3" with scenarios {
  with_tool(() => {
    scenarios.set_disk_fault(:full, checks_next_run: false)
    result = run_command("a.pgm -o out")
    expect result.exit_code == 3 and result.stdout.is_empty()
  })
}
