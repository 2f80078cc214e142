// Runs the command with the options for the grid and the search, right and wrong.
import server/scenarios { CommandResult, read_file, run_command, write_file }
import ../main { sample_sheet, sample_slide, sample_summary, with_tool }
import ../slides { Slide }

test "the options reach the count" with scenarios {
  with_tool(() => {
    _ = run_command("a.pgm -o out --grid 70 --grid-x 30 --grid-y 5 --scale 0.5")
    expect sample_sheet().contains("    1  0  0      0\n    2  1  2      3\n")
    expect sample_sheet().contains("6.00   6.50      3  ###\n")
    expect sample_sheet().ends_with("corner is at -40, -65. A pixel is 0.5 µm.\n")
    expect run_command("a.pgm -o out --contrast 100").stdout.contains(" 0 cells counted, 0 clumps")
    expect run_command("a.pgm -o out --min-diameter 14").stdout.contains(" 0 cells counted")
    expect run_command("a.pgm -o out --max-diameter 11").stdout
      .contains(" 0 cells counted, 4 clumps")
  })
}

test "bright cells are counted as their negative is, and the tolerance reaches the count"
    with scenarios {
  with_tool(() => {
    _ = run_command("a.pgm -o dark")
    (header, grays) = (sample_slide().first_items(14), sample_slide().last_items(6000))
    write_file("a.pgm", concat([header, grays.map(gray => 255 - gray)]))
    expect run_command("a.pgm -o out --cells bright") == CommandResult { stdout: sample_summary }
    expect read_file("out/a-cells.csv") == read_file("dark/a-cells.csv")

    var oval = Slide(60, 60)
    oval.stroke((28.0, 30.0), (32.0, 30.0), 8.0)
    write_file("b.pgm", concat(["P5 60 60 255\n", oval.photo().pixels]))
    expect run_command("b.pgm -o out").stdout.contains(" 0 cells counted, 1 clump ")
    expect run_command("b.pgm -o out --tolerance 12").stdout.contains(" 1 cell counted, 0 clumps ")
  })
}

test "a wrong option is refused" with scenarios {
  with_tool(() => {
    for wrong in [
      "--grid 0", "--grid nan", "--min-diameter 3", "--min-diameter 61", "--scale 0", "--cells red",
    ] {
      expect run_command("a.pgm -o out {wrong}").exit_code == 2
    }

    expect run_command("-o out").exit_code == 2
    expect run_command("--help").stdout.contains("usage")
  })
}
