// Runs the command on pictures that can't be read.
import server/scenarios { CommandResult, read_file, run_command, write_file }
import ../main { sample_sheet, sample_summary, with_tool }
import ../picture

test "a bad picture gets no sheet, and the others still do" with scenarios {
  with_tool(() => {
    expect run_command("notes.txt gone.png a.pgm -o out") == CommandResult {
      exit_code: 1,
      stdout: sample_summary,
      stderr: """
        cellcount: notes.txt: it isn't a PNG, or a binary PGM or PPM picture
        cellcount: "gone.png": no such file or folder

        """,
    }

    expect read_file("out/notes-sheet.txt") is none and sample_sheet().contains("Cells counted: 3")
  })
}

const sample_png: [u8] = embed "../../test/pictures/rgb8.png"

// A file is decoded as it's read, which the tests of png.stet don't cover.
test "a damaged PNG is refused with a reason, and its earlier answers stay" with scenarios {
  at = each(8, 20, 45, sample_png.size / 2, sample_png.size - 14, sample_png.size - 1)
  var damaged = copy sample_png
  if each(true, false) { damaged.truncate(at) } else { damaged[at] ^= 0x10 }
  with_tool(() => {
    write_file("b.png", sample_png)
    expect run_command("b.png -o out --grid 7").exit_code == 0
    earlier = read_file("out/b-sheet.txt")

    write_file("b.png", damaged)
    result = run_command("b.png -o out")
    expect result.exit_code == 1 and result.stdout.is_empty()
    expect picture.Problem.all.any(
      problem => result.stderr == "cellcount: b.png: {problem.message}\n"
    )
    expect read_file("out/b-sheet.txt") == earlier
  })
}
