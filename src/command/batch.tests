// Runs the command on several pictures at once.
import server/scenarios { CommandResult, read_file, run_command, write_file }
import ../file_names { Answer }
import ../main { slide_of, with_cores, with_tool }
import ../png
import ../slides { Slide }

test "pictures that are counted at the same time are reported in order, each with its own answers"
    with scenarios {
  with_tool(() => {
    var names = List<Text>(), expected = ""
    for number in 1..=9 {
      // The first is the slowest.
      var slide = Slide(30 * number, 400 / number)
      for at in 0..number { slide.disc(15.0 + 30.0 * F64(at), 20.0, 7.0) }
      write_file("{number}.pgm", concat([
        "P5 {30 * number} {400 / number} 255\n",
        slide.photo().pixels,
      ]))
      names.push("{number}.pgm")
      expected.add(
        "{number}.pgm: {number.with_noun("cell", "cells")} counted, 0 clumps set aside\n"
      )
    }

    expect run_command("{names.join(" ")} -o out") == CommandResult { stdout: expected }
    for number in 1..=9 {
      expect read_file("out/{number}-cells.csv")?.lines().size == number + 1
    }
  })
}

// The agenda is proved, but not the lock around it, or that a waiting core really wakes.
test "in whatever order the cores run, a batch ends with each picture's own answers"
    with scenarios {
  set_time_limit(120s)
  with_cores(each(1, 2, 3), () => {
    // Every third picture is cut short.
    for number in 1..=7 {
      write_file(
        "{number}.pgm",
        slide_of(number).first_items(if number % 3 == 0 { 99 } else { 9999 }),
      )
    }

    simulate(only: [], () => {
      result = run_command("1.pgm 2.pgm 3.pgm 4.pgm 5.pgm 6.pgm 7.pgm -o out")
      expect result == CommandResult {
        exit_code: 1,
        stdout: [1, 2, 4, 5, 7]
          .map(number => {
            "{number}.pgm: {number.with_noun("cell", "cells")} counted, 0 clumps set aside\n"
          })
          .join(""),
        stderr: [3, 6].map(number => "cellcount: {number}.pgm: the file is cut short\n").join(""),
      }
    })

    for number in 1..=7 {
      sheet = read_file("out/{number}-sheet.txt")
      if number % 3 == 0 {
        expect sheet is none
      } else {
        expect sheet?.starts_with("Answer sheet for {number}.pgm\n\nCells counted: {number}\n")
          == true
        expect read_file("out/{number}-cells.csv")?.lines().size == number + 1
        expect png.decode(scenarios.read_file_bytes("out/{number}-marked.png") else []).width
          == 20 * number
      }
    }
  })
}

test "a picture that an earlier one's answers create is counted in its turn" with scenarios {
  with_tool(() => {
    result = run_command("a.pgm out/a-marked.png -o out")
    expect result.exit_code == 0 and result.stdout.contains("\na-marked.png: ")
  })
}
