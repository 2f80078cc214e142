// Checks that the answers would overwrite nothing that the run needs, and saves them.
part of main

// Says why this run would overwrite something that it needs, if it would. Names are compared
// without their case, or how their accents are typed, as some disks do.
fn find_clash(options: Options) -> Text? {
  var inputs = Map<(Int, Int), Text>(), stems = Set<Text>()
  for file in options.pictures {
    // A picture that can't be looked at is reported when its turn comes.
    stat = io.stat(file.path()) catch _ { continue }
    if stat is some(found) { inputs[(found.device, found.inode)] = file.text() }
  }

  if options.verdicts is some(file) and io.stat(file.path()) is some(found) {
    inputs[(found.device, found.inode)] = file.text()
  }

  for file in options.pictures {
    stem = stem_of(file)

    // The slashes keep any spaces at the stem's ends in its key.
    if not stems.add(unicode.name_key("/{stem}/")) {
      return "two pictures would share the answers for {stem}"
    }

    for answer in Answer.all {
      existing = io.stat(answer_path(options, file, answer)) else continue
      if inputs.get((existing.device, existing.inode)) is some(input) {
        return "the answers would overwrite {input}"
      }
    }
  }

  none
}

// The pictures whose lines have been printed, on whichever core.
locked port Printed = Pool { add, line }

fn save(options: Options, file: cli.File, answers: Answers) {
  // Each answer goes in its own file, and the summary is only printed once all three are saved.
  claim before io.save_with(path) { path == answer_path(options, file, :marked) }
  claim before Canvas.write_png(marked) { marked == answers.marked }
  claim before io.save(path, contents) {
    (path == answer_path(options, file, :cell_list) and contents == answers.cell_list.bytes)
      or (path == answer_path(options, file, :sheet) and contents == answers.sheet.bytes)
  }

  claim before Console.print(line) {
    line == answers.summary
      and io.save_with returned _
      and io.save(answer_path(options, file, :cell_list)) returned _
      and io.save(answer_path(options, file, :sheet)) returned _
  }

  claim if succeeds { Console.print.calls.size == 1 }

  // A picture's own share is pooled once if its line is printed, and otherwise not at all.
  claim before Printed.add(share) { share == answers.share }
  claim if answers.share is not none { Printed.add.calls.size == Console.print.calls.size }

  io.make_folders(options.out.path())
  io.save_with(answer_path(options, file, :marked), add => answers.marked.write_png(add))
  io.save(answer_path(options, file, :cell_list), answers.cell_list)
  io.save(answer_path(options, file, :sheet), answers.sheet)
  Console.print(answers.summary)
  if answers.share is some(share) { Printed.add(share) }

  // The next line may come from another core, which has a buffer of its own.
  _ = Stdout.flush()
}
