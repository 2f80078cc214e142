// Reads the verdicts and the pictures from their files.
part of main

fn read_verdicts(options: Options) -> List<Verdict> {
  file = options.verdicts else return []
  verdicts.read(io.read(file.path())) catch verdicts.Malformed(malformed) {
    fail BadVerdicts { file, malformed }
  }
}

type BadVerdicts { file: cli.File, malformed: verdicts.Malformed }

BadVerdicts is Shown {
  fn text(self) -> LogLine { "{@file}: line {@malformed.line}: {@malformed.reason}" }
}

fn read_picture(file: cli.File) -> Picture fails Setback {
  // A stray file may be of any size, so nothing is loaded whole unless it begins as a picture does.
  claim before io.read { begins_as_picture returned true }
  claim before io.Reader.read_all { begins_as_picture returned true }

  (decode_png_in_pieces(file.path()) else load_whole_and_decode(file.path())) catch e {
    match e {
      io.Error(reason) => fail Setback.unreadable(reason)
      picture.Problem(problem) => fail Setback.refused(problem)
    }
  }
}

// Decodes a PNG as it's read. Returns none if it's something else, or can't be read that way.
fn decode_png_in_pieces(path: Path) -> Picture? fails picture.Problem {
  {
    stat = try io.stat(path)
    if stat.kind is not :file { return none }

    file = io.open(path)
    if not png.has_signature(try file.read_exact(0, png.signature.size)) { return none }

    // The file's own failure is the better reason, if it's changing.
    outcome = file.fail_if_changed(() => {
      Decoded.picture(
        png.read(stat.size, (at, edit into) => file.read_at(at, edit into))
      ) catch picture.Problem(problem) {
        Decoded.refused(problem)
      }
    })

    match take outcome {
      :picture(source) => source
      :refused(problem) => fail problem
    }
  } catch io.Error(_) {
    none
  }
}

type Decoded = picture(Picture) | refused(picture.Problem)

fn begins_as_picture(start: [u8]) -> Bool {
  png.has_signature(start) or netpbm.has_signature(start)
}

fn load_whole_and_decode(path: Path) -> Picture {
  var input = io.reader(path)
  _ = input.fill(png.signature.size)
  if not begins_as_picture(input.buffered()) { fail picture.Problem.unknown_format }

  // A file is read again if it changes meanwhile, but a pipe can only be read once.
  contents = if input.size() is none { input.read_all() } else { io.read(path) }
  if png.has_signature(contents) { png.decode(contents) } else { netpbm.decode(contents) }
}
