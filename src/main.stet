// cellcount PICTURE... --out FOLDER
//
// Reads the command line and the pictures, and saves the answers. Only this module uses files.
import cli
import cores
import io
import system
import tasks
import unicode
import ./agenda { Agenda, Job }
import ./canvas { Canvas }
import ./counting { Answers, Setback, count }
import ./file_names { Answer, answer_path, stem_of }
import ./netpbm
import ./options { Options }
import ./picture { Picture }
import ./png
import ./pool { Pool }
import ./verdicts { Verdict }

const picture_refused: u8 = 1
const verdicts_refused: u8 = 2
const output_lost: u8 = 3

// Says why this run would overwrite something that it needs, if it would. Names are compared
// without their case, or how their accents are typed, as some disks do.
fn find_clash(options: Options) -> Text? {
  var inputs = Map<(Int, Int), Text>(), stems = Set<Text>()
  for file in options.pictures {
    // A picture that can't be looked at is reported when its turn comes.
    stat = io.stat(file.path()) catch _ { continue }
    if stat is some(found) { inputs[(found.device, found.inode)] = file.text() }
  }

  if options.verdicts is some(file) and io.stat(file.path()) is some(found) {
    inputs[(found.device, found.inode)] = file.text()
  }

  for file in options.pictures {
    stem = stem_of(file)

    // The slashes keep any spaces at the stem's ends in its key.
    if not stems.add(unicode.name_key("/{stem}/")) {
      return "two pictures would share the answers for {stem}"
    }

    for answer in Answer.all {
      existing = io.stat(answer_path(options, file, answer)) else continue
      if inputs.get((existing.device, existing.inode)) is some(input) {
        return "the answers would overwrite {input}"
      }
    }
  }

  none
}

fn read_verdicts(options: Options) -> List<Verdict> {
  file = options.verdicts else return []
  verdicts.read(io.read(file.path())) catch verdicts.Malformed(malformed) {
    fail BadVerdicts { file, malformed }
  }
}

type BadVerdicts { file: cli.File, malformed: verdicts.Malformed }

BadVerdicts is Shown {
  fn text(self) -> LogLine { "{@file}: line {@malformed.line}: {@malformed.reason}" }
}

// Decodes a PNG as it's read. Returns none if it's something else, or can't be read that way.
fn stream_png(path: Path) -> Picture? fails picture.Problem {
  {
    stat = try io.stat(path)
    if stat.kind is not :file { return none }

    file = io.open(path)
    if not png.has_signature(try file.read_exact(0, png.signature.size)) { return none }

    // The file's own failure is the better reason, if it's changing.
    outcome = file.fail_if_changed(() => {
      Decoded.picture(
        png.read(stat.size, (at, edit into) => file.read_at(at, edit into))
      ) catch picture.Problem(problem) {
        Decoded.refused(problem)
      }
    })

    match take outcome {
      :picture(source) => source
      :refused(problem) => fail problem
    }
  } catch io.Error(_) {
    none
  }
}

type Decoded = picture(Picture) | refused(picture.Problem)

fn begins_as_picture(start: [u8]) -> Bool {
  png.has_signature(start) or netpbm.has_signature(start)
}

fn read_picture(file: cli.File) -> Picture {
  // A stray file may be of any size, so nothing is loaded whole unless it begins as a picture does.
  claim before io.read { begins_as_picture returned true }
  claim before io.Reader.read_all { begins_as_picture returned true }

  if stream_png(file.path()) is some(source) { return source }

  var input = io.reader(file.path())
  _ = input.fill(png.signature.size)
  if not begins_as_picture(input.buffered()) { fail picture.Problem.unknown_format }

  // A file is read again if it changes meanwhile, but a pipe can only be read once.
  contents = if input.size() is none { input.read_all() } else { io.read(file.path()) }
  if png.has_signature(contents) { png.decode(contents) } else { netpbm.decode(contents) }
}

type Outcome = counted(Answers) | missed(Setback)

fn read(file: cli.File) -> Picture fails Setback {
  read_picture(file) catch e {
    match e {
      io.Error(reason) => fail Setback.unreadable(reason)
      picture.Problem(problem) => fail Setback.refused(problem)
    }
  }
}

// The pictures whose lines have been printed, on whichever core.
locked port Printed = Pool { add, line }

fn save(options: Options, file: cli.File, answers: Answers) {
  // Each answer goes in its own file, and the summary is only printed once all three are saved.
  claim before io.save_with(path) { path == answer_path(options, file, :marked) }
  claim before Canvas.write_png(marked) { marked == answers.marked }
  claim before io.save(path, contents) {
    (path == answer_path(options, file, :cell_list) and contents == answers.cell_list.bytes)
      or (path == answer_path(options, file, :sheet) and contents == answers.sheet.bytes)
  }

  claim before Console.print(line) {
    line == answers.summary
      and io.save_with returned _
      and io.save(answer_path(options, file, :cell_list)) returned _
      and io.save(answer_path(options, file, :sheet)) returned _
  }

  claim if succeeds { Console.print.calls.size == 1 }

  // A picture's own share is pooled once if its line is printed, and otherwise not at all.
  claim before Printed.add(share) { share == answers.share }
  claim if answers.share is not none { Printed.add.calls.size == Console.print.calls.size }

  io.make_folders(options.out.path())
  io.save_with(answer_path(options, file, :marked), add => answers.marked.write_png(add))
  io.save(answer_path(options, file, :cell_list), answers.cell_list)
  io.save(answer_path(options, file, :sheet), answers.sheet)
  Console.print(answers.summary)
  if answers.share is some(share) { Printed.add(share) }

  // The next line may come from another core, which has a buffer of its own.
  _ = Stdout.flush()
}

// Saves a picture's answers, or says why it has none. Returns the exit code that this calls for.
fn deliver(options: Options, file: cli.File, outcome: Outcome, given: [Verdict]) -> u8 {
  // Answers are saved once, under their own picture's name, and only if it was read.
  claim save.calls.size <= 1
  claim before save(_, named, answers) {
    named == file and match outcome {
      :counted(ready) => answers == ready
      :missed(_) => last read(file) returned source
        and last count(_, file, source) returned latest
        and answers == latest
    }
  }

  claim if succeeds { (result == 0) == (save returned _) }
  claim if succeeds and outcome is :counted(_) { result == 0 }

  match outcome {
    :counted(answers) => save(options, file, answers)
    // It may be one of the answers that have been saved since it was looked for.
    :missed(:unreadable(io.Error { reason: :missing, .. })) => {
      answers = count(options, file, read(file), given) catch setback {
        return report(file, setback)
      }

      save(options, file, answers)
    }
    :missed(setback) => return report(file, setback)
  }

  0
}

fn report(file: cli.File, setback: Setback) -> u8 {
  match setback {
    :unreadable(reason) => io.report(picture_refused, "cellcount: {reason}")
    :refused(problem) => io.report(picture_refused, "cellcount: {file}: {problem.message}")
    :unfit(refusal) => io.report(picture_refused, "cellcount: {file}: {refusal}")
  }
}

locked port Batch = Agenda<Picture, Outcome> {
  next,
  add_picture,
  add_answers,
  add_delivery,
  highest_code,
}

const job_finished = tasks.Notify.new()

// A core is only canceled once another has failed to save, which ends the run.
fn wait_for_job(core: Size) -> Job<Picture, Outcome> {
  :ok(job) = take job_finished.wait_for_item(() => Batch.next(core)) else return :stop
  job
}

// This is a function so that a claim can name it.
fn wake_waiting_cores() { job_finished.wake_all() }

// Does one core's share of the batch. One bad picture doesn't hold up the others.
fn work(options: Options, core: Size, given: [Verdict]) {
  // It does each job that it's given, and wakes the other cores before it asks for another.
  claim before do_job(_, doer, job) {
    doer == core and last wait_for_job(core) returned latest and identical(job, latest)
  }

  claim before wake_waiting_cores { do_job.calls.size == wake_waiting_cores.calls.size + 1 }
  claim before wait_for_job {
    do_job.calls.size == wait_for_job.calls.size
      and wake_waiting_cores.calls.size == wait_for_job.calls.size
  }

  claim if succeeds { last wait_for_job returned :stop }

  loop {
    job = wait_for_job(core)
    if job is :stop { return }
    do_job(options, core, job, given)
    wake_waiting_cores()
  }
}

fn do_job(options: Options, core: Size, take job: Job<Picture, Outcome>, given: [Verdict]) {
  // It hands in one thing, which it made from the job's own picture.
  claim if succeeds and job is not :stop {
    Batch.add_picture.calls.size + Batch.add_answers.calls.size + Batch.add_delivery.calls.size == 1
  }

  claim before Batch.add_picture(doer, source) {
    doer == core
      and job is :read(place)
      and last read(file) returned latest
      and options.pictures.get(place) == file
      and latest == source
  }

  claim before Batch.add_answers(doer, outcome) {
    doer == core and match outcome {
      :missed(_) => (job is :read(place)
          and options.pictures.get(place) is some(file)
          and read(file) failed _)
        or (job is :count(place, _)
          and options.pictures.get(place) is some(file)
          and count(_, file) failed _)
      :counted(answers) => job is :count(place, source)
        and last count(_, file, counted) returned latest
        and options.pictures.get(place) == file
        and counted == source
        and latest == answers
    }
  }

  claim before Batch.add_delivery(doer, code) {
    doer == core and deliver.calls.size == 1 and last deliver returned latest and latest == code
  }

  claim before deliver(_, file, outcome) {
    job is :deliver(place, ready)
      and options.pictures.get(place) == file
      and identical(outcome, ready)
  }

  match take job {
    :read(place) => Batch.add_picture(core, read(options.pictures[place])) catch setback {
      Batch.add_answers(core, :missed(setback))
    }
    :count(place, source) => Batch.add_answers(
      core,
      :counted(count(options, options.pictures[place], source, given)),
    ) catch setback {
      Batch.add_answers(core, :missed(setback))
    }
    :deliver(place, outcome) =>
      Batch.add_delivery(core, deliver(options, options.pictures[place], outcome, given))
    :stop => {}
  }
}

fn print_pooled(options: Options) {
  // It prints just the pool's line, for the same sample as each picture's figure.
  claim before Printed.line(asked) { asked == options.sample() }
  claim before Console.print(text) { last Printed.line returned latest and latest == text }
  claim Console.print.calls.size == Int(not Printed.line returned none)

  sample = options.sample() else panic("--pool needs --depth")
  if Printed.line(sample) is some(line) { Console.print(line) }
}

// Only `save` writes, and not until the check for clashing names has passed. Nothing is counted or
// written until any verdicts have been read.
claim never uses files except [files.read, save]
claim before save { find_clash returned none }
claim before save { read_verdicts returned _ }
claim before count { read_verdicts returned _ }

// Only `save` adds to the pool.
claim never uses Printed.add except [save]

fn main() -> u8 {
  // There's at most one pooled line, only with --pool, and once every picture has been delivered.
  claim before print_pooled(asked) {
    asked.pool and Agenda.highest_code returned _ and print_pooled never called
  }

  options = cli.read<Options>("cellcount") catch e { return cli.report(e) }
  given = read_verdicts(options) catch e { return io.report(verdicts_refused, "cellcount: {e}") }
  clash = find_clash(options) catch e { return io.report(output_lost, "cellcount: {e}") }
  if clash is some(message) {
    return cli.report(cli.invalid("cellcount", system.unquoted_line(message)))
  }

  (size, core_count) = (options.pictures.size, min(cores.count(), cores.most_threads))
  with Batch = Agenda<Picture, Outcome>(size, core_count), Printed = Pool() {
    cores.each(min(size, core_count), core => work(options, core, given)) catch e {
      return io.report(output_lost, "cellcount: {e}")
    }

    // This comes first, as it checks that every picture has been delivered.
    exit_code = Batch.highest_code()
    if options.pool { print_pooled(options) }
    exit_code
  }
}
