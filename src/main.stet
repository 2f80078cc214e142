// cellcount PICTURE... --out FOLDER
//
// Reads the command line and the pictures, and saves the answers. Only this module uses files.
import cli
import cores
import io
import printf
import system
import tasks
import unicode
import ./agenda { Agenda, Job }
import ./canvas { Canvas }
import ./census { Census }
import ./concentration { Concentration, Request }
import ./criteria { Criteria }
import ./detect
import ./grid { Axis, Grid }
import ./marks
import ./netpbm
import ./picture { Picture, Tone }
import ./png
import ./pool { Pool, Share }
import ./sheet { Sheet }
import ./sizes { MicronsPerPixel, Unit }
import ./spot
import ./squares { Selection }
import ./verdicts { Verdict }
import ./volume { Depth, Dilution, Sample }

// Counts and sizes the round cells in microscope pictures, and writes an answer sheet for each.
data Options {
  pictures: Pictures,
  out: cli.File,                  // the folder for the answers
  grid: Spacing = 100.0,          // the side of a counting square, in pixels
  grid_x: Position = 0.0,         // where any upright grid line is, in pixels from the left
  grid_y: Position = 0.0,         // where any level grid line is, in pixels from the top
  cells: Tone = :dark,            // whether cells are darker or brighter than the slide
  min_diameter: Diameter = 8.0,   // ignore smaller spots, in pixels
  max_diameter: Diameter = 60.0,  // set larger spots aside, in pixels
  contrast: Contrast = 20.0,      // ignore fainter spots, in levels of gray out of 255
  tolerance: Percent = 4.0,       // how far a cell's outline may stray from a circle, in percent
  scale: MicronsPerPixel?,        // microns per pixel, to give sizes in microns
  depth: Depth?,                  // the chamber's depth in microns, to give cells per millilitre
  dilution: Dilution?,            // how many times the sample was diluted (1 by default)
  squares: Selection?,            // the squares to use, as in 2:2,3:2-4:5 (default: all whole)
  verdicts: cli.File?,            // a CSV file of how many cells the teacher sees in each clump
  pool: Bool,                     // also print one concentration for all the pictures together
}
  where min_diameter <= max_diameter, "--min-diameter is above --max-diameter",
    depth is none or scale is not none, "--depth needs --scale",
    dilution is none or depth is not none, "--dilution needs --depth",
    squares is none or depth is not none, "--squares needs --depth",
    verdicts is none or depth is not none, "--verdicts needs --depth",
    not pool or depth is not none, "--pool needs --depth"

Options is cli.Cli {
  pictures as "PICTURE",
  out as "-o --out FOLDER",
  cells as "--cells",
  squares as "--squares LIST",
  verdicts as "--verdicts FILE"
}

// No picture has a side of 2^31 pixels.
const longest_side = 2_147_483_647.0

type Pictures = List<cli.File> where it.size > 0, "name at least one picture"
type Spacing = F64 where 1.0 <= it <= longest_side, "must be at least 1 pixel, and below 2^31"
type Position = F64 where 0.0 <= it <= longest_side, "must be at least 0, and below 2^31"
type Diameter = F64 where 4.0 <= it <= longest_side, "must be at least 4 pixels, and below 2^31"
type Contrast = F64 where 1.0 <= it <= 255.0, "must be from 1 to 255"
type Percent = F64 where 0.0 <= it <= 100.0, "must be from 0 to 100"

const picture_refused: u8 = 1
const verdicts_refused: u8 = 2
const output_lost: u8 = 3

fn Options.criteria(self) -> Criteria {
  Criteria {
    tone: @cells,
    min_diameter: @min_diameter,
    max_diameter: @max_diameter,
    min_contrast: @contrast,
    tolerance: @tolerance / 100.0,
  }
}

fn length_of(pixels: F64) -> spot.Length {
  spot.length_of(pixels) else panic("the options' ranges fit in a Length")
}

fn Options.grid_over(self, source: Picture) -> Grid {
  (spacing, x, y) = (length_of(@grid), length_of(@grid_x), length_of(@grid_y))
  Grid {
    columns: Axis(source.width * spot.per_pixel, spacing, x),
    rows: Axis(source.height * spot.per_pixel, spacing, y),
  }
}

// It's the same for every picture. Returns none unless a concentration is asked for.
fn Options.sample(self) -> Sample? {
  depth = try @depth
  scale = @scale else panic("--depth needs --scale")
  Sample(length_of(@grid), scale, depth, @dilution else 1.0)
}

// What's saved for each picture. The sheet comes last, so that it's never newer than the others.
table Answer | suffix: Str {
  marked     | "-marked.png"
  cell_list  | "-cells.csv"
  sheet      | "-sheet.txt"
}

// The file's name, without its folder.
fn name_of(file: cli.File) -> Text {
  (whole, last) = file.text().cut_last('/')
  last else whole
}

// The same, without its extension.
fn stem_of(file: cli.File) -> Text {
  name = name_of(file)
  (before, extension) = name.cut_last('.')
  if extension is none or before.is_empty() { name } else { before }
}

fn answer_path(options: Options, file: cli.File, answer: Answer) -> Path {
  name = stem_of(file) + answer.suffix
  "{options.out.path()}/{name}"
}

// Says why this run would overwrite something that it needs, if it would. Names are compared
// without their case, or how their accents are typed, as some disks do.
fn find_clash(options: Options) -> Text? {
  var inputs = Map<(Int, Int), Text>(), stems = Set<Text>()
  for file in options.pictures {
    // A picture that can't be looked at is reported when its turn comes.
    stat = io.stat(file.path()) catch _ { continue }
    if stat is some(found) { inputs[(found.device, found.inode)] = file.text() }
  }

  if options.verdicts is some(file) and io.stat(file.path()) is some(found) {
    inputs[(found.device, found.inode)] = file.text()
  }

  for file in options.pictures {
    stem = stem_of(file)

    // The slashes keep any spaces at the stem's ends in its key.
    if not stems.add(unicode.name_key("/{stem}/")) {
      return "two pictures would share the answers for {stem}"
    }

    for answer in Answer.all {
      existing = io.stat(answer_path(options, file, answer)) else continue
      if inputs.get((existing.device, existing.inode)) is some(input) {
        return "the answers would overwrite {input}"
      }
    }
  }

  none
}

fn read_verdicts(options: Options) -> List<Verdict> {
  file = options.verdicts else return []
  verdicts.read(io.read(file.path())) catch verdicts.Malformed(malformed) {
    fail BadVerdicts { file, malformed }
  }
}

type BadVerdicts { file: cli.File, malformed: verdicts.Malformed }

BadVerdicts is Shown {
  fn text(self) -> LogLine { "{@file}: line {@malformed.line}: {@malformed.reason}" }
}

// Decodes a PNG as it's read. Returns none if it's something else, or can't be read that way.
fn stream_png(path: Path) -> Picture? fails picture.Problem {
  {
    stat = try io.stat(path)
    if stat.kind is not :file { return none }

    file = io.open(path)
    if not png.has_signature(try file.read_exact(0, png.signature.size)) { return none }

    // The file's own failure is the better reason, if it's changing.
    outcome = file.fail_if_changed(() => {
      Decoded.picture(
        png.read(stat.size, (at, edit into) => file.read_at(at, edit into))
      ) catch picture.Problem(problem) {
        Decoded.refused(problem)
      }
    })

    match take outcome {
      :picture(source) => source
      :refused(problem) => fail problem
    }
  } catch io.Error(_) {
    none
  }
}

type Decoded = picture(Picture) | refused(picture.Problem)

fn begins_as_picture(start: [u8]) -> Bool {
  png.has_signature(start) or netpbm.has_signature(start)
}

fn read_picture(file: cli.File) -> Picture {
  // A stray file may be of any size, so nothing is loaded whole unless it begins as a picture does.
  claim before io.read { begins_as_picture returned true }
  claim before io.Reader.read_all { begins_as_picture returned true }

  if stream_png(file.path()) is some(source) { return source }

  var input = io.reader(file.path())
  _ = input.fill(png.signature.size)
  if not begins_as_picture(input.buffered()) { fail picture.Problem.unknown_format }

  // A file is read again if it changes meanwhile, but a pipe can only be read once.
  contents = if input.size() is none { input.read_all() } else { io.read(file.path()) }
  if png.has_signature(contents) { png.decode(contents) } else { netpbm.decode(contents) }
}

// One picture's answers, ready to be saved. `summary` is a line that sums them up, and `share` is
// what the picture adds to the pool, if it has a concentration.
type Answers { marked: Canvas, cell_list: Text, sheet: Text, summary: Text, share: Share? }

// Why a picture has no answers.
type Setback = unreadable(io.Error) | refused(picture.Problem) | unfit(concentration.Refusal)

type Outcome = counted(Answers) | missed(Setback)

fn read(file: cli.File) -> Picture fails Setback {
  read_picture(file) catch e {
    match e {
      io.Error(reason) => fail Setback.unreadable(reason)
      picture.Problem(problem) => fail Setback.refused(problem)
    }
  }
}

fn concentration_of(
  options: Options,
  file: cli.File,
  counted: Census,
  layout: Grid,
  given: [Verdict],
) -> Concentration? fails Setback {
  // It's given exactly with --depth, and for the squares that were asked for.
  claim if succeeds { (result is none) == (options.depth is none) }
  claim if options.depth is none { succeeds }
  claim if succeeds and result is some(sum) {
    last concentration.of(counted, layout) returned latest and sum == latest
  }

  claim before concentration.of(_, _, request) { request.named == options.squares }
  claim before concentration.of(_, _, request) { request.sample == options.sample() }

  // It has all of the verdicts that name this picture, and no others.
  claim before concentration.of(_, _, request) {
    last name_of(file) returned name
      and last verdicts.about(given, name) returned own
      and request.verdicts == own
  }

  request = Request {
    sample: try options.sample(),
    named: options.squares,
    verdicts: verdicts.about(given, name_of(file)),
  }

  concentration.of(counted, layout, request) catch refusal { fail Setback.unfit(refusal) }
}

fn count(options: Options, file: cli.File, take source: Picture, given: [Verdict]) -> Answers
    fails Setback {
  // All three answers show one census, of the spots that were found in this picture, on one grid.
  claim detect.find.calls.size == 1 and census.of.calls.size == 1
  claim before detect.find(searched, criteria) {
    searched == source and identical(criteria, options.criteria())
  }

  claim before census.of(spots) {
    last detect.find returned findings and spots == findings.spots
  }

  claim before marks.draw(_, counted, _, squares) {
    last census.of returned latest and counted == latest and squares == options.grid_over(source)
  }

  claim before Sheet.text(shown) {
    last census.of returned latest
      and shown.census == latest
      and shown.grid == options.grid_over(source)
  }

  claim before Sheet.cells_csv(shown) {
    last census.of returned latest
      and shown.census == latest
      and shown.grid == options.grid_over(source)
  }

  // The sheet states the criteria that were used, and it and the list have the unit that was asked
  // for.
  claim before Sheet.text(shown) {
    identical(shown.criteria, options.criteria())
      and (shown.unit is :pixels) == (options.scale is none)
  }

  claim before Sheet.cells_csv(listed) { (listed.unit is :pixels) == (options.scale is none) }

  // The sheet and the printed line give one concentration, from that census and that grid. Only
  // that can refuse a picture here.
  claim before concentration_of(asked, named, counted, layout, passed) {
    identical(asked, options)
      and named == file
      and passed == given
      and last census.of returned latest
      and counted == latest
      and layout == options.grid_over(source)
  }

  claim before Sheet.text(shown) {
    last concentration_of returned latest and shown.concentration == latest
  }

  claim if succeeds and last concentration_of returned some(sum) {
    result.summary.ends_with("; {sum.wording()}")
  }

  claim if fails { concentration_of failed _ }

  // Its share of the pool is from that concentration too.
  claim if succeeds {
    last concentration_of returned latest and match latest {
      some(sum) => result.share == pool.share_of(sum)
      none => result.share is none
    }
  }

  claim if succeeds { last marks.draw returned marked and result.marked == marked }
  claim if succeeds { last Sheet.text returned text and result.sheet == text }
  claim if succeeds {
    last Sheet.cells_csv returned csv and result.cell_list == csv
  }

  findings = detect.find(source, options.criteria())
  counted = census.of(findings.spots)
  answers = Sheet {
    name: printf.replace_control_chars(name_of(file)),
    census: counted,
    grid: options.grid_over(source),
    unit: if options.scale is some(scale) { Unit.microns(scale) } else { Unit.pixels },
    criteria: options.criteria(),
    concentration: concentration_of(options, file, counted, options.grid_over(source), given),
  }

  cells = counted.cells.size.with_noun("cell", "cells")
  clumps = counted.clumps.size.with_noun("clump", "clumps")
  ending = if answers.concentration is some(sum) { "; {sum.wording()}" } else { "" }
  Answers {
    marked: marks.draw(take source, counted, findings.scratches, answers.grid),
    cell_list: answers.cells_csv(),
    sheet: answers.text(),
    summary: "{answers.name}: {cells} counted, {clumps} set aside{ending}",
    share: answers.concentration.map(pool.share_of),
  }
}

// The pictures whose lines have been printed, on whichever core.
locked port Printed = Pool { add, line }

fn save(options: Options, file: cli.File, answers: Answers) {
  // Each answer goes in its own file, and the summary is only printed once all three are saved.
  claim before io.save_with(path) { path == answer_path(options, file, :marked) }
  claim before Canvas.write_png(marked) { marked == answers.marked }
  claim before io.save(path, contents) {
    (path == answer_path(options, file, :cell_list) and contents == answers.cell_list.bytes)
      or (path == answer_path(options, file, :sheet) and contents == answers.sheet.bytes)
  }

  claim before Console.print(line) {
    line == answers.summary
      and io.save_with returned _
      and io.save(answer_path(options, file, :cell_list)) returned _
      and io.save(answer_path(options, file, :sheet)) returned _
  }

  claim if succeeds { Console.print.calls.size == 1 }

  // A picture's own share is pooled once if its line is printed, and otherwise not at all.
  claim before Printed.add(share) { share == answers.share }
  claim if answers.share is not none { Printed.add.calls.size == Console.print.calls.size }

  io.make_folders(options.out.path())
  io.save_with(answer_path(options, file, :marked), add => answers.marked.write_png(add))
  io.save(answer_path(options, file, :cell_list), answers.cell_list)
  io.save(answer_path(options, file, :sheet), answers.sheet)
  Console.print(answers.summary)
  if answers.share is some(share) { Printed.add(share) }

  // The next line may come from another core, which has a buffer of its own.
  _ = Stdout.flush()
}

// Saves a picture's answers, or says why it has none. Returns the exit code that this calls for.
fn deliver(options: Options, file: cli.File, outcome: Outcome, given: [Verdict]) -> u8 {
  // Answers are saved once, under their own picture's name, and only if it was read.
  claim save.calls.size <= 1
  claim before save(_, named, answers) {
    named == file and match outcome {
      :counted(ready) => answers == ready
      :missed(_) => last read(file) returned source
        and last count(_, file, source) returned latest
        and answers == latest
    }
  }

  claim if succeeds { (result == 0) == (save returned _) }
  claim if succeeds and outcome is :counted(_) { result == 0 }

  match outcome {
    :counted(answers) => save(options, file, answers)
    // It may be one of the answers that have been saved since it was looked for.
    :missed(:unreadable(io.Error { reason: :missing, .. })) => {
      answers = count(options, file, read(file), given) catch setback {
        return report(file, setback)
      }

      save(options, file, answers)
    }
    :missed(setback) => return report(file, setback)
  }

  0
}

fn report(file: cli.File, setback: Setback) -> u8 {
  match setback {
    :unreadable(reason) => io.report(picture_refused, "cellcount: {reason}")
    :refused(problem) => io.report(picture_refused, "cellcount: {file}: {problem.message}")
    :unfit(refusal) => io.report(picture_refused, "cellcount: {file}: {refusal}")
  }
}

locked port Batch = Agenda<Picture, Outcome> {
  next,
  add_picture,
  add_answers,
  add_delivery,
  highest_code,
}

const job_finished = tasks.Notify.new()

// A core is only canceled once another has failed to save, which ends the run.
fn wait_for_job(core: Size) -> Job<Picture, Outcome> {
  :ok(job) = take job_finished.wait_for_item(() => Batch.next(core)) else return :stop
  job
}

// This is a function so that a claim can name it.
fn wake_waiting_cores() { job_finished.wake_all() }

// Does one core's share of the batch. One bad picture doesn't hold up the others.
fn work(options: Options, core: Size, given: [Verdict]) {
  // It does each job that it's given, and wakes the other cores before it asks for another.
  claim before do_job(_, doer, job) {
    doer == core and last wait_for_job(core) returned latest and identical(job, latest)
  }

  claim before wake_waiting_cores { do_job.calls.size == wake_waiting_cores.calls.size + 1 }
  claim before wait_for_job {
    do_job.calls.size == wait_for_job.calls.size
      and wake_waiting_cores.calls.size == wait_for_job.calls.size
  }

  claim if succeeds { last wait_for_job returned :stop }

  loop {
    job = wait_for_job(core)
    if job is :stop { return }
    do_job(options, core, job, given)
    wake_waiting_cores()
  }
}

fn do_job(options: Options, core: Size, take job: Job<Picture, Outcome>, given: [Verdict]) {
  // It hands in one thing, which it made from the job's own picture.
  claim if succeeds and job is not :stop {
    Batch.add_picture.calls.size + Batch.add_answers.calls.size + Batch.add_delivery.calls.size == 1
  }

  claim before Batch.add_picture(doer, source) {
    doer == core
      and job is :read(place)
      and last read(file) returned latest
      and options.pictures.get(place) == file
      and latest == source
  }

  claim before Batch.add_answers(doer, outcome) {
    doer == core and match outcome {
      :missed(_) => (job is :read(place)
          and options.pictures.get(place) is some(file)
          and read(file) failed _)
        or (job is :count(place, _)
          and options.pictures.get(place) is some(file)
          and count(_, file) failed _)
      :counted(answers) => job is :count(place, source)
        and last count(_, file, counted) returned latest
        and options.pictures.get(place) == file
        and counted == source
        and latest == answers
    }
  }

  claim before Batch.add_delivery(doer, code) {
    doer == core and deliver.calls.size == 1 and last deliver returned latest and latest == code
  }

  claim before deliver(_, file, outcome) {
    job is :deliver(place, ready)
      and options.pictures.get(place) == file
      and identical(outcome, ready)
  }

  match take job {
    :read(place) => Batch.add_picture(core, read(options.pictures[place])) catch setback {
      Batch.add_answers(core, :missed(setback))
    }
    :count(place, source) => Batch.add_answers(
      core,
      :counted(count(options, options.pictures[place], source, given)),
    ) catch setback {
      Batch.add_answers(core, :missed(setback))
    }
    :deliver(place, outcome) =>
      Batch.add_delivery(core, deliver(options, options.pictures[place], outcome, given))
    :stop => {}
  }
}

fn print_pooled(options: Options) {
  // It prints just the pool's line, for the same sample as each picture's figure.
  claim before Printed.line(asked) { asked == options.sample() }
  claim before Console.print(text) { last Printed.line returned latest and latest == text }
  claim Console.print.calls.size == Int(not Printed.line returned none)

  sample = options.sample() else panic("--pool needs --depth")
  if Printed.line(sample) is some(line) { Console.print(line) }
}

// Only `save` writes, and not until the check for clashing names has passed. Nothing is counted or
// written until any verdicts have been read.
claim never uses files except [files.read, save]
claim before save { find_clash returned none }
claim before save { read_verdicts returned _ }
claim before count { read_verdicts returned _ }

// Only `save` adds to the pool.
claim never uses Printed.add except [save]

fn main() -> u8 {
  // There's at most one pooled line, only with --pool, and once every picture has been delivered.
  claim before print_pooled(asked) {
    asked.pool and Agenda.highest_code returned _ and print_pooled never called
  }

  options = cli.read<Options>("cellcount") catch e { return cli.report(e) }
  given = read_verdicts(options) catch e { return io.report(verdicts_refused, "cellcount: {e}") }
  clash = find_clash(options) catch e { return io.report(output_lost, "cellcount: {e}") }
  if clash is some(message) {
    return cli.report(cli.invalid("cellcount", system.unquoted_line(message)))
  }

  (size, core_count) = (options.pictures.size, min(cores.count(), cores.most_threads))
  with Batch = Agenda<Picture, Outcome>(size, core_count), Printed = Pool() {
    cores.each(min(size, core_count), core => work(options, core, given)) catch e {
      return io.report(output_lost, "cellcount: {e}")
    }

    // This comes first, as it checks that every picture has been delivered.
    exit_code = Batch.highest_code()
    if options.pool { print_pooled(options) }
    exit_code
  }
}
