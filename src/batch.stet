// Does the jobs that the agenda gives each core: reading a picture, counting it, and delivering its
// answers.
part of main

type Outcome = counted(Answers) | missed(Setback)

locked port Batch = Agenda<Picture, Outcome> {
  next,
  add_picture,
  add_answers,
  add_delivery,
  highest_code,
}

const job_finished = tasks.Notify.new()

// A core is only canceled once another has failed to save, which ends the run.
fn wait_for_job(core: Size) -> Job<Picture, Outcome> {
  :ok(job) = take job_finished.wait_for_item(() => Batch.next(core)) else return :stop
  job
}

// This is a function so that a claim can name it.
fn wake_waiting_cores() { job_finished.wake_all() }

// Does one core's share of the batch. One bad picture doesn't hold up the others.
fn work(options: Options, core: Size, given: [Verdict]) {
  // It does each job that it's given, and wakes the other cores before it asks for another.
  claim before do_job(_, doer, job) {
    doer == core and last wait_for_job(core) returned latest and identical(job, latest)
  }

  claim before wake_waiting_cores { do_job.calls.size == wake_waiting_cores.calls.size + 1 }
  claim before wait_for_job {
    do_job.calls.size == wait_for_job.calls.size
      and wake_waiting_cores.calls.size == wait_for_job.calls.size
  }

  claim if succeeds { last wait_for_job returned :stop }

  loop {
    job = wait_for_job(core)
    if job is :stop { return }
    do_job(options, core, job, given)
    wake_waiting_cores()
  }
}

fn do_job(options: Options, core: Size, take job: Job<Picture, Outcome>, given: [Verdict]) {
  // It hands in one thing, which it made from the job's own picture.
  claim if succeeds and job is not :stop {
    Batch.add_picture.calls.size + Batch.add_answers.calls.size + Batch.add_delivery.calls.size == 1
  }

  claim before Batch.add_picture(doer, source) {
    doer == core
      and job is :read(place)
      and last read_picture(file) returned latest
      and options.pictures.get(place) == file
      and latest == source
  }

  claim before Batch.add_answers(doer, outcome) {
    doer == core and match outcome {
      :missed(_) => (job is :read(place)
          and options.pictures.get(place) is some(file)
          and read_picture(file) failed _)
        or (job is :count(place, _)
          and options.pictures.get(place) is some(file)
          and count(_, file) failed _)
      :counted(answers) => job is :count(place, source)
        and last count(_, file, counted) returned latest
        and options.pictures.get(place) == file
        and counted == source
        and latest == answers
    }
  }

  claim before Batch.add_delivery(doer, code) {
    doer == core and deliver.calls.size == 1 and last deliver returned latest and latest == code
  }

  claim before deliver(_, file, outcome) {
    last retry_if_missing(_, file) returned latest and identical(outcome, latest)
  }

  claim before retry_if_missing(_, file, outcome) {
    job is :deliver(place, ready)
      and options.pictures.get(place) == file
      and identical(outcome, ready)
  }

  match take job {
    :read(place) => Batch.add_picture(core, read_picture(options.pictures[place])) catch setback {
      Batch.add_answers(core, :missed(setback))
    }
    :count(place, source) => Batch.add_answers(
      core,
      :counted(count(options, options.pictures[place], source, given)),
    ) catch setback {
      Batch.add_answers(core, :missed(setback))
    }
    :deliver(place, outcome) => {
      file = options.pictures[place]
      settled = retry_if_missing(options, file, outcome, given)
      Batch.add_delivery(core, deliver(options, file, settled))
    }
    :stop => {}
  }
}

// A picture that was missing may be one of the answers that have been saved since it was looked
// for. So it's read and counted again when its turn comes to be delivered.
fn retry_if_missing(
  options: Options,
  file: cli.File,
  take outcome: Outcome,
  given: [Verdict],
) -> Outcome {
  // Answers that are ready are kept. Any new ones are from this picture, as it was just read.
  claim if outcome is :counted(ready) { result is :counted(answers) and answers == ready }
  claim if outcome is :missed(_) and result is :counted(answers) {
    last read_picture(file) returned source
      and last count(_, file, source) returned latest
      and answers == latest
  }

  if outcome is not :missed(:unreadable(io.Error { reason: :missing, .. })) { return outcome }

  answers = count(options, file, read_picture(file), given) catch setback {
    return :missed(setback)
  }

  :counted(answers)
}

// Saves a picture's answers, or says why it has none. Returns the exit code that this calls for.
fn deliver(options: Options, file: cli.File, outcome: Outcome) -> u8 {
  // Answers are saved once, under their own picture's name, and only if it was counted.
  claim save.calls.size <= 1
  claim before save(_, named, answers) {
    named == file and outcome is :counted(ready) and answers == ready
  }

  claim if succeeds { (result == 0) == (save returned _) }
  claim if succeeds and outcome is :counted(_) { result == 0 }

  match outcome {
    :counted(answers) => save(options, file, answers)
    :missed(setback) => return report(file, setback)
  }

  0
}

fn report(file: cli.File, setback: Setback) -> u8 {
  match setback {
    :unreadable(reason) => io.report(picture_refused, "cellcount: {reason}")
    :refused(problem) => io.report(picture_refused, "cellcount: {file}: {problem.message}")
    :unfit(refusal) => io.report(picture_refused, "cellcount: {file}: {refusal}")
  }
}
