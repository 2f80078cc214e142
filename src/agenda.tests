// A core either finishes the job that it has, or asks for one. Returns whether that changed
// anything.
fn take_turn(
  edit agenda: Agenda<Int, Int>,
  core: Int,
  edit job: Job<Int, Int>?,
  edit delivered: List<Int>,
) -> Bool {
  current = job.take() else {
    job = agenda.next(core)
    return job is not none
  }

  match current {
    // Every third picture is unreadable.
    :read(place) if place % 3 == 2 => agenda.add_answers(core, 10 * place + 1)
    :read(place) => agenda.add_picture(core, 10 * place)
    :count(place, picture) => agenda.add_answers(core, picture + 1)
    :deliver(place, answers) => {
      expect answers == 10 * place + 1
      delivered.push(place)
      agenda.add_delivery(core, u8(Int(place == 2)))
    }
    :stop => job = :stop
  }

  current is not :stop
}

test "however the cores take turns, each picture is delivered once and in order" (turns: [u8]) {
  (size, cores) = (each(1, 2, 5, 6, 9, 20), each(1, 2, 3, 4, 8))
  var agenda = Agenda<Int, Int>(size, cores), delivered = List<Int>()
  var jobs: List<Job<Int, Int>?> = List.filled(min(size, cores), none)
  for turn in turns {
    core = Int(turn) % jobs.size
    _ = take_turn(edit agenda, core, edit jobs[core], edit delivered)
    expect jobs.count(job => job is some(:deliver(_, _))) <= 1
    expect agenda.begun - delivered.size <= most_held * cores
  }

  while not jobs.all(job => job is some(:stop)) {
    var has_changed = false
    for core, edit job in jobs {
      if take_turn(edit agenda, core, edit job, edit delivered) { has_changed = true }
    }

    expect has_changed
  }

  expect delivered == List.filled_by(size, place => place)
  expect agenda.highest_code() == u8(Int(size > 2))
}
