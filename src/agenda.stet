// Shares out a batch among the cores. Each picture is read, then counted, and then has its answers
// delivered, which happens in the order of the command line.
//
// A core that has stopped joins the others' counts, unless it's core 0. So each stops as soon as it
// can, and the last picture is left to core 0.

// The numbers are places in the batch. A `P` is a picture, and an `A` is its answers.
pub type Job<P, A> = read(Int) | count(Int, P) | deliver(Int, A) | stop

pub type Cores = Size where it >= 1

// While one picture is slow, each core may have this many waiting for it.
const most_held = 2

// What a core is doing, and to which place.
type Duty = idle | reading(Int) | counting(Int) | delivering(Int) | stopped

fn Duty.place(self) -> Int? {
  match self {
    :reading(place) | :counting(place) | :delivering(place) => place
    :idle | :stopped => none
  }
}

// The first `begun` pictures have been given out to read, and the first `delivered` are done with.
pub type Agenda<P, A> {
  size: Size,
  cores: Cores,
  duties: List<Duty>,
  begun: Size = 0,
  delivered: Size = 0,
  pictures: Map<Int, P> = Map(),
  answers: Map<Int, A> = Map(),
  is_last_taken: Bool = false,
  exit_code: u8 = 0,
}
  // Once every core has stopped, every picture has been delivered.
  claim if every duty in @duties { duty is :stopped } { @delivered == @size }

  // Only the next in order can be being delivered.
  claim every duty in @duties {
    if duty is :delivering(place) { place == @delivered }
  }

  // Each picture that's under way is in just one place: with one core, or in one of the two maps.
  claim @delivered <= @begun <= @size and @duties.size == min(@size, @cores)
  claim every place: Int {
    Int(@pictures.has(place))
        + Int(@answers.has(place))
        + @duties.count(duty => duty.place() == place)
      == Int(@delivered <= place < @begun)
  }

  // The last picture is left to core 0, which stays until it's taken.
  claim @size == 0
    or @is_last_taken
      == not (@begun < @size or @pictures.has(@size - 1) or @duties.has(:reading(@size - 1)))
  claim if @duties.first() == :stopped { @is_last_taken }

  // Finishing a job leaves what was handed in before as it was.
  claim every method except [next] {
    (every place, picture in old @pictures { identical(@pictures.get(place), some(picture)) })
      and (every place, answers in old @answers { identical(@answers.get(place), some(answers)) })
  }

  // Only a delivery moves on to the next picture.
  claim every method { @size == old @size }
  claim every method except [add_delivery] {
    @delivered == old @delivered and @exit_code == old @exit_code
  }

pub fn Agenda.new<P, A>(size: Size, cores: Cores) -> Agenda<P, A> {
  claim result.size == size and result.begun == 0 and result.exit_code == 0
  claim every duty in result.duties { duty is :idle }

  Agenda { size, cores, duties: List.filled(min(size, cores), Duty.idle) }
}

// The most jobs that can still be given out.
spec fn Agenda.jobs_left<P, A>(self) -> Int {
  3 * (@size - @begun) + 2 * @pictures.size + @answers.size + @duties.sum(duty => match duty {
    :reading(_) => 2
    :counting(_) => 1
    else => 0
  })
}

// Returns none if the core has to wait until another has finished a job.
pub fn Agenda.next<P, A>(edit self, core: Size) -> Job<P, A>? {
  require @duties.get(core) == :idle
  claim never panics

  // A core only waits while another has a job, and the jobs run out.
  claim if result is none {
    identical(self, old self) and any duty in @duties { duty.place() is not none }
  }

  claim if result is some(job) and job is not :stop { @jobs_left() == (old self).jobs_left() - 1 }

  // Pictures are read and delivered in order. Each job is given what was handed in for its place,
  // and the rest stays as it was.
  spec was = old self
  claim match result {
    some(:read(place)) =>
      place == was.begun and @duties == was.duties.with_item_at(core, :reading(place))
    some(:count(place, picture)) => identical(was.pictures.get(place), some(picture))
      and @duties == was.duties.with_item_at(core, :counting(place))
    some(:deliver(place, answers)) => place == @delivered
      and identical(was.answers.get(place), some(answers))
      and @duties == was.duties.with_item_at(core, :delivering(place))
    some(:stop) => @duties == was.duties.with_item_at(core, :stopped)
    none => true
  }

  claim every place, picture in @pictures { identical(was.pictures.get(place), some(picture)) }
  claim every place, answers in @answers { identical(was.answers.get(place), some(answers)) }

  if @answers.swap_remove(@delivered) is some(answers) {
    @duties[core] = :delivering(@delivered)
    return :deliver(@delivered, answers)
  }

  // Reading takes one core, so if the last round won't fill them all, it's read before its time.
  (unread, ready) = (@size - @begun, picture_for(core, @pictures.keys(), @size - 1))
  has_room = @begun - @delivered < most_held * @cores
  if unread > 0 and has_room and (ready is none or unread <= @size % @cores) {
    @duties[core] = :reading(@begun)
    @begun += 1
    return :read(@begun - 1)
  }

  if ready is some(place) and @pictures.swap_remove(place) is some(picture) {
    @duties[core] = :counting(place)
    @is_last_taken = @is_last_taken or place == @size - 1
    return :count(place, picture)
  }

  if unread > 0 or (core == 0 and not @is_last_taken) { return none }
  @duties[core] = :stopped
  :stop
}

fn picture_for(core: Int, waiting: [Int], last: Int) -> Int? {
  if core == 0 and waiting.has(last) { return last }
  waiting.filter(place => place != last).min()
}

// These three finish a core's job. What it hands in is kept for the place that it was given.
pub fn Agenda.add_picture<P, A>(edit self, core: Size, take picture: P) {
  claim (old @duties)[core] is :reading(place)
    and identical(@pictures.get(place), some(old picture))
  claim @duties == (old @duties).with_item_at(core, :idle)
  claim @jobs_left() == (old self).jobs_left()

  :reading(place) = @duties[core] else panic("the core was given a picture to read")
  @pictures[place] = picture
  @duties[core] = :idle
}

// A picture that can't be read gets its answers without a count.
pub fn Agenda.add_answers<P, A>(edit self, core: Size, take answers: A) {
  claim (old @duties)[core].place() is some(place)
    and identical(@answers.get(place), some(old answers))
  claim @duties == (old @duties).with_item_at(core, :idle)
  claim @jobs_left() <= (old self).jobs_left()

  place = match @duties[core] {
    :reading(given) | :counting(given) => given
    else => panic("the core was given a picture to read or count")
  }

  @answers[place] = answers
  @is_last_taken = @is_last_taken or place == @size - 1
  @duties[core] = :idle
}

// The run's exit code is the highest that a delivery calls for.
pub fn Agenda.add_delivery<P, A>(edit self, core: Size, exit_code: u8) {
  require @duties.get(core) is some(:delivering(_))
  claim @delivered == old @delivered + 1 and @exit_code == max(old @exit_code, exit_code)
  claim @duties == (old @duties).with_item_at(core, :idle)
  claim @jobs_left() == (old self).jobs_left()

  prove every other in 0..@duties.size {
    other == core or @duties[other].place() != @delivered
  } by {
    count_with(@duties, core, Duty.idle, duty => duty.place() == @delivered)
  }

  @delivered += 1
  @exit_code = max(@exit_code, exit_code)
  @duties[core] = :idle
}

pub fn Agenda.highest_code<P, A>(self) -> u8 {
  require @delivered == @size

  @exit_code
}
