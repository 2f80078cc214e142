// Shares out a batch among the cores. Each picture is read, then counted, and then has its answers
// delivered, which happens in the order of the command line.
//
// A core that has stopped joins the others' counts, unless it's core 0. So each stops as soon as it
// can, and the last picture is left to core 0.

// The numbers are places in the batch. A `P` is a picture, and an `A` is its answers.
pub type Job<P, A> = read(Int) | count(Int, P) | deliver(Int, A) | stop

pub type Cores = Int where it >= 1

// While one picture is slow, each core may have this many waiting for it.
const most_held = 2

// The first `begun` pictures have been given out to read, and the first `delivered` are done with.
pub type Agenda<P, A> {
  size: Size,
  cores: Cores,
  begun: Size = 0,
  delivered: Size = 0,
  pictures: Map<Int, P> = Map(),
  answers: Map<Int, A> = Map(),
  is_last_taken: Bool = false,
  exit_code: u8 = 0,
}

pub fn Agenda.new<P, A>(size: Size, cores: Cores) -> Agenda<P, A> { Agenda { size, cores } }

// Returns none if the core has to wait until another has finished a job.
pub fn Agenda.next<P, A>(edit self, core: Int) -> Job<P, A>? {
  if @answers.swap_remove(@delivered) is some(answers) { return :deliver(@delivered, answers) }

  // Reading takes one core, so if the last round won't fill them all, it's read before its time.
  (unread, ready) = (@size - @begun, @picture_for(core))
  has_room = @begun - @delivered < most_held * @cores
  if unread > 0 and has_room and (ready is none or unread <= @size % @cores) {
    @begun += 1
    return :read(@begun - 1)
  }

  if ready is some(place) and @pictures.swap_remove(place) is some(picture) {
    @is_last_taken = @is_last_taken or place == @size - 1
    return :count(place, picture)
  }

  if unread == 0 and (core != 0 or @is_last_taken) { :stop } else { none }
}

fn Agenda.picture_for<P, A>(self, core: Int) -> Int? {
  last = @size - 1
  if core == 0 and @pictures.has(last) { return last }
  @pictures.keys().filter(place => place != last).min()
}

pub fn Agenda.add_picture<P, A>(edit self, place: Int, take picture: P) {
  @pictures[place] = picture
}

// A picture that can't be read gets its answers without a count.
pub fn Agenda.add_answers<P, A>(edit self, place: Int, take answers: A) {
  @answers[place] = answers
  @is_last_taken = @is_last_taken or place == @size - 1
}

// The run's exit code is the highest that a delivery calls for.
pub fn Agenda.add_delivery<P, A>(edit self, exit_code: u8) {
  @delivered += 1
  @exit_code = max(@exit_code, exit_code)
}

pub fn Agenda.highest_code<P, A>(self) -> u8 { @exit_code }
