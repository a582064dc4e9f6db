// What a bag's row says of its chosen journey. README.md gives the rule, under "A bag's row".
import ./board { Board }
import ./events { Event }
import ./forecast { Forecast, crowded_out_by }
import ./game { Game }
import ./hope { is_last_chance }
import ./journey { Chore, Journey }
import ./moves { Job }
import ./railway { Station }

pub type Step =
  // The mover can do the journey's next job on this turn.
  | offer(Job)
  // That job is for a later turn, or for the other side.
  | upcoming(Chore)
  | all_set
  | train_full
  | not_set_yet

// The small print under the step. `by_and_in` also has when a last cart would then arrive.
pub type Timing =
  | from(Int)
  | by(Int)
  | by_and_in(turn: Int, arrives: Int)
  | this_turn
  | last_chance
  | due_in(Int)

pub type Note =
  | full_train(time: Int, at: Station)
  | early_train(time: Int, at: Station)
  | crowds_out(List<Event>)

// `is_pressing` says that this is the last turn for the job, or for the bag.
pub data Row { step: Step, timing: Timing?, is_pressing: Bool, notes: List<Note> }

// `unaided_arrival` gives the time when the bag is delivered if nobody does another job. That's
// slow to find, so it's only asked when the journey has no job left.
pub fn Row.new(
  game: Game,
  forecast: Forecast,
  id: Int,
  journey: Journey,
  unaided_arrival: fn() -> Int?,
) -> Row {
  step = step_for(game, id, journey, unaided_arrival)
  timing = timing_for(game.board, id, journey, step)
  Row {
    step,
    timing,
    is_pressing: if journey.chores.is_empty() {
      timing == :last_chance
    } else {
      journey.start_by() == game.board.now
    },
    notes: [
      full_train(forecast, id, journey),
      early_train(forecast, id, journey),
      crowding(game, id, step),
    ].filter_map(note => note),
  }
}

fn step_for(game: Game, id: Int, journey: Journey, unaided_arrival: fn() -> Int?) -> Step {
  if game.is_movers(id) and journey.job_now(game.board.now) is some(job) { return :offer(job) }
  if journey.chores.first() is some(chore) { return :upcoming(chore) }
  if unaided_arrival() == journey.arrives { return :all_set }
  if journey.full is none { :not_set_yet } else { :train_full }
}

fn timing_for(board: Board, id: Int, journey: Journey, step: Step) -> Timing? {
  if step is :all_set { return :due_in(journey.arrives) }
  next = journey.chores.first()
  if next is some(chore) and chore.earliest > board.now { return :from(chore.earliest) }
  if next is some(chore) and chore.latest > board.now {
    delays_arrival = journey.chores.size == 1 and journey.latest_arrival() > journey.arrives
    if delays_arrival { return :by_and_in(chore.latest, journey.latest_arrival()) }
    return :by(chore.latest)
  }

  // There's now no job that could be put off.
  if is_last_chance(board, id) { return :last_chance }
  if next is none { none } else { :this_turn }
}

// A train that will leave the bag on the hook where it is comes before one that's further on.
fn full_train(forecast: Forecast, id: Int, journey: Journey) -> Note? {
  if forecast.left_hanging.first_where(event => event.bag == id) is some(miss) {
    return :full_train(miss.time, miss.at)
  }

  leg = try journey.full
  Note.full_train(leg.departs(), leg.from)
}

// With no job left, the bag hangs for a later train than the one that would take it.
fn early_train(forecast: Forecast, id: Int, journey: Journey) -> Note? {
  if not journey.chores.is_empty() { return none }
  (leg, time) = (try journey.legs.first(), try forecast.boarding_time(id))
  if time < leg.departs() { :early_train(time, leg.from) } else { none }
}

fn crowding(game: Game, id: Int, step: Step) -> Note? {
  :offer(job) = step else return none
  misses = crowded_out_by(game.board, game.mover(), :work(id, job))
  if misses.is_empty() { none } else { :crowds_out(misses) }
}
