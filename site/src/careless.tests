// Random play on a real day, for the tests that need all sixteen bags and trains that fill up.
import random { Rng }
import ./days { Day }
import ./forecast { Forecast }
import ./game { Game }
import ./moves { Move }
import ./planner

// Half of the moves follow some journey, so that bags get far enough to meet at the junctions.
pub fn move_for(edit rng: Rng, game: Game) -> Move {
  board = game.board
  var ids = board.bags_of(game.mover())
  rng.shuffle(edit ids)
  (is_planned, forecast) = (rng.chance(0.5), Forecast(board))
  for id in ids[..4] {
    jobs = if is_planned {
      planner.journeys(board, forecast, id).filter_map(journey => journey.job_now(board.now))
    } else {
      board.jobs_for(id)
    }

    if rng.choice(jobs) is some(job) { return :work(id, job) }
  }

  :wait
}

// A whole game, as it stood before each of its turns.
pub fn positions(day: Day, seed: u32) -> List<Game> {
  var rng = random.new(seed), game = Game(days.deal(day)), seen = List<Game>()
  while not game.is_over() {
    seen.push(game)
    expect game.play(move_for(edit rng, game))
  }

  seen
}

pub fn finished(day: Day, seed: u32) -> Game {
  var rng = random.new(seed), game = Game(days.deal(day))
  while not game.is_over() { expect game.play(move_for(edit rng, game)) }
  game
}
