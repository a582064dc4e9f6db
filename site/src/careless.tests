// Random play on a real day, for the tests that need all sixteen bags and trains that fill up.
import random { Rng }
import ./day_plan { DayPlan, Handover }
import ./days { Day }
import ./forecast { Forecast }
import ./game { Game }
import ./moves { Job, Move }
import ./picks { Pick }
import ./planner
import ./railway { Heading }

// Half of the moves follow some journey, so that bags get far enough to meet at the junctions.
pub fn move_for(edit rng: Rng, game: Game) -> Move {
  board = game.board
  var ids = board.bags_of(game.mover())
  rng.shuffle(edit ids)
  (keeps_to_journey, forecast) = (rng.chance(0.5), Forecast(board))
  for id in ids[..4] {
    jobs = if keeps_to_journey {
      planner.journeys(board, forecast, id).filter_map(journey => journey.job_now(board.now))
    } else {
      board.jobs_for(id)
    }

    if rng.choice(jobs) is some(job) { return :work(id, job) }
  }

  :wait
}

// A whole game, as it stood before each of its turns.
pub fn positions(day: Day, seed: u32) -> List<Game> {
  var rng = random.new(seed), game = Game(days.deal(day)), seen = List<Game>()
  while not game.is_over() {
    seen.push(game)
    expect game.play(move_for(edit rng, game))
  }

  seen
}

pub fn finished(day: Day, seed: u32) -> Game {
  var rng = random.new(seed), game = Game(days.deal(day))
  while not game.is_over() { expect game.play(move_for(edit rng, game)) }
  game
}

// A finished game on each of the first `count` days, with the most crowded first.
pub fn most_crowded(count: Int, seed: u32, crowding: fn(Game) -> Int) -> List<(Int, Game)> {
  List
    .filled_by(count, index => (index + 1, finished(index + 1, seed)))
    .sorted_by(((_, game)) => -crowding(game))
}

// A turn, with the picks and the plans that the page would have saved by then.
pub data Turn {
  day: Day,
  game: Game,
  picks: Map<Int, Pick>,
  handovers: Map<Int, Handover>,
  plan: DayPlan,
}

// A whole game in which both sides keep picking journeys, and follow their plans more often than
// not.
pub fn turns_with_picks(day: Day, seed: u32) -> List<Turn> {
  var rng = random.new(seed), game = Game(days.deal(day)), seen = List<Turn>()
  var picks = Map<Int, Pick>(), handovers = Map<Int, Handover>()
  while not game.is_over() {
    if rng.choice(game.board.bags_of(game.mover())) is some(id)
        and rng.choice(planner.on_offer(game, Forecast(game.board), id)) is some(journey) {
      picks.retain((other, _) => other != id)
      picks[id] = Pick(journey)
    }

    last = handovers.get(game.moves.size - 2) else Handover {}
    plan = DayPlan(game, last: last, picks: picks)
    picks.retain((id, pick) => pick.was_full or plan.is_bound(id) or not plan.standings.has(id))
    seen.push(Turn { day, game, picks, handovers, plan })
    handovers[game.moves.size] = plan.handover()
    expect game.play(if rng.chance(0.6) { plan.move_now() } else { move_for(edit rng, game) })
  }

  seen
}

// A whole game in which both sides send every bag that they can along the main line, to pile up on
// its hooks and at its end.
pub fn huddled(day: Day, heading: Heading) -> Game {
  var game = Game(days.deal(day))
  while not game.is_over() {
    moves = game.board.bags_of(game.mover()).filter_map(id => {
      :cart(at, _) = game.board.bags[id].place else return none
      wanted: List<Job> = if at.line == :main {
        [:hang(heading)]
      } else {
        [:cart, :hang(:east), :hang(:west)]
      }

      wanted.first_where(job => game.jobs_for(id).has(job)).map(job => Move.work(id, job))
    })

    expect game.play(moves.first() else :wait)
  }

  game
}
