// Closing the day early, when the player has nothing left to do.
import ./day_plan { DayPlan }
import ./game { Game }
import ./rival { Rival }

pub fn can_close(plan: DayPlan, rival: Rival) -> Bool {
  rival != :friend and plan.day.turns.all(move => move is :wait)
}

// The player waits and the rival plays, as far as the day's last delivery, and there it's closed.
// Only playing to the end shows which delivery is the last.
pub fn close_day(game: Game, rival: Rival) -> Game {
  require rival != :friend and game.mover() == :red

  var last = copy game, ahead = copy game
  while not ahead.is_over() {
    ahead = after_wait(ahead, rival)
    if points(ahead) != points(last) { last = copy ahead }
  }

  last.close()
  last
}

fn after_wait(take game: Game, rival: Rival) -> Game {
  _ = game.play(:wait)
  rival.answer(edit game)
  game
}

fn points(game: Game) -> (Int, Int) { (game.board.score(:red), game.board.score(:blue)) }
