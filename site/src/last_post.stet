// Closing the day early, when the player has nothing left to do.
import ./day_plan { DayPlan }
import ./game { Game }
import ./mail { Side }
import ./moves { Move }
import ./rival { Rival }

pub fn can_close(plan: DayPlan, rival: Rival) -> Bool {
  claim result == (rival != :friend and every move in plan.day.turns { move is :wait })

  rival != :friend and plan.day.turns.all(move => move is :wait)
}

// The player waits and the rival plays, as far as the day's last delivery, and there it's closed.
// Only playing to the end shows which delivery is the last.
pub fn close_day(game: Game, rival: Rival) -> Game {
  require rival != :friend and game.mover() == :red
  claim result.is_over()

  // Both sides get the points that pressing Wait to the end would give them.
  claim every turns: Int {
    end = waited(game, rival, turns)
    every side: Side {
      if end.is_over() { result.board.score(side) == end.board.score(side) }
    }
  }

  // It stops on a turn that waiting would reach, at once or just after a score, and abandons no
  // more.
  spec skipped = result.board.now - game.board.now
  spec reached = waited(game, rival, skipped)
  claim result.moves == reached.moves and result.board == reached.board
  claim result.abandoned == reached.abandoned
  claim skipped == 0 or points(reached) != points(waited(game, rival, skipped - 1))

  var last = copy game, ahead = copy game
  while not ahead.is_over() {
    invariant ahead.mover() == :red and last.mover() == :red
    invariant game.board.now <= last.board.now <= ahead.board.now
    invariant ahead == waited(game, rival, ahead.board.now - game.board.now)
    invariant last == waited(game, rival, last.board.now - game.board.now)
    invariant points(last) == points(ahead)
    invariant last.board.now == game.board.now
      or points(last) != points(waited(game, rival, last.board.now - game.board.now - 1))

    ahead = after_wait(ahead, rival)
    if points(ahead) != points(last) { last = copy ahead }
  }

  prove every turns: Int {
    if waited(game, rival, turns).is_over() { waited(game, rival, turns) == ahead }
  } by {
    stays_over(game, rival, turns, ahead.board.now - game.board.now)
    stays_over(game, rival, ahead.board.now - game.board.now, turns)
  }

  last.close()
  last
}

// The game after Wait has been pressed this many times.
spec fn waited(game: Game, rival: Rival, turns: Int) -> Game {
  if turns <= 0 { game } else { after_wait(waited(game, rival, turns - 1), rival) }
}

proof fn stays_over(game: Game, rival: Rival, turns: Int, later: Int) {
  claim if turns <= later and waited(game, rival, turns).is_over() {
    waited(game, rival, later) == waited(game, rival, turns)
  }

  if turns < later and later > 0 { stays_over(game, rival, turns, later - 1) }
}

fn after_wait(game: Game, rival: Rival) -> Game {
  // The player waits and the rival makes its usual choice, unless the game is over.
  claim if game.is_over() { result == game }
  claim if not game.is_over() and game.mover() == :red and rival != :friend {
    rival.choose(game.board, :blue) is some(answer)
      and result.moves == game.moves + [Move.wait, answer]
      and result.board == game.board.after_move(:blue, answer).after_tick()
  }

  var next = copy game
  if next.play(:wait) { rival.answer(edit next) }
  next
}

fn points(game: Game) -> (Int, Int) { (game.board.score(:red), game.board.score(:blue)) }
