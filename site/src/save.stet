// The game as it's kept in the browser.
import json { Json }
import ./day_plan { Handover }
import ./days { Day }
import ./game { Game, replay }
import ./moves { Move }
import ./picks { Pick }
import ./rival { Rival }

// The board isn't saved. The moves are played again by the rules, so no save can break one.
pub data Saved {
  day: Day = 1,
  opponent: Rival = :pennifold,
  // If the day was closed, these include the turns that were skipped.
  moves: List<Move> = [],
  // Each bag's pick, oldest first.
  picks: Map<Int, Pick> = Map(),
  // The bags whose picks have lapsed, each with how many moves had been made by then.
  lapsed: Map<Int, Int> = Map(),
  // What the mover's plan was as each move was made, by that move's position in `moves`.
  handovers: Map<Int, Handover> = Map(),
  is_closed: Bool = false,
}

Saved is Json { picks as "choices" }

pub fn Saved.resume(self) -> Game {
  var resumed = replay(days.deal(@day), @moves)
  if @is_closed and resumed.moves == @moves { resumed.close() }
  @opponent.answer(edit resumed)
  resumed
}

// What the mover's last plan handed on. The sides take turns, so that was two moves ago.
pub fn Saved.last_plan(self, game: Game) -> Handover {
  @handovers.get(game.moves.size - 2) else Handover {}
}
