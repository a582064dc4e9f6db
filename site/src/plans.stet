// The journeys that are on offer now, and which one the player means each bag to take.
import ./forecast { Forecast }
import ./journey { Journey }
import ./planner
import ./session

pub live outlook = Forecast(session.game.board)

pub live options = session.game.board.ids().map(id => planner.on_offer(session.game, @outlook, id))

// It's the chosen journey for as long as that has room, and otherwise the best one.
pub fn plan_for(id: Int) -> Journey? {
  best = try @options[id].first()
  choice = session.choices.get(id) else return best

  // A short journey may end as the chosen one does, so take the longest that matches.
  rests = @options[id].filter(journey => journey.is_rest_of(choice))
  kept = rests.max_by(journey => journey.legs.size) else return best
  if kept.full is none or choice.was_full { kept } else { best }
}
