// Each bag's own advice: the journeys on its waybill, and the one that it's meant to take.
import ./journey { Journey }
import ./leg { Leg }
import ./moves { Job }
import ./picking
import ./planner
import ./session

// `journeys` has the best first, and that's the chosen one unless the bag has a pick.
pub data Advice { journeys: List<Journey>, chosen: Journey? }

pub live by_bag = session.game.board.ids().map(id => advise(id))

fn advise(id: Int) -> Advice {
  offered = planner.on_offer(session.game, session.outlook, id)
  match picking.status(id) {
    some(:binds(rest)) => Advice { journeys: including(offered, rest), chosen: rest }
    some(:steers(pick)) => Advice {
      journeys: offered,
      chosen: pick.steers_to(offered) else offered.first(),
    }
    some(:lapsed) | none => Advice { journeys: offered, chosen: offered.first() }
  }
}

fn including(offered: [Journey], journey: Journey) -> List<Journey> {
  if offered.has(journey) {
    offered
  } else {
    (offered + [journey]).sorted_by(other => other.rank())
  }
}

// The journey that the bag's waybill shows.
pub fn shown_for(id: Int) -> Journey? { session.selection.previews.get(id) else @by_bag[id].chosen }

// The way that the map and the graph draw for the bag.
pub fn route_for(id: Int) -> List<Leg>? {
  if not session.selection.shows_plan { return shown_for(id)?.legs }
  if session.plan.is_booked(id) { session.plan.day.legs(id) } else { none }
}

// The job that starts the bag on that way, if it's for this turn.
pub fn job_for(id: Int) -> Job? {
  if not session.selection.shows_plan { return @by_bag[id].chosen?.job_now(session.game.board.now) }
  if session.plan.move_now() is :work(bag, job) and bag == id { job } else { none }
}
