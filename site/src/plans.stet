// The journeys that are on offer now, and which one the player means each bag to take.
import ./forecast { Forecast }
import ./hope { Leg }
import ./journey { Journey }
import ./moves { Job }
import ./planner
import ./rehearsal { Rehearsal }
import ./session

pub live outlook = Forecast(session.game.board)

// The rest of the day, if nobody does another job.
live unaided = Rehearsal(session.game.board, session.game.mover(), [])

// Whether the bag would be delivered just when the journey says, with no job by anyone.
pub fn is_all_set(id: Int, journey: Journey) -> Bool { @unaided.arrival(id) == journey.arrives }

// What's left of each bag's pick, for as long as that binds.
live bound = session.game.board.ids().map(id => {
  journey = try session.binding_pick(id)?.remains(session.game.board, @outlook, id)
  planner.from_next_turn(session.game, id, journey)
})

// The journeys on each bag's waybill.
pub live options = session.game.board.ids().map(id => {
  offered = planner.on_offer(session.game, @outlook, id)
  picked = @bound[id] else return offered
  if offered.has(picked) { offered } else { (offered + [picked]).sorted_by(other => other.rank()) }
})

// A pick that binds may look full until the plan clears its train. It isn't picked again then,
// since one that's picked when full never binds.
pub fn press(id: Int, journey: Journey) {
  is_kept = session.is_movers(id) and @bound[id] == journey and journey.full is not none
  if not is_kept { session.choose(id, journey) }
}

// It's the pick that binds. Any other pick is kept to while it's on offer and hasn't become full,
// and otherwise it's the best journey.
pub fn plan_for(id: Int) -> Journey? {
  if @bound[id] is some(picked) { return picked }
  session.picks.get(id)?.steers_to(@options[id]) else @options[id].first()
}

// The journey that the bag's waybill shows.
pub fn shown_for(id: Int) -> Journey? { session.previews.get(id) else plan_for(id) }

// The way that the map and the graph draw for the bag.
pub fn route_for(id: Int) -> List<Leg>? {
  if not session.shows_plan { return shown_for(id)?.legs }
  if session.plan.is_booked(id) { session.plan.day.legs(id) } else { none }
}

// The job that starts the bag on that way, if it's for this turn.
pub fn job_for(id: Int) -> Job? {
  if not session.shows_plan { return plan_for(id)?.job_now(session.game.board.now) }
  if session.plan.move_now() is :work(bag, job) and bag == id { job } else { none }
}
