// One plan for all the mover's bags and turns, which supposes that the other side only waits.
import ./booking { Request }
import ./fitting
import ./forecast { Forecast }
import ./game { Game }
import ./moves { Move }
import ./planner
import ./rehearsal { Rehearsal }

pub type Standing = booked(arrives: Int) | no_room | does_not_fit

// `standings` has each of the mover's open bags.
pub type DayPlan { pub readonly day: Rehearsal, pub readonly standings: Map<Int, Standing> }

pub fn DayPlan.new(game: Game) -> DayPlan {
  requests = requests_in(game)
  rough = booking.rebook(Rehearsal(game.board, game.mover(), []), requests)
  day = fitting.polish(rough, requests)
  DayPlan { day, standings: Map.of(requests, request => (request.bag, standing(day, request))) }
}

// The mover's open bags, each with the journeys on its waybill.
fn requests_in(game: Game) -> List<Request> {
  (board, forecast) = (game.board, Forecast(game.board))
  board.bags_of(game.mover()).filter(id => game.is_open(id)).map(id => Request {
    bag: id,
    points: board.bags[id].mail.contents.rate.points,
    journeys: planner.on_offer(game, forecast, id),
  })
}

fn standing(day: Rehearsal, request: Request) -> Standing {
  if day.arrival(request.bag) is some(time) { return :booked(time) }
  if request.journeys.all(journey => journey.full is not none) { :no_room } else { :does_not_fit }
}

pub fn DayPlan.total(self) -> Int { @day.total() }

pub fn DayPlan.move_now(self) -> Move { @day.turns.first() else :wait }
