// One plan for all the mover's bags and turns, which supposes that the other side only waits.
import ./booking { Request }
import ./fitting
import ./forecast { Forecast }
import ./game { Game }
import ./journey { Choice }
import ./moves { Move }
import ./picks { Pick, are_kept }
import ./planner
import ./rehearsal { Rehearsal }

pub type Standing = booked(arrives: Int) | no_room | does_not_fit

// What a plan hands on to the same side's next one: its later turns, and the bags that it booked.
pub data Handover { turns: List<Move> = [], booked: List<Int> = [] }

// `standings` has each of the mover's open bags. `lost` has those that were booked on the mover's
// last turn, and are now left out or abandoned. `picks` has those that bind.
pub type DayPlan {
  pub readonly day: Rehearsal,
  pub readonly standings: Map<Int, Standing>,
  pub readonly lost: List<Int>,
  picks: List<Pick>,
}

// It carries on with the last plan, unless a pick rules that out or it finds a better one.
// `choices` has the journey that was picked for each bag, oldest first.
pub fn DayPlan.new(
  game: Game,
  last: Handover = Handover {},
  choices: Map<Int, Choice> = Map(),
) -> DayPlan {
  requests = requests_in(game)
  var day = Rehearsal(game.board, game.mover(), last.turns), picks = List<Pick>()
  for bag in choices.keys().reversed() {
    request = requests.first_where(other => other.bag == bag) else continue
    if choices[bag].was_full { continue }
    pick = Pick { bag, choice: choices[bag] }
    day = with_pick(day, request, pick, picks) else continue
    picks.push(pick)
  }

  day = fitting.polish(booking.rebook(day, requests, picks), requests, picks)
  DayPlan {
    day,
    picks,
    standings: Map.of(requests, request => (request.bag, standing(day, request))),
    lost: game.board.bags_of(game.mover())
      .filter(id => last.booked.has(id) and day.arrival(id) is none),
  }
}

// The day, changed as little as will keep the pick as well as the newer ones, if anything will.
fn with_pick(day: Rehearsal, request: Request, pick: Pick, newer: [Pick]) -> Rehearsal? {
  picks = newer + [pick]
  if are_kept(picks, day) { return copy day }
  only_way = Request { ..request, journeys: [try pick.rest(day.start())] }
  fitting.fit(day, only_way, picks, 0) else booking.book_picks(day, picks)?.0
}

// The mover's open bags, each with the journeys on its waybill.
fn requests_in(game: Game) -> List<Request> {
  (board, forecast) = (game.board, Forecast(game.board))
  board.bags_of(game.mover()).filter(id => game.is_open(id)).map(id => Request {
    bag: id,
    points: board.bags[id].mail.contents.rate.points,
    journeys: planner.on_offer(game, forecast, id),
  })
}

fn standing(day: Rehearsal, request: Request) -> Standing {
  if day.arrival(request.bag) is some(time) { return :booked(time) }
  if request.journeys.all(journey => journey.full is not none) { :no_room } else { :does_not_fit }
}

pub fn DayPlan.total(self) -> Int { @day.total() }

pub fn DayPlan.move_now(self) -> Move { @day.turns.first() else :wait }

pub fn DayPlan.is_booked(self, id: Int) -> Bool { @standings.get(id) is some(:booked(_)) }

pub fn DayPlan.is_bound(self, id: Int) -> Bool { @picks.any(pick => pick.bag == id) }

pub fn DayPlan.handover(self) -> Handover {
  Handover {
    turns: @day.turns[min(1, @day.turns.size)..],
    booked: @standings.keys().filter(id => @is_booked(id)),
  }
}
