// One plan for all the mover's bags and turns, which supposes that the other side only waits.
import ./booking { Request }
import ./fitting
import ./forecast { Forecast }
import ./game { Game }
import ./moves { Move }
import ./picks { Pick, are_kept }
import ./planner
import ./rehearsal { Rehearsal }

pub type Standing = booked(arrives: Int) | no_room | does_not_fit

// What a plan hands on to the same side's next one: its later turns, and the bags that it booked.
pub data Handover { turns: List<Move> = [], booked: List<Int> = [] }

// `standings` has each of the mover's open bags. `lost` has those that were booked on the mover's
// last turn, and are now left out or abandoned. `binding` has the picks that it keeps to.
pub type DayPlan {
  pub readonly day: Rehearsal,
  pub readonly standings: Map<Int, Standing>,
  pub readonly lost: List<Int>,
  binding: Map<Int, Pick>,
}

// It carries on with the last plan, unless a pick rules that out or it finds a better one.
// `picks` has the oldest first.
pub fn DayPlan.new(
  game: Game,
  last: Handover = Handover {},
  picks: Map<Int, Pick> = Map(),
) -> DayPlan {
  // It's a rehearsal of this game, so each job is allowed on its turn.
  claim result.day.start() == game.board and result.day.side == game.mover()

  // Each of the mover's open bags is booked or left out, and no other bag is.
  claim every id, bag in game.board.bags {
    result.standings.has(id) == (bag.owner() == game.mover() and game.is_open(id))
  }

  claim every id, standing in result.standings { is_true_of(result.day, id, standing) }

  // Every pick that binds is kept, and none of them was picked when full.
  claim result.binding.is_empty() or are_kept(result.binding, result.day)
  claim every id, pick in result.binding { picks.get(id) == pick and not pick.was_full }

  // With no picks, it totals no less than the last plan's remaining turns would.
  spec carried = Rehearsal(game.board, game.mover(), last.turns)
  claim if result.binding.is_empty() { result.total() >= carried.total() }

  requests = requests_in(game)
  (bound, binding) = bind(Rehearsal(game.board, game.mover(), last.turns), requests, picks)
  day = fitting.polish(booking.rebook(bound, requests, binding), requests, binding)
  DayPlan { day, binding, standings: standings_in(day, requests), lost: lost_in(day, last) }
}

// Works each pick into the day, newest first, and gives those that could be.
fn bind(
  carried: Rehearsal,
  requests: [Request],
  picks: Map<Int, Pick>,
) -> (Rehearsal, Map<Int, Pick>) {
  claim result.0.starts_like(carried)
  claim if result.1.is_empty() { result.0 == carried } else { are_kept(result.1, result.0) }
  claim every id, pick in result.1 { picks.get(id) == pick and not pick.was_full }

  var day = copy carried, binding = Map<Int, Pick>()
  for id in picks.keys().reversed() {
    request = requests.first_where(other => other.bag == id) else continue
    if picks[id].was_full { continue }
    var wanted = copy binding
    wanted[id] = picks[id]
    day = with_pick(day, request, wanted) else continue
    binding = wanted
  }

  (day, binding)
}

// The day, changed as little as will keep this bag's pick as well as the others, if anything will.
fn with_pick(day: Rehearsal, request: Request, picks: Map<Int, Pick>) -> Rehearsal? {
  claim if result is some(kept) { kept.starts_like(day) and are_kept(picks, kept) }

  if are_kept(picks, day) { return copy day }
  journey = try booking.journey_to_book(picks[request.bag], day.start(), request.bag)
  only_way = Request { ..request, journeys: [journey] }
  fitting.fit(day, only_way, picks, 0) else booking.book_picks(day, picks)?.0
}

// The mover's open bags, each with the journeys on its waybill.
fn requests_in(game: Game) -> List<Request> {
  claim every id, bag in game.board.bags {
    result.any(request => request.bag == id) == (bag.owner() == game.mover() and game.is_open(id))
  }

  (board, forecast) = (game.board, Forecast(game.board))
  board.bags_of(game.mover()).filter(id => game.is_open(id)).map(id => Request {
    bag: id,
    points: board.bags[id].mail.contents.rate.points,
    journeys: planner.on_offer(game, forecast, id),
  })
}

fn lost_in(day: Rehearsal, last: Handover) -> List<Int> {
  day.start().bags_of(day.side).filter(id => last.booked.has(id) and day.arrival(id) is none)
}

fn standings_in(day: Rehearsal, requests: [Request]) -> Map<Int, Standing> {
  claim every id: Int { result.has(id) == requests.any(request => request.bag == id) }
  claim every id, standing in result { is_true_of(day, id, standing) }

  Map.of(requests, request => (request.bag, standing_of(day, request)))
}

// A bag is booked for a time just if the day puts it on its shelf then, and that's by its deadline.
spec fn is_true_of(day: Rehearsal, id: Int, standing: Standing) -> Bool {
  bag = day.end().bags.get(id) else return false
  :booked(time) = standing else return not bag.is_delivered()
  bag.place == :shelf(bag.mail.to, time) and time <= bag.mail.due
}

fn standing_of(day: Rehearsal, request: Request) -> Standing {
  if day.arrival(request.bag) is some(time) { return :booked(time) }
  if request.journeys.all(journey => journey.full is not none) { :no_room } else { :does_not_fit }
}

pub fn DayPlan.total(self) -> Int { @day.total() }

pub fn DayPlan.move_now(self) -> Move { @day.turns.first() else :wait }

pub fn DayPlan.is_booked(self, id: Int) -> Bool { @standings.get(id) is some(:booked(_)) }

pub fn DayPlan.is_bound(self, id: Int) -> Bool { @binding.has(id) }

pub fn DayPlan.handover(self) -> Handover {
  Handover {
    turns: @day.turns[min(1, @day.turns.size)..],
    booked: @standings.keys().filter(id => @is_booked(id)),
  }
}
