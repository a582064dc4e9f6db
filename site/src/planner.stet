// Finds the journeys that would deliver a bag by its deadline.
import ./board { Board }
import ./forecast { Forecast }
import ./game { Game }
import ./journey { Journey, is_set_for, ready_time, can_take, sets_out, stands_at }
import ./leg { Leg }
import ./railway { Heading, Station, Train, across_from }

// The best comes first. One is left out if another is as good in every way.
pub fn journeys(board: Board, forecast: Forecast, id: Int) -> List<Journey> {
  claim 0 <= id < board.bags.size
  claim every journey in result { journey.is_fit_for(board.bags[id], board.now) }

  var search = Search { id }
  bag = board.bags[id]
  match bag.place {
    :cart(at, _) | :hook(at, _, _, _) =>
      search.go_on(board, forecast, at, ready_time(bag, board.now))
    :train(train, _) => search.ride(board, forecast, train, bag.last_seen_at(board.now))
    :shelf(_, _) => return []
  }

  search.found.sort_by(journey => journey.rank())
  var kept = List<Journey>()
  for journey in take search.found {
    if not kept.any(other => other.is_as_good_as(journey)) { kept.push(journey) }
  }

  kept
}

// The journeys that the page offers.
pub fn on_offer(game: Game, forecast: Forecast, id: Int) -> List<Journey> {
  claim every journey in result { journey.is_fit_for(game.board.bags[id], game.board.now) }

  if game.is_closed { return [] }
  journeys(game.board, forecast, id).filter_map(journey => from_next_turn(game, id, journey))
}

// While blue is choosing, red's turn in this tick has gone.
pub fn from_next_turn(game: Game, id: Int, journey: Journey) -> Journey? {
  has_moved = game.board.bags[id].owner() == :red and game.mover() == :blue
  if has_moved { journey.without_turn(game.board.now) } else { journey }
}

// A depth-first search, in which `legs` is the way that it has come.
type Search { id: Int, legs: List<Leg> = [], found: List<Journey> = [] }

spec fn Search.is_sound(self, board: Board) -> Bool {
  bag = board.bags.get(@id) else return false
  sets_out(@legs, bag, board.now) and every journey in @found { journey.is_fit_for(bag, board.now) }
}

// Each step of the search takes back the legs that it tried, and keeps only what it found.
spec fn Search.is_back_at(self, before: Search, board: Board) -> Bool {
  @id == before.id and @legs == before.legs and @is_sound(board)
}

fn Search.go_on(edit self, board: Board, forecast: Forecast, at: Station, time: Int) {
  proved require @is_sound(board) and time >= board.now
  proved require not @legs.is_empty() or stands_at(board.bags[@id], at)
  claim @is_back_at(old self, board)

  if at == board.bags[@id].mail.to {
    journey = Journey(board, forecast, @id, @legs, time)
    is_workable = journey.chores.all(chore => chore.earliest <= chore.latest)
    if is_workable and time <= board.bags[@id].mail.due { @found.push(journey) }
    return
  }

  if across_from(at) is some(to) {
    @follow(board, forecast, Leg { from: at, to, begins: time, arrives: time + 1, train: none })
  }

  for heading in Heading.all {
    for train in @trains_to_try(board, forecast, at, heading, time) {
      if @is_worth_boarding(board, forecast, train) { @ride(board, forecast, train, at) }
    }
  }
}

// No train overtakes another. So unless a bag is already astray, changing on one line only helps it
// to double back on a train that will be full by the time that it gets to the bag's last hook.
fn Search.is_worth_boarding(self, board: Board, forecast: Forecast, train: Train) -> Bool {
  leg = @chosen_legs(board).last() else return true
  ridden = leg.train else return true
  train.heading != ridden.heading
    and train.passes(leg.to) is some(boards)
    and train.passes(leg.from) is some(returns)
    and forecast.has_room(train, boards, @id)
    and not forecast.has_room(train, returns, @id)
}

// A bag takes the first train that has room, except that its first ride can be put off by not
// hanging it yet.
fn Search.trains_to_try(
  self,
  board: Board,
  forecast: Forecast,
  at: Station,
  heading: Heading,
  time: Int,
) -> List<Train> {
  claim every train in result { train.passes(at) is some(passes) and passes > time }

  is_first_ride = @legs.all(leg => leg.train is none)
  var trains = List<Train>()
  for (passes, train) in board.departures(at, heading, time) {
    trains.push(train)
    is_hanging = @legs.is_empty() and is_set_for(board.bags[@id], train)
    if (is_hanging or not is_first_ride) and forecast.has_room(train, passes, @id) { break }
  }

  trains
}

fn Search.ride(edit self, board: Board, forecast: Forecast, train: Train, from: Station) {
  proved require @is_sound(board)
  proved require not @legs.is_empty()
    or board.bags[@id].is_aboard(train)
    or stands_at(board.bags[@id], from)
  proved require every to: Station {
    if to.is_beyond(from, train.heading) { train.starts + to.along(train.heading) > board.now }
  }

  claim @is_back_at(old self, board)

  departs = train.passes(from) else return
  for to in Station.all {
    if train.passes(to) is some(arrives) and arrives > departs {
      @follow(board, forecast, Leg { from, to, begins: departs - 1, arrives, train })
    }
  }
}

fn Search.follow(edit self, board: Board, forecast: Forecast, leg: Leg) {
  proved require @is_sound(board) and leg.arrives > board.now
  proved require not @legs.is_empty() or can_take(board.bags[@id], leg)
  claim @is_back_at(old self, board)

  if leg.arrives > board.bags[@id].mail.due or @has_left(board, leg.to) { return }
  @legs.push(leg)
  @go_on(board, forecast, leg.to, leg.arrives)
  _ = @legs.pop()
}

// It's no use coming back to a station that the bag needn't have left.
fn Search.has_left(self, board: Board, station: Station) -> Bool {
  @chosen_legs(board).any(leg => leg.from == station)
}

// Leaves out a first ride that may take the bag astray, since it's aboard already or is on the hook
// with the train about to pass.
fn Search.chosen_legs(self, board: Board) -> [Leg] {
  is_under_way = @legs.first() is some(leg)
    and leg.begins <= board.now
    and leg.train is some(train)
    and is_set_for(board.bags[@id], train)
  if is_under_way { @legs[1..] } else { @legs[..] }
}
