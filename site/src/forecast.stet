// What the trains will do as things stand. It runs the real rules, with nobody taking a turn.
import ./board { Board }
import ./clock
import ./events { Event }
import ./mail { Side }
import ./moves { Move }
import ./railway { Train }

// A bag takes up room from the tick `from`, and is gone by the tick `until`.
data Ride { bag: Int, train: Train, from: Int, until: Int }

pub type Forecast { rides: List<Ride> = [], pub readonly left_hanging: List<Event> = [] }

pub fn Forecast.new(start: Board) -> Forecast {
  var forecast = Forecast {}, board = copy start
  for id in board.ids() { forecast.note_ride(board, id) }
  while board.now < clock.noon and board.bags.any(bag => bag.place is :hook(_, _, _, _)) {
    before = copy board
    board.advance()
    for event in events.of_tick(before, board) {
      if event.what is :snatched(_) { forecast.note_ride(board, event.bag) }
      if event.what is :left_hanging(_, _) { forecast.left_hanging.push(event) }
    }
  }

  forecast
}

fn Forecast.note_ride(edit self, board: Board, id: Int) {
  if board.bags[id].place is :train(train, net) and train.passes(net) is some(until) {
    @rides.push(Ride { bag: id, train, from: board.now, until })
  }
}

pub fn Forecast.boarding_time(self, id: Int) -> Int? {
  @rides.first_where(ride => ride.bag == id)?.from
}

// The other bags that will be on the train at that time.
pub fn Forecast.others_aboard(self, train: Train, time: Int, id: Int) -> List<Int> {
  @rides
    .filter(ride => ride.bag != id and ride.from <= time < ride.until and ride.train == train)
    .map(ride => ride.bag)
}

pub fn Forecast.has_room(self, train: Train, time: Int, id: Int) -> Bool {
  @others_aboard(train, time, id).size < train.room
}

// The other bags that would be left hanging because of this move.
pub fn crowded_out_by(board: Board, side: Side, move: Move) -> List<Event> {
  :work(id, _) = move else return []
  var after = copy board
  if not after.apply(side, move) { return [] }
  anyway = Forecast(board).left_hanging.map(event => (event.bag, event.time))
  Forecast(after).left_hanging
    .filter(event => event.bag != id and not anyway.has((event.bag, event.time)))
}
