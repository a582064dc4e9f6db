// What happens to the bags, as read from the boards before and after a tick.
import ./board { Board, train_at_hook }
import ./moves { Job }
import ./railway { Heading, Station, Train, across_from }

pub type Happening =
  | hung(Heading)
  | net_set
  | carted(to: Station)
  | snatched(Train)
  | left_hanging(train: Train, aboard: List<Int>)
  | carried_past(Train)
  | netted
  | shelved
  | abandoned
  | given_up

pub data Event { time: Int, bag: Int, at: Station, what: Happening }

pub fn Event.is_missed_connection(self) -> Bool {
  @what is :left_hanging(_, _) | :carried_past(_) | :abandoned | :given_up
}

// A job is reported along with the tick that follows it.
pub fn Event.reported_at(self) -> Int {
  if @what is :hung(_) | :net_set | :carted(_) { @time + 1 } else { @time }
}

pub fn of_job(before: Board, id: Int, job: Job) -> Event {
  (time, at) = (before.now, before.bags[id].last_seen_at(before.now))
  match job {
    :hang(heading) => Event { time, bag: id, at, what: :hung(heading) }
    :net(station) => Event { time, bag: id, at: station, what: :net_set }
    :cart => Event {
      time,
      bag: id,
      at,
      what: :carted(across_from(at) else panic("a cart needs a road")),
    }
  }
}

pub fn of_loss(board: Board, id: Int, what: Happening) -> Event {
  Event { time: board.now, bag: id, at: board.bags[id].last_seen_at(board.now), what }
}

pub fn of_tick(before: Board, after: Board) -> List<Event> {
  after.ids().filter_map(id => {
    (at, what) = try happening(before, after, id)
    some(Event { time: after.now, bag: id, at, what })
  })
}

fn happening(before: Board, after: Board, id: Int) -> (Station, Happening)? {
  bag = after.bags[id]
  match (before.bags[id].place, bag.place) {
    (:hook(at, _, _, _), :train(train, _)) => (at, Happening.snatched(train))
    (:hook(at, _, _, _), _) => {
      train = try train_at_hook(after.trains, bag.place, after.now)
      (at, Happening.left_hanging(train, after.aboard(train)))
    }
    (:train(_, _), :cart(at, _)) => (at, Happening.netted)
    (:train(_, _) | :cart(_, _), :shelf(at, _)) => (at, Happening.shelved)
    (:train(train, _), _) if train.passes(bag.mail.to) == after.now =>
      (bag.mail.to, Happening.carried_past(train))
    else => none
  }
}
