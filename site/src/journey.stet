// A way to deliver a bag, and the turns that it asks of its postmaster.
import ./forecast { Forecast }
import ./board { Board }
import ./leg { Leg }
import ./mail { Bag }
import ./moves { Job, can_do }
import ./railway { Station, Train, across_from, terminus }

// A job that has to be done on some turn from `earliest` to `latest`.
pub data Chore { job: Job, at: Station, earliest: Int, latest: Int }

// A chore that's offered now has to be one that the rules allow now.
pub spec fn Chore.is_fit_for(self, bag: Bag, now: Int) -> Bool {
  @earliest > now or can_do(bag, @job, now)
}

// Whether the legs set out from where the bag is, and none of them is over yet.
pub spec fn sets_out(legs: [Leg], bag: Bag, now: Int) -> Bool {
  every index, leg in legs { leg.arrives > now and (index > 0 or can_take(bag, leg)) }
}

pub spec fn can_take(bag: Bag, leg: Leg) -> Bool {
  train = leg.train else return stands_at(bag, leg.from) and across_from(leg.from) == leg.to
  (bag.is_aboard(train) or stands_at(bag, leg.from))
    and leg.to.is_beyond(leg.from, train.heading)
    and train.passes(leg.to) == leg.arrives
}

pub spec fn stands_at(bag: Bag, station: Station) -> Bool {
  bag.place is :cart(at, _) | :hook(at, _, _, _) and at == station
}

// `full` is the first leg whose train, as things stand, will have no room.
pub data Journey { legs: List<Leg>, chores: List<Chore>, arrives: Int, full: Leg? }

pub fn Journey.new(
  board: Board,
  forecast: Forecast,
  id: Int,
  legs: [Leg],
  arrives: Int,
) -> Journey {
  proved require 0 <= id < board.bags.size and sets_out(legs, board.bags[id], board.now)
  claim result.is_fit_for(board.bags[id], board.now)

  bag = board.bags[id]
  stays_put = legs.first()?.train is some(first_train) and is_set_for(bag, first_train)
  var chores = List<Chore>()
  for index, leg in legs {
    ready = if index > 0 { legs[index - 1].arrives } else { ready_time(bag, board.now) }
    if leg.train is some(train) {
      if index == 0 and stays_put {
        chores.append(netting(leg, train, bag.net() else panic("it's on a hook or a train"), ready))
      } else {
        earliest = max(ready, hook_clear_time(board, forecast, id, leg, train))
        chores.push(Chore { job: :hang(train.heading), at: leg.from, earliest, latest: leg.begins })
        chores.append(netting(leg, train, terminus(train.line, train.heading), earliest + 1))
      }
    } else {
      needed = legs.get(index + 1)?.begins else bag.mail.due
      chores.push(Chore { job: :cart, at: leg.from, earliest: ready, latest: needed - 1 })
    }
  }

  // A bag on the wrong hook has to be taken down before it's snatched.
  if bag.place is :hook(_, _, _, _)
      and edit chores.first() is some(first)
      and not stays_put
      and forecast.boarding_time(id) is some(time) {
    first.latest = min(first.latest, time - 1)
  }

  full = legs.first_where(
    leg => leg.train is some(train)
      and not bag.is_aboard(train)
      and not forecast.has_room(train, leg.departs(), id)
  )
  Journey { legs, chores, arrives, full }
}

pub spec fn Journey.is_fit_for(self, bag: Bag, now: Int) -> Bool {
  every chore in @chores { chore.is_fit_for(bag, now) }
}

pub fn ready_time(bag: Bag, now: Int) -> Int {
  if bag.place is :cart(_, ready) { max(ready, now) } else { now }
}

// Whether the bag is on the train already, or on a hook that faces it.
pub fn is_set_for(bag: Bag, train: Train) -> Bool {
  bag.is_aboard(train) or (bag.place is :hook(_, heading, _, _) and heading == train.heading)
}

// The net has to be moved before the train reaches either its old place or its new one.
fn netting(leg: Leg, train: Train, net: Station, earliest: Int) -> List<Chore> {
  if net == leg.to { return [] }
  dropped = train.passes(net) else panic("a net is on its train's line")
  [Chore { job: :net(leg.to), at: leg.to, earliest, latest: min(dropped, leg.arrives) - 1 }]
}

// A bag that's hung before this time would be snatched by an earlier train than the one it wants.
fn hook_clear_time(board: Board, forecast: Forecast, id: Int, leg: Leg, wanted: Train) -> Int {
  var clear = board.now
  for train in board.trains {
    passes = train.passes(leg.from) else continue
    if train.heading == wanted.heading
        and clear < passes < leg.departs()
        and forecast.has_room(train, passes, id) {
      clear = passes
    }
  }

  clear
}

// The last turn on which the journey can be begun.
pub fn Journey.start_by(self) -> Int { @chores.first()?.latest else @arrives }

// A cart has no timetable, so a journey that ends on one arrives later if that job is put off.
pub fn Journey.latest_arrival(self) -> Int {
  if @chores.last() is some(chore) and chore.job is :cart { chore.latest + 1 } else { @arrives }
}

// What's left of the journey once this turn has been spent on something else.
pub fn Journey.without_turn(self, now: Int) -> Journey? {
  if @start_by() == now { return none }
  if @legs.first() is some(leg) and leg.train is none and leg.begins == now {
    later = Leg { ..leg, begins: now + 1, arrives: now + 2 }
    return Journey { ..self, legs: [later] + @legs[1..], arrives: max(@arrives, later.arrives) }
  }

  self
}

pub fn Journey.job_now(self, now: Int) -> Job? {
  chore = try @chores.first()
  if chore.earliest <= now { chore.job } else { none }
}

// The same journey with no slack for a last cart, or none if a job then has no turn.
pub fn Journey.without_delay(self) -> Journey? {
  chores = @chores.map(chore => Chore { ..chore, latest: min(chore.latest, @arrives - 1) })
  if chores.all(chore => chore.earliest <= chore.latest) {
    Journey { ..self, chores }
  } else {
    none
  }
}

// Those with room come first, and then the soonest.
pub fn Journey.rank(self) -> (Bool, Int, Int, Int) {
  (@full is not none, @arrives, @chores.size, -@start_by())
}

pub fn Journey.is_as_good_as(self, other: Journey) -> Bool {
  (@full is none or other.full is not none)
    and @arrives <= other.arrives
    and @chores.size <= other.chores.size
    and (@chores.is_empty() or @start_by() >= other.start_by())
}
