// Where every bag is at one moment. Only this file can move a bag.
import ./mail { Bag, Mail, Place, Side }
import ./moves { Job, Move, all_jobs, can_do, place_after }
import ./railway { Heading, Station, Train, are_spaced }

pub type Board {
  pub readonly trains: List<Train>,
  pub readonly bags: List<Bag>,
  pub readonly now: Int,
}
  // A bag has just one place, by its type, and that place is a real one.
  claim every bag in @bags { is_real_place(bag, @now) }
  // No train ever holds more than it has room for.
  claim every train: Train { load(@bags, train) <= train.room }

// A shelf is the bag's own destination, a train is out on the line, and a net is still ahead.
pub spec fn is_real_place(bag: Bag, now: Int) -> Bool {
  match bag.place {
    :cart(_, _) => true
    :hook(at, heading, net, _) => net.is_beyond(at, heading)
    :train(train, net) => train.starts <= now and train.passes(net) is some(drop) and now < drop
    :shelf(at, since) => at == bag.mail.to and since <= now
  }
}

pub fn Board.new(take trains: List<Train>, post: [Mail]) -> Board {
  claim result.trains == trains and result.now == 0 and result.bags.size == post.size

  // Each piece of mail starts as one bag, on a cart at the station that it's sent from.
  claim every id, mail in post {
    result.bags[id] == Bag { mail, place: :cart(mail.from, mail.posted) }
  }

  bags = post.map(mail => Bag { mail, place: :cart(mail.from, mail.posted) })
  Board { trains, bags, now: 0 }
}

// Whether two boards have the same trains and the same mail, wherever its bags are.
pub spec fn Board.has_deal_of(self, other: Board) -> Bool {
  @trains == other.trains
    and @bags.size == other.bags.size
    and every id, bag in @bags { bag.mail == other.bags[id].mail }
}

pub fn Board.score(self, side: Side) -> Int {
  @bags.sum(bag => if bag.owner() == side { bag.points() } else { 0 })
}

pub fn Board.ids(self) -> List<Int> { List.filled_by(@bags.size, id => Int(id)) }

pub fn Board.bags_of(self, side: Side) -> List<Int> {
  @ids().filter(id => @bags[id].owner() == side)
}

// The bags on a hook, in the order that they'll be snatched.
pub fn Board.hanging(self, station: Station, heading: Heading) -> List<Int> {
  @queue()
    .filter(id => @bags[id].place is :hook(at, way, _, _) and at == station and way == heading)
}

pub fn Board.aboard(self, train: Train) -> List<Int> {
  @ids().filter(id => @bags[id].is_aboard(train))
}

// The bags that stand on carts in a station's yard.
pub fn Board.waiting(self, station: Station) -> List<Int> {
  @ids().filter(id => @bags[id].place is :cart(at, ready) and at == station and ready <= @now)
}

pub fn Board.shelved(self, station: Station) -> List<Int> {
  @ids().filter(id => @bags[id].place is :shelf(at, _) and at == station)
}

// The bags that have a net at the station.
pub fn Board.awaited(self, station: Station) -> List<Int> {
  @ids().filter(id => @bags[id].net() == station)
}

// The trains that pass a hook after this time, soonest first, each with the time that it passes.
pub fn Board.departures(self, at: Station, heading: Heading, time: Int) -> List<(Int, Train)> {
  var found = List<(Int, Train)>()
  for train in @trains {
    if train.heading == heading and train.passes(at) is some(passes) and passes > time {
      found.push((passes, train))
    }
  }

  found.sort_by(departure => departure.0)
  found
}

pub fn Board.jobs_for(self, id: Int) -> List<Job> {
  claim every job: Job { result.has(job) == can_do(@bags[id], job, @now) }

  all_jobs.filter(job => place_after(@bags[id], job, @now) is not none)
}

pub spec fn Board.allows(self, side: Side, move: Move) -> Bool {
  :work(id, job) = move else return true
  0 <= id < @bags.size and @bags[id].owner() == side and can_do(@bags[id], job, @now)
}

// Returns false, and changes nothing, if the move isn't allowed.
pub fn Board.apply(edit self, side: Side, move: Move) -> Bool {
  claim result == old @allows(side, move)
  claim @trains == old @trains and @now == old @now and @bags.size == old @bags.size

  // Only the bag that was named is touched, and only by its owner.
  claim every id, was in old @bags {
    if result and move is :work(named, job) and named == id {
      was.owner() == side
        and @bags[id].mail == was.mail
        and place_after(was, job, @now) == @bags[id].place
    } else {
      @bags[id] == was
    }
  }

  :work(id, job) = move else return true
  bag = @bags.get(id) else return false
  if bag.owner() != side { return false }
  place = place_after(bag, job, @now) else return false
  @bags[id].place = place
  true
}

// Runs the railway for one tick. Nets catch before hooks are snatched, so a bag that's dropped at a
// station makes room for one that's hanging there.
pub fn Board.advance(edit self) {
  claim @trains == old @trains and @now == old @now + 1 and @bags.size == old @bags.size

  // No bag is lost, swapped or moved by anything but a cart, a net or a passing train.
  claim every id, was in old @bags {
    @bags[id].mail == was.mail and follows(was.place, @bags[id].place, @trains, @now)
  }

  // A bag is shelved in the very tick that its cart or its net brings it to its destination.
  claim every id, was in old @bags {
    if comes_home(was, @now) { @bags[id].place == :shelf(was.mail.to, @now) }
  }

  // So none is left standing there on a cart, where it would score nothing.
  claim every bag in @bags {
    if bag.place is :cart(at, ready) and ready <= @now { at != bag.mail.to }
  }

  // A train that passes a hook takes the bag, or else it's full and the bag is left hanging.
  claim every id, was in old @bags {
    if train_at_hook(@trains, was.place, @now) is some(train) {
      @bags[id].is_aboard(train) or (@bags[id] == was and load(@bags, train) == train.room)
    }
  }

  // That was about the first train to pass. If they're spaced apart, it goes for all of them.
  claim every id, was in old @bags {
    every train in @trains {
      if are_spaced(@trains)
          and was.place is :hook(at, heading, _, _)
          and train.heading == heading
          and train.passes(at) == @now {
        @bags[id].is_aboard(train) or (@bags[id] == was and load(@bags, train) == train.room)
      }
    }
  }

  // No bag jumps the queue on its hook.
  claim every id, was in old @bags {
    every other, behind in old @bags {
      if is_ahead(was, behind) and @bags[other] != behind { @bags[id].place is :train(_, _) }
    }
  }

  @land()
  spec landed_bags = @bags
  queue = @queue()
  for done, next in queue {
    invariant @trains == old @trains and @now == old @now + 1 and @bags.size == landed_bags.size
    invariant every id, was in landed_bags {
      @bags[id] == was or @bags[id] == snatched(was, @trains, @now)
    }

    invariant every id in queue[..done] {
      if train_at_hook(@trains, @bags[id].place, @now) is some(train) {
        load(@bags, train) == train.room
      }
    }

    @snatch(next)
  }
}

// These two let a claim name the board that a move or a tick would leave.
pub fn Board.after_move(self, side: Side, move: Move) -> Board {
  var board = copy self
  _ = board.apply(side, move)
  board
}

pub fn Board.after_tick(self) -> Board {
  var board = copy self
  board.advance()
  board
}

pub spec fn comes_home(bag: Bag, now: Int) -> Bool {
  match bag.place {
    :cart(at, ready) => at == bag.mail.to and ready <= now
    :train(train, net) => net == bag.mail.to and train.passes(net) == now
    else => false
  }
}

// Whether two bags share a hook, and this one was hung first. Red moves first in each tick.
pub spec fn is_ahead(bag: Bag, other: Bag) -> Bool {
  :hook(at, heading, _, since) = bag.place else return false
  :hook(other_at, other_heading, _, other_since) = other.place else return false
  is_sooner =
    since < other_since or (since == other_since and bag.owner() == :red and other.owner() == :blue)
  at == other_at and heading == other_heading and is_sooner
}

// The only ways in which a bag's place can change as the clock reaches `now`.
pub spec fn follows(before: Place, after: Place, trains: [Train], now: Int) -> Bool {
  before == after or match (before, after) {
    (:cart(at, ready), :shelf(shelf, since)) => at == shelf and ready <= now and since == now
    (:hook(at, heading, net, _), :train(train, kept)) =>
      trains.has(train) and train.heading == heading and train.passes(at) == now and kept == net
    (:train(train, net), :cart(at, since) | :shelf(at, since)) =>
      at == net and train.passes(net) == now and since == now
    else => false
  }
}

pub fn load(bags: [Bag], train: Train) -> Size { bags.count(bag => bag.is_aboard(train)) }

// The train that's passing at `now`, if the place is a hook.
pub fn train_at_hook(trains: [Train], place: Place, now: Int) -> Train? {
  :hook(at, heading, _, _) = place else return none
  trains.first_where(train => train.heading == heading and train.passes(at) == now)
}

fn Board.land(edit self) {
  now = @now + 1
  @bags = @bags.map(bag => Bag { ..bag, place: landed(bag, now) })
  @now = now
}

fn landed(bag: Bag, now: Int) -> Place {
  match bag.place {
    :cart(at, ready) if ready <= now and at == bag.mail.to => :shelf(at, now)
    :train(train, net) if train.passes(net) == now => if net == bag.mail.to {
      :shelf(net, now)
    } else {
      :cart(net, now)
    }
    else => bag.place
  }
}

// Bags that share a hook go in the order that they were hung, and red moves first in each tick.
fn Board.queue(self) -> List<Int> {
  claim every id in result { 0 <= id < @bags.size }
  claim every id in 0..@bags.size { result.has(id) }

  @ids().sorted_by(id => match @bags[id].place {
    :hook(_, _, _, since) => (since, Int(@bags[id].owner()))
    else => (0, 0)
  })
}

fn Board.snatch(edit self, id: Int) {
  :hook(_, _, net, _) = @bags[id].place else return
  train = train_at_hook(@trains, @bags[id].place, @now) else return
  if load(@bags, train) < train.room { @bags[id].place = :train(train, net) }
}

spec fn snatched(bag: Bag, trains: [Train], now: Int) -> Bag {
  :hook(_, _, net, _) = bag.place else return bag
  train = train_at_hook(trains, bag.place, now) else return bag
  Bag { ..bag, place: :train(train, net) }
}
