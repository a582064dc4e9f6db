// Decides when a delivery has become impossible. It looks only at the timetable. Room and spare
// turns are left out, since a train that's full now may yet be emptied.
import ./board { Board, follows }
import ./leg { Leg }
import ./mail { Bag, Mail, Place, Side }
import ./moves { Job, place_after }
import ./railway { Station, Train, across_from }

part proofs/hope

spec fn is_in_timetable(trains: [Train], leg: Leg) -> Bool {
  train = leg.train else return across_from(leg.from) == leg.to and leg.arrives == leg.begins + 1
  trains.has(train)
    and leg.begins + 1 < leg.arrives
    and train.passes(leg.from) is some(departs)
    and departs == leg.begins + 1
    and train.passes(leg.to) == leg.arrives
}

// Whether these legs, one after another, would deliver a bag that's at the station at this time.
spec fn delivers(trains: [Train], mail: Mail, at: Station, time: Int, legs: [Leg]) -> Bool {
  leg = legs.first() else return at == mail.to and time <= mail.due
  leg.from == at
    and time <= leg.begins
    and is_in_timetable(trains, leg)
    and delivers(trains, mail, leg.to, leg.arrives, legs[1..])
}

// Legs that are kept in a spec record can be any number long.
spec data Way { legs: List<Leg> }

spec fn has_way(trains: [Train], mail: Mail, at: Station, time: Int) -> Bool {
  any way: Way { delivers(trains, mail, at, time, way.legs) }
}

// When the bag could be at the station without taking another train or cart.
pub fn soonest_at(bag: Bag, station: Station, now: Int) -> Int? {
  match bag.place {
    :cart(at, ready) if at == station => max(ready, now)
    :hook(at, _, _, _) if at == station => now
    :train(train, _) if train.passes(station) is some(time) and time > now => time
    :shelf(at, since) if at == station => since
    else => none
  }
}

pub fn is_hopeless(trains: [Train], bag: Bag, now: Int) -> Bool {
  // No sequence of the remaining trains and carts, however long, would deliver a hopeless bag.
  claim every station: Station {
    every legs: List<Leg> {
      if result and soonest_at(bag, station, now) is some(time) {
        not delivers(trains, bag.mail, station, time, legs)
      }
    }
  }

  // Every other bag does have such a sequence, and so it isn't overdue.
  claim result or any station: Station {
    soonest_at(bag, station, now) is some(time) and has_way(trains, bag.mail, station, time)
  }

  claim result or bag.place is :shelf(_, _) or now <= bag.mail.due

  last_calls(trains, bag.mail).has_missed_all(bag, now)
}

// Abandoning a bag never costs a point. A hopeless bag hasn't scored, and it's still hopeless after
// any job and after any tick, so no way of playing on could make it score.
pub proof fn hopeless_for_good(trains: [Train], bag: Bag, now: Int, job: Job, next: Place) {
  require is_hopeless(trains, bag, now)
  claim not bag.is_delivered()
  claim if place_after(bag, job, now) == next {
    is_hopeless(trains, Bag { ..bag, place: next }, now)
  }

  claim every later: Int {
    if later == now + 1 and follows(bag.place, next, trains, later) {
      is_hopeless(trains, Bag { ..bag, place: next }, later)
    }
  }
}

// The bags that a postmaster still has to think about. This is how the opponent abandons one.
pub fn open_bags(board: Board, side: Side) -> List<Int> {
  claim every id, bag in board.bags {
    result.has(id)
      == (bag.owner() == side
        and bag.place is not :shelf(_, _)
        and not is_hopeless(board.trains, bag, board.now))
  }

  board.bags_of(side).filter(id => {
    bag = board.bags[id]
    bag.place is not :shelf(_, _) and not is_hopeless(board.trains, bag, board.now)
  })
}

// Whether the bag will be hopeless once the trains have run, if nobody does a job before then.
pub fn is_last_chance(board: Board, id: Int) -> Bool {
  var next = copy board
  next.advance()
  is_hopeless(next.trains, next.bags[id], next.now)
}

// For each station, the last time at which a bag could be there and still be delivered.
type LastCalls { times: Map<Station, Int> = Map() }

fn LastCalls.at(self, station: Station) -> Int? { @times.get(station) }

fn LastCalls.allows(self, station: Station, time: Int) -> Bool {
  @at(station) is some(last) and time <= last
}

fn LastCalls.has_missed_all(self, bag: Bag, now: Int) -> Bool {
  not Station.all.any(
    station => soonest_at(bag, station, now) is some(time) and @allows(station, time)
  )
}

// Works backward from the deadline until no train or road has been overlooked.
fn last_calls(trains: [Train], mail: Mail) -> LastCalls {
  claim result.is_complete(trains, mail)
  claim result.is_sound(trains, mail)

  var calls = LastCalls {}
  calls.allow(mail.to, mail.due)
  while not calls.is_complete(trains, mail) { calls.add_one_leg(trains, proof_only(mail)) }
  calls
}

spec fn LastCalls.is_sound(self, trains: [Train], mail: Mail) -> Bool {
  every station, last in @times { last <= mail.due and has_way(trains, mail, station, last) }
}

fn LastCalls.is_complete(self, trains: [Train], mail: Mail) -> Bool {
  @allows(mail.to, mail.due) and @covers_roads() and trains.all(train => @covers(train))
}

fn LastCalls.covers_roads(self) -> Bool {
  Station.all.all(from => {
    to = across_from(from) else return true
    last = @at(to) else return true
    @allows(from, last - 1)
  })
}

// If the train is in time at one station, it's in time at each one before that.
fn LastCalls.covers(self, train: Train) -> Bool {
  Station.all.all(to => {
    arrives = train.passes(to) else return true
    not @allows(to, arrives) or Station.all.all(from => {
      departs = train.passes(from) else return true
      departs >= arrives or @allows(from, departs - 1)
    })
  })
}

fn LastCalls.add_one_leg(edit self, trains: [Train], mail: ProofOnly<Mail>) {
  proved require @is_sound(trains, mail)
  claim @is_sound(trains, mail)

  for to in Station.all {
    invariant @is_sound(trains, mail)

    last = @at(to) else continue
    if across_from(to) is some(from) {
      @allow(from, last - 1)
      proof leads_on(
        trains,
        mail,
        Leg { from, to, begins: last - 1, arrives: last, train: none },
        last,
      )
    }

    for train in trains {
      arrives = train.passes(to) else continue
      if arrives > last { continue }
      for from in Station.all {
        if train.passes(from) is some(departs) and departs < arrives {
          proof leads_on(trains, mail, Leg { from, to, begins: departs - 1, arrives, train }, last)
          @allow(from, departs - 1)
        }
      }
    }
  }
}

fn LastCalls.allow(edit self, station: Station, time: Int) {
  if not @allows(station, time) { @times[station] = time }
}
