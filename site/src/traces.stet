// A bag's course through place and time, as a line to draw.
import ./clock
import ./game { Game }
import ./journey { ready_time }
import ./leg { Leg }
import ./mail { Bag }
import ./railway { Station }

pub data Call { at: Station, time: Int }

// Where the bag has been. For one that is shelved or lost, it stops at the last event.
pub fn travelled(game: Game, id: Int) -> List<Call> {
  bag = game.board.bags[id]
  if bag.mail.posted > game.board.now and game.is_open(id) { return [] }

  // The day may have been closed before the bag was posted.
  var calls: List<Call> = [Call { at: bag.mail.from, time: min(bag.mail.posted, game.board.now) }]
  for event in game.story_of(id) {
    if event.what is not :net_set { extend(edit calls, event.at, event.time) }
    if event.what is :carted(to) { extend(edit calls, to, event.time + 1) }
  }

  if game.is_open(id) {
    latest = latest_call(bag, game.board.now)
    extend(edit calls, latest.at, latest.time)
  }

  calls
}

// Where the legs would take it, going on from the end of `travelled`.
pub fn ahead(bag: Bag, legs: [Leg], now: Int) -> List<Call> {
  var calls: List<Call> = [latest_call(bag, now)]
  for leg in legs {
    if leg.begins >= now { extend(edit calls, leg.from, leg.departs()) }
    extend(edit calls, leg.to, leg.arrives)
  }

  calls
}

// Where to draw each bag, given where its trace ends, if it has one. It's moved along the station's
// row until it's clear of other bags, crosses and ends, or back if that would take it past noon.
pub fn spots(ends: [Call?], crosses: [Call]) -> List<Call?> {
  claim result.size == ends.size and every id, end in ends { result[id]?.at == end?.at }

  // No bag is drawn on another.
  claim every id, spot in result {
    every other in 0..id { spot is none or result[other] != spot }
  }

  var taken = List<Call?>()
  for end in ends {
    taken.push(end.map(wanted => nearest_spot(wanted, taken, ends, crosses)))
  }

  taken
}

fn nearest_spot(end: Call, taken: [Call?], ends: [Call?], crosses: [Call]) -> Call {
  claim result.at == end.at and not taken.has(result)

  row = List.filled_by(clock.noon + 1, time => Call { at: end.at, time })
  row.filter(spot => not taken.has(spot)).min_by(spot => {
    is_marked = crosses.has(spot) or (spot != end and ends.has(spot))
    (is_marked, spot.time < end.time, (spot.time - end.time).abs())
  }) else panic("a day has more ticks than bags")
}

fn latest_call(bag: Bag, now: Int) -> Call {
  at = bag.last_seen_at(now)
  if bag.place is :train(train, _) and train.passes(at) is some(time) { return Call { at, time } }
  Call { at, time: ready_time(bag, now) }
}

fn extend(edit calls: List<Call>, at: Station, time: Int) {
  call = Call { at, time }
  if calls.last() != call { calls.push(call) }
}
