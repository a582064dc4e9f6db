// A bag's course through place and time, as a line to draw.
import ./game { Game }
import ./journey { Journey, ready_time }
import ./mail { Bag }
import ./railway { Station }

pub data Call { at: Station, time: Int }

// Where the bag has been. For one that is shelved or abandoned, it stops at the last event.
pub fn travelled(game: Game, id: Int) -> List<Call> {
  bag = game.board.bags[id]
  if bag.mail.posted > game.board.now { return [] }
  var calls: List<Call> = [Call { at: bag.mail.from, time: bag.mail.posted }]
  for event in game.story_of(id) {
    if event.what is not :net_set { extend(edit calls, event.at, event.time) }
    if event.what is :carted(to) { extend(edit calls, to, event.time + 1) }
  }

  if game.is_open(id) {
    latest = latest_call(bag, game.board.now)
    extend(edit calls, latest.at, latest.time)
  }

  calls
}

// Where the journey would take it, going on from the end of `travelled`.
pub fn planned(bag: Bag, journey: Journey, now: Int) -> List<Call> {
  var calls: List<Call> = [latest_call(bag, now)]
  for leg in journey.legs {
    if leg.begins >= now { extend(edit calls, leg.from, leg.departs()) }
    extend(edit calls, leg.to, leg.arrives)
  }

  calls
}

fn latest_call(bag: Bag, now: Int) -> Call {
  at = bag.last_seen_at(now)
  if bag.place is :train(train, _) and train.passes(at) is some(time) { return Call { at, time } }
  Call { at, time: ready_time(bag, now) }
}

fn extend(edit calls: List<Call>, at: Station, time: Int) {
  call = Call { at, time }
  if calls.last() != call { calls.push(call) }
}
