// The journeys that the player has picked, which a plan has to keep to.
import ./board { Board }
import ./forecast { Forecast }
import ./hope { Leg }
import ./journey { Choice, Journey, Stage, ready_time, sets_out, stages_of, stands_at }
import ./mail { Bag }
import ./railway { Station, across_from }
import ./rehearsal { Rehearsal }

pub data Pick { bag: Int, choice: Choice }

pub fn are_kept(picks: [Pick], day: Rehearsal) -> Bool {
  picks.all(pick => {
    day.arrival(pick.bag) is not none and pick.is_finished_by(day.legs(pick.bag), day.start())
  })
}

// Whether the legs are all that's left of the journey. A last cart has to leave at once, or the bag
// would arrive later than its waybill says.
fn Pick.is_finished_by(self, legs: [Leg], board: Board) -> Bool {
  (bag, stages) = (board.bags[@bag], @choice.stages)
  (some(first), some(last)) = (legs.first(), legs.last()) else return false
  done = stages.size - legs.size
  ready = if legs.size > 1 { legs[legs.size - 2].arrives } else { ready_time(bag, board.now) }
  done >= 0
    and stages[done..] == stages_of(legs)
    and (done == 0 or bag.place is :train(_, _) or stages[done - 1].to == first.from)
    and (last.train is not none or last.begins == ready)
}

// What's left of the journey, or none if the bag can't go on with it. This isn't looked up on the
// waybill, which leaves a journey out once another is as good.
pub fn Pick.rest(self, board: Board) -> Journey? {
  bag = board.bags[@bag]
  for done in 0..@choice.stages.size {
    legs = legs_along(@choice.stages[done..], board, bag) else continue
    if not @is_finished_by(legs, board) { continue }
    arrives = legs[legs.size - 1].arrives
    var journey = Journey(board, Forecast(board), @bag, legs, arrives)

    // This only shortens the time for a last cart.
    for edit chore in journey.chores { chore.latest = min(chore.latest, arrives - 1) }
    is_workable = journey.chores.all(chore => chore.earliest <= chore.latest)
    return if is_workable and arrives <= bag.mail.due { journey } else { none }
  }

  none
}

// The stages with their times, if the bag can set out on them from where it is.
fn legs_along(stages: [Stage], board: Board, bag: Bag) -> List<Leg>? {
  claim if result is some(legs) { sets_out(legs, bag, board.now) }

  if bag.place is :shelf(_, _) { return none }
  var legs = List<Leg>(), at = bag.last_seen_at(board.now), time = ready_time(bag, board.now)
  for stage in stages {
    invariant sets_out(legs, bag, board.now) and time >= board.now
    invariant not legs.is_empty() or bag.place is :train(_, _) or stands_at(bag, at)

    leg = try leg_for(stage, board, at, time)
    is_in_time = if legs.is_empty() and bag.place is :train(train, _) {
      leg.train == train and leg.arrives > time
    } else {
      leg.begins >= time
    }

    if not is_in_time { return none }
    (at, time) = (leg.to, leg.arrives)
    legs.push(leg)
  }

  legs
}

fn leg_for(stage: Stage, board: Board, from: Station, time: Int) -> Leg? {
  number = stage.train else {
    if across_from(from) != stage.to { return none }
    return Leg { from, to: stage.to, begins: time, arrives: time + 1, train: none }
  }

  train = try board.trains.first_where(other => other.number == number)
  if not stage.to.is_beyond(from, train.heading) { return none }
  (departs, arrives) = (try train.passes(from), try train.passes(stage.to))
  Leg { from, to: stage.to, begins: departs - 1, arrives, train }
}
