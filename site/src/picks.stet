// The journeys that the player has picked, which a plan has to keep to.
import ./board { Board }
import ./forecast { Forecast }
import ./hope { Leg }
import ./journey { Choice, Journey, Stage, ready_time, sets_out, stages_of, stands_at }
import ./mail { Bag }
import ./railway { Station, across_from }
import ./rehearsal { Rehearsal }

pub data Pick { bag: Int, choice: Choice }

pub fn are_kept(picks: [Pick], day: Rehearsal) -> Bool {
  picks.all(pick => {
    day.arrival(pick.bag) is not none and pick.is_finished_by(day.legs(pick.bag), day.start())
  })
}

// Whether the legs are all that's left of the journey. A last cart has to leave at once, or the bag
// would arrive later than its waybill says. A journey may come back through its first station, so
// none of it is done while the bag can still set out on it.
fn Pick.is_finished_by(self, legs: [Leg], board: Board) -> Bool {
  (bag, stages) = (board.bags[@bag], @choice.stages)
  (some(first), some(last)) = (legs.first(), legs.last()) else return false
  done = stages.size - legs.size
  ready = if legs.size > 1 { legs[legs.size - 2].arrives } else { ready_time(bag, board.now) }
  done >= 0
    and stages[done..] == stages_of(legs)
    and (done == 0 or bag.place is :train(_, _) or stages[done - 1].to == first.from)
    and (done == 0 or legs_along(stages, board, bag) is none)
    and (last.train is not none or last.begins == ready)
}

// What's left of the journey, or none if the bag has left it. This isn't looked up among the
// planner's journeys, which leave one out once another is as good.
pub fn Pick.remains(self, board: Board, forecast: Forecast) -> Journey? {
  claim if result is some(journey) { journey.is_fit_for(board.bags[@bag], board.now) }

  for done in 0..@choice.stages.size {
    legs = legs_along(@choice.stages[done..], board, board.bags[@bag]) else continue
    if @is_finished_by(legs, board) {
      return Journey(board, forecast, @bag, legs, legs[legs.size - 1].arrives)
    }
  }

  none
}

// The same, as a plan has to do it, or none if there's no time for that.
pub fn Pick.rest(self, board: Board) -> Journey? {
  var journey = try @remains(board, Forecast(board))

  // This only shortens the time for a last cart.
  arrives = journey.arrives
  for edit chore in journey.chores { chore.latest = min(chore.latest, arrives - 1) }
  is_workable = journey.chores.all(chore => chore.earliest <= chore.latest)
  if is_workable and arrives <= board.bags[@bag].mail.due { journey } else { none }
}

// The stages with their times, if the bag can set out on them from where it is.
fn legs_along(stages: [Stage], board: Board, bag: Bag) -> List<Leg>? {
  claim if result is some(legs) { sets_out(legs, bag, board.now) }

  if bag.place is :shelf(_, _) { return none }
  var legs = List<Leg>(), at = bag.last_seen_at(board.now), time = ready_time(bag, board.now)
  for stage in stages {
    invariant sets_out(legs, bag, board.now) and time >= board.now
    invariant not legs.is_empty() or bag.place is :train(_, _) or stands_at(bag, at)

    leg = try leg_for(stage, board, at, time)
    is_in_time = if legs.is_empty() and bag.place is :train(train, _) {
      leg.train == train and leg.arrives > time
    } else {
      leg.begins >= time
    }

    if not is_in_time { return none }
    (at, time) = (leg.to, leg.arrives)
    legs.push(leg)
  }

  legs
}

fn leg_for(stage: Stage, board: Board, from: Station, time: Int) -> Leg? {
  number = stage.train else {
    if across_from(from) != stage.to { return none }
    return Leg { from, to: stage.to, begins: time, arrives: time + 1, train: none }
  }

  train = try board.trains.first_where(other => other.number == number)
  if not stage.to.is_beyond(from, train.heading) { return none }
  (departs, arrives) = (try train.passes(from), try train.passes(stage.to))
  Leg { from, to: stage.to, begins: departs - 1, arrives, train }
}
