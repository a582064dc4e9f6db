// A pick is a journey that the player has asked for a bag to take.
import ./board { Board }
import ./forecast { Forecast }
import ./journey { Journey, ready_time, sets_out, stands_at }
import ./leg { Leg }
import ./mail { Bag }
import ./railway { Station, across_from }
import ./rehearsal { Rehearsal }

// A leg, as it's saved. `train` is the train's number, or none for a cart.
pub data Stage { to: Station, train: Int? }

pub fn stages_of(legs: [Leg]) -> List<Stage> {
  legs.map(leg => Stage { to: leg.to, train: leg.train?.number })
}

// It's the whole journey, as it was when it was picked. Picks are kept in a map, by their bags.
pub data Pick { stages: List<Stage>, was_full: Bool }

pub fn Pick.new(journey: Journey) -> Pick {
  Pick { stages: stages_of(journey.legs), was_full: journey.full is not none }
}

// Whether the day delivers each of these bags by its pick.
pub fn are_kept(picks: Map<Int, Pick>, day: Rehearsal) -> Bool {
  picks.all((id, pick) => {
    day.arrival(id) is not none and pick.is_finished_by(day.legs(id), day.start(), id)
  })
}

// What's left of the journey, or none if the bag has left it. This isn't looked up among the
// planner's journeys, which leave one out once another is as good.
pub fn Pick.remains(self, board: Board, forecast: Forecast, id: Int) -> Journey? {
  claim if result is some(journey) { journey.is_fit_for(board.bags[id], board.now) }

  for done in 0..@stages.size {
    legs = legs_along(@stages[done..], board, board.bags[id]) else continue
    if @is_finished_by(legs, board, id) {
      return Journey(board, forecast, id, legs, legs[legs.size - 1].arrives)
    }
  }

  none
}

// The journey on offer that a pick which doesn't bind steers its bag to. It's the longest that ends
// as the pick does, unless that has become full since.
pub fn Pick.steers_to(self, offered: [Journey]) -> Journey? {
  alike = offered.filter(journey => @ends_with(journey.legs))
  longest = try alike.max_by(journey => journey.legs.size)
  if longest.full is none or @was_full { longest } else { none }
}

fn Pick.ends_with(self, legs: [Leg]) -> Bool {
  legs.size <= @stages.size and @stages[@stages.size - legs.size..] == stages_of(legs)
}

// Whether the legs are all that's left of the journey. A last cart has to leave at once, or the bag
// would arrive later than its waybill says. A journey may come back through its first station, so
// none of it is done while the bag can still set out on it.
fn Pick.is_finished_by(self, legs: [Leg], board: Board, id: Int) -> Bool {
  bag = board.bags[id]
  (some(first), some(last)) = (legs.first(), legs.last()) else return false
  done = @stages.size - legs.size
  ready = if legs.size > 1 { legs[legs.size - 2].arrives } else { ready_time(bag, board.now) }
  @ends_with(legs)
    and (done == 0 or bag.place is :train(_, _) or @stages[done - 1].to == first.from)
    and (done == 0 or legs_along(@stages, board, bag) is none)
    and (last.train is not none or last.begins == ready)
}

// The stages with their times, if the bag can set out on them from where it is.
fn legs_along(stages: [Stage], board: Board, bag: Bag) -> List<Leg>? {
  claim if result is some(legs) { sets_out(legs, bag, board.now) }

  if bag.place is :shelf(_, _) { return none }
  var legs = List<Leg>(), at = bag.last_seen_at(board.now), time = ready_time(bag, board.now)
  for stage in stages {
    invariant sets_out(legs, bag, board.now) and time >= board.now
    invariant not legs.is_empty() or bag.place is :train(_, _) or stands_at(bag, at)

    leg = try leg_for(stage, board, at, time)
    is_in_time = if legs.is_empty() and bag.place is :train(train, _) {
      leg.train == train and leg.arrives > time
    } else {
      leg.begins >= time
    }

    if not is_in_time { return none }
    (at, time) = (leg.to, leg.arrives)
    legs.push(leg)
  }

  legs
}

fn leg_for(stage: Stage, board: Board, from: Station, time: Int) -> Leg? {
  number = stage.train else {
    if across_from(from) != stage.to { return none }
    return Leg { from, to: stage.to, begins: time, arrives: time + 1, train: none }
  }

  train = try board.trains.first_where(other => other.number == number)
  if not stage.to.is_beyond(from, train.heading) { return none }
  (departs, arrives) = (try train.passes(from), try train.passes(stage.to))
  Leg { from, to: stage.to, begins: departs - 1, arrives, train }
}
