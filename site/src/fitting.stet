// Small changes to a planned day: fitting one more bag in, and striking needless jobs out.
import ./board { Board }
import ./booking { Request }
import ./forecast { Forecast }
import ./journey { Chore, Journey }
import ./moves { Job, Move, place_after }
import ./picks { Pick, are_kept }
import ./planner
import ./railway { Station }
import ./rehearsal { Rehearsal }

// Makes such changes until there are none left that would keep the picks.
pub fn polish(rough: Rehearsal, requests: [Request], picks: Map<Int, Pick>) -> Rehearsal {
  claim result.starts_like(rough) and result.total() >= rough.total()
  claim if are_kept(picks, rough) { are_kept(picks, result) }

  // Striking out any one job would cost points, or break a pick.
  claim every turn in 0..result.turns.size { not is_needless(result, turn, picks) }

  var day = copy rough
  loop {
    better = with_a_job_less(day, picks) else with_a_bag_more(day, requests, picks)
    day = better else return day
  }
}

fn with_a_job_less(day: Rehearsal, picks: Map<Int, Pick>) -> Rehearsal? {
  claim if result is some(less) {
    less.starts_like(day) and less.total() >= day.total() and are_kept(picks, less)
  }

  claim if result is none {
    every turn in 0..day.turns.size { not is_needless(day, turn, picks) }
  }

  for turn in 0..day.turns.size {
    if is_needless(day, turn, picks) { return day.with_move(turn, :wait) }
  }

  none
}

fn is_needless(day: Rehearsal, turn: Int, picks: Map<Int, Pick>) -> Bool {
  if day.turns[turn] is :wait { return false }
  trial = day.with_move(turn, :wait)
  trial.total() >= day.total() and are_kept(picks, trial)
}

fn with_a_bag_more(day: Rehearsal, requests: [Request], picks: Map<Int, Pick>) -> Rehearsal? {
  claim if result is some(more) {
    more.starts_like(day) and more.total() > day.total() and are_kept(picks, more)
  }

  for request in requests.sorted_by(other => -other.points) {
    if day.arrival(request.bag) is not none { continue }
    if fit(day, request, picks, day.total() + 1) is some(better) { return better }
  }

  none
}

// The day with one of the bag's journeys added, so that it keeps the picks and totals `least` or
// more.
pub fn fit(day: Rehearsal, request: Request, picks: Map<Int, Pick>, least: Int) -> Rehearsal? {
  claim if result is some(fitted) {
    fitted.starts_like(day) and fitted.total() >= least and are_kept(picks, fitted)
  }

  for (base, journeys) in openings(day, request) {
    for journey in journeys {
      for trial in additions(base, request.bag, journey.chores, 0) {
        if trial.total() >= least and are_kept(picks, trial) { return trial }
      }
    }
  }

  none
}

// The days that a bag might be added to, each with the journeys to try on it.
fn openings(day: Rehearsal, request: Request) -> List<(Rehearsal, List<Journey>)> {
  claim every opening in result { opening.0.starts_like(day) }

  var found: List<(Rehearsal, List<Journey>)> = [(copy day, request.journeys)]
  start = day.start()
  mine = start.bags_of(day.side)

  // A cheaper bag can do without its jobs, and so can this one, if it has any.
  for id in mine {
    turns = day.turns_without(id)
    gives_way = id == request.bag or start.bags[id].mail.contents.rate.points < request.points
    if gives_way and turns != day.turns { found.push((day.revised(turns), request.journeys)) }
  }

  // A free turn now can move another bag out of the way, which may put new journeys on the waybill.
  if day.turns.first() != Move.wait { return found }
  for id in mine.filter(other => other != request.bag) {
    for job in start.jobs_for(id) {
      cleared = day.with_move(0, :work(id, job))
      next = cleared.boards[1]
      found.push((cleared, request.journeys + planner.journeys(next, Forecast(next), request.bag)))
    }
  }

  found
}

// Each different way of doing the chores in order, on free turns from `first` on. The plan's other
// jobs may change which train takes the bag, so a chore isn't held to its station or its
// `earliest`.
fn additions(day: Rehearsal, id: Int, chores: [Chore], first: Int) -> List<Rehearsal> {
  claim every trial in result { trial.starts_like(day) }

  chore = chores.first() else return [day]
  var found = List<Rehearsal>(), last_tried: Setting? = none
  for turn in first..day.turns.size {
    board = day.boards[turn]
    if board.now > chore.latest { break }
    if day.turns[turn] is not :wait { continue }
    setting = setting_of(board, id, chore.job) else continue
    if setting == last_tried { continue }
    last_tried = setting
    found.append(additions(day.with_move(turn, :work(id, chore.job)), id, chores[1..], turn + 1))
  }

  found
}

// All that decides what comes of a job. Until this changes, nothing is gained by putting it off.
type Setting = net | cart(to: Station) | hook(at: Station, trains_left: Int, ahead: List<Int>)

// It's none if the job can't be done now.
fn setting_of(board: Board, id: Int, job: Job) -> Setting? {
  match (job, try place_after(board.bags[id], job, board.now)) {
    (:hang(_), :hook(at, heading, _, _)) =>
      Setting.hook(at, board.departures(at, heading, board.now).size, board.hanging(at, heading))
    (:cart, :cart(to, _)) => Setting.cart(to)
    else => Setting.net
  }
}
