// The jobs that would save a bag from being abandoned in the coming tick.
import ./board { Board }
import ./forecast { Forecast }
import ./hope { is_last_chance, open_bags }
import ./mail { Side }
import ./moves { Job, Move }
import ./planner

// A saving job for the bag that most deserves one, or a wait if there's none.
pub fn saving_move(board: Board, side: Side) -> Move {
  claim if result is :work(saved, job) { is_saving(board, side, saved, job) }
  claim every id in 0..board.bags.size {
    every job: Job {
      if is_saving(board, side, id, job) {
        result is :work(saved, _) and rank(board, saved) <= rank(board, id)
      }
    }
  }

  savable = board.bags_of(side).filter(id => not saving_jobs(board, side, id).is_empty())
  prove every id in 0..board.bags.size {
    every job: Job {
      if is_saving(board, side, id, job) {
        saving_jobs(board, side, id).has(job) and savable.has(id)
      }
    }
  }

  best = savable.min_by(id => rank(board, id)) else return :wait
  jobs = saving_jobs(board, side, best)

  // The planner's advice comes first, since it prefers a journey that has room.
  journeys = planner.journeys(board, Forecast(board), best)
  advised = journeys.filter_map(journey => journey.job_now(board.now))
  :work(best, advised.first_where(job => jobs.has(job)) else jobs[0])
}

fn saving_jobs(board: Board, side: Side, id: Int) -> List<Job> {
  claim every job: Job { result.has(job) == is_saving(board, side, id, job) }

  if not is_last_chance(board, id) { return [] }
  board.jobs_for(id).filter(job => is_saving(board, side, id, job))
}

// The most points come first, then the earliest deadline, and then the ledger's starting order.
fn rank(board: Board, id: Int) -> (Int, Int, Int) {
  mail = board.bags[id].mail
  (-mail.contents.rate.points, mail.due, id)
}

// Waiting would lose the bag and the job wouldn't, nor any other bag that waiting would keep.
pub fn is_saving(board: Board, side: Side, id: Int, job: Job) -> Bool {
  claim if result {
    board.allows(side, :work(id, job)) and is_last_chance(board, id)
  }

  var worked = copy board
  if not worked.apply(side, :work(id, job)) { return false }
  open = open_bags(board, side)
  open.has(id)
    and is_last_chance(board, id)
    and not is_last_chance(worked, id)
    and open.all(other => is_last_chance(board, other) or not is_last_chance(worked, other))
}
