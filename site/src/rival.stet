// The postmasters that you can play against, and how they choose their moves.
import ./agenda { Agenda, dearest_first }
import ./board { Board }
import ./forecast { Forecast }
import ./hope { open_bags }
import ./mail { Side }
import ./moves { Move }
import ./planner

pub table Rival | label: Str      | manner: Str {
  pennifold     | "Mr Pennifold"  | "Gentle. He minds his own mail, and often stops for tea."
  quill         | "Miss Quill"    | "Steady. She plans every turn, but only gets in your way by chance."
  thackeray     | "Mrs Thackeray" | "Ruthless. She reads your labels, and fills your trains on purpose."
  friend        | "A friend"      | "Two of you take turns at this screen."
}

const ticks_between_teas = 3

// Returns none for a friend, who chooses for themselves.
pub fn Rival.choose(self, board: Board, side: Side) -> Move? {
  match self {
    :pennifold if board.now % ticks_between_teas == 1 => Move.wait
    :pennifold | :quill => steady_move(board, side)
    :thackeray => sharp_move(board, side)
    :friend => none
  }
}

// Follows the agenda. A turn that's free goes to any bag that isn't hopeless, even if its train
// looks full, since room may yet be made.
fn steady_move(board: Board, side: Side) -> Move {
  (forecast, ids) = (Forecast(board), open_bags(board, side))
  booked = Agenda(board, forecast, ids)
  move = booked.move_at(board.now)
  if move is not :wait { return move }
  unbooked = dearest_first(board, ids.filter(id => not booked.has(id)))
  first_steps(board, forecast, unbooked).first() else :wait
}

// The moves that would begin, now, any journey of these bags.
fn first_steps(board: Board, forecast: Forecast, ids: [Int]) -> List<Move> {
  ids.flat_map(id => {
    jobs = planner.journeys(board, forecast, id).filter_map(journey => journey.job_now(board.now))
    jobs.map(job => Move.work(id, job))
  })
}

// Tries each useful move, and each hook for each bag, and keeps what leaves it furthest ahead. Even
// an abandoned bag is worth hanging if it takes up a rival's room.
pub fn sharp_move(board: Board, side: Side) -> Move {
  (mine, theirs) = (open_bags(board, side), open_bags(board, side.other()))
  hangs = board.bags_of(side).flat_map(id => {
    board.jobs_for(id).filter(job => job is :hang(_)).map(job => Move.work(id, job))
  })

  var best = steady_move(board, side)
  var best_lead = lead_after(board, side, best, mine, theirs)
  for move in Set.of(first_steps(board, Forecast(board), mine) + hangs) {
    lead = lead_after(board, side, move, mine, theirs)
    if lead > best_lead { (best, best_lead) = (move, lead) }
  }

  best
}

fn lead_after(board: Board, side: Side, move: Move, mine: [Int], theirs: [Int]) -> Int {
  var after = copy board
  if not after.apply(side, move) { panic("only legal moves are tried") }
  after.advance()
  forecast = Forecast(after)
  own = after.score(side) + Agenda(after, forecast, mine).points
  own - after.score(side.other()) - Agenda(after, forecast, theirs).points
}
