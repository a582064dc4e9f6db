// The postmasters that you can play against, and how they choose their moves.
import ./agenda { Agenda }
import ./board { Board }
import ./forecast { Forecast }
import ./game { Game }
import ./hope { open_bags }
import ./mail { Side }
import ./moves { Job, Move, can_do }
import ./planner
import ./rescue { is_saving, saving_move }

pub table Rival | label: Str      | manner: Str {
  pennifold     | "Mr Pennifold"  | "Gentle. He minds his own mail, and often stops for tea."
  quill         | "Miss Quill"    | "Steady. She plans every turn, but only gets in your way by chance."
  thackeray     | "Mrs Thackeray" | "Ruthless. She reads your labels, and fills your trains on purpose."
  friend        | "A friend"      | "Two of you take turns at this screen."
}

const ticks_between_teas = 3
const moves_studied = 5
const ticks_foreseen = 6

// Returns none for a friend, who chooses for themselves.
pub fn Rival.choose(self, board: Board, side: Side) -> Move? {
  claim (result is none) == (self == :friend)
  claim if result is some(move) { board.allows(side, move) }

  // A rival never waits when it has a saving job.
  claim if result == Move.wait {
    every id in 0..board.bags.size {
      every job: Job { not is_saving(board, side, id, job) }
    }
  }

  // It only departs from its own way to do such a job in place of a wait.
  claim result == @usual_move(board, side)
    or (@usual_move(board, side) == Move.wait
      and result is some(:work(id, job))
      and is_saving(board, side, id, job))

  usual = try @usual_move(board, side)
  if usual is :wait { saving_move(board, side) } else { usual }
}

fn Rival.usual_move(self, board: Board, side: Side) -> Move? {
  match self {
    :pennifold if board.now % ticks_between_teas == 1 => Move.wait
    :pennifold | :quill => steady_move(board, open_bags(board, side))
    :thackeray => sharp_move(board, side)
    :friend => none
  }
}

// The rival answers at once, so a game is never left waiting on it.
pub fn Rival.answer(self, edit game: Game) {
  spec is_due = old game.mover() == :blue and self != :friend
  claim if is_due { game.moves.size == old game.moves.size + 1 } else { identical(game, old game) }
  claim if is_due { game.moves.last() == @choose(old game.board, :blue) }

  if game.mover() == :red { return }
  move = @choose(game.board, :blue) else return
  _ = game.play(move)
}

// Whether the move is a wait, or a job that can be done with one of these bags.
spec fn is_open_to(move: Move, board: Board, ids: [Int]) -> Bool {
  :work(id, job) = move else return true
  ids.has(id) and board.bags.get(id) is some(bag) and can_do(bag, job, board.now)
}

// Follows the agenda, and gives a free turn to any bag that didn't fit into it.
fn steady_move(board: Board, ids: [Int]) -> Move {
  claim is_open_to(result, board, ids)

  forecast = Forecast(board)
  booked = Agenda(board, forecast, ids)
  move = booked.move_at(board.now)
  if move is not :wait { return move }
  unbooked = ids.filter(id => not booked.has(id))
  first_steps(board, forecast, unbooked).first() else :wait
}

// The moves that would begin, now, any journey of these bags.
fn first_steps(board: Board, forecast: Forecast, ids: [Int]) -> List<Move> {
  claim every move in result { is_open_to(move, board, ids) }

  ids.flat_map(id => {
    jobs = planner.journeys(board, forecast, id).filter_map(journey => journey.job_now(board.now))
    jobs.map(job => Move.work(id, job))
  })
}

// Takes a glance at each useful move, and at each hook for each bag, and then plays the best few
// out. Even an abandoned bag is worth hanging if it takes up a rival's room.
fn sharp_move(board: Board, side: Side) -> Move {
  claim board.allows(side, result)

  duel = Duel { side, mine: open_bags(board, side), theirs: open_bags(board, side.other()) }
  hangs = board.bags_of(side).flat_map(id => {
    board.jobs_for(id).filter(job => job is :hang(_)).map(job => Move.work(id, job))
  })

  // The sorts are stable, so a tie goes to the plainer move.
  useful = [steady_move(board, duel.mine)] + first_steps(board, Forecast(board), duel.mine)
  prove every move in hangs { board.allows(side, move) }
  var moves = Set.of(useful + [Move.wait] + hangs).keys()
  moves = duel.best_first(board, moves, 0)
  moves.truncate(moves_studied)
  duel.best_first(board, moves, ticks_foreseen)[0]
}

type Duel { side: Side, mine: List<Int>, theirs: List<Int> }

spec fn Duel.has_own_bags(self, board: Board) -> Bool {
  every id, bag in board.bags {
    if bag.owner() == @side { not @theirs.has(id) } else { not @mine.has(id) }
  }
}

// Each move is weighed just once, since that's slow.
fn Duel.best_first(self, board: Board, moves: [Move], ticks: Int) -> List<Move> {
  proved require @has_own_bags(board) and every move in moves { board.allows(@side, move) }
  claim every move in result { moves.has(move) }

  weighed = moves.map(move => (-@lead_after(board, move, ticks), move))
  weighed.sorted_by(pair => pair.0).map(pair => pair.1)
}

// The lead in points won and booked, if both sides play steadily for some ticks after the move.
fn Duel.lead_after(self, start: Board, move: Move, ticks: Int) -> Int {
  proved require start.allows(@side, move) and @has_own_bags(start)

  var board = copy start
  take_turn(edit board, @side, move)
  for _ in 0..ticks {
    invariant @has_own_bags(board)

    take_turn(edit board, @side.other(), steady_move(board, @theirs))
    take_turn(edit board, @side, steady_move(board, @mine))
  }

  if @side == :red { take_turn(edit board, :blue, :wait) }
  forecast = Forecast(board)
  booked = Agenda(board, forecast, @mine).points - Agenda(board, forecast, @theirs).points
  board.score(@side) - board.score(@side.other()) + booked
}

fn take_turn(edit board: Board, side: Side, move: Move) {
  proved require board.allows(side, move)

  _ = board.apply(side, move)
  if side == :blue { board.advance() }
}
