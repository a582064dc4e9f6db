// The jobs that would save a bag from being abandoned in the coming tick.
import ./board { Board }
import ./hope { is_hopeless, open_bags }
import ./mail { Side }
import ./moves { Job, Move }

// Waiting would lose the bag and the job wouldn't, nor any other bag that waiting would keep.
pub spec fn is_saving(board: Board, side: Side, id: Int, job: Job) -> Bool {
  if not board.allows(side, :work(id, job)) { return false }
  (idle, worked) = (lost_after(board, side, :wait), lost_after(board, side, :work(id, job)))
  idle.has(id) and not worked.has(id) and every other in worked { idle.has(other) }
}

// The side's open bags that would be abandoned, if the trains ran straight after the move.
fn lost_after(board: Board, side: Side, move: Move) -> List<Int> {
  var next = copy board
  _ = next.apply(side, move)
  next.advance()
  open_bags(board, side).filter(id => is_hopeless(next.trains, next.bags[id], next.now))
}
