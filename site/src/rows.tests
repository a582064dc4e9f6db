import ./fixtures { mail, train }
import ./game { replay }
import ./moves { Move }
import ./planner
import ./rehearsal { Rehearsal }

// The one train holds one bag, and passes Ashby at 2, Barrow at 3 and Elmstead at 6. This is the
// row of red's antitoxin, which is at Barrow. Blue's teapot is up the line.
fn row_after(played: [Move]) -> Row {
  post = [mail(:antitoxin, :barrow, :elmstead), mail(:teapot, :ashby, :elmstead)]
  game = replay(Board([train(:main, :east, 2)], post), played)
  forecast = Forecast(game.board)
  journey = planner.on_offer(game, forecast, 0)[0]
  Row(game, forecast, 0, journey, () => Rehearsal(game.board, game.mover(), []).arrival(0))
}

const hang_antitoxin = Move.work(0, :hang(:east))
const hang_teapot = Move.work(1, :hang(:east))

test "a job is only offered to the mover, and presses on its last turn" {
  expect row_after([])
    == Row { step: :offer(:hang(:east)), timing: :by(2), is_pressing: false, notes: [] }
  expect row_after([:wait]).step is :upcoming(_)
  expect row_after(List.filled(4, Move.wait))
    == Row { step: :offer(:hang(:east)), timing: :last_chance, is_pressing: true, notes: [] }
}

test "a bag with no job left is all set, until its train is filled" {
  expect row_after([hang_antitoxin, :wait])
    == Row { step: :all_set, timing: :due_in(6), is_pressing: false, notes: [] }

  full = Row {
    step: :train_full,
    timing: none,
    is_pressing: false,
    notes: [:full_train(3, :barrow)],
  }

  expect row_after([hang_antitoxin, hang_teapot]) == full
  expect row_after([hang_antitoxin, hang_teapot, :wait, :wait])
    == Row { ..full, timing: :last_chance, is_pressing: true }
}
