import ./fixtures { mail, train }

test "of two bags that tie on points and deadline, the first in the ledger is saved" {
  board = Board(
    [train(:main, :east, 1), train(:moor, :east, 1)],
    [mail(:kippers, :highfell, :kestrel), mail(:teapot, :ashby, :elmstead)],
  )
  expect saving_move(board, :blue) == :work(0, :hang(:east))
  expect saving_move(board, :red) == :wait
}

test "a job saves a bag even if its next train looks full" {
  var board = Board(
    [train(:main, :east, 1)],
    [mail(:hatbox, :ashby, :elmstead), mail(:serum, :ravenscar, :elmstead)],
  )
  expect board.apply(:red, :work(0, :hang(:east)))
  expect saving_move(board, :blue) == :work(1, :cart)
}

test "hanging a bag doesn't save it if its last train passes full in this tick" {
  var board = Board(
    [train(:main, :east, 1)],
    [mail(:hatbox, :ashby, :elmstead), mail(:serum, :ashby, :elmstead)],
  )
  expect board.apply(:red, :work(0, :hang(:east)))
  expect saving_move(board, :blue) == :wait
}

test "a bag isn't saved at the cost of another of its side's, but is at the other side's" {
  (behind, move) = each(
    (mail(:kippers, :barrow, :elmstead), Move.wait),
    (mail(:hatbox, :barrow, :elmstead), Move.work(0, :net(:denholm))),
  )

  // The serum is about to be dropped short at Barrow, where the other bag needs its berth.
  var board = Board([train(:main, :east, 1)], [mail(:serum, :ashby, :denholm), behind])
  expect board.apply(:blue, :work(0, :hang(:east)))
  board.advance()
  expect board.apply(:blue, :work(0, :net(:barrow)))
  expect board.apply(behind.contents.owner, :work(1, :hang(:east)))
  expect saving_move(board, :blue) == move
}
