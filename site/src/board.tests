import ./fixtures { mail, train }

test "a bag on a cart can be hung either way, or carted where there's a road" {
  board = Board(
    [],
    [
      mail(:hatbox, :barrow, :tarn),
      mail(:gumboots, :gullwick, :tarn),
      mail(:fruitcake, :highfell, :tarn),
      mail(:contracts, :barrow, :tarn, posted: 1),
    ],
  )
  expect board.jobs_for(0) == [:hang(:west), :hang(:east), :cart]
  expect board.jobs_for(1) == [:hang(:west), :hang(:east)]
  expect board.jobs_for(2) == [:hang(:east)]
  expect board.jobs_for(3) == []
}

test "a hanging bag can have a net set further down its line" {
  var board = Board([], [mail(:hatbox, :barrow, :tarn)])
  expect board.apply(:red, :work(0, :hang(:east)))
  expect board.bags[0].net() == :elmstead
  expect board.jobs_for(0) == [:hang(:west), :cart, :net(:crossley), :net(:denholm)]
  expect board.apply(:red, :work(0, :net(:denholm)))
  expect board.jobs_for(0) == [:hang(:west), :cart, :net(:crossley), :net(:elmstead)]
}

test "nobody can move a rival's bag, or one that isn't there" {
  var board = Board([train(:main, :east, 1)], [mail(:hatbox, :barrow, :tarn)])
  expect not board.apply(:blue, :work(0, :cart))
  expect not board.apply(:red, :work(each(-1, 1), :cart))
}

fn run_until(edit board: Board, time: Int) {
  while board.now < time { board.advance() }
}

fn work(edit board: Board, id: Int, job: Job) {
  expect board.apply(board.bags[id].owner(), :work(id, job))
}

const local = train(:main, :east, 2)

test "a bag is snatched, netted, carted and shelved" {
  var board = Board([local], [mail(:contracts, :barrow, :tarn, due: 6)])
  work(edit board, 0, :hang(:east))
  run_until(edit board, 3)
  expect board.bags[0].place == :train(local, :elmstead)
  work(edit board, 0, :net(:denholm))
  run_until(edit board, 5)
  expect board.bags[0].place == :cart(:denholm, 5)
  work(edit board, 0, :cart)
  board.advance()
  expect board.bags[0].place == :shelf(:tarn, 6)
  expect (board.score(:red), board.score(:blue)) == (3, 0)
}

test "a net at a bag's destination tips it straight on to the shelf, so it scores at its deadline" {
  var board = Board([local], [mail(:contracts, :barrow, :denholm, due: 5)])
  work(edit board, 0, :hang(:east))
  work(edit board, 0, :net(:denholm))
  run_until(edit board, 5)
  expect board.bags[0].place == :shelf(:denholm, 5) and board.score(:red) == 3
}

test "with no net set, a bag is carried past its destination to the end of the line" {
  var board = Board([local], [mail(:contracts, :barrow, :crossley)])
  work(edit board, 0, :hang(:east))
  run_until(edit board, 4)
  expect board.jobs_for(0) == [:net(:denholm)]
  run_until(edit board, 9)
  expect board.bags[0].place == :cart(:elmstead, 6)
}

test "a late bag reaches the shelf, and scores nothing" {
  var board = Board([local], [mail(:contracts, :barrow, :elmstead, due: 5)])
  work(edit board, 0, :hang(:east))
  run_until(edit board, 6)
  expect board.bags[0].place == :shelf(:elmstead, 6) and board.score(:red) == 0
}

test "a parcel from up the line leaves an urgent bag hanging for the next train" {
  next = train(:main, :east, 8)
  var board =
    Board([local, next], [mail(:serum, :barrow, :elmstead), mail(:hatbox, :ashby, :elmstead)])
  work(edit board, 0, :hang(:east))
  work(edit board, 1, :hang(:east))
  run_until(edit board, 8)
  expect board.bags[0].place == :hook(:barrow, :east, :elmstead, 0)
  board.advance()
  expect board.bags[0].is_aboard(next)
}

test "a bag that's netted makes room at that very station" {
  var board = Board([local], [mail(:serum, :barrow, :elmstead), mail(:hatbox, :ashby, :barrow)])
  work(edit board, 0, :hang(:east))
  work(edit board, 1, :hang(:east))
  work(edit board, 1, :net(:barrow))
  run_until(edit board, 3)
  expect board.bags[0].is_aboard(local)
}

test "on one hook, the first bag hung goes first, and red's if they were hung in one tick" {
  is_red_later = each(false, true)
  var board = Board([local], [mail(:serum, :barrow, :elmstead), mail(:hatbox, :barrow, :elmstead)])
  work(edit board, 0, :hang(:east))
  if is_red_later { board.advance() }
  work(edit board, 1, :hang(:east))
  run_until(edit board, 3)
  expect board.bags.map(bag => bag.is_aboard(local)) == [is_red_later, not is_red_later]
}

test "a train ignores the hook that faces the other way" {
  var board = Board([local], [mail(:hatbox, :barrow, :ashby)])
  work(edit board, 0, :hang(:west))
  run_until(edit board, 9)
  expect board.bags[0].place is :hook(:barrow, :west, _, _)
}
