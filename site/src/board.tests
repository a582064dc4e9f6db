import ./fixtures { mail, train }

test "a bag on a cart can be hung either way, or carted where there's a road" {
  board = Board(
    [],
    [
      mail(:hatbox, :barrow, :tarn),
      mail(:gumboots, :gullwick, :tarn),
      mail(:fruitcake, :highfell, :tarn),
      mail(:contracts, :barrow, :tarn, posted: 1),
    ],
  )
  expect board.jobs_for(0) == [:hang(:west), :hang(:east), :cart]
  expect board.jobs_for(1) == [:hang(:west), :hang(:east)]
  expect board.jobs_for(2) == [:hang(:east)]
  expect board.jobs_for(3) == []
}

test "a hanging bag can have a net set further down its line" {
  var board = Board([], [mail(:hatbox, :barrow, :tarn)])
  expect board.apply(:red, :work(0, :hang(:east)))
  expect board.bags[0].net() == :elmstead
  expect board.jobs_for(0) == [:hang(:west), :cart, :net(:crossley), :net(:denholm)]
  expect board.apply(:red, :work(0, :net(:denholm)))
  expect board.jobs_for(0) == [:hang(:west), :cart, :net(:crossley), :net(:elmstead)]
}

test "nobody can move a rival's bag, or one that isn't there" {
  var board = Board([train(:main, :east, 1)], [mail(:hatbox, :barrow, :tarn)])
  expect not board.apply(:blue, :work(0, :cart))
  expect not board.apply(:red, :work(each(-1, 1), :cart))
}
