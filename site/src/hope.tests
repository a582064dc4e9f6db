import ./fixtures { mail, train }

// Ashby 2, Denholm 5, and after the cart, Tarn 7 and Kestrel 9.
const trains: List<Train> = [train(:main, :east, 2), train(:moor, :east, 3), train(:main, :east, 8)]

test "last calls run backward from the deadline" {
  calls = last_calls(trains, mail(:serum, :ashby, :kestrel, due: 9))
  stations: List<Station> = [:kestrel, :tarn, :denholm, :crossley, :ashby]
  expect stations.filter_map(station => calls.at(station)) == [9, 6, 5, 3, 1]

  // From Barrow it's later to cart to Ravenscar than to hang for the main line.
  expect calls.at(:barrow) == 3
  expect calls.at(:gullwick) is none
}

test "a bag is abandoned in the tick that its last connection goes, and no sooner" {
  var board = Board(trains, [mail(:serum, :ashby, :kestrel, due: 9)])
  board.advance()
  expect open_bags(board, :blue) == [0] and open_bags(board, :red) == []
  board.advance()
  expect open_bags(board, :blue) == []
}

test "a bag that's going the wrong way has hope while it could be netted and sent back" {
  (away, back) = (train(:main, :west, 0), train(:main, :east, 4))
  bag = Bag { mail: mail(:serum, :denholm, :elmstead, due: 8), place: :train(away, :ashby) }
  expect not is_hopeless([away, back], bag, 2)
  expect is_hopeless([away, back], bag, 3)
}

test "a full train is no reason to abandon a bag" {
  var board = Board(
    [train(:main, :east, 1)],
    [mail(:serum, :denholm, :elmstead), mail(:hatbox, :ashby, :elmstead)],
  )
  expect board.apply(:red, :work(1, :hang(:east)))
  board.advance()
  expect open_bags(board, :blue) == [0]
}
