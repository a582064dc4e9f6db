import ./fixtures { mail, train }

const local = train(:main, :east, 2)

fn serum_on_the_hook() -> Board {
  var board = Board([local], [mail(:serum, :crossley, :elmstead), mail(:hatbox, :barrow, :denholm)])
  expect board.apply(:blue, :work(0, :hang(:east)))
  board
}

test "a train has room up to the hook where it fills, and for the bag that fills it" {
  forecast = Forecast(serum_on_the_hook())
  expect [3, 4, 5].map(time => forecast.has_room(local, time, 1)) == [true, false, false]
  expect forecast.has_room(local, 4, 0)
}

test "a parcel that's hung up the line is seen to crowd out the serum" {
  board = serum_on_the_hook()
  expect crowded_out_by(board, :red, :work(1, :hang(:east)))
    == [Event { time: 4, bag: 0, at: :crossley, what: :left_hanging(local, [1]) }]
  expect crowded_out_by(board, :red, :work(1, :hang(:west))) == []
}

test "a move gets no credit for a bag that was already crowded out" {
  var board = serum_on_the_hook()
  expect board.apply(:red, :work(1, :hang(:east)))
  expect crowded_out_by(board, :red, :work(1, :net(:denholm))) == []
}
