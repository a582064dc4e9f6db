import ./fixtures { mail, train }

// The serum changes from the main line to the moor line, by the road from Denholm to Tarn.
fn junction(due: Int = 36) -> Board {
  Board(
    [train(:main, :east, 2), train(:moor, :east, 6)],
    [mail(:serum, :crossley, :kestrel, due: due), mail(:hatbox, :ashby, :elmstead)],
  )
}

const connection: List<Move> = [
  :work(0, :hang(:east)), :work(0, :net(:denholm)), :wait, :wait, :wait, :work(0, :cart),
  :work(0, :hang(:east)),
]

test "a rehearsal runs to noon, and gives a bag's way and its arrival" {
  rehearsal = Rehearsal(junction(), :blue, connection)
  expect rehearsal.turns == connection + List.filled(29, Move.wait)
  expect rehearsal.arrival(0) == 12 and rehearsal.arrival(1) is none and rehearsal.total() == 6
  expect rehearsal.legs(0).map(leg => (leg.from, leg.departs(), leg.to, leg.arrives))
    == [(:crossley, 4, :denholm, 5), (:denholm, 5, :tarn, 6), (:tarn, 10, :kestrel, 12)]
}

test "a late bag has no arrival" {
  rehearsal = Rehearsal(junction(due: 11), :blue, connection)
  expect rehearsal.arrival(0) is none and rehearsal.total() == 0
}

test "a job that isn't allowed becomes a wait" {
  wanted: List<Move> = [:work(1, :hang(:east)), :work(0, :net(:denholm)), :work(99, :cart)]
  expect Rehearsal(junction(), :blue, wanted).turns == List.filled(36, Move.wait)
}

test "the other side's hanging bag takes up room" {
  var board = junction()
  expect board.apply(:red, :work(1, :hang(:east)))
  expect Rehearsal(board, :blue, connection).arrival(0) is none
}

test "a revised rehearsal is the same as a new one" (kept: u8, added: List<Move>) {
  wanted = connection[..Int(kept) % 8] + added
  expect Rehearsal(junction(), :blue, connection).revised(wanted)
    == Rehearsal(junction(), :blue, wanted)
}
