// The rest of the day, played out by the real rules, with one side at work and the other waiting.
import ./board { Board }
import ./clock
import ./hope { Leg }
import ./mail { Side }
import ./moves { Move }
import ./railway { Station }

// `turns` has a move for each tick from the first board's on, and `boards` has what each leads to.
pub type Rehearsal {
  pub readonly side: Side,
  pub readonly turns: List<Move>,
  pub readonly boards: List<Board>,
}

// Plays the wanted moves, and then waits until noon. A job that isn't allowed becomes a wait.
pub fn Rehearsal.new(start: Board, side: Side, wanted: [Move]) -> Rehearsal {
  var rehearsal = Rehearsal { side, turns: [], boards: [start] }
  rehearsal.play_out(wanted)
  rehearsal
}

// The same as a new one, but quicker, since it keeps the turns up to the first that differs.
pub fn Rehearsal.revised(self, wanted: [Move]) -> Rehearsal {
  var same = 0
  while same < @turns.size and wanted.get(same) == @turns[same] { same += 1 }
  var rehearsal = Rehearsal { side: @side, turns: @turns[..same], boards: @boards[..same + 1] }
  rehearsal.play_out(wanted)
  rehearsal
}

pub fn Rehearsal.with_move(self, turn: Int, move: Move) -> Rehearsal {
  var wanted = copy @turns
  wanted[turn] = move
  @revised(wanted)
}

fn Rehearsal.play_out(edit self, wanted: [Move]) {
  while @end().now < clock.noon {
    var board = copy @end()
    move = wanted.get(@turns.size) else Move.wait
    is_allowed = board.apply(@side, move)
    board.advance()
    @turns.push(if is_allowed { move } else { :wait })
    @boards.push(board)
  }
}

pub fn Rehearsal.start(self) -> read Board { @boards[0] }

pub fn Rehearsal.end(self) -> read Board { @boards[@turns.size] }

pub fn Rehearsal.total(self) -> Int { @end().score(@side) }

// When the bag is delivered, or none if it's late or never gets there.
pub fn Rehearsal.arrival(self, id: Int) -> Int? {
  bag = @end().bags[id]
  if bag.is_delivered() and bag.place is :shelf(_, since) { since } else { none }
}

// The turns, with the bag's jobs struck out.
pub fn Rehearsal.turns_without(self, id: Int) -> List<Move> {
  @turns.map(move => if move is :work(bag, _) and bag == id { Move.wait } else { move })
}

// The carts and trains that the bag takes.
pub fn Rehearsal.legs(self, id: Int) -> List<Leg> {
  var legs = List<Leg>(), boarded_at: Station? = none
  for index, move in @turns {
    (before, after) = (@boards[index], @boards[index + 1])
    if move == :work(id, :cart) {
      (from, to) =
        (before.bags[id].last_seen_at(before.now), after.bags[id].last_seen_at(after.now))
      legs.push(Leg { from, to, begins: before.now, arrives: after.now, train: none })
    }

    :train(train, _) = before.bags[id].place else continue
    from = boarded_at else before.bags[id].last_seen_at(before.now)
    boarded_at = from
    if after.bags[id].is_aboard(train) { continue }
    departs = train.passes(from) else panic("a bag boards on its train's line")
    to = after.bags[id].last_seen_at(after.now)
    legs.push(Leg { from, to, begins: departs - 1, arrives: after.now, train })
    boarded_at = none
  }

  legs
}
