// The rest of the day, played out by the real rules, with one side at work and the other waiting.
import ./board { Board }
import ./clock
import ./leg { Leg }
import ./mail { Side }
import ./moves { Move }
import ./railway { Station }

// `turns` has a move for each tick from the first board's on, and `boards` has what each leads to.
pub type Rehearsal {
  pub readonly side: Side,
  pub readonly turns: List<Move>,
  pub readonly boards: List<Board>,
}
  claim @boards.size == @turns.size + 1
  claim every turn, board in @boards {
    board.has_deal_of(@boards[0]) and board.now == @boards[0].now + turn
  }
  // Each job is allowed on its turn, and the next board is the one that `Game.play` would give.
  claim every turn, move in @turns {
    @boards[turn].allows(@side, move)
      and @boards[turn + 1] == @boards[turn].after_move(@side, move).after_tick()
  }

pub spec fn Rehearsal.starts_like(self, other: Rehearsal) -> Bool {
  @side == other.side and @start() == other.start()
}

// Whether each wanted move from this turn on is played, if it's allowed.
spec fn Rehearsal.keeps_to(self, wanted: [Move], first: Int) -> Bool {
  every turn, move in wanted {
    if first <= turn < @turns.size and @boards[turn].allows(@side, move) { @turns[turn] == move }
  }
}

// Plays the wanted moves, and then waits until noon. A job that isn't allowed becomes a wait.
pub fn Rehearsal.new(start: Board, side: Side, wanted: [Move]) -> Rehearsal {
  claim result.side == side and result.start() == start
  claim result.turns.size == max(0, clock.noon - start.now) and result.keeps_to(wanted, 0)

  var rehearsal = Rehearsal { side, turns: [], boards: [start] }
  rehearsal.play_out(wanted)
  rehearsal
}

// The same as a new one, but quicker, since it keeps the turns up to the first that differs.
pub fn Rehearsal.revised(self, wanted: [Move]) -> Rehearsal {
  claim result.starts_like(self)

  var same = 0
  while same < @turns.size and wanted.get(same) == @turns[same] { same += 1 }
  var rehearsal = Rehearsal { side: @side, turns: @turns[..same], boards: @boards[..same + 1] }
  rehearsal.play_out(wanted)
  rehearsal
}

pub fn Rehearsal.with_move(self, turn: Int, move: Move) -> Rehearsal {
  claim result.starts_like(self)

  var wanted = copy @turns
  wanted[turn] = move
  @revised(wanted)
}

fn Rehearsal.play_out(edit self, wanted: [Move]) {
  claim @starts_like(old self) and @keeps_to(wanted, old @turns.size)
  claim @turns.size == max(old @turns.size, clock.noon - @start().now)

  while @end().now < clock.noon {
    var board = copy @end()
    move = wanted.get(@turns.size) else Move.wait
    is_allowed = board.apply(@side, move)
    board.advance()
    @turns.push(if is_allowed { move } else { :wait })
    @boards.push(board)
  }
}

pub fn Rehearsal.start(self) -> read Board { @boards[0] }

pub fn Rehearsal.end(self) -> read Board { @boards[@turns.size] }

pub fn Rehearsal.total(self) -> Int { @end().score(@side) }

// When the bag is delivered, or none if it's late or never gets there.
pub fn Rehearsal.arrival(self, id: Int) -> Int? {
  bag = @end().bags[id]
  if bag.is_delivered() and bag.place is :shelf(_, since) { since } else { none }
}

// The turns, with the bag's jobs struck out.
pub fn Rehearsal.turns_without(self, id: Int) -> List<Move> {
  @turns.map(move => if move is :work(bag, _) and bag == id { Move.wait } else { move })
}

// The carts and trains that the bag takes.
pub fn Rehearsal.legs(self, id: Int) -> List<Leg> {
  var legs = List<Leg>(), boarded_at: Station? = none
  for index, move in @turns {
    (before, after) = (@boards[index], @boards[index + 1])
    if move == :work(id, :cart) {
      (from, to) =
        (before.bags[id].last_seen_at(before.now), after.bags[id].last_seen_at(after.now))
      legs.push(Leg { from, to, begins: before.now, arrives: after.now, train: none })
    }

    :train(train, _) = before.bags[id].place else continue
    from = boarded_at else before.bags[id].last_seen_at(before.now)
    boarded_at = from
    if after.bags[id].is_aboard(train) { continue }
    departs = train.passes(from) else panic("a bag boards on its train's line")
    to = after.bags[id].last_seen_at(after.now)
    legs.push(Leg { from, to, begins: departs - 1, arrives: after.now, train })
    boarded_at = none
  }

  legs
}

// Once its first turn has been played, the rest of a day still comes to the same end.
pub proof fn rest_comes_true(day: Rehearsal) {
  require not day.turns.is_empty() and day.end().now == clock.noon
  claim Rehearsal(day.boards[1], day.side, day.turns[1..]).end() == day.end()

  rest = Rehearsal(day.boards[1], day.side, day.turns[1..])
  runs_alike(day, rest, rest.turns.size)
}

proof fn runs_alike(day: Rehearsal, rest: Rehearsal, turn: Int) {
  require 0 <= turn <= rest.turns.size and rest.turns.size + 1 == day.turns.size
  require rest.side == day.side
    and rest.start() == day.boards[1]
    and rest.keeps_to(day.turns[1..], 0)
  claim rest.boards[turn] == day.boards[turn + 1]

  if turn > 0 { runs_alike(day, rest, turn - 1) }
}
