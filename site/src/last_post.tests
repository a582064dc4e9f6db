import ./board { Board }
import ./careless
import ./days { Day }
import ./fixtures { mail, train }
import ./game as games { replay }

test "the day closes with its last delivery, and a bag that could still have gone is given up" {
  trains = [train(:main, :east, 1), train(:moor, :east, 20)]
  board = Board(trains, [mail(:hatbox, :highfell, :kestrel), mail(:serum, :ashby, :elmstead)])
  closed = close_day(Game(board), :quill)
  expect closed.board.now == 5 and points(closed) == (0, 6)
  expect closed.is_over() and closed.is_lost(0) and closed.abandoned == []
}

test "a bag that's shelved too late is no delivery, so the day closes at once" {
  trains = [train(:main, :east, 1), train(:moor, :east, 20)]
  post = [mail(:hatbox, :ashby, :elmstead, due: 4), mail(:gumboots, :highfell, :kestrel)]
  game = replay(Board(trains, post), [:work(0, :hang(:east)), :wait])
  expect wait_out(game, :quill).board.bags[0].place == :shelf(:elmstead, 5)
  closed = close_day(game, :quill)
  expect closed.is_over() and closed.board == game.board and closed.moves == game.moves
}

// What pressing Wait to the end would give.
fn wait_out(take game: Game, rival: Rival) -> Game {
  while game.play(:wait) { rival.answer(edit game) }
  game
}

fn expect_as_waited(game: Game, rival: Rival) {
  (closed, waited) = (close_day(game, rival), wait_out(game, rival))
  deliveries = waited.log.filter(
    event => event.what is :shelved and waited.board.bags[event.bag].is_delivered()
  )
  closes_at = max(game.board.now, deliveries.last()?.time else 0)
  expect closed.is_over() and closed.board.now == closes_at
  expect closed.board.bags.map(bag => bag.points()) == waited.board.bags.map(bag => bag.points())
  expect closed.moves == waited.moves[..closes_at * 2]
  expect closed.log.filter(event => event.what is not :given_up)
    == waited.log.filter(event => event.reported_at() <= closes_at)
}

test "closing any game is like waiting to the end, and stopping at the last delivery" (
  day: Day,
  seed: u32,
  ticks_left: u8,
) {
  set_time_limit(300s)
  turns = careless.positions(day, seed).filter(game => game.mover() == :red).reversed()
  rivals = [Rival.pennifold, Rival.quill]
  expect_as_waited(turns[Int(ticks_left) % turns.size], rivals[seed % 2])
}

test "so is closing against the ruthless rival, who is too slow to try as often" {
  set_time_limit(300s)
  turns = careless.positions(each(1, 100, 200), 0).filter(game => game.mover() == :red)
  expect_as_waited(turns[20], :thackeray)
}

test "the day can be closed just against a computer, and when no turn in the plan has a job" {
  board = Board([train(:main, :east, 9)], [mail(:hatbox, :ashby, :elmstead, posted: 1)])
  expect DayPlan(Game(board)).move_now() is :wait and not can_close(DayPlan(Game(board)), :quill)
  hung = DayPlan(replay(board, [Move.wait, :wait, :work(0, :hang(:east)), :wait]))
  expect Rival.all.filter(rival => can_close(hung, rival)) == [:pennifold, :quill, :thackeray]
}
