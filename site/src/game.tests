import ./careless
import ./days { Day }
import ./fixtures { mail, train }

const local = train(:main, :east, 1)

fn one_train() -> Board {
  Board([local], [mail(:hatbox, :ashby, :denholm), mail(:serum, :barrow, :elmstead)])
}

test "a whole game, in which a parcel beats an urgent bag" {
  game = replay(
    one_train(),
    [:work(0, :hang(:east)), :work(1, :hang(:east)), :work(0, :net(:denholm))]
      + List.filled(20, Move.wait),
  )
  expect game.log.map(event => (event.time, event.bag, event.at, event.what)) == [
    (0, 0, :ashby, :hung(:east)),
    (0, 1, :barrow, :hung(:east)),
    (1, 0, :ashby, :snatched(local)),
    (1, 0, :denholm, :net_set),
    (2, 1, :barrow, :left_hanging(local, [0])),
    (2, 1, :barrow, :abandoned),
    (4, 0, :denholm, :shelved),
  ]
  expect game.is_over() and game.board.now == 4 and game.leader() == :red
  expect game.board_at(0).bags[1].place is :hook(:barrow, :east, _, _)
}

test "a replay stops at a move that's out of turn" {
  expect replay(one_train(), [:wait, :work(0, :cart), :wait]).moves == [:wait]
}

test "a game in which nobody moves is drawn" {
  game = replay(one_train(), List.filled(20, Move.wait))
  expect game.is_over() and game.abandoned == [0, 1] and game.leader() is none
}

test "any game is rebuilt from its day and its moves" (day: Day, seed: u32) {
  set_time_limit(120s)
  game = careless.finished(day, seed)
  expect replay(days.deal(day), game.moves) == game
}

test "closing gives up the open bags, without calling them impossible, and ends the game" {
  var game = replay(one_train(), [:wait, :work(1, :hang(:east)), :wait, :wait])
  expect game.abandoned == [0] and game.is_open(1) and not game.is_lost(1)
  game.close()
  expect game.is_over() and game.abandoned == [0] and game.is_lost(0) and game.is_lost(1)
  expect game.loss_of(0) == Event { time: 1, bag: 0, at: :ashby, what: :abandoned }
  expect game.loss_of(1) == Event { time: 2, bag: 1, at: :barrow, what: :given_up }

  closed = copy game
  game.close()
  expect not game.play(:wait) and game == closed
}

test "the day can't be closed before blue has answered" {
  var game = replay(one_train(), [:wait])
  game.close()
  expect game == replay(one_train(), [:wait])
}
