import random
import ./careless
import ./days { Day }
import ./fixtures { mail, train }
import ./game { replay }
import ./hope
import ./journey { Chore }
import ./railway { Line }
import ./moves { Move }

fn journeys_on(board: Board) -> List<Journey> { journeys(board, Forecast(board), 0) }

test "a connection is planned turn by turn" {
  board =
    Board([train(:main, :east, 2), train(:moor, :east, 6)], [mail(:serum, :crossley, :kestrel)])
  [journey] = journeys_on(board) else panic("there's just one way")
  expect journey.arrives == 12
  expect journey.chores == [
    Chore { job: :hang(:east), at: :crossley, earliest: 0, latest: 3 },
    Chore { job: :net(:denholm), at: :denholm, earliest: 1, latest: 4 },
    Chore { job: :cart, at: :denholm, earliest: 5, latest: 8 },
    Chore { job: :hang(:east), at: :tarn, earliest: 6, latest: 9 },
  ]
}

test "a later train is offered, but its bag can't be hung until the earlier one has gone" {
  board =
    Board([train(:main, :east, 2), train(:main, :east, 8)], [mail(:serum, :barrow, :elmstead)])
  expect journeys_on(board).map(journey => (journey.arrives, journey.chores[0].earliest))
    == [(6, 0), (12, 3)]
}

test "a journey on a full train is marked, and comes last" {
  var board = Board(
    [train(:main, :east, 2), train(:main, :east, 8)],
    [mail(:serum, :barrow, :elmstead), mail(:hatbox, :ashby, :elmstead)],
  )
  expect board.apply(:red, :work(1, :hang(:east)))
  expect journeys_on(board).map(journey => (journey.arrives, journey.full is none))
    == [(12, true), (6, false)]
}

test "a bag is sent up the line, to board its train before a parcel fills it" {
  var board = Board(
    [train(:main, :west, 0), train(:main, :east, 5)],
    [mail(:serum, :crossley, :elmstead), mail(:hatbox, :barrow, :elmstead)],
  )
  expect board.apply(:red, :work(1, :hang(:east)))
  expect journeys_on(board).map(journey => (journey.legs.map(leg => leg.to), journey.full is none))
    == [([:ashby, :elmstead], true), ([:elmstead], false)]
}

test "a bag that's going the wrong way is sent back along the same line" {
  var board =
    Board([train(:main, :east, 0), train(:main, :west, 5)], [mail(:serum, :denholm, :ashby)])
  expect board.apply(:blue, :work(0, :hang(:east)))
  for _ in 0..3 { board.advance() }
  expect journeys_on(board).map(journey => journey.legs.map(leg => leg.to)) == [[:elmstead, :ashby]]
}

test "a bag on the wrong hook has to be moved before a train takes it" {
  var board =
    Board([train(:main, :east, 0), train(:main, :west, 9)], [mail(:serum, :denholm, :ashby)])
  expect board.apply(:blue, :work(0, :hang(:east)))
  expect journeys_on(board).map(journey => journey.start_by()) == [2]
}

test "as the train comes, a bag on the wrong hook can also be left to ride away and be sent back" {
  var board = Board(
    [train(:main, :east, 0), train(:main, :west, 3), train(:main, :west, 9)],
    [mail(:serum, :denholm, :ashby)],
  )
  expect board.apply(:blue, :work(0, :hang(:east)))
  for _ in 0..2 { board.advance() }
  expect journeys_on(board).map(journey => (journey.start_by(), journey.arrives))
    == [(2, 7), (8, 13)]
}

test "once red's turn has gone, a cart that it could have sent is shown a tick later" {
  board = Board([], [mail(:hatbox, :denholm, :tarn)])
  (waits, arrives) = each((0, 1), (1, 2), (2, 2))
  contest = replay(board, List.filled(waits, Move.wait))
  expect on_offer(contest, Forecast(contest.board), 0).map(journey => journey.arrives) == [arrives]
}

test "a cart that takes red's bag to a train is shown a tick later too" {
  contest = replay(Board([train(:moor, :east, 2)], [mail(:hatbox, :denholm, :kestrel)]), [:wait])
  [journey] = on_offer(contest, Forecast(contest.board), 0) else panic("there's just one way")
  expect journey.legs.map(leg => (leg.departs(), leg.arrives)) == [(1, 2), (6, 8)]
}

type Start = i32 where -4 <= it <= 20
type Due = Int where 0 <= it <= 30

// One bag on any timetable, after some aimless turns.
fn muddle(
  runs: [(Line, Heading, Start)],
  from: Station,
  to: Station,
  due: Due,
  turns: [u8],
) -> Board {
  trains = runs.map(((line, heading, starts)) => train(line, heading, starts))
  var board = Board(trains, [mail(:serum, from, to, due: due)])
  for turn in turns[..min(turns.size, 10)] {
    if board.jobs_for(0).get(Int(turn) % 6) is some(job) {
      expect board.apply(:blue, :work(0, job))
    }

    board.advance()
  }

  board
}

test "there's a journey unless the bag is hopeless" (
  runs: List<(Line, Heading, Start)>,
  from: Station,
  to: Station,
  due: Due,
  turns: List<u8>,
) {
  board = muddle(runs, from, to, due, turns)
  expect journeys_on(board).is_empty() == hope.open_bags(board, :blue).is_empty()
}

// A day's trains, and six bags that are posted on one line and then handled at random.
fn throng(day: Day, line: Line, seed: u32) -> Board {
  var rng = random.new(seed)
  (dealt, stations) = (days.deal(day), line.stations(:east))
  post = dealt.bags[..6].map(bag => {
    from = stations[rng.below(stations.size)]
    others = Station.all.filter(station => station != from)
    mail(bag.mail.contents, from, others[rng.below(others.size)], due: 18)
  })

  var board = Board(dealt.trains, post)
  for _ in 0..20 {
    id = rng.below(post.size)
    if rng.choice(board.jobs_for(id)) is some(job) { expect board.apply(:red, :work(id, job)) }
    if rng.chance(0.1) { board.advance() }
  }

  // A side that has done a job has no other turn in that tick.
  board.advance()
  board
}

// Tries every way of playing this bag by the real rules, while nobody else moves.
fn soonest_delivery(start: Board, id: Int) -> Int? {
  var boards: List<Board> = [start]
  for _ in start.now..start.bags[id].mail.due {
    var reached = Set<Board>()
    for board in boards {
      for move in [Move.wait] + board.jobs_for(id).map(job => Move.work(id, job)) {
        var next = copy board
        expect next.apply(next.bags[id].owner(), move)
        next.advance()
        if next.bags[id].is_delivered() { return next.now }
        reached.add(next)
      }
    }

    boards = reached.keys()
  }

  none
}

test "however full the trains, no way of playing a bag beats its best journey with room" (
  day: Day,
  line: Line,
  seed: u32,
) {
  set_time_limit(120s)
  board = throng(day, line, seed)
  for id in hope.open_bags(board, :red) {
    best = journeys(board, Forecast(board), id).first_where(journey => journey.full is none)
    expect best?.arrives == soonest_delivery(board, id)
  }
}

// Which of the turns that a chore allows is taken for it. To alternate ends on an earliest one.
type Pace = earliest | latest | alternating

// Does the journey's chores, with nobody else moving, and stops the clock at `until`.
fn carry_out(start: Board, id: Int, journey: Journey, pace: Pace, until: Int) -> Board {
  var board = copy start
  for index, chore in journey.chores {
    is_put_off =
      pace == :latest or (pace == :alternating and (journey.chores.size - index) % 2 == 0)
    turn = if is_put_off { chore.latest } else { chore.earliest }
    while board.now < min(turn, until) { board.advance() }
    if board.now == until { break }
    expect board.now <= chore.latest and board.apply(board.bags[id].owner(), :work(id, chore.job))
    board.advance()
  }

  while board.now < until { board.advance() }
  board
}

fn expect_to_hold(shown: [Journey], board: Board, id: Int, pace: Pace) {
  label = board.bags[id].mail
  for journey in shown {
    // No cart leaves before its postmaster has a turn, and no leg before the last one is over.
    for index, leg in journey.legs {
      if leg.train is none { expect leg.begins >= board.now }
      if index > 0 { expect leg.begins >= journey.legs[index - 1].arrives }
    }

    if journey.full is some(leg) {
      place = carry_out(board, id, journey, pace, leg.departs()).bags[id].place
      expect place is :hook(at, heading, _, _) and at == leg.from and leg.train?.heading == heading
    } else {
      arrives = if pace == :latest { journey.latest_arrival() } else { journey.arrives }
      expect carry_out(board, id, journey, pace, label.due).bags[id].place
        == :shelf(label.to, arrives)
    }
  }
}

test "every journey arrives when it says, if its chores are done" (
  runs: List<(Line, Heading, Start)>,
  from: Station,
  to: Station,
  turns: List<u8>,
) {
  if from == to { return }
  board = muddle(runs, from, to, 30, turns)
  for pace in Pace.all { expect_to_hold(journeys_on(board), board, 0, pace) }
}

test "among sixteen bags, a journey with room arrives when it says, and a full one is left hanging" (
  day: Day,
  seed: u32,
  pace: Pace,
) {
  set_time_limit(120s)
  for game in careless.positions(day, seed) {
    forecast = Forecast(game.board)
    for id, bag in game.board.bags {
      // Once red has moved, it can't do a chore until the trains have run.
      var board = copy game.board
      if bag.owner() == :red and game.mover() == :blue { board.advance() }
      expect_to_hold(on_offer(game, forecast, id), board, id, pace)
    }
  }
}

test "a turn can be let go unless it's the last chance for every journey" (
  runs: List<(Line, Heading, Start)>,
  from: Station,
  to: Station,
  due: Due,
  turns: List<u8>,
) {
  var board = muddle(runs, from, to, due, turns)
  if from == to or journeys_on(board).is_empty() { return }
  is_last_chance = journeys_on(board).all(journey => journey.start_by() == board.now)
  expect hope.is_last_chance(board, 0) == is_last_chance
  board.advance()
  expect hope.is_hopeless(board.trains, board.bags[0], board.now) == is_last_chance
}

test "among sixteen bags, it's a bag's last chance just when waiting has it abandoned" (
  day: Day,
  seed: u32,
) {
  set_time_limit(120s)
  for game in careless.positions(day, seed) {
    (board, forecast) = (game.board, Forecast(game.board))
    var later = copy game
    while later.board.now == board.now { expect later.play(:wait) }
    for id in hope.open_bags(board, game.mover()) {
      is_lost = later.abandoned.has(id)
      expect hope.is_last_chance(board, id) == is_lost

      found = journeys(board, forecast, id)
      expect not found.is_empty()

      // A journey on a full train may be lost however long its first job could wait.
      can_wait = found.filter(journey => journey.start_by() > board.now)
      if is_lost {
        expect can_wait.all(journey => journey.full is not none)
      } else {
        expect not can_wait.is_empty()
      }
    }
  }
}
