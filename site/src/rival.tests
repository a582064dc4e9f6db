import random
import ./careless
import ./clock
import ./days
import ./fixtures { mail, train }
import ./game { Game }
import ./mail as post { Contents }

fn play_out(board: Board, red: Rival, blue: Rival) -> Game {
  var game = Game(board)
  while not game.is_over() {
    player = if game.mover() == :red { red } else { blue }
    expect game.play(player.choose(game.board, game.mover()) else :wait)
  }

  game
}

test "a steady rival makes a connection by two trains and a cart" {
  board = Board(
    [train(:main, :east, 2), train(:moor, :west, 6)],
    [mail(:serum, :barrow, :ravenscar), mail(:wages, :crossley, :highfell)],
  )
  expect play_out(board, :friend, :quill).board.score(:blue) == 12
}

test "with one turn for two bags, the dearer one gets it" {
  board = Board(
    [train(:main, :east, 1), train(:moor, :east, 1)],
    [mail(:teapot, :ashby, :elmstead), mail(:serum, :highfell, :kestrel)],
  )
  expect Rival.quill.choose(board, :blue) == :work(1, :hang(:east))
}

test "a rival still hangs a bag whose only train looks full" {
  var board = Board(
    [train(:main, :east, 1)],
    [mail(:hatbox, :ashby, :barrow), mail(:serum, :denholm, :elmstead)],
  )
  expect board.apply(:red, :work(0, :hang(:east)))
  expect each(Rival.pennifold, Rival.quill, Rival.thackeray).choose(board, :blue)
    == :work(1, :hang(:east))
}

test "only the ruthless rival sends a parcel the wrong way to spoil an urgent bag" {
  board = Board(
    [train(:main, :east, 1)],
    [mail(:antitoxin, :denholm, :elmstead), mail(:kippers, :barrow, :ashby)],
  )
  expect Rival.thackeray.choose(board, :blue) == :work(1, :hang(:east))
  expect Rival.quill.choose(board, :blue) == :wait
}

test "each rival outscores the one before, and every game is over by noon" {
  set_time_limit(120s)
  (weaker, stronger) = each((Rival.pennifold, Rival.quill), (Rival.quill, Rival.thackeray))
  var lead = 0
  for day in 1..=8 {
    for side in Side.all {
      (red, blue) = if side == :red { (stronger, weaker) } else { (weaker, stronger) }
      board = play_out(days.deal(day), red, blue).board
      expect board.now <= clock.noon
      lead += board.score(side) - board.score(side.other())
    }
  }

  expect lead > 0
}

test "against any play, a rival moves legally and abandons just what has no journey" (
  day: days.Day,
  picks: List<u8>,
) {
  set_time_limit(120s)
  var game = Game(days.deal(day))
  for pick in picks {
    if game.is_over() { break }
    id = Int(pick) % 8
    job = game.board.jobs_for(id).get(Int(pick) / 8 % 3)
    expect game.play(job.map(chosen => Move.work(id, chosen)) else :wait)
    expect game.play(Rival.quill.choose(game.board, :blue) else :wait)
    forecast = Forecast(game.board)
    for other in game.board.ids() {
      expect game.is_open(other) != planner.journeys(game.board, forecast, other).is_empty()
    }
  }
}

const computers: List<Rival> = Rival.all.filter(rival => rival != :friend)

test "every rival answers careless play legally, to the end of a day that's over by noon" {
  set_time_limit(120s)
  rival = each(computers)
  for day in 1..=days.last_day by 28 {
    var rng = random.new(day), game = Game(days.deal(day))
    while not game.is_over() {
      expect game.play(careless.move_for(edit rng, game))
      expect rival.choose(game.board, :blue) is some(move) and game.play(move)
    }

    expect game.board.now <= clock.noon
  }
}

test "every rival finds a legal move, even where its own bags have been sent astray" (
  day: days.Day,
  seed: u32,
  turn: u8,
) {
  set_time_limit(120s)
  games = careless.positions(day, seed)
  for rival in computers {
    var game = copy games[Int(turn) % games.size]
    expect rival.choose(game.board, game.mover()) is some(move) and game.play(move)
  }
}

// A rival's job, or none for a wait, and the bags of theirs that were abandoned in the next tick.
data Turn { work: (Contents, Job)?, lost: List<Contents> = [] }

// Red waits on every turn.
fn turn_at(day: days.Day, rival: Rival, time: Str) -> Turn {
  var game = Game(days.deal(day))
  while clock.label(game.board.now - 1) != time {
    expect game.play(:wait)
    rival.answer(edit game)
  }

  contents = game.board.bags.map(bag => bag.mail.contents)
  lost = game.news_at(game.board.now).filter(event => event.what is :abandoned)
  Turn {
    work: if game.moves.last() is some(:work(id, job)) { (contents[id], job) } else { none },
    lost: lost.map(event => contents[event.bag]).filter(bag => bag.owner == :blue),
  }
}

test "Mr Pennifold goes without his tea to net a bag that would be lost" {
  expect turn_at(26, :pennifold, "6:40") == Turn { work: (:serum, :net(:crossley)) }
}

test "he still takes the teas that cost him nothing" {
  expect turn_at(1, :pennifold, each("6:10", "6:40")) == Turn { work: none }
  expect turn_at(1, :pennifold, "7:10") == Turn { work: (:kippers, :hang(:east)) }
}

test "Mrs Thackeray doesn't wait while a cart would keep a bag" {
  set_time_limit(120s)
  expect turn_at(1, :thackeray, "8:40") == Turn { work: (:wages, :cart) }
}

test "of two bags that could be saved, it's the one with more points, though it's due later" {
  expect turn_at(312, :pennifold, "7:10")
    == Turn { work: (:love_letters, :net(:ravenscar)), lost: [:kippers] }
}

test "of two that have as many points, it's the one that's due first" {
  expect turn_at(106, :pennifold, "9:40")
    == Turn { work: (:teapot, :hang(:west)), lost: [:rhubarb] }
}

fn abandoned_after(game: Game, move: Move) -> List<Int> {
  var next = copy game
  expect next.play(move)
  next.abandoned.filter(id => next.board.bags[id].owner() == :blue)
}

// Finds blue's saving jobs by playing every job in the real game.
fn saving_jobs(game: Game) -> List<(Int, Job)> {
  idle = abandoned_after(game, :wait)
  var found = List<(Int, Job)>()
  for id in idle.filter(lost => game.is_open(lost)) {
    for job in game.jobs_for(id) {
      worked = abandoned_after(game, :work(id, job))
      if not worked.has(id) and worked.all(other => idle.has(other)) { found.push((id, job)) }
    }
  }

  found
}

test "in any position, no rival waits when it has a saving job" (day: days.Day, seed: u32) {
  set_time_limit(300s)
  for game in careless.positions(day, seed) {
    if game.mover() == :red or saving_jobs(game).is_empty() { continue }
    for rival in computers { expect rival.choose(game.board, :blue) != Move.wait }
  }
}

test "a tea gives way to just a saving job, for the dearest bag and then the most pressing" (
  day: days.Day,
  seed: u32,
) {
  set_time_limit(300s)
  for game in careless.positions(day, seed) {
    if game.mover() == :red or game.board.now % 3 != 1 { continue }
    saving = saving_jobs(game)
    some(:work(id, job)) = Rival.pennifold.choose(game.board, :blue) else {
      expect saving == []
      continue
    }

    expect saving.has((id, job))
    for (other, _) in saving {
      (saved, left) = (game.board.bags[id].mail, game.board.bags[other].mail)
      lead = saved.contents.rate.points - left.contents.rate.points
      expect lead > 0 or (lead == 0 and (saved.due, id) <= (left.due, other))
    }
  }
}
