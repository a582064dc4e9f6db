import ./careless
import ./days { Day }
import ./game { replay }
import ./mail { Contents }

// Red's turn at this tick, when both sides have only waited.
fn idle_until(day: Day, time: Int) -> Game {
  replay(days.deal(day), List.filled(time * 2, Move.wait))
}

fn id(contents: Contents) -> Int { Int(contents) }

fn jobs(plan: DayPlan) -> List<Move> { plan.day.turns.filter(move => move is not :wait) }

test "on day 4, all eight of red's bags are booked at 6:00" {
  plan = DayPlan(idle_until(4, 0))
  expect plan.total() == 24 and plan.standings.count((_, standing) => standing is :booked(_)) == 8
}

test "of two bags on their last chance, the dearer gets the turn" {
  plan = DayPlan(idle_until(1, 21))
  expect plan.move_now() == :work(id(:exam_papers), :hang(:east)) and plan.total() == 3
  expect plan.standings[id(:exam_papers)] == :booked(31)
  expect plan.standings[id(:hatbox)] == :does_not_fit
}

test "of two bags for a train that holds one, the dearer gets the place" {
  plan = DayPlan(idle_until(7, 21))
  expect plan.standings[id(:exam_papers)] == :booked(31) and plan.total() == 3
  expect plan.standings[id(:hatbox)] == :does_not_fit
  expect jobs(plan).all(move => move is :work(bag, _) and bag != id(:hatbox))
}

test "at 6:00, red's totals average at least 23" {
  set_time_limit(300s)
  var sum = 0
  for day in 1..=days.last_day { sum += DayPlan(Game(days.deal(day))).total() }
  expect sum >= 23 * days.last_day
}

// Plays the turns in the real game, while the other side waits. It's none if a job is refused.
fn played_out(start: Game, turns: [Move]) -> Game? {
  var game = copy start
  for move in turns {
    if not game.play(move) and move is not :wait { return none }
    _ = game.play(:wait)
  }

  game
}

fn arrival_in(game: Game, bag: Int) -> Int? {
  :shelf(_, since) = game.board.bags[bag].place else return none
  if since <= game.board.bags[bag].mail.due { since } else { none }
}

fn expect_to_come_true(game: Game, plan: DayPlan) {
  expect plan.day.turns.size == 36 - game.board.now
  end = played_out(game, plan.day.turns) else panic("a job was refused")
  expect end.is_over() and end.board.score(game.mover()) == plan.total()
  expect plan.standings.keys() == game.board.bags_of(game.mover()).filter(bag => game.is_open(bag))
  for bag, standing in plan.standings {
    expect arrival_in(end, bag) == if standing is :booked(time) { some(time) } else { none }
  }
}

test "at any turn of a random game, the plan comes true" (day: Day, seed: u32) {
  set_time_limit(300s)
  for game in careless.positions(day, seed) {
    if (game.moves.size + seed) % 5 == 0 { expect_to_come_true(game, DayPlan(game)) }
  }
}
