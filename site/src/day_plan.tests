import random
import ./board { Board }
import ./careless
import ./days { Day }
import ./fixtures
import ./game { replay }
import ./journey { Chore, Journey }
import ./mail { Contents }
import ./picks { Stage, stages_of }
import ./railway { Station }

// Red's turn at this tick, when both sides have only waited.
fn idle_until(day: Day, time: Int) -> Game {
  replay(days.deal(day), List.filled(time * 2, Move.wait))
}

fn id(contents: Contents) -> Int { Int(contents) }

fn jobs(plan: DayPlan) -> List<Move> { plan.day.turns.filter(move => move is not :wait) }

test "on day 4, all eight of red's bags are booked at 6:00" {
  plan = DayPlan(idle_until(4, 0))
  expect plan.total() == 24 and plan.standings.count((_, standing) => standing is :booked(_)) == 8
}

test "of two bags on their last chance, the dearer gets the turn" {
  plan = DayPlan(idle_until(1, 21))
  expect plan.move_now() == :work(id(:exam_papers), :hang(:east)) and plan.total() == 3
  expect plan.standings[id(:exam_papers)] == :booked(31)
  expect plan.standings[id(:hatbox)] == :does_not_fit
}

test "of two bags for a train that holds one, the dearer gets the place" {
  plan = DayPlan(idle_until(7, 21))
  expect plan.standings[id(:exam_papers)] == :booked(31) and plan.total() == 3
  expect plan.standings[id(:hatbox)] == :does_not_fit
  expect jobs(plan).all(move => move is :work(bag, _) and bag != id(:hatbox))
}

test "an abandoned bag is moved off the hook, to make room for the one behind it" {
  var game = idle_until(90, 22)
  for bag in [id(:banknotes), id(:hatbox)] {
    expect game.play(:work(bag, :hang(:west))) and game.play(:wait)
  }

  plan = DayPlan(game)
  expect game.abandoned.has(id(:banknotes)) and jobs(plan) == [plan.move_now()]
  expect plan.move_now() is :work(bag, :cart | :hang(:east)) and bag == id(:banknotes)
  expect plan.standings[id(:hatbox)] == :booked(27) and plan.total() == 1
}

test "at 6:00, red's totals average at least 23" {
  set_time_limit(300s)
  var sum = 0
  for day in 1..=days.last_day { sum += DayPlan(Game(days.deal(day))).total() }
  expect sum >= 23 * days.last_day
}

// Plays the turns in the real game, while the other side waits. It's none if a job is refused.
fn played_out(start: Game, turns: [Move]) -> Game? {
  var game = copy start
  for move in turns {
    if not game.play(move) and move is not :wait { return none }
    _ = game.play(:wait)
  }

  game
}

fn arrival_in(board: Board, bag: Int) -> Int? {
  :shelf(_, since) = board.bags[bag].place else return none
  if since <= board.bags[bag].mail.due { since } else { none }
}

fn expect_to_come_true(game: Game, plan: DayPlan) {
  expect plan.day.turns.size == 36 - game.board.now
  end = played_out(game, plan.day.turns) else panic("a job was refused")
  expect end.is_over() and end.board.score(game.mover()) == plan.total()
  expect plan.standings.keys() == game.board.bags_of(game.mover()).filter(bag => game.is_open(bag))
  for bag, standing in plan.standings {
    expect arrival_in(end.board, bag) == if standing is :booked(time) { some(time) } else { none }
  }
}

// The arrivals of the mover's bags if just these turns are played, or none if a job is refused.
fn arrivals(game: Game, turns: [Move]) -> List<Int?>? {
  var board = copy game.board
  for move in turns {
    if not board.apply(game.mover(), move) { return none }
    board.advance()
  }

  board.bags_of(game.mover()).map(bag => arrival_in(board, bag))
}

fn total_of(game: Game, turns: [Move]) -> Int? {
  times = try arrivals(game, turns)
  var total = 0
  for index, bag in game.board.bags_of(game.mover()) {
    if times[index] is not none { total += points(game, bag) }
  }

  total
}

fn points(game: Game, bag: Int) -> Int { game.board.bags[bag].mail.contents.rate.points }

fn with_turn(turns: [Move], turn: Int, move: Move) -> List<Move> {
  turns[..turn] + [move] + turns[turn + 1..]
}

// Tries every free turn that each chore allows, for a day that totals more than `total`.
fn can_add(game: Game, turns: [Move], bag: Int, chores: [Chore], from: Int, total: Int) -> Bool {
  chore = chores.first() else return total_of(game, turns) is some(new) and new > total
  for time in max(from, chore.earliest)..=chore.latest {
    turn = time - game.board.now
    if turns[turn] is not :wait { continue }
    added = with_turn(turns, turn, :work(bag, chore.job))
    if can_add(game, added, bag, chores[1..], time + 1, total) { return true }
  }

  false
}

fn expect_no_journey_to_fit(game: Game, turns: [Move], bag: Int, waybill_at: Board, total: Int) {
  for journey in planner.journeys(waybill_at, Forecast(waybill_at), bag) {
    expect not can_add(game, turns, bag, journey.chores, game.board.now, total)
  }
}

fn expect_every_job_to_count(game: Game, turns: [Move]) {
  for turn, move in turns {
    if move is :wait { continue }
    expect arrivals(game, with_turn(turns, turn, :wait)) != arrivals(game, turns)
  }
}

// How good a plan must be, tried the slow way.
fn expect_to_be_good(game: Game, plan: DayPlan) {
  (board, turns, total) = (game.board, plan.day.turns, plan.total())
  expect_every_job_to_count(game, turns)
  for bag, standing in plan.standings {
    if standing is :booked(_) { continue }
    has_room = planner.journeys(board, Forecast(board), bag).any(journey => journey.full is none)
    expect standing == if has_room { Standing.does_not_fit } else { Standing.no_room }
    expect_no_journey_to_fit(game, turns, bag, board, total)
    for other in board.bags_of(game.mover()) {
      if points(game, other) < points(game, bag) {
        struck = turns.map(move => if move is :work(named, _) and named == other {
          Move.wait
        } else {
          move
        })

        expect_no_journey_to_fit(game, struck, bag, board, total)
      }

      if turns[0] is not :wait or other == bag { continue }
      for job in board.jobs_for(other) {
        var moved = copy board
        expect moved.apply(game.mover(), :work(other, job))
        cleared = with_turn(turns, 0, :work(other, job))
        for waybill_at in [board, moved] {
          expect_no_journey_to_fit(game, cleared, bag, waybill_at, total)
        }
      }
    }
  }
}

test "at any turn of a random game, the plan comes true, and no small change would better it" (
  day: Day,
  seed: u32,
) {
  set_time_limit(300s)
  for game in careless.positions(day, seed) {
    if (game.moves.size + seed) % 5 != 0 { continue }
    plan = DayPlan(game)
    expect_to_come_true(game, plan)
    expect_to_be_good(game, plan)
  }
}

test "a bag is fitted in though the plan's own net has a train carry it to another station first" {
  game = careless.positions(99, 35)[10]
  plan = DayPlan(game)
  expect plan.standings[id(:fruitcake)] is :booked(_)
  expect_to_be_good(game, plan)
}

// Presses "Follow the plan" to the end of the day, while the other side waits.
fn expect_following_to_pay(start: Game, first: DayPlan, picks: Map<Int, Pick>) {
  var game = copy start, plan = copy first
  loop {
    expect game.play(plan.move_now())
    _ = game.play(:wait)
    if game.is_over() { break }
    next = DayPlan(game, last: plan.handover(), picks: picks)
    expect picks.all((bag, _) => next.is_bound(bag) == game.is_open(bag))
    expect next.total() > plan.total() or next.day.turns == plan.day.turns[1..]
    plan = next
  }

  expect game.board.score(start.mover()) >= first.total()
}

test "a plan that's followed changes only to total more, and earns what it showed" (
  day: Day,
  seed: u32,
) {
  set_time_limit(300s)
  games = careless.positions(day, seed)
  game = games[seed % games.size]
  expect_following_to_pay(game, DayPlan(game), Map())
}

test "however the two sides stray from their plans, each next one holds and names what was lost" (
  day: Day,
  seed: u32,
) {
  set_time_limit(300s)
  games = careless.positions(day, seed)
  var rng = random.new(seed), game = copy games[seed % games.size]
  var last = [Handover {}, Handover {}]
  for _ in 0..12 {
    if game.is_over() { return }
    side = Int(game.mover())
    plan = DayPlan(game, last: last[side])
    expect_to_come_true(game, plan)
    if rng.chance(0.1) { expect_to_be_good(game, plan) }
    expect plan.lost == last[side].booked.filter(bag => {
      game.abandoned.has(bag) or plan.standings.get(bag) is some(:no_room | :does_not_fit)
    })

    last[side] = plan.handover()
    expect game.play(
      if rng.chance(0.6) { plan.move_now() } else { careless.move_for(edit rng, game) }
    )
  }
}

test "no handover, however it was made up, gives a plan that doesn't come true" (last: Handover) {
  game = idle_until(1, 21)
  expect_to_come_true(game, DayPlan(game, last: last))
}

fn waybill(game: Game, bag: Int) -> List<Journey> {
  planner.on_offer(game, Forecast(game.board), bag)
}

// Picks each bag's journey that arrives at that time, in this order.
fn picking(game: Game, wanted: [(Contents, Int)]) -> Map<Int, Pick> {
  Map.of(wanted, ((contents, arrives)) => {
    journey = waybill(game, id(contents)).first_where(other => other.arrives == arrives)
      else panic("it's not on the waybill")
    (id(contents), Pick(journey))
  })
}

test "a pick is booked even at a cost in points" {
  game = idle_until(17, 20)
  free = DayPlan(game)
  expect free.total() == 4 and free.move_now() == :work(id(:exam_papers), :hang(:east))
  expect free.standings[id(:hatbox)] == :booked(31)

  plan = DayPlan(game, picks: picking(game, [(:hatbox, 25)]))
  expect plan.total() == 1 and plan.move_now() == :work(id(:hatbox), :hang(:west))
  expect plan.standings[id(:hatbox)] == :booked(25) and plan.is_bound(id(:hatbox))
  expect plan.standings[id(:exam_papers)] == :does_not_fit
}

test "of two picks that need one place on a train, the older is dropped" {
  game = idle_until(7, 21)
  (older, newer) =
    each((Contents.exam_papers, Contents.hatbox), (Contents.hatbox, Contents.exam_papers))
  picks = Map.of([older, newer], contents => (id(contents), Pick(waybill(game, id(contents))[0])))
  plan = DayPlan(game, picks: picks)
  expect plan.is_bound(id(newer)) and plan.is_booked(id(newer))
  expect not plan.is_bound(id(older)) and not plan.is_booked(id(older))
}

test "a pick that rides away and comes back isn't kept by taking its last cart at once" {
  trains = [fixtures.train(:main, :east, 0), fixtures.train(:main, :west, 6)]
  board = Board(trains, [fixtures.mail(:antitoxin, :denholm, :tarn)])
  game = replay(board, [Move.work(0, :hang(:east)), :wait, :wait, :wait])
  free = DayPlan(game)
  expect free.move_now() == :work(0, :cart) and free.standings[0] == :booked(3)

  last = Handover { turns: free.day.turns }
  plan = DayPlan(game, last: last, picks: picking(game, [(:antitoxin, 8)]))
  expect plan.is_bound(0) and plan.standings[0] == :booked(8)
}

test "a journey that was picked when full doesn't bind, even once it has room" {
  game = idle_until(17, 20)
  var picks = picking(game, [(:hatbox, 25)])
  picks[id(:hatbox)].was_full = true
  expect DayPlan(game, picks: picks) == DayPlan(game)
}

test "the newest pick is booked for the time on its waybill, and binds while the plan is followed" (
  day: Day,
  seed: u32,
) {
  set_time_limit(300s)
  games = careless.positions(day, seed)
  var rng = random.new(seed), picks = Map<Int, Pick>()
  game = games[rng.below(games.size)]
  var plan = DayPlan(game), bags = plan.standings.keys()
  last = Handover { turns: plan.day.turns }
  rng.shuffle(edit bags)
  for bag in bags {
    journey = rng.choice(waybill(game, bag).filter(other => other.full is none)) else continue
    picks[bag] = Pick(journey)
    plan = DayPlan(game, last: last, picks: picks)
    expect plan.is_bound(bag) and plan.standings[bag] == :booked(journey.arrives)
    expect plan.day.legs(bag).map(leg => (leg.to, leg.train))
      == journey.legs.map(leg => (leg.to, leg.train))
    expect_to_come_true(game, plan)
    expect_every_job_to_count(game, plan.day.turns)

    // A pick that was dropped leaves no mark on the plan.
    picks.retain((other, _) => plan.is_bound(other))
    expect DayPlan(game, last: last, picks: picks) == plan
  }

  expect_following_to_pay(game, plan, picks)
}

test "no saved pick, however it was made up, gives a plan that doesn't come true" (
  bag: u8,
  stages: List<(Station, u8?)>,
) {
  game = idle_until(1, 6)
  pick = Pick {
    stages: stages.map(((to, train)) => Stage { to, train: train.map(number => Int(number) % 40) }),
    was_full: false,
  }

  expect_to_come_true(game, DayPlan(game, picks: Map.of([bag], key => (Int(key) % 20, pick))))
}

test "a pick binds while its journey has room, though the player only waits, and no longer" (
  day: Day,
  seed: u32,
) {
  set_time_limit(300s)
  games = careless.positions(day, seed)
  var rng = random.new(seed), game = copy games[rng.below(games.size)], plan = DayPlan(game)
  bag = rng.choice(plan.standings.keys()) else return
  journey = rng.choice(waybill(game, bag).filter(other => other.full is none)) else return
  picks = Map.of([journey], picked => (bag, Pick(picked)))
  plan = DayPlan(game, picks: picks)
  while game.is_open(bag) and game.board.now <= journey.start_by() {
    expect plan.is_bound(bag) and game.play(:wait)
    _ = game.play(:wait)
    if game.is_over() { return }
    plan = DayPlan(game, last: plan.handover(), picks: picks)
  }

  expect not plan.is_bound(bag)
}

test "in a random game, what's left of a pick that binds is the way that its bag is booked" (
  day: Day,
  seed: u32,
) {
  set_time_limit(300s)
  for turn in careless.turns_with_picks(day, seed) {
    (board, plan) = (turn.game.board, turn.plan)
    for bag, pick in plan.binding {
      left =
        pick.remains(board, Forecast(board), bag) else panic("a pick that binds has a journey left")
      expect plan.standings[bag] == :booked(left.arrives)
      expect stages_of(left.legs) == stages_of(plan.day.legs(bag))
    }
  }
}
