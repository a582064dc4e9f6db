import test_tabs { BrowserTab, css }
import ./careless { Turn }
import ./clock
import ./forecast { Forecast }
import ./game { Game }
import ./planner
import ./playing {
  follow_plan, follow_to_end, follow_until, next_step, notes, open_drawer, open_game, press_job,
  resume_turn, select_bag, standing, start_game, time_shown,
}

with test_tabs

test "a bag whose train is full isn't all set, and its row gives the last chance to save it" {
  set_time_limit(120s)
  tab = open_game()
  start_game(tab, "Miss Quill", 113)
  follow_until(tab, "8:30")
  expect next_step(tab, "antitoxin") == ["All set", "due in at 9:10"]
  follow_plan(tab)
  expect next_step(tab, "antitoxin") == ["Train full"]
  follow_plan(tab)
  expect time_shown(tab) == "8:50" and next_step(tab, "antitoxin") == ["Train full", "last chance"]
  expect notes(tab, "antitoxin") == ["As things stand, the 9:00 at Denholm is full"]

  select_bag(tab, "gumboots")
  press_job(tab, "Net at Denholm")
  expect next_step(tab, "antitoxin") == ["All set", "due in at 9:10"]
  follow_to_end(tab)
  expect tab.is_visible("A draw, 17 all")
}

test "a booked bag isn't all set until the plan has cleared its train" {
  set_time_limit(120s)
  tab = open_game()
  start_game(tab, "Miss Quill", 18)
  for time in ["7:40", "7:50"] {
    follow_until(tab, time)
    expect standing(tab, "antitoxin") == "Booked for 8:40"
    expect next_step(tab, "antitoxin") == ["Train full"]
    expect notes(tab, "antitoxin") == ["As things stand, the 8:20 at Ravenscar is full"]
  }

  follow_plan(tab)
  expect next_step(tab, "antitoxin") == ["All set", "due in at 8:40"]
}

// The game once both sides have waited until this time, or to its end.
fn left_until(start: Game, time: Int) -> Game {
  var game = copy start
  while game.board.now < time and game.play(:wait) {}
  game
}

// Checks each row of either side that has no job against the real game, and gives what they say.
fn check_rows(tab: BrowserTab, turn: Turn) -> List<Text> {
  game = turn.game
  (next, end) = (left_until(game, game.board.now + 1), left_until(game, clock.noon))
  var said = List<Text>()
  resume_turn(tab, turn)
  for side in Side.all {
    open_drawer(tab, side)
    for id in game.board.bags_of(side) {
      name = game.board.bags[id].mail.contents.name
      step = next_step(tab, name)
      if step is ["All set", ..] {
        expect end.board.bags[id].is_delivered()
        :shelf(_, since) = end.board.bags[id].place else panic("it was delivered")
        expect step == ["All set", "due in at {clock.label(since)}"]
      } else if step is ["Train full", ..] {
        expect step[1..] == if next.abandoned.has(id) { ["last chance"] } else { List<Text>() }
        expect end.crowders_of(id).size > 0 or end.abandoned.has(id)
        expect notes(tab, name).any(note => note.ends_with("is full"))
      } else {
        continue
      }

      said.push(step.join(", "))
    }
  }

  said
}

// Whether some open bag has a journey that needs no job, on a train that's full.
fn has_full_train(game: Game) -> Bool {
  forecast = Forecast(game.board)
  game.board.ids().any(id => {
    planner.on_offer(game, forecast, id)
      .any(journey => journey.chores.is_empty() and journey.full is not none)
  })
}

test "in random games, a row that says \"All set\" or \"Train full\" tells what waiting would do" {
  set_time_limit(300s)
  turns = List.filled_by(8, seed => careless.turns_with_picks(seed + 1, u32(seed))).flatten()
  tab = open_game()
  said = turns.filter(turn => has_full_train(turn.game)).flat_map(turn => check_rows(tab, turn))
  expect said.any(step => step.starts_with("All set"))
  expect said.has("Train full") and said.has("Train full, last chance")
}

test "a picked bag isn't all set while it takes another job to keep it off an earlier train" {
  tab = open_game()
  resume_turn(tab, careless.turns_with_picks(45, 45)[9])
  expect standing(tab, "kippers") == "Booked for 8:10, as picked"
  expect next_step(tab, "kippers") == ["Not set yet"]
  expect notes(tab, "kippers") == ["As things stand, the 7:00 at Barrow takes it first"]
  follow_plan(tab)
  open_drawer(tab, :blue)
  expect next_step(tab, "kippers") == ["All set", "due in at 8:10"]
}
