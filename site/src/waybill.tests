import test_tabs { BrowserTab, css, wait }
import ./careless { Turn }
import ./forecast { Forecast }
import ./picks { stages_of }
import ./planner
import ./mail { Side }
import ./rival { Rival }
import ./playing {
  follow_plan, follow_to_end, follow_until, load_save, next_step, open_drawer, open_game, open_idle,
  pick, picked, plan_bar, plan_rows, press_job, read_off, resume_game, resume_turn, select_bag,
  standing, start_game, time_shown, wait_turns,
}

with test_tabs

fn chosen_journeys(tab: BrowserTab) -> List<Text> {
  tab.texts(css(".journeys [aria-pressed=true] b"))
}

test "a friend who looks at red's journeys sees each one, and leaves red's plan as it was" {
  set_time_limit(120s)
  tab = open_idle(17, 19)
  wait_turns(tab, 1)
  for (arrives, departs) in [("11:10", "10:30"), ("10:10", "9:30")] {
    pick(tab, "hatbox", arrives)
    expect chosen_journeys(tab) == ["Arrive {arrives}"]
    expect tab.texts(css(".legs .times")) == ["{departs}–{arrives}"]
    expect read_off(tab, ".planned", "d").has("Tarn {departs}")
  }

  wait_turns(tab, 1)
  for _ in 0..2 {
    expect time_shown(tab) == "9:20" and plan_bar(tab).1 == "Total 4" and picked(tab).is_empty()
    expect plan_rows(tab, "bookings") == ["Hatbox Booked for 11:10", "Exam papers Booked for 10:30"]
    tab.reload()
  }

  follow_to_end(tab)
  expect tab.is_visible("Red wins, 4 to 0")
}

test "a friend who looks at another journey leaves red's pick as it was" {
  tab = open_idle(17, 19)
  pick(tab, "hatbox", "11:10")
  wait_turns(tab, 1)
  for arrives in ["11:10", "10:10"] { pick(tab, "hatbox", arrives) }
  wait_turns(tab, 1)
  expect standing(tab, "hatbox") == "Booked for 11:10, as picked"
  expect plan_bar(tab).1 == "Total 4"
}

fn select_row(tab: BrowserTab, row: Int) { tab.click(css(".bags li:nth-child({row + 1}) .about")) }

fn journey_button(index: Int) -> Text { css(".journeys button:nth-child({index + 1})") }

// The chosen journey of each of that side's bags, and its route on the map and the graph.
fn routes_shown(tab: BrowserTab, side: Side) -> List<Text> {
  open_drawer(tab, side)
  List.filled_by(tab.count(css(".about")), row => {
    select_row(tab, row)
    if chosen_journeys(tab).is_empty() { return "" }
    course = tab.attribute(css(".diagram .planned"), "d") else ""
    "{chosen_journeys(tab)[0]} {tab.count(css(".route"))} {course}"
  })
}

test "pressing any of the other side's journeys shows it for the turn, and changes nothing else" {
  set_time_limit(300s)
  (day, turn, against) = each((2, 13, Rival.friend), (3, 30, Rival.friend), (4, 14, Rival.quill))
  game = careless.positions(day, 0)[turn]
  (moves, theirs) = (game.moves, game.mover().other())
  tab = open_game()
  resume_game(tab, day, moves, against: against)
  for ending in ["Wait", "Take back"] {
    (save, bar, usual) = (tab.stored(:local, "game"), plan_bar(tab), routes_shown(tab, theirs))
    rows = tab.texts(css(".bags li"))
    for row in 0..tab.count(css(".about")) {
      select_row(tab, row)
      for index in 0..tab.count(css(".journeys button")) {
        tab.click(journey_button(index))
        expect tab.attribute(journey_button(index), "aria-pressed") == "true"
        expect tab.count(css(".route")) == tab.count(css(".legs li"))
        expect tab.stored(:local, "game") == save
        expect plan_bar(tab) == bar and tab.texts(css(".bags li")) == rows
      }
    }

    expect routes_shown(tab, theirs) != usual
    tab.click(ending)

    // The save has no trace of the presses, so a reload shows what there'd have been without them.
    shown = routes_shown(tab, theirs)
    tab.reload()
    expect routes_shown(tab, theirs) == shown
    resume_game(tab, day, moves, against: against)
  }
}

// Day 1 at 6:00, saved when pressing "Arrive 9:30" for Mr Pennifold's Love letters picked it.
const old_pick: [u8] = embed "golden/pick.json"

test "a pick that an old save has for a computer rival's bag is ignored" {
  tab = open_game()
  usual = routes_shown(tab, :blue)
  load_save(tab, old_pick.utf8_lossy())
  expect routes_shown(tab, :blue) == usual and tab.count(css(".notice")) == 0
}

test "a pick stays on its waybill and its row, though another journey has become as good" {
  set_time_limit(120s)
  tab = open_game()
  start_game(tab, "Mr Pennifold", 12)
  follow_plan(tab)
  pick(tab, "fruitcake", "8:00")
  follow_plan(tab)
  wait(3s)
  for _ in 0..2 {
    select_bag(tab, "fruitcake")
    expect standing(tab, "fruitcake") == "Booked for 8:00, as picked"
    expect next_step(tab, "fruitcake") == ["Cart to Saltby", "from 7:10"]
    expect chosen_journeys(tab) == ["Arrive 8:00"]
    expect tab.texts(css(".journeys b")).has("Arrive 6:50")
    expect read_off(tab, ".planned", "d").map(call => Text(call.cut(' ').0))
      == ["Elmstead", "Elmstead", "Ashby", "Saltby", "Saltby", "Marram", "Crossley"]
    expect tab.count(css(".route")) == 4 and tab.count(css(".target.best")) == 0
    tab.reload()
  }

  select_bag(tab, "fruitcake")
  press_job(tab, "Net at Crossley")
  expect time_shown(tab) == "6:30" and chosen_journeys(tab) == ["Arrive 8:00"]
  expect standing(tab, "fruitcake") == "Booked for 8:00, as picked"
  expect tab.texts(css("[data-bag=fruitcake] .advised")) == ["Net at Ashby"]
  wait(3s)
  expect tab.attribute(css(".target.best"), "data-tip") == "Net at Ashby"

  pick(tab, "fruitcake", "6:50")
  expect standing(tab, "fruitcake") == "Booked for 6:50, as picked"
}

test "a pick's row gives each of its jobs in turn" {
  set_time_limit(120s)
  tab = open_game()
  start_game(tab, "Mr Pennifold", 97)
  follow_until(tab, "6:20")
  pick(tab, "contracts", "9:10")
  for (time, job) in [("7:10", "Cart to Barrow"), ("7:20", "Hang eastbound")] {
    follow_until(tab, time)
    select_bag(tab, "contracts")
    expect chosen_journeys(tab) == ["Arrive 9:10"]
    expect tab.texts(css("[data-bag=contracts] .advised")) == [job]
  }
}

// The bound bags that are booked on a way which the planner leaves out, or else lists as full.
fn awkward_picks(turn: Turn, is_listed: Bool) -> List<Int> {
  turn.picks.keys().filter(id => turn.plan.is_bound(id)).filter(id => {
    listed = planner.on_offer(turn.game, Forecast(turn.game.board), id)
      .first_where(journey => stages_of(journey.legs) == stages_of(turn.plan.day.legs(id)))
    if listed is some(journey) { is_listed and journey.full is not none } else { not is_listed }
  })
}

// The plan was played through by the real rules, so it says what's left of each pick.
fn expect_to_keep_to_the_plan(tab: BrowserTab, turn: Turn, id: Int) {
  (day, contents) = (turn.plan.day, turn.game.board.bags[id].mail.contents)
  arrives = clock.label(day.arrival(id) else panic("a bound bag is booked"))
  select = css(".bags [data-bag={contents.name}] .about, .tray [aria-label='{contents.label}']")
  resume_turn(tab, turn)
  tab.click(select)

  // Pressing the chosen journey changes nothing, even if it looks full.
  for _ in 0..2 {
    expect chosen_journeys(tab) == ["Arrive {arrives}"]
    expect tab.texts(css(".legs .way")).map(way => Text(way.cut_text(" Holds").0))
      == day.legs(id).map(leg => words.ride(leg))
    expect tab.count(css(".route")) == day.legs(id).size
    tab.click(css(".journeys [aria-pressed=true]"))
  }

  expect picked(tab).has(contents.label)
  resume_turn(tab, turn)
  tab.click(select)
  if day.turns.find_where(move => move is :work(bag, _) and bag == id) is some(index)
      and day.turns[index] is :work(_, job)
      and next_step(tab, contents.name).first() is some(shown) {
    board = day.boards[index]
    expect shown == words.order(job, board.bags[id].last_seen_at(board.now))
    expect tab.count(css(".target.best")) == tab.count(css(".chosen .advised"))
    if index == 0 {
      expect tab.attribute(css(".target.best"), "data-tip") == shown
    }
  }

  // It's the same when the other side looks.
  follow_plan(tab)
  if day.arrival(id) == turn.game.board.now + 1 { return }
  open_drawer(tab, contents.owner)
  tab.click(select)
  expect chosen_journeys(tab) == ["Arrive {arrives}"]
}

test "in random games, a pick that binds is the chosen journey, however awkward it has become" {
  set_time_limit(300s)
  turns = List.filled_by(12, seed => careless.turns_with_picks(seed + 1, u32(seed + 1))).flatten()
  tab = open_game()
  for is_listed in [false, true] {
    found = turns.flat_map(turn => awkward_picks(turn, is_listed).map(id => (turn, id)))
    expect found.size >= 3
    for (turn, id) in found[..min(found.size, 6)] { expect_to_keep_to_the_plan(tab, turn, id) }
  }
}
