import test_tabs { BrowserTab, css }
import ./careless
import ./rival { Rival }
import ./playing {
  follow_plan, open_game, open_idle, pick, picked, plan_bar, plan_rows, read_off, resume_game,
  select_bag, time_shown, wait_turns,
}

with test_tabs

fn chosen_journeys(tab: BrowserTab) -> List<Text> {
  tab.texts(css(".journeys [aria-pressed=true] b"))
}

test "a friend who looks at red's journeys sees each one, and leaves red's plan as it was" {
  set_time_limit(120s)
  tab = open_idle(17, 19)
  wait_turns(tab, 1)
  for (arrives, departs) in [("11:10", "10:30"), ("10:10", "9:30")] {
    pick(tab, "hatbox", arrives)
    expect chosen_journeys(tab) == ["Arrive {arrives}"]
    expect tab.texts(css(".legs .times")) == ["{departs}–{arrives}"]
    expect read_off(tab, ".planned", "d").has("Tarn {departs}")
  }

  wait_turns(tab, 1)
  for _ in 0..2 {
    expect time_shown(tab) == "9:20" and plan_bar(tab).1 == "Total 4" and picked(tab).is_empty()
    expect plan_rows(tab, "bookings") == ["Hatbox Booked for 11:10", "Exam papers Booked for 10:30"]
    tab.reload()
  }

  while tab.is_visible("Red's turn") {
    follow_plan(tab)
    if tab.is_visible("Blue's turn") { wait_turns(tab, 1) }
  }

  expect tab.is_visible("Red wins, 4 to 0")
}

test "a friend who looks at another journey leaves red's pick as it was" {
  tab = open_idle(17, 19)
  pick(tab, "hatbox", "11:10")
  wait_turns(tab, 1)
  for arrives in ["11:10", "10:10"] { pick(tab, "hatbox", arrives) }
  wait_turns(tab, 1)
  expect tab.texts(css("[data-bag=hatbox] .standing")) == ["Booked for 11:10, as picked"]
  expect plan_bar(tab).1 == "Total 4"
}

fn select_row(tab: BrowserTab, row: Int) { tab.click(css(".bags li:nth-child({row + 1}) .about")) }

fn journey_button(index: Int) -> Text { css(".journeys button:nth-child({index + 1})") }

// Opens red's bags or blue's.
fn open_drawer(tab: BrowserTab, number: Int) {
  tab.click(css(".desk [role=tab]:nth-child({number + 1})"))
}

// The chosen journey of each of that side's bags, and its route on the map and the graph.
fn routes_shown(tab: BrowserTab, drawer: Int) -> List<Text> {
  open_drawer(tab, drawer)
  List.filled_by(tab.count(css(".about")), row => {
    select_row(tab, row)
    if chosen_journeys(tab).is_empty() { return "" }
    "{chosen_journeys(tab)[0]} {tab.count(css(".route"))} {read_off(tab, ".planned", "d").join(",")}"
  })
}

test "pressing any of the other side's journeys shows it for the turn, and changes nothing else" {
  set_time_limit(300s)
  (day, turn, against) = each((2, 13, Rival.friend), (3, 30, Rival.friend), (4, 14, Rival.quill))
  moves = careless.positions(day, 0)[turn].moves
  theirs = 1 - turn % 2
  tab = open_game()
  resume_game(tab, day, moves, against: against)
  for ending in ["Wait", "Take back"] {
    (save, bar, usual) = (tab.stored(:local, "game"), plan_bar(tab), routes_shown(tab, theirs))
    rows = tab.texts(css(".bags li"))
    for row in 0..tab.count(css(".about")) {
      select_row(tab, row)
      for index in 0..tab.count(css(".journeys button")) {
        tab.click(journey_button(index))
        expect tab.attribute(journey_button(index), "aria-pressed") == "true"
        expect tab.count(css(".route")) == tab.count(css(".legs li"))
        expect tab.stored(:local, "game") == save
        expect plan_bar(tab) == bar and tab.texts(css(".bags li")) == rows
      }
    }

    expect routes_shown(tab, theirs) != usual
    tab.click(ending)

    // The save has no trace of the presses, so a reload shows what there'd have been without them.
    shown = routes_shown(tab, theirs)
    tab.reload()
    expect routes_shown(tab, theirs) == shown
    resume_game(tab, day, moves, against: against)
  }
}

// Day 1 at 6:00, saved when pressing "Arrive 9:30" for Mr Pennifold's Love letters picked it.
const old_pick: [u8] = embed "golden/pick.json"

test "a pick that an old save has for a computer rival's bag is ignored" {
  tab = open_game()
  usual = routes_shown(tab, 1)
  tab.store(:local, "game", old_pick.utf8_lossy())
  tab.reload()
  expect routes_shown(tab, 1) == usual and tab.count(css(".notice")) == 0
}
