import test_tabs { BrowserTab, css, wait }
import ./careless
import ./moves { Move }
import ./railway { Station }
import ./playing {
  deliver_antitoxin, follow_advice, idle_day, is_within, open_game, open_idle_close, read_off,
  resume_game, start_game, time_shown,
}

with test_tabs

fn wait_out(tab: BrowserTab) {
  while tab.is_visible("Wait") { tab.click("Wait") }
}

// Red's fruitcake takes the serum's place on the 6:30, and is delivered. Nothing else is moved.
fn play_short_day() -> BrowserTab {
  tab = open_game()
  start_game(tab, "A friend", 1)
  for bag in ["fruitcake", "serum", "fruitcake", "serum"] { follow_advice(tab, bag) }
  wait_out(tab)
  tab
}

test "the result, the ledger and the diagram account for every bag" {
  set_time_limit(120s)
  tab = play_short_day()
  expect tab.is_visible("Red wins, 1 to 0")
  expect tab.texts(css(".tally p"))
    == ["Red delivered 1 of 8.", "Blue delivered 0 of 8. Full trains left 1 hanging."]
  expect tab.texts(css("tbody tr:nth-child(6) > :not(:first-child)"))
    == ["Red", "Elmstead to Denholm", "8:00", "Delivered at 6:40", "", "1"]
  expect tab.texts(css("tbody tr:nth-child(9) > :not(:first-child)"))
    == ["Blue", "Lantern to Ravenscar", "7:40", "Abandoned at 6:30", "Fruitcake", "0"]
  expect tab.count(css("tbody tr")) == 16 and tab.count(css(".diagram .travelled")) == 16
  expect tab.count(css(".diagram .lost")) == 15 and tab.count(css(".diagram .miss")) == 16
  expect read_off(tab, "[data-bag=fruitcake] .travelled", "d")
    == ["Elmstead 6:00", "Elmstead 6:30", "Denholm 6:40"]
  expect read_off(tab, "[data-bag=antitoxin] .miss", "transform") == ["Marram 6:30"]

  tab.click(css(".tray [aria-label=Serum]"))
  expect tab.texts(css(".story li")) == [
    "6:00 carted from Lantern to Elmstead",
    "6:10 hung westbound at Elmstead",
    "6:30 left hanging at Elmstead by a train full of Fruitcake",
    "6:30 abandoned at Elmstead: no remaining train could arrive by 7:40",
    "7:20 snatched at Elmstead",
    "8:00 netted at Ashby",
  ]
  tab.click(css(".tray [aria-label=Antitoxin]"))
  expect tab.count(css(".jobs button, .target")) == 0
  tab.click(css(".tray [aria-label=Antitoxin]"))
  expect tab.count(css(".trace.faded")) == 0
  tab.click("Blue's bags")
  expect tab.count(css("tbody tr")) == 8 and tab.count(css(".trace.of-blue")) == 8
  expect tab.count(css(".trace.of-red")) == 0
}

test "the day can be wound back and watched, and a new one stops the replay" {
  set_time_limit(120s)
  tab = play_short_day()
  tab.type("Time", "3")
  expect tab.texts(css("[data-train='18'] text")) == ["F"]
  tab.click("Watch again")
  wait(3s)
  expect tab.texts(css("[data-station=denholm] .shelf text")) == ["F"]
  tab.click("Next day")
  wait(5s)
  expect time_shown(tab) == "6:00" and tab.is_visible("Moor, Vale & Coast Railway · Day 2")
  expect tab.count(css(".target")) > 0
  six_o_clock = tab.attribute(css(".diagram .time", text: "6:00"), "x") else panic("it has an x")
  expect tab.attribute(css(".diagram .now"), "d") is some(line)
    and line.starts_with("M{six_o_clock} ")
}

test "a replay that's paused stays where it is, and then goes on from there" {
  set_time_limit(120s)
  tab = open_idle_close(7, :quill)
  tab.type("Time", "8")
  expect tab.texts(css(".replay b")) == ["7:20"]
  tab.click("Watch again")
  wait(2s)
  tab.click("Pause")
  expect tab.texts(css(".replay b")) == ["7:50"]
  wait(5s)
  expect tab.texts(css(".replay b")) == ["7:50"]
  tab.click("Watch again")
  expect tab.texts(css(".replay b")) == ["8:00"]
}

test "a rival wins against one delivery, and the day can be played again" {
  set_time_limit(120s)
  tab = open_game()
  deliver_antitoxin(tab)
  wait_out(tab)
  theirs = tab.texts(css(".score.of-blue b")).join("")
  tab.reload()
  expect tab.is_visible("Mr Pennifold wins, {theirs} to 6")
  wait(2s)
  tab.click("Play this day again")
  expect time_shown(tab) == "6:00" and tab.is_visible("Moor, Vale & Coast Railway · Day 1")
}

test "two idle friends draw, and the year's last day is followed by its first" {
  set_time_limit(120s)
  tab = open_game()
  start_game(tab, "A friend", 365)
  wait_out(tab)
  expect tab.is_visible("A draw, 0 all")
  wait(2s)
  tab.click("Next day")
  expect tab.is_visible("Moor, Vale & Coast Railway · Day 1")
}

test "on a phone, one tap too many on Wait doesn't throw the finished game away" {
  set_time_limit(120s)
  tab = open_game()
  tab.resize(390, 800)
  resume_game(tab, 213, idle_day[..63])
  tab.scroll_by(css(".telegraph"), 0.0, 160.0)
  tab.hover("Wait")
  for _ in 0..2 {
    tab.pointer_down()
    tab.pointer_up()
    wait(700ms)
  }

  expect time_shown(tab) == "11:20"
}

test "none of the result's buttons loses the game to a stray press just after the close" {
  set_time_limit(120s)
  tab = open_game()
  resume_game(tab, 213, idle_day)
  for label in tab.texts(css(".result button:not(.plain)")) {
    resume_game(tab, 213, idle_day[..63])
    tab.click("Wait")
    finished = tab.stored(:local, "game")
    wait(1500ms)
    if tab.is_enabled(label) { tab.click(label) }
    expect tab.stored(:local, "game") == finished
  }
}

test "the closing page fits a phone, and a bag can be picked on its diagram" {
  set_time_limit(120s)
  tab = play_short_day()
  tab.resize(390, 800)
  expect not tab.overflows_horizontally(css("html"))
  expect tab.bounding_box(css(".diagram")).width > 360.0
  tab.click(css("[data-bag=fruitcake] .token"))
  expect tab.is_visible("Parcel · Delivered at 6:40") and tab.count(css(".trace.faded")) == 15
}

test "on a phone, the zoom buttons don't cover a bag that ends on the coast" {
  set_time_limit(120s)
  tab = open_game()
  tab.resize(390, 800)
  resume_game(tab, 213, idle_day)
  token = tab.bounding_box(css("[data-bag=exam_papers] .token"))
  expect not token.overlaps(tab.bounding_box("Zoom in"))
}

fn expect_in_view(tab: BrowserTab, shapes: Str, drawing: Str, covers: Str) {
  (frame, obstacles) = (tab.bounding_box(css(drawing)), tab.bounding_boxes(css(covers)))
  boxes = tab.bounding_boxes(css("{drawing} {shapes}"))
  expect boxes.size >= 16
  expect boxes.filter(box => not is_within(box, frame)) == []
  expect boxes.filter(box => obstacles.any(obstacle => obstacle.overlaps(box))) == []
}

test "the map shows every bag, even on the day that piles the most at each station" {
  set_time_limit(300s)
  deals = List.filled_by(days.last_day, index => (index + 1, days.deal(index + 1).bags))
  tab = open_game()
  tab.set_reduced_motion(true)
  for station in Station.all {
    (day, _) = deals.max_by(((_, bags)) => bags.count(bag => bag.mail.from == station))
      else panic("a year has days")
    resume_game(tab, day, idle_day)
    expect_in_view(tab, ".sack", ".map", ".nameboard")
  }
}

test "the diagram shows every bag and every miss, even in the games that run closest to noon" {
  set_time_limit(300s)
  games = careless.most_crowded(40, 2, game => game.log.count(event => event.time == clock.noon))
  tab = open_game()
  for (day, game) in games[..5] {
    resume_game(tab, day, game.moves)
    for width in [1280, 390] {
      tab.resize(width, 800)
      expect_in_view(tab, ":is(.sack > :first-child, .miss)", ".diagram", "[role=tabpanel] button")
    }
  }
}

test "on a phone, the replay's map follows the picked bag back to where it set out" {
  set_time_limit(120s)
  tab = open_game()
  tab.resize(390, 800)

  // The fruitcake rides the whole of the main line, from Elmstead to Ashby.
  resume_game(tab, 1, [Move.work(5, :hang(:west))] + idle_day)
  tab.click(css(".tray [aria-label=Fruitcake]"))
  for time in 0..=8 {
    tab.type("Time", "{time}")
    wait(1s)
    expect is_within(tab.bounding_box(css(".map .halo")), tab.bounding_box(css(".scrolls")))
  }
}
