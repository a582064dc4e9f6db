// The "Close the day" button. The first six tests are the cases that it was asked for with.
import test_tabs { BoundingBox, BrowserTab, css, wait }
import ./day_plan { DayPlan }
import ./days
import ./game { Game }
import ./grid
import ./last_post
import ./mail { Contents }
import ./playing {
  follow_plan, follow_to_end, follow_until, is_within, load_save, open_game, open_idle, outcome,
  plan_bar, plan_rows, read_off, result, resume_game, start_game, story, time_shown, wait_turns,
}
import ./rival { Rival }

with test_tabs

const button = "Close the day"

fn expect_no_button(tab: BrowserTab) { expect not tab.is_visible(button) }

// Follows the plan, and checks that the button first comes at this time.
fn open_closable(day: Int, rival: Str, time: Str) -> BrowserTab {
  tab = open_game()
  start_game(tab, rival, day)
  follow_until(tab, time, before_turn: () => expect_no_button(tab))
  expect tab.is_visible(button)
  tab
}

fn scores(tab: BrowserTab) -> List<Text> { tab.texts(css(".score b")) }

test "the button comes after the plan's last job, and goes if that's taken back" {
  set_time_limit(300s)
  tab = open_game()
  follow_until(tab, "10:40", before_turn: () => expect_no_button(tab))
  expect plan_bar(tab).0 == "Hang Exam papers westbound at Ravenscar" and not tab.is_visible(button)
  follow_plan(tab)
  expect time_shown(tab) == "10:50" and tab.is_visible(button)
  tab.click("Take back")
  expect not tab.is_visible(button)
  follow_plan(tab)
  tab.click(button)
  expect result(tab) == ("11:10", "You win, 24 to 10")
  expect outcome(tab, "Exam papers") == "Delivered at 11:10"
  expect not tab.is_visible("Take back") and not tab.is_visible(button)
}

test "the rival plays the skipped turns, and it's all the same after a reload" {
  set_time_limit(300s)
  tab = open_closable(3, "Miss Quill", "10:50")
  expect scores(tab) == ["21", "17"]
  tab.click(button)
  for _ in 0..2 {
    teapot = story(tab, "Teapot")
    expect teapot.any(line => line.starts_with("10:50 hung eastbound"))
    expect teapot.any(line => line.starts_with("11:20 delivered"))
    expect outcome(tab, "Wages") == "Delivered at 11:10"
    expect outcome(tab, "Exam papers") == "Delivered at 11:20"
    expect result(tab) == ("11:20", "A draw, 24 all")
    tab.reload()
  }
}

test "a free turn isn't enough for the button, and the replay takes in the skipped turns" {
  set_time_limit(300s)
  tab = open_game()
  start_game(tab, "Mrs Thackeray", 40)
  follow_until(tab, "9:00", before_turn: () => expect_no_button(tab))
  expect plan_bar(tab).0 == "Wait, since this turn is free" and not tab.is_visible(button)
  follow_plan(tab)
  expect time_shown(tab) == "9:10" and scores(tab) == ["5", "7"]
  tab.click(button)
  expect outcome(tab, "Hatbox") == "Delivered at 10:20"
  for bag in ["Wages", "Postcards", "Teapot"] { expect outcome(tab, bag) == "Delivered at 11:10" }
  expect result(tab) == ("11:10", "Mrs Thackeray wins, 21 to 6")

  tab.click("Watch again")
  expect tab.texts(css(".replay b")) == ["6:10"]
  expect tab.attribute(css(".diagram .now"), "d") is some(line)
    and line.starts_with("M{grid.x_of(0.0)} ")
  wait(30s)
  expect tab.texts(css(".replay b")) == ["11:10"] and tab.is_visible("Watch again")
}

test "the button stays after a wait" {
  set_time_limit(300s)
  tab = open_closable(52, "Mr Pennifold", "10:10")
  expect scores(tab) == ["11", "11"]
  wait_turns(tab, 1)
  expect time_shown(tab) == "10:20"
  tab.click(button)
  expect outcome(tab, "Exam papers") == "Delivered at 10:50"
  expect outcome(tab, "Hatbox") == "Delivered at 11:30"
  expect result(tab) == ("11:30", "You win, 15 to 12")
}

test "a player with no open bag can close the day" {
  set_time_limit(300s)
  tab = open_game()
  start_game(tab, "Miss Quill", 1)
  wait_turns(tab, 21)
  expect time_shown(tab) == "9:30" and not tab.is_visible(button)
  wait_turns(tab, 1)
  expect time_shown(tab) == "9:40" and tab.is_visible("There's no mail in hand.")
  tab.click(button)
  expect result(tab) == ("11:10", "Miss Quill wins, 22 to 0")
}

test "there's no button against a friend" {
  tab = open_idle(39, 24)
  wait_turns(tab, 1)
  expect plan_bar(tab).0 == "Hang Teapot eastbound at Highfell"
  follow_plan(tab)
  expect time_shown(tab) == "10:10" and tab.has_text(css(".summary"), "No longer booked")
  expect plan_rows(tab, "turns").all(row => row.ends_with(" Free")) and not tab.is_visible(button)
}

test "closing gives no warning, even where following on would have earned more" {
  set_time_limit(300s)
  tab = open_closable(193, "Miss Quill", "9:40")
  expect plan_bar(tab).1 == "Total 12"
  before = tab.stored(:local, "game") else panic("it was played")
  tab.click(button)
  expect result(tab) == ("10:40", "Miss Quill wins, 15 to 12")
  load_save(tab, before)
  follow_to_end(tab)
  expect result(tab) == ("11:00", "A draw, 15 all")
}

test "the rules explain the button" {
  tab = open_game()
  tab.click("Rules")
  expect tab.has_text(css(".rules"), button)
}

// Opens the first turn with the button, for a player who has followed the plan. It's quicker than
// clicking there, but the save has no earlier plans for Take back to bring back.
fn resume_closable(day: Int, rival: Rival) -> BrowserTab {
  var game = Game(days.deal(day)), plan = DayPlan(game)
  while not last_post.can_close(plan, rival) {
    expect game.play(plan.move_now())
    rival.answer(edit game)
    plan = DayPlan(game, last: plan.handover())
  }

  tab = open_game()
  resume_game(tab, day, game.moves, against: rival)
  tab
}

// The page's words, and where each trace, bag and cross is drawn.
fn reading(tab: BrowserTab) -> List<Text> {
  var seen: List<Text> = [tab.screen()]
  for contents in Contents.all {
    bag = ".diagram [data-bag={contents.name}]"
    seen.push(tab.attribute(css("{bag} .travelled"), "d") else panic("it has a trace"))
    seen.push(tab.attribute(css("{bag} .token"), "transform") else panic("it has a spot"))
    seen.push("{tab.count(css("{bag} .miss"))} crosses, {tab.count(css("{bag} .lost"))} lost")
  }

  seen
}

test "each side's bag that's still out is given up and shows as lost, but not as impossible" {
  set_time_limit(300s)
  tab = resume_closable(226, :thackeray)
  tab.click(each("Your bags", "Day plan"))
  tab.click(button)
  expect result(tab) == ("10:50", "Mrs Thackeray wins, 15 to 14")
  for (bag, name, at) in [
    ("Banknotes", "banknotes", "Barrow"), ("Postcards", "postcards", "Denholm"),
  ] {
    expect outcome(tab, bag) == "Given up at 10:50"
    expect read_off(tab, "[data-bag={name}] .miss:last-child", "transform") == ["{at} 10:50"]
    expect tab.count(css(":is(.diagram, .map) [data-bag={name}] .lost")) == 2
    tab.click(css(".tray .lost[aria-label={bag}]"))
    expect tab.texts(css(".story li")).last() == "10:50 given up at {at}, when the day closed"

    // It could still have got there, but the day is over, so no way is offered or drawn.
    expect tab.count(css(".stamp.void")) == 1
    expect tab.count(css(".journeys, .jobs, .planned, .route")) == 0
  }

  expect outcome(tab, "Contracts") == "Abandoned at 9:10"
  tab.type("Time", "28")
  expect tab.count(css(".map :is([data-bag=banknotes], [data-bag=postcards]) .lost")) == 0
}

test "a reload or a second tab shows the same close, whether it was later or at once" {
  set_time_limit(300s)
  (day, pressed, closed) = each((226, "10:20", "10:50"), (254, "10:40", "10:40"))
  tab = resume_closable(day, :thackeray)
  other = open_game()
  expect time_shown(tab) == pressed
  tab.click(button)
  wait(2s)
  expect time_shown(tab) == closed and tab.has_text(css(".ledger"), "Given up at {closed}")
  before = reading(tab)
  expect reading(other) == before
  tab.reload()
  wait(2s)
  expect reading(tab) == before

  tab.click("Play this day again")
  tab.reload()
  expect time_shown(tab) == "6:00" and tab.is_visible("Your turn")
}

test "the player waits even where a job would have turned up, for the same points as waiting" {
  set_time_limit(300s)
  tab = resume_closable(207, :thackeray)
  before = tab.stored(:local, "game") else panic("it was resumed")
  var has_gone = false
  while tab.is_visible("Wait") {
    if not tab.is_visible(button) { has_gone = true }
    wait_turns(tab, 1)
  }

  expect has_gone
  waited = (scores(tab), tab.texts(css(".ledger tbody td:last-child")))
  load_save(tab, before)
  tab.click(button)
  expect (scores(tab), tab.texts(css(".ledger tbody td:last-child"))) == waited
}

test "with no room to save, the day can still be closed" {
  set_time_limit(120s)
  tab = resume_closable(1, :pennifold)
  tab.set_storage_full(true)
  tab.click(button)
  expect result(tab) == ("11:10", "You win, 24 to 10")
}

test "a closed save with a move that isn't allowed is played as far as that, and goes on" {
  tab = open_game()
  load_save(tab, `{"is_closed":true,"moves":["wait","wait",{"work":[15,"cart"]}]}`)
  expect time_shown(tab) == "6:10"
  tab.click(each("Wait", "Take back"))
  tab.reload()
  expect tab.is_visible("Your turn")
}

test "the button fits, and neither moves nor covers the other three, nor takes their double click" {
  set_time_limit(300s)
  tab = open_closable(40, "Mrs Thackeray", "9:10")
  width = each(1280, 390)
  tab.resize(width, 800)
  others: List<Text> = [css(".follow"), "Wait", "Take back"]
  (box, boxes) = (tab.bounding_box(button), others.map(other => tab.bounding_box(other)))
  expect is_within(box, BoundingBox { x: 0.0, y: 0.0, width: F64(width), height: 800.0 })
  expect is_within(box, tab.bounding_box(css(".desk")))
    and not boxes.any(other => other.overlaps(box))
  expect not tab.overflows_horizontally(css("html"))

  // The first click brings the button, or takes it away. Only Follow the plan ignores the second.
  for (other, time) in [(others[0], "9:10"), (others[1], "9:20")] {
    while time_shown(tab) != "9:00" { tab.click("Take back") }
    expect not tab.is_visible(button) and others.map(target => tab.bounding_box(target)) == boxes
    wait(1s)
    tab.double_click(other)
    expect time_shown(tab) == time and tab.is_visible(button)
    expect others.map(target => tab.bounding_box(target)) == boxes
  }

  wait(1s)
  tab.double_click("Take back")
  expect time_shown(tab) == "9:00" and tab.is_visible("Your turn")
}
