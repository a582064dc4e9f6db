// The "Close the day" button. The first six tests are the cases that it was asked for with.
import test_tabs { BrowserTab, css, wait }
import ./grid
import ./playing {
  follow_plan, open_game, open_idle, plan_bar, plan_rows, start_game, time_shown, wait_turns,
}

with test_tabs

const button = "Close the day"

fn follow_until(tab: BrowserTab, time: Str) {
  while time_shown(tab) != time {
    expect not tab.is_visible(button)
    follow_plan(tab)
  }
}

// Follows the plan, and checks that the button first comes at this time.
fn open_closable(day: Int, rival: Str, time: Str) -> BrowserTab {
  tab = open_game()
  start_game(tab, rival, day)
  follow_until(tab, time)
  expect tab.is_visible(button)
  tab
}

fn scores(tab: BrowserTab) -> List<Text> { tab.texts(css(".score b")) }

fn result(tab: BrowserTab) -> (Text, Text) {
  (time_shown(tab), tab.texts(css(".result h2")).join(""))
}

fn story(tab: BrowserTab, bag: Str) -> List<Text> {
  tab.click(css(".tray [aria-label='{bag}']"))
  lines = tab.texts(css(".story li"))
  tab.click(css(".tray [aria-label='{bag}']"))
  lines
}

// What the ledger says became of the bag.
fn outcome(tab: BrowserTab, bag: Str) -> Text {
  tab.texts(css(".ledger tr:has([aria-label='{bag}']) > :nth-child(5)")).join("")
}

test "the button comes after the plan's last job, and goes if that's taken back" {
  set_time_limit(300s)
  tab = open_game()
  follow_until(tab, "10:40")
  expect plan_bar(tab).0 == "Hang Exam papers westbound at Ravenscar" and not tab.is_visible(button)
  follow_plan(tab)
  expect time_shown(tab) == "10:50" and tab.is_visible(button)
  tab.click("Take back")
  expect not tab.is_visible(button)
  follow_plan(tab)
  tab.click(button)
  expect result(tab) == ("11:10", "You win, 24 to 10")
  expect outcome(tab, "Exam papers") == "Delivered at 11:10"
  expect not tab.is_visible("Take back") and not tab.is_visible(button)
}

test "the rival plays the skipped turns, and it's all the same after a reload" {
  set_time_limit(300s)
  tab = open_closable(3, "Miss Quill", "10:50")
  expect scores(tab) == ["21", "17"]
  tab.click(button)
  for _ in 0..2 {
    teapot = story(tab, "Teapot")
    expect teapot.any(line => line.starts_with("10:50 hung eastbound"))
    expect teapot.any(line => line.starts_with("11:20 delivered"))
    expect outcome(tab, "Wages") == "Delivered at 11:10"
    expect outcome(tab, "Exam papers") == "Delivered at 11:20"
    expect result(tab) == ("11:20", "A draw, 24 all")
    tab.reload()
  }
}

test "a free turn isn't enough for the button, and the replay takes in the skipped turns" {
  set_time_limit(300s)
  tab = open_game()
  start_game(tab, "Mrs Thackeray", 40)
  follow_until(tab, "9:00")
  expect plan_bar(tab).0 == "Wait, since this turn is free" and not tab.is_visible(button)
  follow_plan(tab)
  expect time_shown(tab) == "9:10" and scores(tab) == ["5", "7"]
  tab.click(button)
  expect outcome(tab, "Hatbox") == "Delivered at 10:20"
  for bag in ["Wages", "Postcards", "Teapot"] { expect outcome(tab, bag) == "Delivered at 11:10" }
  expect result(tab) == ("11:10", "Mrs Thackeray wins, 21 to 6")

  tab.click("Watch again")
  expect tab.texts(css(".replay b")) == ["6:10"]
  expect tab.attribute(css(".diagram .now"), "d") is some(line)
    and line.starts_with("M{grid.x_of(0.0)} ")
  wait(30s)
  expect tab.texts(css(".replay b")) == ["11:10"] and tab.is_visible("Watch again")
}

test "the button stays after a wait" {
  set_time_limit(300s)
  tab = open_closable(52, "Mr Pennifold", "10:10")
  expect scores(tab) == ["11", "11"]
  wait_turns(tab, 1)
  expect time_shown(tab) == "10:20"
  tab.click(button)
  expect outcome(tab, "Exam papers") == "Delivered at 10:50"
  expect outcome(tab, "Hatbox") == "Delivered at 11:30"
  expect result(tab) == ("11:30", "You win, 15 to 12")
}

test "a player with no open bag can close the day" {
  set_time_limit(300s)
  tab = open_game()
  start_game(tab, "Miss Quill", 1)
  wait_turns(tab, 21)
  expect time_shown(tab) == "9:30" and not tab.is_visible(button)
  wait_turns(tab, 1)
  expect time_shown(tab) == "9:40" and tab.is_visible("There's no mail in hand.")
  tab.click(button)
  expect result(tab) == ("11:10", "Miss Quill wins, 22 to 0")
}

test "there's no button against a friend" {
  tab = open_idle(39, 24)
  wait_turns(tab, 1)
  expect plan_bar(tab).0 == "Hang Teapot eastbound at Highfell"
  follow_plan(tab)
  expect time_shown(tab) == "10:10" and tab.has_text(css(".summary"), "No longer booked")
  expect plan_rows(tab, "turns").all(row => row.ends_with(" Free")) and not tab.is_visible(button)
}

test "the rules explain the button" {
  tab = open_game()
  tab.click("Rules")
  expect tab.has_text(css(".rules"), button)
}
