// A pick on the page, from its press to its end.
import test_tabs { css }
import ./playing {
  follow_advice, follow_plan, follow_until, load_save, next_step, notes, open_drawer, open_game,
  open_idle, pick, picked, plan_bar, plan_rows, press_job, select_bag, standing, start_game,
  time_shown, wait_turns,
}

with test_tabs

test "a pick is booked at a cost in points, outlasts a reload, and can be dropped" {
  set_time_limit(120s)
  tab = open_game()
  start_game(tab, "A friend", 17)
  wait_turns(tab, 40)
  expect plan_bar(tab) == ("Hang Exam papers eastbound at Gullwick", "Total 4")
  expect plan_rows(tab, "bookings").has("Hatbox Booked for 11:10") and picked(tab).is_empty()
  pick(tab, "hatbox", "10:10")
  expect standing(tab, "hatbox") == "Booked for 10:10, as picked"
  for _ in 0..2 {
    expect plan_bar(tab) == ("Hang Hatbox westbound at Tarn", "Total 1")
    expect plan_rows(tab, "bookings").has("Exam papers Left out: doesn't fit")
    expect picked(tab) == ["Hatbox"]
    tab.reload()
  }

  tab.click("Day plan")
  tab.click("Drop the pick for Hatbox")
  expect plan_bar(tab).1 == "Total 4" and picked(tab).is_empty()
}

test "where picks clash, the older is dropped for good" {
  tab = open_idle(7, 21)
  pick(tab, "exam_papers", "11:10")
  select_bag(tab, "hatbox")
  tab.click(css(".journeys button:first-child"))
  expect picked(tab) == ["Hatbox"] and plan_bar(tab).1 == "Total 1"
  tab.click("Drop the pick for Hatbox")
  expect picked(tab).is_empty() and plan_bar(tab).1 == "Total 3"
}

test "a pick lapses once its turn has gone, and Take back restores it" {
  tab = open_idle(17, 20)
  pick(tab, "hatbox", "10:10")
  wait_turns(tab, 4)
  expect picked(tab).is_empty() and plan_rows(tab, "bookings").has("Hatbox Booked for 11:10")
  for _ in 0..4 { tab.click("Take back") }
  expect picked(tab) == ["Hatbox"] and plan_bar(tab).1 == "Total 1"
}

test "a pick that a full train has ended stays ended, though the train is then emptied" {
  tab = open_game()
  start_game(tab, "A friend", 1)
  wait_turns(tab, 1)
  select_bag(tab, "serum")
  tab.click(css(".journeys button:first-child"))
  expect picked(tab) == ["Serum"]
  tab.click("Blue's bags")
  follow_advice(tab, "serum")
  follow_advice(tab, "fruitcake")
  expect picked(tab).is_empty() and plan_rows(tab, "bookings").has("Serum Left out: no room")
  wait_turns(tab, 1)
  tab.click("Red's bags")
  select_bag(tab, "fruitcake")
  press_job(tab, "Cart to Lantern")
  expect picked(tab).is_empty()
  expect plan_rows(tab, "bookings").any(row => row.starts_with("Serum Booked"))
}

test "a journey that's picked when full is marked, but doesn't bind" {
  tab = open_idle(39, 24)
  wait_turns(tab, 1)
  follow_plan(tab)
  pick(tab, "hatbox", "11:30")
  expect picked(tab).is_empty() and tab.texts(css(".pick small")) == ["Was full"]
  expect plan_rows(tab, "bookings").has("Hatbox Left out: no room")
}

test "a pick outlasts Take back, even to before it was made" {
  set_time_limit(120s)
  tab = open_game()
  start_game(tab, "A friend", 17)
  wait_turns(tab, 40)
  pick(tab, "hatbox", "10:10")
  expect time_shown(tab) == "9:20" and plan_bar(tab).1 == "Total 1"
  for _ in 0..2 { tab.click("Take back") }
  expect time_shown(tab) == "9:10" and standing(tab, "hatbox") == "Booked for 10:10, as picked"
  expect plan_bar(tab) == ("Hang Exam papers eastbound at Gullwick", "Total 4")
}

// Day 17 at 9:40, between friends who have only waited. Red picked Hatbox's "Arrive 10:10" at 9:20.
const lapsed_save: [u8] = embed "golden/lapsed.json"

test "an old save's lapsed pick stays ended, until Take back restores it" {
  tab = open_game()
  load_save(tab, lapsed_save.utf8_lossy())
  expect time_shown(tab) == "9:40" and standing(tab, "hatbox") == "Booked for 11:10"
  expect picked(tab).is_empty()
  for _ in 0..4 { tab.click("Take back") }
  expect time_shown(tab) == "9:20" and picked(tab) == ["Hatbox"] and plan_bar(tab).1 == "Total 1"
}

test "a journey that's picked when full steers its row, but not the plan, until it's dropped" {
  set_time_limit(120s)
  tab = open_game()
  start_game(tab, "Mr Pennifold", 8)
  follow_until(tab, "8:40")
  expect next_step(tab, "banknotes")[0] == "Net at Marram"
  select_bag(tab, "banknotes")
  tab.click(css(".journeys button", text: "Arrive 9:30 4 turns, but full"))
  expect next_step(tab, "banknotes") == ["Cart to Elmstead", "this turn"]
  expect notes(tab, "banknotes") == ["As things stand, the 9:00 at Elmstead is full"]
  expect standing(tab, "banknotes") == "Booked for 9:40" and plan_bar(tab).1 == "Total 24"

  tab.click("Day plan")
  expect tab.texts(css(".bookings tr:has(.pick) td:first-child span")) == ["Banknotes"]
  expect tab.texts(css(".pick small")) == ["Was full"]
  tab.click("Drop the pick for Banknotes")
  open_drawer(tab, :red)
  expect next_step(tab, "banknotes")[0] == "Net at Marram"
}
