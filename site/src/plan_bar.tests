import test_tabs { BrowserTab, css }
import ./playing {
  follow_advice, follow_plan, follow_to_end, idle_day, is_within, open_game, open_idle, plan_bar,
  press_job, resume_game, select_bag, start_game, time_shown, wait_turns,
}

with test_tabs

fn notices(tab: BrowserTab) -> List<Text> { tab.texts(css(".plan-bar .lost")) }

test "following the plan earns the total that it showed" {
  set_time_limit(120s)
  tab = open_idle(4, 0)
  expect tab.texts(css(".total")) == ["Total 24 if Blue only waits"]
  expect tab.has_text(css(".summary"), "8 booked · 0 left out")
  follow_to_end(tab, before_turn: () => {
    expect plan_bar(tab).1 == "Total 24" and notices(tab).is_empty()
  })

  expect tab.is_visible("Red wins, 24 to 0")
}

test "the desk names a bag that was booked and is now abandoned, until the player moves" {
  set_time_limit(120s)
  tab = open_game()
  start_game(tab, "A friend", 1)
  wait_turns(tab, 42)
  expect tab.texts(css(".next small")) == ["last chance", "last chance"]
  expect plan_bar(tab) == ("Hang Exam papers eastbound at Ashby", "Total 3")
  expect tab.has_text(css(".bags [data-bag=hatbox] .advised"), "Hang westbound")
  follow_advice(tab, "hatbox")
  wait_turns(tab, 1)
  expect time_shown(tab) == "9:40" and notices(tab) == ["No longer booked: Exam papers"]
  expect plan_bar(tab).1 == "Total 1"
  follow_plan(tab)
  wait_turns(tab, 1)
  expect notices(tab).is_empty()
  for _ in 0..2 { tab.click("Take back") }
  expect time_shown(tab) == "9:40" and notices(tab).is_empty()
}

test "blue has its own plan, and red is told when blue's bag takes its place" {
  tab = open_idle(39, 24)
  expect plan_bar(tab).1 == "Total 1"
  wait_turns(tab, 1)
  expect tab.texts(css(".total small")) == ["if Red only waits"]
  expect plan_bar(tab).0 == "Hang Teapot eastbound at Highfell"
  follow_plan(tab)
  expect notices(tab) == ["No longer booked: Hatbox"] and plan_bar(tab).1 == "Total 0"
  for _ in 0..2 { tab.click("Take back") }
  expect notices(tab).is_empty() and plan_bar(tab).1 == "Total 1"
}

test "the button waits on a free turn, and an old save gets a plan" {
  tab = open_idle(90, 22)
  tab.click("Banknotes")
  press_job(tab, "Hang westbound")
  wait_turns(tab, 1)
  select_bag(tab, "hatbox")
  press_job(tab, "Hang westbound")
  wait_turns(tab, 1)
  expect plan_bar(tab).0 is "Cart Banknotes to Marram" | "Hang Banknotes eastbound at Crossley"
  follow_plan(tab)
  wait_turns(tab, 1)
  expect plan_bar(tab) == ("Wait, since this turn is free", "Total 1")
  follow_plan(tab)
  expect tab.is_visible("Blue's turn") and time_shown(tab) == "10:10"
}

test "a double click on the button plays one turn" {
  tab = open_game()
  tab.double_click(css(".follow"))
  expect time_shown(tab) == "6:10"
}

test "the button and the total show without scrolling at 1280 by 800, and stay put" {
  set_time_limit(120s)
  tab = open_game()
  tab.resize(1280, 800)
  start_game(tab, "Mrs Thackeray", 1)
  first = tab.bounding_box(css(".follow"))
  for _ in 0..4 {
    for box in tab.bounding_boxes(css(".follow, .total")) {
      expect box.y >= 0.0 and box.y + box.height <= 800.0 and box.x + box.width <= 1280.0
    }

    wait_turns(tab, 1)
    expect tab.bounding_box(css(".follow")) == first
  }
}

test "the opening hint and the rules explain the plan" {
  tab = open_game()
  expect tab.has_text(css(".telegraph"), "Follow the plan")
  tab.click("Rules")
  expect tab.has_text(css(".rules"), "Follow the plan")
}
