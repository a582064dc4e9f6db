import test_tabs { BrowserTab, css }
import ./playing {
  follow_plan, follow_until, next_step, open_game, select_bag, start_game, time_shown,
}

with test_tabs

fn notes(tab: BrowserTab, bag: Str) -> List<Text> { tab.texts(css(".bags [data-bag={bag}] .note")) }

test "a bag whose train is full isn't all set, and its row gives the last chance to save it" {
  set_time_limit(120s)
  tab = open_game()
  start_game(tab, "Miss Quill", 113)
  follow_until(tab, "8:30")
  expect next_step(tab, "antitoxin") == ["All set", "due in at 9:10"]
  follow_plan(tab)
  expect next_step(tab, "antitoxin") == ["Train full"]
  follow_plan(tab)
  expect time_shown(tab) == "8:50" and next_step(tab, "antitoxin") == ["Train full", "last chance"]
  expect notes(tab, "antitoxin") == ["As things stand, the 9:00 at Denholm is full"]

  select_bag(tab, "gumboots")
  tab.click(css(".jobs button", text: "Net at Denholm"))
  expect next_step(tab, "antitoxin") == ["All set", "due in at 9:10"]
  while tab.is_visible("Your turn") { follow_plan(tab) }
  expect tab.is_visible("A draw, 17 all")
}

test "a booked bag isn't all set until the plan has cleared its train" {
  set_time_limit(120s)
  tab = open_game()
  start_game(tab, "Miss Quill", 18)
  for time in ["7:40", "7:50"] {
    follow_until(tab, time)
    expect tab.texts(css("[data-bag=antitoxin] .standing")) == ["Booked for 8:40"]
    expect next_step(tab, "antitoxin") == ["Train full"]
    expect notes(tab, "antitoxin") == ["As things stand, the 8:20 at Ravenscar is full"]
  }

  follow_plan(tab)
  expect next_step(tab, "antitoxin") == ["All set", "due in at 8:40"]
}
