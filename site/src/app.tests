import test_tabs { css, wait }
import ./playing {
  deliver_antitoxin, follow_advice, follow_plan, follow_to_end, next_step, open_game, plan_bar,
  press_job, result, select_bag, start_game, time_shown, wait_turns,
}

with test_tabs

test "the example in README.md runs as shown" {
  set_time_limit(120s)
  tab = open_game()
  expect tab.is_visible("Antitoxin to Tarn by 7:30") and tab.is_visible("Mr Pennifold's bags")
  for (time, job) in [
    ("6:00", "Cart to Crossley"), ("6:10", "Hang eastbound"), ("6:20", "Net at Denholm"),
  ] {
    expect time_shown(tab) == time and next_step(tab, "antitoxin")[0] == job
    follow_advice(tab, "antitoxin")
  }

  for (time, news) in [("6:40", "snatched at Crossley"), ("6:50", "netted at Denholm")] {
    expect plan_bar(tab).0.contains("Contracts") or plan_bar(tab).0.contains("Fruitcake")
    follow_plan(tab)
    expect time_shown(tab) == time and tab.is_visible("Antitoxin {news}")
  }

  expect next_step(tab, "antitoxin")[0] == "Cart to Tarn"
  follow_advice(tab, "antitoxin")
  expect time_shown(tab) == "7:00" and tab.texts(css(".score.of-red")) == ["You 6"]
  follow_to_end(tab)
  expect result(tab).1 == "You win, 24 to 16"
}

test "waiting moves the clock on, and the trains with it" {
  tab = open_game()
  expect time_shown(tab) == "6:00" and tab.count(css(".map .train")) == 4
  wait_turns(tab, 2)
  wait(3s)
  expect time_shown(tab) == "6:20" and tab.count(css(".map .train")) == 5
}

test "the desk gives each bag's next job, and the last turn for it" {
  tab = open_game()
  expect tab.texts(css(".bags .errand"))
    == ["Antitoxin to Tarn by 7:30", "Contracts to Saltby by 9:40", "Fruitcake to Denholm by 8:00"]
  expect tab.texts(css(".advised")) == ["Cart to Crossley", "Hang eastbound", "Hang westbound"]
  expect tab.texts(css(".next small")) == ["by 6:20", "by 6:50", "by 6:20"]
  wait_turns(tab, 2)
  expect tab.texts(css(".next small"))[..2] == ["last chance", "by 6:50"]
}

test "it isn't the last chance for a bag on the wrong hook, if a later train can bring it back" {
  tab = open_game()
  start_game(tab, "A friend", 51)
  wait_turns(tab, 5)
  select_bag(tab, "kippers")
  press_job(tab, "Hang westbound")
  wait_turns(tab, 1)
  select_bag(tab, "kippers")
  expect time_shown(tab) == "6:30"
  expect tab.texts(css("[data-bag=kippers] .next small")) == ["this turn"]

  // The 6:40 takes it from Ravenscar to Highfell, where the 7:30 leaves for Kestrel.
  expect tab.texts(css(".journeys button")) == ["Arrive 7:40 1 turn", "Arrive 8:30 1 turn"]
  wait_turns(tab, 8)
  expect tab.texts(css("[data-bag=kippers] .next small")) == ["by 7:20"]
  wait_turns(tab, 2)
  expect tab.texts(css("[data-bag=kippers] .next small")) == ["last chance"]
  follow_advice(tab, "kippers")
  wait_turns(tab, 13)
  tab.click("Kippers")
  expect tab.is_visible("Parcel · Delivered at 8:30")
}

test "following a journey delivers the bag when it said, and scores" {
  tab = open_game()
  expect tab.texts(css(".legs li")) == [
    "6:00–6:10 Marram to Crossley, by cart",
    "6:40–6:50 Crossley to Denholm, eastbound Holds 2 bags",
    "6:50–7:00 Denholm to Tarn, by cart",
  ]
  deliver_antitoxin(tab)
  expect tab.texts(css(".score")) == ["You 6", "Mr Pennifold 0"]
  tab.click("Antitoxin")
  expect tab.is_visible("Urgent · Delivered at 7:00")
}

test "a journey can be left to the desk's last turns, and it says when a late cart would get in" {
  tab = open_game()
  for (waits, limit) in [
    (2, "by 6:20"),
    (0, "last chance"),
    (0, "last chance"),
    (3, "by 7:20, in by 7:30"),
  ] {
    expect tab.texts(css("[data-bag=antitoxin] .next small")) == [limit]
    wait_turns(tab, waits)
    follow_advice(tab, "antitoxin")
  }

  tab.click("Antitoxin")
  expect tab.is_visible("Urgent · Delivered at 7:30")
}

test "a later journey stays chosen, and its job isn't offered too soon" {
  tab = open_game()
  select_bag(tab, "contracts")
  expect tab.texts(css(".journeys button")) == ["Arrive 8:10 5 turns", "Arrive 9:40 5 turns"]
  tab.click(css(".journeys button:last-child"))
  wait_turns(tab, 5)
  expect tab.texts(css("[data-bag=contracts] .next small")) == ["from 7:00"]
  expect tab.count(css("[data-bag=contracts] .advised")) == 0
  wait_turns(tab, 1)
  expect tab.texts(css("[data-bag=contracts] .advised")) == ["Hang eastbound"]
}

test "the desk warns of a full train, and a rival's bag can't be moved" {
  tab = open_game()
  follow_advice(tab, "fruitcake")
  expect tab.count(css(".jobs button")) == 4
  tab.click("Mr Pennifold's bags")
  expect tab.texts(css("[data-bag=serum] .note"))
    == ["As things stand, the 6:30 at Elmstead is full"]
  expect tab.has_text(css(".legs"), "Holds 1 bag, with Fruitcake aboard")
  expect tab.count(css(".advised, .jobs button")) == 0
}

test "a double click on a job takes one turn" {
  tab = open_game()
  tab.double_click(css("[data-bag=antitoxin] .advised"))
  expect time_shown(tab) == "6:10"
}

test "a neglected bag is abandoned, and can still be hung to take up room" {
  tab = open_game()
  wait_turns(tab, 3)
  tab.click("Antitoxin")
  expect tab.texts(css(".story li"))
    == ["6:30 abandoned at Marram: no remaining train could arrive by 7:30"]
  press_job(tab, "Hang westbound")
  tab.click("Antitoxin")
  expect tab.is_visible("Urgent · On a train as far as Saltby")
}

test "the telegraph reports a full train, and the bag is abandoned only once it has gone" {
  tab = open_game()
  follow_advice(tab, "fruitcake")
  expect tab.texts(css(".telegraph span"))
    == ["Fruitcake hung westbound at Elmstead", "Serum carted from Lantern to Elmstead"]
  wait_turns(tab, 1)
  expect not tab.has_text(css(".telegraph"), "Serum abandoned")
  wait_turns(tab, 1)
  expect tab.is_visible("Serum left hanging at Elmstead by a train full of Fruitcake")
  expect tab.has_text(
    css(".telegraph"),
    "Serum abandoned at Elmstead: no remaining train could arrive by 7:40",
  )
}

test "the printed timetable gives each passing time, and strikes out those that have gone" {
  tab = open_game()
  wait_turns(tab, 3)
  tab.click("Timetable")
  barrow = "tbody tr:nth-child(6)"
  expect tab.texts(css("{barrow} > *"))
    == ["Barrow", "6:30 7:20 8:10 9:10 9:50 10:40 11:30", "7:00 7:50 8:30 9:20 10:10 11:00 11:50"]
  expect tab.texts(css("{barrow} .gone")) == ["6:30"]
  expect tab.texts(css("{barrow} .roomy")) == ["6:30", "7:20", "11:30", "7:50", "9:20", "11:50"]
}

test "the page fits a phone, and its map scrolls to the selected bag" {
  set_time_limit(120s)
  tab = open_game()
  tab.resize(390, 800)
  select_bag(tab, "fruitcake")
  wait(1s)
  expect not tab.overflows_horizontally(css("html"))
  box = tab.bounding_box(css(".map [data-bag=fruitcake]"))
  expect 0.0 < box.x and box.x + box.width < 390.0
}

test "clicking about at random breaks nothing" {
  set_time_limit(120s)
  open_game().run_random_steps(80)
}

test "the ruthless rival answers each turn" {
  set_time_limit(120s)
  tab = open_game()
  start_game(tab, "Mrs Thackeray", 1)
  wait_turns(tab, 6)
  expect time_shown(tab) == "7:00"
}
