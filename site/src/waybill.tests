import test_tabs { BrowserTab, css }
import ./playing {
  follow_plan, open_idle, pick, picked, plan_bar, plan_rows, read_off, select_bag, time_shown,
  wait_turns,
}

with test_tabs

fn chosen_journeys(tab: BrowserTab) -> List<Text> {
  tab.texts(css(".journeys [aria-pressed=true] b"))
}

test "a friend who looks at red's journeys sees each one, and leaves red's plan as it was" {
  set_time_limit(120s)
  tab = open_idle(17, 19)
  wait_turns(tab, 1)
  for (arrives, departs) in [("11:10", "10:30"), ("10:10", "9:30")] {
    pick(tab, "hatbox", arrives)
    expect chosen_journeys(tab) == ["Arrive {arrives}"]
    expect tab.texts(css(".legs .times")) == ["{departs}–{arrives}"]
    expect read_off(tab, ".planned", "d").has("Tarn {departs}")
  }

  wait_turns(tab, 1)
  for _ in 0..2 {
    expect time_shown(tab) == "9:20" and plan_bar(tab).1 == "Total 4" and picked(tab).is_empty()
    expect plan_rows(tab, "bookings") == ["Hatbox Booked for 11:10", "Exam papers Booked for 10:30"]
    tab.reload()
  }

  while tab.is_visible("Red's turn") {
    follow_plan(tab)
    if tab.is_visible("Blue's turn") { wait_turns(tab, 1) }
  }

  expect tab.is_visible("Red wins, 4 to 0")
}

test "a friend who looks at another journey leaves red's pick as it was" {
  tab = open_idle(17, 19)
  pick(tab, "hatbox", "11:10")
  wait_turns(tab, 1)
  for arrives in ["11:10", "10:10"] { pick(tab, "hatbox", arrives) }
  wait_turns(tab, 1)
  expect tab.texts(css("[data-bag=hatbox] .standing")) == ["Booked for 11:10, as picked"]
  expect plan_bar(tab).1 == "Total 4"
}
