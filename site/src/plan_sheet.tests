import test_tabs { css }
import ./day_plan { DayPlan }
import ./days
import ./game { Game }
import ./moves { Move }
import ./playing {
  follow_advice, follow_plan, follow_to_end, idle_day, open_game, open_idle, pick, picked, plan_bar,
  plan_rows, press_job, read_off, resume_game, select_bag, standing, start_game, time_shown,
  wait_turns,
}

with test_tabs

test "each bag arrives when the plan said at 6:00, and a reload changes nothing in it" {
  set_time_limit(120s)
  tab = open_idle(4, 0)
  (bookings, turns) = (plan_rows(tab, "bookings"), plan_rows(tab, "turns"))
  expect bookings.size == 8 and turns.size == 36
  var done = 0
  follow_to_end(tab, before_turn: () => {
    if time_shown(tab) == "8:00" {
      before = plan_rows(tab, "bookings")
      tab.reload()
      expect plan_rows(tab, "bookings") == before and plan_rows(tab, "turns") == turns[done..]
    }

    done += 1
  })

  expect tab.is_visible("Red wins, 24 to 0")
  for booking in bookings {
    (name, some(time)) = booking.cut_text(" Booked for ") else panic("it was left out")
    tab.click(css(".tray [aria-label='{name}']"))
    expect tab.has_text(css(".waybill header"), "Delivered at {time}")
  }
}

test "a bag that doesn't fit has no job in the plan, and keeps its own advice" {
  tab = open_idle(7, 21)
  expect standing(tab, "hatbox") == "Left out: doesn't fit"
  expect standing(tab, "exam_papers") == "Booked for 11:10"
  expect tab.count(css("[data-bag=hatbox] .advised")) == 1
  expect plan_rows(tab, "bookings")
    == ["Hatbox Left out: doesn't fit", "Exam papers Booked for 11:10"]
  turns = plan_rows(tab, "turns")
  expect turns.size == 15 and turns.last() == "11:50 Free"
  expect not turns.any(turn => turn.contains("Hatbox"))
}

test "the only job may be to move an abandoned bag out of the way" {
  tab = open_game()
  hangs: List<Move> = [:work(1, :hang(:west)), :wait, :work(7, :hang(:west)), :wait]
  resume_game(tab, 90, idle_day[..44] + hangs)
  expect plan_rows(tab, "bookings").has("Hatbox Booked for 10:30")
  expect plan_rows(tab, "turns").filter(turn => not turn.ends_with("Free"))
    is ["10:00 Cart Banknotes to Marram" | "10:00 Hang Banknotes eastbound at Crossley"]
  tab.click(css(".turns button"))
  expect tab.count(css(".route")) == 0
}

test "the plan is the mover's, and says when there's no room" {
  tab = open_idle(39, 24)
  expect plan_rows(tab, "bookings").has("Hatbox Booked for 11:30")
  wait_turns(tab, 1)
  expect plan_rows(tab, "bookings").has("Teapot Booked for 11:30")
  follow_plan(tab)
  expect plan_rows(tab, "bookings").has("Hatbox Left out: no room")
  for _ in 0..2 { tab.click("Take back") }
  expect plan_rows(tab, "bookings").has("Hatbox Booked for 11:30")
}

test "a line of the plan draws its bag's booked route, which needn't be its own advice" {
  tab = open_game()
  expect plan_rows(tab, "turns").has("7:10 Cart Antitoxin to Tarn")
  tab.click(css(".bookings tr:nth-child(3) button"))
  expect tab.count(css(".route")) == 1 and tab.count(css(".target.best")) == 0
  expect read_off(tab, ".planned", "d") == ["Elmstead 6:00", "Elmstead 6:30", "Denholm 6:40"]
  tab.click(css(".turns tr:nth-child(8) button"))
  expect tab.count(css(".route")) == 3 and tab.texts(css(".target.best")) == ["cart"]
  expect read_off(tab, ".planned", "d")[3..] == ["Denholm 6:50", "Denholm 7:10", "Tarn 7:20"]
  tab.click("Your bags")
  expect read_off(tab, ".planned", "d")[3..] == ["Denholm 6:50", "Tarn 7:00"]
}

test "with no bags left, the plan says so and every turn is free" {
  var game = Game(days.deal(1))
  while game.mover() == :blue or game.oldest_open(:red) is not none {
    expect game.play(if game.mover() == :blue { DayPlan(game).move_now() } else { Move.wait })
  }

  tab = open_game()
  resume_game(tab, 1, game.moves)
  expect plan_rows(tab, "turns").all(turn => turn.ends_with("Free"))
  expect tab.is_visible("No bags are left.")
}

test "the plan needs no sideways scrolling on a phone" {
  set_time_limit(120s)
  tab = open_game()
  tab.resize(390, 800)
  start_game(tab, "Mrs Thackeray", 1)
  select_bag(tab, "contracts")
  tab.click(css(".journeys button:last-child"))
  expect plan_rows(tab, "turns").size == 36 and picked(tab) == ["Contracts"]
  for part in ["html", ".desk [role=tablist]", ".plan-bar", ".bookings", ".turns"] {
    expect not tab.overflows_horizontally(css(part))
  }
}

test "the widest bookings fit a phone, where a pick can be dropped" {
  set_time_limit(120s)
  tab = open_idle(17, 20)
  tab.resize(390, 800)
  pick(tab, "hatbox", "10:10")
  expect plan_rows(tab, "bookings").has("Exam papers Left out: doesn't fit")
  expect not tab.overflows_horizontally(css(".bookings"))
  tab.click("Drop the pick for Hatbox")
  expect picked(tab).is_empty()
}
