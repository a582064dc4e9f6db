import random
import test_tabs { BrowserTab, css, wait }
import ./playing {
  follow_advice, load_save, open_game, press_job, select_bag, start_game, time_shown, wait_turns,
}

with test_tabs

test "a game survives a reload, and is the same in a second tab" {
  tab = open_game()
  follow_advice(tab, "antitoxin")
  tab.reload()
  expect time_shown(tab) == "6:10" and tab.is_visible("Urgent · On a cart at Crossley")
  other = open_game()
  wait_turns(other, 1)
  expect time_shown(tab) == "6:20"
}

test "a save that can't be read gives a new game" {
  tab = open_game()
  wait_turns(tab, 1)
  load_save(tab, each("nonsense", `{"day":0}`))
  expect time_shown(tab) == "6:00"
}

const notice = "The saved game couldn't be read, so this is a new one."

test "the page says that a save couldn't be read, until the player moves" {
  tab = open_game()
  expect not tab.is_visible(notice)
  load_save(tab, "nonsense")
  expect tab.is_visible("Moor, Vale & Coast Railway · Day 1") and time_shown(tab) == "6:00"
  expect tab.is_visible(notice)
  wait_turns(tab, 1)
  expect not tab.is_visible(notice)
  tab.reload()
  expect not tab.is_visible(notice)
}

test "any kind of unreadable save gets the notice, just when it costs the player a game" {
  set_time_limit(120s)
  tab = open_game()
  for text in ["", "[1]", `{"day":366}`, `{"opponent":"nobody"}`, `{"day":2,"moves":["wait","wa`] {
    wait_turns(tab, 1)
    tab.store(:local, "game", text)
    expect not tab.is_visible(notice) and time_shown(tab) == "6:10"
    tab.reload()
    expect tab.is_visible(notice) and time_shown(tab) == "6:00"
  }
}

test "the notice outlasts picking a journey, but not a move or a new game, saved or not" {
  set_time_limit(120s)
  tab = open_game()
  load_save(tab, "nonsense")
  tab.set_storage_full(each(false, true))
  select_bag(tab, "contracts")
  tab.click(css(".journeys button:last-child"))
  expect tab.is_visible(notice)
  each(follow_advice(tab, "antitoxin"), start_game(tab, "Mr Pennifold", 1))
  expect not tab.is_visible(notice)
}

test "taking a turn back undoes the rival's answer too" {
  tab = open_game()
  expect tab.is_disabled("Take back")
  before = tab.screen()
  follow_advice(tab, "antitoxin")
  tab.click("Take back")
  expect tab.screen() == before
  tab.reload()
  expect tab.screen() == before
}

test "a chosen journey stays chosen after a take-back or a reload" {
  tab = open_game()
  select_bag(tab, "contracts")
  tab.click(css(".journeys button:last-child"))
  wait_turns(tab, 2)
  each(tab.click("Take back"), tab.reload())
  expect tab.texts(css("[data-bag=contracts] .next small")) == ["from 7:00"]
}

// All that the page says, once the trains have run and the first bag on the desk is picked. That
// leaves out the line that names the plan's losses, which a reload or a take-back clears.
fn reading(tab: BrowserTab) -> Text {
  wait(2s)
  tab.click(css(".bags li:first-child .about"))
  bags = tab.screen()
  tab.click("Day plan")
  sheet = tab.screen()
  tab.click("Your bags")
  tab.click(css(".bags li:first-child .about"))
  (bags + sheet).replace(tab.texts(css(".plan-bar .summary"))[0], "")
}

test "whatever has been chosen and played, a reload or a turn that's taken back changes nothing" {
  set_time_limit(120s)
  day_played = each(1, 100, 200)
  var rng = random.new(day_played)
  tab = open_game()
  start_game(tab, "Miss Quill", day_played)
  for _ in 0..5 {
    row = rng.below(tab.count(css(".about"))) + 1
    tab.click(css(".bags li:nth-child({row}) .about"))
    journey = rng.below(tab.count(css(".journeys button"))) + 1
    tab.click(css(".journeys button:nth-child({journey})"))

    before = reading(tab)
    tab.reload()
    expect reading(tab) == before
    wait_turns(tab, 1)
    tab.click("Take back")
    expect reading(tab) == before
    advice = css(".chosen .advised")
    tab.click(if tab.is_visible(advice) { advice } else { "Wait" })
  }
}

test "two friends take turns, and take them back one at a time" {
  tab = open_game()
  start_game(tab, "A friend", 1)
  wait_turns(tab, 1)
  expect tab.is_visible("Blue's turn") and time_shown(tab) == "6:00"
  follow_advice(tab, "serum")
  wait_turns(tab, 1)
  follow_advice(tab, "serum")
  expect tab.is_visible("Red's turn") and time_shown(tab) == "6:20"
  tab.click("Take back")
  tab.click("Take back")
  expect tab.is_visible("Red's turn") and time_shown(tab) == "6:10"
}

test "once red has had its turn, its bags show no journey that needed that turn" {
  tab = open_game()
  start_game(tab, "A friend", 1)
  wait_turns(tab, 4)
  expect tab.texts(css(".next small")) == ["last chance", "by 6:50", "this turn"]
  wait_turns(tab, 1)
  tab.click("Red's bags")

  // The antitoxin is lost, and the fruitcake has missed the 6:30 from Elmstead.
  expect tab.texts(css(".next small")) == ["by 6:50", "from 6:30"]
  expect tab.is_visible("It can't get there in time from here.")
}

test "a new game needs a real day, and canceling it changes nothing" {
  tab = open_game()
  wait_turns(tab, 1)
  tab.click("New game")
  expect tab.is_visible("This ends the game that you're playing.")
  tab.click("Miss Quill")
  tab.type("Day", each("", "0", "366", "soon"))
  expect tab.is_disabled("Start")
  tab.click("Cancel")
  expect time_shown(tab) == "6:10" and tab.texts(css(".score")) == ["You 0", "Mr Pennifold 0"]
  start_game(tab, "Mrs Thackeray", 365)
  expect time_shown(tab) == "6:00" and tab.texts(css(".score")) == ["You 0", "Mrs Thackeray 0"]
  expect tab.is_visible("Moor, Vale & Coast Railway · Day 365")
}

test "with no room to save, a game can still be started, played and taken back" {
  tab = open_game()
  tab.set_storage_full(true)
  start_game(tab, "Miss Quill", 2)
  wait_turns(tab, 2)
  tab.click("Take back")
  expect time_shown(tab) == "6:10" and tab.texts(css(".score")) == ["You 0", "Miss Quill 0"]
}

test "a move that would crowd out a friend's bag says so" {
  tab = open_game()
  start_game(tab, "A friend", 1)
  wait_turns(tab, 1)

  // The first eastbound train on the coast holds one bag, and passes Marram before Gullwick.
  select_bag(tab, "love_letters")
  press_job(tab, "Hang eastbound")
  expect tab.texts(css(".jobs > div"))
    == ["Hang westbound", "Hang eastbound Crowds out Love letters", "Cart to Crossley"]
}

// A whole game of day 200, as the first version of the page saved it.
const old_save: [u8] = embed "golden/save.json"

test "an old save plays out as it did when it was made" {
  tab = open_game()
  load_save(tab, old_save.utf8_lossy())
  expect tab.is_visible("Mrs Thackeray wins, 15 to 12") and time_shown(tab) == "11:00"
  expect tab.texts(css(".tally p")) == [
    "You delivered 6 of 8. Full trains left 2 hanging.",
    "Mrs Thackeray delivered 6 of 8. Full trains left 1 hanging.",
  ]
}

// Day 26 at 6:50, saved when Mr Pennifold would still take tea on a bag's last chance.
const old_tea: [u8] = embed "golden/tea.json"

test "a rival's wait in an old save stands, though it would now save the bag" {
  tab = open_game()
  load_save(tab, old_tea.utf8_lossy())
  expect time_shown(tab) == "6:50" and tab.has_text(css(".telegraph"), "Serum abandoned")
  tab.click("Take back")
  wait_turns(tab, 1)
  expect tab.texts(css(".telegraph span"))
    == ["Serum to be netted at Crossley", "Serum netted at Crossley"]
}
