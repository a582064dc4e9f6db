// Steps that the page tests share. They play day 1, and their answers were worked out by hand from
// its timetable. These are the trains that matter, each with its time at its first station:
//
//   Main line eastbound, from Ashby:     6:20 and 7:10, with room for two, and 8:00
//   Main line westbound, from Elmstead:  6:30 with room for one, 7:20, 8:00 and 8:50
//   Moor line eastbound, from Highfell:  6:00, 7:00 and 8:10
import test_tabs { BrowserTab, css, open_tab }

pub fn open_game() -> BrowserTab {
  tab = open_tab("/")
  tab.set_frame_rate(4)
  tab
}

// Presses the button that the desk offers beside the bag.
pub fn follow_advice(tab: BrowserTab, bag: Str) {
  tab.click(css(".bags [data-bag={bag}] .advised"))
}

pub fn select_bag(tab: BrowserTab, bag: Str) { tab.click(css(".bags [data-bag={bag}] .about")) }

pub fn wait_turns(tab: BrowserTab, count: Int) {
  for _ in 0..count { tab.click("Wait") }
}

pub fn time_shown(tab: BrowserTab) -> Text { tab.texts(css(".clock")).join("") }

// Carts the antitoxin, hangs it, nets it at 6:50 and carts it on to Tarn for 7:00.
pub fn deliver_antitoxin(tab: BrowserTab) {
  for _ in 0..3 { follow_advice(tab, "antitoxin") }
  while time_shown(tab) != "6:50" { tab.click("Wait") }
  follow_advice(tab, "antitoxin")
}
