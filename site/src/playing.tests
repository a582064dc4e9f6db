// Steps that the page tests share, on any day.
//
// A test that starts no other game plays day 1, and its answers were worked out by hand from that
// timetable. These are the trains that matter, each with its time at its first station:
//
//   Main line eastbound, from Ashby:     6:20 and 7:10, with room for two, and 8:00
//   Main line westbound, from Elmstead:  6:30 with room for one, 7:20, 8:00 and 8:50
//   Moor line eastbound, from Highfell:  6:00, 7:00 and 8:10
import json { Json }
import test_tabs { BoundingBox, BrowserTab, css, open_tab }
import ./careless { Turn }
import ./day_plan { Handover }
import ./days { Day }
import ./game { Game }
import ./mail { Side }
import ./moves { Move }
import ./picks { Pick }
import ./rival { Rival }

pub fn open_game() -> BrowserTab {
  tab = open_tab("/")
  tab.set_frame_rate(4)
  tab
}

// Presses the button that the desk offers beside the bag.
pub fn follow_advice(tab: BrowserTab, bag: Str) {
  tab.click(css(".bags [data-bag={bag}] .advised"))
}

// Presses one of the selected bag's jobs, on its waybill.
pub fn press_job(tab: BrowserTab, order: Str) { tab.click(css(".jobs button", text: order)) }

pub fn follow_plan(tab: BrowserTab) { tab.click(css(".follow")) }

pub fn do_nothing() {}

// Follows the plan until this time, and calls `before_turn` before each press.
pub fn follow_until(tab: BrowserTab, time: Str, before_turn: fn() = do_nothing) {
  while time_shown(tab) != time {
    before_turn()
    follow_plan(tab)
  }
}

// Red follows the plan until the day is over. If a friend plays blue, they only wait.
pub fn follow_to_end(tab: BrowserTab, before_turn: fn() = do_nothing) {
  while tab.is_visible("Red's turn") or tab.is_visible("Your turn") {
    before_turn()
    follow_plan(tab)
    if tab.is_visible("Blue's turn") { wait_turns(tab, 1) }
  }
}

// What a bag's row has beside its name: its next job or its state, and the small print below that.
pub fn next_step(tab: BrowserTab, bag: Str) -> List<Text> {
  tab.texts(css(".bags [data-bag={bag}] .next > *"))
}

pub fn notes(tab: BrowserTab, bag: Str) -> List<Text> {
  tab.texts(css(".bags [data-bag={bag}] .note"))
}

// What a bag's row says of its place in the day plan.
pub fn standing(tab: BrowserTab, bag: Str) -> Text {
  tab.texts(css(".bags [data-bag={bag}] .standing")).join("")
}

// This turn's job, and the total.
pub fn plan_bar(tab: BrowserTab) -> (Text, Text) {
  (tab.texts(css(".follow span")).join(""), tab.texts(css(".total b")).join(""))
}

// The rows of one of the day plan's tables, "bookings" or "turns". This opens the plan.
pub fn plan_rows(tab: BrowserTab, kind: Str) -> List<Text> {
  tab.click("Day plan")
  firsts = if kind == "turns" { "td:first-child" } else { "td:first-child span" }
  seconds = tab.texts(css(".{kind} td:nth-child(2) :is(span, i)"))
  names = tab.texts(css(".{kind} {firsts}"))
  List.filled_by(names.size, row => "{names[row]} {seconds[row]}")
}

pub fn select_bag(tab: BrowserTab, bag: Str) { tab.click(css(".bags [data-bag={bag}] .about")) }

// Opens red's bags or blue's.
pub fn open_drawer(tab: BrowserTab, side: Side) {
  tab.click(css(".desk [role=tab]:nth-child({Int(side) + 1})"))
}

// Picks the journey, for one of red's bags, that arrives at this time.
pub fn pick(tab: BrowserTab, bag: Str, time: Str) {
  open_drawer(tab, :red)
  select_bag(tab, bag)
  tab.click(css(".journeys b", text: "Arrive {time}"))
}

// The bags that the plan marks as picked.
pub fn picked(tab: BrowserTab) -> List<Text> {
  tab.click("Day plan")
  tab.texts(css(".bookings tr:has(.pick b) td:first-child span"))
}

pub fn wait_turns(tab: BrowserTab, count: Int) {
  for _ in 0..count { tab.click("Wait") }
}

pub fn time_shown(tab: BrowserTab) -> Text { tab.texts(css(".clock")).join("") }

// When the day ended, and who won.
pub fn result(tab: BrowserTab) -> (Text, Text) {
  (time_shown(tab), tab.texts(css(".result h2")).join(""))
}

pub fn story(tab: BrowserTab, bag: Str) -> List<Text> {
  tab.click(css(".tray [aria-label='{bag}']"))
  lines = tab.texts(css(".story li"))
  tab.click(css(".tray [aria-label='{bag}']"))
  lines
}

// A cell of the bag's row in the ledger, whose first column is 1.
pub fn ledger_cell(tab: BrowserTab, bag: Str, column: Int) -> Text {
  tab.texts(css(".ledger tr:has([aria-label='{bag}']) > :nth-child({column})")).join("")
}

// What the ledger says became of the bag.
pub fn outcome(tab: BrowserTab, bag: Str) -> Text { ledger_cell(tab, bag, 5) }

// On day 1, carts the antitoxin, hangs it, nets it at 6:50 and carts it on to Tarn for 7:00.
pub fn deliver_antitoxin(tab: BrowserTab) {
  for _ in 0..3 { follow_advice(tab, "antitoxin") }
  while time_shown(tab) != "6:50" { tab.click("Wait") }
  follow_advice(tab, "antitoxin")
}

// Reads the points of a shape in the diagram off its two axes, as a person would.
pub fn read_off(tab: BrowserTab, shape: Str, attribute: Str) -> List<Text> {
  drawn = tab.attribute(css(".diagram {shape}"), attribute) else ""
  numbers =
    drawn.replace("(", " ").replace(")", " ").words().list().filter_map(word => word.to_float())
  (six, seven) =
    (label_position(tab, ".time.hour", 1, "x"), label_position(tab, ".time.hour", 2, "x"))
  names = tab.texts(css(".diagram .station"))
  rows = List.filled_by(names.size, row => label_position(tab, ".station", row + 1, "y"))
  List.filled_by(numbers.size / 2, point => {
    minutes = ((numbers[point * 2] - six) / (seven - six) * 60.0).round().to_int_clamped(0, 999)
    row = rows.find_where(y => (y - numbers[point * 2 + 1]).abs() < 0.5)
      else panic("it's between rows")
    "{names[row]} {6 + minutes / 60}:{(minutes % 60).zero_pad(2)}"
  })
}

fn label_position(tab: BrowserTab, kind: Str, number: Int, axis: Str) -> F64 {
  tab.attribute(css(".diagram :nth-child({number} of {kind})"), axis)?.to_float()
    else panic("no such label")
}

pub fn start_game(tab: BrowserTab, opponent: Str, day: Int) {
  tab.click("New game")
  tab.click(opponent)
  tab.type("Day", "{day}")
  tab.click("Start")
}

// A save, which is spelled out here so that the tests notice if the page's own changes. A field
// that's none is left out, as it was before there were picks and plans.
data Record {
  day: Int,
  opponent: Text = "friend",
  moves: List<Move>,
  choices: Map<Int, Pick>? = none,
  handovers: Map<Int, Handover>? = none,
}

Record is Json

// Loads a save, which is quicker than clicking through its game.
pub fn load_save(tab: BrowserTab, text: Str) {
  tab.store(:local, "game", text)
  tab.reload()
}

pub fn resume_game(tab: BrowserTab, day: Int, take moves: List<Move>, against: Rival = :friend) {
  load_save(tab, json.encode(Record { day, opponent: against.name, moves }))
}

pub fn resume_turn(tab: BrowserTab, turn: Turn) {
  Turn { day, game, picks, handovers, .. } = turn
  load_save(tab, json.encode(Record { day, moves: game.moves, choices: picks, handovers }))
}

// Opens red's turn at this tick, in a game between friends who have only waited.
pub fn open_idle(day: Day, time: Int) -> BrowserTab {
  tab = open_game()
  resume_game(tab, day, idle_day[..time * 2])
  tab
}

// Opens the close of a day on which the player only ever waited.
pub fn open_idle_close(day: Day, against: Rival) -> BrowserTab {
  var game = Game(days.deal(day))
  while game.play(:wait) { against.answer(edit game) }
  tab = open_game()
  resume_game(tab, day, game.moves, against: against)
  tab
}

pub const idle_day: List<Move> = List.filled(72, Move.wait)

pub fn is_within(box: BoundingBox, frame: BoundingBox) -> Bool {
  frame.x <= box.x <= frame.x + frame.width - box.width
    and frame.y <= box.y <= frame.y + frame.height - box.height
}
