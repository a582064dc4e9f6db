import test_tabs { BrowserTab, css }
import ./careless
import ./playing {
  follow_to_end, is_within, ledger_cell, open_game, open_idle_close, outcome, press_job,
  resume_game, start_game, story, time_shown, wait_turns,
}

with test_tabs

// How many of these lie wholly inside the ledger's sheet, before any scrolling.
fn count_shown(tab: BrowserTab, cells: Str) -> Int {
  frame = tab.bounding_box(css(".ledger"))
  tab.bounding_boxes(css(".ledger {cells}")).count(box => is_within(box, frame))
}

test "all seven columns show at 1280 pixels, and a bag's name and points at 390" {
  set_time_limit(120s)
  tab = open_idle_close(7, :quill)
  expect tab.is_visible("Miss Quill wins, 24 to 0")
  tab.resize(1280, 800)
  expect count_shown(tab, "thead th") == 7

  tab.resize(390, 800)
  serum = "tbody tr:nth-child(9) :is(b, td:last-child)"
  expect tab.texts(css(serum)) == ["Serum", "6"] and count_shown(tab, serum) == 2
}

test "an abandoned bag that's shelved too late scores nothing, and stays abandoned in the ledger" {
  set_time_limit(120s)
  tab = open_game()
  start_game(tab, "A friend", 1)
  wait_turns(tab, 16)
  expect time_shown(tab) == "7:20" and tab.has_text(css(".telegraph"), "Fruitcake abandoned")
  for job in ["Hang westbound", "Net at Denholm"] {
    tab.click("Fruitcake")
    press_job(tab, job)
    wait_turns(tab, 1)
  }

  wait_turns(tab, 6)
  expect time_shown(tab) == "8:10" and tab.is_visible("Fruitcake shelved at Denholm, too late")
  tab.click("Fruitcake")
  expect tab.is_visible("Parcel · Came too late, at 8:10")
  expect tab.texts(css(".score.of-red")) == ["Red 0"]
  while tab.is_visible("Wait") { wait_turns(tab, 1) }
  expect outcome(tab, "Fruitcake") == "Abandoned at 7:20"
    and ledger_cell(tab, "Fruitcake", 7) == "0"
}

test "the ledger counts the trains that were full after a bag was abandoned, and sorts by points" {
  set_time_limit(300s)
  tab = open_game()
  start_game(tab, "Mrs Thackeray", 1)
  follow_to_end(tab)
  expect tab.is_visible("You win, 21 to 6")
  expect outcome(tab, "Kippers") == "Abandoned at 7:20"
  expect ledger_cell(tab, "Kippers", 6) == "Gumboots and Newspapers"
  full_trains = story(tab, "Kippers").filter(line => line.contains("left hanging"))
  expect full_trains.map(line => Text(line.cut(' ').0)) == ["8:10", "8:30"]

  rising = [0, 0, 0, 0, 0, 0, 0, 0, 1, 1, 1, 3, 3, 6, 6, 6].map(points => "{points}")
  for order in [rising, rising.reversed()] {
    tab.click(css(".ledger th button", text: "Points"))
    expect tab.texts(css(".ledger tbody td:last-child")) == order
  }
}

fn longest_crowding(game: Game) -> Int {
  game.board.ids().map(id => words.bag_names(game.board, game.crowders_of(id)).size).max() else 0
}

test "the wordiest ledger shows every name and score at any width, and every cell from 1280 up" {
  set_time_limit(300s)
  (day, game) = careless.most_crowded(100, 0, longest_crowding)[0]
  tab = open_game()
  resume_game(tab, day, game.moves, against: :thackeray)

  // The page's layout changes just above 768 and 992 pixels.
  for width in List.filled_by(45, step => 390 + step * 20) + [769, 993, 1280, 1366, 1920, 2560] {
    tab.resize(width, 800)
    expect (width, count_shown(tab, "tbody tr > :is(:first-child, :last-child)")) == (width, 16 * 2)
    if width >= 1280 {
      expect count_shown(tab, "tr > *") == 17 * 7
      expect not tab.overflows_horizontally(css(".ledger .data-table"))
    }
  }
}
