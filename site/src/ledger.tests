import test_tabs { BrowserTab, css }
import ./careless
import ./playing { is_within, open_game, open_idle_close, resume_game }

with test_tabs

// How many of these lie wholly inside the ledger's sheet, before any scrolling.
fn count_shown(tab: BrowserTab, cells: Str) -> Int {
  frame = tab.bounding_box(css(".ledger"))
  tab.bounding_boxes(css(".ledger {cells}")).count(box => is_within(box, frame))
}

test "all seven columns show at 1280 pixels, and a bag's name and points at 390" {
  set_time_limit(120s)
  tab = open_idle_close(7, :quill)
  expect tab.is_visible("Miss Quill wins, 24 to 0")
  tab.resize(1280, 800)
  expect count_shown(tab, "thead th") == 7

  tab.resize(390, 800)
  serum = "tbody tr:nth-child(9) :is(b, td:last-child)"
  expect tab.texts(css(serum)) == ["Serum", "6"] and count_shown(tab, serum) == 2
}

fn longest_crowding(game: Game) -> Int {
  game.board.ids().map(id => words.bag_names(game.board, game.crowders_of(id)).size).max() else 0
}

test "the wordiest ledger shows every name and score at any width, and every cell from 1280 up" {
  set_time_limit(300s)
  (day, game) = careless.most_crowded(100, 0, longest_crowding)[0]
  tab = open_game()
  resume_game(tab, day, game.moves, against: :thackeray)

  // The page's layout changes just above 768 and 992 pixels.
  for width in List.filled_by(45, step => 390 + step * 20) + [769, 993, 1280, 1366, 1920, 2560] {
    tab.resize(width, 800)
    expect (width, count_shown(tab, "tbody tr > :is(:first-child, :last-child)")) == (width, 16 * 2)
    if width >= 1280 {
      expect count_shown(tab, "tr > *") == 17 * 7
      expect not tab.overflows_horizontally(css(".ledger .data-table"))
    }
  }
}
