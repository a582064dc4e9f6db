import test_tabs { BrowserTab, css }
import ./playing { is_within, open_idle_close }

with test_tabs

// How many of these lie wholly inside the ledger's sheet, before any scrolling.
fn count_shown(tab: BrowserTab, cells: Str) -> Int {
  frame = tab.bounding_box(css(".ledger"))
  tab.bounding_boxes(css(".ledger {cells}")).count(box => is_within(box, frame))
}

test "all seven columns show at 1280 pixels, and a bag's name and points at 390" {
  set_time_limit(120s)
  tab = open_idle_close(7, :quill)
  expect tab.is_visible("Miss Quill wins, 24 to 0")
  tab.resize(1280, 800)
  expect count_shown(tab, "thead th") == 7

  tab.resize(390, 800)
  serum = "tbody tr:nth-child(9) :is(b, td:last-child)"
  expect tab.texts(css(serum)) == ["Serum", "6"] and count_shown(tab, serum) == 2
}
