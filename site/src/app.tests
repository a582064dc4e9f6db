import test_tabs { css, open_tab, wait }
import ./days

with test_tabs

test "waiting moves the clock on, and the trains with it" {
  tab = open_tab("/")
  expect tab.texts(css(".clock")) == ["6:00"]
  tab.click("Wait")
  tab.click("Wait")
  wait(3s)
  expect tab.texts(css(".clock")) == ["6:20"]
  running = days.deal(1).trains.count(train => train.starts <= 2 <= train.ends())
  expect running > 0 and tab.count(css(".map .train")) == running
}
