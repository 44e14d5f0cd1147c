import test_tabs { BrowserTab, css }
import ./page_helpers { open_job, window_at }

with test_tabs

const order = "Floor 1: Acme\nFloor 2\nFloor 2: Bolt"
const log = "D4 all\nD2 all skip 1\nD4 2-1\nD3 4-3"

fn lit_lines(tab: BrowserTab) -> List<Text> { tab.texts(css(".line[aria-pressed=true] .words")) }

test "a window lights up its lines in each list, and no others" {
  tab = open_job(order, log)
  tab.click(window_at(2, 4))
  expect lit_lines(tab) == ["Floor 2", "Floor 2: Bolt", "D4 all", "D4 2-1"]
  expect tab.texts(css(".inspector .place, .inspector small")) == ["Floor 2, drop 4", "Bolt"]
  expect tab.texts(css(".inspector dd")) == ["Floor 2 · Floor 2: Bolt", "D4 all · D4 2-1"]
  expect tab.is_visible("Logged 2 times, and billed once.")

  tab.click(window_at(3, 3))
  expect lit_lines(tab) == ["D3 4-3"]
  expect tab.is_visible("Extra: not ordered, so it isn't billed.")
  tab.press("escape")
  expect lit_lines(tab).is_empty()
}

test "a missed window lights up the line that skipped it" {
  tab = open_job(order, log)
  tab.click(window_at(1, 2))
  expect lit_lines(tab) == ["Floor 1: Acme", "D2 all skip 1"]
  expect tab.is_visible("Missed: ordered, but not logged as cleaned.")
}

test "a line lights up its windows, until it's pressed again" {
  tab = open_job(order, log)
  tab.click(css("#line-order-3 .line"))
  expect tab.count(css(".lit")) == 2 and tab.count(css("#window-2-4.lit, #window-2-5.lit")) == 2
  tab.click(css("#line-log-4 .line"))
  expect tab.count(css(".lit")) == 2 and tab.count(css("#window-4-3.lit, #window-3-3.lit")) == 2
  tab.click(css("#line-log-4 .line"))
  expect tab.count(css(".lit")) == 0
}

test "the arrow keys move among the windows, and stop at the edge" {
  tab = open_job(order, log)
  tab.click(window_at(2, 2))
  for key in ["up", "left", "right"] { tab.press(key) }
  expect tab.texts(css(".inspector .place")) == ["Floor 3, drop 3"]
  expect tab.is_focused(window_at(3, 3))
}

test "a line far down a long list is scrolled into sight" {
  tab = open_job("# Note\n".repeat(80) + "Floor 2", "")
  tab.resize(1400, 900)
  tab.click(window_at(2, 2))
  expect tab.bounding_box(css("#line-order-81")).overlaps(tab.bounding_box(css("#list-order")))
}
