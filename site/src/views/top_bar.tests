import test_tabs { css, open_tab }
import ../page_helpers { bill, prompt }

with test_tabs

test "a new job keeps just the building, or brings back the sample with nothing to undo" {
  set_time_limit(120s)
  tab = open_tab("/")
  tab.click("Slide it")
  for label in ["New job", "At this building", "Start over"] { tab.click(label) }
  expect tab.count(css(".window")) == 123 and bill(tab) == "0 to bill"
  expect prompt(tab) == "Paste both lists to begin. They stay in this browser."
  for label in ["New job", "The sample", "Start over"] { tab.click(label) }
  expect bill(tab) == "80 to bill" and tab.count(css("#adjustments li")) == 0
  expect tab.is_disabled("Undo")
}
