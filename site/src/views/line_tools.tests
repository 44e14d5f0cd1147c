import test_tabs { css }
import ../page_helpers { bill, drawing, open_job }

with test_tabs

test "an unreadable line can be given a reading, and still shows as it was pasted" {
  tab = open_job("Floors 1-2", "second drop, both floors")
  tab.click("Read it as…")
  tab.type("Read it as", "Drop 2")
  expect tab.is_disabled("Use this reading")
  tab.type("Read it as", "Drop 2: 2-1")
  expect tab.is_visible("Drop 2: 2 windows on floors 2–1") and bill(tab) == "0 to bill"
  tab.click("Use this reading")
  expect bill(tab) == "2 to bill" and tab.is_visible("Read as “Drop 2: 2-1”")
  expect tab.texts(css("#list-log .words")) == ["second drop, both floors"]
  tab.click("Put back")
  expect bill(tab) == "0 to bill" and tab.count(css(".unreadable")) == 1
}

test "a reading that's abandoned changes nothing" {
  tab = open_job("the lobby", "D1 all")
  tab.click("Read it as…")
  tab.type("Read it as", "Floor 1: Acme")
  expect tab.is_visible("3 windows on floor 1: Acme")
  tab.press("escape")
  expect bill(tab) == "0 to bill" and tab.is_disabled("Undo")
}

test "a line that's set aside stays in view" {
  tab = open_job("Hi Dana,", "")
  tab.click("Set aside")
  expect tab.count(css(".unreadable")) == 0 and tab.texts(css(".words")) == ["Hi Dana,"]
  tab.click("Undo")
  expect tab.count(css(".unreadable")) == 1
}

test "one of two lines with the same drop can be slid alone" {
  tab = open_job("Floor 1", "D2 1\nD2 1")
  tab.click(css("#line-log-2 .line"))
  tab.click("Slide right")
  expect drawing(tab)[3] == "mccmm"
  tab.click("Slide left")
  expect drawing(tab)[3] == "mCmmm"
}

test "a reading that's half typed outlasts turning a tablet" {
  tab = open_job("Floors 1-2", "second drop, both floors")
  tab.resize(1180, 820)
  tab.click("Read it as…")
  tab.type("Read it as", "Drop 2: 2-1")
  tab.resize(820, 1180)
  tab.click("Use this reading")
  expect bill(tab) == "2 to bill"
}
