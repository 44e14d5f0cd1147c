import test_tabs { css, open_tab }
import ../page_helpers { drawing, open_job }

with test_tabs

test "each window is drawn with its status" {
  tab = open_job("Floor 2: Acme\nFloor 4", "Drop 2: 4-2\nDrop 2: 3-2\nDrop 1: 3-2")
  expect drawing(tab) == [" cmmm", " X...", "cCm..", "....."]
  expect tab.name_of(css("#window-2-2")) == "Floor 2, drop 2: Cleaned, logged 2 times"
  expect tab.count(css(".stray")) == 1
}

test "higher floors are drawn higher, and drops go from the left" {
  tab = open_job("", "")
  expect tab.attribute(css("#window-4-2"), "transform") == "translate(115 90)"
  expect tab.attribute(css("#window-1-5"), "transform") == "translate(259 234)"
  expect tab.texts(css(".floor-number")) == ["4", "3", "2", "1"]
  expect tab.texts(css(".office")) == ["Cove", "Cove", "Acme", "Bolt", "Acme", "Bolt"]
}
