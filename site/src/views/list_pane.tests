import test_tabs { css }
import ../page_helpers { open_job, totals }

with test_tabs

test "every line shows as it was pasted, with its meaning or why it has none" {
  tab = open_job("Floors 1-2: bolt\n\nThanks, Sam\nL4", "D1 4-1\nD2 all skip 3\nD9 all\nD6 all")
  expect tab.texts(css("#list-order .words")) == ["Floors 1-2: bolt", "Thanks, Sam", "L4"]
  expect tab.texts(css("#list-order .line-number")) == ["1", "3", "4"]
  expect tab.texts(css("#list-order small")) == [
    "4 windows on floors 2–1: Bolt",
    "Not counted. Start with a floor, as in “Floor 3: all”.",
    "4 windows on floor 4: Cove",
  ]
  expect tab.texts(css("#list-log small")) == [
    "Drop 1: 2 windows on floors 2–1, but there's none on floors 4–3",
    "Drop 2: 3 windows on floors 4, 2–1",
    "Not counted. This building has no drop 9.",
    "Drop 6: 0 windows",
  ]
  expect tab.texts(css("#list-log hgroup p")) == ["1 line can't be read"]
  expect tab.count(css("#list-log .warning")) == 2
}

test "a line with two meanings counts nothing, and stays in view as it was pasted" {
  order: List<Text> = ["Floors 1-2 except 3", "Floor 1: Acme - 3"]
  log: List<Text> = ["Drop 2: 3 of 4 done", "Drop 3: all but the Bottom 2", "Drops 4-5, 4-1 done"]
  tab = open_job(order.join("\n"), log.join("\n"))
  expect tab.texts(css(".unreadable .words")) == order + log
  expect totals(tab)
    == "0 to bill, 0 ordered, 0 cleaned, 0 missed, 0 excused, 0 extra, 0 logged twice"
}

test "only a blank, a rule, a comment or a day's heading is passed over with no warning" {
  remarks: List<Text> = ["-----", "# drop 5 all done", "Tue 5 Jan"]
  others: List<Text> = ["Tue 5 Jan (drop 5 all done)", "Tue # floor 2", "(floor 2)", "--- done ---"]
  text = (remarks + others).join("\n\n")
  tab = open_job(text, text)
  expect tab.texts(css(".remark .words")) == remarks + remarks
  expect tab.texts(css(".unreadable .words")) == others + others
  expect tab.count(css(".problem")) == 8
  expect tab.is_visible("8 lines couldn't be read, so these counts may change.")
}
