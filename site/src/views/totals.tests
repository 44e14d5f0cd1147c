import test_tabs { css }
import ../page_helpers { open_billed, open_job, totals }
import ../rules/helpers { small_job }
import ../rules/job { Pasted }

with test_tabs

test "a window that's ordered twice and cleaned twice is billed once" {
  tab = open_job("Floors 1-2\nFloor 2: Acme", "D2 all\nD3 3-1\nD2 2")
  expect totals(tab)
    == "4 to bill, 10 ordered, 4 cleaned, 6 missed, 0 excused, 3 extra, 1 logged twice"
  expect tab.texts(css(".returns")) == ["3 return drops"]
}

test "the totals say how many extras are billed, and one that's cleaned twice is billed once" {
  tab = open_billed(small_job("Floors 1-2", "D2 all\nD3 3-1\nD2: 3"), [(3, 2), (4, 2), (4, 3)])
  expect totals(tab)
    == "6 to bill, 10 ordered, 4 cleaned, 6 missed, 0 excused, 3 extra (2 billed), 1 logged twice"
  expect tab.texts(css(".returns")) == ["3 return drops"]
}

test "the totals fit a phone with many extras billed" {
  set_time_limit(120s)
  pasted = Pasted { plan: "Floors 1-100: 1", log: "Drop 1: all\nDrop 1: all" }
  tab = open_billed(pasted, List.filled_by(100, at => (at + 1, 1)))
  tab.resize(360, 740)
  expect totals(tab).ends_with("100 extra (100 billed), 100 logged twice")
  expect not tab.overflows_horizontally(css("html, .totals, .sum"))
}
