import test_tabs { css }
import ../page_helpers {
  bill, drawing, open_job, open_pasted, open_quay, paste_text, totals, window_at,
}
import ../rules/helpers { small_job }
import ../rules/job { Pasted }

with test_tabs

test "an excuse needs a reason, isn't billed, and can be taken back" {
  tab = open_job("Floor 1", "D1 1")
  tab.click(window_at(1, 2))
  tab.type("Reason", " \u{a0}")
  expect tab.is_disabled("Excuse")
  tab.type("Reason", "Nesting gulls")
  tab.press("enter")
  expect tab.is_visible("Excused: Nesting gulls") and drawing(tab)[3] == "cemmm"
  expect totals(tab)
    == "1 to bill, 5 ordered, 1 cleaned, 3 missed, 1 excused, 0 extra, 0 logged twice"
  tab.click("Count as missed")
  expect drawing(tab)[3] == "cmmmm"
}

test "the missed windows of an office or a drop are excused in one step" {
  tab = open_job("Floors 1-3", "D1 1")
  tab.click(window_at(1, 2))
  tab.type("Reason", "Scaffold")
  tab.type("Windows to excuse", "2 missed in this office")
  tab.click("Excuse")
  expect drawing(tab) == [" ....", " mmmm", "mmmmm", "ceemm"]

  tab.click("Undo")
  tab.type("Reason", "Scaffold")
  tab.type("Windows to excuse", "3 missed on this drop")
  tab.click("Excuse")
  expect drawing(tab) == [" ....", " emmm", "memmm", "cemmm"]
}

test "the crew's reason is offered, and a half-typed one doesn't follow to the next window" {
  tab = open_job("Floor 1", "D2 all skip 1 (blind down)")
  tab.click(window_at(1, 3))
  tab.type("Reason", "Scaff")
  tab.click(window_at(1, 2))
  expect tab.value("Reason") == "blind down"
  tab.click(window_at(1, 4))
  expect tab.value("Reason") == ""
}

test "an excused window that turns out to be cleaned is counted only as cleaned" {
  tab = open_job("Floor 1: window 2", "D1 1")
  tab.click(window_at(1, 2))
  tab.type("Reason", "Scaffold")
  tab.click("Excuse")
  tab.press_in("Drop noted as 1", "right")
  expect totals(tab)
    == "1 to bill, 1 ordered, 1 cleaned, 0 missed, 0 excused, 0 extra, 0 logged twice"
}

test "a skip's reason is offered for just the window that it names, which moves with a slide" {
  set_time_limit(120s)
  tab = open_quay("Floors 1-4", "Drop 2: all, skip 3 window 2 (open)")
  for skipped in [5, 8] {
    expect bill(tab) == "11 to bill"
    expect tab.is_visible("Floor 3, column {skipped} was skipped.")
    expect not tab.is_visible("Next thing to check")
    for column in [5, 8] {
      tab.press_in(window_at(3, column), "enter")
      expect tab.value("Reason") == if column == skipped { "open" } else { "" }
    }

    tab.press_in("Drop noted as 2", "right")
  }
}

test "all that's missed on a listed drop is excused in one step, or in a column that has none" {
  set_time_limit(120s)
  job = small_job("Floors 1-2", "")
  tab = open_pasted(Pasted { ..job, plan: "{job.plan}\nDrop 1: columns 1-2\nDrop 7: columns 2-4" })
  for (column, scope, row) in [
    (1, "4 missed on this drop", "eemmm"),
    (2, "6 missed on drop 7", "meeem"),
    (5, "2 missed in this column", "mmmme"),
  ] {
    tab.press_in(window_at(1, column), "enter")
    tab.type("Reason", "Scaffold")
    tab.type("Windows to excuse", scope)
    tab.click("Excuse")
    expect drawing(tab)[2] == row and drawing(tab)[3] == row
    tab.click("Undo")
  }
}

test "an excuse stays with its window when the drops change, and is called by its column" {
  set_time_limit(120s)
  tab = open_job("Floor 1", "")
  tab.press_in(window_at(1, 4), "enter")
  tab.type("Reason", "Scaffold")
  tab.click("Excuse")
  paste_text(tab, "building", "{small_job("", "").plan}\nDrop 4: columns 1-2")
  expect drawing(tab)[3] == "mmmem"
  expect tab.name_of(window_at(1, 4)) == "Floor 1, column 4: Excused"
  expect tab.texts(css(".inspector .place, #adjustments small"))
    == ["Floor 1, column 4", "Floor 1, column 4"]
  tab.click("Copy as text")
  expect (tab.copied() else "").contains("Excused\nFloor 1, column 4: Scaffold")
}
