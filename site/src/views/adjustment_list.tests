import test_tabs { BrowserTab, css, in_row }
import ../page_helpers { drawing, open_job, paste_text, window_at }

with test_tabs

fn open_adjusted() -> BrowserTab {
  tab = open_job("Hello\nFloor 1", "D1 1")
  tab.press_in("Drop noted as 1", "right")
  tab.press_in(window_at(1, 4), "enter")
  tab.type("Reason", "Scaffold")
  tab.click("Excuse")
  tab.click("Set aside")
  tab
}

test "after a reload, each adjustment can still be removed by itself" {
  tab = open_adjusted()
  tab.reload()
  expect tab.texts(css(".action")) == ["Slid from drop 1 to 2", "Excused: Scaffold", "Set aside"]
  expect tab.texts(css("#adjustments small")) == ["D1 1", "Floor 1, drop 4", "Hello"]
  tab.click(in_row("D1 1", "Remove"))
  expect drawing(tab)[3] == "cmmem"
  tab.click(in_row("Hello", "Remove"))
  tab.click("Remove")
  expect drawing(tab)[3] == "cmmmm" and tab.count(css(".unreadable")) == 1
}

test "an adjustment that a new log has overtaken says so" {
  tab = open_adjusted()
  expect tab.count(css("#adjustments .badge")) == 0
  paste_text(tab, "log", "D4 1")
  expect tab.texts(css("li:has(.badge) .action")) == ["Slid from drop 1 to 2", "Excused: Scaffold"]
  expect drawing(tab)[3] == "mmmcm"
}

test "a double click removes just one adjustment" {
  set_time_limit(120s)
  tab = open_adjusted()
  tab.double_click(in_row("D1 1", "Remove"))
  expect tab.texts(css(".action")) == ["Excused: Scaffold", "Set aside"]
}
