import test_tabs { BrowserTab, css, open_tab }
import ../page_helpers { bill, open_editor, open_job, paste_text, totals, use_text, window_at }

with test_tabs

test "a job at a new building goes from nothing to a bill, and outlasts a reload" {
  tab = open_tab("/")
  tab.click("New job")
  tab.click("At another building")
  expect bill(tab) == "0 to bill"
  tab.click("Describe the building")
  use_text(tab, "building", "Floors 1-3: Acme 1-2, Bolt 3")
  tab.click("Paste the order")
  use_text(tab, "order", "  Floors 2-3: Acme\n\n???")
  tab.click("Paste the log")
  use_text(tab, "log", "Drops 2-3: all")
  tab.reload()
  expect bill(tab) == "2 to bill" and tab.count(css(".window")) == 9
  open_editor(tab, "order")
  expect tab.value("Pasted text") == "  Floors 2-3: Acme\n\n???"
  tab.click("Clear")
  expect tab.value("Pasted text") == "" and tab.is_focused("Pasted text")
}

test "the plan is previewed and checked as it's typed, and isn't discarded unasked" {
  tab = open_job("Floor 1", "D1 1")
  open_editor(tab, "building")
  tab.type("Pasted text", "1: Acme 1-3\n2:")
  expect tab.count(css(".preview .pane")) == 3
  expect tab.texts(css(".problems li")) == ["Line 2: This floor has no offices."]
  tab.click("Cancel")
  tab.click("Keep editing")
  expect tab.value("Pasted text") == "1: Acme 1-3\n2:"
  tab.click("Cancel")
  tab.click("Discard")
  expect tab.count(css(".window")) == 18
}

test "a slide outlasts an edit of other lines, but not a new job" {
  tab = open_job("Floor 1: window 2", "D1 1")
  tab.press_in("Drop noted as 1", "right")
  paste_text(tab, "log", "D5 all\nD1 1")
  expect bill(tab) == "1 to bill"

  tab.click("New job")
  tab.click("At this building")
  tab.click("Cancel")
  expect bill(tab) == "1 to bill"
  tab.click("New job")
  tab.click("At this building")
  tab.click("Start over")
  tab.click("Paste the order")
  use_text(tab, "order", "Floor 1: window 2")
  tab.click("Paste the log")
  use_text(tab, "log", "D1 1")
  expect bill(tab) == "0 to bill" and tab.is_disabled("Undo")
}

test "the selected window can be taken out of the building" {
  tab = open_job("Floor 4", "")
  tab.press_in(window_at(4, 5), "enter")
  expect tab.count(css(".verdict")) == 1
  paste_text(tab, "building", "1: 1-2")
  expect tab.count(css(".verdict")) == 0
  expect tab.is_visible("Not counted. This building has no floor 4.")
}

test "an editor that was left open doesn't put back the log that another tab has added to" {
  set_time_limit(120s)
  tab = open_job("Floor 1", "D1 1")
  open_editor(tab, "log")
  paste_text(open_tab("/"), "log", "D1 1\nD2 1")
  tab.click("Use this log")
  expect bill(tab) == "2 to bill"
}

table Field | opener: Str             | label: Str    | noun: Str {
  title     | "Building"              | "Name"        | "building"
  plan      | "Building"              | "Pasted text" | "building"
  log       | "Paste or edit the log" | "Pasted text" | "log"
}

test "whatever two tabs edit at once, both edits are kept, or the later one asks first" {
  set_time_limit(240s)
  (mine, theirs) = (each(Field.all), each(Field.all))
  (tab, other) = (open_job("", ""), open_tab("/"))
  tab.click(mine.opener)
  tab.type(mine.label, "# Mine")
  other.click(theirs.opener)
  other.type(theirs.label, "# Theirs")
  other.click("Use this {theirs.noun}")
  tab.click("Use this {mine.noun}")
  if mine != theirs {
    expect saved_edits(tab) == ["Mine", "Theirs"]
    return
  }

  expect saved_edits(tab) == ["Theirs"]
  tab.click("Keep editing")
  expect saved_edits(tab) == ["Theirs"] and tab.value(mine.label) == "# Mine"
  tab.click("Use this {mine.noun}")
  tab.click("Replace")
  expect saved_edits(tab) == ["Mine"]
}

fn saved_edits(tab: BrowserTab) -> List<Text> {
  edits: List<Text> = ["Mine", "Theirs"]
  saved = tab.stored(:local, "job") else ""
  edits.filter(it => saved.contains(it))
}

test "the browser asks before a reload, just while the editor has changes to lose" {
  set_time_limit(120s)
  tab = open_job("", "")
  paste_text(tab, "building", "1: Acme 1-3")
  open_editor(tab, "building")
  tab.reload()
  expect tab.browser_messages().is_empty()
  open_editor(tab, "building")
  tab.type("Pasted text", "1: Acme 1-9")
  tab.reload()
  expect tab.browser_messages() == ["Leave site?"]
}

test "last month's adjustments can be cleared with a paste, and one Undo brings back just them" {
  set_time_limit(120s)
  tab = open_tab("/")
  tab.click("Slide it")
  tab.press_in(window_at(7, 4), "enter")
  tab.click("Excuse")
  paste_text(tab, "order", "Floor 7: Orchid")

  open_editor(tab, "log")
  expect tab.is_visible("2 adjustments will carry over.") and not tab.is_checked("Clear them")
  tab.type("Pasted text", "Drops 5-7: 7")
  tab.click("Clear them")
  tab.click("Use this log")
  expect totals(tab).starts_with("3 to bill, 4 ordered, 3 cleaned, 1 missed, 0 excused")
  expect tab.texts(css(".returns")) == ["1 return drop"] and tab.count(css(".action")) == 0

  tab.click("Undo")
  expect totals(tab).starts_with("3 to bill, 4 ordered, 3 cleaned, 0 missed, 1 excused")
  expect tab.texts(css(".action")) == ["Slid from drop 8 to 9", "Excused: window left open"]
  expect tab.texts(css(".list-pane .words")) == ["Floor 7: Orchid", "Drops 5-7: 7"]
}

test "the building's examples show how to list drops, and its preview shows them as they're typed" {
  tab = open_job("", "")
  open_editor(tab, "building")
  expect tab.is_visible("Drops 1-3: columns 1-9") and tab.count(css(".preview .bar")) == 0
  tab.type("Pasted text", "Drops 4-5: columns 1-4\n1: 1-4\nDrop 6: column 5")
  expect tab.texts(css(".preview .bar + text")) == ["4", "5"]
  expect tab.texts(css(".problems li")) == ["Line 3: This building has no column 5."]
}
