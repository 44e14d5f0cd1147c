import test_tabs { BrowserTab, css, open_tab }
import ../page_helpers {
  bill, open_job, open_marlowe, open_pasted, open_quay, paste_text, prompt, read_line_as, totals,
  use_text,
}
import ../rules/job { Pasted }
import ../sample { marlowe_house }

with test_tabs

test "following the prompts settles the sample" {
  tab = open_tab("/")
  expect prompt(tab)
    == "Drop 8 looks one column over. A slide to the right would clear 16 mismatches."
  tab.click("Slide it")
  expect bill(tab) == "88 to bill"

  expect prompt(tab) == "Line 9 of the order can't be read. and the florist's two by the door"
  read_line_as(tab, "order", 9, "Ground: florist 1-2")
  tab.click("Show me")
  expect tab.texts(css(".line[aria-pressed=true] .words")) == ["Drop 14: six, five, 3-1"]
  read_line_as(tab, "log", 15, "Drop 14: 6, 5, 3-1")

  expect prompt(tab) == "Line 6 of the log has a note. The crew wrote “rain stopped us”."
  tab.click("Count as written")

  expect prompt(tab) == "Floor 7, drop 4 was skipped. The crew wrote “window left open”."
  tab.click("Show me")
  tab.click("Excuse")
  expect prompt(tab) == "Nothing more to check. 95 windows to bill, and 1 drop to go back for."
  expect totals(tab)
    == "95 to bill, 98 ordered, 95 cleaned, 2 missed, 1 excused, 0 extra, 2 logged twice"
}

test "a prompt can be passed over, and comes round again" {
  tab = open_job("Hello", "D1: 3")
  tab.click("Next thing to check")
  expect prompt(tab) == "Drop 1 is logged where there's no window. D1: 3"
  tab.click("Next thing to check")
  expect prompt(tab) == "Line 1 of the order can't be read. Hello"
}

test "a line of the building that can't be read has a prompt, which opens its editor" {
  set_time_limit(120s)
  plan = "Floors 1-3: Acme 1-4\nFloor 4 Bolt 1-4"
  tab = open_pasted(Pasted { plan, order: "Floors 1-3", log: "Drops 1-4: all" })
  expect bill(tab) == "12 to bill"
  expect prompt(tab) == "Line 2 of the building can't be read. Floor 4 Bolt 1-4"
  expect tab.texts(css("#statement .alert"))
    == ["1 line couldn't be read, so these counts may change."]
  tab.click("Show me")
  expect tab.value("Pasted text") == plan
  use_text(tab, "building", plan.replace("Floor 4", "Floor 4:"))
  expect totals(tab)
    == "12 to bill, 12 ordered, 12 cleaned, 0 missed, 0 excused, 4 extra, 0 logged twice"
  expect prompt(tab).starts_with("Nothing more to check.")
}

test "a double click accepts only the slide that was on show" {
  tab = open_job("Floors 1-2: windows 1, 5", "D2 2-1\nD4 2-1")
  tab.double_click("Slide it")
  expect bill(tab) == "2 to bill" and tab.is_visible("Slide it")
}

test "a prompt says just which drops it would slide" {
  twins = open_job("Floors 1-2", "D1 2-1\nD1 2-1")
  expect prompt(twins).starts_with("Drop 1, on line 2, looks one column over.")
  miscount = open_job("Floors 1-2", "D5 2-1\nD6 2-1")
  expect prompt(miscount).starts_with("Drops 5–6 look one column over. A slide to the left")
}

test "a note about a floor that's billed is quoted, and leads to its line" {
  tab = open_pasted(Pasted {
    ..marlowe_house,
    order: "Floors 1-9",
    log: "Monday\nDrop 5: 9-1 (4 locked)",
  })

  expect bill(tab) == "9 to bill"
  expect prompt(tab) == "Line 2 logs floor 4 as cleaned, but has a note. The crew wrote “4 locked”."
  tab.click("Show me")
  expect tab.texts(css(".line[aria-pressed=true] .words")) == ["Drop 5: 9-1 (4 locked)"]
}

test "a note about a floor that isn't logged is quoted too" {
  tab = open_marlowe("Floors 1-9", "Drop 5: 9-5 (4 locked)")
  expect prompt(tab) == "Line 1 of the log has a note. The crew wrote “4 locked”."
}

test "a note that several lines have leads to each in turn" {
  tab = open_job("L1 (hold) # hold\nL2\nL3 (Hold)", "D1 1")
  for line in ["L1 (hold) # hold", "L3 (Hold)", "L1 (hold) # hold"] {
    tab.click("Show me")
    expect tab.texts(css(".line[aria-pressed=true] .words")) == [line]
  }
}

test "dismissing a note is an adjustment that's undone, saved, listed and removed" {
  set_time_limit(120s)
  asking = "Line 1 of the log has a note. The crew wrote “locked”."
  settled = "Nothing more to check. 9 windows to bill, and 14 drops to go back for."
  tab = open_marlowe("Floors 1-9", "Drop 5: 9-5, 4 (locked), 3-1")
  expect bill(tab) == "9 to bill" and prompt(tab) == asking
  tab.click("Count as written")
  expect bill(tab) == "9 to bill" and prompt(tab) == settled
  tab.click("Undo")
  expect prompt(tab) == asking
  tab.click("Redo")
  tab.reload()
  expect prompt(tab) == settled
  expect tab.texts(css(".action, #adjustments small"))
    == ["Counted as written: “locked”", "Drop 5: 9-5, 4 (locked), 3-1"]
  tab.click("Remove")
  expect prompt(tab) == asking
}

test "a dismissed note is asked about afresh on a new line, or an edited one" {
  set_time_limit(120s)
  log = "Drop 4: 7 (Sam)\nDrop 5: 7 (sam)\nDrop 6: 7 # rained off"
  tab = open_marlowe("Floor 7: Orchid (hold)", log)
  expect totals(tab).starts_with("3 to bill, 4 ordered, 3 cleaned, 1 missed")
  expect prompt(tab) == "Line 1 of the order has a note. The manager wrote “hold”."
  tab.click("Next thing to check")
  expect prompt(tab) == "Lines 1–2 of the log have the same note. The crew wrote “Sam”."
  expect tab.texts("Next thing to check") == ["2 of 3"]

  // The second click mustn't dismiss “rained off” unread.
  tab.double_click("Count as written")
  expect tab.texts("Next thing to check") == ["2 of 2"] and tab.count(css(".action")) == 1

  paste_text(tab, "log", "{log}\nDrop 7: 7 (Sam)")
  expect bill(tab) == "4 to bill" and tab.count(css("#adjustments .badge")) == 0
  tab.click("Next thing to check")
  expect prompt(tab) == "Line 4 of the log has a note. The crew wrote “Sam”."

  paste_text(tab, "log", "Drop 4: 8-7 (Sam)")
  expect tab.texts(css("#adjustments .badge")) == ["No longer applies"]
}

test "one of two lines with the same listed drop is slid to the next, and that's undone" {
  tab = open_quay("Floors 1-4", "Drop 1: all\nDrop 2: all\nDrop 2: 4-1\nDrop 4: all")
  before = "36 to bill, 48 ordered, 36 cleaned, 12 missed, 0 excused, 0 extra, 12 logged twice"
  expect totals(tab) == before
  expect prompt(tab)
    == "Drop 2, on line 3, looks one drop over. A slide to the right would clear 24 mismatches."
  tab.click("Slide it")
  expect totals(tab)
    == "48 to bill, 48 ordered, 48 cleaned, 0 missed, 0 excused, 0 extra, 0 logged twice"
  tab.click("Undo")
  expect totals(tab) == before
}
