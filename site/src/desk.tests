import json
import test_tabs { BrowserTab, css, open_tab }
import ./page_helpers {
  bill, drawing, open_editor, open_job, open_marlowe, open_pasted, paste_text, read_line_as, totals,
  use_text, window_at,
}
import ./rules/helpers { small_job }

with test_tabs

const order: List<Text> = ["Floor 1", "and Bolt upstairs"]
const log: List<Text> = ["D1 2-1", "D2 1", "lunch"]

// The bottom two floors, the bill and how many lines can't be read.
fn state(tab: BrowserTab) -> Text {
  expect tab.texts(css(".list-pane .words")) == order + log
  "{drawing(tab)[2..].join("/")}, {bill(tab)}, {tab.count(css(".unreadable"))} unread"
}

const states: List<Text> = [
  "x..../ccmmm, 2 to bill, 2 unread",
  ".x.../mCmmm, 1 to bill, 2 unread",
  ".x.../mCemm, 1 to bill, 2 unread",
  ".x.../mCemm, 1 to bill, 1 unread",
  ".x.mm/mCemm, 1 to bill, 0 unread",
]

fn open_with_each_adjustment() -> BrowserTab {
  tab = open_job(order.join("\n"), log.join("\n"))
  tab.press_in("Drop noted as 1", "right")
  tab.press_in(window_at(1, 3), "enter")
  tab.type("Reason", "Scaffold")
  tab.click("Excuse")
  tab.click(css("#list-log button", text: "Set aside"))
  read_line_as(tab, "order", 2, "Floor 2: Bolt")
  tab
}

test "each kind of adjustment is undone and redone in turn, and outlasts a reload" {
  set_time_limit(120s)
  tab = open_with_each_adjustment()
  for earlier in reverse states[..4] {
    tab.click("Undo")
    expect state(tab) == earlier
  }

  expect tab.is_disabled("Undo")
  for later in states[1..] {
    tab.click("Redo")
    expect state(tab) == later
  }

  tab.reload()
  expect state(tab) == states[4]
}

test "undoing past an edit of the text keeps the edit, and is saved" {
  set_time_limit(120s)
  tab = open_with_each_adjustment()
  paste_text(tab, "log", "{log.join("\n")}\nD5 1")
  for _ in 0..4 { tab.click("Undo") }
  tab.reload()
  expect tab.texts(css("#list-log .words")) == log + ["D5 1"]
  expect drawing(tab)[2..].join("/") == "x..../ccmmc"
}

// A tab that the browser has frozen isn't told of another tab's save.
fn save_unheard(tab: BrowserTab, pasted: Pasted) {
  tab.store(:local, "job", json.encode(Job(pasted)), is_heard: false)
}

fn saved_job(tab: BrowserTab) -> Job { json.decode<Job>(tab.stored(:local, "job") else "") }

test "a slide in a tab that has missed a save doesn't put back the old log" {
  tab = open_job("Floor 1", "D1 1")
  save_unheard(tab, small_job("Floor 1", "D1 1\nD4 1"))
  tab.press_in("Drop noted as 1", "right")
  expect saved_job(tab).pasted.log == "D1 1\nD4 1" and bill(tab) == "2 to bill"
}

type Step = adjust | undo | redo | paste | new_job

test "no step in a tab that has missed a save changes a text that it wasn't asked to" {
  set_time_limit(120s)
  tab = open_job("Floor 1", "D1 1")
  for key in ["right", "right", "right", "ctrl+z"] { tab.press_in("Drop noted as 1", key) }
  var expected = Pasted { name: "Forge", plan: "1-2: 1-5", order: "Floor 2", log: "D1 1" }
  save_unheard(tab, expected)

  step = each(Step.all)
  match step {
    :adjust => tab.press("right")
    :undo => tab.click("Undo")
    :redo => tab.click("Redo")
    :paste => {
      expected.log = "D5 1"
      paste_text(tab, "log", expected.log)
    }
    :new_job => {
      expected = Pasted { name: expected.name, plan: expected.plan }
      for label in ["New job", "At this building", "Start over"] { tab.click(label) }
    }
  }

  // The old job's slides don't come back either.
  expect saved_job(tab).pasted == expected
  expect saved_job(tab).adjustments.slides.is_empty() == (step != :adjust)
}

fn is_unadjusted(tab: BrowserTab, texts: Pasted) -> Bool {
  saved_job(tab).pasted == texts and saved_job(tab).adjustments == Adjustments {}
}

test "either list's editor counts every kind of adjustment, and clears them only when it's told to" {
  set_time_limit(120s)
  tab = open_with_each_adjustment()
  paste_text(tab, "log", "D2 1 (Sam)")
  tab.click("Count as written")
  before = saved_job(tab)

  noun = each("order", "log")
  open_editor(tab, noun)
  expect tab.is_visible("5 adjustments will carry over.")
  tab.click("Clear them")
  tab.click("Cancel")
  paste_text(tab, noun, "# Corrected")
  expect saved_job(tab).adjustments == before.adjustments

  open_editor(tab, noun)
  tab.click("Clear them")
  use_text(tab, noun, "# February")
  texts = if noun == "log" {
    Pasted { ..before.pasted, log: "# February" }
  } else {
    Pasted { ..before.pasted, order: "# February" }
  }

  expect is_unadjusted(tab, texts)

  tab.click("Undo")
  expect saved_job(tab).pasted == texts and saved_job(tab).adjustments == before.adjustments
  open_editor(tab, "building")
  expect not tab.is_visible("Clear them")
  tab.click("Cancel")

  tab.click("Redo")
  expect is_unadjusted(tab, texts)
  open_editor(tab, noun)
  expect not tab.is_visible("Clear them")
}

test "an adjustment that another tab makes during an edit is counted, cleared and brought back too" {
  set_time_limit(120s)
  tab = open_job("Floor 1", "D1 1\nlunch")
  tab.click("Set aside")
  open_editor(tab, "log")
  expect tab.is_visible("1 adjustment will carry over.")
  tab.click("Clear them")
  open_tab("/").press_in("Drop noted as 1", "right")
  expect tab.is_visible("2 adjustments will carry over.")
  before = saved_job(tab)
  tab.click("Use this log")
  expect saved_job(tab) == Job(before.pasted)
  tab.click("Undo")
  expect saved_job(tab) == before
}

fn lapsed(tab: BrowserTab) -> List<Text> { tab.texts(css("#adjustments li:has(.badge) .action")) }

test "a reading doesn't pass to another line with the same words when its own is deleted" {
  set_time_limit(120s)
  tab = open_marlowe("Floor 7\nall except stairs\nFloor 2\nall except stairs", "Drops 1-15: all")
  for (number, floor) in [(1, 7), (3, 2)] {
    tab.click(css("#line-order-{number} button", text: "Set aside"))
    read_line_as(tab, "order", number + 1, "Floor {floor}: all except stairs")
  }

  expect bill(tab) == "22 to bill"
  paste_text(tab, "order", "Floor 2\nall except stairs")
  expect bill(tab) == "0 to bill"
  tab.reload()
  expect bill(tab) == "0 to bill" and tab.texts(css("#line-order-1 .fix")) == ["Set aside"]
  expect tab.texts(css(".unreadable .words")) == ["all except stairs"]
  expect lapsed(tab)
    == ["Set aside", "Read as “Floor 7: all except stairs”", "Read as “Floor 2: all except stairs”"]

  read_line_as(tab, "order", 2, "Floor 2: all except stairs")
  expect bill(tab) == "14 to bill"
}

test "a slide outlasts a new line with the same words, and doesn't pass to it when it's corrected" {
  set_time_limit(120s)
  first = "Drops 1-3: all\nDrop 5: all\nDrop 6: all"
  tab = open_pasted(Pasted { plan: "Floors 1-4: Acme 1-6", order: "Floors 1-4", log: first })
  tab.click(css("#line-log-2 .line"))
  tab.click("Slide left")
  expect bill(tab) == "20 to bill"
  paste_text(tab, "log", "{first}\nDrop 5: all")
  expect bill(tab) == "24 to bill" and lapsed(tab).is_empty()
  paste_text(tab, "log", "Drops 1-3: all\nDrop 4: all\nDrop 6: all\nDrop 5: all")
  expect bill(tab) == "24 to bill" and totals(tab).contains("0 logged twice")
  expect lapsed(tab) == ["Slid from drop 5 to 4"]
}

test "a slide stays lapsed when its line is deleted and pasted back, and is offered again" {
  set_time_limit(120s)
  tab = open_tab("/")
  tab.click("Slide it")
  expect bill(tab) == "88 to bill"
  paste_text(tab, "log", sample.marlowe_house.log.replace("Drop 8: 9-4, 2-1\n", ""))
  paste_text(tab, "log", sample.marlowe_house.log)
  expect bill(tab) == "80 to bill" and lapsed(tab) == ["Slid from drop 8 to 9"]
  expect tab.texts(css("#adjustments .badge")) == ["No longer applies"]
  tab.click("Slide it")
  expect bill(tab) == "88 to bill" and lapsed(tab).size == 1
  expect tab.texts(css("#adjustments .action"))
    == ["Slid from drop 8 to 9", "Slid from drop 8 to 9"]
}
