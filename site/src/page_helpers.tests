import json
import test_tabs { BrowserTab, css, open_tab }
import extra/undo { History }
import ./rules/adjustments { Adjustments }
import ./rules/building { Spot }
import ./rules/helpers { quay_house, small_job }
import ./rules/job { Job, Pasted }
import ./sample

// Opens the page on the small building in rules/helpers.tests.
pub fn open_job(order: Str, log: Str) -> BrowserTab { open_pasted(small_job(order, log)) }

pub fn open_marlowe(order: Str, log: Str) -> BrowserTab {
  open_pasted(Pasted { ..sample.marlowe_house, order, log })
}

pub fn open_quay(order: Str, log: Str) -> BrowserTab {
  open_pasted(Pasted { plan: quay_house, order, log })
}

pub fn open_pasted(pasted: Pasted) -> BrowserTab { open_billed(pasted, []) }

// Opens a job in which these windows, each a floor and a column, were chosen to bill.
pub fn open_billed(pasted: Pasted, chosen: [(Int, Int)]) -> BrowserTab {
  var job = Job(pasted), history = History<Adjustments>.new()
  job.adjust(edit history, :bill(chosen.map(((floor, column)) => Spot { floor, column })))
  tab = open_tab("/")
  tab.store(:local, "job", json.encode(job))
  tab.reload()
  tab
}

// The noun is "building", "order" or "log".
pub fn paste_text(tab: BrowserTab, noun: Str, text: Str) {
  open_editor(tab, noun)
  use_text(tab, noun, text)
}

// These are the halves of a paste, for a test that opens the editor another way or stops in it.
pub fn open_editor(tab: BrowserTab, noun: Str) {
  if noun == "building" { tab.click("Building") } else { tab.click("Paste or edit the {noun}") }
}

pub fn use_text(tab: BrowserTab, noun: Str, text: Str) {
  tab.type("Pasted text", text)
  tab.click("Use this {noun}")
}

pub fn read_line_as(tab: BrowserTab, noun: Str, line_number: Int, wording: Str) {
  tab.click(css("#line-{noun}-{line_number} button", text: "Read it as…"))
  tab.type("Read it as", wording)
  tab.click("Use this reading")
}

// Reads the small building's drawing back, a floor at a time from the top. A capital is a window
// that's marked as logged twice.
pub fn drawing(tab: BrowserTab) -> List<Text> {
  [4, 3, 2, 1].map(floor => [1, 2, 3, 4, 5].map(column => letter_at(tab, floor, column)).join(""))
}

fn letter_at(tab: BrowserTab, floor: Int, column: Int) -> Text {
  id = "#window-{floor}-{column}"
  if tab.count(css(id)) == 0 { return " " }
  letter = match tab.attribute(css("{id} > g:first-of-type"), "data-status") else "" {
    "cleaned" => "c"
    "missed" => "m"
    "excused" => "e"
    "extra" => "x"
    "billed_extra" => "b"
    "unlisted" => "."
    else => "?"
  }

  if tab.count(css("{id} .repeat")) == 1 { letter.upper_ascii() } else { letter }
}

pub fn totals(tab: BrowserTab) -> Text { tab.texts(css(".bill, .figure > span")).join(", ") }

pub fn bill(tab: BrowserTab) -> Text { tab.texts(css(".bill")).join("") }

// What the strip above the drawing says.
pub fn prompt(tab: BrowserTab) -> Text {
  tab.texts(css(".prompts strong, .prompts p span")).join(" ")
}

pub fn window_at(floor: Int, column: Int) -> Text { css("#window-{floor}-{column}") }
