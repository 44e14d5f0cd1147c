import test_tabs { BrowserTab, css, open_tab }
import ../page_helpers { bill, drawing, open_job, open_quay, paste_text, window_at }
import ../rules/helpers { quay_house }

with test_tabs

const tag = "Drop noted as 2"
const as_noted: List<Text> = [" xm..", " xm..", ".....", "....."]
const as_slid: List<Text> = [" .c..", " .c..", ".....", "....."]

fn open_misnoted() -> BrowserTab {
  tab = open_job("Floors 3-4: window 2", "Drop 2: 4\nDrop 2: 3")
  tab.resize(1400, 900)
  tab
}

fn pull_to(tab: BrowserTab, column: Int) {
  tab.hover(tag)
  tab.pointer_down()
  tab.hover(window_at(4, 5))
  tab.hover(window_at(4, column))
}

test "mismatches clear during a drag, which is one step to undo and leaves the text alone" {
  tab = open_misnoted()
  pull_to(tab, 3)
  expect drawing(tab) == as_slid and bill(tab) == "2 to bill"
  tab.pointer_up()
  expect drawing(tab) == as_slid
  expect tab.texts(css("#list-log .words")) == ["Drop 2: 4", "Drop 2: 3"]
  expect tab.is_visible("Slid to drop 3: 1 window on floor 4")

  tab.click("Undo")
  expect drawing(tab) == as_noted and tab.is_disabled("Undo")
  tab.click("Redo")
  expect drawing(tab) == as_slid and tab.is_disabled("Redo")
}

test "Escape in the middle of a drag puts the rope back" {
  tab = open_misnoted()
  pull_to(tab, 3)
  tab.press("escape")
  tab.hover(window_at(4, 4))
  tab.pointer_up()
  expect drawing(tab) == as_noted and tab.is_disabled("Undo")
}

test "a touch that the browser takes over puts the rope back" {
  tab = open_misnoted()
  tab.finger_down(tag, 20.0, 10.0)
  tab.finger_move(window_at(4, 3), 15.0, 10.0)
  expect drawing(tab) == as_slid
  tab.cancel_touch()
  expect drawing(tab) == as_noted and tab.is_disabled("Undo")
}

test "the keys slide a rope as far as one column past the edge, and undo that" {
  tab = open_misnoted()
  for _ in 0..4 { tab.press_in(tag, "left") }
  expect tab.attribute(tag, "aria-valuenow") == "0" and tab.count(css(".stray")) == 2
  tab.press("ctrl+z")
  tab.press("ctrl+z")
  expect drawing(tab) == as_noted and tab.is_disabled("Undo")
  tab.press("ctrl+shift+z")
  expect tab.attribute(tag, "aria-valuenow") == "1"
}

test "another tab sees a slide, and Undo can't erase that tab's work" {
  tab = open_misnoted()
  tab.press_in(tag, "right")
  other = open_tab("/")
  expect drawing(other) == as_slid
  other.press_in(tag, "right")
  expect tab.attribute(tag, "aria-valuenow") == "4" and tab.is_disabled("Undo")
}

test "the page still works when nothing can be saved" {
  tab = open_misnoted()
  tab.set_storage_full(true)
  tab.press_in(tag, "right")
  expect drawing(tab) == as_slid
  tab.press_in(tag, "right")
  tab.click("Undo")
  expect drawing(tab) == as_slid
}

test "a drag that's cut short by a change of layout isn't left on the bill" {
  tab = open_misnoted()
  pull_to(tab, 3)
  tab.resize(700, 900)
  tab.pointer_up()
  expect bill(tab) == "0 to bill"
}

test "a slid rope and its tag are drawn over the new column" {
  tab = open_job("", "Drop 2: 4-3")
  tab.set_reduced_motion(true)
  tab.press_in(tag, "right")
  pane = tab.bounding_box(window_at(3, 3))
  (rope, face) = (tab.bounding_box(css(".rope")), tab.bounding_box(css(".tag .face")))
  expect pane.x < rope.x < pane.x + pane.width
  expect pane.y < rope.y + rope.height < pane.y + pane.height
  expect face.x < rope.x < face.x + face.width
}

test "a tag is dragged to the nearest listed drop, and no further than the end ones" {
  tab = open_quay("Floors 1-4: Bolt", "Drop 2: all")
  tab.resize(1400, 900)
  tab.hover(tag)
  tab.pointer_down()
  for (column, drop, billed) in [(6, 2, 0), (7, 3, 8), (1, 1, 0), (12, 4, 12)] {
    tab.hover(window_at(4, column))
    expect tab.attribute(tag, "aria-valuenow") == "{drop}" and bill(tab) == "{billed} to bill"
  }

  tab.pointer_up()
  tab.press_in(tag, "right")
  expect tab.is_visible("Slid to drop 4: 12 windows on floors 4–1")
  tab.click(css("#line-log-1 .line"))
  expect tab.is_disabled("Slide right") and tab.is_enabled("Slide left")
}

test "a slide waits while its drop is unlisted, even if its tag is clicked meanwhile" {
  set_time_limit(120s)
  tab = open_quay("Floors 1-4: Bolt", "Drop 2: all")
  tab.press_in(tag, "right")
  paste_text(tab, "building", "{quay_house.lines()[0]}\nDrops 1-2: columns 1-6")
  tab.click(tag)
  expect bill(tab) == "0 to bill" and tab.texts(css("#adjustments .badge")) == ["No longer applies"]
  paste_text(tab, "building", quay_house)
  expect bill(tab) == "8 to bill"
}
