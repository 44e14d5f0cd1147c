import test_tabs { BrowserTab, css }
import ../page_helpers { open_job, open_pasted, window_at }
import ../rules/job { Pasted }

with test_tabs

const numbers = ".facade :is(.floor-number, .drop-number, .tag text)"

fn expect_apart(tab: BrowserTab, selector: Str) {
  (picture, boxes) = (tab.bounding_box(css(".facade")), tab.bounding_boxes(css(selector)))
  for at, box in boxes {
    expect boxes[..at].all(other => not other.overlaps(box))
    expect picture.x <= box.x and box.x + box.width <= picture.x + picture.width
    expect picture.y <= box.y and box.y + box.height <= picture.y + picture.height
  }
}

// The size in pixels of the type that an element sets. A pane is 34 of the drawing's units wide.
fn type_of(tab: BrowserTab, selector: Str) -> F64 {
  style = tab.attribute(css(selector), "style") else ""
  units = (style.cut_text("font-size:").1 else "").cut_text("px").0.trim().to_float() else 0.0
  units * tab.bounding_box(css("#window-1-1 .pane")).width / 34.0
}

fn expect_legible(tab: BrowserTab) {
  expect type_of(tab, ".facade g:has(> .floor-number)") >= 9.0
  expect type_of(tab, ".tag[aria-label='Drop noted as 1']") >= 9.0
  expect tab.bounding_boxes(css(numbers)).all(box => box.height >= 9.0)
  expect_apart(tab, numbers)
  expect_apart(tab, ".tag, .facade .zoomable-buttons")
}

fn open_on_laptop(plan: Str, order: Str, log: Str) -> BrowserTab {
  tab = open_pasted(Pasted { plan, order, log })
  tab.resize(1440, 900)
  tab
}

const tower = "Floors 1-32: West 1-11, Stairs 12, East 13-24"
const tower_order = "Floors 2-32: all except stairs"
const tower_log = "Drop 1: 32-2\nDrop 2: 32-2, skip 17 (window open)\nDrops 3-8: 32-2"

test "a tower's numbers and tags can be read without zooming, even under a long prompt" {
  set_time_limit(120s)
  more = each("", "\nDrops 9-24: 32-2\n{"Lunch went on and on. ".repeat(20)}")
  tab = open_on_laptop(tower, tower_order, tower_log + more)
  expect_legible(tab)
  expect tab.count(css(".floor-number")) == 32 and tab.texts(css(".drop-number")).size == 1 + 24
}

test "a taller tower has every other floor numbered, until it's zoomed" {
  set_time_limit(120s)
  tab = open_on_laptop("Floors 1-60: 1-12", "Floor 1", "Drops 1-12: all")
  expect_legible(tab)
  expect tab.texts(css(".floor-number")) == List.filled_by(30, at => "{60 - 2 * at}")
  tab.click("Zoom in")
  expect tab.count(css(".floor-number")) == 60
}

test "a facade that's long and low keeps some of each kind of number" {
  set_time_limit(120s)
  tab = open_on_laptop("Floors 1-2: 1-150", "Floor 1", "Drops 1-150: all")
  expect_legible(tab)
  expect tab.texts(css(".floor-number")) == ["1"] and tab.texts(css(".drop-number")).has("150")
}

test "no tag hides another, however many share a drop, even during a drag" {
  set_time_limit(120s)
  tab = open_job("", "Drops 1-5: 1")
  tab.resize(1440, 900)
  tab.set_reduced_motion(true)
  for (noted, key) in [(1, "right"), (1, "right"), (2, "right"), (4, "left")] {
    tab.press_in("Drop noted as {noted}", key)
  }

  expect_apart(tab, ".tag")
  tab.hover("Drop noted as 5")
  tab.pointer_down()
  tab.hover(window_at(4, 3))
  expect tab.count(css(".tag[aria-valuenow='3']")) == 5
  expect_apart(tab, ".tag")
}
