import test_tabs { BrowserTab, css }
import ../page_helpers { open_job, open_pasted, totals, window_at }
import ../rules/job { Pasted }

with test_tabs

const numbers = ".facade :is(.floor-number, .column-number, .drop-number, .tag text)"

fn expect_apart(tab: BrowserTab, selector: Str) {
  (picture, boxes) = (tab.bounding_box(css(".facade")), tab.bounding_boxes(css(selector)))
  for at, box in boxes {
    expect boxes[..at].all(other => not other.overlaps(box))
    expect picture.x <= box.x and box.x + box.width <= picture.x + picture.width
    expect picture.y <= box.y and box.y + box.height <= picture.y + picture.height
  }
}

// The size in pixels of the type that an element sets. A pane is 34 of the drawing's units wide.
fn type_of(tab: BrowserTab, selector: Str) -> F64 {
  style = tab.attribute(css(selector), "style") else ""
  units = (style.cut_text("font-size:").1 else "").cut_text("px").0.trim().to_float() else 0.0
  units * tab.bounding_box(css("#window-1-1 .pane")).width / 34.0
}

fn expect_legible(tab: BrowserTab) {
  expect type_of(tab, ".facade g:has(> .floor-number)") >= 9.0
  expect type_of(tab, ".tag[aria-label='Drop noted as 1']") >= 9.0
  expect tab.bounding_boxes(css(numbers)).all(box => box.height >= 9.0)
  expect_apart(tab, numbers)
  expect_apart(tab, ".tag, .facade .zoomable-buttons")
}

fn open_on_laptop(plan: Str, order: Str, log: Str) -> BrowserTab {
  tab = open_pasted(Pasted { plan, order, log })
  tab.resize(1440, 900)
  tab
}

const tower = "Floors 1-32: West 1-11, Stairs 12, East 13-24"
const tower_order = "Floors 2-32: all except stairs"
const tower_log = "Drop 1: 32-2\nDrop 2: 32-2, skip 17 (window open)\nDrops 3-8: 32-2"

test "a tower's numbers and tags can be read without zooming, even under a long prompt" {
  set_time_limit(120s)
  more = each("", "\nDrops 9-24: 32-2\n{"Lunch went on and on. ".repeat(20)}")
  tab = open_on_laptop(tower, tower_order, tower_log + more)
  expect_legible(tab)
  expect tab.count(css(".floor-number")) == 32 and tab.texts(css(".drop-number")).size == 1 + 24
}

test "a taller tower has every other floor numbered, until it's zoomed" {
  set_time_limit(120s)
  tab = open_on_laptop("Floors 1-60: 1-12", "Floor 1", "Drops 1-12: all")
  expect_legible(tab)
  expect tab.texts(css(".floor-number")) == List.filled_by(30, at => "{60 - 2 * at}")
  tab.click("Zoom in")
  expect tab.count(css(".floor-number")) == 60
}

test "a facade that's long and low keeps some of each kind of number" {
  set_time_limit(120s)
  tab = open_on_laptop("Floors 1-2: 1-150", "Floor 1", "Drops 1-150: all")
  expect_legible(tab)
  expect tab.texts(css(".floor-number")) == ["1"] and tab.texts(css(".drop-number")).has("150")
}

test "no tag hides another, however many share a drop, even during a drag" {
  set_time_limit(120s)
  tab = open_job("", "Drops 1-5: 1")
  tab.resize(1440, 900)
  tab.set_reduced_motion(true)
  for (noted, key) in [(1, "right"), (1, "right"), (2, "right"), (4, "left")] {
    tab.press_in("Drop noted as {noted}", key)
  }

  expect_apart(tab, ".tag")
  tab.hover("Drop noted as 5")
  tab.pointer_down()
  tab.hover(window_at(4, 3))
  expect tab.count(css(".tag[aria-valuenow='3']")) == 5
  expect_apart(tab, ".tag")
}

test "a tower that's rigged three across is billed from its ropes, and can be read without zooming" {
  set_time_limit(120s)
  tab = open_on_laptop("{tower}\nDrops 1-8: columns 1-24", tower_order, tower_log)
  expect totals(tab)
    == "710 to bill, 713 ordered, 710 cleaned, 3 missed, 0 excused, 31 extra, 0 logged twice"
  expect tab.texts(css(".return-visit li")) == ["Drop 2: floor 17"]
  expect tab.texts(css(".drop-number")).join(" ") == "Drop 1 2 3 4 5 6 7 8"
  expect tab.count(css(".column-number")) == 1 + 24
  expect type_of(tab, ".facade g:has(> .bar)") >= 9.0
  expect_legible(tab)
}

test "each drop's bar spans just its columns, logged or not, and none hides another" {
  set_time_limit(120s)
  drops: List<(Int, Int, Int)> = [(30, 1, 4), (1, 2, 7), (2, 4, 5), (150, 4, 5), (7, 9, 9)]
  listed = drops.map(((number, first, last)) => "Drop {number}: columns {first}-{last}")
  tab = open_on_laptop("Floors 1-3: 1-10\n{listed.join("\n")}", "Floor 1", "Drops 1, 2, 150: all")
  expect tab.texts(css(".drop-number")).join(" ") == "Drop 30 1 2 150 7"
  expect tab.texts(css(".column-number")).join(" ") == "Column 1 2 3 4 5 6 7 8 9 10"
  expect tab.attribute("Drop noted as 150", "aria-valuetext") == "Drop 150, columns 4 to 5"
  (bars, labels) = (tab.bounding_boxes(css(".bar")), tab.bounding_boxes(css(".bar + text")))
  for column in 1..=10 {
    pane = tab.bounding_box(css("#window-1-{column} .pane"))
    for at, (_, first, last) in drops {
      expect (bars[at].x < pane.x < bars[at].x + bars[at].width) == (first <= column <= last)
      expect bars[at].overlaps(labels[at])
    }
  }

  expect_apart(tab, ".bar")
  expect_legible(tab)
}
