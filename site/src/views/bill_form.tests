import test_tabs { BrowserTab, css, open_tab }
import ../page_helpers {
  bill, drawing, open_editor, open_job, open_pasted, open_quay, paste_text, totals, use_text,
  window_at,
}
import ../rules/job { Pasted }

with test_tabs

fn offers(tab: BrowserTab) -> List<Text> { tab.texts(css(".billing option")) }

fn bill_all(tab: BrowserTab, floor: Int, column: Int, offer: Str) {
  tab.press_in(window_at(floor, column), "enter")
  expect offers(tab) == ["Just this window", offer]
  tab.type("Extras to bill", offer)
  tab.click("Bill it")
}

test "an extra is billed in one step, which can be undone and redone, and outlasts a reload" {
  set_time_limit(120s)
  tab = open_tab("/")
  expect bill(tab) == "80 to bill"
  tab.click(window_at(0, 10))
  tab.click("Bill it")
  expect totals(tab)
    == "81 to bill, 96 ordered, 80 cleaned, 16 missed, 0 excused, 10 extra (1 billed), 2 logged twice"
  expect tab.texts(css(".returns")) == ["4 return drops"]
  expect tab.texts(css("#adjustments :is(.action, small)"))
    == ["Billed as an extra", "Floor G, drop 10"]
  tab.click("Undo")
  expect bill(tab) == "80 to bill"
  tab.click("Redo")
  expect bill(tab) == "81 to bill"
  tab.reload()
  expect bill(tab) == "81 to bill"
}

test "an office's extras are billed together, and taken back one at a time" {
  set_time_limit(120s)
  tab = open_tab("/")
  bill_all(tab, 9, 8, "All 8 extras in Stairs")
  expect bill(tab) == "88 to bill" and tab.count(css("#adjustments li")) == 8
  tab.click(window_at(5, 8))
  expect not tab.is_visible("Bill it")
  tab.click("Don't bill it")
  expect bill(tab) == "87 to bill" and offers(tab) == ["Just this window"]
  for _ in 0..2 { tab.click("Undo") }
  expect bill(tab) == "80 to bill"
}

test "no other kind of window can be billed" {
  set_time_limit(120s)
  tab = open_tab("/")
  for (floor, column) in [(9, 5), (0, 1), (7, 4)] {
    tab.click(window_at(floor, column))
    expect tab.count(css(".billing")) == 0
  }

  tab.click("Excuse")
  expect tab.is_visible("Count as missed") and tab.count(css(".billing")) == 0
}

test "billed extras carry over unless they're cleared, and a later extra isn't billed with them" {
  set_time_limit(120s)
  log = "Drops 1-2: all\nDrop 3: 4-2"
  tab = open_quay("Floors 1-4 except stairs", log)
  expect bill(tab) == "30 to bill"
  bill_all(tab, 3, 7, "All 3 extras in Stairs")
  expect bill(tab) == "33 to bill"
  open_editor(tab, "log")
  expect tab.is_visible("3 adjustments will carry over.")
  is_cleared = each(false, true)
  if is_cleared { tab.click("Clear them") }
  use_text(tab, "log", "{log}\nDrop 3: 1")
  (count, billed) = if is_cleared { (32, "") } else { (35, " (3 billed)") }
  expect totals(tab)
    == "{count} to bill, 44 ordered, 32 cleaned, 12 missed, 0 excused, 4 extra{billed}, 0 logged twice"
  expect tab.name_of(window_at(1, 7)) == "Floor 1, column 7: Extra"
}

test "a tower's stairs are billed in one step, and all of them are printed" {
  set_time_limit(120s)
  tab = open_pasted(Pasted {
    plan: "Floors 1-32: West 1-11, Stairs 12, East 13-24\nDrops 1-8: columns 1-24",
    order: "Floors 2-32: all except stairs",
    log: "Drops 1-8: 32-2",
  })

  expect bill(tab) == "713 to bill"
  bill_all(tab, 17, 12, "All 31 extras in Stairs")
  expect bill(tab) == "744 to bill"
  expect tab.is_visible("744 windows to bill, and 0 drops to go back for.")
  tab.set_printing(true)
  expect tab.texts(css(".billed-extras li"))
    == List.filled_by(31, at => "Floor {32 - at}, column 12: Stairs")
  card = tab.bounding_box(css(".billed-extras"))
  for line in tab.bounding_boxes(css(".billed-extras li")) {
    expect line.x + line.width <= card.x + card.width
      and line.y + line.height <= card.y + card.height
  }
}

test "an extra whose office has no name is billed by itself" {
  tab = open_pasted(Pasted { plan: "Floors 1-3: 1-4", order: "Floor 1", log: "Drops 1-2: all" })
  expect totals(tab)
    == "2 to bill, 4 ordered, 2 cleaned, 2 missed, 0 excused, 4 extra, 0 logged twice"
  tab.click(window_at(3, 1))
  expect offers(tab) == ["Just this window"]
  tab.click("Bill it")
  expect bill(tab) == "3 to bill" and tab.texts(css(".billed-extras li")) == ["Floor 3, drop 1"]
}

test "choosing a whole office doesn't follow to the next window, or outlast its press" {
  set_time_limit(120s)
  tab = open_job("", "Drop 2: all")
  tab.click(window_at(4, 2))
  tab.type("Extras to bill", "All 2 extras in Cove")
  bill_all(tab, 2, 2, "All 2 extras in Acme")
  tab.click("Undo")
  tab.click("Bill it")
  expect drawing(tab) == [" x...", " x...", ".b...", ".x..."]
  tab.click("Undo")
  tab.type("Extras to bill", "All 2 extras in Acme")
  tab.click(window_at(4, 2))
  tab.click("Bill it")
  expect drawing(tab) == [" b...", " x...", ".x...", ".x..."]
}

test "the choice of a whole office outlasts a change of layout" {
  tab = open_job("", "Drop 2: all")
  tab.click(window_at(4, 2))
  tab.type("Extras to bill", "All 2 extras in Cove")
  tab.resize(390, 800)
  tab.click("Bill it")
  expect bill(tab) == "2 to bill"
}

test "a double click on either button is one press" {
  tab = open_job("", "Drop 2: 1")
  tab.click(window_at(1, 2))
  tab.double_click("Bill it")
  expect bill(tab) == "1 to bill"
  tab.double_click("Don't bill it")
  expect bill(tab) == "0 to bill"
}

test "a choice stays with its window, and applies only while that's an extra" {
  set_time_limit(120s)
  tab = open_job("", "Drop 2: 1")
  tab.click(window_at(1, 2))
  tab.click("Bill it")
  tab.press_in("Drop noted as 2", "right")
  expect drawing(tab)[3] == "..x.." and bill(tab) == "0 to bill"
  expect tab.texts(css("li:has(.badge) .action")) == ["Billed as an extra"]
  tab.press_in("Drop noted as 2", "left")
  expect drawing(tab)[3] == ".b..." and tab.count(css("#adjustments .badge")) == 0
  paste_text(tab, "order", "Floor 1")
  expect drawing(tab)[3] == "mcmmm" and bill(tab) == "1 to bill"
  expect tab.count(css(".billed-extras, .billing")) == 0
}

test "what another tab bills is kept, and is no longer offered" {
  set_time_limit(120s)
  tab = open_job("", "Drop 2: all")
  other = open_tab("/")
  tab.click(window_at(4, 2))
  tab.type("Extras to bill", "All 2 extras in Cove")
  for floor in [3, 1] {
    other.click(window_at(floor, 2))
    other.click("Bill it")
  }

  expect offers(tab) == ["Just this window"]
  tab.click("Bill it")
  for it in [tab, other] {
    expect drawing(it) == [" b...", " b...", ".x...", ".b..."] and bill(it) == "3 to bill"
  }
}
