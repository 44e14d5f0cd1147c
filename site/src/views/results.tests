import test_tabs { BrowserTab, css }
import ../page_helpers { open_billed, open_job, open_marlowe, open_pasted, totals, window_at }
import ../rules/job { Pasted }
import ../sample

with test_tabs

const order = "Floors 1-2\nFloor 4: window 4"
const log = "D1 all\nD2 3-1\nD2 1\nD3 1\nD4 1"

fn open_with_excuse() -> BrowserTab {
  tab = open_job(order, "{log}\nD5 some")
  tab.press_in(window_at(2, 3), "enter")
  tab.type("Reason", "Scaffold")
  tab.click("Excuse")
  tab
}

test "the statement has the bill, each office, and drops for just what's still missed" {
  tab = open_with_excuse()
  expect tab.texts(css(".result strong")) == ["6 windows", "2 drops"]
  expect tab.is_visible("The fewest that will catch the 4 windows missed.")
  expect tab.texts(css(".return-visit li")) == ["Drop 4: floor 2", "Drop 5: floors 4, 2–1"]
  expect tab.is_visible("1 line couldn't be read, so these counts may change.")
  expect tab.texts(css("tbody td")).chunks(7).list().map(row => row.join(" ")) == [
    "Cove 4 1 0 1 0 0", "Cove 3 0 0 0 0 1", "Acme 2 3 2 0 1 0", "Bolt 2 2 0 2 0 0",
    "Acme 1 3 3 0 0 0", "Bolt 1 2 1 1 0 0",
  ]
}

test "the statement can be copied as text" {
  tab = open_with_excuse()
  tab.click("Copy as text")
  expect tab.copied() == """
    Mill

    1 line couldn't be read, so these counts may change.

    To bill: 6 windows
    11 ordered = 6 cleaned + 4 missed + 1 excused
    1 extra, 1 logged twice

    Cleaned
    Floor 4, Cove: 0 of 1
    Floor 2, Acme: 2 of 3
    Floor 2, Bolt: 0 of 2
    Floor 1, Acme: 3 of 3
    Floor 1, Bolt: 1 of 2

    Excused
    Floor 2, drop 3: Scaffold

    Return visit
    Drop 4: floor 2
    Drop 5: floors 4, 2–1
    """
}

test "adding the return visit to the log leaves nothing missed" {
  visit = open_job(order, log).texts(css(".return-visit li")).join("\n")
  tab = open_job(order, "{log}\n{visit}")
  expect tab.texts(css(".result strong")) == ["11 windows", "No drops"]
  expect tab.count(css("#statement .alert")) == 0
}

test "the counts are evenly spaced, however wide the screen is" {
  tab = open_job(order, log)
  for width in [1920, 2560, 1280, 1100, 820] {
    tab.resize(width, 900)
    ends = tab.bounding_boxes(css(".offices th button"))[2..].map(box => box.x + box.width)
    gaps = List.filled_by(ends.size - 1, i => ends[i + 1] - ends[i]).sorted()
    expect gaps.size == 4 and gaps[3] - gaps[0] <= 1.0
  }
}

fn right_edges(tab: BrowserTab, selector: Str) -> List<F64> {
  tab.bounding_boxes(css(".offices {selector}")).map(box => box.x + box.width)
}

test "in print, each heading ends where its numbers do" {
  set_time_limit(120s)
  tab = open_job("Floor 1: Acme", "Drops 1-3: 1")
  tab.set_printing(true)
  for width in [690, 720, 1040] {
    tab.resize(width, 900)

    // Only a zero has a box of its own, but every count is as far from the end of its cell.
    cells = right_edges(tab, "td:nth-child(n + 3)")
    inset = cells[2] - right_edges(tab, "td .muted")[0]
    headings = right_edges(tab, "th:nth-child(n + 3) span")
    expect headings.size == 5
    for at, heading in headings { expect (cells[at] - inset - heading).abs() <= 1.0 }
  }
}

test "the statement counts the prompts for notes that are left, as shown, copied and printed" {
  set_time_limit(120s)
  tab = open_job("Floor 1 (hold)\nHello", "D1 1 (Sam)\nD2 1 (sam)")
  unread = "1 line couldn't be read, so these counts may change."
  for left in ["2 notes are", "1 note is"] {
    warning = "{left} unchecked, so these counts may change."
    expect tab.texts(css("#statement .alert")) == [unread, warning]
    tab.click("Copy as text")
    expect (tab.copied() else "").starts_with("Mill\n\n{unread}\n{warning}\n\nTo bill: 2 windows")
    tab.set_printing(true)
    expect tab.is_visible(warning) and not tab.is_visible("Copy as text")
    tab.set_printing(false)
    if not tab.is_visible("Count as written") { tab.click("Next thing to check") }
    tab.click("Count as written")
  }

  expect tab.texts(css("#statement .alert")) == [unread]
  tab.click("Copy as text")
  expect (tab.copied() else "").starts_with("Mill\n\n{unread}\n\nTo bill: 2 windows")
}

test "a skip's reason is offered for its window, and only the note after it is unchecked" {
  tab = open_marlowe("Floors 1-9", "Drop 4: 8-1, skip 7 (window open) # Sam")
  expect tab.texts(css(".to-bill strong")) == ["7 windows"]
  expect tab.texts(css("#statement .alert")) == ["1 note is unchecked, so these counts may change."]
  expect tab.is_visible("The crew wrote “Sam”.")
  tab.press_in(window_at(7, 4), "enter")
  expect tab.value("Reason") == "window open"
}

const short_rigged = "Floors 1-2: Acme 1-7\nDrops 1-2: columns 1-6"

test "windows that no drop reaches are listed apart from the visit, as shown, copied and printed" {
  tab = open_pasted(Pasted { plan: short_rigged, order: "Floors 1-2", log: "Drop 1: all" })
  expect totals(tab).starts_with("6 to bill, 14 ordered, 6 cleaned, 8 missed")
  expect tab.is_visible("The fewest that will catch 6 of the 8 windows missed.")
  tab.click("Copy as text")
  expect (tab.copied() else "").ends_with(
    "Return visit\nDrop 2: floors 2–1\n\nOut of reach\nFloor 2, column 7\nFloor 1, column 7"
  )

  for is_printing in [false, true] {
    tab.set_printing(is_printing)
    expect tab.texts(css(".return-visit li")) == ["Drop 2: floors 2–1"]
    expect tab.texts(css(".out-of-reach :is(h3, li)"))
      == ["Out of reach", "Floor 2, column 7", "Floor 1, column 7"]
  }
}

test "one prompt leads to each window that's out of reach, until they're all excused" {
  set_time_limit(120s)
  tab = open_pasted(Pasted { plan: short_rigged, order: "Floors 1-2", log: "Drops 1-2: all" })
  expect totals(tab).starts_with("12 to bill, 14 ordered, 12 cleaned, 2 missed")
  expect tab.texts(css(".returns, .return-visit p"))
    == ["0 return drops", "No drop reaches the 2 windows missed."]
  expect tab.texts(css(".prompts p"))
    == ["2 missed windows are out of reach. No drop reaches column 7."]
  expect not tab.is_visible("Next thing to check")
  for floor in [2, 1, 2] {
    tab.click("Show me")
    expect tab.texts(css(".inspector .place")) == ["Floor {floor}, column 7"]
  }

  for headline in ["1 missed window is out of reach.", "Nothing more to check."] {
    tab.click("Show me")
    tab.type("Reason", "No anchor")
    tab.click("Excuse")
    expect tab.texts(css(".prompts strong")) == [headline]
  }

  expect tab.count(css(".out-of-reach")) == 0
  expect tab.is_visible("There are no missed windows to go back for.")
}

test "on a phone each office takes two rows, with its counts under their headings" {
  set_time_limit(120s)
  plan =
    "Floors 1-32: West 1-11, Stairs 12, The Long-Established Partnership of Finch and Rowe 13-24"
  tab = open_pasted(Pasted {
    plan: plan + each("", "\nDrops 1-8: columns 1-24"),
    order: "Floors 2-32: all except stairs",
    log: "Drop 1: 32-2",
  })

  tab.resize(390, 800)
  expect not tab.overflows_horizontally(css("html, .offices, .offices th, .offices td + td"))
  headings = tab.bounding_boxes(css(".offices th"))
  for cells in tab.bounding_boxes(css(".offices tr:has(td + td) td")).chunks(7) {
    expect cells.all(cell => cell.height < 30.0)
    expect cells[1].y == cells[0].y and cells[2..].all(cell => cell.y == cells[2].y)
    expect cells.map(cell => cell.x) == headings.map(heading => heading.x)
  }

  tab.scroll_by(css(".offices"), 0.0, 9000.0)
  expect tab.texts(css(".offices tr:has(td + td)")).last()
    == "The Long-Established Partnership of Finch and Rowe 2 12 0 12 0 0"
}

fn copied_statement(tab: BrowserTab) -> Text {
  tab.click("Copy as text")
  tab.copied() else panic("Nothing was copied.")
}

test "billing an extra adds just that to the statement" {
  set_time_limit(120s)
  tab = open_billed(sample.marlowe_house, [(0, 10)])
  expect tab.texts(css(".to-bill :is(strong, p)"))
    == ["81 windows", "80 ordered and cleaned, plus 1 agreed extra. Each is billed once."]
  expect not tab.screen().contains("n't billed")
  billed = copied_statement(tab)
  expect billed.contains(
    "To bill: 81 windows\n96 ordered = 80 cleaned + 16 missed + 0 excused\n10 extra (1 billed), 2 logged twice\n"
  )

  tab.click("Remove")
  expect tab.count(css(".billed-extras")) == 0 and tab.screen().contains("n't billed")
  plain = copied_statement(tab)
  expect plain.contains("\n10 extra, 2 logged twice\n") and not plain.contains("Extras billed")
  expect billed
    == plain
      .replace("To bill: 80", "To bill: 81")
      .replace("10 extra", "10 extra (1 billed)")
      .replace("Return visit", "Extras billed\nFloor G, drop 10: Bloom Florist\n\nReturn visit")
}

test "the statement names just the extras that it bills, from the top left, as shown, copied and printed" {
  set_time_limit(120s)
  plan = "Floor 10: 1-10\nFloor 9: Acme 1-9, Bolt 10\nG: Café 1-10"
  pasted = Pasted { plan, order: "G: window 2", log: "Drops 2, 9, 10: all" }

  // The last three are ordered, not cleaned, and not a window.
  tab = open_billed(pasted, [(0, 9), (9, 10), (10, 10), (9, 2), (0, 2), (9, 1), (5, 2)])
  named: List<Text> = [
    "Floor 10, drop 10",
    "Floor 9, drop 2: Acme",
    "Floor 9, drop 10: Bolt",
    "Floor G, drop 9: Café",
  ]
  expect copied_statement(tab).ends_with("\n\nExtras billed\n{named.join("\n")}")
  expect tab.texts(css("#adjustments li:has(.badge) small"))
    == ["Floor G, drop 2", "Floor 9, drop 1", "Floor 5, drop 2"]
  for is_printing in [false, true] {
    tab.set_printing(is_printing)
    expect tab.texts(css(".to-bill strong, .billed-extras :is(h3, strong)"))
      == ["5 windows", "Extras billed", "4 windows"]
    expect tab.texts(css(".billed-extras li")) == named
  }
}
