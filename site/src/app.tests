import test_tabs { css, open_tab }
import ./page_helpers { open_job, open_pasted, prompt, totals, use_text, window_at }
import ./rules/job { Pasted }

with test_tabs

// README.md shows this job.
test "a small job goes from three pastes to its statement" {
  set_time_limit(120s)
  tab = open_tab("/")
  for label in ["New job", "At another building", "Describe the building"] { tab.click(label) }
  use_text(tab, "building", "Floors 1-3: Acme 1-4, Stairs 5, Bolt 6-8")
  tab.click("Paste the order")
  use_text(tab, "order", "Floors 1-3 except stairs")
  tab.click("Paste the log")
  use_text(tab, "log", "Drops 1-6: all\nDrop 7: all, skip 2 (window open)")
  expect totals(tab)
    == "17 to bill, 21 ordered, 17 cleaned, 4 missed, 0 excused, 3 extra, 0 logged twice"
  expect tab.texts(css(".return-visit li")) == ["Drop 7: floor 2", "Drop 8: floors 3–1"]
  expect prompt(tab) == "Floor 2, drop 7 was skipped. The crew wrote “window open”."
  tab.click("Copy as text")
  expect tab.copied() == """
    To bill: 17 windows
    21 ordered = 17 cleaned + 4 missed + 0 excused
    3 extra, 0 logged twice

    Cleaned
    Floor 3, Acme: 4 of 4
    Floor 3, Bolt: 2 of 3
    Floor 2, Acme: 4 of 4
    Floor 2, Bolt: 1 of 3
    Floor 1, Acme: 4 of 4
    Floor 1, Bolt: 2 of 3

    Return visit
    Drop 7: floor 2
    Drop 8: floors 3–1
    """
}

test "the page fits a phone, where a tap shows a window's lines" {
  tab = open_tab("/")
  tab.resize(360, 740)
  tab.tap(window_at(7, 4))
  expect tab.texts(css(".inspector dd"))
    == ["Suites 701-702", "Drop 4: 8-1, skip 7 (window left open)"]
  expect not tab.overflows_horizontally(css("html"))
}

test "a saved job that's damaged isn't passed off as the sample" {
  tab = open_tab("/")
  tab.store(:local, "job", "\{")
  tab.reload()
  expect tab.is_visible("Your saved job couldn't be opened, so this is the sample.")
}

test "clicking and typing at random breaks nothing" {
  set_time_limit(120s)
  tab = open_job("Floors 1-2\nHello", "D2 all skip 1 (open)\nD6 2-1\nD2 all\nlunch")
  tab.run_random_steps(80)
}

test "clicking and typing at random breaks nothing where drops are listed" {
  set_time_limit(120s)
  tab = open_pasted(Pasted {
    plan: "Drop 9: columns 1-3\nDrop 2: columns 3-4\nDrop 4: columns 3-4\n1-2: Acme 1-5\n3: 4-5",
    order: "Floors 1-3",
    log: "D9 3-1 skip 1 window 2 (open)\nD9 all\nD4 2\nD5 all",
  })

  tab.run_random_steps(80)
}

test "every field keeps what's typed in it when the layout changes" {
  set_time_limit(120s)
  fields: List<(Text, Text)> = [
    (window_at(1, 2), "Reason"),
    ("Read it as…", "Read it as"),
    ("Building", "Name"),
    ("Paste or edit the log", "Pasted text"),
  ]
  (opener, field) = each(fields)
  tab = open_job("Floor 1", "lunch")
  tab.click(opener)
  tab.type(field, "Half typed")
  for width in [820, 1180, 390] {
    tab.resize(width, 900)
    expect tab.value(field) == "Half typed"
  }
}
