// How a line of the log leaves out floors or windows, and gives its reason.
import ../rules/helpers { tally_of }
import ./crew_log { read_log_line }
import ./log_helpers {
  drops_in, is_read, logged, logged_on_marlowe, logged_on_rigged, marlowe, rigged, tower,
}
import ./phrase { Unreadable }
import ./plan { read_plan }

test "skipped floors aren't logged, and the crew's reason is kept" {
  line = "Drop 2 (Ria): all, skip 5 and 2-1 (Blind down)"
  expect logged(line) == [26, 23]
  expect read_log_line(line, tower())[0].skip_note == "Blind down"
  expect logged("Drop 2: 6-5, 2-1 but not 3") == [26, 25, 22, 21]
}

expect read_log_line("Drop 4: 8-1, skip 7 (window open) # Sam", marlowe)[0].skip_note
  == "window open"

test "a skip's reason is the first note after it, and every other note is an ordinary one" {
  notes: List<Text> = ["", "open", "Sam"]
  (before, first, second, third) = (each(notes), each(notes), each(notes), each(notes))
  after = [first, second, third].filter(note => note != "")
  for word in ["skip", "except floor", "but not"] {
    line = "Drops 4-5 ({before}): 8-1 {word} 7 ({first}) [{second}] # {third}"
    for descent in read_log_line(line, marlowe) {
      expect descent.skip_note == (after.first() else "")
      expect descent.notes
        == [before].filter(note => note != "") + after[min(1, after.size)..].list()
    }
  }
}

test "what was cleaned after “but” or “skip” isn't taken for what was skipped" {
  ending = each("done but only 9-5", "9-1, but 4 only", "all, skip 4, clean 3")
  expect logged_on_marlowe("Drop 5: {ending}") fails Unreadable { .. }
}

expect logged_on_marlowe(each("Drop 5: 3-1, missed only 2", "Drop 5: only 3-1 but 2")) == [51, 53]

expect logged_on_marlowe("Drop 5: 9-6 done, 5 skipped (locked) 4-1") fails Unreadable { .. }
expect logged_on_marlowe("Drop 5: 9-1 (wasn't done)") fails Unreadable { .. }

test "a floor isn't logged if “skipped” is beside it, on either side" {
  word = each("skipped", "missed")
  for before in ["9-6, ", "9-6 done, ", "9-6 done. ", "9-6 and "] {
    for after in ["", " 4-1", ", 4-1", ". 4-1", ": 4-1", " (locked) 4-1", " 4-1 done"] {
      for skip in ["5 {word}", "floor 5 {word}", "{word} 5"] {
        line = "Drop 5: {before}{skip}{after}"
        expect (line, logged_on_marlowe(line).has(55) catch _ { false }) == (line, false)
      }
    }
  }

  for floors in ["9-6, {word} 5", "9-6 done {word} 5", "9-5 {word} 5"] {
    expect logged_on_marlowe("Drop 5: {floors}") == [56, 57, 58, 59]
  }
}

expect drops_in("Drops 1-15 done, skip 8") fails Unreadable { .. }

test "a bare number that's left out of whole drops is a floor only if it isn't one of them" {
  (drops, n) = (each("Drops 5-7", "D5-7:", "Tue cols 5, 6 and 7"), each(1..=9))
  without_floor = logged_on_marlowe("{drops} all").filter(code => code % 10 != n)
  for word in [" except", ", skip", " but not"] {
    for clear in ["all floors{word}", "9-G{word}", "done{word} floor", "roof to ground{word}"] {
      expect logged_on_marlowe("{drops} {clear} {n}") == without_floor
    }

    for line in ["{drops} all{word} {n}", "{drops} done{word} {n} (wind)"] {
      if 5 <= n <= 7 {
        expect logged_on_marlowe(line) fails Unreadable { .. }
      } else {
        expect logged_on_marlowe(line) == without_floor
      }
    }
  }
}

expect logged_on_marlowe("Drop 5 all except 5").size == 9

// Floor 1 has three windows in drop 1, and floor 2 has two, in columns 1 and 3.
test "a skip's windows are counted along its floor from the drop's left, or else it takes them all" {
  cases: List<(Text, List<Int>)> = [
    ("1", [12, 32]),
    ("1 window 2", [11, 12, 31, 32]),
    ("floor 1, pane #2 (open)", [11, 12, 31, 32]),
    ("1 windows 1-2", [12, 31, 32]),
    ("1 W3 to 2", [11, 12, 32]),
    ("1 windows 1 and 3", [12, 21, 32]),
    ("1 windows 3, 1", [12, 21, 32]),
    ("1 window 4", [12, 32]),
    ("1 windows 2-4", [12, 32]),
    ("2 window 2", [11, 12, 21, 31]),
    ("2 window 3", [11, 21, 31]),
  ]
  (skip, cleaned) = each(cases)
  expect logged_on_rigged("Drop 1: all, skip {skip}") == cleaned
}

expect logged_on_rigged("Drop 2: 1, skip 1 window 1") == [51, 61]
expect logged_on_rigged("Drop 1: 3, skip 3 window 1").is_empty()

test "only a skip of one floor names windows, and no floor can follow them" {
  skip = each(
    "3, 2 window 1",
    "2-1 window 1",
    "2 to roof window 1",
    "window 1",
    "2 window",
    "2 windows",
    "2 windows 2",
    "2 window 0",
    "2 window G",
    "2 windows 1 to roof",
    "2 window 1, 3",
    "2 windows 1-2, 3",
    "2 windows 1, floor 3",
    "2 windows 1, 2, 3",
    "2 window 1, 1 window 2",
    "2 window 1 of 3",
    "2 windows 1... 3",
  )
  expect logged_on_rigged("Drop 1: all, skip {skip}") fails Unreadable { .. }
}

expect logged_on_rigged("Drop 1: 2 window 1") fails Unreadable { .. }
expect logged_on_marlowe("Drop 5: all, skip 7 window 1") fails Unreadable { .. }

fn billed_on_wide_drops(line: Str) -> (Int, Bool) {
  plan = "Floors 1-9: Acme 1-12\nDrops 1-4: columns 1-12"
  tally = tally_of(plan, "Floors 1-9", log: "Drops 1, 3, 4: all\n{line}")
  (tally.to_bill(), is_read(line, read_plan(plan).building))
}

test billed_on_wide_drops {
  "Drop 2: all, missed 1 window on the 7th"  => (81, false)
  "Drop 2: all, missed 2 windows on 7 and 3" => (81, false)
  "Drop 2: all, skip 2nd window on 7"        => (81, false)
  "Drop 2: all, skip 7 window 2"             => (107, true)
}

test "a skip's windows are read only if no word stands between “window” and their numbers" {
  word = each("on", "in", "of", "the", "on the", "only", "at", "from", "on floor", "(open) on")
  for start in ["all, skip 1", "all windows, missed 2", "3-1 except the 2nd"] {
    for windows in [
      "window _ 3", "pane _ 3rd", "windows _ 1-2", "windows _ 1 and 3", "windows 1 _ 3",
    ] {
      line = "Drop 1: {start} {windows.replace("_", word)}"
      expect (line, is_read(line, rigged)) == (line, false)
      expect is_read("Drop 1: {start} {windows.replace("_", "")} please", rigged)
    }
  }
}
