import ../rules/helpers { tally_of }
import ./log_helpers { drops_in, is_read, logged_on_marlowe, marlowe, refusal, rigged }
import ./plan { read_plan }

test "each way to confuse drops with floors is refused with its own advice" {
  write_it = "Those could be drops or floors. Write it as in “Drops 5-7 done” or “Drop 5: 9-1”."
  cases: List<(Text, Text)> = [
    ("Drop 9-1 done", write_it),
    ("Drop 5 done, 6 done", write_it),
    (
      "Drop 5 6 7 done",
      "Those could be drops or floors. Put a colon after the drops. If there are several, put commas between them.",
    ),
    ("Drops 5 6 7 done", "Say which drops, as in “drops 3, 4” or “drop 3”."),
    (
      "Drops 5-7 all except 6",
      "6 could be a floor or a drop. Write “floor 6”, or list just the drops that were done.",
    ),
  ]
  (line, why) = each(cases)
  expect refusal(line, marlowe) == why
}

test "where drops are listed, a column is the fault to be named only if the numbers merely rise" {
  for line in ["Col 1 2 3 done", "Col 1-2, 4-5 done"] {
    expect refusal(line, rigged).starts_with("A column isn't a drop in this building.")
  }

  for line in ["Cols 2, 1 done", "Col 2-1 done", "Col 1 done, 2 done"] {
    expect refusal(line, rigged).starts_with("Those could be drops or floors.")
  }
}

expect logged_on_marlowe(each("Drops 5-6, 9-1 done", "Drops 10-11, 1-9 done")) fails Unreadable {
  ..,
}

expect logged_on_marlowe("Drops 5-6: 9-1 done").size == 18
expect logged_on_marlowe("Drops 1-3, 5-7 done").size == 48

test "drops with a comma among them are read just if they rise, or a colon follows" {
  (a, b, c, d) = (each(1..=5), each(1..=5), each(1..=5), each(1..=5))
  drops = [1, 2, 3, 4, 5].filter(n => min(a, b) <= n <= max(a, b) or min(c, d) <= n <= max(c, d))
  for line in ["Drops {a}-{b}, {c}-{d} done", "Tue cols {a} to {b}; {c} - {d}, all, skip floor 1"] {
    if a < b < c < d {
      expect drops_in(line) == drops
    } else {
      expect drops_in(line) fails Unreadable {
        why: "Those could be drops or floors. Put a colon after the drops.",
      }
    }
  }

  expect drops_in("Drops {a}-{b}, {c}-{d}: done") == drops
  expect drops_in("Drops {a}-{b}, {c}-{d}\t4-1") == drops
  expect drops_in("Drops {a}-{b} and {c}-{d}, done") == drops
}

expect drops_in(
  each(
    "Drops 5, 6, 4 done",
    "Drops 5 & 6, 9-1 done",
    "Drops 5-6, 9-G",
    "Drops 5, 6, 4 done, skip: 2",
  )
) fails Unreadable { why: "Those could be drops or floors. Put a colon after the drops." }

expect drops_in("Drops 1-2, 3-9 done").size == 9

test "a heading isn't read if its numbers could be either drops or floors" {
  expect drops_in(each("Drops 5 6 7 done", "Drop 5 down to 3 done")) fails Unreadable { .. }
  expect drops_in(each("Drops 5 down to 3 done", "Drop 5 down to 3: done")) == [3, 4, 5]
  expect logged_on_marlowe("Drop 5 9 down to 7") == [57, 58, 59]
}

expect drops_in("Drop 5, 9-1: done") fails Unreadable { .. }
expect drops_in("Drop 5 done, 6 done, 7 done") fails Unreadable { .. }

test "whatever marks part a line's drops, floors and “done”, no floor is taken for a drop" {
  ways: List<(Text, List<Int>)> = [("Drop 5", [5]), ("Tue D5", [5]), ("Drops 5 & 6", [5, 6])]
  (start, drops) = each(ways)
  floors = each("9-1", "9 - 1", "9 to 2", "4, 3, 2", "4 and 2", "4-G", "9-7, 3")
  for gap in [" ", ", ", " - ", ": ", "\t"] {
    for end in ["", " done", ", done", " - done", ": done", "\t✓", ": done, skip floor 3"] {
      // After a plural, a colon is how a list of drops is meant to end.
      if drops.size > 1 and end.bytes is [':' | '\t', ..] { continue }
      line = "{start}{gap}{floors}{end}"
      expect (line, drops_in(line) catch _ { drops }) == (line, drops)
    }
  }
}

test "drops that are each marked as done aren't taken for the first one's floors" {
  (done, gap, more) = (each("done", "✓", "ok"), each(", ", "; ", " ", ". "), each("6", "6-8"))
  expect drops_in("Drop 5 {done}{gap}{more} {done}") fails Unreadable { .. }
  expect drops_in("Drop 5 {done}{gap}{more}") == [5]
  expect drops_in("Drop 5 cleaned {more} {done}") == [5]
}

expect drops_in(each("Drop 9-1 done", "Tue 3rd drop 9 to 1 done")) fails Unreadable { .. }
expect drops_in(each("Drop 3, 5: done", "Drop 5, 3: 4-1", "Drop 5 and 3 done")) == [3, 5]
expect drops_in(each("Drops 5 - 6 - 9-1", "Drops 6 - 5 done", "D5-6 done", "D6-5 9-1")) == [5, 6]

test "a dash after the drops doesn't make a range of a drop and a floor" {
  floors = each("- L9 - L1", "- floors 9-1", "-- 9-1", "-- 9 -- 1")
  expect logged_on_marlowe("Drops 5 & 6 {floors}") == logged_on_marlowe("Drops 5-6: 9-1")
}

// Gives none for a line that can't be read.
fn billed_on_eight_drops(line: Str) -> Int? {
  plan = "Floors 1-9: Acme 1-8"
  if not is_read(line, read_plan(plan).building) { return none }
  tally_of(plan, "Floors 1-9", log: line).to_bill()
}

test billed_on_eight_drops {
  "D1-3, 5-7 done"      => none
  "Drop 5 6 7 done"     => none
  "Drops 1-3, 5-7 done" => 54
  "D1-3, 5-7: done"     => 54
  "D1-3: 5-7"           => 9
  "D1-3, 9-1 done"      => 27
  "Drop 1, 2-9"         => 8
  "Drop 5 9 8 7"        => 3
}

test "rising numbers that may all be drops are never logged as floors" {
  start = each("D", "Drop ", "drop #", "Col ", "Drops ", "Tue 9 Jan D")
  ways: List<(Text, List<Int>)> = [
    ("1-3, 5-7", [1, 2, 3, 5, 6, 7]),
    ("1 to 2; 4 to 5", [1, 2, 4, 5]),
    ("1-2, 4-5, 7", [1, 2, 4, 5, 7]),
    ("1-2, 4 - 5", [1, 2, 4, 5]),
    ("1 & 3-4, 6-7", [1, 3, 4, 6, 7]),
    ("5 6", [5, 6]),
    ("5 6 7", [5, 6, 7]),
    ("2  #4 #9", [2, 4, 9]),
  ]
  for (numbers, drops) in ways {
    for end in ["", " done", ", done", " ✓ (Ria)", " roof to ground", " done, skip floor 1"] {
      line = "{start}{numbers}{end}"
      expect (line, drops_in(line) catch _ { drops }) == (line, drops)
    }
  }
}

test "a line that may run from its drops into its floors asks for a colon" {
  line = each("D1-3, 5-7 done", "Drop 5 6 7 done")
  why = "It logs {drops_in(line).size}." catch problem { problem.why }
  expect why.starts_with("Those could be drops or floors. Put a colon after the drops.")
}

test "rising numbers after the drops are floors if anything says so" {
  floors =
    each(": 6 7", "\t6 7", " floors 6 7", ", floors 6-7", " L6 L7", " 6-7", " on 6 7", " done 6 7")
  for drops in ["Drop 5", "D4-5"] {
    expect logged_on_marlowe("{drops}{floors}") == logged_on_marlowe("{drops}: 7-6")
  }
}

expect logged_on_marlowe("Drop 5 9 to roof") == [59] and logged_on_marlowe("Drop 5 9-G").size == 10
