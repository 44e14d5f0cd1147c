// These are of the floors that a line cleans. The rest are in drops_or_floors.tests and
// log_skips.tests.
import ../rules/helpers { tally_of }
import ./log_helpers { logged, logged_on_marlowe, logged_on_rigged }

test "a whole drop can be logged in many ways" {
  line = each(
    "Drop 2: 6-1",
    "D2 1 to 6",
    "drop #2 - all floors done",
    "Col 2, roof down to ground",
    "Drop 2 ✓",
    "9:30 D2, 6-1",
    "2027-01-05 D2 all",
    "Tue 5 Jan 09:30 drop 2 full (windy)",
    "5/1/27\tD2\tL6-L1",
    "Drop 2: 6, 5, 3 and 2 1",
    "Drop 2 - 6 - 1",
    "Drop 2: cleaned from floor 6 to floor 1",
  )
  expect logged(line) == [26, 25, 23, 22, 21]
}

expect logged("Drops 1 & 3: top to 3") == [13, 36, 35, 33]
expect logged("Drop 2: 6-3, 3-2") == [26, 25, 23, 22]
expect logged("Drop 2: G") == [21]

test "numbered floors are logged even where there's no window, but “all” isn't" {
  expect logged("Drop 1: 5-3") == [15, 13]
  expect logged("Drop 4: 2-1") == [42, 41]
  expect logged("Drop 4: all").is_empty()
}

test logged_on_rigged {
  "Drop 1: all"         => [11, 12, 21, 31, 32]
  "Drop 1: 2"           => [12, 32]
  "Drop 1: 3"           => [13, 23, 33]
  "Drop 4: 3-1, skip 2" => [31, 41, 43]
}

test "a line can't be read if it names a drop that isn't listed, or calls one a column" {
  (line, drop) = each(("Drop 3", 3), ("Drops 2-4", 3), ("Drops 1, 5", 5), ("Drop 0", 0))
  expect logged_on_rigged("{line}: all") fails Unreadable {
    why: "This building has no drop {drop}.",
  }

  expect logged_on_rigged(each("Col 1: all", "Tue columns 1-2 done")) fails Unreadable { .. }
}

test "a line that could mean two things isn't guessed at" {
  line = each(
    "Drop 2",
    "Drop 2 not done",
    "Drop 2: 3 floors",
    "Skipped drop 2: all",
    "Drop 2: 6-1, 3 skipped",
    "Drop 2: 6-5, skip 3, 2-1",
    "Drop 2: all (except 3)",
    "Drop 2: all?",
    "Drop 2: 5 down",
    "Drop 1-3-1",
    "Drop 5: all",
    "Drop 2: 7-1",
    "Drop 2: 4",
    "Drop 2, 3 done",
    "6-3 drop 2 done",
    "Drop 2: all, drop 3: all",
    "Drop 2: all, skip 3, 2 done",
  )
  expect logged(line) fails Unreadable { .. }
}

const pieces: List<Text> = [
  "1", "3", "6", "G", "roof", ":", "-", "to", ",", "all", "skip", "done", "floor", "(", "from",
]

test "whatever a line says, it logs no window twice" (picks: List<u8>) {
  line = "Drops 2 " + picks.first_items(6).map(pick => pieces[Int(pick) % pieces.size]).join(" ")
  spots = logged(line) catch _ { return }
  expect Set.of(spots).size == spots.size
}

// Gives how many of a block's 36 windows are billed, and how many are missed.
fn billed_and_missed(log: Str) -> (Int, Int) {
  tally = tally_of("Floors 1-9: Acme 1-4", "Floors 1-9", log: log)
  (tally.to_bill(), tally.missed.size)
}

test billed_and_missed {
  "Drops 1-4: L9 - L1"           => (36, 0)
  "Drops 1-4: floor 9 – floor 1" => (36, 0)
  "Drops 1-4: 9 -- 1"            => (36, 0)
  "Drops 1-4: all, skip L6 - L3" => (20, 16)
  "Drops 1-4: L9, L1"            => (8, 28)
}

test "a range of floors has all of its floors, however its ends and its middle are spelled" {
  (a, b) = each((8, 3), (3, 8), (5, 0))
  first = each("{a}", "L{a}", "floor {a}", "floors {a}", "the {a}th", "fl. {a}")
  every_floor = List.filled_by(10, floor => floor)
  inside = every_floor.filter(floor => min(a, b) <= floor <= max(a, b))
  ways: List<(Text, List<Int>)> = [
    ("Drop 10: ", inside),
    ("D10 - ", inside),
    ("Drop 10: all, skip ", every_floor.filter(floor => not inside.has(floor))),
  ]
  for (start, floors) in ways {
    for middle in [
      "-", " - ", "- ", " -", " – ", "--", " -- ", " - - ", " --> ", " to ", " - to ",
    ] {
      for word in ["", "L", "floor ", "level ", "the "] {
        line = "{start}{first}{middle}{word}{if b == 0 { " G" } else { "{b}" }}"
        expect (line, logged_on_marlowe(line)) == (line, floors.map(floor => 100 + floor))
      }
    }
  }
}

expect logged_on_marlowe("Drop 5: 6 of 9 done") fails Unreadable {
  why: "“6 of 9” says how many, but not which. Give the floors, as in “9-4”.",
}

expect logged_on_marlowe("Drop 10: all but the bottom 2") fails Unreadable {
  why: "“Bottom 2” says how many floors, but not which. Give their numbers, as in “2-1”.",
}

expect logged_on_marlowe("Drop 10: 9 to bottom").size == 10

test "a number that says how many floors is never logged as one that says which" {
  start = each("Drop 10:", "Tue 5th of Jan D10 cleaned", "Drop 10: 9,", "Drops 10-11: all but")
  n = each(1..=9)
  counts: List<Text> = [
    "{n} of 9", "{n} OF the 9 floors", "{n} out of 9", "{n} floors of 9", "{n} done of 9",
    "{n} (windy) of 9", "bottom {n}", "the bottom {n} floors", "the top {n}", "{n} floors",
    "{n} floors 9-7",
  ]
  for count in counts {
    expect logged_on_marlowe("{start} {count}") fails Unreadable { .. }
  }

  for places in [
    "{n} and 9",
    "{n} 9",
    "{n} to bottom",
    "bottom, {n}",
    "G {n}",
    "floor {n} floor 9",
    "{n} (day 1 of 2)",
  ] {
    expect logged_on_marlowe("{start} {places}") succeeds
  }
}

expect logged_on_marlowe("Drop 5: 9... 1") fails Unreadable {
  why: "Those dots could be a range or a list. Write “9-1” or “9, 1”.",
}

test "several dots between floors are refused, however the floors are written" {
  (high, low) = (
    each("9", "9-7", "9, 8", "floor 9", "the 9th floor", "all, skip 9"),
    each("1", "3-1", "L1", "G", "the ground"),
  )
  for dots in [
    "..", ".. ", "... ", " ... ", " . . . ", "..... ", ", ..., ", "... (wet) ", "…", " … ",
  ] {
    line = "Drop 5: {high}{dots}{low}"
    why = "It logs {logged_on_marlowe(line).size}." catch problem { problem.why }
    expect (line, why.starts_with("Those dots could be a range or a list.")) == (line, true)
  }
}

expect logged_on_marlowe(
  each("Drop 5... 9, 1", "Drop 5: 9. 1...", "D5: fl. 9. Fl. 1", "4 Jan... 9:30 D5: 9, 1 (2... 3)")
) == [51, 59]

test "a note that says “not” makes its line unreadable, however that's spelled" {
  verb = each("is are was were has have had do does did could would should".words().list())
  for ending in [" not", "n't", "n’t", "nt", "N'T"] {
    expect logged_on_marlowe("Drop 5: 9-1 ({verb}{ending} done)") fails Unreadable { .. }
    expect logged_on_marlowe("Drop 5: 9-1, skip 4 ({verb}{ending} done)").size == 8
  }
}
