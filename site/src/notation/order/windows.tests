import ../../rules/helpers { codes }
import ../order_helpers { annex, marlowe, marlowe_count, on_floors, reading, refusal, small }

test "windows count from the left of the office that's named, or else of the floor" {
  expect reading("Floor 2: All Saints, windows 1 and 3", small) == [42, 62]
  expect reading("Floor 2: Finch and Rowe window 2, 202", small) == [22, 42, 52, 62]
  expect reading("Floor 1: Northwind windows 2-3", small) == [21, 41]
  expect reading("Floor 3: windows 1, 2", small) == [23, 33]
  expect reading("Ground floor: 2-3", small) == [20, 50]
}

expect marlowe_count("Floor 7: Orchid Health - 4") is none
expect reading("Floor 7: Orchid window 4", marlowe) == [77]

test "numbers after an office are windows only as a range, a list or with the word “window”" {
  office = each("Orchid", "701", "Suite 701 - Orchid Health", "Orchid, 701", "stairs, Orchid")
  (start, end) = each(("Floor 7:", ""), ("Floor 7:", ", 702"), ("Floor 7 except", " and Tidewater"))
  for gap in [" ", " - ", ", ", ": ", "\t"] {
    before = "{start} {office}{gap}"
    for n in 1..=4 {
      expect reading("{before}{n}{end}", marlowe) is none
      for places in ["1-{n}", "1 - {n}", "1, {n}", "1 {n}", "1, and {n}", "1, window {n}"] {
        spelled_out = reading("{before}windows {places}{end}", marlowe)
        expect spelled_out is not none and reading("{before}{places}{end}", marlowe) == spelled_out
      }
    }
  }
}

expect refusal("G: Shop - 2", small)
  == "2 could be how many windows, or which one. Write “window 2”, a range or “all”."

expect reading("Floor 7: Orchid windows: 1-2", marlowe) == [47, 57]

test "a mark after the word “windows” doesn't part an office from its numbers" {
  office = each("Orchid", "Suite 701 - Orchid Health", "701,")
  mark = each(": ", " - ", "\t", " = ", ", ", ": - ")
  ways: List<(Text, Text, List<Int>)> = [
    ("windows", "1-2", [47, 57]),
    ("panes", "2, 4", [57, 77]),
    ("all of windows", "3 to 4", [67, 77]),
    ("window", "4", [77]),
  ]
  for (label, numbers, wanted) in ways {
    named = "{office} {label}{mark}{numbers}"
    others = codes(on_floors(7, 7)).filter(code => not wanted.has(code))
    expect reading("Floor 7: {named}", marlowe) == wanted
    expect reading("Floor 7 except {named}", marlowe) == others
  }

  // This may be how many the office has.
  expect reading("Floor 7: {office} windows{mark}4", marlowe) is none
  expect marlowe_count("Floor 7: {office} windows{mark}702") == 8
}

const padding: List<Text> = [
  "", "Health", "701", "suite", "windows", "all", "and", "of", "only", ",", ":", "-", "(dusty)",
]

test "whatever stands between an office and a range, no other window is ordered" {
  (a, b) = (each(padding), each(padding))
  for c in padding {
    for line in ["Floor 7: Orchid {a} {b} {c} 2-3", "Floor 7: Orchid {a} 2-3 {b} {c}"] {
      expect (line, reading(line, marlowe) else [57, 67]) == (line, [57, 67])
    }
  }
}

test "windows are numbered straight after their office, or before any" {
  expect marlowe_count("Floor 8: Finch Rowe windows 1-2") is none
  expect marlowe_count("Floor 7: Orchid all 4") is none
  expect marlowe_count("Floor 7: windows 1-2 - Tidewater") is none
  expect marlowe_count("Floors 5-7 except stairs and window 1") is none
  expect marlowe_count("Floors 5-7 except stairs, window 1") is none
  expect marlowe_count("Floors 5-7 except window 1 and stairs") == 29
  expect marlowe_count("Floors 5-7 except window 1 and Orchid") == 29
  expect marlowe_count("Floor 7: Orchid 1-2 - Tidewater") == 6
  expect marlowe_count("Floor 7: stairs window 1") == 1
}

test "a count that stands beside the windows isn't ordered as one more of them" {
  start = each("Floor 7: Orchid ", "7\t701\tOrchid\t", "Floor 7: ", "Floor 7 except Orchid - ")
  ending = each(
    "2 of 4",
    "window 2 of the 4",
    "windows: 2 of 4",
    "2 windows of 4",
    "2 windows 3-4",
    "2 - windows 3-4",
    "2\t3-4",
    "3-4\t2",
    "windows 3-4 = 2",
    "windows 3, 4: 2",
  )
  expect reading(start + ending, marlowe) is none
  expect reading("{start}windows 2, 3-4", marlowe) is not none
}

expect marlowe_count("Floor 7: 701-702 windows 1-2") is none

test "windows are numbered within one tenant, and never across a range of them" {
  range = each("701-702", "Suites 702 to 701", "Floor 4: 401 - 403", "Floor 4 except 401-402")
  for gap in [" ", ": ", ", ", " except ", " but not "] {
    for windows in ["window 1", "windows 1-2", "windows: 2, 3", "3-5"] {
      expect reading("{range}{gap}{windows}", marlowe) is none
    }
  }

  expect reading("{range}: all windows", marlowe) is not none
}

expect marlowe_count("701-702 except 702 window 1") == 7

test "a number after the floors is an office, or needs a word or a mark to be a window" {
  expect marlowe_count("Floor 7: 9") is none
  expect marlowe_count("Floor 7: window 9") == 1
  expect marlowe_count("Floor 7: 701") == 4
  expect marlowe_count("Floors 1-3 5-7") is none
  expect marlowe_count("Floors 1-3: 5-7") == 9
  expect marlowe_count("Floors 1-3, 5-7") == 80
}

test "one bare number after the floors is never a window, and a range or a list needs a mark" {
  (floors, n) = (each("Floor 7", "7", "L7 (monthly)", "Floors 5-7", "Floors 5, 7"), each(1..=8))
  for gap in [" ", ": ", " - ", ", ", "\t", ": the "] {
    for end in ["", ", Orchid", " and 702", " please"] {
      // After a plural, these marks give more floors.
      if floors.starts_with("Floors") and gap is " - " | ", " { continue }
      expect reading("{floors}{gap}{n}{end}", marlowe) is none
    }
  }

  for numbers in ["{n}-9", "{n}, 9", "{n} 9", "{n} to 9"] {
    spelled_out = reading("{floors} windows {numbers}", marlowe)
    expect spelled_out is not none and reading("{floors}: {numbers}", marlowe) == spelled_out
    expect reading("{floors} only {numbers}", marlowe) == spelled_out
    for gap in [" ", "   ", "\u{a0}"] { expect reading("{floors}{gap}{numbers}", marlowe) is none }
  }

  expect marlowe_count("{floors} 701") == 4 and marlowe_count("{floors} 701-702") == 8
}

expect marlowe_count("7th floor 1-3") == 3 and marlowe_count("7th floor 3") is none
expect reading("Floor 1 2 Bolt", annex) == [51, 61]

expect refusal("Floor 2: 5", small)
  == "5 could be how many windows, or which one. Write “window 5”, a range or “all”."

expect refusal("Floors G-1 2-3", small)
  == "2 could be a floor or a window. Put a comma between floors, or a colon before windows."
