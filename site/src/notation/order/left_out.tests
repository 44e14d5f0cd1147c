import ../../rules/helpers { codes, marlowe_tally }
import ../order_helpers {
  annex, marlowe, marlowe_count, on_floors, reading, refusal, small, windows_ordered,
}
import ../plan { read_plan }

test "a line can cover several floors, and leave things out" {
  expect reading("Floors 1-2: all except stairs, Northwind", small) == [12, 22, 42, 52, 62]
  expect reading("Floors 1 & 2: stairs", small) == [31, 32]
  expect reading("Floor 2: 202 but not window 2", small) == [42, 62]
  expect reading("Suites 201, 301", small) == [12, 22, 23, 33]
}

test "what's left out is refused with a reason that says what to write" {
  cases: List<(Text, Text)> = [
    (
      "Floor 7: Orchid except Tidewater",
      "This leaves out windows that it doesn't order in the first place.",
    ),
    ("Floors 5-7 except 2", "This line doesn't order floor 2. For a window, write “window” first."),
    (
      "Floors 5-6: Northwind except 6",
      "That number could be a floor or a window. Put either word before it.",
    ),
    (
      "Floors 5-7 except stairs on floor 6",
      "Put commas between what's left out. To leave out part of a floor, give it its own line.",
    ),
  ]
  (line, why) = each(cases)
  expect refusal(line, marlowe) == why
}

test "a floor that's left out isn't ordered, missed or gone back for" {
  tally = marlowe_tally("Floors 1-9 except the 4th", log: "Drops 1-15: roof to 1, skip 4")
  expect tally.ordered.size == 96 and tally.to_bill() == 96
  expect tally.missed.is_empty() and tally.extra.is_empty()
}

test "whole floors can be left out by a bare number, or as floors" {
  expect marlowe_count("Floors 5-7 except 6") == 22
  expect marlowe_count("Floors 5-7 except floor 6") == 22
  expect marlowe_count("Floors 5-7: all but the 6th floor") == 22
  expect marlowe_count("Floors 5-7: all except stairs and floor 6") == 20
  expect marlowe_count("Floors G-2 except ground") == 30
  expect marlowe_count("Floors 5-7 except window 6") == 32
  expect marlowe_count("Floors 5-7 except 701") == 31
  expect marlowe_count("Floors 5-7 except 2") is none
}

// Ways to leave something out of Marlowe House's floors G to 8, each with the windows that it
// means.
fn ways_to_leave_out() -> List<(Text, List<Spot>)> {
  var ways = List<(Text, List<Spot>)>()
  for words in ["G", "ground", "the ground floor"] { ways.push((words, on_floors(0, 0))) }
  for low in 4..=7 {
    for words in ["{low}", "the {low}th", "floor {low}", "L{low}", "the {low}th floor"] {
      ways.push((words, on_floors(low, low)))
    }

    for words in ["{low}-8", "8 - {low}", "floors {low}-8", "the {low}th to 8th floors"] {
      ways.push((words, on_floors(low, 8)))
    }
  }

  for words in ["701", "suite 701", "Orchid", "701 - Orchid Health"] {
    ways.push((words, on_floors(7, 7).filter(spot => spot.column <= 7)))
  }

  ways.push(("the stairs", on_floors(1, 8).filter(spot => spot.column == 8)))
  ways
}

test "whole floors are ordered without any window that's left out, and with all the others" (
  first: u8,
  more: List<u8>,
) {
  ways = ways_to_leave_out()
  left_out = ([first] + more.first_items(3)).map(pick => ways[Int(pick) % ways.size])
  kept = on_floors(0, 8).filter(spot => not left_out.any(way => way.1.has(spot)))
  for word in [" except", ", skip", ": all but", " not", " excluding:"] {
    for gap in [", ", " and ", ", and "] {
      line = "Floors G-8{word} {left_out.map(way => way.0).join(gap)}"
      expect (line, reading(line, marlowe)) == (line, some(codes(kept)))
    }
  }
}

test "windows can still be left out of several floors" {
  expect marlowe_count("Floors 5-7 except windows 1, 6") == 35 - 6
  expect marlowe_count("Floors 5-7 except windows 1, 3, and 6") == 35 - 9
  expect marlowe_count("Floors 5-7 except stairs, floor 6 and window 1") == 20 - 2
  expect marlowe_count("Floors 5-7 except window 1 and the 6th floor") == 22 - 2
  expect marlowe_count("Floors 5-7 except 6 and window 1") == 22 - 2
  expect marlowe_count("Floors 5-7 except Orchid 1-2") == 35 - 2
}

test "what's left out isn't taken for a whole floor if it may be something else" {
  ending = each(
    "stairs on floor 4",
    "the 4th floor stairs",
    "floor 7: Orchid",
    "floor 4 window 2",
    "floor 7 - 2",
    "window 2 on the 4th floor",
    "2 on the 4th",
    "the 4th window",
    "2 floors",
    "Northwind 5-6",
    "Northwind 10-11, 6",
    "ground",
    "G-2",
    "8-12",
    "floor",
  )
  expect marlowe_count("Floors 1-9 except {ending}") is none
}

test "a number that's both a floor's and an office's needs a word before it" {
  expect reading("Floors 1-3 except {each("2", "1-2", "3, 2", "2, Bolt")}", annex) is none
  expect reading("Floors 1-3 except {each("floor 2", "the 2nd floor", "5")}", annex)?.size == 14
  expect reading("Floors 1-3 except suite 2", annex)?.size == 19
}

test "an office that's named for its floor isn't taken for the floor" {
  building = read_plan("1-2: 2-3\n1: Floor 1 Lobby 1\n2: 2nd Floor Kitchen 1").building
  expect reading("Floors 1-2 except Floor 1 Lobby, 2nd Floor Kitchen", building) == [21, 22, 31, 32]
  expect reading("Floors 1-2 except the 2nd floor", building) == [11, 21, 31]
  expect reading("Floors 1-2 except floor 1", building) is none
}

test "a bare number is a window unless the line orders several whole floors" {
  expect marlowe_count("Floor 7 except 7") == 9 - 1
  expect marlowe_count("Floors 5-6: Northwind except 7") == 24 - 2
}

test "a bare number that's left out is a window only if it isn't one of the line's floors" {
  (start, count) = each(("Floors 5-6: Northwind", 24), ("L5 & 6 windows 1-9", 18))
  n = each(1..=9)
  for word in [" except", ", skip", " but not"] {
    expect marlowe_count("{start}{word} window {n}") == count - 2
    for bare in ["{n}", "the {n}th"] {
      found = marlowe_count("{start}{word} {bare}")
      if n is 5 | 6 { expect found is none } else { expect found == count - 2 }
    }
  }
}

test "a bare number after one office, or a tenant's floors, is a window or is refused" {
  expect marlowe_count("Floors 5-6: Northwind except the 6th") is none
  expect marlowe_count("Suite 701 except 2") == 3
}

const northwind = read_plan("Floors 10-20: Northwind 1-15").building

test "a floor can be left out of a tenant's floors, if it's called a floor" {
  line = "Floors 10-20: Northwind except {each("floor 13", "the 13th floor")}"
  spots = windows_ordered(line, northwind)
  expect spots.size == 150 and spots.all(spot => spot.floor != 13)
  expect reading("Floors 10-20: Northwind except 13", northwind) is none
}

test "any line with several floors loses just the floors that it names after “except”" {
  start = each(
    "Floors G-8",
    "Floors G-8: Northwind",
    "Floors G-8: stairs, Café, Orchid 1-2",
    "Floors G-8: windows 2-4",
    "L0-8 - Fenwick window 9 and Northwind",
  )
  ways: List<(Text, List<Int>)> = [
    ("floor 5", [5]),
    ("L6", [6]),
    ("the 5th floor", [5]),
    ("the ground floor", [0]),
    ("floor G", [0]),
    ("floors 2-5", [2, 3, 4, 5]),
    ("floors 1, 5 and 7", [1, 5, 7]),
    ("the 5th to 7th floors", [5, 6, 7]),
    ("the 2nd and 6th floors", [2, 6]),
    ("the ground and 1st floors", [0, 1]),
    ("floor 2, floor 6", [2, 6]),
    ("the 2nd floor and the 6th floor", [2, 6]),
  ]
  whole = reading(start, marlowe) else panic("It can be read.")
  for (words, floors) in ways {
    for word in [" except", ", skip", " but not"] {
      line = "{start}{word} {words}"
      expect (line, reading(line, marlowe))
        == (line, some(whole.filter(code => not floors.has(code % 10))))
    }
  }
}

test "a floor is left out of offices only if it stands apart, and is one of several that are ordered" {
  expect marlowe_count("Suites 701-802 except floor 8") == 8
  expect marlowe_count("Suites 701-802 except floor 6") is none
  expect marlowe_count("Suite 701 except floor 7") is none
  expect marlowe_count("Floor 7: Orchid except floor 7") is none
  expect marlowe_count("Floors 5-6: Northwind except floor 7") is none
  expect marlowe_count("Floors 5-6: Northwind except 2 floors") is none
  expect marlowe_count("Floors 5-6: Northwind except floor 6, 5") is none
  expect marlowe_count("Floors 5-6: Northwind except floor 6 and 7") is none
  expect marlowe_count("Floors 5-6: Northwind except floor 6 window 2") is none
  expect marlowe_count("Floors 5-6: Northwind except window 2 on floor 6") is none
  expect marlowe_count("Floors 5-7: stairs, Orchid except floor 6 and 701") == 2
}

// Northwind's eighth window is in column 10, past the stairs, and the floor's is in column 9.
test "after a floor that's left out, windows still count within the office that's ordered" {
  left_out = each("floor 6 and windows 1-8", "windows 1-8 and the 6th floor")
  expect reading("Floors 5-6: Northwind except {left_out}", marlowe) == [115, 125, 135, 145]
}

test "numbers after an office's “windows” may be floors again once there's a comma" {
  expect marlowe_count("Floors 5-7 except Northwind windows: 5-6") == 31
  expect marlowe_count("Floors 5-7 except Northwind windows, 5-6") is none
  expect marlowe_count("Floors 5-7 except Northwind windows, the 7th floor") == 2
  expect marlowe_count("Floors 5-7 except Orchid windows, 6") == 18
}

test "what a line asks for after “but” or “skip” isn't taken for what it leaves out" {
  line = each(
    "Floor 7: Orchid but only windows 1-2",
    "Floor 7, but Orchid only",
    "Floor 7: not Orchid, only Tidewater",
    "Floor 7: not Orchid. Tidewater only",
    "Floor 7: skip Orchid and clean Tidewater",
  )
  expect reading(line, marlowe) is none
}

test "“only” is passed over where it can't turn a line around" {
  expect marlowe_count("Floor 7: clean only Orchid, but not window 1") == 3
  expect marlowe_count("Floor 7, skip only the stairs") == 8
  expect marlowe_count("Floor 7 except stairs and Orchid only") == 4
}
