import ../../rules/helpers { codes, marlowe_tally }
import ../order_helpers { dashes, marlowe, marlowe_count, on_floors, reading, small }
import ../plan { read_plan }

test "a whole floor can be ordered in many ways" {
  line = each(
    "Floor 2",
    "2: all",
    "L2 - everything, please",
    "2nd floor: the whole floor",
    "- Fl. 2 all windows",
  )
  expect reading(line, small) == [12, 22, 32, 42, 52, 62]
}

test "in a building with no G, the ground floor is floor 1" {
  building = read_plan("Floors 1-3: Acme 1-4").building
  expect reading("Ground floor: all", building) == [11, 21, 31, 41]
  expect reading("Floors 1-3 except ground", building) == [12, 13, 22, 23, 32, 33, 42, 43]
}

test "a count of floors, or a list with no commas, isn't read" {
  expect marlowe_count("3 floors") is none
  expect marlowe_count("Floors 5 6 7") is none
  expect marlowe_count("Floors 5, 6, 7") == 35
  expect marlowe_count("5th and 6th floors") == 26
  expect marlowe_count("Floors 7: Orchid") == 4
}

test "the order has a range of floors whole or not at all, however it's spelled" {
  (first, last) =
    (each("3", "L3", "floor 3", "floors 3", "the 3rd floor"), each("6", "L6", "6th floor"))
  inside = codes(on_floors(3, 6))
  outside = codes(on_floors(1, 2) + on_floors(7, 9))
  for middle in dashes + [" to "] {
    for (line, wanted) in [
      ("{first}{middle}{last}: all", inside),
      ("Floors 1-9 except {first}{middle}{last}", outside),
    ] {
      expect (line, reading(line, marlowe) else wanted) == (line, wanted)
    }
  }
}

test "windows that follow a list of floors and a dash aren't taken for more floors" {
  line = "{each("Floors 5, 6", "Floors 5 & 6", "Floors 5-6")} - {each("2", "1, 2", "1-2", "1 - 2")}"
  expect (reading(line, marlowe) else []).all(code => code % 10 is 5 | 6)
}

expect marlowe_count(each("Floors 5, 6 - 7", "Floors 7, 6 - 5", "Floors 7 - 5")) == 35

expect reading("Floor 7{each(" -", ",")} 701: windows 1-2", marlowe) == [47, 57]

expect marlowe_tally("Floor 7\n  701\nFloor 8\n  Suite 802").ordered.size == 8

test "offices that are listed under their floor are all that's ordered" {
  heading = each("Floor 7", "Floor 7:", "7TH FLOOR", "* L7 (monthly)", "7", "Floors 7-8 please")
  gap = each("\n", "\n\t", "\n - ", "\n-------\n\n", "\n# Ask Sam\n")
  for below in ["701", "Suite 701", "Orchid, Suite 701", "701 all", "Suite 701 windows 1-4"] {
    expect codes(marlowe_tally("{heading}{gap}{below}").ordered.keys()) == [47, 57, 67, 77]
  }

  // These can't be read without their floor.
  for below in ["Orchid", "Windows 1-2", "all except the stairs", "not Orchid"] {
    expect marlowe_tally("{heading}{gap}{below}").ordered.is_empty()
  }
}

fn order_count(order: Str) -> Int { marlowe_tally(order).ordered.size }

// A floor is still ordered whole if it says so, or isn't followed by its offices.
test order_count {
  "Floor 7: all\n701"              => 9
  "Floor 7\n802"                   => 13
  "Floor 7\nSuite 802 windows 1-2" => 11
  "Floor 7\nFloor 8 except stairs" => 17
  "701\nFloor 7\nThanks, Sam"      => 9
  "Floor 7\nAll the best"          => 9
  "Floor 7\n\nFloor 8\n9"          => 25
}
