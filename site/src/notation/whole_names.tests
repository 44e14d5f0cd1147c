import ./order_helpers { columns_named, reading, refusal }
import ./plan { read_plan }

expect reading("Floor 1: Unit D", read_plan("1: Unit C 1, Unit D 2").building) == [21]

test "an office keeps the name that the building gives it, and is ordered by that name" {
  var names: List<Text> = ["Next Level", "Trading Floor", "Mr Clean", "Plug In", "Post Room"]
  for letter in "ABCDEFGHIJKLMNOPQRSTUVWXY".chars { names += ["Unit {letter}", "Suite {letter}"] }
  name = each(names)
  building = read_plan("1: {name} {each("1-2", "drops 1 to 2")}, Unit Z 3-4").building
  expect building.offices[0].name == name
  expect reading("Floor 1: {name}", building) == [11, 21]
  expect reading("Floor 1: {name} window 2", building) == [21]
  expect reading("Floor 1 except {name}", building) == [31, 41]
}

fn acme_count(line: Str) -> Int? {
  reading(line, read_plan("Floor 1: Acme 1-3, Acme Labs 5-6, Mr Clean 7-8").building)?.size
}

test acme_count {
  "Floor 1: Acme"                => 3
  "Floor 1: Acme Labs"           => 2
  "Floor 1: all except Acme"     => 4
  "Floor 1: all except Mr Clean" => 5
}

// Each of these is part of another, or has words that the notation uses or passes over.
const awkward_names: List<Text> = [
  "Acme", "Acme Labs", "Acme Labs Europe", "Labs", "Big Acme", "Acme & Sons", "Acme Window Co",
  "Acme Clean", "Clean Acme", "Acme Only", "Mr Clean", "Mr. Smith", "Bank", "Bank of Acme",
  "The Loft", "Loft Bar", "Complete Windows", "All Clean", "Skip Hire", "Not Only Books", "Office",
  "Clean", "D", "May", "May Day", "Studio", "Studio 9",
]

test "an office's whole name means that office, whatever its neighbor is called" {
  (name, number) = (each(awkward_names), each("", "101 "))
  for other in awkward_names.filter(it => it != name) {
    building = read_plan("1: {number}{name} 1-2, {other} drops 3-4, Bolt 5").building
    ways: List<(Text, List<Int>)> = [
      ("Floor 1: {name}", [11, 21]),
      ("Floor 1 - {name} window 2", [21]),
      ("Floor 1: {name} and Bolt", [11, 21, 51]),
      ("Floor 1: {other}, {name}", [11, 21, 31, 41]),
      ("Floor 1: all except {name}", [31, 41, 51]),
      ("Floor 1, skip Bolt, {name}", [31, 41]),
      ("Please clean floor 1: all", [11, 21, 31, 41, 51]),
      ("Floor 1: clean Bolt only", [51]),
    ]
    for (line, wanted) in ways {
      expect (other, line, reading(line, building)) == (other, line, some(wanted))
    }
  }
}

test "the longest whole name wins, and part of a name will do if it's one tenant's" {
  expect columns_named("Acme 1, Labs 2, Acme Labs 3", "L1: Acme Labs") == [3]
  expect columns_named("Acme 1, Acme Labs Europe 2", "L1: Acme Labs") == [2]
  expect columns_named("Finch 1, Finch & Rowe Legal 2", "L1: Finch & Rowe") == [2]
  expect columns_named("Finch 1, Rowe 2, Finch & Rowe Legal 3", "L1: Finch & Rowe") == [1, 2]
  expect columns_named("Acme Labs 1, Acme Legal 2", "L1: Acme") is none
  expect columns_named("Suite 101 Acme 1, Acme 102 2, Acme Labs 3", "L1: Acme") == [1, 2]
  expect columns_named("101 Acme 1, 102 Acme Clean 2", "Acme Clean, Suite 102") == [2]
  expect columns_named("Mr Clean 1, Mr Clean Express Ltd 2", "L1: Mr Clean Express") == [2]
  expect columns_named("Mr Clean 1, Bolt 2", "L1: skip Mr Clean, clean Bolt") is none
  expect columns_named("101-103 1, 102 Bolt 2", "L1: 101-103") == [1]
  expect columns_named("1 1-2, 2 3-4", "L1: 2") == [3, 4]
  expect columns_named("1 1-2, 2 3-4", "L1: 2, 3") is none
}

fn two_acmes_count(line: Str) -> Int? {
  reading(
    line,
    read_plan("Floor 1: Acme 1-3, Acme Labs 4-6\nFloor 2: Acme Labs 1-6").building,
  )?.size
}

test two_acmes_count {
  "Floor 2: Acme"    => none
  "Floors 1-2: Acme" => 3
  "Floor 2: Labs"    => 6
}

test "an office's whole name never means another tenant, on a floor where it isn't" {
  (name, number) = (each(awkward_names), each("", "101 "))
  for other in awkward_names.filter(it => it != name) {
    building = read_plan("1: {number}{name} drops 1-2\n2: 201 {other} drops 1-2, Bolt 3").building
    expect reading("Floor 2: {other}", building) == [12, 22]

    // A name such as Clean is nothing but a word of the notation, where it's no office's.
    if name is "Clean" | "Office" { continue }
    for line in ["Floor 2: {name}", "Floor 2: Bolt, {name}", "Floor 2: all except {name}"] {
      expect (other, line, reading(line, building)) == (other, line, none)
    }
  }
}

test "a name that begins with “skip” is an office on its own floor, and is refused on another" {
  building =
    read_plan("Floor 1: Skip Hire 1-2, Bolt 3-4\nFloor 2: Cove 1-2, Hire Shop 3-4").building
  expect reading("Floor 1: Skip Hire", building) == [11, 21]
  expect refusal("Floor 2: Skip Hire", building)
    == "Skip Hire is on floor 1. For another office, give its whole name."
  expect reading("Floor 2: all except Hire Shop", building) == [12, 22]
}

test "an office is still known by its number, if that's all of an office's name on another floor" {
  number = each("2", "Suite 2", "2A", "Unit A")
  building = read_plan("1: {number} drops 1-2\n2: {number} Bolt 1-2, Cove 3").building
  expect reading("Floor 2: {if number == "2" { "Suite 2" } else { number }}", building) == [12, 22]
}

test "neither a number nor an “and” makes a tenant on another floor into others" {
  building =
    read_plan("1: Acme 1, Finch & Rowe 2\n2: 201 Acme Labs 1, Finch Ltd 2, Rowe Ltd 3").building
  expect reading("Floor 2: {each("201 - Acme", "Acme, Suite 201", "Finch & Rowe")}", building)
    is none
  expect reading("Floor 2: 201 - Labs, Finch, Rowe", building) == [12, 22, 32]
}
