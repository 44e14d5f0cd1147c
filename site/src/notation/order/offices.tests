import ../../rules/helpers { marlowe_tally }
import ../order_helpers { columns_named, marlowe, marlowe_count, reading, refusal, small }

test "an office can be ordered by its number or any part of its name" {
  line = each(
    "Floor 2: 202",
    "2\tAll Saints",
    "Floor 2, saints, all windows",
    "Suite 202",
    "202: all",
    "Floor 2: all of suite 202",
  )
  expect reading(line, small) == [42, 52, 62]
}

expect reading("G: CAFÉ, café", small) == [10, 20]

expect marlowe_tally("Floor 7: 701, Tidewater windows 1-2").ordered.size == 6

test "an office that runs into another is refused, unless a comma or “and” parts them" {
  expect marlowe_count("Suite 701 - Tidewater") is none
  expect marlowe_count("Suite 701: Tidewater") is none
  expect marlowe_count("Suite 701 Northwind") is none
  expect marlowe_count("Floor 4: Pixel Dental") is none
  expect marlowe_count("Floor 7: all except 701 Tidewater") is none
  expect marlowe_count("Suite 701 - Orchid") == 4
  expect marlowe_count("Suite 701 - Orchid - windows 1-2") == 2
  expect marlowe_count("701, Tidewater") == 8
  expect marlowe_count("Floor 7: Orchid & Tidewater") == 8
  expect marlowe_count("Suites 701 702") == 8
}

// Each is one of floor 4's offices, and the ways to name it by its number and otherwise.
const fourth_floor: List<(Text, List<Text>, List<Text>)> = [
  ("401 Juniper Dental", ["401", "Suite 401"], ["Juniper", "Dental", "401 Juniper Dental"]),
  ("402 Pixel Forge", ["402", "room 402"], ["Pixel Forge", "Suite 402 - Pixel", "Forge 402"]),
  ("Servers", [], ["Servers", "the servers"]),
]

test "two offices need a comma or “and” between them, unless both are given by number alone" {
  ((one, numbers, names), (other, other_numbers, other_names)) =
    (each(fourth_floor), each(fourth_floor))
  if one == other { return }
  start = each("Floor 4: ", "Floors 3-4 except ", "Floor 4: stairs, ")
  for first in numbers + names {
    for second in other_numbers + other_names {
      both = reading("{start}{first}, {second}", marlowe)
      expect both is not none and reading("{start}{first} and {second}", marlowe) == both
      for gap in [" ", "-", " - ", " – ", ": ", "\t", " (east) ", " in "] {
        line = "{start}{first}{gap}{second}"
        if numbers.has(first) and other_numbers.has(second) {
          expect (line, reading(line, marlowe)) == (line, both)
        } else {
          why = refusal(line, marlowe)
          expect (line, why.contains(one) and why.contains(other)) == (line, true)
        }
      }
    }
  }
}

test "a number beside the wrong name is refused with both, on a line with no floor too" {
  gap = each(" ", "-", " - ", ": ", "\t")
  for line in ["Suite 701{gap}Tidewater", "Tidewater{gap}Suite 701", "Tidewater{gap}701"] {
    expect refusal(line, marlowe).contains("701 Orchid Health")
    expect refusal(line, marlowe).contains("702 Tidewater")
  }
}

test "a letter may be part of an office's number" {
  expect columns_named("2A 1, 2B 2, 2C 3", "L1: 2A 2C") == [1, 3]
  expect columns_named("Unit A 1, Unit B 2, Unit C 3", "L1: Unit A\tUnit C") == [1, 3]
  expect columns_named("2A 1, 3B 2", "L1: 2B") is none
  expect columns_named("101 Acme Labs 1, 102 Bolt 2", "L1: Labs Acme") == [1]
}
