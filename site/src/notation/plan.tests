fn offices_in(text: Str) -> List<Text> {
  read_plan(text).building.offices
    .map(it => "{it.floor}|{it.name}|{it.first_column}|{it.last_column}")
}

fn problems_in(text: Str) -> List<Text> { read_plan(text).lines.filter_map(line => line.problem()) }

expect offices_in("Floor 2: Suite 201 1-5, Stairs 6") == ["2|Suite 201|1|5", "2|Stairs|6|6"]
expect offices_in("Floors 1, 3: Studio 3 drops 4 to 2;") == ["3|Studio 3|2|4", "1|Studio 3|2|4"]
expect offices_in("G: 1 - 4\n1: Unit D 2") == ["1|Unit D|2|2", "0||1|4"]
expect offices_in("").is_empty()

test "a line that overlaps an earlier one adds nothing" {
  text = "1: Acme 1-3\n1-2: Bolt 3-4"
  expect offices_in(text) == ["1|Acme|1|3"]
  expect problems_in(text) == ["Floor 1, drop 3 is already part of another office."]
}

test "a line that can't be read says why" {
  line = each(
    "Acme 1-5",
    "2:",
    "2: Acme",
    "2: Acme 0-3",
    "2: Acme 1-151",
    "201: A 1",
    "2-roof: A 1",
    "1-5 except 3: A 1",
    "2: A 1-3 (and 5)",
  )
  expect offices_in(line).is_empty() and problems_in(line).size == 1
}

expect offices_in("Floor 2: Acme 1-3 and 5-6").is_empty()

test "a line that's read has every window that it gives, however its offices are parted" {
  (first, count) = each(
    ("Acme 1-3", 3),
    ("201 Acme 1 to 3", 3),
    ("1 - 3", 3),
    ("Acme 1 & 2", 2),
    ("Acme 1 2 3", 3),
  )
  second = each("5-6", "Bolt 5-6", "Suite 202 5-6")
  gap = each(", ", "; ", " ", "\t", " and ", " + ", ". ", " / ", " | ")
  plan = read_plan("Floor 2: {first}{gap}{second}")
  is_read = plan.lines[0].problem() is none
  expect plan.building.windows().size == if is_read { count + 2 } else { 0 }
  if first == "Acme 1-3" and gap is ", " | "; " { expect is_read == (second != "5-6") }
}

expect offices_in("2: Stairs 1 # was 4").is_empty()

test "numbers that aren't like columns stay in a name" {
  name = each("Suites 1-2", "Units 3 & 4", "101-102 Acme", "24/7 Gym", "7-Eleven", "1 - Acme")
  expect offices_in("1: {name} 5-6") == ["1|{name}|5|6"]
}

expect offices_in("1: Unit F 1-2, Unit L 3-4") == ["1|Unit F|1|2", "1|Unit L|3|4"]

expect offices_in("1: Acme {each("-", "–", "—")} 1-3") == ["1|Acme|1|3"]

expect offices_in("Floor 1: Suite 101 - 1-3, Suite 102 - 4").is_empty()

test "an office's number never widens the building" {
  name = each("Suite 102", "Room 102", "Acme 102", "102")
  ending = each("", " 4", " - 4", " – 4-5", ": 4", ", Acme 4", " drops 4 - 5")
  expect read_plan("1: {name}{ending}").building.column_count <= 5
}

expect offices_in("1: Acme {each("101-102", "101 - 102", "101 to 102")}") == ["1|Acme|101|102"]
expect offices_in("1: Stairs drop 102") == ["1|Stairs|102|102"]

expect problems_in("Floor 1: Acme 1-3, 5-6") == [
  "“5-6” could be more of Acme, or have no office. Write “Acme 5-6”, or give it a line of its own.",
]

expect offices_in("Floor 1: Acme 1-3\nFloor 1: 5-6") == ["1|Acme|1|3", "1||5|6"]

test "columns with no name are refused after a named office, and read before one" {
  (named, gap) = (each("Acme 1-3", "101 1", "Acme 1, Stairs 2"), each(", ", "; "))
  for bare in ["5", "5-6", "6 to 5", "drops 5-6", "- 5"] {
    for line in [
      "{named}{gap}{bare}",
      "9{gap}{named}{gap}{bare}, Bolt 8",
      "{named}{gap}and {bare}",
    ] {
      expect (line, offices_in("1: {line}")) == (line, [])
    }

    expect problems_in("1: 9{gap}{bare}{gap}{named}").is_empty()
  }
}

expect offices_in("Ground: 1-5, and 8-12") == ["0||1|5", "0||8|12"]

test "an “and” before bare columns changes nothing, however it's spelled" {
  (before, columns) = (each("1-5", "1, 3-4", "Acme 1-5"), each("8", "8-12", "columns 8 to 12"))
  for joint in [", and ", "; AND ", ", & ", ", + "] {
    for after in ["", ", Bolt 13"] {
      expect offices_in("G: {before}{joint}{columns}{after}")
        == offices_in("G: {before}, {columns}{after}")
    }
  }
}
