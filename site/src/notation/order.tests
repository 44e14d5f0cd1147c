// These are of the line as a whole. Each part's rules are tested beside it in order/, and those for
// offices' names and for notes are beside office_names.stet, whole_names.stet and notes.stet.
import ../rules/job { Job, Pasted }
import ../rules/lists { read_lists }
import ./order_helpers { marlowe, marlowe_count, reading, refusal, small, windows_ordered }

test "a line that could mean two things isn't guessed at" {
  line = each(
    "Floor 2:",
    "Floor 2, 3",
    "Floor 3: studio",
    "Floor 3: 2",
    "Floor 2: 4 windows",
    "Floor 2: all 6",
    "Floor 2: Finch and Rowe 2, 202",
    "Floor 2: all plus stairs",
    "Floor 2: all except",
    "Floor 2: 201 except window 1, 202",
    "Floor 2: all (not the stairs)",
    "Floor 2: 201?",
    "Floor 2: 201 next month",
    "Not floor 2",
    "Floor 2: 201, floor 3",
    "Suite",
    "Suite 999",
    "999",
    "Floor 2: windows",
    "Floor 2: windows 1-2 of All Saints",
    "Floor 2 (Finch)",
    "Floor 2 except 202 but not window 1",
    "Floor 2: windows 2 to top",
    "Nobody, Suite 201",
  )
  expect reading(line, small) is none
}

expect refusal("Floor 4: all", small) == "This building has no floor 4."
expect refusal("Hi Dana,", small) == "Start with a floor, as in “Floor 3: all”."
expect refusal("G: Bakery", small) == "No office there is called “bakery”. Try Café, Shop."
expect refusal("G: Shop window 3", small) == "The windows there are numbered from 1 to 2."

const pieces: List<Text> = [
  "floor", "2", "3", "0", "202", "G", "roof", ":", "-", "to", ",", "all", "except", "windows",
  "suite", "stairs",
]

test "whatever a line says, it orders only windows that the building has" (picks: List<u8>) {
  line = "Floor 2 " + picks.first_items(6).map(pick => pieces[Int(pick) % pieces.size]).join(" ")
  spots = windows_ordered(line, small) catch _ { return }
  expect spots.all(spot => small.has_window(spot))
}

test "several dots between floors, windows or offices aren't taken for a comma" {
  dots = each("... ", " .. ", " . . . ", ", ..., ", "…")
  for line in [
    "Floor 1{dots}3-4",
    "Floors 1-9 except 3{dots}5",
    "Floors 1-9 except the 3rd floor{dots}the 5th floor",
    "Floor 7: Orchid windows 1{dots}3",
    "Floor 4: 401{dots}403",
  ] {
    expect (line, reading(line, marlowe)) is (_, none)
  }
}

expect marlowe_count(each("Floor 7... 701", "Floor 7... Orchid...", "701... 1-4")) == 4

fn count_unread(plan: Str, order: Str) -> Int {
  read_lists(Job(Pasted { plan, order })).unreadable_count()
}

expect count_unread("7: Sun Life 1-4", "7 Sun") == 1

test "a line that can order an office is never passed over as a remark" {
  name = each("Sun", "May", "August", "PM", "Morning")
  plan = "7: 701 {name} Partners 1-4, Bolt 5"
  for number in ["7", "7th", "701"] {
    for gap in [" ", ", ", ": ", "\t", " - "] {
      for order in ["{number}{gap}{name}", "{name}{gap}{number}"] {
        lists = read_lists(Job(Pasted { plan, order }))
        if reading(order, lists.building) is none { continue }
        expect (order, lists.order[0].reading) is not (_, :remark)
        if number == "701" { expect lists.order[0].items().size == 4 }
      }
    }
  }

  expect count_unread(plan, "7 June\n8 {name}\nThu 7 Jan 2027") == 0
}

expect count_unread("7: Sun Life 1-4", "Please clean Sun") == 1
