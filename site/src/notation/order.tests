import ../rules/helpers { codes, marlowe_tally, tally_of }
import ../rules/job { Job, Pasted }
import ../rules/lists { read_lists }
import ./order_helpers {
  annex, columns_named, dashes, marlowe, marlowe_count, on_floors, reading, refusal, small,
  windows_ordered,
}
import ./plan { read_plan }

test "a line that could mean two things isn't guessed at" {
  line = each(
    "Floor 2:",
    "Floor 2, 3",
    "Floor 3: studio",
    "Floor 3: 2",
    "Floor 2: 4 windows",
    "Floor 2: all 6",
    "Floor 2: Finch and Rowe 2, 202",
    "Floor 2: all plus stairs",
    "Floor 2: all except",
    "Floor 2: 201 except window 1, 202",
    "Floor 2: all (not the stairs)",
    "Floor 2: 201?",
    "Floor 2: 201 next month",
    "Not floor 2",
    "Floor 2: 201, floor 3",
    "Suite",
    "Suite 999",
    "999",
    "Floor 2: windows",
    "Floor 2: windows 1-2 of All Saints",
    "Floor 2 (Finch)",
    "Floor 2 except 202 but not window 1",
    "Floor 2: windows 2 to top",
    "Nobody, Suite 201",
  )
  expect reading(line, small) is none
}

expect refusal("Floor 4: all", small) == "This building has no floor 4."
expect refusal("Hi Dana,", small) == "Start with a floor, as in “Floor 3: all”."
expect refusal("G: Bakery", small) == "No office there is called “bakery”. Try Café, Shop."
expect refusal("G: Shop window 3", small) == "The windows there are numbered from 1 to 2."

const pieces: List<Text> = [
  "floor", "2", "3", "0", "202", "G", "roof", ":", "-", "to", ",", "all", "except", "windows",
  "suite", "stairs",
]

test "whatever a line says, it orders only windows that the building has" (picks: List<u8>) {
  line = "Floor 2 " + picks.first_items(6).map(pick => pieces[Int(pick) % pieces.size]).join(" ")
  spots = windows_ordered(line, small) catch _ { return }
  expect spots.all(spot => small.has_window(spot))
}

test "an office that's given by number and name is named once" {
  order = each(
    "Suite 701 - Orchid Health - windows 1-2",
    "Floor 7: Orchid Health, Suite 701, windows 1-2",
    "7\t701\tOrchid Health\t1-2",
    "Orchid Health - Suite 701 - windows 1-2",
  )
  tally = marlowe_tally(order, log: "Drops 4-7: 7")
  expect codes(tally.cleaned.keys()) == [47, 57] and codes(tally.extra.keys()) == [67, 77]
}

expect codes(marlowe_tally("Floor 7: all except 701 - Orchid Health - window 1").ordered.keys())
  == [57, 67, 77, 87, 97, 107, 117, 127]

test "an office's number and name together order just what either would alone" {
  office = marlowe.offices[each(0..marlowe.offices.size)]
  (digits, some(whole_name)) = office.name.cut(' ') else return
  if digits.to_int() is none { return }

  (number, name) = (each("", "Suite ") + digits, each(whole_name, whole_name.cut(' ').0))
  (ending, count) = each(("", office.windows().size), (" - window 1", 1), ("\t1-2", 2))
  named = office.windows()[..count]
  others = marlowe.windows().filter(spot => spot.floor == office.floor and not named.has(spot))

  var namings: List<Text> = [number, name]
  for gap in [" ", " - ", "-", " – ", ", ", "\t"] {
    namings += ["{number}{gap}{name}", "{name}{gap}{number}"]
  }

  for naming in namings {
    expect reading("Floor {office.floor}: {naming}{ending}", marlowe) == codes(named)
    expect reading("Floor {office.floor} except {naming}{ending}", marlowe) == codes(others)
  }
}

test "a small number beside its name is the office's, unless it could be a window" {
  expect reading("Floor 1: 1 - Acme - window 3, Suite 2 - Bolt - window 2", annex) == [31, 61]
  expect reading("Floor 1: 1 - Acme - window 3, 2 - Bolt - window 2", annex) is none
  expect reading("Floor 1: Acme, Suite 1, windows 3-4", annex) == [31, 41]
  expect reading("Floor 1: Acme 1, 3-4", annex) is none
  expect reading("Floor 1: Bolt 1, Acme", annex) is none
}

expect reading("Floor 1: Suite 2, Labs", annex) == [51, 61, 71]
expect reading(each("Orchid Health", "Orchid Health, Suite 702"), marlowe) is none

expect reading("Floor 1: Unit D", read_plan("1: Unit C 1, Unit D 2").building) == [21]

test "an office keeps the name that the building gives it, and is ordered by that name" {
  var names: List<Text> = ["Next Level", "Trading Floor", "Mr Clean", "Plug In", "Post Room"]
  for letter in "ABCDEFGHIJKLMNOPQRSTUVWXY".chars { names += ["Unit {letter}", "Suite {letter}"] }
  name = each(names)
  building = read_plan("1: {name} {each("1-2", "drops 1 to 2")}, Unit Z 3-4").building
  expect building.offices[0].name == name
  expect reading("Floor 1: {name}", building) == [11, 21]
  expect reading("Floor 1: {name} window 2", building) == [21]
  expect reading("Floor 1 except {name}", building) == [31, 41]
}

fn count_unread(plan: Str, order: Str) -> Int {
  read_lists(Job(Pasted { plan, order })).unreadable_count()
}

expect count_unread("7: Sun Life 1-4", "7 Sun") == 1

test "a line that can order an office is never passed over as a remark" {
  name = each("Sun", "May", "August", "PM", "Morning")
  plan = "7: 701 {name} Partners 1-4, Bolt 5"
  for number in ["7", "7th", "701"] {
    for gap in [" ", ", ", ": ", "\t", " - "] {
      for order in ["{number}{gap}{name}", "{name}{gap}{number}"] {
        lists = read_lists(Job(Pasted { plan, order }))
        if reading(order, lists.building) is none { continue }
        expect (order, lists.order[0].reading) is not (_, :remark)
        if number == "701" { expect lists.order[0].items().size == 4 }
      }
    }
  }

  expect count_unread(plan, "7 June\n8 {name}\nThu 7 Jan 2027") == 0
}

fn acme_count(line: Str) -> Int? {
  reading(line, read_plan("Floor 1: Acme 1-3, Acme Labs 5-6, Mr Clean 7-8").building)?.size
}

test acme_count {
  "Floor 1: Acme"                => 3
  "Floor 1: Acme Labs"           => 2
  "Floor 1: all except Acme"     => 4
  "Floor 1: all except Mr Clean" => 5
}

// Each of these is part of another, or has words that the notation uses or passes over.
const awkward_names: List<Text> = [
  "Acme", "Acme Labs", "Acme Labs Europe", "Labs", "Big Acme", "Acme & Sons", "Acme Window Co",
  "Acme Clean", "Clean Acme", "Acme Only", "Mr Clean", "Mr. Smith", "Bank", "Bank of Acme",
  "The Loft", "Loft Bar", "Complete Windows", "All Clean", "Skip Hire", "Not Only Books", "Office",
  "Clean", "D", "May", "May Day", "Studio", "Studio 9",
]

test "an office's whole name means that office, whatever its neighbor is called" {
  (name, number) = (each(awkward_names), each("", "101 "))
  for other in awkward_names.filter(it => it != name) {
    building = read_plan("1: {number}{name} 1-2, {other} drops 3-4, Bolt 5").building
    ways: List<(Text, List<Int>)> = [
      ("Floor 1: {name}", [11, 21]),
      ("Floor 1 - {name} window 2", [21]),
      ("Floor 1: {name} and Bolt", [11, 21, 51]),
      ("Floor 1: {other}, {name}", [11, 21, 31, 41]),
      ("Floor 1: all except {name}", [31, 41, 51]),
      ("Floor 1, skip Bolt, {name}", [31, 41]),
      ("Please clean floor 1: all", [11, 21, 31, 41, 51]),
      ("Floor 1: clean Bolt only", [51]),
    ]
    for (line, wanted) in ways {
      expect (other, line, reading(line, building)) == (other, line, some(wanted))
    }
  }
}

test columns_named {
  "Acme 1, Labs 2, Acme Labs 3", "L1: Acme Labs"               => [3]
  "Acme 1, Acme Labs Europe 2", "L1: Acme Labs"                => [2]
  "Finch 1, Finch & Rowe Legal 2", "L1: Finch & Rowe"          => [2]
  "Finch 1, Rowe 2, Finch & Rowe Legal 3", "L1: Finch & Rowe"  => [1, 2]
  "Acme Labs 1, Acme Legal 2", "L1: Acme"                      => none
  "Suite 101 Acme 1, Acme 102 2, Acme Labs 3", "L1: Acme"      => [1, 2]
  "101 Acme 1, 102 Acme Clean 2", "Acme Clean, Suite 102"      => [2]
  "Mr Clean 1, Mr Clean Express Ltd 2", "L1: Mr Clean Express" => [2]
  "Mr Clean 1, Bolt 2", "L1: skip Mr Clean, clean Bolt"        => none
  "101-103 1, 102 Bolt 2", "L1: 101-103"                       => [1]
  "1 1-2, 2 3-4", "L1: 2"                                      => [3, 4]
  "1 1-2, 2 3-4", "L1: 2, 3"                                   => none
}

test "several dots between floors, windows or offices aren't taken for a comma" {
  dots = each("... ", " .. ", " . . . ", ", ..., ", "…")
  for line in [
    "Floor 1{dots}3-4",
    "Floors 1-9 except 3{dots}5",
    "Floors 1-9 except the 3rd floor{dots}the 5th floor",
    "Floor 7: Orchid windows 1{dots}3",
    "Floor 4: 401{dots}403",
  ] {
    expect (line, reading(line, marlowe)) is (_, none)
  }
}

expect marlowe_count(each("Floor 7... 701", "Floor 7... Orchid...", "701... 1-4")) == 4

expect count_unread("7: Sun Life 1-4", "Please clean Sun") == 1

test marlowe_count {
  "Suite 401 - Suite 403"                     => 12
  "Suite 401-Suite 403"                       => 12
  "Floor 4: all except suite 401 - suite 403" => 3
}

test columns_named {
  "2A 1-2, 2B 3-4, 2C 5-6", "L1: 2A - 2C" => none
  "2A 1-2, 2B 3-4, 2C 5-6", "L1: 2A, 2C"  => [1, 2, 5, 6]
}

test "a range of suites has all of its offices, however its ends and its middle are spelled" {
  (a, b) = each((401, 403), (403, 401))
  inside = codes(on_floors(4, 4).filter(spot => spot.column != 8 and spot.column <= 13))
  for first in ["", "Suite ", "suites ", "Room #"] {
    for middle in dashes + [" to ", " thru "] {
      for second in ["", "Suite ", "rm. "] {
        range = "{first}{a}{middle}{second}{b}"
        for line in [range, "Floor 4: {range}"] {
          expect (line, reading(line, marlowe)) == (line, some(inside))
        }

        line = "Floor 4: all except {range}"
        expect (line, reading(line, marlowe)) == (line, some([84, 144, 154]))
      }
    }
  }
}

test "a range of offices is never read as just its two ends, whatever they're called" {
  (offices, firsts, lasts) = each(
    ("2A 1, 2B 2, 2C 3", "2A|Suite 2A|A", "2C|Suite 2C|C"),
    ("2D 1, 2E 2, 2F 3", "2D|Suite 2D", "2F|Suite 2F"),
    ("Unit A 1, Unit B 2, Unit C 3", "Unit A|A", "Unit C|C"),
    ("201 Acme 1, 202 Bolt 2, 203 Cove 3", "201|201 Acme|Acme|Acme 201", "203|203 Cove|Cove"),
    ("Acme 201 1, Bolt 202 2, Cove 203 3", "201|Acme 201", "203|Suite 203|Cove 203"),
    ("201 Acme 1, 202 Bolt 2, 203 Acme 3", "201|201 Acme|201 - Acme", "203|203 Acme"),
  )
  building = read_plan("1: {offices}, Dune 4").building
  for middle in dashes + [" to "] {
    for first in firsts.split('|') {
      for last in lasts.split('|') {
        line = "Floor 1: {first}{middle}{last}"
        expect (line, reading(line, building)) is not (_, some([11, 31]))
        expect (line, reading(line.replace(":", " except"), building)) is not (_, some([21, 41]))
      }
    }
  }
}

test "a name that begins with “skip” is an office on its own floor, and is refused on another" {
  building =
    read_plan("Floor 1: Skip Hire 1-2, Bolt 3-4\nFloor 2: Cove 1-2, Hire Shop 3-4").building
  expect reading("Floor 1: Skip Hire", building) == [11, 21]
  expect refusal("Floor 2: Skip Hire", building)
    == "Skip Hire is on floor 1. For another office, give its whole name."
  expect reading("Floor 2: all except Hire Shop", building) == [12, 22]
}

fn two_acmes_count(line: Str) -> Int? {
  reading(
    line,
    read_plan("Floor 1: Acme 1-3, Acme Labs 4-6\nFloor 2: Acme Labs 1-6").building,
  )?.size
}

test two_acmes_count {
  "Floor 2: Acme"    => none
  "Floors 1-2: Acme" => 3
  "Floor 2: Labs"    => 6
}

test "an office's whole name never means another tenant, on a floor where it isn't" {
  (name, number) = (each(awkward_names), each("", "101 "))
  for other in awkward_names.filter(it => it != name) {
    building = read_plan("1: {number}{name} drops 1-2\n2: 201 {other} drops 1-2, Bolt 3").building
    expect reading("Floor 2: {other}", building) == [12, 22]

    // A name such as Clean is nothing but a word of the notation, where it's no office's.
    if name is "Clean" | "Office" { continue }
    for line in ["Floor 2: {name}", "Floor 2: Bolt, {name}", "Floor 2: all except {name}"] {
      expect (other, line, reading(line, building)) == (other, line, none)
    }
  }
}

test "an office is still known by its number, if that's all of an office's name on another floor" {
  number = each("2", "Suite 2", "2A", "Unit A")
  building = read_plan("1: {number} drops 1-2\n2: {number} Bolt 1-2, Cove 3").building
  expect reading("Floor 2: {if number == "2" { "Suite 2" } else { number }}", building) == [12, 22]
}

test "neither a number nor an “and” makes a tenant on another floor into others" {
  building =
    read_plan("1: Acme 1, Finch & Rowe 2\n2: 201 Acme Labs 1, Finch Ltd 2, Rowe Ltd 3").building
  expect reading("Floor 2: {each("201 - Acme", "Acme, Suite 201", "Finch & Rowe")}", building)
    is none
  expect reading("Floor 2: 201 - Labs, Finch, Rowe", building) == [12, 22, 32]
}

const gym_house = """
  Floor 3: 301 Acme 1-3, 350 Bolt 4-6, 380 Cove 7-9
  Floor 5: 501 Fitness 360 1-4, 502 Dune 5-9
  """

test "a number in a tenant's name isn't a suite's" {
  tally = tally_of(gym_house, "Suites 301-380", log: "Drops 1-9: all")
  expect tally.to_bill() == 9 and tally.extra.size == 9
  expect tally_of(gym_house, "Floors 3-5 except suites 350-380", log: "Drops 1-9: all").to_bill()
    == 12
  expect reading("Suite 360", read_plan(gym_house).building) is none
  expect tally_of(gym_house, "Floor 5: Fitness 360").ordered.size == 4
}

expect tally_of("Floor 5: Acme 501 1-4, Bolt 502 5-8", "Suites 501-502").ordered.size == 8

test "an office that begins with its number is ordered by that one, whatever others its name has" {
  (word, gap) = (each("", "Suite ", "Room #"), each(" ", " - "))
  tenant = each("Fitness _", "_ Fitness", "Studio _ West", "_-Eleven", "Suite _ Design", "A_")
  suites: List<Int> = [210, 220, 230, 240]
  for number in [200, 210, 215, 220, 240] {
    name = tenant.replace("_", "{number}")
    plan = "1: 210 Acme 1, 220 Bolt 2, {word}230{gap}{name} column 3, 240 Cove 4"
    building = read_plan(plan).building
    expect reading("Floor 1: {name}", building) == [31]

    // "Suite 230 - 210 Fitness" may begin with a range.
    may_be_range = suites.has(number) and (tenant.starts_with("_") or tenant.starts_with("Suite"))
    with_name = reading("Suite 230 - {name}", building)
    expect with_name == [31] or (may_be_range and with_name is none)
    for low in suites + [number] {
      for high in (suites + [number]).filter(it => it >= low) {
        line = if low == high { "Suite {low}" } else { "Suites {low}-{high}" }
        inside = [1, 2, 3, 4].filter(column => low <= suites[column - 1] <= high)
        wanted: List<Int>? = if suites.has(low) and suites.has(high) {
          inside.map(it => it * 10 + 1)
        } else {
          none
        }

        expect (plan, line, reading(line, building)) == (plan, line, wanted)
      }
    }
  }
}

// Tenants can differ by just a number in their names, and an office can be several suites.
test columns_named {
  "501 Studio 54 1-2, 502 Studio 60 3-4", "L1: Studio"     => none
  "501 Studio 54 1-2, 502 Studio 60 3-4", "L1: Studio 60"  => [3, 4]
  "501 24 Fitness 1-2, 502 360 Fitness 3-4", "L1: Fitness" => none
  "501 Studio 54 1-2, 502 Studio 54 3-4", "L1: Studio"     => [1, 2, 3, 4]
  "101-102 Acme 1, 103 Bolt 2, 104 Cove 3", "102-103"      => [1, 2]
  "Units 103 & 104 Acme 1, 105 Bolt 2", "Unit 104"         => [1]
}
