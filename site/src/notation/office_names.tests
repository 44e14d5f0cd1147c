import ../rules/helpers { codes, marlowe_tally, tally_of }
import ./order_helpers { annex, columns_named, dashes, marlowe, marlowe_count, on_floors, reading }
import ./plan { read_plan }
import ./tokens { tokenize }

const names: List<Text> = [
  "701 Finch & Rowe Legal",
  "702 Kite Legal",
  "703 All Saints",
  "704 Kite Legal",
]

fn named_by(text: Str) -> List<Text> {
  offices = names.map(name => Office { name, floor: 7, first_column: 1, last_column: 1 })
  mention = Directory(offices).mention(tokenize(text)) else return []
  mention.offices().map(office => office.name)
}

expect named_by(each("701", "finch", "FINCH AND ROWE", "Rowe Legal")) == ["701 Finch & Rowe Legal"]
expect named_by("Kite") == ["702 Kite Legal", "704 Kite Legal"]
expect named_by("704 Kite") == ["704 Kite Legal"]
expect named_by(each("704 - Kite", "Kite Legal, suite 704", "Legal 704")) == ["704 Kite Legal"]
expect named_by(each("Kite, 701", "Kite, 702-704")) == ["702 Kite Legal", "704 Kite Legal"]
expect named_by(each("704-702", "suites 702 - 704")) == names[1..]
expect named_by("all saints") == ["703 All Saints"]
expect named_by(each("all", "and", "Kit", "")).is_empty()

expect named_by("Legal") fails Unreadable {
  why: "That could be 701 Finch & Rowe Legal or 702 Kite Legal.",
}

test "an office that's given by number and name is named once" {
  order = each(
    "Suite 701 - Orchid Health - windows 1-2",
    "Floor 7: Orchid Health, Suite 701, windows 1-2",
    "7\t701\tOrchid Health\t1-2",
    "Orchid Health - Suite 701 - windows 1-2",
  )
  tally = marlowe_tally(order, log: "Drops 4-7: 7")
  expect codes(tally.cleaned.keys()) == [47, 57] and codes(tally.extra.keys()) == [67, 77]
}

expect codes(marlowe_tally("Floor 7: all except 701 - Orchid Health - window 1").ordered.keys())
  == [57, 67, 77, 87, 97, 107, 117, 127]

test "an office's number and name together order just what either would alone" {
  office = marlowe.offices[each(0..marlowe.offices.size)]
  (digits, some(whole_name)) = office.name.cut(' ') else return
  if digits.to_int() is none { return }

  (number, name) = (each("", "Suite ") + digits, each(whole_name, whole_name.cut(' ').0))
  (ending, count) = each(("", office.windows().size), (" - window 1", 1), ("\t1-2", 2))
  named = office.windows()[..count]
  others = marlowe.windows().filter(spot => spot.floor == office.floor and not named.has(spot))

  var namings: List<Text> = [number, name]
  for gap in [" ", " - ", "-", " – ", ", ", "\t"] {
    namings += ["{number}{gap}{name}", "{name}{gap}{number}"]
  }

  for naming in namings {
    expect reading("Floor {office.floor}: {naming}{ending}", marlowe) == codes(named)
    expect reading("Floor {office.floor} except {naming}{ending}", marlowe) == codes(others)
  }
}

test "a small number beside its name is the office's, unless it could be a window" {
  expect reading("Floor 1: 1 - Acme - window 3, Suite 2 - Bolt - window 2", annex) == [31, 61]
  expect reading("Floor 1: 1 - Acme - window 3, 2 - Bolt - window 2", annex) is none
  expect reading("Floor 1: Acme, Suite 1, windows 3-4", annex) == [31, 41]
  expect reading("Floor 1: Acme 1, 3-4", annex) is none
  expect reading("Floor 1: Bolt 1, Acme", annex) is none
}

expect reading("Floor 1: Suite 2, Labs", annex) == [51, 61, 71]
expect reading(each("Orchid Health", "Orchid Health, Suite 702"), marlowe) is none

test "a dash makes a range of offices' numbers, and of no other names" {
  expect marlowe_count("Suite 401 - Suite 403") == 12
  expect marlowe_count("Suite 401-Suite 403") == 12
  expect marlowe_count("Floor 4: all except suite 401 - suite 403") == 3
  expect columns_named("2A 1-2, 2B 3-4, 2C 5-6", "L1: 2A - 2C") is none
  expect columns_named("2A 1-2, 2B 3-4, 2C 5-6", "L1: 2A, 2C") == [1, 2, 5, 6]
}

test "a range of suites has all of its offices, however its ends and its middle are spelled" {
  (a, b) = each((401, 403), (403, 401))
  inside = codes(on_floors(4, 4).filter(spot => spot.column != 8 and spot.column <= 13))
  for first in ["", "Suite ", "suites ", "Room #"] {
    for middle in dashes + [" to ", " thru "] {
      for second in ["", "Suite ", "rm. "] {
        range = "{first}{a}{middle}{second}{b}"
        for line in [range, "Floor 4: {range}"] {
          expect (line, reading(line, marlowe)) == (line, some(inside))
        }

        line = "Floor 4: all except {range}"
        expect (line, reading(line, marlowe)) == (line, some([84, 144, 154]))
      }
    }
  }
}

test "a range of offices is never read as just its two ends, whatever they're called" {
  (offices, firsts, lasts) = each(
    ("2A 1, 2B 2, 2C 3", "2A|Suite 2A|A", "2C|Suite 2C|C"),
    ("2D 1, 2E 2, 2F 3", "2D|Suite 2D", "2F|Suite 2F"),
    ("Unit A 1, Unit B 2, Unit C 3", "Unit A|A", "Unit C|C"),
    ("201 Acme 1, 202 Bolt 2, 203 Cove 3", "201|201 Acme|Acme|Acme 201", "203|203 Cove|Cove"),
    ("Acme 201 1, Bolt 202 2, Cove 203 3", "201|Acme 201", "203|Suite 203|Cove 203"),
    ("201 Acme 1, 202 Bolt 2, 203 Acme 3", "201|201 Acme|201 - Acme", "203|203 Acme"),
  )
  building = read_plan("1: {offices}, Dune 4").building
  for middle in dashes + [" to "] {
    for first in firsts.split('|') {
      for last in lasts.split('|') {
        line = "Floor 1: {first}{middle}{last}"
        expect (line, reading(line, building)) is not (_, some([11, 31]))
        expect (line, reading(line.replace(":", " except"), building)) is not (_, some([21, 41]))
      }
    }
  }
}

const gym_house = """
  Floor 3: 301 Acme 1-3, 350 Bolt 4-6, 380 Cove 7-9
  Floor 5: 501 Fitness 360 1-4, 502 Dune 5-9
  """

test "a number in a tenant's name isn't a suite's" {
  tally = tally_of(gym_house, "Suites 301-380", log: "Drops 1-9: all")
  expect tally.to_bill() == 9 and tally.extra.size == 9
  expect tally_of(gym_house, "Floors 3-5 except suites 350-380", log: "Drops 1-9: all").to_bill()
    == 12
  expect reading("Suite 360", read_plan(gym_house).building) is none
  expect tally_of(gym_house, "Floor 5: Fitness 360").ordered.size == 4
}

expect tally_of("Floor 5: Acme 501 1-4, Bolt 502 5-8", "Suites 501-502").ordered.size == 8

test "an office that begins with its number is ordered by that one, whatever others its name has" {
  (word, gap) = (each("", "Suite ", "Room #"), each(" ", " - "))
  tenant = each("Fitness _", "_ Fitness", "Studio _ West", "_-Eleven", "Suite _ Design", "A_")
  suites: List<Int> = [210, 220, 230, 240]
  for number in [200, 210, 215, 220, 240] {
    name = tenant.replace("_", "{number}")
    plan = "1: 210 Acme 1, 220 Bolt 2, {word}230{gap}{name} column 3, 240 Cove 4"
    building = read_plan(plan).building
    expect reading("Floor 1: {name}", building) == [31]

    // "Suite 230 - 210 Fitness" may begin with a range.
    may_be_range = suites.has(number) and (tenant.starts_with("_") or tenant.starts_with("Suite"))
    with_name = reading("Suite 230 - {name}", building)
    expect with_name == [31] or (may_be_range and with_name is none)
    for low in suites + [number] {
      for high in (suites + [number]).filter(it => it >= low) {
        line = if low == high { "Suite {low}" } else { "Suites {low}-{high}" }
        inside = [1, 2, 3, 4].filter(column => low <= suites[column - 1] <= high)
        wanted: List<Int>? = if suites.has(low) and suites.has(high) {
          inside.map(it => it * 10 + 1)
        } else {
          none
        }

        expect (plan, line, reading(line, building)) == (plan, line, wanted)
      }
    }
  }
}

test "tenants can differ by just a number in their names, and an office can be several suites" {
  expect columns_named("501 Studio 54 1-2, 502 Studio 60 3-4", "L1: Studio") is none
  expect columns_named("501 Studio 54 1-2, 502 Studio 60 3-4", "L1: Studio 60") == [3, 4]
  expect columns_named("501 24 Fitness 1-2, 502 360 Fitness 3-4", "L1: Fitness") is none
  expect columns_named("501 Studio 54 1-2, 502 Studio 54 3-4", "L1: Studio") == [1, 2, 3, 4]
  expect columns_named("101-102 Acme 1, 103 Bolt 2, 104 Cove 3", "102-103") == [1, 2]
  expect columns_named("Units 103 & 104 Acme 1, 105 Bolt 2", "Unit 104") == [1]
}
