// Buildings, and ways to read a line of the order in them. Windows are given as `codes` writes
// them.
import ../rules/building { Building, Spot }
import ../rules/helpers { codes }
import ../sample
import ./office_names { Directory }
import ./order { read_order_line }
import ./plan { read_plan }

const layout = """
  3: 301 Kite Studio 2-3, Studio 2 4-5
  2: 201 Finch & Rowe 1-2, Stairs 3, 202 All Saints 4-6
  1: Northwind 1-2, Stairs 3, Northwind 4-6
  G: Café 1-2, Shop 5-6
  """

pub const small = read_plan(layout).building

pub const marlowe = read_plan(sample.marlowe_house.plan).building

// These offices' numbers are those of floors and windows too.
pub const annex =
  read_plan("1: 1 Acme 1-4, 2 Bolt Labs 5-6, Labs 7\n2: 5 Cove 1-7\n3: 1-7").building

pub const dashes: List<Text> = ["-", " - ", "- ", " -", " – ", "--", " -- ", " - - "]

pub fn windows_ordered(line: Str, building: Building) -> List<Spot> {
  read_order_line(line, building, Directory(building.offices))
}

// Gives none for a line that can't be read.
pub fn reading(line: Str, building: Building) -> List<Int>? {
  codes(windows_ordered(line, building) catch _ { return none })
}

pub fn refusal(line: Str, building: Building) -> Text {
  spots = windows_ordered(line, building) catch it { return it.why }
  "It ordered {spots.size}."
}

pub fn marlowe_count(line: Str) -> Int? { reading(line, marlowe)?.size }

pub fn columns_named(offices: Str, line: Str) -> List<Int>? {
  (try reading(line, read_plan("1: {offices}").building)).map(code => code / 10)
}

pub fn on_floors(low: Int, high: Int) -> List<Spot> {
  marlowe.windows().filter(spot => low <= spot.floor <= high)
}
