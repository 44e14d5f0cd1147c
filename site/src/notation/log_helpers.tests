// Buildings, and ways to read a line of the log in them.
import ../rules/building { Building, Spot }
import ../rules/helpers { codes }
import ../sample
import ./crew_log { read_log_line }
import ./plan { read_plan }

// Drop 1 has floors 1 to 3, and drops 2 and 3 go up to 6. There's no floor 4.
pub fn tower() -> Building { read_plan("1-3: 1-3\n5-6: 2-3").building }

pub const marlowe = read_plan(sample.marlowe_house.plan).building

// Floor 2 has no window in column 2, and floor 3 has none in columns 1 to 3. There's no drop 3.
pub const rigged = read_plan("""
  1: 1-6
  2: 1, 3-6
  3: 4-6
  Drops 1-2: columns 1-6
  Drop 4: columns 3-4
  """).building

pub fn spots_logged(line: Str, building: Building) -> List<Spot> {
  read_log_line(line, building).flat_map(it => it.logged_at(it.noted_drop, building))
}

// Writes each spot as its column and then its floor, so 25 is column 2, floor 5.
pub fn logged(line: Str) -> List<Int> {
  spots = spots_logged(line, tower())
  spots.map(spot => spot.column * 10 + spot.floor)
}

pub fn logged_on_marlowe(line: Str) -> List<Int> { codes(spots_logged(line, marlowe)) }

pub fn logged_on_rigged(line: Str) -> List<Int> { codes(spots_logged(line, rigged)) }

pub fn drops_in(line: Str) -> List<Int> {
  read_log_line(line, marlowe).map(it => it.noted_drop.number).sorted()
}

pub fn is_read(line: Str, building: Building) -> Bool {
  _ = read_log_line(line, building) catch _ { return false }
  true
}

pub fn refusal(line: Str, building: Building) -> Text {
  spots = spots_logged(line, building) catch it { return it.why }
  "It logged {spots.size}."
}
