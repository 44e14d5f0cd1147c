// Says where windows are, in the manager's terms or the crew's.
import ../notation/lines { Fix }
import ./building { Building, Spot, floor_label }
import ./review { Strip }

pub fn count_windows(count: Int) -> Text { count.with_noun("window", "windows") }

// Gives "floor 3" or "floors 9–4, 2–G".
pub fn floors_of(spots: [Spot], building: Building) -> Text {
  floors = Set.of(spots.map(spot => spot.floor))
  runs = building.floors.split_where(floor => not floors.has(floor)).filter_map(run => {
    (top, bottom) = (floor_label(try run.first()), floor_label(try run.last()))
    if run.size == 1 { top } else { "{top}–{bottom}" }
  })

  "{if floors.size == 1 { "floor" } else { "floors" }} {runs.join(", ")}"
}

// Takes numbers that rise.
pub fn runs_of(numbers: [Int]) -> Text {
  runs = List.filled_by(numbers.size, at => at).chunks_by(at => numbers[at] - at).map(run => {
    (first, last) = (numbers[run[0]], numbers[run[run.size - 1]])
    if first == last { "{first}" } else { "{first}–{last}" }
  })

  runs.join(", ")
}

expect runs_of([1, 2, 3, 5, 8, 9]) == "1–3, 5, 8–9"

pub fn describe_order(spots: [Spot], building: Building) -> Text {
  if spots.is_empty() { return "No windows" }
  names = spots.filter_map(spot => building.office_name(spot)).filter(name => not name.is_empty())
  place = "{count_windows(spots.size)} on {floors_of(spots, building)}"
  if names.is_empty() { place } else { "{place}: {Set.of(names).keys().join(", ")}" }
}

pub fn describe_strip(strip: Strip, building: Building) -> Text {
  place = if strip.is_slid() { "Slid to drop" } else { "Drop" }
  var text = "{place} {strip.drop.number}: {count_windows(strip.windows.size)}"
  if not strip.windows.is_empty() { text += " on {floors_of(strip.windows, building)}" }
  if not strip.strays.is_empty() {
    text += ", but there's none on {floors_of(strip.strays, building)}"
  }

  text
}

pub fn describe_fix(fix: Fix) -> Text {
  match fix {
    :read_as(words) => "Read as “{words}”"
    :set_aside => "Set aside"
  }
}
