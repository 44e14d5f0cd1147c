// Which windows one trip down a drop cleans, wherever it's hung.
import ../notation/phrase { Span }
import ./building { Building, Drop, Spot }

// One trip down the rope. Its floors stay as they were written, since "all" means other floors
// once it has been slid to a taller drop.
pub data Descent {
  noted_drop: Drop,
  floors: List<Span>,
  skips: List<Span>,
  // The windows that the skip names, counted from the drop's left. With none, it takes them all.
  skipped_places: List<Span>,
  skip_note: Text,
  // The line's notes, apart from the skip's reason.
  notes: List<Text>,
}

// Whether a descent that's made at this drop cleans a window at this spot.
pub spec fn cleans(descent: Descent, drop: Drop, spot: Spot, building: Building) -> Bool {
  building.has_window(spot)
    and drop.first_column <= spot.column <= drop.last_column
    and is_among(spot.floor, descent.floors)
    and not (is_among(spot.floor, descent.skips)
      and is_taken(
        descent.skipped_places,
        building.windows_between(spot.floor, drop.first_column, spot.column),
        building.windows_between(spot.floor, drop.first_column, drop.last_column),
      ))
}

// A skip takes the windows that it names, or them all if it names none, or one that isn't there.
spec fn is_taken(places: [Span], place: Int, count: Int) -> Bool {
  places.is_empty()
    or (any span in places { span.high is some(high) and high > count })
    or is_among(place, places)
}

spec fn is_among(number: Int, spans: [Span]) -> Bool {
  any span in spans {
    not (span.low is some(low) and number < low) and not (span.high is some(high) and number > high)
  }
}

// What the descent logs if it was made at this drop. Floors that are given by number are logged
// even where the drop has no window, which is a sign that the drop is wrong.
pub fn Descent.logged_at(self, drop: Drop, building: Building) -> List<Spot> {
  claim every spot: Spot {
    (result.has(spot) and building.has_window(spot)) == cleans(self, drop, spot, building)
  }

  claim result.all_distinct(spot => spot)

  var spots = List<Spot>()
  for at, floor in building.floors {
    invariant every spot in spots { building.floors[..at].has(spot.floor) }
    invariant every spot: Spot {
      (spots.has(spot) and building.has_window(spot))
        == (building.floors[..at].has(spot.floor) and cleans(self, drop, spot, building))
    }

    spots.append(@logged_on(floor, drop, building))
  }

  spots
}

fn Descent.logged_on(self, floor: Int, drop: Drop, building: Building) -> List<Spot> {
  claim every spot: Spot {
    (result.has(spot) and building.has_window(spot))
      == (spot.floor == floor and cleans(self, drop, spot, building))
  }

  claim every spot in result { spot.floor == floor }
  claim result.all_distinct(spot => spot)

  if not @floors.any(span => span.has(floor)) { return [] }
  windows = building.windows_at(floor, drop)
  if not windows.is_empty() {
    return windows.filter(spot => not @skips_window(spot, windows))
  }

  is_numbered = @floors.any(span => span.has(floor) and span.ends().size == 2)
  if is_numbered and not @skips_floor(floor) { drop.spots_on(floor) } else { [] }
}

pub fn Descent.skipped_at(self, drop: Drop, building: Building) -> Set<Spot> {
  Set.of(building.floors.filter(floor => @skips_floor(floor)).flat_map(floor => {
    row = building.windows_at(floor, drop)
    row.filter(spot => @skips_window(spot, row))
  }))
}

fn Descent.skips_floor(self, floor: Int) -> Bool { @skips.any(span => span.has(floor)) }

// `row` has the drop's windows on that floor.
fn Descent.skips_window(self, window: Spot, row: [Spot]) -> Bool {
  if not @skips_floor(window.floor) { return false }
  if @skipped_places.is_empty() or @skipped_places.any(span => (span.high else 0) > row.size) {
    return true
  }

  row.find(window) is some(at) and @skipped_places.any(span => span.has(at + 1))
}
