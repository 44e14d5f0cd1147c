// Plans the drops that would catch the missed windows.
import ./building { Spot }

// Returns the drops from left to right.
pub fn drops_to_catch(missed: [Spot]) -> List<Int> {
  claim every spot in missed { result.has(spot.column) }

  // The crew is never sent down a drop that has nothing to clean.
  claim every drop in result {
    any spot in missed { spot.column == drop }
  }

  claim result.all_distinct(drop => drop)

  Set.of(missed.map(spot => spot.column)).keys().sorted()
}

pub proof fn no_visit_has_fewer_drops(missed: [Spot], other_visit: [Int]) {
  require every spot in missed { other_visit.has(spot.column) }
  claim drops_to_catch(missed).size <= other_visit.size

  pigeonhole(drops_to_catch(missed), drop => drop, other_visit)
}

test "one drop catches every missed window in its column" {
  missed = [
    Spot { floor: 2, column: 7 },
    Spot { floor: 2, column: 3 },
    Spot { floor: 9, column: 7 },
  ]
  expect drops_to_catch(missed) == [3, 7]
  expect drops_to_catch([]).is_empty()
}
