// Plans the drops that would catch the missed windows.
import ./building { Drop, Spot }

// A drop of the visit, with the missed windows that it's to catch.
pub data Stop { drop: Drop, windows: List<Spot> }

pub data Visit { stops: List<Stop>, out_of_reach: List<Spot> }

pub spec fn is_reached(spot: Spot, drops: [Drop]) -> Bool {
  any drop in drops { drop.first_column <= spot.column <= drop.last_column }
}

pub fn plan_visit(missed: [Spot], drops: [Drop]) -> Visit {
  claim result.stops.map(stop => stop.drop) == drops_to_catch(missed, drops)

  // Every missed window is either caught or out of reach, and never both.
  claim every spot in missed {
    result.out_of_reach.has(spot) != (any stop in result.stops { stop.windows.has(spot) })
  }

  claim every spot: Spot {
    result.out_of_reach.has(spot) == (missed.has(spot) and not is_reached(spot, drops))
  }

  // A missed window goes under the first of the visit's drops that reaches it, and no other.
  claim every at in 0..result.stops.size {
    every spot: Spot {
      result.stops[at].windows.has(spot)
        == (missed.has(spot)
          and result.stops[at].drop.reaches(spot.column)
          and every earlier in 0..at { not result.stops[earlier].drop.reaches(spot.column) })
    }
  }

  // The crew is never sent down a drop that has nothing to clean.
  claim every stop in result.stops { not stop.windows.is_empty() }

  chosen = drops_to_catch(missed, drops)
  var stops = List<Stop>(), left = missed.list()
  for done, drop in chosen {
    invariant stops.size == done and every at in 0..done { stops[at].drop == chosen[at] }
    invariant every spot: Spot {
      left.has(spot)
        == (missed.has(spot) and every at in 0..done { not chosen[at].reaches(spot.column) })
    }

    invariant every at in 0..done {
      every spot: Spot {
        stops[at].windows.has(spot)
          == (missed.has(spot)
            and chosen[at].reaches(spot.column)
            and every earlier in 0..at { not chosen[earlier].reaches(spot.column) })
      }
    }

    stops.push(Stop { drop, windows: left.filter(spot => drop.reaches(spot.column)) })
    left = left.filter(spot => not drop.reaches(spot.column))
  }

  Visit { stops, out_of_reach: left }
}

// Returns the drops by number.
pub fn drops_to_catch(missed: [Spot], drops: [Drop]) -> List<Drop> {
  claim every drop in result { drops.has(drop) }
  claim every spot in missed { is_reached(spot, result) == is_reached(spot, drops) }

  // Each has a missed window that none of the others reaches.
  claim every drop in result {
    any spot in missed {
      drop.reaches(spot.column)
        and every other in result { other == drop or not other.reaches(spot.column) }
    }
  }

  claim result.all_distinct(drop => drop)
  claim every at in 1..result.size { result[at - 1].number <= result[at].number }

  pick_drops(missed, drops).map(pick => pick.drop).sorted_by(drop => drop.number)
}

// A drop, and the column that it was picked for.
data Pick { drop: Drop, column: Int }

// Goes from the left. For each missed column that isn't yet caught, it takes the drop that reaches
// that one and goes furthest right.
fn pick_drops(missed: [Spot], drops: [Drop]) -> List<Pick> {
  claim every pick in result {
    drops.has(pick.drop)
      and pick.drop.reaches(pick.column)
      and any spot in missed { spot.column == pick.column }
  }

  claim every spot in missed {
    not is_reached(spot, drops) or any pick in result { pick.drop.reaches(spot.column) }
  }

  // No drop reaches two of these columns, which is why no visit can be shorter.
  claim every later in 0..result.size {
    every earlier in 0..later {
      every drop in drops {
        not (drop.reaches(result[earlier].column) and drop.reaches(result[later].column))
      }
    }
  }

  columns = Set.of(missed.map(spot => spot.column)).keys().sorted()
  var picks = List<Pick>()
  for at, column in columns {
    invariant every pick in picks {
      columns[..at].has(pick.column) and drops.has(pick.drop) and pick.drop.reaches(pick.column)
    }

    invariant every pick in picks {
      every drop in drops {
        not drop.reaches(pick.column) or drop.last_column <= pick.drop.last_column
      }
    }

    invariant every done in columns[..at] {
      (every drop in drops { not drop.reaches(done) })
        or any pick in picks { pick.drop.reaches(done) }
    }

    // Each column is past the end of every earlier pick, and so of any drop that reaches its
    // column.
    invariant every later in 0..picks.size {
      every earlier in 0..later { picks[earlier].drop.last_column < picks[later].column }
    }

    if picks.any(pick => pick.drop.reaches(column)) { continue }
    drop = drops.filter(it => it.reaches(column)).max_by(it => it.last_column) else continue
    picks.push(Pick { drop, column })
  }

  picks
}

pub proof fn no_visit_has_fewer_drops(missed: [Spot], drops: [Drop], other_visit: [Drop]) {
  require every drop in other_visit { drops.has(drop) }
  require every spot in missed { not is_reached(spot, drops) or is_reached(spot, other_visit) }
  claim drops_to_catch(missed, drops).size <= other_visit.size

  // The other visit needs a different drop for each column that a drop was picked for.
  picks = pick_drops(missed, drops)
  prove every pick in picks {
    any drop in other_visit { drop.reaches(pick.column) }
  }

  pigeonhole(picks, pick => drop_for(pick, other_visit), other_visit)
}

spec fn drop_for(pick: Pick, visit: [Drop]) -> Drop {
  visit.first_where(drop => drop.reaches(pick.column)) else pick.drop
}

// A visit that catches as many windows must catch the same ones, since no others can be reached.
pub proof fn catching_as_many_catches_all(missed: [Spot], drops: [Drop], visit: [Drop]) {
  require every drop in visit { drops.has(drop) }

  spec caught = missed.count(spot => is_reached(spot, visit))
  spec reachable = missed.count(spot => is_reached(spot, drops))
  claim caught <= reachable
  claim caught < reachable
    or every spot in missed { not is_reached(spot, drops) or is_reached(spot, visit) }

  if not missed.is_empty() {
    catching_as_many_catches_all(missed[..missed.size - 1], drops, visit)
  }
}
