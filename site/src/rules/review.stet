// Lays the log over the order, with the owner's adjustments.
import ../notation/crew_log { Descent }
import ../notation/phrase { Span }
import ./adjustments { Adjustments, DescentId }
import ./building { Building, Drop, Spot }
import ./lists { Lists }
import ./return_visit { Visit, drops_to_catch, is_reached, no_visit_has_fewer_drops, plan_visit }
import ./tally { Pass, Tally, is_logged }

// A descent in its place on the facade. Its strays are its whole width on each floor that it logs
// where there's no window.
pub data Strip {
  id: DescentId,
  line_number: Int,
  descent: Descent,
  drop: Drop,
  windows: List<Spot> = [],
  strays: List<Spot> = [],
  skipped: Set<Spot> = Set(),
}

// Whether a descent that's made at this drop cleans a window at this spot.
spec fn cleans(descent: Descent, drop: Drop, spot: Spot, building: Building) -> Bool {
  building.has_window(spot)
    and drop.first_column <= spot.column <= drop.last_column
    and is_among(spot.floor, descent.floors)
    and not (is_among(spot.floor, descent.skips)
      and is_taken(descent.skipped_places, drop, spot, building))
}

// A skip takes the windows that it names, or them all if it names none, or one that isn't there.
spec fn is_taken(places: [Span], drop: Drop, spot: Spot, building: Building) -> Bool {
  row = building.windows_at(spot.floor, drop)
  places.is_empty()
    or (any span in places { span.high is some(high) and high > row.size })
    or is_among(row.count(other => other.column <= spot.column), places)
}

spec fn is_among(number: Int, spans: [Span]) -> Bool {
  any span in spans {
    not (span.low is some(low) and number < low) and not (span.high is some(high) and number > high)
  }
}

pub fn Strip.hung_at(self, drop: Drop, building: Building) -> Strip {
  claim every spot: Spot {
    result.windows.has(spot) == cleans(@descent, drop, spot, building)
  }

  claim result.windows.all_distinct(spot => spot)

  spots = @descent.logged_at(drop, building)
  windows = spots.filter(spot => building.has_window(spot))
  strays = spots.filter(spot => not building.has_window(spot))
  Strip { ..self, drop, windows, strays, skipped: @descent.skipped_at(drop, building) }
}

pub fn Strip.skips(self, spot: Spot) -> Bool { @drop.reaches(spot.column) and @skipped.has(spot) }

pub fn Strip.is_slid(self) -> Bool { @drop.number != @id.noted_drop }

pub fn Strip.is_astray(self) -> Bool { @windows.is_empty() or not @strays.is_empty() }

pub type Review { pub readonly strips: List<Strip>, pub readonly tally: Tally }
  // The tally is of these strips, and of no others.
  claim every spot: Spot {
    (@tally.cleaned.has(spot) or @tally.extra.has(spot)) == is_logged(spot, passes_of(@strips))
  }
  claim every spot: Spot {
    @tally.logged_twice.has(spot) == (any drop: Int { passes_over(@strips, drop, spot) > 1 })
  }

pub fn passes_of(strips: [Strip]) -> List<Pass> {
  claim every pass: Pass {
    result.has(pass) == (any strip in strips {
      strip.drop.number == pass.drop and strip.windows.has(pass.spot)
    })
  }

  strips.flat_map(strip => strip.windows.map(spot => Pass { drop: strip.drop.number, spot }))
}

spec fn passes_over(strips: [Strip], drop: Int, spot: Spot) -> Int {
  passes_of(strips).count(it => it == Pass { drop, spot })
}

pub fn reconcile(lists: Lists, adjustments: Adjustments) -> Review {
  // Whatever has been adjusted, a window is counted just if some line of the order asks for it,
  // and billed just if some descent passes over it too.
  claim every spot: Spot {
    result.tally.ordered.has(spot) == (any line in lists.order { line.items().has(spot) })
  }

  claim every spot: Spot {
    result.tally.cleaned.has(spot)
      == (result.tally.ordered.has(spot) and any strip in result.strips { strip.windows.has(spot) })
  }

  // A line that can't be read orders nothing and logs nothing.
  claim every spot in result.tally.ordered {
    any line in lists.order { line.problem() is none and line.items().has(spot) }
  }

  claim every strip in result.strips {
    any line in lists.log { line.problem() is none and line.number == strip.line_number }
  }

  // Every descent gets one strip, in the log's order, and nothing else gets any.
  claim result.strips.map(strip => (strip.line_number, strip.id.line, strip.descent))
    == lists.log.flat_map(line => line.understood().map(descent => (line.number, line.id, descent)))

  // Each hangs where it was noted, unless its own slide moves it, and cleans what its line says.
  claim every strip in result.strips {
    strip.id.noted_drop == strip.descent.noted_drop
      and strip.drop.number == drop_of(strip.id, adjustments.slides, lists.building)
      and lists.building.drops().has(strip.drop)
  }

  claim every strip in result.strips {
    strip.windows.all_distinct(spot => spot) and every spot: Spot {
      strip.windows.has(spot) == cleans(strip.descent, strip.drop, spot, lists.building)
    }
  }

  // A descent never cleans outside the columns of the drop where it hangs.
  claim every strip in result.strips {
    every spot in strip.windows {
      strip.drop.first_column <= spot.column <= strip.drop.last_column
    }
  }

  // An excuse counts, with its own reason, just if its window was ordered and wasn't cleaned.
  claim every spot: Spot {
    result.tally.excused.has(spot)
      == (adjustments.excuses.has(spot)
        and result.tally.ordered.has(spot)
        and not result.tally.cleaned.has(spot))
  }

  claim every spot, reason in result.tally.excused { adjustments.excuses.get(spot) == reason }

  strips = hang_strips(lists, adjustments.slides)
  ordered = lists.order.flat_map(line => line.items())
  Review { strips, tally: Tally(ordered, passes_of(strips), adjustments.excuses) }
}

spec fn drop_of(id: DescentId, slides: Map<DescentId, Int>, building: Building) -> Int {
  if slides.get(id) is some(number) and building.drops().any(drop => drop.number == number) {
    number
  } else {
    id.noted_drop
  }
}

fn hang_strips(lists: Lists, slides: Map<DescentId, Int>) -> List<Strip> {
  lists.log.flat_map(line => line.items().map(descent => {
    id = DescentId { line: line.id, noted_drop: descent.noted_drop }
    slid_to = slides.get(id) else id.noted_drop

    // The building may have lost that drop since the slide.
    strip_at(id, line.number, descent, lists.building.drop(slid_to), lists.building)
  }))
}

// The descent hangs where it was noted, unless it has been slid.
pub fn strip_at(
  id: DescentId,
  line_number: Int,
  descent: Descent,
  slid_to: Drop?,
  building: Building,
) -> Strip {
  drop =
    slid_to else building.drop(id.noted_drop) else panic("A line with no such drop isn't read.")
  Strip { id, line_number, descent, drop }.hung_at(drop, building)
}

pub fn Review.strips_on(self, line_number: Int) -> List<Strip> {
  @strips.filter(strip => strip.line_number == line_number)
}

// The crew's own reason for skipping a window.
pub fn Review.skip_note(self, spot: Spot) -> Text? {
  skipping = @strips.filter(strip => strip.skips(spot))
  skipping.first_where(strip => not strip.descent.skip_note.is_blank())?.descent.skip_note
}

// The most times that any one drop has cleaned each window.
pub fn Review.times_logged(self) -> Map<Spot, Int> {
  claim every spot: Spot {
    every drop: Int {
      passes_over(@strips, drop, spot) <= (result.get(spot) else 0)
    }
  }

  claim every spot, times in result {
    any drop: Int { passes_over(@strips, drop, spot) == times }
  }

  // The drawing marks a repeat on just the windows that the totals count as logged twice.
  claim every spot: Spot {
    ((result.get(spot) else 0) > 1) == @tally.logged_twice.has(spot)
  }

  var most = Map<Spot, Int>()
  for pass, times in @pass_counts() {
    if times > (most.get(pass.spot) else 0) { most[pass.spot] = times }
  }

  most
}

pub fn Review.pass_counts(self) -> Map<Pass, Int> {
  var counts = Map<Pass, Int>()
  for pass in passes_of(@strips) { counts.increment(pass) }
  counts
}

pub fn Review.return_drops(self, building: Building) -> List<Int> {
  drops_to_catch(@tally.missed.keys(), building.drops()).map(drop => drop.number)
}

pub fn Review.return_visit(self, building: Building) -> Visit {
  claim result.stops.map(stop => stop.drop.number) == @return_drops(building)

  // After the visit, nothing that was ordered is left without a cleaning or a reason, unless it's
  // listed as out of reach.
  claim every spot in @tally.ordered {
    @tally.cleaned.has(spot)
      or @tally.excused.has(spot)
      or result.out_of_reach.has(spot) != (any stop in result.stops { stop.windows.has(spot) })
  }

  claim every spot: Spot {
    result.out_of_reach.has(spot)
      == (@tally.missed.has(spot) and not is_reached(spot, building.drops()))
  }

  // The crew isn't sent back for a window that's cleaned, excused or not ordered, nor down a drop
  // that isn't there or can't reach it.
  claim every stop in result.stops {
    building.drops().has(stop.drop)
      and not stop.windows.is_empty()
      and every spot in stop.windows { @tally.missed.has(spot) and stop.drop.reaches(spot.column) }
  }

  plan_visit(@tally.missed.keys(), building.drops())
}

pub proof fn return_drops_are_fewest(review: Review, building: Building, other_visit: [Drop]) {
  require every drop in other_visit { building.drops().has(drop) }
  require every spot in review.tally.missed {
    not is_reached(spot, building.drops()) or is_reached(spot, other_visit)
  }

  claim review.return_drops(building).size <= other_visit.size

  no_visit_has_fewer_drops(review.tally.missed.keys(), building.drops(), other_visit)
}
