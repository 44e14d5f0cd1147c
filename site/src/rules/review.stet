// Lays the log over the order, with the owner's adjustments.
import ../notation/lines { Line }
import ./adjustments { Adjustments, DescentId }
import ./building { Building, Drop, Spot }
import ./descent { Descent, cleans }
import ./lists { Lists }
import ./return_visit {
  Visit, catching_as_many_catches_all, drops_to_catch, is_reached, no_visit_has_fewer_drops,
  plan_visit,
}
import ./tally { Pass, Tally, is_logged, is_logged_twice }

// A descent in its place on the facade. Its strays are its whole width on each floor that it logs
// where there's no window.
pub data Strip {
  id: DescentId,
  line_number: Int,
  descent: Descent,
  drop: Drop,
  windows: List<Spot> = [],
  strays: List<Spot> = [],
  skipped: Set<Spot> = Set(),
}

pub fn Strip.hung_at(self, drop: Drop, building: Building) -> Strip {
  claim every spot: Spot {
    result.windows.has(spot) == cleans(@descent, drop, spot, building)
  }

  claim result.windows.all_distinct(spot => spot)

  spots = @descent.logged_at(drop, building)
  windows = spots.filter(spot => building.has_window(spot))
  strays = spots.filter(spot => not building.has_window(spot))
  Strip { ..self, drop, windows, strays, skipped: @descent.skipped_at(drop, building) }
}

pub fn Strip.skips(self, spot: Spot) -> Bool { @drop.reaches(spot.column) and @skipped.has(spot) }

pub fn Strip.is_slid(self) -> Bool { @drop.number != @id.noted_drop }

pub fn Strip.is_astray(self) -> Bool { @windows.is_empty() or not @strays.is_empty() }

pub type Review { pub readonly strips: List<Strip>, pub readonly tally: Tally }
  // The tally is of these strips, and of no others.
  claim every spot: Spot {
    (@tally.cleaned.has(spot) or @tally.extra.has(spot)) == is_logged(spot, passes_of(@strips))
  }
  claim every spot: Spot {
    @tally.logged_twice.has(spot) == is_logged_twice(spot, passes_of(@strips))
  }

pub fn passes_of(strips: [Strip]) -> List<Pass> {
  claim every pass: Pass {
    result.has(pass) == (any strip in strips {
      strip.drop.number == pass.drop and strip.windows.has(pass.spot)
    })
  }

  strips.flat_map(strip => strip.windows.map(spot => Pass { drop: strip.drop.number, spot }))
}

spec fn times_made(pass: Pass, strips: [Strip]) -> Int { passes_of(strips).count(it => it == pass) }

pub fn reconcile(lists: Lists, adjustments: Adjustments) -> Review {
  // Whatever has been adjusted, a window is counted just if some line of the order asks for it,
  // and cleaned just if some descent passes over it too.
  claim every spot: Spot {
    result.tally.ordered.has(spot) == (any line in lists.order { line.items().has(spot) })
  }

  claim every spot: Spot {
    result.tally.cleaned.has(spot)
      == (result.tally.ordered.has(spot) and any strip in result.strips { strip.windows.has(spot) })
  }

  // A line that can't be read orders nothing and logs nothing.
  claim every spot in result.tally.ordered {
    any line in lists.order { line.problem() is none and line.items().has(spot) }
  }

  claim every strip in result.strips {
    any line in lists.log { line.problem() is none and line.number == strip.line_number }
  }

  // Every descent gets one strip, in the log's order, and nothing else gets any.
  claim result.strips.map(strip => (strip.line_number, strip.id.line, strip.descent))
    == lists.log.flat_map(line => line.understood().map(descent => (line.number, line.id, descent)))

  // Each hangs where it was noted, unless its own slide moves it, and cleans what its line says.
  claim every strip in result.strips {
    strip.id.noted_drop == strip.descent.noted_drop.number
      and hangs_rightly(strip, adjustments.slides, lists.building)
  }

  claim every strip in result.strips {
    strip.windows.all_distinct(spot => spot) and every spot: Spot {
      strip.windows.has(spot) == cleans(strip.descent, strip.drop, spot, lists.building)
    }
  }

  // A descent never cleans outside the columns of the drop where it hangs.
  claim every strip in result.strips {
    every spot in strip.windows {
      strip.drop.first_column <= spot.column <= strip.drop.last_column
    }
  }

  // An excuse counts, with its own reason, just if its window was ordered and wasn't cleaned.
  claim every spot: Spot {
    result.tally.excused.has(spot)
      == (adjustments.excuses.has(spot)
        and result.tally.ordered.has(spot)
        and not result.tally.cleaned.has(spot))
  }

  claim every spot, reason in result.tally.excused { adjustments.excuses.get(spot) == reason }

  // An extra is billed just if the owner chose that window.
  claim every spot: Spot {
    result.tally.billed_extra.has(spot)
      == (adjustments.extras_to_bill.has(spot) and result.tally.extra.has(spot))
  }

  // Whatever she chose, the manager isn't billed for a window that no descent cleans, or twice.
  claim every spot in result.tally.billed_extra {
    not result.tally.cleaned.has(spot) and any strip in result.strips { strip.windows.has(spot) }
  }

  strips = hang_strips(lists, adjustments.slides)
  ordered = lists.order.flat_map(line => line.items())
  tally = Tally(ordered, passes_of(strips), adjustments.excuses, adjustments.extras_to_bill)
  Review { strips, tally }
}

spec fn hangs_rightly(strip: Strip, slides: Map<DescentId, Int>, building: Building) -> Bool {
  if slides.get(strip.id) is some(number)
      and (any drop: Drop { building.has_drop(drop) and drop.number == number }) {
    strip.drop.number == number and building.has_drop(strip.drop)
  } else {
    strip.drop == strip.descent.noted_drop
  }
}

spec fn is_laid_rightly(strip: Strip, slides: Map<DescentId, Int>, building: Building) -> Bool {
  strip.id.noted_drop == strip.descent.noted_drop.number
    and hangs_rightly(strip, slides, building)
    and strip.windows.all_distinct(spot => spot)
    and every spot: Spot {
      strip.windows.has(spot) == cleans(strip.descent, strip.drop, spot, building)
    }
}

fn hang_strips(lists: Lists, slides: Map<DescentId, Int>) -> List<Strip> {
  claim every strip in result { is_laid_rightly(strip, slides, lists.building) }
  claim result.map(strip => (strip.line_number, strip.id.line, strip.descent))
    == lists.log.flat_map(line => line.understood().map(descent => (line.number, line.id, descent)))

  var strips = List<Strip>()
  for line in lists.log {
    hung = line.items().map(descent => hang(descent, line, slides, lists.building))
    prove hung.map(strip => (strip.line_number, strip.id.line, strip.descent))
      == line.understood().map(descent => (line.number, line.id, descent))
    strips.append(hung)
  }

  strips
}

fn hang(
  descent: Descent,
  line: Line<Descent>,
  slides: Map<DescentId, Int>,
  building: Building,
) -> Strip {
  claim is_laid_rightly(result, slides, building)
  claim result.line_number == line.number
    and result.id.line == line.id
    and result.descent == descent

  id = DescentId { line: line.id, noted_drop: descent.noted_drop.number }

  // The building may have lost that drop since the slide.
  slid_to: Drop? = if slides.get(id) is some(number) { building.drop(number) } else { none }
  drop = slid_to else descent.noted_drop
  Strip { id, line_number: line.number, descent, drop }.hung_at(drop, building)
}

pub fn Review.strips_on(self, line_number: Int) -> List<Strip> {
  @strips.filter(strip => strip.line_number == line_number)
}

// The crew's own reason for skipping a window.
pub fn Review.skip_note(self, spot: Spot) -> Text? {
  skipping = @strips.filter(strip => strip.skips(spot))
  skipping.first_where(strip => not strip.descent.skip_note.is_blank())?.descent.skip_note
}

// The most times that any one drop has cleaned each window.
pub fn Review.times_logged(self) -> Map<Spot, Int> {
  claim every pass: Pass { times_made(pass, @strips) <= (result.get(pass.spot) else 0) }
  claim every spot, times in result {
    any pass: Pass { pass.spot == spot and times_made(pass, @strips) == times }
  }

  // The drawing marks a repeat on just the windows that the totals count as logged twice.
  claim every spot: Spot {
    ((result.get(spot) else 0) > 1) == @tally.logged_twice.has(spot)
  }

  counts = @pass_counts()
  var most = Map<Spot, Int>()
  for pass, times in counts {
    invariant every spot, count in most {
      count > 0 and any other: Pass { other.spot == spot and counts.get(other) == count }
    }

    invariant every other, count in counts {
      _rest.has(other) or count <= (most.get(other.spot) else 0)
    }

    if times > (most.get(pass.spot) else 0) { most[pass.spot] = times }
  }

  most
}

pub fn Review.pass_counts(self) -> Map<Pass, Int> {
  claim every pass: Pass { (result.get(pass) else 0) == times_made(pass, @strips) }

  var counts = Map<Pass, Int>()
  for pass in passes_of(@strips) { counts.increment(pass) }
  counts
}

pub fn Review.return_drops(self, building: Building) -> List<Int> {
  drops_to_catch(@tally.missed.keys(), building.drops()).map(drop => drop.number)
}

pub fn Review.return_visit(self, building: Building) -> Visit {
  claim result.stops.map(stop => stop.drop.number) == @return_drops(building)

  // After the visit, nothing that was ordered is left without a cleaning or a reason, unless it's
  // listed as out of reach.
  claim every spot in @tally.ordered {
    @tally.cleaned.has(spot)
      or @tally.excused.has(spot)
      or result.out_of_reach.has(spot) != (any stop in result.stops { stop.windows.has(spot) })
  }

  claim every spot: Spot {
    result.out_of_reach.has(spot)
      == (@tally.missed.has(spot) and not is_reached(spot, building.drops()))
  }

  // The crew isn't sent back for a window that's cleaned, excused or not ordered, nor down a drop
  // that isn't there or can't reach it.
  claim every stop in result.stops {
    building.drops().has(stop.drop)
      and not stop.windows.is_empty()
      and every spot in stop.windows { @tally.missed.has(spot) and stop.drop.reaches(spot.column) }
  }

  plan_visit(@tally.missed.keys(), building.drops())
}

// No visit with fewer drops catches as many of the missed windows.
pub proof fn return_drops_are_fewest(review: Review, building: Building, other_visit: [Drop]) {
  require every drop in other_visit { building.has_drop(drop) }

  spec missed = review.tally.missed.keys()
  claim other_visit.size >= review.return_drops(building).size
    or missed.count(spot => is_reached(spot, other_visit))
      < missed.count(spot => is_reached(spot, building.drops()))

  catching_as_many_catches_all(missed, building.drops(), other_visit)
  if every spot in missed {
    not is_reached(spot, building.drops()) or is_reached(spot, other_visit)
  } {
    no_visit_has_fewer_drops(missed, building.drops(), other_visit)
  }
}
