// Spots drops that seem to have been noted one place over.
import ./building { Building, Drop, Spot }
import ./review { Review, Strip }
import ./ropes { can_slide, destination, ropes_of }
import ./tally { Tally }

// `cleared` is how many fewer windows would be missed, extra, logged twice or not there at all.
pub data Suggestion { strips: List<Strip>, distance: Int, destinations: Set<Drop>, cleared: Int }

// The best comes first. No two move the same descent, or fill the same drop.
pub fn suggest_slides(review: Review, building: Building) -> List<Suggestion> {
  times = review.times_logged()
  var found = candidates(review.strips, building).flat_map(strips => {
    [-1, 1].filter_map(distance => judge(strips, distance, review.tally, times, building))
  })

  found.sort_by(it => (-it.cleared, it.strips.size))

  var chosen = List<Suggestion>()
  for suggestion in found {
    if not chosen.any(other => are_rivals(suggestion, other)) { chosen.push(suggestion) }
  }

  chosen
}

// A wrong number may be on a whole drop or one of its lines, or carry on through the next drops.
fn candidates(strips: [Strip], building: Building) -> List<List<Strip>> {
  hanging = strips.group_by(strip => strip.drop)
  drops = building.drops()
  runs = drops.split_where(drop => not hanging.has(drop)).filter(run => run.size > 1)
  shared_ropes = ropes_of(strips).filter(rope => rope.strips.size > 1)

  var groups = runs.map(run => run.flat_map(drop => hanging[drop]))
  for rope in shared_ropes { groups.push(rope.strips) }
  for strip in reverse strips { groups.push([strip]) }
  groups
}

fn judge(
  strips: [Strip],
  distance: Int,
  tally: Tally,
  times: Map<Spot, Int>,
  building: Building,
) -> Suggestion? {
  if not can_slide(strips, distance, building) { return none }
  moved = strips.map(strip => strip.hung_at(destination(strip, distance, building), building))
  var cleared =
    strips.sum(strip => Int(strip.strays.size)) - moved.sum(strip => Int(strip.strays.size))
  var caught = 0
  for spot, difference in differences(strips, moved) {
    before = times.get(spot) else 0
    if tally.cleaned.has(spot) and before + difference == 0 {
      // A skipped floor moves with its drop, but no other window may be left dirty.
      if not moved.any(strip => strip.skips(spot)) { return none }
      caught -= 1
    }

    if tally.missed.has(spot) { caught += 1 }
    cleared += mismatches(spot, before, tally) - mismatches(spot, before + difference, tally)
  }

  // A slide raises the bill, so it has to explain most of a drop and not just a window or two.
  longest = moved.map(strip => strip.windows.size).max() else 0
  if caught < 2 or caught * 2 <= longest or cleared < caught { return none }
  destinations = Set.of(moved.map(strip => strip.drop))
  Suggestion { strips: strips.list(), distance, destinations, cleared }
}

// How many more times each window is logged after a move.
fn differences(before: [Strip], after: [Strip]) -> Map<Spot, Int> {
  var changes = Map<Spot, Int>()
  for spot in before.flat_map(strip => strip.windows) { changes.get_or_insert(spot, 0) -= 1 }
  for spot in after.flat_map(strip => strip.windows) { changes.get_or_insert(spot, 0) += 1 }
  changes
}

fn mismatches(spot: Spot, times: Int, tally: Tally) -> Int {
  is_extra = times > 0 and not tally.ordered.has(spot)
  is_missed = times == 0 and tally.ordered.has(spot) and not tally.excused.has(spot)
  [is_missed, is_extra, times > 1].count(is_so => is_so)
}

fn are_rivals(a: Suggestion, b: Suggestion) -> Bool {
  a.strips.any(x => b.strips.any(y => x.id == y.id))
    or a.destinations.any(drop => b.destinations.has(drop))
}
