// Spots drops that seem to have been noted one place over.
import ./building { Building, Drop, Spot }
import ./review { Review, Strip, passes_of }
import ./ropes { can_slide, destination, ropes_of }
import ./tally { Pass, Tally }

// `cleared` is how many fewer windows would be missed, extra, logged twice or not there at all.
pub data Suggestion { strips: List<Strip>, distance: Int, destinations: Set<Drop>, cleared: Int }

// The best comes first. No two move the same descent, or fill the same drop.
pub fn suggest_slides(review: Review, building: Building) -> List<Suggestion> {
  coverage = Coverage.of(review)
  var found = candidates(review.strips, building).flat_map(strips => {
    [-1, 1].filter_map(distance => judge(strips, distance, review.tally, coverage, building))
  })

  found.sort_by(it => (-it.cleared, it.strips.size))

  var chosen = List<Suggestion>()
  for suggestion in found {
    if not chosen.any(other => are_rivals(suggestion, other)) { chosen.push(suggestion) }
  }

  chosen
}

// A wrong number may be on a whole drop or one of its lines, or carry on through the next drops.
fn candidates(strips: [Strip], building: Building) -> List<List<Strip>> {
  hanging = strips.group_by(strip => strip.drop)
  drops = building.drops()
  runs = drops.split_where(drop => not hanging.has(drop)).filter(run => run.size > 1)
  shared_ropes = ropes_of(strips).filter(rope => rope.strips.size > 1)

  var groups = runs.map(run => run.flat_map(drop => hanging[drop]))
  for rope in shared_ropes { groups.push(rope.strips) }
  for strip in reverse strips { groups.push([strip]) }
  groups
}

fn judge(
  strips: [Strip],
  distance: Int,
  tally: Tally,
  coverage: Coverage,
  building: Building,
) -> Suggestion? {
  if not can_slide(strips, distance, building) { return none }
  moved = strips.map(strip => strip.hung_at(destination(strip, distance, building), building))
  var cleared =
    strips.sum(strip => Int(strip.strays.size)) - moved.sum(strip => Int(strip.strays.size))
  var caught = 0
  covers = coverage.after(differences(strips, moved))
  for spot, after in covers {
    if tally.cleaned.has(spot) and after.drops == 0 {
      // A skipped floor moves with its drop, but no other window may be left dirty.
      if not moved.any(strip => strip.skips(spot)) { return none }
      caught -= 1
    }

    if tally.missed.has(spot) { caught += 1 }
    cleared += mismatches(spot, coverage.at(spot), tally) - mismatches(spot, after, tally)
  }

  // A drop whose neighbors cover it can move and leave nothing dirty, but that's no sign of a slip.
  if not strips.any(strip => looks_misplaced(strip, tally, covers)) { return none }

  // A slide raises the bill, so it has to explain most of a drop and not just a window or two.
  // Windows that it shares with the drop that it left, or with another that's logged, say nothing.
  var longest = 0
  for at, strip in moved {
    telling = strip.windows.count(
      spot => not strips[at].drop.reaches(spot.column) and covers[spot].drops == 1
    )
    longest = max(longest, telling)
  }

  if caught < 2 or caught * 2 <= longest or cleared < caught { return none }
  destinations = Set.of(moved.map(strip => strip.drop))
  Suggestion { strips: strips.list(), distance, destinations, cleared }
}

fn looks_misplaced(strip: Strip, tally: Tally, after: Map<Spot, Cover>) -> Bool {
  strip.is_astray() or strip.windows.any(spot => {
    tally.logged_twice.has(spot) or (tally.extra.has(spot) and after[spot].drops == 0)
  })
}

// How many more times each pass is logged after a move.
fn differences(before: [Strip], after: [Strip]) -> Map<Pass, Int> {
  var changes = Map<Pass, Int>()
  for pass in passes_of(before) { changes.get_or_insert(pass, 0) -= 1 }
  for pass in passes_of(after) { changes.get_or_insert(pass, 0) += 1 }
  changes
}

// How many drops clean a window, and how many of those do so more than once.
data Cover { drops: Int = 0, repeaters: Int = 0 }

type Coverage { times: Map<Pass, Int> = Map(), covers: Map<Spot, Cover> = Map() }

fn Coverage.of(review: Review) -> Coverage {
  times = review.pass_counts()
  Coverage { covers: Coverage {}.after(times), times }
}

fn Coverage.at(self, spot: Spot) -> Cover { @covers.get(spot) else Cover {} }

// Returns the new cover of just the windows that the changes touch.
fn Coverage.after(self, changes: Map<Pass, Int>) -> Map<Spot, Cover> {
  var covers = Map<Spot, Cover>()
  for pass, change in changes {
    before = @times.get(pass) else 0
    edit cover = covers.get_or_insert(pass.spot, @at(pass.spot))
    cover.drops += crossing(before, before + change, 0)
    cover.repeaters += crossing(before, before + change, 1)
  }

  covers
}

// Gives 1 if a count rises past the level, and -1 if it falls back to it.
fn crossing(before: Int, after: Int, level: Int) -> Int {
  if before <= level < after { 1 } else if after <= level < before { -1 } else { 0 }
}

fn mismatches(spot: Spot, cover: Cover, tally: Tally) -> Int {
  is_extra = cover.drops > 0 and not tally.ordered.has(spot)
  is_missed = cover.drops == 0 and tally.ordered.has(spot) and not tally.excused.has(spot)
  [is_missed, is_extra, cover.repeaters > 0].count(is_so => is_so)
}

fn are_rivals(a: Suggestion, b: Suggestion) -> Bool {
  a.strips.any(x => b.strips.any(y => x.id == y.id))
    or a.destinations.any(drop => b.destinations.has(drop))
}
