// Makes up a building with listed drops and a job on it, and compares all that the program makes of
// their text with a plain count.
import sim
import ./adjustments { Adjustments }
import ./building { Spot }
import ./helpers { lists_of }
import ./review { reconcile }
import ./ropes { can_slide, slide }
import ./statement { return_lines }

type Floor = Int where 1 <= it <= 3
type Column = Int where 1 <= it <= 9
type Number = Int where 1 <= it <= 6
type Place = Int where 1 <= it <= 4
type Nudge = Int where -2 <= it <= 2

// Floor 2 has gaps, and floor 3 is set back.
const facade = "Floor 1: Acme 1-9\nFloor 2: Bolt 1-2, Bolt 4, Bolt 7-9\nFloor 3: Cove 4-6"
const rows: List<List<Int>> = [[], [1, 2, 3, 4, 5, 6, 7, 8, 9], [1, 2, 4, 7, 8, 9], [4, 5, 6]]

data Rig { number: Number, first: Column, width: Place }

fn Rig.last(self) -> Int { min(@first + @width - 1, 9) }

fn Rig.covers(self, column: Int) -> Bool { @first <= column <= @last() }

type Skip = whole(Floor) | one(Floor, Place) | range(Floor, Place, Place)

data Trip { rig: u8, floors: (Floor, Floor)?, skip: Skip?, nudge: Nudge }

fn is_between(n: Int, a: Int, b: Int) -> Bool { a <= n <= b or b <= n <= a }

fn Trip.cleans(self, rig: Rig, floor: Int, column: Int) -> Bool {
  if @floors is some((a, b)) and not is_between(floor, a, b) { return false }
  row = rows[floor].filter(it => rig.covers(it))
  place = 1 + (row.find(column) else return false)
  match @skip {
    none => true
    some(:whole(on)) => on != floor
    some(:one(on, a)) => on != floor or (a <= row.size and place != a)
    some(:range(on, a, b)) => on != floor or (max(a, b) <= row.size and not is_between(place, a, b))
  }
}

fn Trip.written(self, number: Int) -> Text {
  floors = if @floors is some((a, b)) { "{a}-{b}" } else { "all" }
  "Drop {number}: {floors}" + match @skip {
    none => ""
    some(:whole(on)) => ", skip {on}"
    some(:one(on, a)) => ", skip {on} window {a} (open)"
    some(:range(on, a, b)) =>
      " except floor {on} {if a == b { "window" } else { "windows" }} {a}-{b}"
  }
}

// Tries every visit, and gives the length of the shortest that catches all that any can.
fn fewest(rigs: [Rig], columns: [Int]) -> Int {
  var visits: List<List<Rig>> = [[]]
  for rig in rigs { visits += visits.map(visit => visit + [rig]) }
  catches =
    visits.map(visit => (-columns.count(it => visit.any(rig => rig.covers(it))), visit.size))
  catches.sorted()[0].1
}

test "a job on listed drops is counted as it was meant, and no visit is shorter" (
  first_rig: Rig,
  more_rigs: List<Rig>,
  trips: List<Trip>,
  unordered: List<(Floor, Column)>,
  excuses: List<(Floor, Column)>,
  chosen: List<(Floor, Column)>,
) {
  written = more_rigs + [first_rig]
  for count in [0, 2, 6] {
    check_job(
      written,
      trips.first_items(count),
      unordered.first_items(20).map(((floor, column)) => Spot { floor, column }),
      excuses.first_items(3).map(((floor, column)) => Spot { floor, column }),
      chosen.map(((floor, column)) => Spot { floor, column }),
    )
  }
}

fn check_job(written: [Rig], trips: [Trip], unordered: [Spot], excused: [Spot], chosen: [Spot]) {
  var rigs = List<Rig>(), plan: Text = facade
  for rig in written {
    if not rigs.any(it => it.number == rig.number) { rigs.push(rig) }
    plan += "\nDrop {rig.number}: {sim.one_of(["columns", "cols"])} {rig.first}-{rig.last()}"
  }

  rigs.sort_by(rig => (Int(rig.first), rig.last(), Int(rig.number)))
  windows = [1, 2, 3].flat_map(floor => rows[floor].map(column => Spot { floor, column }))
  ordered = windows.filter(spot => not unordered.has(spot))
  order = ordered.map(it => "L{it.floor}: window {rows[it.floor].count(left => left <= it.column)}")
  log = trips.map(trip => trip.written(rigs[Int(trip.rig) % rigs.size].number))
  lists = lists_of(plan, order.join("\n"), log.join("\n"))
  expect lists.unreadable_count() == written.size - rigs.size

  as_noted = reconcile(lists, Adjustments {})
  var adjustments = Adjustments {}.after(:excuse(excused, "Scaffold")), hung = List<(Trip, Rig)>()
  adjustments.apply(:bill(chosen))
  for at, trip in trips {
    (noted, strips) = (Int(trip.rig) % rigs.size, as_noted.strips_on(at + 1))
    slid = rigs.get(noted + trip.nudge)
    expect can_slide(strips, trip.nudge, lists.building) == (slid is not none)
    if slid is not none { adjustments.apply(slide(strips, trip.nudge, lists.building)) }
    hung.push((trip, slid else rigs[noted]))
  }

  review = reconcile(lists, adjustments)
  (tally, times_logged) = (review.tally, review.times_logged())
  var missed = List<Spot>(), billed = 0
  for spot in windows {
    cleaners = hung.filter(((trip, rig)) => trip.cleans(rig, spot.floor, spot.column))
    times = rigs.map(rig => cleaners.count(it => it.1 == rig)).max() else 0
    expect (times_logged.get(spot) else 0) == times and tally.logged_twice.has(spot) == (times > 1)
    expect tally.extra.has(spot) == (times > 0 and not ordered.has(spot))
    if (ordered.has(spot) or chosen.has(spot)) and times > 0 { billed += 1 }
    if ordered.has(spot) and times == 0 and not excused.has(spot) { missed.push(spot) }
  }

  expect tally.to_bill() == billed and tally.missed == Set.of(missed)

  visit = review.return_visit(lists.building)
  out_of_reach = missed.filter(spot => not rigs.any(rig => rig.covers(spot.column)))
  expect Set.of(visit.out_of_reach) == Set.of(out_of_reach)
  expect visit.stops.size == fewest(rigs, missed.map(spot => spot.column))

  sent = rigs
    .filter(rig => visit.stops.any(it => it.drop.number == rig.number))
    .sorted_by(rig => rig.number)
  expect visit.stops.map(stop => stop.drop.number) == sent.map(rig => Int(rig.number))
  for at, stop in visit.stops {
    expect Set.of(stop.windows)
      == Set.of(missed.filter(spot => sent.find_where(rig => rig.covers(spot.column)) == at))
  }

  // A crew that follows the return visit's lines leaves just what's out of reach.
  finished = (log + return_lines(visit, lists.building)).join("\n")
  lists_after = lists_of(plan, order.join("\n"), finished)
  expect reconcile(lists_after, adjustments).tally.missed == Set.of(out_of_reach)
}
