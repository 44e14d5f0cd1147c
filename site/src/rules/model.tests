// Makes up a job, writes it out in any of the notation's spellings, and compares all that the
// program makes of that text with a plain count of what was meant.
import sim
import ./adjustments { Adjustments }
import ./building { Spot }
import ./job { Job, Pasted }
import ./lists { read_lists }
import ./review { reconcile }
import ./ropes { slide }
import ./statement { office_rows, return_lines }
import ./tally { Status }

type Floor = Int where 0 <= it <= 4 and it != 3

// No drops are listed, so each column is the drop with its number.
type Column = Int where 0 <= it <= 7
type Place = Int where 1 <= it <= 5

// There's no floor 3, the ground floor has a gap, and Cove is on both sides of the stairs.
const plan = """
  Floor 4: 401 Delta Labs 2-5
  Floor 2: 201 Cove 1-2, 202 Stairs 3, 201 Cove 4-6
  Floor 1: 101 Acme & Sons 1-4, 102 Bolt 5-6
  G: 100 Café 1-2, 100 Café 5-6
  """

table Tenant | words: Str    | suite: Int | floor: Int | columns: [Int] {
  cove       | "Cove"        | 201        | 2          | [1, 2, 4, 5, 6]
  acme       | "Acme & Sons" | 101        | 1          | [1, 2, 3, 4]
  bolt       | "bolt"        | 102        | 1          | [5, 6]
  delta      | "Labs"        | 401        | 4          | [2, 3, 4, 5]
  cafe       | "CAFÉ"        | 100        | 0          | [1, 2, 5, 6]
}

fn is_window(floor: Int, column: Int) -> Bool {
  (floor, column) == (2, 3) or Tenant.all.any(it => it.floor == floor and it.columns.has(column))
}

// Some of a tenant's windows, counted from its left.
type Part = all | one(Place) | two(Place, Place) | range(Place, Place)

type Request =
  | office(Tenant, Part)
  | floor_without(Tenant, Part)
  | floors(Floor, Floor)
  | all_floors_but(Floor)
  | nonsense

data Trip { column: Column, floors: (Floor, Floor)?, skip: Floor?, slid_to: Column? }

fn is_between(n: Int, a: Int, b: Int) -> Bool { a <= n <= b or b <= n <= a }

fn Tenant.fitted(self, place: Place) -> Int { min(Int(place), @columns.size) }

fn Tenant.has(self, part: Part, floor: Int, column: Int) -> Bool {
  place = 1 + (@columns.find(column) else return false)
  floor == @floor and match part {
    :all => true
    :one(a) => place == @fitted(a)
    :two(a, b) => place == @fitted(a) or place == @fitted(b)
    :range(a, b) => is_between(place, @fitted(a), @fitted(b))
  }
}

fn Request.orders(self, floor: Int, column: Int) -> Bool {
  is_window(floor, column) and match self {
    :office(tenant, part) => tenant.has(part, floor, column)
    :floor_without(tenant, part) => floor == tenant.floor and not tenant.has(part, floor, column)
    :floors(a, b) => is_between(floor, a, b)
    :all_floors_but(left_out) => floor != left_out
    :nonsense => false
  }
}

fn Trip.cleans(self, floor: Int, column: Int) -> Bool {
  if @floors is some((a, b)) and not is_between(floor, a, b) { return false }
  if @skip is some(skipped) and skipped == floor { return false }
  is_window(floor, column) and column == (@slid_to else @column)
}

// Picks one of the spellings, which have "|" between them.
fn any_of(spellings: Str) -> Text { sim.one_of(spellings.split('|').list()) }

fn mark() -> Text { any_of(": | - |\t| = ") }

fn through() -> Text { any_of("-|–| to | thru ") }

fn level(floor: Int) -> Text {
  if floor == 0 { any_of("G|ground|0") } else { "{floor}" }
}

fn heading(floor: Int) -> Text {
  any_of("Floor {level(floor)}|L{floor}|{level(floor)} floor|- Level {floor}") + mark()
}

fn Tenant.written(self, part: Part) -> Text {
  name = any_of("{@words}|{@suite}|Suite {@suite}|{@suite} - {@words}|{@words}, Suite {@suite}")
  (gap, second_gap) = (any_of(" |, |{mark()}"), any_of(" |{mark()}"))
  label = any_of("|windows{second_gap}|panes{second_gap}|W")
  name + match part {
    :all => any_of("| please| windows|{gap}all windows")
    :one(a) => "{gap}window{second_gap}{@fitted(a)}"
    :two(a, b) => "{gap}{label}{@fitted(a)}{any_of(", | and | & ")}{@fitted(b)}"
    :range(a, b) => "{gap}{label}{@fitted(a)}{through()}{@fitted(b)}"
  }
}

fn Request.written(self) -> Text {
  all_but = any_of("all except|everything but|all, skip|not")
  match self {
    :office(tenant, part) => heading(tenant.floor) + tenant.written(part)
    :floor_without(tenant, part) => "{heading(tenant.floor)}{all_but} {tenant.written(part)}"
    :floors(a, b) => "Floors {level(a)}{through()}{b}{any_of("|: all| - everything (monthly)")}"
    :all_floors_but(floor) => "Floors G-4{mark()}{all_but} {any_of("|floor ")}{level(floor)}"
    :nonsense => any_of("Thanks, Sam|Floor 3|Floor 1: Acme - 2|# Floor 1|")
  }
}

fn Trip.written(self) -> Text {
  var line = any_of("|Tue |4 Jan 9:30 |* ") + any_of("Drop |D|drop #|Col ") + "{@column}{mark()}"
  line += match @floors {
    none => any_of("all|done|roof to ground|all floors done")
    some((a, b)) => "{any_of("|floors |from ")}{a}{through()}{level(b)}{any_of("| done| (windy)")}"
  }

  if @skip is some(floor) {
    line += any_of(", skip | except floor | but not ") + level(floor)
  }

  line
}

test "a job that's written out in any spelling is counted as it was meant" (
  requests: List<Request>,
  trips: List<Trip>,
  excuses: List<(Floor, Column)>,
  billings: List<(Floor, Column)>,
) {
  // With only a few lines, one that's misread isn't covered up by the others.
  for count in 1..=8 {
    check_job(requests.first_items(count), trips.first_items(count), excuses, billings)
  }
}

fn check_job(
  requests: [Request],
  trips: [Trip],
  excuses: [(Floor, Column)],
  billings: [(Floor, Column)],
) {
  order = requests.map(request => request.written()).join("\n")
  log = trips.map(trip => trip.written()).join("\n")
  lists = read_lists(Job(Pasted { plan, order, log }))
  as_noted = reconcile(lists, Adjustments {})
  unread =
    lists.order.filter(it => it.problem() is not none and requests[it.number - 1] != :nonsense)
  expect unread.map(line => line.text) == []
  expect lists.log.filter(line => line.problem() is not none).map(line => line.text) == []

  excused = excuses.map(((floor, column)) => Spot { floor, column })
  chosen = billings.map(((floor, column)) => Spot { floor, column })
  var adjustments = Adjustments {}.after(:excuse(excused, "Scaffold")).after(:bill(chosen))
  for at, trip in trips {
    distance = Int(trip.slid_to else continue) - trip.column
    adjustments.apply(slide(as_noted.strips_on(at + 1), distance, lists.building))
  }

  review = reconcile(lists, adjustments)
  times_logged = review.times_logged()
  var statuses = List<Status>(), return_drops = List<Int>()
  for column in 0..=7 {
    for floor in 0..=5 {
      spot = Spot { floor, column }
      times = trips.count(trip => trip.cleans(floor, column))
      status = status_of(
        requests.any(it => it.orders(floor, column)),
        times > 0,
        excused.has(spot),
        chosen.has(spot),
      )
      expect review.tally.status(spot) == status
      expect (times_logged.get(spot) else 0) == times
      expect lists.building.windows().count(it => it == spot)
        == if is_window(floor, column) { 1 } else { 0 }
      statuses.push(status)
      if status == :missed and not return_drops.has(column) { return_drops.push(column) }
    }
  }

  expect review.tally.to_bill() == statuses.count(it => it is :cleaned | :billed_extra)
  expect review.return_drops(lists.building) == return_drops

  rows = office_rows(review.tally, lists.building)
  expect rows.all(row => row.ordered == row.cleaned + row.missed + row.excused)
  expect rows.sum(row => row.cleaned) == statuses.count(it => it == :cleaned)
  expect rows.sum(row => row.missed) == statuses.count(it => it == :missed)
  expect rows.sum(row => row.excused) == statuses.count(it => it == :excused)
  expect rows.sum(row => row.extra) == statuses.count(it => it is :extra | :billed_extra)

  // A crew that follows the return visit's lines cleans the missed windows, and no others.
  visit = return_lines(review.return_visit(lists.building), lists.building).join("\n")
  caught = reconcile(read_lists(Job(Pasted { plan, log: visit })), Adjustments {}).tally.extra
  expect caught == review.tally.missed
}

table status_of(is_ordered: Bool, is_logged: Bool, is_excused: Bool, is_chosen: Bool) -> Status {
  true  | true  | _     | _     => :cleaned
  true  | false | true  | _     => :excused
  true  | false | false | _     => :missed
  false | true  | _     | true  => :billed_extra
  false | true  | _     | false => :extra
  false | false | _     | _     => :unlisted
}
