// The facade that both lists describe.
import json { Json }

// A place on the facade. Columns count from 1 at the left, as seen from the street.
pub data Spot { floor: Int, column: Int }

// Saved jobs call a column a drop.
pub Spot is Json { column as "drop" }

pub fn floor_label(floor: Int) -> Text {
  if floor == 0 { "G" } else { "{floor}" }
}

// A run of windows on one floor. Its name is empty if the plan gave it none.
pub data Office { name: Text, floor: Int, first_column: Int, last_column: Int }

pub fn Office.windows(self) -> List<Spot> {
  List.filled_by(@last_column - @first_column + 1, i => Spot {
    floor: @floor,
    column: @first_column + i,
  })
}

// A place to hang a rope, and the columns that a cleaner can reach from it.
pub data Drop { number: Int, first_column: Int, last_column: Int }

pub fn Drop.reaches(self, column: Int) -> Bool { @first_column <= column <= @last_column }

pub fn Drop.spots_on(self, floor: Int) -> List<Spot> {
  claim every spot: Spot {
    result.has(spot) == (spot.floor == floor and @first_column <= spot.column <= @last_column)
  }

  claim result.all_distinct(spot => spot)

  var spots = List<Spot>()
  for column in @first_column..=@last_column { spots.push(Spot { floor, column }) }
  spots
}

pub type Building {
  pub readonly offices: List<Office> = [],
  // From the top down. A number that the plan leaves out, such as 13, isn't a floor.
  pub readonly floors: List<Int> = [],
  pub readonly column_count: Int = 0,
  // By first column, then last column, then number.
  pub readonly listed_drops: List<Drop> = [],
  office_names: Map<Spot, Text> = Map(),
}
  // A rope passes each window once, by going down this list of floors.
  claim @floors.all_distinct(floor => floor)
  claim every spot, _ in @office_names { @floors.has(spot.floor) }
  // A number in the log can only mean one drop.
  claim @listed_drops.all_distinct(drop => drop.number)

pub fn Building.new() -> Building { Building {} }

pub data Overlap { spot: Spot }

// Adds all of the offices, or none if a window would then belong to two.
pub fn Building.add(edit self, offices: [Office]) {
  var claimed = Set<Spot>()
  for spot in offices.flat_map(office => office.windows()) {
    if @has_window(spot) or not claimed.add(spot) { fail Overlap { spot } }
  }

  for office in offices {
    invariant every spot, _ in @office_names { @floors.has(spot.floor) }

    if not @floors.has(office.floor) { @floors.push(office.floor) }
    for spot in office.windows() { @office_names[spot] = office.name }
    @column_count = max(@column_count, office.last_column)
    @offices.push(office)
  }

  @floors.sort_by(floor => -floor)
  @offices.sort_by(office => (-office.floor, office.first_column))
}

pub data Repeat { number: Int }

// Lists all of the drops, or none if two would then have the same number.
pub fn Building.list(edit self, drops: [Drop]) {
  var listed = copy @listed_drops
  for drop in drops {
    invariant listed.all_distinct(it => it.number)

    if listed.any(it => it.number == drop.number) { fail Repeat { number: drop.number } }
    listed.push(drop)
  }

  listed.sort_by(drop => (drop.first_column, drop.last_column, drop.number))
  @listed_drops = listed
}

pub fn Building.lists_drops(self) -> Bool { not @listed_drops.is_empty() }

pub fn Building.label(self, spot: Spot) -> Text {
  "Floor {floor_label(spot.floor)}, {if @lists_drops() { "column" } else { "drop" }} {spot.column}"
}

pub fn Building.has_window(self, spot: Spot) -> Bool { @office_names.has(spot) }

// In reading order, from the top left.
pub fn Building.windows(self) -> List<Spot> { @offices.flat_map(office => office.windows()) }

// From the left.
pub fn Building.windows_at(self, floor: Int, drop: Drop) -> List<Spot> {
  claim every spot: Spot {
    result.has(spot)
      == (@has_window(spot)
        and spot.floor == floor
        and drop.first_column <= spot.column <= drop.last_column)
  }

  claim result.all_distinct(spot => spot)
  claim result.size == @windows_between(floor, drop.first_column, drop.last_column)
  claim every at, spot in result {
    @windows_between(floor, drop.first_column, spot.column) == at + 1
  }

  var windows = List<Spot>()
  for column in drop.first_column..=drop.last_column {
    invariant windows.size == @windows_between(floor, drop.first_column, column - 1)

    if @has_window(Spot { floor, column }) { windows.push(Spot { floor, column }) }
  }

  windows
}

// How many windows a floor has from one column to another.
pub spec fn Building.windows_between(self, floor: Int, first: Int, last: Int) -> Int {
  decreases last - first + 1

  if last < first { return 0 }
  is_window = any spot: Spot {
    spot.floor == floor and spot.column == last and @has_window(spot)
  }

  @windows_between(floor, first, last - 1) + Int(is_window)
}

pub fn Building.office_name(self, spot: Spot) -> Text? { @office_names.get(spot) }

// In a building that has no G, the ground floor is the first.
pub fn Building.ground_floor(self) -> Int {
  if @floors.has(0) { 0 } else { 1 }
}

// With none listed, each column is a drop. There's then one just past either edge, since an end
// drop can be noted one column over too.
pub spec fn Building.has_drop(self, drop: Drop) -> Bool {
  if not @listed_drops.is_empty() { return @listed_drops.has(drop) }
  0 <= drop.number <= @column_count + 1
    and drop.first_column == drop.number
    and drop.last_column == drop.number
}

// Everywhere that a rope can hang, from the left.
pub fn Building.drops(self) -> List<Drop> {
  claim every drop: Drop { result.has(drop) == @has_drop(drop) }

  if @lists_drops() { return @listed_drops }
  var drops = List<Drop>()
  for column in 0..=@column_count + 1 { drops.push(column_drop(column)) }
  drops
}

fn column_drop(column: Int) -> Drop {
  Drop { number: column, first_column: column, last_column: column }
}

pub fn Building.drop(self, number: Int) -> Drop? {
  claim if result is some(drop) { drop.number == number and @has_drop(drop) }
  claim if result is none {
    every drop: Drop { not @has_drop(drop) or drop.number != number }
  }

  if @lists_drops() {
    return @listed_drops.first_where(drop => drop.number == number)
  }

  if 0 <= number <= @column_count + 1 { column_drop(number) } else { none }
}

// The drop that's so many places to the right, or to the left if that's negative.
pub fn Building.drop_beside(self, drop: Drop, distance: Int) -> Drop? {
  drops = @drops()
  drops.get((try drops.find(drop)) + distance)
}

// Returns the nearest window in one direction, passing over any blank wall.
pub fn Building.next_window(self, from: Spot, up: Int, right: Int) -> Spot? {
  in_line = @windows().filter(spot => {
    (spot.floor - from.floor).clamp(-1, 1) == up
      and (spot.column - from.column).clamp(-1, 1) == right
  })

  in_line.min_by(spot => (spot.floor - from.floor).abs() + (spot.column - from.column).abs())
}
