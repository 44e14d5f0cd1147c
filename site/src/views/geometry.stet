// Where things are in the drawing, in its own units.
import ../rules/building { Building, Drop, Spot }

pub const column_width = 48
pub const row_height = 48
pub const sky_height = 84
const side_margin = 12

// There's a spare column on each side, for a rope that was noted past the edge.
pub fn left_of(column: Int) -> Int { side_margin + column * column_width }

pub fn middle_of(column: Int) -> Int { left_of(column) + column_width / 2 }

// A rope hangs down the middle of its drop's columns.
pub fn anchor_of(drop: Drop) -> Int {
  (middle_of(drop.first_column) + middle_of(drop.last_column)) / 2
}

pub fn top_of(floor: Int, building: Building) -> Int {
  sky_height + building.floors.count(other => other > floor) * row_height
}

pub fn street_level(building: Building) -> Int { sky_height + building.floors.size * row_height }

pub fn width_of(building: Building) -> Int { left_of(building.column_count + 2) + side_margin }

// The transform that puts a pane of glass in its place.
pub fn place_of(spot: Spot, building: Building) -> Text {
  "translate({left_of(spot.column) + 7} {top_of(spot.floor, building) + 6})"
}
