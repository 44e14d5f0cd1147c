// Sizes the drawing's numbers and tags so that they can be read, and makes room for them.
import ../rules/building { Building, Drop }
import ../rules/ropes { Rope }
import ./geometry {
  anchor_of, column_width, left_of, row_height, sky_height, street_level, width_of,
}

// Where the drawing is to be shown, in pixels.
pub data Frame { width: F64, height: F64 }

// These are in the drawing's units, before they're enlarged.
pub const type_size = 13.0
const tag_spacing = 26.0
const bar_spacing = 21.0
const digit_width = 9.0
const full_tag_width = 47.0

const least_pixels = 9.2

// The windows keep their places, and the edges move out to make room round them.
pub data Layout {
  // How many times their usual size the numbers and tags are.
  size: F64,
  tag_width: F64,
  // A tag loses its arrows if they would crowd its neighbors.
  has_arrows: Bool,
  // For each rope, how far its tag is stacked above the rail.
  tag_lanes: List<Int>,
  // For each listed drop, how far down the street its bar is.
  bar_lanes: List<Int>,
  left: F64,
  top: F64,
  right: F64,
  bottom: F64,
}

// Enlarges the numbers until they can be read, but never so far that the windows are halved.
pub fn lay_out(building: Building, ropes: [Rope], frame: Frame) -> Layout {
  least_scale = layout_at(1.0, building, []).scale_in(frame) / 2.0
  var layout = layout_at(1.0, building, ropes)
  while type_size * layout.size * layout.scale_in(frame) < least_pixels {
    larger = layout_at(layout.size * 1.03, building, ropes)
    if larger.scale_in(frame) < least_scale { break }
    layout = larger
  }

  layout
}

fn layout_at(size: F64, building: Building, ropes: [Rope]) -> Layout {
  drops = building.drops()
  digits = digits_in(drops.map(drop => drop.number).max() else 0)
  has_arrows =
    digits < 3 and drops.all(drop => F64(drop.last_column - drop.first_column + 1) >= size)
  tag_width = size * if has_arrows { full_tag_width } else { width_for(max(digits, 2)) }
  tag_lanes = lanes_of(ropes.map(rope => extent_at(anchor_of(rope.drop), tag_width)))
  bar_lanes = lanes_of(building.listed_drops.map(drop => {
    (bar, number) = (bar_of(drop), extent_at(anchor_of(drop), size * width_for(digits)))
    Extent { left: min(bar.left, number.left), right: max(bar.right, number.right) }
  }))

  // There's a spare lane for a tag that's being dragged, and room for the zoom's buttons.
  highest_lane = (tag_lanes.max() else 0) + 2
  growth = size - 1.0
  Layout {
    size,
    tag_width,
    has_arrows,
    tag_lanes,
    bar_lanes,
    left: -84.0 * growth,
    top: min(0.0, level_of(highest_lane, size)),
    right: F64(width_of(building)) + 24.0 * growth,
    bottom: bar_top((bar_lanes.max() else -1) + 1, size, building),
  }
}

// How many pixels each of the drawing's units takes.
fn Layout.scale_in(self, frame: Frame) -> F64 {
  min(frame.width / (@right - @left), frame.height / (@bottom - @top))
}

pub fn Layout.view_box(self) -> Text { "{@left} {@top} {@right - @left} {@bottom - @top}" }

// The middle of the tags in one lane.
pub fn level_of(lane: Int, size: F64) -> F64 {
  F64(sky_height) - 16.0 - size * (14.0 + tag_spacing * F64(lane))
}

// The bars are in the street, under the columns' numbers.
pub fn bar_top(lane: Int, size: F64, building: Building) -> F64 {
  F64(street_level(building)) + 20.0 + size * (20.0 + bar_spacing * F64(lane))
}

pub fn bar_of(drop: Drop) -> Extent {
  Extent {
    left: F64(left_of(drop.first_column) + 3),
    right: F64(left_of(drop.last_column + 1) - 3),
  }
}

fn digits_in(number: Int) -> Int { "{number}".size }

fn width_for(digits: Int) -> F64 { digit_width * F64(digits) + 1.0 }

// How far something runs across the drawing.
pub data Extent { left: F64, right: F64 }

pub fn extent_at(middle: Int, width: F64) -> Extent {
  Extent { left: F64(middle) - width / 2.0, right: F64(middle) + width / 2.0 }
}

fn lanes_of(extents: [Extent]) -> List<Int> {
  var placed = List<(Extent, Int)>()
  for extent in extents { placed.push((extent, free_lane(extent, placed))) }
  placed.map(((_, lane)) => lane)
}

// The first lane in which the extent meets none of the others.
pub fn free_lane(extent: Extent, others: [(Extent, Int)]) -> Int {
  taken = Set.of(
    others
      .filter(((it, _)) => it.left <= extent.right and extent.left <= it.right)
      .map(((_, lane)) => lane)
  )
  var lane = 0
  while taken.has(lane) { lane += 1 }
  lane
}

// The floors that there's room to number at this size, from the top down.
pub fn numbered_floors(building: Building, size: F64) -> List<Int> {
  spaced_out(building.floors.reversed(), size * type_size * 1.3 / F64(row_height)).reversed()
}

pub fn numbered_columns(building: Building, size: F64) -> List<Int> {
  width = size * width_for(digits_in(building.column_count))
  spaced_out(List.filled_by(building.column_count, at => at + 1), width / F64(column_width))
}

// Keeps numbers that are at least so many places apart, and round ones where it can.
fn spaced_out(rising: [Int], places: F64) -> List<Int> {
  step = [1, 2, 5, 10, 20, 50].first_where(it => F64(it) >= places) else rising.size
  start = rising.first_items(step).find_where(number => number % step == 0) else 0
  var kept = List<Int>()
  for at, number in rising {
    if at % step == start { kept.push(number) }
  }

  kept
}
