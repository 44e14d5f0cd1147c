// A drop that took several lines of the log is slid as one rope.
import ./adjustments { Change }
import ./building { Building }
import ./review { Strip }

pub data Rope { noted_drop: Int, drop: Int, strips: List<Strip> }

pub fn ropes_of(strips: [Strip]) -> List<Rope> {
  groups = strips.group_by(strip => (strip.id.noted_drop, strip.drop))
  groups.map((place, group) => Rope { noted_drop: place.0, drop: place.1, strips: group })
}

// A negative distance is to the left.
pub fn slide(strips: [Strip], distance: Int) -> Change {
  :slide(strips.map(strip => (strip.id, strip.drop + distance)))
}

pub fn can_slide(strips: [Strip], distance: Int, building: Building) -> Bool {
  strips.all(strip => building.can_hang_rope(strip.drop + distance))
}
