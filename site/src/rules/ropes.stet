// A drop that took several lines of the log is slid as one rope.
import ./adjustments { Change }
import ./building { Building, Drop }
import ./review { Strip }

pub data Rope { noted_drop: Int, drop: Drop, strips: List<Strip> }

pub fn ropes_of(strips: [Strip]) -> List<Rope> {
  groups = strips.group_by(strip => (strip.id.noted_drop, strip.drop))
  groups.map((place, group) => Rope { noted_drop: place.0, drop: place.1, strips: group })
}

// The distance is a number of drops, and a negative one is to the left.
pub fn slide(strips: [Strip], distance: Int, building: Building) -> Change {
  // A tag that's only pressed mustn't erase a slide whose drop is unlisted for now.
  if distance == 0 { return :slide([]) }
  :slide(strips.map(strip => (strip.id, destination(strip, distance, building).number)))
}

pub fn can_slide(strips: [Strip], distance: Int, building: Building) -> Bool {
  strips.all(strip => building.drop_beside(strip.drop, distance) is not none)
}

pub fn destination(strip: Strip, distance: Int, building: Building) -> Drop {
  building.drop_beside(strip.drop, distance) else panic("There's nowhere past the end drops.")
}
