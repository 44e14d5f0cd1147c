// Finds the extras that can be billed in one step.
import unicode
import ./building { Building, Spot }
import ./tally { Tally }

// The unbilled extras on every floor whose office has this name, whatever its case.
pub fn unbilled_extras_in(office: Str, tally: Tally, building: Building) -> List<Spot> {
  claim every spot: Spot {
    result.has(spot)
      == (not office.is_empty()
        and tally.extra.has(spot)
        and not tally.billed_extra.has(spot)
        and unicode.name_key(building.office_name(spot) else "") == unicode.name_key(office))
  }

  // So their number is what billing them would add.
  claim result.all_distinct(spot => spot)

  if office.is_empty() { return [] }
  wanted = unicode.name_key(office)
  unbilled = tally.extra.difference(tally.billed_extra).keys()
  unbilled.filter(spot => unicode.name_key(building.office_name(spot) else "") == wanted)
}
