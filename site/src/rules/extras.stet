// Finds the extras that can be billed in one step.
import unicode
import ./adjustments { Adjustments }
import ./building { Building, Spot }
import ./lists { Lists }
import ./review { reconcile }
import ./tally { Tally }

// The unbilled extras on every floor whose office has this name, whatever its case.
pub fn unbilled_extras_in(office: Str, tally: Tally, building: Building) -> List<Spot> {
  claim every spot: Spot {
    result.has(spot)
      == (not office.is_empty()
        and tally.extra.has(spot)
        and not tally.billed_extra.has(spot)
        and unicode.name_key(building.office_name(spot) else "") == unicode.name_key(office))
  }

  // So their number is what billing them would add.
  claim result.all_distinct(spot => spot)

  if office.is_empty() { return [] }
  wanted = unicode.name_key(office)
  unbilled = tally.extra.difference(tally.billed_extra).keys()
  unbilled.filter(spot => unicode.name_key(building.office_name(spot) else "") == wanted)
}

// Whichever windows are chosen, every other count stays as it is.
pub proof fn billing_changes_only_the_bill(
  lists: Lists,
  adjustments: Adjustments,
  chosen: Set<Spot>,
) {
  spec before = reconcile(lists, adjustments).tally
  spec after = reconcile(lists, Adjustments { ..adjustments, extras_to_bill: chosen }).tally
  claim every spot: Spot {
    after.ordered.has(spot) == before.ordered.has(spot)
      and after.cleaned.has(spot) == before.cleaned.has(spot)
      and after.missed.has(spot) == before.missed.has(spot)
      and after.excused.has(spot) == before.excused.has(spot)
      and after.extra.has(spot) == before.extra.has(spot)
      and after.logged_twice.has(spot) == before.logged_twice.has(spot)
  }
}
