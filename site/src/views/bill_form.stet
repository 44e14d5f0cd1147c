// Bills an extra, or all those of its office, or takes one back.
import ../desk
import ../rules/building { Spot }
import ../rules/extras { unbilled_extras_in }
import ../selection
import ./clicks { is_first_click }
import ./scopes { Choice, Scope, ScopeSelect, choice_of, choices_around }

var chosen = Scope.window

task reset_for_each_window {
  restart on selection.window

  @chosen = :window
}

pub view BillForm(spot: Spot) {
  <div class="billing">
    if desk.tally.billed_extra.has(spot) {
      <button on.click={if is_first_click(event) { desk.adjust(:unbill(spot)) }}>
        "Don't bill it"
      </button>
    } else {
      <Offer spot={spot}/>
    }
  </div>
}

fn whole_office(spot: Spot) -> Choice {
  office = desk.building.office_name(spot) else ""
  windows = unbilled_extras_in(office, desk.tally, desk.building)
  Choice { scope: :office, label: "All {windows.size} extras in {office}", windows }
}

view Offer(spot: Spot) {
  live choices = choices_around(spot, [whole_office(spot)])

  fn bill() {
    desk.adjust(:bill(choice_of(@chosen, @choices).windows))
    @chosen = :window
  }

  <ScopeSelect class="scope" aria-label="Extras to bill" choices={@choices} chosen={edit @chosen}/>
  <button on.click={if is_first_click(event) { bill() }}>
    "Bill it"
  </button>
}
