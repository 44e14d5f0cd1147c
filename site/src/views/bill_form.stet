// Bills an extra, or all those of its office, or takes one back.
import ../desk
import ../rules/building { Spot }
import ../rules/extras { unbilled_extras_in }
import ../selection
import ./clicks { is_first_click }

type Scope = window | office

var chosen = Scope.window

task reset_for_each_window {
  restart on selection.window

  @chosen = :window
}

pub view BillForm(spot: Spot) {
  <div class="billing">
    if desk.tally.billed_extra.has(spot) {
      <button on.click={if is_first_click(event) { desk.adjust(:unbill(spot)) }}>
        "Don't bill it"
      </button>
    } else {
      <Offer spot={spot}/>
    }
  </div>
}

view Offer(spot: Spot) {
  live office = desk.building.office_name(spot) else ""
  live in_office = unbilled_extras_in(@office, desk.tally, desk.building)
  live scope = if @in_office.size > 1 { @chosen } else { Scope.window }

  fn bill() {
    desk.adjust(:bill(if @scope == :office { @in_office } else { [spot] }))
    @chosen = :window
  }

  <select aria-label="Extras to bill" value={@scope} on.change={@chosen = value}>
    <option value="window">"Just this window"</option>
    if @in_office.size > 1 {
      <option value="office">"All {@in_office.size} extras in {@office}"</option>
    }
  </select>
  <button on.click={if is_first_click(event) { bill() }}>
    "Bill it"
  </button>
}
