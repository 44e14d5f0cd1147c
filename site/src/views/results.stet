// What the owner finishes with: a count to bill, and the drops to go back for.
import icons { Icon }
import extra/data_table { column }
import widgets/toasts
import ../desk
import ../rules/building { floor_label }
import ../rules/statement { billed_extra_lines, caveats, office_rows, return_lines, summary }
import ../rules/wording { count_windows }

live tally = desk.settled_review.tally
live planned = desk.settled_review.return_visit(desk.building)
live warnings = caveats(desk.lists, desk.settled_review, desk.adjustments)

action copy_summary() {
  skip if running

  text = summary(desk.pasted.name, desk.lists, desk.settled_review, desk.adjustments)
  if await Clipboard.write(text) {
    toasts.show("The statement is copied.", kind: :success)
  } else {
    toasts.show("This browser wouldn't copy it.", kind: :error)
  }
}

pub view Results() {
  <section id="statement" class="card stack" aria-label="Statement">
    <header class="row">
      <h2>"Statement"</h2>
      <button class="end" on.click={copy_summary()}>
        <Icon name={icons.clipboard_copy}/>"Copy as text"
      </button>
      <button on.click={Window.print()}><Icon name={icons.printer}/>"Print"</button>
    </header>
    for warning in @warnings { <p class="alert warning">{warning}</p> }
    <div class="body">
      <div class="stack"><Bill/><BilledExtras/><ReturnVisit/><OutOfReach/></div>
      <Offices/>
    </div>
  </section>
}

view Bill() {
  <div class="result to-bill">
    <h3>"To bill"</h3>
    <strong>{count_windows(@tally.to_bill())}</strong>
    if @tally.billed_extra.is_empty() {
      <p>"Each was ordered and cleaned. Extras and repeats aren't billed."</p>
    } else {
      extras = @tally.billed_extra.size.with_noun("agreed extra", "agreed extras")
      <p>"{@tally.cleaned.size} ordered and cleaned, plus {extras}. Each is billed once."</p>
    }
  </div>
}

view BilledExtras() {
  live lines = billed_extra_lines(@tally, desk.building)

  if not @lines.is_empty() {
    <div class="result billed-extras">
      <h3>"Extras billed"</h3>
      <strong>{count_windows(@lines.size)}</strong>
      <ul tabindex="0" aria-label="Extras billed">
        for line in @lines { <li>{line}</li> }
      </ul>
    </div>
  }
}

view ReturnVisit() {
  live lines = return_lines(@planned, desk.building)
  live missed = count_windows(@tally.missed.size)

  <div class="result return-visit">
    <h3>"Return visit"</h3>
    if @lines.is_empty() {
      <strong>"No drops"</strong>
      if @planned.out_of_reach.is_empty() {
        <p>"There are no missed windows to go back for."</p>
      } else {
        <p>"No drop reaches the {@missed} missed."</p>
      }
    } else {
      <strong>{@lines.size.with_noun("drop", "drops")}</strong>
      caught = @tally.missed.size - @planned.out_of_reach.size
      <p>
        "The fewest that will catch {if caught < @tally.missed.size { "{caught} of " } else { "" }}the {@missed} missed."
      </p>
      <ul>
        for line in @lines { <li>{line}</li> }
      </ul>
    }
  </div>
}

view OutOfReach() {
  if not @planned.out_of_reach.is_empty() {
    <div class="result out-of-reach">
      <h3>"Out of reach"</h3>
      <strong>{count_windows(@planned.out_of_reach.size)}</strong>
      <p>"Each stays missed until it's excused."</p>
      <ul tabindex="0" aria-label="Windows out of reach">
        for i, spot in @planned.out_of_reach key i { <li>{desk.building.label(spot)}</li> }
      </ul>
    </div>
  }
}

view Offices() {
  live columns = [
    column("office", "Office", width: 180, cell_class: "wrap"),
    column("floor", "Floor", width: 80),
    column("ordered", "Ordered", width: 100),
    column("cleaned", "Cleaned", width: 100),
    column("missed", "Missed", width: 100),
    column("excused", "Excused", width: 100),
    column("extra", "Extra", width: 100),
  ]
  live rows = office_rows(@tally, desk.building)
  live table = data_table.table(@rows, row => "{row.floor} {row.office}", @columns, is_paged: false)

  <data_table.Table
    class="offices"
    table={@table}
    label="Windows by office"
    cards={false}
    empty="Neither list has any windows yet."
  >
    view cell(row, field) {
      text = @table.cell_text(row, field)
      match field {
        "floor" => "{floor_label(row.floor)}"
        "missed" | "excused" | "extra" if text != "0" => <b class="flag" data-status={field}>
          {text}
        </b>
        "missed" | "excused" | "extra" => <span class="muted">{text}</span>
        else => "{text}"
      }
    }
  </data_table.Table>
}
