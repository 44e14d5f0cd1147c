// What both lists say about the selected window.
import ../desk
import ../rules/building { Spot }
import ../selection
import ./bill_form { BillForm }
import ./excuse_form { ExcuseForm }
import ./glass { Glass }

pub view Inspector() {
  <section class="inspector" aria-label="Selected window" tabindex="-1">
    if selection.window is some(spot) {
      <Details spot={spot}/>
      if desk.tally.missed.has(spot) {
        <ExcuseForm key={desk.building.label(spot)} spot={spot}/>
      }
      if desk.tally.excused.has(spot) {
        <button on.click={desk.adjust(:excuse([spot], none))}>"Count as missed"</button>
      }
      if desk.tally.extra.has(spot) { <BillForm spot={spot}/> }
    } else {
      <p class="invitation">
        "Select a window to light up its lines, or a line to light up its windows."
        <br/>
        "Drag a tag above the roof to slide its drop across."
      </p>
    }
  </section>
}

view Details(spot: Spot) {
  live times = desk.times_logged.get(spot) else 0

  <div class="details">
    <h2>
      <svg viewBox="0 0 34 24" aria-hidden="true">
        <Glass status={desk.tally.status(spot)} times_logged={@times}/>
      </svg>
      <span class="place">{desk.building.label(spot)}</span>
      <small>{desk.building.office_name(spot) else ""}</small>
    </h2>
    <p class="verdict">{verdict(spot, @times)}</p>
    <dl>
      <Quote source="Order" lines={selection.order_lines.map(line => line.text)}/>
      <Quote source="Log" lines={selection.log_lines.map(line => line.text)}/>
    </dl>
  </div>
}

view Quote(source: Str, lines: List<Text>) {
  <dt>{source}</dt>
  <dd class.muted={lines.is_empty()}>
    if lines.is_empty() { "not listed" } else { {lines.join(" · ")} }
  </dd>
}

fn verdict(spot: Spot, times: Int) -> Text {
  match desk.tally.status(spot) {
    :cleaned if times > 1 => "Logged {times} times, and billed once."
    :cleaned => "Ordered and cleaned, so it's billed."
    :missed => "Missed: ordered, but not logged as cleaned."
    :excused => "Excused: {desk.tally.excused[spot]}"
    :extra => "Extra: not ordered, so it isn't billed."
    :billed_extra => "Extra: not ordered, but billed as agreed."
    :unlisted => "Neither ordered nor cleaned."
  }
}
