// The counts, which are also the key to the drawing.
import ../desk
import ../rules/tally { Status }
import ./glass { Glass }

pub view Totals() {
  live drops = desk.review.return_drops(desk.building).size
  live billed = desk.tally.billed_extra.size

  <section class="totals" aria-label="Totals">
    <div class="answers">
      <p class="bill"><strong>"{desk.tally.to_bill()}"</strong>" to bill"</p>
      <p class="returns">
        <strong>"{@drops}"</strong> if @drops == 1 { " return drop" } else { " return drops" }
      </p>
    </div>
    <div class="sum">
      <p class="figure"><span><strong>"{desk.tally.ordered.size}"</strong>" ordered"</span></p>
      <span class="sign">"="</span>
      <Figure status={:cleaned} count={desk.tally.cleaned.size} label="cleaned"/>
      <span class="sign">"+"</span>
      <Figure status={:missed} count={desk.tally.missed.size} label="missed"/>
      <span class="sign">"+"</span>
      <Figure status={:excused} count={desk.tally.excused.size} label="excused"/>
    </div>
    <div class="sum">
      <Figure status={:extra} count={desk.tally.extra.size} label="extra">
        if @billed > 0 {
          " " <span class="billed">"("<Key status={:billed_extra}/>"{@billed} billed)"</span>
        }
      </Figure>
      <Figure
        status={:cleaned}
        times_logged={2}
        count={desk.tally.logged_twice.size}
        label="logged twice"
      />
    </div>
  </section>
}

view Figure(
  status: Status,
  count: Int,
  label: Str,
  times_logged: Int = 0,
  children: view() = view() {},
) {
  <p class="figure">
    <Key status={status} times_logged={times_logged}/>
    <span><strong>"{count}"</strong>" {label}" children()</span>
  </p>
}

view Key(status: Status, times_logged: Int = 0) {
  <svg viewBox="0 0 34 24" aria-hidden="true">
    <Glass status={status} times_logged={times_logged}/>
  </svg>
}
