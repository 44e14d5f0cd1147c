import ../desk
import ../rules/ledger
import ./clicks { is_first_click }

live entries = ledger.entries(desk.adjustments, desk.lists, desk.settled_review)

pub view AdjustmentList() {
  <section id="adjustments" class="card stack" aria-label="Your adjustments" tabindex="-1">
    <h2>"Your adjustments"</h2>
    if @entries.is_empty() {
      <p class="muted">
        "Slides, excuses, billed extras, readings and dismissed notes will be listed here. None of them changes the text that you pasted."
      </p>
    } else {
      <ul class="list">
        for i, entry in @entries key i {
          <li>
            <div><span class="action">{entry.action}</span><small>{entry.subject}</small></div>
            if not entry.is_in_use { <span class="badge">"No longer applies"</span> }
            <button
              class="small ghost"
              on.click={if is_first_click(event) { desk.adjust(entry.removal) }}
            >
              "Remove"
            </button>
          </li>
        }
      </ul>
    }
  </section>
}
