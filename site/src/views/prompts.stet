// The strip above the facade, which offers the next thing to check.
import icons { Icon }
import ../desk
import ../rules/building { Spot }
import ../rules/checklist { Step, prompts_for }
import ../rules/note_checks { Note, dismissal_of }
import ../rules/ropes { slide }
import ../rules/wording { count_windows }
import ../selection
import ./clicks { is_first_click }
import ./editor

live checks = prompts_for(desk.lists, desk.settled_review, desk.adjustments)

fn take_step(step: Step) {
  match step {
    :slide(suggestion) => desk.adjust(slide(suggestion.strips, suggestion.distance, desk.building))
    :show_line(:plan, _) => editor.open(:plan)
    :show_line(:order, number) => selection.show_line(:order, number)
    :show_line(:log, number) => selection.show_line(:log, number)
    :show_windows(spots) => show_next_window(spots)
    :check_notes(notes) => show_next(notes)
  }
}

// Each press leads to the next of the lines that have the note.
fn show_next(notes: [Note]) {
  shown = notes.find_last_where(note => selection.is_line(note.side, note.line)) else -1
  next = notes[(shown + 1) % notes.size]
  selection.show_line(next.side, next.line_number)
}

fn show_next_window(spots: [Spot]) {
  shown = spots.find_where(spot => spot == selection.window) else -1
  selection.select_window(spots[(shown + 1) % spots.size])
}

pub view Prompts() {
  var passed = 0
  live at = @passed % max(@checks.size, 1)

  <section class="prompts" class.clear={@checks.is_empty()} aria-label="To check" tabindex="-1">
    if @checks.get(@at) is some(prompt) {
      <Icon name={icons.lightbulb}/>
      <Message headline={prompt.headline} detail={prompt.detail}/>
      <div class="row">
        <button
          class="primary small"
          on.click={if is_first_click(event) { take_step(prompt.step) }}
        >
          if prompt.step is :slide(_) { "Slide it" } else { "Show me" }
        </button>
        if prompt.step is :check_notes(notes) {
          <button
            class="small"
            on.click={if is_first_click(event) { desk.adjust(:dismiss(dismissal_of(notes))) }}
          >
            "Count as written"
          </button>
        }
        if @checks.size > 1 {
          <button class="ghost small" aria-label="Next thing to check" on.click={@passed = @at + 1}>
            "{@at + 1} of {@checks.size}" <Icon name={icons.chevron_right}/>
          </button>
        }
      </div>
    } else if desk.pasted.order.is_blank() or desk.pasted.log.is_blank() {
      <Icon name={icons.clipboard_paste}/>
      <Message headline="Paste both lists to begin." detail="They stay in this browser."/>
    } else {
      drops = desk.review.return_drops(desk.building).size.with_noun("drop", "drops")
      <Icon name={icons.circle_check}/>
      <Message
        headline="Nothing more to check."
        detail="{count_windows(desk.tally.to_bill())} to bill, and {drops} to go back for."
      />
      <button class="primary small" on.click={Window.scroll_to("statement")}>
        "See the statement"
      </button>
    }
  </section>
}

view Message(headline: Str, detail: Str) {
  <p role="status"><strong>{headline}</strong> " " <span>{detail}</span></p>
}
