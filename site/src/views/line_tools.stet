// What can be done to one line without touching the pasted text.
import icons { Icon }
import widgets/dialog { Dialog }
import ../desk
import ../notation/crew_log { read_log_line }
import ../notation/lines { Fix }
import ../notation/office_names { Directory }
import ../notation/order { read_order_line }
import ../notation/origins { LineId }
import ../rules/adjustments { DescentId, Side }
import ../rules/review { Strip }
import ../rules/ropes { can_slide, slide }
import ../rules/wording { describe_fix, describe_order, describe_strip }

var line_to_reword: (Side, LineId)? = none

pub view FixTools(side: Side, id: LineId, fix: Fix?, is_unreadable: Bool) {
  if fix is some(chosen) {
    <div class="tools">
      <small class="fix">{describe_fix(chosen)}</small>
      <button class="small ghost" on.click={desk.adjust(:fix(side, id, none))}>"Put back"</button>
    </div>
  } else if is_unreadable {
    <div class="tools">
      <button class="small" on.click={@line_to_reword = (side, id)}>"Read it as…"</button>
      <button class="small" on.click={desk.adjust(:fix(side, id, :set_aside))}>"Set aside"</button>
    </div>
  }
}

pub view Rewording() {
  if @line_to_reword is some((side, id)) {
    <RewordingDialog side={side} id={id} on.close={@line_to_reword = none}/>
  }
}

view RewordingDialog(side: Side, id: LineId, on.close) {
  var typed: Text = id.words
  live preview = (true, meaning(side, id, @typed)) catch problem { (false, problem.why) }

  fn submit() {
    if not @preview.0 { return }
    desk.adjust(:fix(side, id, :read_as(@typed.trim())))
    on.close()
  }

  <Dialog aria-label="Read this line as" on.close={on.close()}>
    <form on.submit={submit()}>
      <h2>"What does this line mean?"</h2>
      <p class="pasted">{id.words}</p>
      <label>
        "Read it as"
        <input class="pasted" autofocus autocomplete="off" value={edit @typed}/>
      </label>
      <p role="status" class={if @preview.0 { "success" } else { "danger" }}>
        {@preview.1}
      </p>
      <footer>
        <button type="button" on.click={on.close()}>"Cancel"</button>
        <button class="primary" disabled={not @preview.0}>"Use this reading"</button>
      </footer>
    </form>
  </Dialog>
}

fn meaning(side: Side, line: LineId, words: Str) -> Text {
  building = desk.building
  if side == :order {
    spots = read_order_line(words, building, Directory(building.offices))
    return describe_order(spots, building)
  }

  strips = read_log_line(words, building).map(descent => {
    drop = descent.noted_drop
    id = DescentId { line, noted_drop: drop.number }
    Strip { id, line_number: 0, descent, drop }.hung_at(drop, building)
  })

  strips.map(strip => describe_strip(strip, building)).join(". ")
}

// These part a line from the others on its drop, as when two drops were given the same number.
pub view SlideTools(strips: List<Strip>) {
  <div class="tools">
    <small>"Slide this line"</small>
    for (label, distance) in [("Slide left", -1), ("Slide right", 1)] key distance {
      <button
        class="small icon"
        aria-label={label}
        disabled={not can_slide(strips, distance, desk.building)}
        on.click={desk.adjust(slide(strips, distance, desk.building))}
      >
        <Icon name={if distance < 0 { icons.arrow_left } else { icons.arrow_right }}/>
      </button>
    }
  </div>
}
