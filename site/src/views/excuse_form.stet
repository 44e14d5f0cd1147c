// Excuses a missed window, or all that were missed along with it.
import text_search
import unicode
import widgets/combobox { Combobox }
import widgets/floating
import ../desk
import ../rules/building { Spot }
import ../rules/tally { Reason }
import ../selection

const usual_reasons: List<Text> = [
  "Window left open", "Tenant declined", "No safe access", "Damaged glass",
]

type Scope = window | office | drop

var typed: Text? = none
var chosen_scope = Scope.window

fn reset() {
  @typed = none
  @chosen_scope = :window
}

task reset_for_each_window {
  restart on selection.window

  reset()
}

fn missed_in(scope: Scope, spot: Spot) -> List<Spot> {
  office = desk.building.office_name(spot)
  desk.tally.missed.keys().filter(other => match scope {
    :window => other == spot
    :office => other.floor == spot.floor and desk.building.office_name(other) == office
    :drop => other.column == spot.column
  })
}

fn describe(scope: Scope, count: Int) -> Text {
  match scope {
    :window => "Just this window"
    :office => "{count} missed in this office"
    :drop => "{count} missed on this drop"
  }
}

pub view ExcuseForm(spot: Spot) {
  live text = @typed else desk.review.skip_note(spot) else ""
  live scopes = Scope.all.filter(it => it == :window or missed_in(it, spot).size > 1)
  live scope = if @scopes.has(@chosen_scope) { @chosen_scope } else { Scope.window }
  live reason = Reason.of(unicode.trim(@text))
  live known = Set.of(desk.tally.excused.map((_, used) => "{used}") + usual_reasons).keys()

  fn excuse() {
    if @reason is none { return }
    desk.adjust(:excuse(missed_in(@scope, spot), @reason))
    reset()
  }

  <form class="excuse" on.submit={excuse()}>
    <div class="reason">
      <Combobox
        aria-label="Reason"
        placeholder="A reason to excuse it"
        placement={floating.Placement { side: :top }}
        text={@text}
        options={@known.filter(it => text_search.contains(it, @text))}
        on.input={@typed = value}
        on.pick={@typed = value}
      >
        view row(option) { {option} }
      </Combobox>
    </div>
    <select aria-label="Windows to excuse" value={@scope} on.change={@chosen_scope = value}>
      for option in @scopes {
        <option value={option.name}>{describe(option, missed_in(option, spot).size)}</option>
      }
    </select>
    <button disabled={@reason is none}>"Excuse"</button>
  </form>
}
