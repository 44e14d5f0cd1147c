// Excuses a missed window, or all that were missed along with it.
import text_search
import unicode
import widgets/combobox { Combobox }
import widgets/floating
import ../desk
import ../rules/building { Spot }
import ../rules/tally { Reason }
import ../selection

const usual_reasons: List<Text> = [
  "Window left open", "Tenant declined", "No safe access", "Damaged glass",
]

data Scope { key name: Text, label: Text, windows: List<Spot> }

var typed: Text? = none
var chosen_scope = "window"

fn reset() {
  @typed = none
  @chosen_scope = "window"
}

task reset_for_each_window {
  restart on selection.window

  reset()
}

// The first is the window by itself.
fn scopes_around(spot: Spot) -> List<Scope> {
  office = desk.building.office_name(spot)
  var wider: List<Scope> = [
    missed(
      "in this office",
      it => it.floor == spot.floor and desk.building.office_name(it) == office,
    ),
  ]

  drops = desk.building.drops().filter(drop => drop.reaches(spot.column))
  if drops.is_empty() {
    wider.push(missed("in this column", it => it.column == spot.column))
  }

  for drop in drops {
    place = if drops.size == 1 { "on this drop" } else { "on drop {drop.number}" }
    wider.push(missed(place, it => drop.reaches(it.column)))
  }

  alone: List<Scope> = [Scope { name: "window", label: "Just this window", windows: [spot] }]
  alone + wider.filter(scope => scope.windows.size > 1)
}

fn missed(place: Str, is_there: fn(Spot) -> Bool) -> Scope {
  windows = desk.tally.missed.keys().filter(is_there)
  Scope { name: place, label: "{windows.size} missed {place}", windows }
}

pub view ExcuseForm(spot: Spot) {
  live text = @typed else desk.review.skip_note(spot) else ""
  live scopes = scopes_around(spot)
  live scope = @scopes.first_where(it => it.name == @chosen_scope) else @scopes[0]
  live reason = Reason.of(unicode.trim(@text))
  live known = Set.of(desk.tally.excused.map((_, used) => "{used}") + usual_reasons).keys()

  fn excuse() {
    if @reason is none { return }
    desk.adjust(:excuse(@scope.windows, @reason))
    reset()
  }

  <form class="excuse" on.submit={excuse()}>
    <div class="reason">
      <Combobox
        aria-label="Reason"
        placeholder="A reason to excuse it"
        placement={floating.Placement { side: :top }}
        text={@text}
        options={@known.filter(it => text_search.contains(it, @text))}
        on.input={@typed = value}
        on.pick={@typed = value}
      >
        view row(option) { {option} }
      </Combobox>
    </div>
    <select aria-label="Windows to excuse" value={@scope.name} on.change={@chosen_scope = value}>
      for option in @scopes {
        <option value={option.name}>{option.label}</option>
      }
    </select>
    <button disabled={@reason is none}>"Excuse"</button>
  </form>
}
