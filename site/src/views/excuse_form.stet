// Excuses a missed window, or all that were missed along with it.
import text_search
import unicode
import widgets/combobox { Combobox }
import widgets/floating
import ../desk
import ../rules/building { Spot }
import ../rules/tally { Reason }
import ../selection
import ./scopes { Choice, Scope, ScopeSelect, choice_of, choices_around }

const usual_reasons: List<Text> = [
  "Window left open", "Tenant declined", "No safe access", "Damaged glass",
]

var typed: Text? = none
var chosen = Scope.window

fn reset() {
  @typed = none
  @chosen = :window
}

task reset_for_each_window {
  restart on selection.window

  reset()
}

fn missed_along_with(spot: Spot) -> List<Choice> {
  office = desk.building.office_name(spot)
  var wider: List<Choice> = [
    missed(
      :office,
      "in this office",
      it => it.floor == spot.floor and desk.building.office_name(it) == office,
    ),
  ]

  match desk.building.drops().filter(drop => drop.reaches(spot.column)) {
    [] => wider.push(missed(:column, "in this column", it => it.column == spot.column))
    [drop] => wider.push(missed(:only_drop, "on this drop", it => drop.reaches(it.column)))
    drops => for drop in drops {
      wider.push(missed(:drop(drop.number), "on drop {drop.number}", it => drop.reaches(it.column)))
    }
  }

  wider
}

fn missed(scope: Scope, place: Str, is_there: fn(Spot) -> Bool) -> Choice {
  windows = desk.tally.missed.keys().filter(is_there)
  Choice { scope, label: "{windows.size} missed {place}", windows }
}

pub view ExcuseForm(spot: Spot) {
  live text = @typed else desk.review.skip_note(spot) else ""
  live choices = choices_around(spot, missed_along_with(spot))
  live reason = Reason.of(unicode.trim(@text))
  live known = Set.of(desk.tally.excused.map((_, used) => "{used}") + usual_reasons).keys()

  fn excuse() {
    if @reason is none { return }
    desk.adjust(:excuse(choice_of(@chosen, @choices).windows, @reason))
    reset()
  }

  <form class="excuse" on.submit={excuse()}>
    <div class="reason">
      <Combobox
        aria-label="Reason"
        placeholder="A reason to excuse it"
        placement={floating.Placement { side: :top }}
        text={@text}
        options={@known.filter(it => text_search.contains(it, @text))}
        on.input={@typed = value}
        on.pick={@typed = value}
      >
        view row(option) { {option} }
      </Combobox>
    </div>
    <ScopeSelect
      class="scope"
      aria-label="Windows to excuse"
      choices={@choices}
      chosen={edit @chosen}
    />
    <button disabled={@reason is none}>"Excuse"</button>
  </form>
}
