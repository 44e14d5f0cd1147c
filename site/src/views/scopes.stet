// The choice that both Bill it and Excuse offer: just the selected window, or several along with
// it.
import ../rules/building { Spot }

// A drop goes by its number only where several reach the window.
pub type Scope = window | office | column | only_drop | drop(Int)

pub data Choice { key scope: Scope, label: Text, windows: List<Spot> }

// The first is the window by itself. A wider one is offered only if it has more than one.
pub fn choices_around(spot: Spot, take wider: List<Choice>) -> List<Choice> {
  wider.retain(choice => choice.windows.size > 1)
  wider.insert(0, Choice { scope: :window, label: "Just this window", windows: [spot] })
  wider
}

// It's the window by itself while that scope isn't offered.
pub fn choice_of(scope: Scope, choices: [Choice]) -> read Choice {
  choices[choices.find_where(choice => choice.scope == scope) else 0]
}

pub view ScopeSelect(choices: List<Choice>, edit chosen: Scope, ...select) {
  fn pick(value: Str) {
    @chosen = choices.first_where(choice => "{choice.scope}" == value)?.scope else :window
  }

  <select ... value="{choice_of(@chosen, choices).scope}" on.change={pick(value)}>
    for choice in choices {
      <option value="{choice.scope}">{choice.label}</option>
    }
  </select>
}
