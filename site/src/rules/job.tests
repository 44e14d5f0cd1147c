import json
import ../notation/origins { LineId }
import ./adjustments { DescentId }

test "any adjustments can be undone a step at a time, and redone" (
  pasted: Pasted,
  changes: List<Change>,
) {
  var job = Job(pasted), history = History<Adjustments>.new()
  var versions: List<Job> = [job]
  for change in changes {
    job.adjust(edit history, change)
    if versions.last() != job { versions.push(job) }
  }

  for earlier in reverse versions[..versions.size - 1] {
    job.undo(edit history)
    expect job == earlier
  }

  expect not history.can_undo()
  for later in versions[1..] {
    job.redo(edit history)
    expect job == later
  }
}

test "sliding a drop back to where it was noted leaves no adjustment" {
  id = DescentId { line: LineId { words: "D3 all", repeat: 0 }, noted_drop: 3 }
  var job = Job(Pasted {}), history = History<Adjustments>.new()
  job.adjust(edit history, :slide([(id, 4)]))
  expect job.adjustments.slides.get(id) == 4
  job.adjust(edit history, :slide([(id, 3)]))
  expect job.adjustments == Adjustments {}
}

test "the proofs take a history to be full only once it's at its limit" {
  var history = History<Adjustments>.new(max_steps: each(0, 1, 30))
  for _ in 0..copy history.max_steps {
    expect not is_full(history)
    history.record(Adjustments {})
  }

  expect is_full(history)
}

// README.md gives this limit.
expect History<Adjustments>.new().max_steps == 1000

test "a job is read back from its saved form with every adjustment" (
  pasted: Pasted,
  changes: List<Change>,
) {
  var job = Job(pasted), history = History<Adjustments>.new()
  for change in changes { job.adjust(edit history, change) }
  expect json.decode<Job>(json.encode(job)) == job
}

const no_pastes =
  `"order_origins":{"paste_count":0,"pastes":[]},"log_origins":{"paste_count":0,"pastes":[]}}`

test "a job that was saved before notes could be dismissed still opens, with its adjustments" {
  saved = `{"pasted":{"name":"Mill","plan":"1: 1-3","order":"one","log":"D1 1\nlunch"},`
    + `"adjustments":{"slides":[[{"line":{"words":"D1 1","repeat":0},"noted_drop":1},2]],`
    + `"excuses":[[{"floor":1,"drop":3},"Gulls"]],`
    + `"order_fixes":[[{"words":"one","repeat":0},{"read_as":"L1"}]],`
    + `"log_fixes":[[{"words":"lunch","repeat":0},"set_aside"]]`
  expect json.encode(json.decode<Job>(saved + `}}`))
    == saved + `,"dismissals":[],"extras_to_bill":[]},` + no_pastes
}

test "a job that was saved before extras could be billed still opens, with none billed" {
  saved = `{"pasted":{"name":"Mill","plan":"1: 1-3","order":"","log":"D1 1 (Sam)"},`
    + `"adjustments":{"slides":[],"excuses":[],"order_fixes":[],"log_fixes":[],`
    + `"dismissals":[{"side":"log","note":"Sam","lines":[{"words":"D1 1 (Sam)","repeat":0}]}]`
  expect json.encode(json.decode<Job>(saved + `}}`)) == saved + `,"extras_to_bill":[]},` + no_pastes
}
