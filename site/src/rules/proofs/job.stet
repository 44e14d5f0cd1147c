// Proves Undo and Redo over any number of steps. The page never calls these functions.
part of job

// Makes all of the changes, and then undoes them one at a time.
pub fn adjust_and_undo(edit job: Job, edit history: History<Adjustments>, changes: [Change]) {
  claim job == old job
  claim identical(without_redo(history), without_redo(old history))

  if changes.is_empty() or is_full(history) { return }
  before = copy job
  job.adjust(edit history, changes[0])
  is_step = job != before
  adjust_and_undo(edit job, edit history, changes[1..])
  if is_step { job.undo(edit history) }
}

pub fn undo_and_redo(edit job: Job, edit history: History<Adjustments>, steps: Size) {
  claim identical(job, old job) and identical(history, old history)

  if steps == 0 or not history.can_undo() { return }
  job.undo(edit history)
  undo_and_redo(edit job, edit history, steps - 1)
  job.redo(edit history)
}

// Whether another step would push out the oldest. A History doesn't say how long it is.
fn is_full(history: History<Adjustments>) -> Bool {
  var longer = copy history, step = Adjustments {}
  longer.record(step)
  not longer.undo(edit step) or without_redo(longer) != without_redo(history)
}

fn without_redo(take history: History<Adjustments>) -> History<Adjustments> {
  var step = Adjustments {}
  if history.undo(edit step) { history.record(step) } else { history.clear() }
  history
}
