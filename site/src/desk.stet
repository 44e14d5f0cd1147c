// The job that's open, and what follows from it.
import storage
import extra/undo { History }
import ./rules/adjustments { Adjustments, Change }
import ./rules/job { Job, Pasted }
import ./rules/lists { read_lists }
import ./rules/review { Review, reconcile }
import ./sample

live saved = storage.slot("job", Job(sample.marlowe_house), on.outside_change: forget_steps())
var history = History<Adjustments>.new()

// A change that's shown but not yet made, while a rope is being dragged.
var trial: Change? = none

pub live pasted = @saved.value.pasted
pub live is_save_unreadable = @saved.is_unreadable
pub live is_sample = @pasted == sample.marlowe_house
pub live adjustments = @saved.value.adjustments
pub live lists = read_lists(@saved.value)
pub live building = @lists.building
pub live settled_review = reconcile(@lists, @adjustments)

pub live review: Review = match @trial {
  some(change) => reconcile(@lists, @adjustments.after(change))
  none => @settled_review
}

pub live tally = @review.tally
pub live times_logged = @review.times_logged()
pub live is_trying = @trial is not none
pub live can_undo = @history.can_undo()
pub live can_redo = @history.can_redo()

pub fn paste(texts: Pasted, clears_adjustments: Bool) {
  update(job => {
    job.paste(texts)
    if clears_adjustments { job.adjust(edit @history, :clear) }
  })
}

pub fn start(texts: Pasted) {
  @saved.set(Job(texts))
  forget_steps()
}

pub fn adjust(change: Change) { update(job => job.adjust(edit @history, change)) }

pub fn undo_step() { update(job => job.undo(edit @history)) }

pub fn redo_step() { update(job => job.redo(edit @history)) }

pub fn try_out(change: Change) { @trial = change }

pub fn keep_trial() {
  if @trial.take() is some(change) { adjust(change) }
}

pub fn drop_trial() { @trial = none }

// A tab that was frozen may have missed another's save, which its own would then erase.
pub fn catch_up() { @saved.read_again() }

fn update(change: fn(edit Job)) {
  catch_up()
  var job = copy @saved.value
  change(edit job)
  @saved.set(job)
  @trial = none
}

fn forget_steps() {
  @history.clear()
  @trial = none
}
