// All that's saved about one job, and the only ways to adjust it.
import json { Json }
import extra/undo { History }
import ./adjustments { Adjustments, Change }

part proofs/job

pub data Pasted { name: Text = "", plan: Text = "", order: Text = "", log: Text = "" }
pub Pasted is Json

pub type Job { pub readonly pasted: Pasted, pub readonly adjustments: Adjustments = Adjustments {} }
  // Only pasting changes the pasted text, whatever methods are added.
  claim every method except [paste] { @pasted == old @pasted }

pub Job is Json

pub fn Job.new(pasted: Pasted) -> Job { Job { pasted } }

pub fn Job.paste(edit self, pasted: Pasted) {
  claim @pasted == pasted and identical(@adjustments, old @adjustments)

  @pasted = pasted
}

pub fn Job.adjust(edit self, edit history: History<Adjustments>, change: Change) {
  claim @pasted == old @pasted

  claim @adjustments.follows(old @adjustments, change)

  // One Undo brings back the job as it was.
  claim self == old self or history.max_steps == 0 or @undone(history) == old self

  // Redo can't bring back what was undone before this change.
  claim self == old self or not history.can_redo()

  history.change(edit @adjustments, it => it.apply(change))
}

pub fn Job.undo(edit self, edit history: History<Adjustments>) {
  claim @pasted == old @pasted

  // Redo reverses it.
  claim if old history.can_undo() { @redone(history) == old self } else { self == old self }

  history.undo(edit @adjustments)
}

pub fn Job.redo(edit self, edit history: History<Adjustments>) {
  claim @pasted == old @pasted

  // Undo reverses it.
  claim if old history.can_redo() { @undone(history) == old self } else { self == old self }

  history.redo(edit @adjustments)
}

fn Job.undone(take self, take history: History<Adjustments>) -> Job {
  @undo(edit history)
  self
}

fn Job.redone(take self, take history: History<Adjustments>) -> Job {
  @redo(edit history)
  self
}
