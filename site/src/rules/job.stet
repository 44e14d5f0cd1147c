// All that's saved about one job, and the only ways to adjust it.
import json { Json }
import extra/undo { History }
import ./adjustments { Adjustments, Change }

pub data Pasted { name: Text = "", plan: Text = "", order: Text = "", log: Text = "" }
pub Pasted is Json

pub type Job { pub readonly pasted: Pasted, pub readonly adjustments: Adjustments = Adjustments {} }
pub Job is Json

pub fn Job.new(pasted: Pasted) -> Job { Job { pasted } }

pub fn Job.paste(edit self, pasted: Pasted) { @pasted = pasted }

pub fn Job.adjust(edit self, edit history: History<Adjustments>, change: Change) {
  claim @pasted == old @pasted

  // One Undo brings back the job as it was.
  claim self == old self or history.max_steps == 0 or @undone(history) == old self

  history.change(edit @adjustments, it => it.apply(change))
}

pub fn Job.undo(edit self, edit history: History<Adjustments>) {
  claim @pasted == old @pasted

  history.undo(edit @adjustments)
}

pub fn Job.redo(edit self, edit history: History<Adjustments>) {
  claim @pasted == old @pasted

  history.redo(edit @adjustments)
}

fn Job.undone(take self, take history: History<Adjustments>) -> Job {
  @undo(edit history)
  self
}
