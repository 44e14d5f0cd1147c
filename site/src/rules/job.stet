// All that's saved about one job, and the only ways to adjust it.
import json { Json }
import extra/undo { History }
import ../notation/origins { Origins }
import ./adjustments { Adjustments, Change }

part proofs/job

pub data Pasted { name: Text = "", plan: Text = "", order: Text = "", log: Text = "" }
pub Pasted is Json

// An edit takes time, so the texts that it began from may no longer be the ones in use.
pub data Edit { before: Pasted, after: Pasted }

// Replaces just the texts that the edit has changed.
pub fn Edit.applied_to(self, in_use: Pasted) -> Pasted {
  Pasted {
    name: if @after.name == @before.name { in_use.name } else { @after.name },
    plan: if @after.plan == @before.plan { in_use.plan } else { @after.plan },
    order: if @after.order == @before.order { in_use.order } else { @after.order },
    log: if @after.log == @before.log { in_use.log } else { @after.log },
  }
}

// Whether the edit would replace a change that has been made since it began.
pub fn Edit.clashes_with(self, in_use: Pasted) -> Bool {
  other = Edit { before: @before, after: in_use }
  @applied_to(in_use) != other.applied_to(@after)
}

pub type Job {
  pub readonly pasted: Pasted,
  pub readonly adjustments: Adjustments = Adjustments {},
  // These aren't among the adjustments, so that Undo can't hand one to another line.
  pub readonly order_origins: Origins = Origins(),
  pub readonly log_origins: Origins = Origins(),
}
  // Only pasting changes the pasted text, whatever methods are added.
  claim every method except [paste] { @pasted == old @pasted }
  // Nor does any other change which line is which.
  claim every method except [paste] {
    @order_origins == old @order_origins and @log_origins == old @log_origins
  }

pub Job is Json

pub fn Job.new(pasted: Pasted) -> Job { Job { pasted } }

pub fn Job.paste(edit self, pasted: Pasted) {
  claim @pasted == pasted and identical(@adjustments, old @adjustments)

  // No slide or fix passes to another line because its own was deleted or corrected.
  claim @order_origins.follows(old @order_origins, old @pasted.order, pasted.order)
  claim @log_origins.follows(old @log_origins, old @pasted.log, pasted.log)

  @order_origins.note_paste(@pasted.order, pasted.order)
  @log_origins.note_paste(@pasted.log, pasted.log)
  @pasted = pasted
}

pub fn Job.adjust(edit self, edit history: History<Adjustments>, change: Change) {
  claim @pasted == old @pasted

  claim @adjustments.follows(old @adjustments, change)

  // One Undo brings back the job as it was.
  claim self == old self or history.max_steps == 0 or @undone(history) == old self

  // Redo can't bring back what was undone before this change.
  claim self == old self or not history.can_redo()

  history.change(edit @adjustments, it => it.apply(change))
}

pub fn Job.undo(edit self, edit history: History<Adjustments>) {
  claim @pasted == old @pasted

  // Redo reverses it.
  claim if old history.can_undo() { @redone(history) == old self } else { self == old self }

  history.undo(edit @adjustments)
}

pub fn Job.redo(edit self, edit history: History<Adjustments>) {
  claim @pasted == old @pasted

  // Undo reverses it.
  claim if old history.can_redo() { @undone(history) == old self } else { self == old self }

  history.redo(edit @adjustments)
}

fn Job.undone(take self, take history: History<Adjustments>) -> Job {
  @undo(edit history)
  self
}

fn Job.redone(take self, take history: History<Adjustments>) -> Job {
  @redo(edit history)
  self
}
