// The owner's decisions, which are kept beside the pasted text and never written into it.
import json { Json }
import ../notation/lines { Fix, LineId }
import ./building { Spot }
import ./tally { Reason }

pub data DescentId { line: LineId, noted_drop: Int }
pub DescentId is Json

pub data Adjustments {
  // The drop at which a descent was really made.
  slides: Map<DescentId, Int> = Map(),
  excuses: Map<Spot, Reason> = Map(),
  order_fixes: Map<LineId, Fix> = Map(),
  log_fixes: Map<LineId, Fix> = Map(),
}

pub Adjustments is Json

pub type Side = order | log

// A none takes the excuse or the fix away again.
pub type Change =
  | slide(List<(DescentId, Int)>)
  | excuse(List<Spot>, Reason?)
  | fix(Side, LineId, Fix?)

pub fn Adjustments.apply(edit self, change: Change) {
  match change {
    :slide(moves) => for (id, drop) in moves {
      set_or_remove(edit @slides, id, if drop == id.noted_drop { none } else { drop })
    }
    :excuse(spots, reason) => for spot in spots { set_or_remove(edit @excuses, spot, reason) }
    :fix(:order, id, fix) => set_or_remove(edit @order_fixes, id, fix)
    :fix(:log, id, fix) => set_or_remove(edit @log_fixes, id, fix)
  }
}

pub fn Adjustments.after(take self, change: Change) -> Adjustments {
  @apply(change)
  self
}

fn set_or_remove<K: Key + Copy + Owned, V: Copy + Owned>(edit map: Map<K, V>, id: K, wanted: V?) {
  if wanted is some(value) { map[id] = value } else { map.swap_remove(id) }
}
