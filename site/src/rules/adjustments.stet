// The owner's decisions, which are kept beside the pasted text and never written into it.
import json { Json }
import ../notation/lines { Fix }
import ../notation/origins { LineId, Occurrence }
import ./building { Spot }
import ./tally { Reason }

pub data DescentId { line: LineId, noted_drop: Int }
pub DescentId is Json

// These lines count as they're written, although each has this note. That changes no count, so it
// belongs to their words, whichever paste brought them.
pub data Dismissal { side: Side, note: Text, lines: List<Occurrence> }
pub Dismissal is Json

pub data Adjustments {
  // The drop at which a descent was really made.
  slides: Map<DescentId, Int> = Map(),
  excuses: Map<Spot, Reason> = Map(),
  order_fixes: Map<LineId, Fix> = Map(),
  log_fixes: Map<LineId, Fix> = Map(),
  dismissals: Set<Dismissal> = Set(),
  // Each of these is billed for as long as it's an extra.
  extras_to_bill: Set<Spot> = Set(),
}

pub Adjustments is Json

pub fn Adjustments.count(self) -> Int {
  // No kind of adjustment can outlast a paste unannounced.
  claim (result == 0) == (self == Adjustments {})

  @slides.size
    + @excuses.size
    + @order_fixes.size
    + @log_fixes.size
    + @dismissals.size
    + @extras_to_bill.size
}

pub type Side = order | log
pub Side is Json

// A none takes the excuse or the fix away again.
pub type Change =
  | slide(List<(DescentId, Int)>)
  | excuse(List<Spot>, Reason?)
  | bill(List<Spot>)
  | unbill(Spot)
  | fix(Side, LineId, Fix?)
  | dismiss(Dismissal)
  | ask_again(Dismissal)
  | clear

// Whether these are the earlier adjustments with all of the change made, and nothing else.
pub spec fn Adjustments.follows(self, earlier: Adjustments, change: Change) -> Bool {
  if change is :clear { return self == Adjustments {} }
  (every id: DescentId {
    @slides.get(id) == slide_after(change, id, earlier.slides.get(id))
  })
    and (every spot: Spot {
      @excuses.get(spot) == excuse_after(change, spot, earlier.excuses.get(spot))
    })
    and (every spot: Spot {
      @extras_to_bill.has(spot) == is_chosen_after(change, spot, earlier.extras_to_bill.has(spot))
    })
    and (every dismissal: Dismissal {
      @dismissals.has(dismissal)
        == is_dismissed_after(change, dismissal, earlier.dismissals.has(dismissal))
    })
    and every id: LineId {
      @order_fixes.get(id) == fix_after(change, :order, id, earlier.order_fixes.get(id))
        and @log_fixes.get(id) == fix_after(change, :log, id, earlier.log_fixes.get(id))
    }
}

spec fn slide_after(change: Change, id: DescentId, earlier: Int?) -> Int? {
  if change is :slide(moves) { moved(moves, id, earlier) } else { earlier }
}

// A descent's last move wins, and a move to where it was noted leaves it with no slide.
spec fn moved(moves: [(DescentId, Int)], id: DescentId, earlier: Int?) -> Int? {
  (last, drop) = moves.last() else return earlier
  if last != id { return moved(moves[..moves.size - 1], id, earlier) }
  if drop == id.noted_drop { none } else { drop }
}

spec fn excuse_after(change: Change, spot: Spot, earlier: Reason?) -> Reason? {
  if change is :excuse(spots, reason) and spots.has(spot) { reason } else { earlier }
}

spec fn is_chosen_after(change: Change, spot: Spot, earlier: Bool) -> Bool {
  (change is :bill(spots) and spots.has(spot)) or (earlier and change != :unbill(spot))
}

spec fn fix_after(change: Change, side: Side, id: LineId, earlier: Fix?) -> Fix? {
  if change is :fix(its_side, its_id, fix) and its_side == side and its_id == id {
    fix
  } else {
    earlier
  }
}

spec fn is_dismissed_after(change: Change, dismissal: Dismissal, earlier: Bool) -> Bool {
  change == :dismiss(dismissal) or (earlier and change != :ask_again(dismissal))
}

pub fn Adjustments.apply(edit self, change: Change) {
  claim @follows(old self, change)
  claim if change is :dismiss(_) {
    identical(self, Adjustments { ..old self, dismissals: @dismissals })
  }

  match change {
    :slide(moves) => for at, (id, drop) in moves {
      invariant every other: DescentId {
        @slides.get(other) == moved(moves[..at], other, (old @slides).get(other))
      }

      set_or_remove(edit @slides, id, if drop == id.noted_drop { none } else { drop })
    }
    :excuse(spots, reason) => for at, spot in spots {
      invariant every other: Spot {
        @excuses.get(other)
          == if spots[..at].has(other) { reason } else { (old @excuses).get(other) }
      }

      set_or_remove(edit @excuses, spot, reason)
    }
    :bill(spots) => @extras_to_bill.extend(spots)
    :unbill(spot) => @extras_to_bill.swap_remove(spot)
    :fix(:order, id, fix) => set_or_remove(edit @order_fixes, id, fix)
    :fix(:log, id, fix) => set_or_remove(edit @log_fixes, id, fix)
    :dismiss(dismissal) => @dismissals.add(dismissal)
    :ask_again(dismissal) => @dismissals.swap_remove(dismissal)
    :clear => self = Adjustments {}
  }
}

pub fn Adjustments.after(take self, change: Change) -> Adjustments {
  claim result.follows(old self, change)

  @apply(change)
  self
}

fn set_or_remove<K: Key + Copy + Owned, V: Copy + Owned>(edit map: Map<K, V>, id: K, wanted: V?) {
  if wanted is some(value) { map[id] = value } else { map.swap_remove(id) }
}
