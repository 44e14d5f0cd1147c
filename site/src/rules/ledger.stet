// Lists the adjustments in words, so that none affects the bill unseen.
import ../notation/lines { Fix, Line }
import ../notation/origins { LineId }
import ./adjustments { Adjustments, Change, Side }
import ./lists { Lists }
import ./note_checks { notes_to_check }
import ./review { Review }
import ./wording { describe_fix }

// An adjustment falls out of use if its line is edited, or its window is no longer missed, or
// no longer extra.
pub data Entry { subject: Text, action: Text, is_in_use: Bool, removal: Change }

pub fn entries(adjustments: Adjustments, lists: Lists, review: Review) -> List<Entry> {
  slides = adjustments.slides.map((id, drop) => Entry {
    subject: id.line.words,
    action: "Slid from drop {id.noted_drop} to {drop}",
    is_in_use: review.strips.any(strip => strip.id == id and strip.is_slid()),
    removal: :slide([(id, id.noted_drop)]),
  })

  excuses = adjustments.excuses.map((spot, reason) => Entry {
    subject: lists.building.label(spot),
    action: "Excused: {reason}",
    is_in_use: review.tally.excused.has(spot),
    removal: :excuse([spot], none),
  })

  extras = adjustments.extras_to_bill.map(spot => Entry {
    subject: lists.building.label(spot),
    action: "Billed as an extra",
    is_in_use: review.tally.billed_extra.has(spot),
    removal: :unbill(spot),
  })

  notes = notes_to_check(lists, review)
  dismissals = adjustments.dismissals.keys().map(dismissal => Entry {
    subject: dismissal.lines.map(line => line.words).join(" · "),
    action: "Counted as written: “{dismissal.note}”",
    is_in_use: notes.any(note => note.is_dismissed_by(dismissal)),
    removal: :ask_again(dismissal),
  })

  order_fixes = fix_entries(:order, adjustments.order_fixes, lists.order)
  log_fixes = fix_entries(:log, adjustments.log_fixes, lists.log)
  slides + excuses + extras + order_fixes + log_fixes + dismissals
}

fn fix_entries<T>(side: Side, fixes: Map<LineId, Fix>, lines: [Line<T>]) -> List<Entry> {
  fixes.map((id, fix) => Entry {
    subject: id.words,
    action: describe_fix(fix),
    is_in_use: lines.any(line => line.id == id and line.fix is not none),
    removal: :fix(side, id, none),
  })
}
