// A note never changes a count, so the owner has to see each one before she bills.
import unicode
import ../notation/lines { Line }
import ../notation/notes { notes_in, numbers_in }
import ../notation/origins { LineId }
import ../notation/tokens { tokenize }
import ./adjustments { Adjustments, Dismissal, Side }
import ./building { Building, Spot }
import ./descent { Descent }
import ./lists { Lists }
import ./review { Review, reconcile }

pub data Note { side: Side, line_number: Int, line: LineId, text: Text }

// Each group has the notes of one list that have the same words, from the top down.
pub fn unchecked_notes(lists: Lists, review: Review, adjustments: Adjustments) -> List<List<Note>> {
  // A note waits until it's dismissed, and no longer.
  claim every note in notes_to_check(lists, review) {
    (any group in result { group.has(note) }) == not note.is_dismissed(adjustments)
  }

  notes_to_check(lists, review)
    .filter(note => not note.is_dismissed(adjustments))
    .group_by(note => (note.side, words_of(note.text)))
    .values()
}

pub fn dismissal_of(group: [Note]) -> Dismissal {
  lines = Set.of(group.map(note => note.line.occurrence())).keys()
  Dismissal { side: group[0].side, note: group[0].text, lines }
}

pub fn Note.is_dismissed(self, adjustments: Adjustments) -> Bool {
  adjustments.dismissals.any(dismissal => @is_dismissed_by(dismissal))
}

pub fn Note.is_dismissed_by(self, dismissal: Dismissal) -> Bool {
  @side == dismissal.side
    and dismissal.lines.has(@line.occurrence())
    and words_of(@text) == words_of(dismissal.note)
}

// The lists are read with the same fixes, and counted the same.
pub proof fn dismissing_changes_no_count(lists: Lists, before: Adjustments, dismissal: Dismissal) {
  spec after = before.after(:dismiss(dismissal))
  claim identical(after.order_fixes, before.order_fixes)
    and identical(after.log_fixes, before.log_fixes)
  claim identical(reconcile(lists, after), reconcile(lists, before))
}

fn words_of(note: Str) -> Text {
  unicode.name_key(note.words().list().map(it => "{it}").join(" "))
}

pub fn notes_to_check(lists: Lists, review: Review) -> List<Note> {
  lists.order.flat_map(line => placed(order_notes(line), :order, line))
    + lists.log.flat_map(line => placed(log_notes(line, review, lists.building), :log, line))
}

fn placed<T>(texts: [Text], side: Side, line: Line<T>) -> List<Note> {
  texts.map(text => Note { side, line_number: line.number, line: line.id, text })
}

fn order_notes(line: Line<Spot>) -> List<Text> {
  if line.reading is not :understood(_) { return [] }
  notes_in(tokenize(if line.fix is some(:read_as(wording)) { wording } else { line.text }))
}

// A skip's reason is about windows that aren't billed, unless it names a floor that was cleaned.
fn log_notes(line: Line<Descent>, review: Review, building: Building) -> List<Text> {
  descents = line.items()
  descent = descents.first() else return []
  if cleaned_and_named(descent.skip_note, line.number, review, building).is_empty() {
    return descent.notes
  }

  descent.notes + [descent.skip_note]
}

// The windows that a line of the log cleans, on the floors whose numbers are in the note.
pub fn cleaned_and_named(
  note: Str,
  line_number: Int,
  review: Review,
  building: Building,
) -> List<Spot> {
  numbers = numbers_in(note, building.ground_floor())
  if numbers.is_empty() { return [] }
  review.strips_on(line_number)
    .flat_map(strip => strip.windows.filter(spot => numbers.has(spot.floor)))
}
