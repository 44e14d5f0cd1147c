// Edits and adjusts lists whose lines share a few wordings, and follows each line by a serial
// number.
import json
import extra/undo { History }
import ../notation/lines { Fix }
import ./adjustments { Adjustments, Change, DescentId, Side }
import ./helpers { small_job }
import ./job { Pasted }
import ./ledger
import ./note_checks { Note, dismissal_of, unchecked_notes }
import ./review { reconcile }

// The order can read none of these, and the log can read just the drops.
table Words | text: Str {
  lunch     | "lunch"
  one       | "D1: 1"
  indented  | "  D1: 1"
  two       | "D2: 1"
}

type Mark = Int where 3 <= it <= 5

type Step =
  | add(u8, Side, Words)
  | delete(u8)
  | correct(u8, Words)
  | adjust(u8, Mark)
  | undo
  | reload

data Row { side: Side, words: Words, serial: Int }

fn Row.is_twin_of(self, other: Row) -> Bool {
  @side == other.side and @words.text.trim() == other.words.text.trim()
}

fn Row.is_slidable(self) -> Bool { @side == :log and @words != :lunch }

fn fix_for(mark: Int) -> Fix {
  if mark == 3 { :set_aside } else { :read_as("Mark {mark}") }
}

type Model { rows: List<Row> = [], serials: Int = 0, marks: List<Map<Int, Int>> = [Map()] }

fn Model.next_serial(edit self) -> Int {
  @serials += 1
  @serials
}

// What its twins had stays with the first ones from the top.
fn Model.add(edit self, at: Int, side: Side, words: Words) {
  row = Row { side, words, serial: @next_serial() }
  @rows.insert(at, row)
  var serials = @rows.filter(it => it.is_twin_of(row)).map(it => it.serial).sorted()
  for edit it in @rows {
    if it.is_twin_of(row) { it.serial = serials.remove(0) }
  }
}

// Its twins start afresh.
fn Model.delete(edit self, at: Int) {
  row = @rows.remove(at)
  for other in 0..@rows.size {
    if @rows[other].is_twin_of(row) { @rows[other].serial = @next_serial() }
  }
}

fn Model.rows_in(self, side: Side) -> List<Row> { @rows.filter(row => row.side == side) }

fn Model.pasted(self) -> Pasted {
  small_job(
    @rows_in(:order).map(row => row.words.text).join("\n"),
    @rows_in(:log).map(row => row.words.text).join("\n"),
  )
}

// Gives the line at this row a slide to the mark, or else a fix that stands for it.
fn Model.change(self, at: Int, mark: Int, lists: Lists) -> Change {
  row = @rows[at]
  place = @rows[..at].count(it => it.side == row.side)
  if row.side == :order { return :fix(:order, lists.order[place].id, fix_for(mark)) }
  if not row.is_slidable() { return :fix(:log, lists.log[place].id, fix_for(mark)) }
  noted_drop = if row.words == :two { 2 } else { 1 }
  :slide([(DescentId { line: lists.log[place].id, noted_drop }, mark)])
}

test "whatever is pasted or undone, a line has just the reading, set-aside or slide that it was given" (
  steps: List<Step>,
) {
  var model = Model {}
  for side in Side.all {
    for words in [Words.lunch, Words.one, Words.lunch, Words.indented] { model.add(0, side, words) }
  }

  var job = Job(model.pasted()), history = History<Adjustments>.new()
  for step in steps.first_items(40) {
    size = model.rows.size
    match step {
      :add(pick, side, words) => model.add(Int(pick) % (size + 1), side, words)
      :delete(pick) if size > 0 => model.delete(Int(pick) % size)
      :correct(pick, words) if size > 0 => {
        row = copy model.rows[Int(pick) % size]
        if row.is_twin_of(Row { ..row, words }) { continue }
        model.delete(Int(pick) % size)
        model.add(Int(pick) % size, row.side, words)
      }
      :adjust(pick, mark) if size > 0 => {
        job.adjust(edit history, model.change(Int(pick) % size, mark, read_lists(job)))
        var marks = copy model.marks[model.marks.size - 1]
        marks[model.rows[Int(pick) % size].serial] = mark
        if marks != model.marks.last() { model.marks.push(marks) }
      }
      :undo => {
        job.undo(edit history)
        model.marks.truncate(max(1, model.marks.size - 1))
      }
      :reload => job = json.decode<Job>(json.encode(job))
      else => {}
    }

    job.paste(model.pasted())
    check_marks(job, model)
  }
}

fn check_marks(job: Job, model: Model) {
  (lists, marks) = (read_lists(job), model.marks[model.marks.size - 1])
  review = reconcile(lists, job.adjustments)
  for at, row in model.rows_in(:order) {
    expect lists.order[at].fix == marks.get(row.serial).map(fix_for)
  }

  for at, row in model.rows_in(:log) {
    if row.is_slidable() {
      strip = review.strips_on(at + 1)[0]
      expect strip.drop.number == (marks.get(row.serial) else strip.id.noted_drop)
    } else {
      expect lists.log[at].fix == marks.get(row.serial).map(fix_for)
    }
  }

  // The others are still listed, as no longer applying.
  entries = ledger.entries(job.adjustments, lists, review)
  expect entries.size == marks.size
  expect entries.count(it => it.is_in_use) == model.rows.count(row => marks.has(row.serial))
}

// The second slide had lost its line before the job was saved.
const saved_with_twins =
  `{"pasted":{"name":"Mill","plan":"1: 1-5","order":"","log":"D1: 1\nD1: 1"},`
    + `"adjustments":{"slides":[[{"line":{"words":"D1: 1","repeat":1},"noted_drop":1},2],`
    + `[{"line":{"words":"D1: 1","repeat":2},"noted_drop":1},3]]}}`

fn drops_hung(job: Job) -> List<Int> {
  reconcile(read_lists(job), job.adjustments).strips.map(strip => strip.drop.number)
}

test "an older job's slides still apply, and one that had lost its line doesn't pass to a new one" {
  var job = json.decode<Job>(saved_with_twins)
  expect drops_hung(job) == [1, 2]
  job.paste(Pasted { ..job.pasted, log: "D1: 1\nD1: 1\nD1: 1" })
  expect drops_hung(job) == [1, 2, 1]
}

test "a note that was counted as written isn't asked about again when its twin is deleted" {
  var job = Job(small_job("", "D1: 1 (Sam)\nD1: 1 (Sam)")), history = History<Adjustments>.new()
  job.adjust(edit history, :dismiss(dismissal_of(waiting_notes(job)[0])))
  job.paste(small_job("", "D1: 1 (Sam)"))
  expect waiting_notes(job).is_empty()
}

fn waiting_notes(job: Job) -> List<List<Note>> {
  lists = read_lists(job)
  unchecked_notes(lists, reconcile(lists, job.adjustments), job.adjustments)
}

test "a saved dismissal covers its line, whichever paste the line dates from" {
  saved = `{"pasted":{"name":"Mill","plan":"1: 1-5","order":"","log":"D1: 1 (Sam)"},`
    + `"adjustments":{"dismissals":[{"side":"log","note":"Sam",`
    + `"lines":[{"words":"D1: 1 (Sam)","repeat":0}]}]},`
    + `"log_origins":{"paste_count":2,"pastes":[[["D1: 1 (Sam)",0],2]]}}`
  job = json.decode<Job>(saved)
  expect read_lists(job).log[0].id.paste == 2 and waiting_notes(job).is_empty()
}
