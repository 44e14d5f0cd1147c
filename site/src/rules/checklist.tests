import extra/undo { History }
import ./helpers { small_job, small_lists }
import ./job { Job }
import ./lists { read_lists }
import ./note_checks { dismissal_of }
import ./review { reconcile }

fn review_of(log: Str) -> Review { reconcile(small_lists("Floors 1-4", log), Adjustments {}) }

fn note_prompts_on(lists: Lists, adjustments: Adjustments = Adjustments {}) -> List<Prompt> {
  prompts_for(lists, reconcile(lists, adjustments), adjustments)
    .filter(it => it.headline.contains("note"))
}

fn lines_of(prompt: Prompt) -> Text {
  :check_notes(notes) = prompt.step else return ""
  notes.map(note => "{note.side.name} {note.line_number}").join(", ")
}

test "a note is listed once, unless it's a reason that names no cleaned floor, and changes no count" {
  (floors, cleaned) =
    each(("4-1", "4 3 2 1"), ("4-3", "4 3"), ("2", "2"), ("all, skip L3", "4 2 1"))
  n = each(1, 2, 3, 4, 5, 14, 41)
  note =
    each("{n} locked", "L{n} Shut", "the {n}th", "{n}. locked", "fl.{n}", "#{n}", "Ria ({n} shut")
  plain = "Drops 2-3: {floors}"
  for line in ["{plain} ({note})", "{plain} # {note}", "Drops 2-3 [{note}]: {floors} (windy)"] {
    expect review_of(line).tally == review_of(plain).tally
    prompts = note_prompts_on(small_lists("Floors 1-4", "Drop 4: all\n{line}"))
      .filter(it => not it.detail.contains("windy"))
    is_reason = floors.contains("skip") and line.starts_with(plain)
    if cleaned.words().list().has("{n}") or not is_reason {
      expect prompts.map(it => (it.detail, lines_of(it))) == [("The crew wrote “{note}”.", "log 2")]
    } else {
      expect prompts.is_empty()
    }
  }
}

fn headlines(log: Str) -> List<Text> {
  note_prompts_on(small_lists("", log)).map(it => it.headline)
}

test "each note is listed with the cleaned floors that it has" {
  expect headlines("D2 all (G locked), skip 3 (2, 3 and 4 were wet)") == [
    "Line 1 logs floor 1 as cleaned, but has a note.",
    "Line 1 logs floors 4, 2 as cleaned, but has a note.",
  ]
}

// Drop 1 doesn't reach floor 4.
expect headlines("D1 all (4 locked)") == ["Line 1 of the log has a note."]
expect headlines("D1 all, skip 2 (4 locked)").is_empty()

expect note_prompts_on(small_lists("Floors 1-4", "Drop 5: all (rained off)")).size == 1
expect note_prompts_on(small_lists("Floors 1-4", "Drop 5: 4, 3 (locked), 2-1")).size == 1
expect note_prompts_on(small_lists("Floor 1: Acme (hold)", "Drop 1: 1")).size == 1

test "a note is quoted wherever it stands on a line that's read, and leads to that line" {
  note = each("hold", "Rained off", "41", "ask Zoë, 2pm", "?")
  (document, line) = each(
    (Document.order, "Floors 1-2 : Acme except window 1"),
    (Document.order, "Floor 3"),
    (Document.log, "Tue Drops 2-3 : 4 , 2-1 done"),
    (Document.log, "Drop 6 all"),
  )

  words = line.words().list().map(word => "{word}")
  var noted: List<Text> = ["{line} # {note}", "{line} ({note}"]
  for at in 0..=words.size {
    (before, after) = (words[..at].join(" "), words[at..].join(" "))
    noted += ["{before} ({note}) {after}", "{before} [{note}] {after}"]
  }

  for written in noted {
    text = "# January\n{line} ()\n{written}\nHello ({note})"
    lists = if document == :order { small_lists(text, "") } else { small_lists("", text) }
    prompts = note_prompts_on(lists)
    expect (written, prompts.size) == (written, 1)
    expect prompts[0].headline.starts_with("Line 3 ") and prompts[0].detail.ends_with("“{note}”.")
    expect lines_of(prompts[0]) == "{document.name} 3"
  }
}

test "notes with the same words in one list make one prompt, which gives their lines" {
  log = "D1 1 (Zoë R) # zoë r\nD2 1 (ZOË  R)\nD3 1 (Zoë)\nDrops 4-5: 1 [ zoë r ]"
  expect note_prompts_on(small_lists("Floor 1 (Zoë R)", log)).map(it => "{it.headline} {it.detail}")
    == [
      "Line 1 of the order has a note. The manager wrote “Zoë R”.",
      "Lines 1–2, 4 of the log have the same note. The crew wrote “Zoë R”.",
      "Line 3 of the log has a note. The crew wrote “Zoë”.",
    ]
}

// Dismisses every prompt of the first log, and gives the lines that the new lists are asked about.
fn asked_after_dismissing(first_log: Str, order: Str, log: Str) -> Text {
  var adjustments = Adjustments {}
  for prompt in note_prompts_on(small_lists("", first_log)) {
    if prompt.step is :check_notes(notes) { adjustments.apply(:dismiss(dismissal_of(notes))) }
  }

  note_prompts_on(small_lists(order, log), adjustments: adjustments).map(lines_of).join("; ")
}

test asked_after_dismissing {
  "D1 1 (Sam) # wet\nD2 1 (sam)", "", "D3 1\n  D2 1 (sam)\nD1 1 (Sam) # wet" => ""
  "D1 1 (Sam)", "", "D1 1 (Sam)\nD2 1 (Sam)"                                 => "log 2"
  "D1 1 (Sam)", "", "D1 1 (Sam)\nD1 1 (Sam)"                                 => "log 2"
  "D1 1 (Sam)\nD2 1 (Sam)", "", "D1 2-1 (Sam)\nD2 1 (Sam)"                   => "log 1"
  "D1 1 (Sam)", "L1 (Sam)", "D1 1 (Sam)"                                     => "order 1"
}

test "dismissing a prompt takes away just that one, in any order, and changes no count" (
  picks: List<u8>,
) {
  var job =
    Job(small_job("L1 (a) (b)\nL2 (A)", "D1 1 (a) # c\nD2 2-1, skip 2 (1 wet) (C)\nD1 1 (a) # c"))
  var history = History<Adjustments>.new()
  tally = reconcile(read_lists(job), job.adjustments).tally
  var waiting = note_prompts_on(read_lists(job))
  expect waiting.size == 5
  for pick in picks.first_items(5) {
    :check_notes(notes) = waiting.remove(Int(pick) % waiting.size).step else panic("It's a note's.")
    job.adjust(edit history, :dismiss(dismissal_of(notes)))
    expect note_prompts_on(read_lists(job), adjustments: job.adjustments) == waiting
    expect reconcile(read_lists(job), job.adjustments).tally == tally
  }
}

test "a line that has a reading is asked about that reading's notes, and one that's set aside isn't" {
  var job = Job(small_job("one (a)\ntwo (b)", "one (c)\ntwo (d)"))
  var history = History<Adjustments>.new()
  lists = read_lists(job)
  job.adjust(edit history, :fix(:order, lists.order[0].id, :read_as("L1 (hold)")))
  job.adjust(edit history, :fix(:order, lists.order[1].id, :set_aside))
  job.adjust(edit history, :fix(:log, lists.log[0].id, :read_as("D1 1 (wet)")))
  job.adjust(edit history, :fix(:log, lists.log[1].id, :set_aside))
  expect note_prompts_on(read_lists(job)).map(it => it.detail)
    == ["The manager wrote “hold”.", "The crew wrote “wet”."]
}
