import ./adjustments { Adjustments }
import ./helpers { small_lists }
import ./review { reconcile }

fn review_of(log: Str) -> Review { reconcile(small_lists("Floors 1-4", log), Adjustments {}) }

fn note_prompts_on(lists: Lists) -> List<Prompt> {
  prompts_for(lists, reconcile(lists, Adjustments {})).filter(it => it.headline.contains("note"))
}

fn lines_of(prompt: Prompt) -> Text {
  :check_notes(notes) = prompt.step else return ""
  notes.map(note => "{note.side.name} {note.line_number}").join(", ")
}

test "a note is listed once, unless it's a reason that names no cleaned floor, and changes no count" {
  (floors, cleaned) =
    each(("4-1", "4 3 2 1"), ("4-3", "4 3"), ("2", "2"), ("all, skip L3", "4 2 1"))
  n = each(1, 2, 3, 4, 5, 14, 41)
  note =
    each("{n} locked", "L{n} Shut", "the {n}th", "{n}. locked", "fl.{n}", "#{n}", "Ria ({n} shut")
  plain = "Drops 2-3: {floors}"
  for line in ["{plain} ({note})", "{plain} # {note}", "Drops 2-3 [{note}]: {floors} (windy)"] {
    expect review_of(line).tally == review_of(plain).tally
    prompts = note_prompts_on(small_lists("Floors 1-4", "Drop 4: all\n{line}"))
      .filter(it => not it.detail.contains("windy"))
    is_reason = floors.contains("skip") and line.starts_with(plain)
    if cleaned.words().list().has("{n}") or not is_reason {
      expect prompts.map(it => (it.detail, lines_of(it))) == [("The crew wrote “{note}”.", "log 2")]
    } else {
      expect prompts.is_empty()
    }
  }
}

fn headlines(log: Str) -> List<Text> {
  note_prompts_on(small_lists("", log)).map(it => it.headline)
}

test "each note is listed with the cleaned floors that it has" {
  expect headlines("D2 all (G locked), skip 3 (2, 3 and 4 were wet)") == [
    "Line 1 logs floor 1 as cleaned, but has a note.",
    "Line 1 logs floors 4, 2 as cleaned, but has a note.",
  ]
}

// Drop 1 doesn't reach floor 4.
expect headlines("D1 all (4 locked)") == ["Line 1 of the log has a note."]
expect headlines("D1 all, skip 2 (4 locked)").is_empty()

expect note_prompts_on(small_lists("Floors 1-4", "Drop 5: all (rained off)")).size == 1
expect note_prompts_on(small_lists("Floors 1-4", "Drop 5: 4, 3 (locked), 2-1")).size == 1
expect note_prompts_on(small_lists("Floor 1: Acme (hold)", "Drop 1: 1")).size == 1

test "a note is quoted wherever it stands on a line that's read, and leads to that line" {
  note = each("hold", "Rained off", "41", "ask Zoë, 2pm", "?")
  (document, line) = each(
    (Document.order, "Floors 1-2 : Acme except window 1"),
    (Document.order, "Floor 3"),
    (Document.log, "Tue Drops 2-3 : 4 , 2-1 done"),
    (Document.log, "Drop 6 all"),
  )

  words = line.words().list().map(word => "{word}")
  var noted: List<Text> = ["{line} # {note}", "{line} ({note}"]
  for at in 0..=words.size {
    (before, after) = (words[..at].join(" "), words[at..].join(" "))
    noted += ["{before} ({note}) {after}", "{before} [{note}] {after}"]
  }

  for written in noted {
    text = "# January\n{line} ()\n{written}\nHello ({note})"
    lists = if document == :order { small_lists(text, "") } else { small_lists("", text) }
    prompts = note_prompts_on(lists)
    expect (written, prompts.size) == (written, 1)
    expect prompts[0].headline.starts_with("Line 3 ") and prompts[0].detail.ends_with("“{note}”.")
    expect lines_of(prompts[0]) == "{document.name} 3"
  }
}

test "notes with the same words in one list make one prompt, which gives their lines" {
  log = "D1 1 (Zoë R) # zoë r\nD2 1 (ZOË  R)\nD3 1 (Zoë)\nDrops 4-5: 1 [ zoë r ]"
  expect note_prompts_on(small_lists("Floor 1 (Zoë R)", log)).map(it => "{it.headline} {it.detail}")
    == [
      "Line 1 of the order has a note. The manager wrote “Zoë R”.",
      "Lines 1–2, 4 of the log have the same note. The crew wrote “Zoë R”.",
      "Line 3 of the log has a note. The crew wrote “Zoë”.",
    ]
}
