// Notes in brackets don't count as windows, so one that seems to take some back needs a person.
import ../rules/building { Spot }
import ./office_names { Directory }
import ./phrase { Phrase, Unreadable }
import ./tokens { Token, every_token, tokenize }

// Empty brackets, or a "#" with nothing after it, aren't a note.
pub fn notes_in(tokens: [Token]) -> List<Text> {
  tokens.filter(token => token.kind == :note and not token.text.is_empty()).map(token => token.text)
}

pub fn check_notes(tokens: [Token]) {
  var explains_skip = false
  for token in tokens {
    if token.kind == :leaving_out { explains_skip = true }
    if token.kind != :note { continue }

    // "skip 4 (no access)" only gives a reason, but "skip 4 (not 3 either)" does more.
    has_number = tokenize(token.text).any(word => word.kind == :number)
    if is_doubtful(token.text) and (has_number or not explains_skip) {
      fail Unreadable {
        why: "The note “{token.text}” may leave some windows out. Say which with “skip”.",
      }
    }
  }
}

// In the order, "Orchid (windows 1-2)" means less than all of Orchid.
pub fn check_for_windows_in_notes(tokens: [Token], column_count: Int) {
  for token in tokens {
    if token.kind == :note and is_window_list(tokenize(token.text), column_count) {
      fail Unreadable {
        why: "The note “{token.text}” may say which windows. If so, take it out of the note.",
      }
    }
  }
}

fn is_window_list(words: [Token], column_count: Int) -> Bool {
  var phrase = Phrase(words)
  has_label = phrase.pass([:window, :colon])
  numbers = words.filter_map(word => word.text.to_int())
  phrase.rest().all(it => it.kind is :window | :number | :through | :pause | :comma | :also)
    and numbers.all(number => number <= column_count)
    and numbers.size >= if has_label { 1 } else { 2 }
}

// "Floor 7 (for Orchid)" may mean just Orchid, and "except stairs (and Orchid)" may leave it out.
pub fn check_for_offices_in_notes(
  tokens: [Token],
  directory: Directory,
  ordered: Set<Spot>,
  is_whole_floors: Bool,
) {
  var may_narrow = is_whole_floors
  for token in tokens {
    if token.kind == :leaving_out { may_narrow = true }
    if token.kind != :note { continue }
    if directory.has_names_that_differ_by(token.text) {
      fail Unreadable {
        why: "Brackets don't tell offices apart. Write “{token.text}” without them, here and in the building.",
      }
    }

    if may_narrow and names_part_of(ordered, tokenize(token.text), directory) {
      fail Unreadable {
        why: "The note “{token.text}” may change which offices are meant. If so, take it out of the note.",
      }
    }
  }
}

fn names_part_of(ordered: Set<Spot>, words: [Token], directory: Directory) -> Bool {
  for at in 0..words.size {
    named = Set.of(directory.offices_at(words[at..]).flat_map(office => office.windows()))
    if 0 < named.intersection(ordered).size < ordered.size { return true }
  }

  false
}

const doubtful_words = """
  no none nothing never isnt arent wasnt werent hasnt havent hadnt dont doesnt didnt cant cannot
  couldnt wont wouldnt shouldnt unable unfinished incomplete cancel canceled cancelled blocked todo
  tomorrow just half partial partly
  """

fn is_doubtful(note: Str) -> Bool {
  // Elsewhere "only" adds nothing, so it isn't among the tokens.
  note.lower_ascii().contains("only")
    or tokenize(note)
      .any(it => it.kind == :leaving_out or doubtful_words.words().list().has(it.text))
    or tokenize(note).map(it => it.kind) is [:number, :through, :number]
}

// Every number in the note, whatever it stands for, with "G" as the ground floor's.
pub fn numbers_in(note: Str, ground_floor: Int) -> List<Int> {
  // A note may have another inside it, as in "# Ria (4 locked)".
  words = note.replace("(", " ").replace("[", " ").replace("#", " ")
  every_token(words)
    .filter_map(it => if it.kind == :ground { ground_floor } else { it.text.to_int() })
}

fn is_accepted(line: Str) -> Bool {
  check_notes(tokenize(line)) catch _ { return false }
  true
}

expect is_accepted(each("9-1 (windy)", "9-1 # Ria, 2 hours", "9-1 skip 4 (no access)"))
expect not is_accepted(each("9-1 (skipped 4)", "all # didn't finish", "9-1 skip 4 (not 3 either)"))
expect not is_accepted(each("done (top half)", "done (9-5)", "Floor 7 (kitchen only)"))
