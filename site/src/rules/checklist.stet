// What's worth a look before the invoice goes out.
import ./adjustments { Adjustments }
import ./building { Building, Spot }
import ./documents { Document }
import ./lists { Lists }
import ./note_checks { Note, cleaned_and_named, notes_to_check, unchecked_notes }
import ./review { Review }
import ./suggestions { Suggestion, suggest_slides }
import ./wording { floors_of, runs_of }

pub type Step =
  | slide(Suggestion)
  | show_line(Document, Int)
  | show_windows(List<Spot>)
  | check_notes(List<Note>)

pub data Prompt { headline: Text, detail: Text, step: Step }

pub fn prompts_for(lists: Lists, review: Review, adjustments: Adjustments) -> List<Prompt> {
  // So the strip never has nothing to check while a note is waiting.
  claim every note in notes_to_check(lists, review) {
    note.is_dismissed(adjustments)
      or any prompt in result { prompt.step is :check_notes(notes) and notes.has(note) }
  }

  // Nor while a missed window is out of reach.
  claim every spot in review.return_visit(lists.building).out_of_reach {
    any prompt in result { prompt.step is :show_windows(spots) and spots.has(spot) }
  }

  var prompts =
    suggest_slides(review, lists.building).map(it => slide_prompt(it, review, lists.building))
  for document in Document.all {
    for problem in document.problems_in(lists) {
      prompts.push(Prompt {
        headline: "Line {problem.line_number} of the {document.noun} can't be read.",
        detail: problem.text,
        step: :show_line(document, problem.line_number),
      })
    }
  }

  for strip in review.strips.filter(it => it.is_astray()) {
    prompts.push(Prompt {
      headline: "Drop {strip.drop.number} is logged where there's no window.",
      detail: strip.id.line.words,
      step: :show_line(:log, strip.line_number),
    })
  }

  prompts.append(
    unchecked_notes(lists, review, adjustments)
      .map(notes => note_prompt(notes, review, lists.building))
  )

  for spot in review.tally.missed {
    note = review.skip_note(spot) else continue
    prompts.push(Prompt {
      headline: "{lists.building.label(spot)} was skipped.",
      detail: "The crew wrote “{note}”.",
      step: :show_windows([spot]),
    })
  }

  out_of_reach = review.return_visit(lists.building).out_of_reach
  if not out_of_reach.is_empty() { prompts.push(reach_prompt(out_of_reach)) }
  prompts
}

fn reach_prompt(spots: List<Spot>) -> Prompt {
  columns = Set.of(spots.map(spot => spot.column)).keys().sorted()
  Prompt {
    headline: "{spots.size.with_noun("missed window is", "missed windows are")} out of reach.",
    detail: "No drop reaches {if columns.size == 1 { "column" } else { "columns" }} {runs_of(columns)}.",
    step: :show_windows(spots),
  }
}

fn note_prompt(notes: List<Note>, review: Review, building: Building) -> Prompt {
  author = if notes[0].side == :order { "manager" } else { "crew" }
  Prompt {
    headline: note_headline(notes, review, building),
    detail: "The {author} wrote “{notes[0].text}”.",
    step: :check_notes(notes),
  }
}

fn note_headline(notes: [Note], review: Review, building: Building) -> Text {
  first = notes[0]
  numbers = Set.of(notes.map(note => note.line_number)).keys()
  if numbers.size > 1 {
    return "Lines {runs_of(numbers)} of the {first.side.name} have the same note."
  }

  if first.side == :log {
    spots = cleaned_and_named(first.text, first.line_number, review, building)
    if not spots.is_empty() {
      return "Line {first.line_number} logs {floors_of(spots, building)} as cleaned, but has a note."
    }
  }

  "Line {first.line_number} of the {first.side.name} has a note."
}

fn slide_prompt(suggestion: Suggestion, review: Review, building: Building) -> Prompt {
  drops = Set.of(suggestion.strips.map(strip => strip.drop.number)).keys().sorted()
  first = drops[0]
  subject = if drops.size > 1 {
    "Drops {runs_of(drops)} look"
  } else if review.strips.count(strip => strip.drop.number == first) > suggestion.strips.size {
    "Drop {first}, on line {suggestion.strips.map(it => "{it.line_number}").join(" and ")}, looks"
  } else {
    "Drop {first} looks"
  }

  direction = if suggestion.distance < 0 { "left" } else { "right" }
  Prompt {
    headline: "{subject} one {if building.lists_drops() { "drop" } else { "column" }} over.",
    detail: "A slide to the {direction} would clear {suggestion.cleared} mismatches.",
    step: :slide(suggestion),
  }
}
