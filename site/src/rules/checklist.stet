// What's worth a look before the invoice goes out.
import ../notation/notes { numbers_in }
import ./building { Building, Spot }
import ./documents { Document }
import ./lists { Lists }
import ./review { Review, Strip }
import ./suggestions { Suggestion, suggest_slides }
import ./wording { floors_of }

pub type Step = slide(Suggestion) | show_line(Document, Int) | show_window(Spot)

pub data Prompt { headline: Text, detail: Text, step: Step }

pub fn prompts_for(lists: Lists, review: Review) -> List<Prompt> {
  var prompts = suggest_slides(review, lists.building).map(it => slide_prompt(it, review))
  for document in Document.all {
    for problem in document.problems_in(lists) {
      prompts.push(Prompt {
        headline: "Line {problem.line_number} of the {document.noun} can't be read.",
        detail: problem.text,
        step: :show_line(document, problem.line_number),
      })
    }
  }

  for strip in review.strips.filter(it => it.is_astray()) {
    prompts.push(Prompt {
      headline: "Drop {strip.drop} is logged where there's no window.",
      detail: strip.id.line.words,
      step: :show_line(:log, strip.line_number),
    })
  }

  for strips in review.strips.chunks_by(strip => strip.line_number) {
    prompts.append(note_prompts(strips, lists.building))
  }

  for spot in review.tally.missed {
    note = review.skip_note(spot) else continue
    prompts.push(Prompt {
      headline: "{spot.label()} was skipped.",
      detail: "The crew wrote “{note}”.",
      step: :show_window(spot),
    })
  }

  prompts
}

// Takes the strips of one line, which all have the same notes.
fn note_prompts(strips: [Strip], building: Building) -> List<Prompt> {
  line_number = strips[0].line_number
  descent = strips[0].descent
  (descent.notes + [descent.skip_note]).filter_map(note => {
    numbers = numbers_in(note, building.ground_floor())
    spots = strips.flat_map(strip => strip.windows.filter(spot => numbers.has(spot.floor)))
    if spots.is_empty() { return none }
    Prompt {
      headline: "Line {line_number} logs {floors_of(spots, building)} as cleaned, but has a note.",
      detail: "The crew wrote “{note}”.",
      step: :show_line(:log, line_number),
    }
  })
}

fn slide_prompt(suggestion: Suggestion, review: Review) -> Prompt {
  drops = suggestion.strips.map(strip => strip.drop).sorted()
  (first, last) = (drops[0], drops[drops.size - 1])
  subject = if first < last {
    "Drops {first}–{last} look"
  } else if review.strips.count(strip => strip.drop == first) > drops.size {
    "Drop {first}, on line {suggestion.strips.map(it => "{it.line_number}").join(" and ")}, looks"
  } else {
    "Drop {first} looks"
  }

  direction = if suggestion.distance < 0 { "left" } else { "right" }
  Prompt {
    headline: "{subject} one column over.",
    detail: "A slide to the {direction} would clear {suggestion.cleared} mismatches.",
    step: :slide(suggestion),
  }
}
