// The three texts that can be pasted, and a guide to writing each.
import ../notation/lines { Line }
import ./building { Building }
import ./job { Pasted }
import ./lists { Lists }

pub table Document | title: Str        | noun: Str {
  plan             | "The building"    | "building"
  order            | "Manager's order" | "order"
  log              | "Crew's log"      | "log"
}

pub fn Document.text_in(self, pasted: Pasted) -> Text {
  match self {
    :plan => pasted.plan
    :order => pasted.order
    :log => pasted.log
  }
}

pub fn Document.replaced_in(self, pasted: Pasted, text: Str) -> Pasted {
  match self {
    :plan => Pasted { ..pasted, plan: text }
    :order => Pasted { ..pasted, order: text }
    :log => Pasted { ..pasted, log: text }
  }
}

pub data Problem { key line_number: Int, text: Text, why: Text }

pub fn Document.problems_in(self, lists: Lists) -> List<Problem> {
  match self {
    :plan => problems(lists.plan)
    :order => problems(lists.order)
    :log => problems(lists.log)
  }
}

fn problems<T>(lines: [Line<T>]) -> List<Problem> {
  lines.filter_map(line => Problem {
    line_number: line.number,
    text: line.text,
    why: try line.problem(),
  })
}

// Each is a line that fits the sample building, and what it means.
pub fn Document.examples(self, building: Building) -> List<(Text, Text)> {
  match self {
    :plan => [
      ("Floor 7: 701 Orchid 1-4, Stairs 5", "Each office, then the columns that it spans"),
      ("Floors 1-6: Northwind 1-12", "Floors that are alike"),
      ("Ground: 1-5, 8-12", "Windows with no office, and a gap"),
      (
        "Drops 1-3: columns 1-9",
        "Drops that share columns equally. With none listed, each column is a drop",
      ),
      ("Drop 4: columns 9-12", "One drop and its reach, which may overlap"),
    ]
    :order => [
      ("Floor 7: Orchid, 702", "Offices, by number or part of a name"),
      ("L5-6 all except stairs", "Whole floors, with something left out"),
      ("Floors 1-9 except the 4th", "A floor left out. For a window, write “window 4”"),
      ("3rd floor - Moss windows 1-3", "From the office's left, seen from the street"),
      ("Suite 701 - Orchid - windows 1-2", "One office, by its number and its name"),
      ("Floor 7: Orchid window 4", "A single window needs the word “window”"),
    ]
    :log => [
      ("Drop 5: 9-6, 3", "The drop, then the floors that were cleaned"),
      ("Drops 5-6: 9-1 done", "Several drops, with a colon before their floors"),
      ("Tue D2-3 roof to ground", "Whole drops. “All” or “done” works too"),
      ("Drop 4 all, skip 7 (window open)", "A skipped floor, with the reason"),
      ("Drop 6: 9-1 (4 locked)", "A note to check. Floor 4 still counts as cleaned"),
    ] + skip_examples(building)
  }
}

fn skip_examples(building: Building) -> List<(Text, Text)> {
  if not building.lists_drops() { return [] }
  [("Drop 2 all, skip 7 windows 1-2", "Part of one floor, from the drop's left")]
}
