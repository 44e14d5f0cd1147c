// A line of the log gives its drops and then its floors, and both are just numbers. This finds the
// lines where it isn't clear which are which.
import ./phrase { Phrase, Unreadable, needs_colon }
import ./tokens { Token }

// A line, cut where its drops were taken to end.
pub data Split {
  // This begins with the word for a drop.
  drops: [Token],
  is_plural: Bool,
  after: read Phrase,
  // The same as `after`, with its spaces and words such as "of".
  written_after: [Token],
}

pub type Doubt =
  | drops_run_into_floors
  | falls_after_one_drop
  | repeats_done
  | rises_after_comma
  | rises_after_spaces

// If there are several, this is the first that applies.
pub fn Split.doubt(self) -> Doubt? {
  if @drops_run_into_floors() { return :drops_run_into_floors }
  if @falls_after_one_drop() { return :falls_after_one_drop }
  if @repeats_done() { return :repeats_done }

  rest = try @rising_rest()
  if @rises_after_comma(rest) { return :rises_after_comma }
  if @rises_after_spaces(rest) { return :rises_after_spaces }
  none
}

pub fn Doubt.advice(self) -> Unreadable {
  match self {
    :drops_run_into_floors | :rises_after_comma => needs_colon(:drop)
    :rises_after_spaces => Unreadable {
      why: "{needs_colon(:drop).why} If there are several, put commas between them.",
    }
    :falls_after_one_drop | :repeats_done => Unreadable {
      why: "Those could be drops or floors. Write it as in “Drops 5-7 done” or “Drop 5: 9-1”.",
    }
  }
}

fn Split.drops_run_into_floors(self) -> Bool {
  if @after.sees(:colon) { return false }

  // "Drops 1-3, 5-7" rises all the way, but "Drops 5-6, 9-1" and "Drops 5-6, 9-G" don't.
  if @drops.any(token => token.kind == :comma) and not is_rising(@drops) { return true }

  // Either dash in "Drops 5 & 6 - 9 - 1" may be the range's.
  if @drops.any(token => token.kind == :pause)
      and @after.sees(:pause)
      and @after.sees_level(ahead: 1) {
    is_range = @after.sees(:through, ahead: 2)
      or (@after.sees(:pause, ahead: 2) and @after.sees_level(ahead: 3))
    if not is_range { return true }
  }

  // "Drop 5 down to 3" may say how far the rope went.
  if not @is_plural and @drops.any(it => it.text == "down") { return true }

  // In "Drop 2, 3 done" the 3 could be either.
  @after.sees(:comma) and @after.sees(:number, ahead: 1) and not @after.sees(:through, ahead: 2)
}

// "Drop 5, 9-1: done" and "Drop 9-1 done" give no other floors, so the 9-1 is probably floors.
fn Split.falls_after_one_drop(self) -> Bool {
  if @is_plural or is_rising(@drops) or lists_floors(@after.rest()) { return false }
  @drops.any(it => it.kind is :comma | :pause or (it.kind == :through and not @after.sees(:colon)))
}

// "Drop 5 done, 6 done" says the same of 6 as it does of 5.
fn Split.repeats_done(self) -> Bool {
  [first, second, ..] =
    @after.rest().filter(it => it.kind is not :colon | :pause | :comma) else return false

  first.kind == :done and second.kind == :number and @after.rest().count(it => it == first) > 1
}

// Returns what follows the drops, up to its last number before any skip, if its numbers go on
// rising from theirs. Every one of them may then be a drop's.
fn Split.rising_rest(self) -> List<Token>? {
  skip = @written_after.find_where(it => it.kind == :leaving_out) else @written_after.size
  rest =
    @written_after[..skip].filter(it => not it.is_space() and it.kind != :note and it.text != "#")
  last = try rest.find_last_where(token => token.kind == :number)
  if not is_rising(@drops.list() + rest.filter(token => token.kind == :number)) { return none }

  // "9 to roof" and "9-G" are floors, but "roof to ground" may follow a list of drops.
  if rest.any(it => it.kind == :roof) != rest.any(it => it.kind == :ground) { return none }
  rest[..=last].list()
}

// As in "D1-3, 5-7 done".
fn Split.rises_after_comma(self, rest: [Token]) -> Bool {
  @drops.any(token => token.is_dash())
    and Phrase(rest).rest().map(it => it.kind) is [:comma, :number, ..]
}

// As in "Drop 5 6 7 done".
fn Split.rises_after_spaces(self, rest: [Token]) -> Bool {
  @drops.count(it => it.kind == :number) == 1 and rest.all(it => it.kind == :number)
}

fn is_rising(tokens: [Token]) -> Bool {
  numbers = tokens.filter_map(it => if it.kind == :ground { 0 } else { it.text.to_int() })
  numbers.is_sorted() and Set.of(numbers).size == numbers.size
}

// Whether a floor comes before any skip.
pub fn lists_floors(tokens: [Token]) -> Bool {
  first = tokens.first_where(it => it.kind is :number | :roof | :ground | :leaving_out)
  first is some(token) and token.kind != :leaving_out
}
