// Reads the windows that a line of the order gives by number, and tells them from a count.
import ../../rules/building { Spot }
import ../office_names { office_or_window }
import ../phrase { Phrase, Unreadable }
import ../tokens { Token }
import ./context { Context, floor_or_window }

// "Floors 1-3 5-7" may be six floors, and "Floor 7: 9" may be nine windows. `written` is what
// follows the floors, with its spaces.
pub fn check_number_after_floors(edit phrase: Phrase, written: [Token], context: Context) {
  next = written.first_where(token => token.kind != :note and not token.is_space())
  has_only_space = phrase.sees_level(ahead: -1) and next?.kind == :number

  phrase.pass([:comma, :colon, :pause])
  number = phrase.number_ahead() else return
  mention = context.office_at(phrase)
  is_office =
    mention is some(found) and (found.has_name or not context.area.building.floors.has(number))
  if has_only_space and not is_office {
    fail Unreadable {
      why: "{number} could be a floor or a window. Put a comma between floors, or a colon before windows.",
    }
  }

  if mention is none { check_for_count(phrase, context) }
}

// Reads the windows that are numbered after an office's name, if any are.
pub fn read_windows_after_office(edit phrase: Phrase, context: Context) -> List<Spot>? {
  phrase.pass([:comma, :colon, :pause])
  if context.sees_office(phrase) or (phrase.is_after_break() and context.sees_floor(phrase)) {
    return none
  }

  check_for_count(phrase, context)
  if not phrase.sees(:number, ahead: if phrase.sees(:window) { 1 } else { 0 }) {
    return read_labeled_windows(edit phrase, context)
  }

  // In "stairs, window 1", the stairs' only window would hardly be given a number.
  if phrase.is_after_break() and context.rows().all(row => row.size == 1) { return none }
  read_windows(edit phrase, context)
}

// Reads "windows: 1-2" after an office. If no numbers follow, it just moves past "all windows".
fn read_labeled_windows(edit phrase: Phrase, context: Context) -> List<Spot>? {
  phrase.pass([:everything])
  (has_label, is_plural) = (phrase.sees(:window), phrase.sees_plural(:window))
  phrase.pass([:everything, :window])
  phrase.pass([:comma, :colon, :pause])
  if not has_label or not context.sees_window_number(phrase) { return none }
  if context.sees_nth_floor(phrase) or context.sees_office(phrase) { return none }
  if is_plural { check_for_count(phrase, context) }

  // After a comma, the numbers may be floors again.
  is_labeled = not phrase.is_after_break()
  read_windows(edit phrase, context, has_label: is_labeled)
}

// In "Orchid - 4" the manager may mean all four windows. A range or a list can't be a count.
fn check_for_count(phrase: Phrase, context: Context) {
  if not context.sees_window_number(phrase) or phrase.sees(:through, ahead: 1) { return }
  gap = phrase.rest()[1..]
    .find_where(it => it.kind is not :comma | :also | :colon | :pause | :window)
  if gap is some(n)
      and context.sees_window_number(phrase, ahead: n + 1)
      and not context.sees_nth_floor(phrase, ahead: n + 1) {
    return
  }

  number = phrase.rest()[0].text
  fail Unreadable {
    why: "{number} could be how many windows, or which one. Write “window {number}”, a range or “all”.",
  }
}

// Reads "windows 1-3, 5".
pub fn read_windows(edit phrase: Phrase, context: Context, has_label: Bool = false) -> List<Spot> {
  if not context.area.has_floors and context.named_last is none {
    fail context.area.unknown_office(phrase)
  }

  if context.named_last is some(mention) and mention.is_range {
    fail Unreadable {
      why: "It isn't clear which of those offices' windows are meant. Give each its own.",
    }
  }

  is_announced = phrase.pass([:window]) or has_label

  var spots = read_range(edit phrase, context, is_announced)
  while gap_before_next_number(phrase, context) is some(gap) {
    phrase.advance(gap)
    if context.sees_nth_floor(phrase) { return spots }

    // In "window 3, 2 - Bolt" the 2 may be Bolt's number.
    is_label = phrase.rest().first_items(3).map(it => it.kind) is [_, :pause | :colon, :word]
    if is_label and context.office_at(phrase) is some(mention) and mention.has_name {
      fail office_or_window
    }

    spots.append(read_range(edit phrase, context, is_announced))
  }

  check_end_of_numbers(phrase, context)

  // In "windows 1-2 of Acme" or "1-2: Acme", the numbers would have been counted along the floor.
  if context.named_last is none { phrase.pass([:colon, :pause]) }
  if context.sees_office(phrase) or phrase.sees(:office) {
    fail Unreadable { why: "Put an office before its windows, and a comma after them." }
  }

  spots
}

// The 2 in "2 windows", "2 windows 3-4" or "3-4 = 2" isn't the second window.
fn check_end_of_numbers(phrase: Phrase, context: Context) {
  if phrase.sees(:window) and not phrase.sees(:number, ahead: 1) {
    fail Unreadable { why: "That says how many windows, but not which." }
  }

  gap = phrase.rest().find_where(token => token.kind is not :colon | :pause) else return
  next = gap + if phrase.sees(:window, ahead: gap) { 1 } else { 0 }
  if context.sees_window_number(phrase, ahead: next) and (gap > 0 or phrase.sees_plural(:window)) {
    fail Unreadable {
      why: "One of those numbers could be how many windows. Give just which, as in “1-2, 4”.",
    }
  }
}

// Counts the tokens before the list's next number, if it has one.
fn gap_before_next_number(phrase: Phrase, context: Context) -> Int? {
  gap = try phrase.rest().find_where(token => token.kind is not :comma | :also)

  // If "windows 1, 3, and 6" ended at the 3, the 6 could be taken for a floor.
  goes_on = gap == 1 or (gap > 1 and context.floors.take_bare_numbers())
  if goes_on and context.sees_window_number(phrase, ahead: gap) { gap } else { none }
}

fn read_range(edit phrase: Phrase, context: Context, is_announced: Bool) -> List<Spot> {
  if not phrase.sees(:number) { fail phrase.surprise("a window's number") }
  [first, last] = phrase.span().ends() else fail Unreadable { why: "Give the windows by number." }
  may_be_floors = context.floors.has(first) or context.floors.has(last)
  if may_be_floors and context.area.has_floors and not is_announced { fail floor_or_window }

  context.rows().flat_map(row => {
    if first < 1 or last > row.size {
      fail Unreadable { why: "The windows there are numbered from 1 to {row.size}." }
    }

    row[first - 1..last].list()
  })
}
