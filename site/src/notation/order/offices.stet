// Reads a list of offices and their windows, such as "Orchid windows 1-2, 702".
import ../../rules/building { Spot }
import ../office_names { Mention, office_or_window }
import ../phrase { Phrase, Unreadable }
import ./context { Context }
import ./windows { read_windows, read_windows_after_office }

// One thing in a list.
pub data Item { extent: Extent, spots: List<Spot> }
pub type Extent = floors | part_of_floor | office | part_of_office

// Reads items up to an "except" or the end, and returns their windows, or none if there's no item.
pub fn read_list(
  edit phrase: Phrase,
  edit context: Context,
  read_item: fn(edit Phrase, edit Context) -> Item fails Unreadable,
) -> List<Spot>? {
  phrase.pass([:comma, :colon, :pause])
  pass_everything(edit phrase, context)

  var items = List<Item>()
  while not is_at_stop(phrase, context) {
    items.push(read_item(edit phrase, edit context))
    phrase.pass([:comma, :also, :colon, :pause])
  }

  check_numbers_matter(items)
  if items.is_empty() { none } else { items.flat_map(item => item.spots) }
}

fn is_at_stop(phrase: Phrase, context: Context) -> Bool {
  phrase.is_over() or (phrase.sees(:leaving_out) and not context.sees_office(phrase))
}

// Moves past "all windows" or "the whole floor", which mean the same as saying nothing.
fn pass_everything(edit phrase: Phrase, context: Context) {
  if not phrase.sees(:everything) or context.sees_office(phrase) { return }
  phrase.pass([:everything])
  phrase.pass([:window, :office, :floor])
  if phrase.pass([:comma, :also, :pause]) and not is_at_stop(phrase, context) {
    fail phrase.surprise("“except” after “all”")
  }

  // In "all 12 windows", the 12 is a count and not a place.
  if phrase.sees(:number) and not context.sees_office(phrase) {
    fail phrase.surprise("“except” after “all”")
  }
}

// Nobody lists a whole office and some of its windows too. So however a line came to be read that
// way, its numbers were meant for something else.
fn check_numbers_matter(items: [Item]) {
  numbered = Set.of(items.filter(it => it.extent == :part_of_office).flat_map(it => it.spots))
  if items.any(item => item.extent == :office and item.spots.any(spot => numbered.has(spot))) {
    fail Unreadable {
      why: "This names a whole office and some of its windows. Put an office's windows straight after its name, and a floor's before any office.",
    }
  }
}

pub fn read_office_or_windows(edit phrase: Phrase, edit context: Context) -> Item {
  if read_office(edit phrase, context) is some(mention) {
    whole = mention.windows()
    context.named_last = mention
    spots = read_windows_after_office(edit phrase, context)
      else return Item { extent: :office, spots: whole }
    return Item { extent: :part_of_office, spots }
  }

  extent: Extent = if context.named_last is none { :part_of_floor } else { :part_of_office }
  Item { extent, spots: read_windows(edit phrase, context) }
}

// Returns none if windows come next instead.
fn read_office(edit phrase: Phrase, context: Context) -> Mention? {
  is_announced = context.area.directory.pass_announcement(edit phrase)
  mention = context.office_at(phrase) else {
    if is_announced or not (phrase.sees(:window) or phrase.sees(:number)) {
      fail context.area.unknown_office(phrase)
    }

    return none
  }

  if not is_announced {
    check_isnt_floor(mention, phrase, context)
    check_isnt_window(mention, phrase, context)
  }

  context.area.directory.check_is_apart(mention, phrase.rest())
  phrase.advance(mention.length)
  mention
}

// An office may be called "Level 4", or just "4".
fn check_isnt_floor(mention: Mention, phrase: Phrase, context: Context) {
  is_like_floor = mention.length == 2 and phrase.sees(:floor)
  if not (is_like_floor or context.floors.take_bare_numbers()) { return }
  number = if is_like_floor { phrase.number_ahead(ahead: 1) } else { mention.bare_number }
  if number is some(floor) and context.floors.has(floor) {
    fail Unreadable { why: "{floor} could be a floor or an office. Put either word before it." }
  }
}

// In "Bolt 1, Acme" the 1 may be Bolt's window, even though it's Acme's number.
fn check_isnt_window(mention: Mention, phrase: Phrase, context: Context) {
  is_first = context.named_last is none
  is_apart = is_first or phrase.is_after_break()
  if is_apart and (mention.has_name or context.floors.take_bare_numbers()) { return }

  // An office that has only a number has no other name to be ordered by.
  is_alone = is_first and (phrase.rest().size == 1 or phrase.sees(:leaving_out, ahead: 1))
  if mention.is_whole and is_alone { return }
  if mention.bare_number is not none and context.sees_window_number(phrase) {
    fail office_or_window
  }
}
