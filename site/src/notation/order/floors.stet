// Reads the floors that a line of the order begins with, which decide what it can go on to name.
import ../../rules/building { Building, Office, Spot }
import ../office_names { Directory }
import ../phrase { Phrase, Unreadable, floors_in }
import ../tokens { Token, tokenize }

// The part of the building that a line is about.
pub data Area {
  building: read Building,
  // This is false for a line such as "Suite 701", whose area is every floor.
  has_floors: Bool,
  floors: List<Int>,
  offices: List<Office>,
  directory: Directory,
}

pub fn read_area(
  edit phrase: Phrase,
  written: [Token],
  building: Building,
  all_offices: Directory,
) -> Area {
  has_floors = not starts_with_suite(written, building, all_offices)
  floors = if has_floors { read_floors(edit phrase, building) } else { building.floors }
  offices = building.offices.filter(office => floors.has(office.floor))
  directory = all_offices.on(floors)
  Area { building, has_floors, floors, offices, directory }
}

// "Suite 701" says enough without a floor, and so does "Orchid, Suite 701".
fn starts_with_suite(tokens: [Token], building: Building, directory: Directory) -> Bool {
  phrase = Phrase(tokens)
  suite = phrase.rest().find_where(it => it.kind == :office or is_suite_number(it, building))
    else return false

  if suite == 0 { return true }
  if phrase.sees(:floor) or phrase.sees_level() { return false }
  words = Phrase(directory.with_names_kept(tokens)).rest().list()
  mention = directory.mention(words) else return false
  directory.check_is_apart(mention, words)
  suite < mention.length and words[suite..mention.length].any(it => it.kind == :number)
}

pub fn is_suite_number(token: Token, building: Building) -> Bool {
  (token.text.to_int() else 0) > max(99, building.floors.first() else 0)
}

fn read_floors(edit phrase: Phrase, building: Building) -> List<Int> {
  if not (phrase.sees(:floor) or phrase.sees_level()) {
    fail Unreadable { why: "Start with a floor, as in “Floor 3: all”." }
  }

  // "Floor 7 - 701: all" isn't floors 7 to 701.
  has_suite = phrase.rest().get(3) is some(token) and is_suite_number(token, building)
  floors = floors_in(phrase.heading(:floor, colon_joins: not has_suite), building)
  if (phrase.sees(:comma) or phrase.sees(:pause))
      and phrase.number_ahead(ahead: 1) is some(number)
      and building.floors.has(number) {
    fail Unreadable { why: "{number} could be a floor or a window. Put a colon after the floors." }
  }

  floors
}

// Moves past any mark after the floors. A line that ends there may be a heading over a list of
// offices, so it isn't taken for the whole floor.
pub fn check_isnt_heading(edit phrase: Phrase, area: Area, next_line: Str) {
  has_mark = phrase.pass([:colon, :pause])
  if not phrase.is_over() { return }
  if has_mark { fail phrase.surprise("offices or “all”") }
  if area.is_continued_by(next_line) {
    fail Unreadable {
      why: "This could be the whole floor, or a heading for the lines below. Add “all”, or set it aside.",
    }
  }
}

// Whether that line has no floor of its own, and says which of this area's windows are meant.
fn Area.is_continued_by(self, next_line: Str) -> Bool {
  var next = Phrase(tokenize(next_line))
  if next.sees(:floor) { return false }
  if next.sees_level() and not is_suite_number(next.rest()[0], @building) { return false }
  if not @directory.offices_at(next.rest()).is_empty() { return true }
  next.pass([:everything, :comma])
  next.sees(:window) or next.sees(:leaving_out)
}

pub fn Area.windows(self) -> List<Spot> { @offices.flat_map(office => office.windows()) }

pub fn Area.unknown_office(self, phrase: Phrase) -> Unreadable {
  word = phrase.rest().first() else return phrase.surprise("an office")
  names = Set.of(@offices.map(office => office.name).filter(name => not name.is_empty())).keys()
  choices = if 1 <= names.size <= 6 { " Try {names.join(", ")}." } else { "" }
  Unreadable { why: "No office there is called “{word.text}”.{choices}" }
}
