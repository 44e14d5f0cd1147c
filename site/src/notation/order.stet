// Reads a line of the manager's order, such as "Floors 3-4: all except the stairs".
import ../rules/building { Building, Office, Spot }
import ./notes { check_notes }
import ./office_names { Directory, Mention, office_or_window }
import ./phrase { Phrase, Unreadable, floors_in }
import ./tokens { Token, tokenize }

// Returns each window that the line orders, once.
pub fn read_order_line(line: Str, building: Building) -> List<Spot> {
  tokens = tokenize(line)
  check_notes(tokens)
  var reader = Reader.after_floors(Phrase(tokens, ground_floor: building.ground_floor()), building)

  wanted = Set.of(reader.windows() else reader.whole_floors(tokens))
  if not reader.phrase.pass([:leaving_out]) { return wanted.keys() }

  unwanted = Set.of(reader.windows() else fail reader.phrase.surprise("what to leave out"))
  if not reader.phrase.is_over() { fail reader.phrase.surprise("the end of the line") }
  if not wanted.has_all(unwanted) {
    fail Unreadable { why: "This leaves out windows that it doesn't order in the first place." }
  }

  wanted.difference(unwanted).keys()
}

type Reader {
  phrase: Phrase,
  has_floors: Bool,
  // The offices on the line's floors.
  offices: List<Office>,
  directory: Directory,
  // Windows are numbered within the office that was named last, or else along the whole floor.
  named_last: List<Office>? = none,
}

fn Reader.after_floors(take phrase: Phrase, building: Building) -> Reader {
  has_floors = not starts_with_suite(phrase, building)
  floors = if has_floors { read_floors(edit phrase, building) } else { building.floors }
  offices = building.offices.filter(office => floors.has(office.floor))
  Reader { phrase, has_floors, directory: Directory(offices), offices }
}

// "Suite 701" says enough without a floor, and so does "Orchid, Suite 701".
fn starts_with_suite(phrase: Phrase, building: Building) -> Bool {
  suite = phrase.rest().find_where(token => {
    token.kind == :office or (token.text.to_int() else 0) > max(99, building.floors.first() else 0)
  }) else return false

  if suite == 0 { return true }
  if phrase.sees(:floor) or phrase.sees_level() { return false }
  mention = Directory(building.offices).mention(phrase.rest()) else return false
  suite < mention.length and phrase.rest()[suite..mention.length].any(it => it.kind == :number)
}

fn read_floors(edit phrase: Phrase, building: Building) -> List<Int> {
  if not (phrase.sees(:floor) or phrase.sees_level()) {
    fail Unreadable { why: "Start with a floor, as in “Floor 3: all”." }
  }

  floors = floors_in(phrase.heading(:floor), building)
  if (phrase.sees(:comma) or phrase.sees(:pause))
      and phrase.number_ahead(ahead: 1) is some(number)
      and building.floors.has(number) {
    fail Unreadable { why: "{number} could be a floor or a window. Put a colon after the floors." }
  }

  // This may be a heading over a list of offices, so it isn't taken for the whole floor.
  if phrase.pass([:colon, :pause]) and phrase.is_over() { fail phrase.surprise("offices or “all”") }
  floors
}

// Reads offices and windows up to an "except" or the end. Returns none if it finds neither.
fn Reader.windows(edit self) -> List<Spot>? {
  @phrase.pass([:comma, :colon, :pause])
  @pass_everything()

  var spots = List<Spot>()
  while not @is_at_stop() {
    spots.append(
      if @office() is some(offices) { @windows_of(offices) } else { @numbered_windows() }
    )
    @phrase.pass([:comma, :also, :colon, :pause])
  }

  if spots.is_empty() { none } else { spots }
}

fn Reader.whole_floors(self, tokens: [Token]) -> List<Spot> {
  for token in tokens {
    if token.kind == :leaving_out { break }
    if token.kind == :note and @directory.mention(tokenize(token.text)) is not none {
      fail Unreadable { why: "That could be the whole floor, or just “{token.text}”." }
    }
  }

  @offices.flat_map(office => office.windows())
}

fn Reader.is_at_stop(self) -> Bool {
  @phrase.is_over() or (@phrase.sees(:leaving_out) and @mention() is none)
}

fn Reader.mention(self) -> Mention? { @directory.mention(@phrase.rest()) }

// Moves past "all windows" or "the whole floor", which mean the same as saying nothing.
fn Reader.pass_everything(edit self) {
  if @mention() is not none or not @phrase.pass([:everything]) { return }
  @phrase.pass([:window, :office, :floor])
  if @phrase.pass([:comma, :also, :pause]) and not @is_at_stop() {
    fail @phrase.surprise("“except” after “all”")
  }

  // In "all 12 windows", the 12 is a count and not a place.
  if @phrase.sees(:number) and @mention() is none { fail @phrase.surprise("“except” after “all”") }
}

fn Reader.office(edit self) -> List<Office>? {
  is_announced = @mention() is none and @phrase.pass([:office])
  mention = @mention() else {
    if is_announced or not (@phrase.sees(:window) or @phrase.sees(:number)) {
      fail @unknown_office()
    }

    return none
  }

  // A name says what its number is, except in "Bolt 1, Acme", where the 1 may be Bolt's window.
  is_settled = mention.has_name and (@named_last is none or @phrase.is_after_break())
  if mention.bare_number is not none
      and not (is_announced or is_settled)
      and @sees_window_number() {
    fail office_or_window
  }

  @phrase.advance(mention.length)
  mention.offices
}

fn Reader.unknown_office(self) -> Unreadable {
  word = @phrase.rest().first() else return @phrase.surprise("an office")
  names = Set.of(@offices.map(office => office.name).filter(name => not name.is_empty())).keys()
  choices = if 1 <= names.size <= 6 { " Try {names.join(", ")}." } else { "" }
  Unreadable { why: "No office there is called “{word.text}”.{choices}" }
}

// Returns all of an office's windows, unless some are numbered after its name.
fn Reader.windows_of(edit self, offices: List<Office>) -> List<Spot> {
  @named_last = offices
  @phrase.pass([:comma, :colon, :pause])
  is_numbered = @phrase.sees(:number, ahead: if @phrase.sees(:window) { 1 } else { 0 })
  if @mention() is none {
    if is_numbered { return @numbered_windows() }
    @phrase.pass([:everything, :window])
  }

  offices.flat_map(office => office.windows())
}

// Reads "windows 1-3, 5".
fn Reader.numbered_windows(edit self) -> List<Spot> {
  if not @has_floors and @named_last is none { fail @unknown_office() }
  @phrase.pass([:window])

  var spots = @window_range()
  while (@phrase.sees(:comma) or @phrase.sees(:also)) and @sees_window_number(ahead: 1) {
    @phrase.advance(1)

    // In "window 3, 2 - Bolt" the 2 may be Bolt's number.
    is_label = @phrase.rest().first_items(3).map(it => it.kind) is [_, :pause | :colon, :word]
    if is_label and @mention() is some(mention) and mention.has_name { fail office_or_window }
    spots.append(@window_range())
  }

  if @phrase.sees(:window) and not @phrase.sees(:number, ahead: 1) {
    fail Unreadable { why: "That says how many windows, but not which." }
  }

  // In "windows 1-2 of Acme", the numbers would have been counted along the floor.
  if @mention() is not none or @phrase.sees(:office) {
    fail Unreadable { why: "Put an office before its windows, and a comma after them." }
  }

  spots
}

fn Reader.window_range(edit self) -> List<Spot> {
  if not @phrase.sees(:number) { fail @phrase.surprise("a window's number") }
  [first, last] = @phrase.span().ends() else fail Unreadable { why: "Give the windows by number." }
  @rows().flat_map(row => {
    if first < 1 or last > row.size {
      fail Unreadable { why: "The windows there are numbered from 1 to {row.size}." }
    }

    row[first - 1..last].list()
  })
}

fn Reader.sees_window_number(self, ahead: Int = 0) -> Bool {
  number = @phrase.number_ahead(ahead: ahead) else return false
  @rows().any(row => number <= row.size)
}

// The windows that numbers refer to at this point, a floor at a time and from the left.
fn Reader.rows(self) -> List<List<Spot>> {
  (@named_last else @offices)
    .flat_map(office => office.windows())
    .group_by(spot => spot.floor)
    .values()
}
