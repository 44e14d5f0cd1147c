// Reads a line of the manager's order, such as "Floors 3-4: all except the stairs".
import ../rules/building { Building, Spot, floor_label }
import ./fillers { check_for_dots, check_for_fraction, check_for_reversal }
import ./notes { check_for_offices_in_notes, check_for_windows_in_notes, check_notes }
import ./office_names { Directory, Mention, office_or_window }
import ./order/floors { Area, check_isnt_heading, is_suite_number, read_area }
import ./phrase { Phrase, Unreadable, floors_in }
import ./tokens { Token, tokens_as_written }

// Returns each window that the line orders, once. The directory is the building's, and is slow to
// make, so a list's lines share it. The next line shows whether a floor by itself is a heading.
pub fn read_order_line(
  line: Str,
  building: Building,
  directory: Directory,
  next_line: Str = "",
) -> List<Spot> {
  tokens = tokens_as_written(line)
  check_notes(tokens)
  check_for_windows_in_notes(tokens, building.column_count)
  check_for_fraction(line, "Give an office and then its windows, as in “Acme windows 1-2”.")
  check_for_dots(tokens, token => is_suite_number(token, building))

  var phrase = Phrase(tokens, ground_floor: building.ground_floor())
  area = read_area(edit phrase, tokens, building, directory)
  written = area.directory.with_names_kept(tokens[phrase.place_in(tokens)..])
  phrase.replace_rest(written)
  check_isnt_heading(edit phrase, area, next_line)

  var reader = Reader { phrase, area }
  if area.has_floors { reader.check_number_after_floors(written) }
  named = reader.windows()
  var wanted = Set.of(named else area.windows())
  if reader.phrase.pass([:leaving_out]) {
    reader.start_leaving_out(wanted.keys(), is_whole_floors: named is none)
    check_for_reversal(written)
    unwanted = Set.of(reader.windows() else fail reader.phrase.surprise("what to leave out"))
    if not reader.phrase.is_over() { fail reader.phrase.surprise("the end of the line") }
    if not wanted.has_all(unwanted) {
      fail Unreadable { why: "This leaves out windows that it doesn't order in the first place." }
    }

    wanted = wanted.difference(unwanted)
  }

  check_for_offices_in_notes(tokens, area.directory, wanted, is_whole_floors: named is none)
  wanted.keys()
}

type Reader {
  phrase: Phrase,
  area: read Area,
  // Windows are numbered within the office that was named last, or else along the whole floor.
  named_last: Mention? = none,
  // The floors that can be left out.
  floors: List<Int> = [],
  // These two are what the line had come to at its "except".
  ordered: List<Spot> = [],
  ordered_last: Mention? = none,
  // True after the "except" of a line with several floors.
  can_leave_out_floors: Bool = false,
  // A bare number there is a floor if the line orders whole floors, or has said "floors".
  takes_numbers_for_floors: Bool = false,
}

const floor_or_window = Unreadable {
  why: "That number could be a floor or a window. Put either word before it.",
}

// One thing in a line's list.
data Item { extent: Extent, spots: List<Spot> }
type Extent = floors | part_of_floor | office | part_of_office

// "Floors 1-3 5-7" may be six floors, and "Floor 7: 9" may be nine windows.
fn Reader.check_number_after_floors(edit self, written: [Token]) {
  next = written.first_where(token => token.kind != :note and not token.is_space())
  has_only_space = @phrase.sees_level(ahead: -1) and next?.kind == :number

  @phrase.pass([:comma, :colon, :pause])
  number = @phrase.number_ahead() else return
  mention = @mention()
  is_office = mention is some(found) and (found.has_name or not @area.building.floors.has(number))
  if has_only_space and not is_office {
    fail Unreadable {
      why: "{number} could be a floor or a window. Put a comma between floors, or a colon before windows.",
    }
  }

  if mention is none { @check_for_count() }
}

fn Reader.start_leaving_out(edit self, ordered: List<Spot>, is_whole_floors: Bool) {
  @floors = if @area.has_floors {
    @area.floors
  } else {
    Set.of(ordered.map(spot => spot.floor)).keys()
  }

  @ordered = ordered
  @ordered_last = @named_last
  @can_leave_out_floors = @floors.size > 1
  @takes_numbers_for_floors = @can_leave_out_floors and is_whole_floors
}

// Reads what's named up to an "except" or the end. Returns none if nothing is.
fn Reader.windows(edit self) -> List<Spot>? {
  @phrase.pass([:comma, :colon, :pause])
  @pass_everything()

  var items = List<Item>()
  while not @is_at_stop() {
    items.push(@item())
    @phrase.pass([:comma, :also, :colon, :pause])
  }

  check_numbers_matter(items)
  if items.is_empty() { none } else { items.flat_map(item => item.spots) }
}

fn Reader.item(edit self) -> Item {
  if @sees_floor() { return Item { extent: :floors, spots: @left_out_floors() } }
  if @office() is some(mention) {
    @named_last = mention
    if @windows_after_office() is some(spots) { return Item { extent: :part_of_office, spots } }
    return Item { extent: :office, spots: mention.windows() }
  }

  extent: Extent = if @named_last is none { :part_of_floor } else { :part_of_office }
  Item { extent, spots: @numbered_windows() }
}

// Nobody lists a whole office and some of its windows too. So however a line came to be read that
// way, its numbers were meant for something else.
fn check_numbers_matter(items: [Item]) {
  numbered = Set.of(items.filter(it => it.extent == :part_of_office).flat_map(it => it.spots))
  if items.any(item => item.extent == :office and item.spots.any(spot => numbered.has(spot))) {
    fail Unreadable {
      why: "This names a whole office and some of its windows. Put an office's windows straight after its name, and a floor's before any office.",
    }
  }
}

fn Reader.is_at_stop(self) -> Bool {
  @phrase.is_over() or (@phrase.sees(:leaving_out) and @mention() is none)
}

fn Reader.mention(self) -> Mention? { @area.directory.mention(@phrase.rest()) }

// Moves past "all windows" or "the whole floor", which mean the same as saying nothing.
fn Reader.pass_everything(edit self) {
  if not @phrase.sees(:everything) or @mention() is not none { return }
  @phrase.pass([:everything])
  @phrase.pass([:window, :office, :floor])
  if @phrase.pass([:comma, :also, :pause]) and not @is_at_stop() {
    fail @phrase.surprise("“except” after “all”")
  }

  // In "all 12 windows", the 12 is a count and not a place.
  if @phrase.sees(:number) and @mention() is none { fail @phrase.surprise("“except” after “all”") }
}

fn Reader.sees_floor(self) -> Bool {
  if not @can_leave_out_floors { return false }
  if @sees_nth_floor() { return true }
  is_listed = @phrase.sees_level() and (@takes_numbers_for_floors or @sees_list_of_floors())
  (is_listed or @phrase.sees(:floor)) and @mention() is none
}

// As in "floors 3 and 5" or "the 3rd and 5th floors".
fn Reader.sees_list_of_floors(self) -> Bool {
  var after = copy @phrase
  has_numbers = after.pass([:number, :ground, :through, :comma, :also])
  after.sees_plural(:floor) and (not has_numbers or after.sees_level(ahead: -1))
}

// "The 4th floor" is a floor even where a 4 alone would be an office or a window.
fn Reader.sees_nth_floor(self, ahead: Int = 0) -> Bool {
  end = ahead + if @phrase.sees(:through, ahead: ahead + 1) { 3 } else { 1 }
  @can_leave_out_floors
    and (@phrase.sees(:number, ahead: ahead) or @phrase.sees(:ground, ahead: ahead))
    and @phrase.sees(:floor, ahead: end)
    and not @phrase.sees(:word, ahead: end + 1)
}

// Reads "floor 4", "the 4th" or "3-4 and ground".
fn Reader.left_out_floors(edit self) -> List<Spot> {
  @check_floor_is_apart()
  var floors = List<Int>()
  while @sees_floor() {
    if @sees_list_of_floors() { @takes_numbers_for_floors = true }
    is_one = @phrase.sees(:floor) and not @phrase.sees_plural(:floor)
    floors.append(floors_in([@phrase.span(pause_joins: not is_one)], @area.building))
    if floors.size == 1 and @phrase.sees_plural(:floor) {
      fail Unreadable { why: "That says how many floors, but not which." }
    }

    @phrase.pass([:floor])
    @phrase.pass([:comma, :also, :colon, :pause])
    @check_floor_is_apart()
  }

  if floors.first_where(floor => not @floors.has(floor)) is some(floor) {
    fail Unreadable {
      why: "This line doesn't order floor {floor_label(floor)}. For a window, write “window” first.",
    }
  }

  if @phrase.sees(:number) and @mention() is none { fail floor_or_window }
  @named_last = @ordered_last
  @ordered.filter(spot => floors.has(spot.floor))
}

// "Stairs on floor 4" and "floor 4 window 2" mean less than the whole floor.
fn Reader.check_floor_is_apart(self) {
  if not (@phrase.is_over() or @phrase.is_after_break()) {
    fail Unreadable {
      why: "Put commas between what's left out. To leave out part of a floor, give it its own line.",
    }
  }
}

fn Reader.office(edit self) -> Mention? {
  is_announced = @area.directory.pass_announcement(edit @phrase)
  mention = @mention() else {
    if is_announced or not (@phrase.sees(:window) or @phrase.sees(:number)) {
      fail @area.unknown_office(@phrase)
    }

    return none
  }

  if not is_announced { @check_is_office(mention) }
  @area.directory.check_is_apart(mention, @phrase.rest())
  @phrase.advance(mention.length)
  mention
}

// Fails if the office's number could as well be a floor's or a window's.
fn Reader.check_is_office(self, mention: Mention) {
  // An office may be called "Floor 4 Lobby".
  is_like_floor = mention.length == 2 and @phrase.sees(:floor)
  number = if is_like_floor { @phrase.number_ahead(ahead: 1) } else { mention.bare_number }
  may_be_floor = if is_like_floor { @can_leave_out_floors } else { @takes_numbers_for_floors }
  if may_be_floor and number is some(floor) and @floors.has(floor) {
    fail Unreadable { why: "{floor} could be a floor or an office. Put either word before it." }
  }

  // In "Bolt 1, Acme" the 1 may be Bolt's window, even though it's Acme's number.
  is_apart = @named_last is none or @phrase.is_after_break()
  if is_apart and (mention.has_name or @takes_numbers_for_floors) { return }

  // An office that has only a number has no other name to be ordered by.
  is_alone =
    @named_last is none and (@phrase.rest().size == 1 or @phrase.sees(:leaving_out, ahead: 1))
  if mention.is_whole and is_alone { return }
  if mention.bare_number is not none and @sees_window_number() { fail office_or_window }
}

// Reads the windows that are numbered after an office's name, if any are.
fn Reader.windows_after_office(edit self) -> List<Spot>? {
  @phrase.pass([:comma, :colon, :pause])
  if @mention() is not none or (@phrase.is_after_break() and @sees_floor()) { return none }
  @check_for_count()
  if not @phrase.sees(:number, ahead: if @phrase.sees(:window) { 1 } else { 0 }) {
    return @labeled_windows()
  }

  // In "stairs, window 1", the stairs' only window would hardly be given a number.
  if @phrase.is_after_break() and @rows().all(row => row.size == 1) { return none }
  @numbered_windows()
}

// Reads "windows: 1-2" after an office. If no numbers follow, it just moves past "all windows".
fn Reader.labeled_windows(edit self) -> List<Spot>? {
  @phrase.pass([:everything])
  (has_label, is_plural) = (@phrase.sees(:window), @phrase.sees_plural(:window))
  @phrase.pass([:everything, :window])
  @phrase.pass([:comma, :colon, :pause])
  if not has_label or not @sees_window_number() { return none }
  if @sees_nth_floor() or @mention() is not none { return none }
  if is_plural { @check_for_count() }

  // After a comma, the numbers may be floors again.
  @numbered_windows(has_label: not @phrase.is_after_break())
}

// In "Orchid - 4" the manager may mean all four windows. A range or a list can't be a count.
fn Reader.check_for_count(self) {
  if not @sees_window_number() or @phrase.sees(:through, ahead: 1) { return }
  gap = @phrase.rest()[1..]
    .find_where(it => it.kind is not :comma | :also | :colon | :pause | :window)
  if gap is some(n) and @sees_window_number(ahead: n + 1) and not @sees_nth_floor(ahead: n + 1) {
    return
  }

  number = @phrase.rest()[0].text
  fail Unreadable {
    why: "{number} could be how many windows, or which one. Write “window {number}”, a range or “all”.",
  }
}

// Reads "windows 1-3, 5".
fn Reader.numbered_windows(edit self, has_label: Bool = false) -> List<Spot> {
  if not @area.has_floors and @named_last is none { fail @area.unknown_office(@phrase) }
  if @named_last is some(mention) and mention.is_range {
    fail Unreadable {
      why: "It isn't clear which of those offices' windows are meant. Give each its own.",
    }
  }

  is_announced = @phrase.pass([:window]) or has_label

  var spots = @window_range(is_announced)
  while @gap_in_window_list() is some(gap) {
    @phrase.advance(gap)
    if @sees_nth_floor() { return spots }

    // In "window 3, 2 - Bolt" the 2 may be Bolt's number.
    is_label = @phrase.rest().first_items(3).map(it => it.kind) is [_, :pause | :colon, :word]
    if is_label and @mention() is some(mention) and mention.has_name { fail office_or_window }
    spots.append(@window_range(is_announced))
  }

  @check_end_of_numbers()

  // In "windows 1-2 of Acme" or "1-2: Acme", the numbers would have been counted along the floor.
  if @named_last is none { @phrase.pass([:colon, :pause]) }
  if @mention() is not none or @phrase.sees(:office) {
    fail Unreadable { why: "Put an office before its windows, and a comma after them." }
  }

  spots
}

// The 2 in "2 windows", "2 windows 3-4" or "3-4 = 2" isn't the second window.
fn Reader.check_end_of_numbers(self) {
  if @phrase.sees(:window) and not @phrase.sees(:number, ahead: 1) {
    fail Unreadable { why: "That says how many windows, but not which." }
  }

  gap = @phrase.rest().find_where(token => token.kind is not :colon | :pause) else return
  has_more = @sees_window_number(ahead: gap + if @phrase.sees(:window, ahead: gap) { 1 } else { 0 })
  if has_more and (gap > 0 or @phrase.sees_plural(:window)) {
    fail Unreadable {
      why: "One of those numbers could be how many windows. Give just which, as in “1-2, 4”.",
    }
  }
}

// Counts the tokens before the list's next number, if it has one.
fn Reader.gap_in_window_list(self) -> Int? {
  gap = try @phrase.rest().find_where(token => token.kind is not :comma | :also)

  // If "windows 1, 3, and 6" ended at the 3, the 6 could be taken for a floor.
  goes_on = gap == 1 or (gap > 1 and @takes_numbers_for_floors)
  if goes_on and @sees_window_number(ahead: gap) { gap } else { none }
}

fn Reader.window_range(edit self, is_announced: Bool) -> List<Spot> {
  if not @phrase.sees(:number) { fail @phrase.surprise("a window's number") }
  [first, last] = @phrase.span().ends() else fail Unreadable { why: "Give the windows by number." }
  may_mean_floors = @can_leave_out_floors and @area.has_floors and not is_announced
  if may_mean_floors and (@floors.has(first) or @floors.has(last)) { fail floor_or_window }

  @rows().flat_map(row => {
    if first < 1 or last > row.size {
      fail Unreadable { why: "The windows there are numbered from 1 to {row.size}." }
    }

    row[first - 1..last].list()
  })
}

fn Reader.sees_window_number(self, ahead: Int = 0) -> Bool {
  number = @phrase.number_ahead(ahead: ahead) else return false
  @rows().any(row => number <= row.size)
}

// The windows that numbers refer to at this point, a floor at a time and from the left.
fn Reader.rows(self) -> List<List<Spot>> {
  windows = @named_last?.windows() else @area.windows()
  windows.group_by(spot => spot.floor).values()
}
