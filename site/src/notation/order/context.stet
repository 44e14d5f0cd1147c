// What the words and numbers at one point in a list of offices and windows can stand for.
import ../../rules/building { Spot }
import ../office_names { Mention }
import ../phrase { Phrase, Unreadable }
import ./floors { Area }

pub data Context {
  area: read Area,
  floors: NameableFloors,
  // Windows are numbered within the office that was named last, or else along the whole floor.
  named_last: Mention? = none,
}

// The floors that a list can name among its offices and windows, and what it takes to name one.
pub type NameableFloors =
  | no_floors
  | by_word(List<Int>)    // As in "floor 4" or "the 4th floor".
  | by_number(List<Int>)  // A bare "4" will do too.

pub fn NameableFloors.has(self, floor: Int) -> Bool {
  self is :by_word(floors) | :by_number(floors) and floors.has(floor)
}

pub fn NameableFloors.take_bare_numbers(self) -> Bool { self is :by_number(_) }

pub const floor_or_window = Unreadable {
  why: "That number could be a floor or a window. Put either word before it.",
}

pub fn Context.office_at(self, phrase: Phrase) -> Mention? {
  @area.directory.mention(phrase.rest())
}

pub fn Context.sees_office(self, phrase: Phrase) -> Bool { @office_at(phrase) is not none }

pub fn Context.sees_floor(self, phrase: Phrase) -> Bool {
  if @floors is :no_floors { return false }
  if @sees_nth_floor(phrase) { return true }
  is_listed = phrase.sees_level() and (@floors.take_bare_numbers() or sees_list_of_floors(phrase))
  (is_listed or phrase.sees(:floor)) and not @sees_office(phrase)
}

// As in "floors 3 and 5" or "the 3rd and 5th floors".
pub fn sees_list_of_floors(phrase: Phrase) -> Bool {
  var after = copy phrase
  has_numbers = after.pass([:number, :ground, :through, :comma, :also])
  after.sees_plural(:floor) and (not has_numbers or after.sees_level(ahead: -1))
}

// "The 4th floor" is a floor even where a 4 alone would be an office or a window.
pub fn Context.sees_nth_floor(self, phrase: Phrase, ahead: Int = 0) -> Bool {
  end = ahead + if phrase.sees(:through, ahead: ahead + 1) { 3 } else { 1 }
  @floors is not :no_floors
    and (phrase.sees(:number, ahead: ahead) or phrase.sees(:ground, ahead: ahead))
    and phrase.sees(:floor, ahead: end)
    and not phrase.sees(:word, ahead: end + 1)
}

pub fn Context.sees_window_number(self, phrase: Phrase, ahead: Int = 0) -> Bool {
  number = phrase.number_ahead(ahead: ahead) else return false
  @rows().any(row => number <= row.size)
}

// The windows that numbers refer to, a floor at a time and from the left.
pub fn Context.rows(self) -> List<List<Spot>> {
  (@named_last?.windows() else @area.windows()).group_by(spot => spot.floor).values()
}
