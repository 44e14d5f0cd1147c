// Reads what follows "except" in a line of the order. It's a list of offices and windows like the
// one before it, but if the line has several floors, it can name some of those too.
import ../../rules/building { Spot, floor_label }
import ../office_names { Mention }
import ../phrase { Phrase, Unreadable, floors_in }
import ./context { Context, NameableFloors, floor_or_window, sees_list_of_floors }
import ./floors { Area }
import ./offices { Item, read_list, read_office_or_windows }

// What a line has come to at its "except".
pub data Wanted { windows: Set<Spot>, is_whole_floors: Bool, named_last: Mention? }

pub fn read_left_out(edit phrase: Phrase, area: Area, wanted: Wanted) -> Set<Spot> {
  var context = Context {
    area,
    floors: floors_to_leave_out(area, wanted),
    named_last: wanted.named_last,
  }

  named = read_list(edit phrase, edit context, (rest, here) => {
    read_item(edit rest, edit here, wanted)
  })

  left_out = Set.of(named else fail phrase.surprise("what to leave out"))
  if not phrase.is_over() { fail phrase.surprise("the end of the line") }
  if not wanted.windows.has_all(left_out) {
    fail Unreadable { why: "This leaves out windows that it doesn't order in the first place." }
  }

  left_out
}

fn floors_to_leave_out(area: Area, wanted: Wanted) -> NameableFloors {
  floors = if area.has_floors {
    area.floors
  } else {
    Set.of(wanted.windows.map(spot => spot.floor)).keys()
  }

  if floors.size <= 1 { return :no_floors }
  if wanted.is_whole_floors { :by_number(floors) } else { :by_word(floors) }
}

fn read_item(edit phrase: Phrase, edit context: Context, wanted: Wanted) -> Item {
  if not context.sees_floor(phrase) { return read_office_or_windows(edit phrase, edit context) }
  floors = read_floors(edit phrase, edit context)

  // After a floor, windows count as they did before the "except".
  context.named_last = wanted.named_last
  Item { extent: :floors, spots: wanted.windows.filter(spot => floors.has(spot.floor)).keys() }
}

// Reads "floor 4", "the 4th" or "3-4 and ground".
fn read_floors(edit phrase: Phrase, edit context: Context) -> List<Int> {
  check_floor_is_apart(phrase)
  var floors = List<Int>()
  while context.sees_floor(phrase) {
    // Once the line has said "floors", a bare number is one.
    if context.floors is :by_word(nameable) and sees_list_of_floors(phrase) {
      context.floors = :by_number(nameable)
    }

    is_one = phrase.sees(:floor) and not phrase.sees_plural(:floor)
    floors.append(floors_in([phrase.span(pause_joins: not is_one)], context.area.building))
    if floors.size == 1 and phrase.sees_plural(:floor) {
      fail Unreadable { why: "That says how many floors, but not which." }
    }

    phrase.pass([:floor])
    phrase.pass([:comma, :also, :colon, :pause])
    check_floor_is_apart(phrase)
  }

  if floors.first_where(floor => not context.floors.has(floor)) is some(floor) {
    fail Unreadable {
      why: "This line doesn't order floor {floor_label(floor)}. For a window, write “window” first.",
    }
  }

  if phrase.sees(:number) and not context.sees_office(phrase) { fail floor_or_window }
  floors
}

// "Stairs on floor 4" and "floor 4 window 2" mean less than the whole floor.
fn check_floor_is_apart(phrase: Phrase) {
  if not (phrase.is_over() or phrase.is_after_break()) {
    fail Unreadable {
      why: "Put commas between what's left out. To leave out part of a floor, give it its own line.",
    }
  }
}
