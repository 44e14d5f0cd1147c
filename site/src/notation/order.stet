// Reads a line of the manager's order, such as "Floors 3-4: all except the stairs". A line gives
// its floors, then a list of offices and windows, and then what it leaves out. Each of those has a
// file in order/.
import ../rules/building { Building, Spot }
import ./fillers { check_for_dots, check_for_fraction, check_for_reversal }
import ./notes { check_for_offices_in_notes, check_for_windows_in_notes, check_notes }
import ./office_names { Directory }
import ./order/context { Context }
import ./order/floors { check_isnt_heading, is_suite_number, read_area }
import ./order/left_out { Wanted, read_left_out }
import ./order/offices { read_list, read_office_or_windows }
import ./order/windows { check_number_after_floors }
import ./phrase { Phrase }
import ./tokens { tokens_as_written }

// Returns each window that the line orders, once. The directory is the building's, and is slow to
// make, so a list's lines share it. The next line shows whether a floor by itself is a heading.
pub fn read_order_line(
  line: Str,
  building: Building,
  directory: Directory,
  next_line: Str = "",
) -> List<Spot> {
  tokens = tokens_as_written(line)
  check_notes(tokens)
  check_for_windows_in_notes(tokens, building.column_count)
  check_for_fraction(line, "Give an office and then its windows, as in “Acme windows 1-2”.")
  check_for_dots(tokens, token => is_suite_number(token, building))

  var phrase = Phrase(tokens, ground_floor: building.ground_floor())
  area = read_area(edit phrase, tokens, building, directory)
  written = area.directory.with_names_kept(tokens[phrase.place_in(tokens)..])
  phrase.replace_rest(written)
  check_isnt_heading(edit phrase, area, next_line)

  var context = Context { area, floors: :no_floors }
  if area.has_floors { check_number_after_floors(edit phrase, written, context) }
  named = read_list(edit phrase, edit context, read_office_or_windows)
  is_whole_floors = named is none
  var wanted = Set.of(named else area.windows())
  if phrase.pass([:leaving_out]) {
    check_for_reversal(written)
    before = Wanted { windows: wanted, is_whole_floors, named_last: context.named_last }
    wanted = before.windows.difference(read_left_out(edit phrase, area, before))
  }

  check_for_offices_in_notes(tokens, area.directory, wanted, is_whole_floors: is_whole_floors)
  wanted.keys()
}
