// The result, by office for the manager and by drop for the crew.
import fields { Fields }
import ./adjustments { Adjustments }
import ./building { Building, Spot, floor_label }
import ./lists { Lists }
import ./note_checks { unchecked_notes }
import ./return_visit { Visit }
import ./review { Review }
import ./tally { Tally }
import ./wording { count_windows, floors_of }

pub data OfficeRow {
  floor: Int,
  office: Text,
  ordered: Int,
  cleaned: Int,
  missed: Int,
  excused: Int,
  extra: Int,
}

pub OfficeRow is Fields

// Leaves out the offices that are in neither list.
pub fn office_rows(tally: Tally, building: Building) -> List<OfficeRow> {
  groups = building.windows().group_by(spot => (spot.floor, building.office_name(spot) else ""))
  rows = groups.map((place, spots) => OfficeRow {
    floor: place.0,
    office: place.1,
    ordered: spots.count(spot => tally.ordered.has(spot)),
    cleaned: spots.count(spot => tally.cleaned.has(spot)),
    missed: spots.count(spot => tally.missed.has(spot)),
    excused: spots.count(spot => tally.excused.has(spot)),
    extra: spots.count(spot => tally.extra.has(spot)),
  })

  rows.filter(row => row.ordered > 0 or row.extra > 0)
}

pub fn billed_extra_lines(tally: Tally, building: Building) -> List<Text> {
  claim every spot in tally.billed_extra { result.has(describe_window(spot, building)) }
  claim every line in result {
    any spot in tally.billed_extra { line == describe_window(spot, building) }
  }

  // The manager can account for the whole bill.
  claim tally.cleaned.size + result.size == tally.to_bill()

  billed_extras(tally).map(spot => describe_window(spot, building))
}

fn billed_extras(tally: Tally) -> List<Spot> {
  // Every extra that's billed is named once, and no other window is.
  claim every spot: Spot { result.has(spot) == tally.billed_extra.has(spot) }
  claim result.all_distinct(spot => spot)

  // They go from the top left.
  claim every at in 1..result.size {
    result[at - 1].floor > result[at].floor
      or (result[at - 1].floor == result[at].floor and result[at - 1].column < result[at].column)
  }

  tally.billed_extra.keys().sorted_by(spot => (-spot.floor, spot.column))
}

fn describe_window(spot: Spot, building: Building) -> Text {
  office = building.office_name(spot) else ""
  if office.is_empty() { building.label(spot) } else { "{building.label(spot)}: {office}" }
}

// These are in the log's own notation, so they can be added to it once they're done.
pub fn return_lines(visit: Visit, building: Building) -> List<Text> {
  visit.stops.map(stop => "Drop {stop.drop.number}: {floors_of(stop.windows, building)}")
}

pub fn caveats(lists: Lists, review: Review, adjustments: Adjustments) -> List<Text> {
  (lines, notes) = (lists.unreadable_count(), unchecked_notes(lists, review, adjustments).size)
  var doubts = List<Text>()
  if lines > 0 {
    doubts.push("{lines.with_noun("line", "lines")} couldn't be read")
  }

  if notes > 0 {
    doubts.push("{notes.with_noun("note is", "notes are")} unchecked")
  }

  doubts.map(doubt => "{doubt}, so these counts may change.")
}

pub fn summary(name: Str, lists: Lists, review: Review, adjustments: Adjustments) -> Text {
  tally = review.tally
  billed = if tally.billed_extra.is_empty() { "" } else { " ({tally.billed_extra.size} billed)" }
  counts = """
    To bill: {count_windows(tally.to_bill())}
    {tally.ordered.size} ordered = {tally.cleaned.size} cleaned + {tally.missed.size} missed + {tally.excused.size} excused
    {tally.extra.size} extra{billed}, {tally.logged_twice.size} logged twice
    """
  visit = review.return_visit(lists.building)
  ordered_rows = office_rows(tally, lists.building).filter(row => row.ordered > 0)

  parts: List<Text> = [
    name,
    caveats(lists, review, adjustments).join("\n"),
    counts,
    section("Cleaned", ordered_rows.map(describe_row)),
    section("Extras billed", billed_extra_lines(tally, lists.building)),
    section(
      "Excused",
      tally.excused.map((spot, reason) => "{lists.building.label(spot)}: {reason}"),
    ),
    section("Return visit", return_lines(visit, lists.building)),
    section("Out of reach", visit.out_of_reach.map(spot => lists.building.label(spot))),
  ]
  parts.filter(part => not part.is_blank()).join("\n\n")
}

fn describe_row(row: OfficeRow) -> Text {
  office = if row.office.is_empty() { "" } else { ", {row.office}" }
  "Floor {floor_label(row.floor)}{office}: {row.cleaned} of {row.ordered}"
}

fn section(title: Str, lines: [Text]) -> Text {
  if lines.is_empty() { "" } else { "{title}\n{lines.join("\n")}" }
}
