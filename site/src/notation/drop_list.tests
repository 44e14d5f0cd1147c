import ../rules/building { Spot }
import ../sample
import ./plan { read_plan }

const facade = "Floors 1-2: Acme 1-12"

fn drops_in(text: Str) -> Text {
  read_plan(text).building.listed_drops
    .map(it => "{it.number}:{it.first_column}-{it.last_column}")
    .join(" ")
}

fn problems_in(text: Str) -> List<Text> {
  read_plan(text).lines.filter_map(line => "{line.number} {try line.problem()}")
}

test "a drop is listed above the offices, below them or among them, in many spellings" {
  line = each(
    "Drop 3: columns 7-9",
    "drop #3 - cols 9 to 7",
    "* D3\tColumn 7 – 9",
    "Drop 3, columns 7-9 (by the mast)",
  )
  for text in ["{line}\n{facade}", "{facade}\n{line}", "1: 1-2\n{line}\n2: 1-9"] {
    expect drops_in(text) == "3:7-9" and problems_in(text).is_empty()
  }
}

expect drops_in("{facade}\nDrop 150: column 12") == "150:12-12"
expect drops_in("{facade}\n# Drop 1: column 2\nTue 5 Jan") == ""
expect problems_in("{facade}\n# Drop 1: column 2\nTue 5 Jan").is_empty()

test "several drops share their columns equally, with the lowest number leftmost" {
  columns = each("1-12", "12-1")
  expect drops_in("{facade}\nDrops {each("1-3", "3-1")}: columns {columns}") == "1:1-4 2:5-8 3:9-12"
  expect drops_in("{facade}\nDrops 9, 2 and 5: columns {columns}") == "2:1-4 5:5-8 9:9-12"
}

test "drops run by first column, then last column, then number" {
  lines = "Drop 1: columns 2-7\nDrop 9: columns 2-3\nDrop 4: columns 2-3\nDrop 7: columns 1-12"
  expect drops_in("{lines}\n{facade}") == "7:1-12 4:2-3 9:2-3 1:2-7"
}

test "a line that can't be read lists nothing, and says why" {
  how = "Write the drop and one range of columns, as in “Drop 3: columns 7-9”."
  cases: List<(Text, Text)> = [
    ("Drops 6-9: columns 1-15", "4 drops can't share 15 columns evenly."),
    ("Drops 6-7: column 1", "2 drops can't share 1 column evenly."),
    ("Drop 6: columns 15-16", "This building has no column 16."),
    ("Drop 6: columns 0-2", "This building has no column 0."),
    ("Drop 5: column 1", "Drop 5 is already listed."),
    ("Drops 5-7: columns 1-3", "Drop 5 is already listed."),
    ("Drops 6, 7, 7: columns 1-3", "Drop 7 is already listed."),
    ("Drop 0: column 1", "Give each drop a number from 1 to 150."),
    ("Drops 150-151: columns 1-2", "Give each drop a number from 1 to 150."),
    ("Drops 6 to roof: columns 1-2", "Give each drop a number from 1 to 150."),
    (
      "Drop 6: column 1 (and 2)",
      "The note “and 2” may say which columns. Take it out, or its numbers.",
    ),
    ("Drop 6: 9-1", how),
    ("Drop 6: 3 columns", how),
    ("Drop 6: drops 1-3", how),
    ("Drop 6: columns 1, 3", how),
    ("Drop 6: columns 1... 3", how),
    ("Column 6: columns 1-3", how),
  ]
  (line, why) = each(cases)
  rigged = "{sample.marlowe_house.plan}\nDrops 1-5: columns 1-15"
  expect problems_in("{rigged}\n{line}") == ["13 {why}"]
  expect read_plan("{rigged}\n{line}").building == read_plan(rigged).building
}

test "a line that lists nothing doesn't use up its numbers" {
  expect drops_in("Drops 1-2: columns 1-3\nDrop 1: column 2\n{facade}") == "1:2-2"
}

test "a window is called by its column just if a drop is listed" {
  (line, name) = each(("Drop 1: column 1", "column"), ("Drop 1: column 13", "drop"))
  text = "{facade}\n2: Bolt 12-13\n{line}"
  expect read_plan(text).building.label(Spot { floor: 0, column: 8 }) == "Floor G, {name} 8"
  expect problems_in(text)[0] == "2 Floor 2, {name} 12 is already part of another office."
}

const pieces: List<Text> = [
  "1", "2", "12", "13", "99999999999", "G", "roof", ":", "-", ",", "and", "columns", "from", "(",
]

test "whatever a line says, it lists drops that are inside the facade, or none" (picks: List<u8>) {
  words = picks.first_items(6).map(pick => pieces[Int(pick) % pieces.size]).join(" ")
  for line in ["Drops {words}", "Drops {words}: columns 1-12", "Drop 1: columns {words}"] {
    plan = read_plan("{facade}\n{line}")
    expect plan.building.lists_drops() == (plan.lines[1].problem() is none)
    expect plan.building.listed_drops.all(it => 1 <= it.first_column <= it.last_column <= 12)
  }
}
