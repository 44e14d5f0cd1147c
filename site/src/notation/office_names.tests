import ./tokens { tokenize }

const names: List<Text> = [
  "701 Finch & Rowe Legal",
  "702 Kite Legal",
  "703 All Saints",
  "704 Kite Legal",
]

fn named_by(text: Str) -> List<Text> {
  offices = names.map(name => Office { name, floor: 7, first_column: 1, last_column: 1 })
  mention = Directory(offices).mention(tokenize(text)) else return []
  mention.offices().map(office => office.name)
}

expect named_by(each("701", "finch", "FINCH AND ROWE", "Rowe Legal")) == ["701 Finch & Rowe Legal"]
expect named_by("Kite") == ["702 Kite Legal", "704 Kite Legal"]
expect named_by("704 Kite") == ["704 Kite Legal"]
expect named_by(each("704 - Kite", "Kite Legal, suite 704", "Legal 704")) == ["704 Kite Legal"]
expect named_by(each("Kite, 701", "Kite, 702-704")) == ["702 Kite Legal", "704 Kite Legal"]
expect named_by(each("704-702", "suites 702 - 704")) == names[1..]
expect named_by("all saints") == ["703 All Saints"]
expect named_by(each("all", "and", "Kit", "")).is_empty()

expect named_by("Legal") fails Unreadable {
  why: "That could be 701 Finch & Rowe Legal or 702 Kite Legal.",
}
