fn read_numbers(text: Str, fixes: List<(LineId, Fix)> = []) -> List<Line<Int>> {
  read_lines(text, Origins(), Map.of_pairs(fixes), (line, _) => [
    line.to_int() else fail Unreadable { why: "No." },
  ])
}

test "every line is kept as it was written" {
  lines = read_numbers("1\r\n\n  two \n# three")
  expect lines.map(line => line.text) == ["1", "", "  two ", "# three"]
  expect lines.map(line => line.reading) == [:understood([1]), :remark, :unreadable("No."), :remark]
}

test "a fix applies to just its own line, and only while that can't be read" {
  lines = read_numbers("1\ntwo\ntwo\nhello", fixes: [
    (LineId { words: "1", repeat: 0 }, :set_aside),
    (LineId { words: "two", repeat: 1 }, :read_as("2")),
    (LineId { words: "hello", repeat: 0 }, :set_aside),
  ])

  expect lines.map(line => line.reading)
    == [:understood([1]), :unreadable("No."), :understood([2]), :remark]
  expect lines.map(line => line.fix is none) == [true, true, false, false]
}

test "a reading that the owner has given is used, even if it looks like a date" {
  fixes = Map.of_pairs([(LineId { words: "7 May", repeat: 0 }, Fix.read_as("7 May"))])
  expect read_lines("7 May", Origins(), fixes, (_, _) => [7])[0].items() == [7]
}
