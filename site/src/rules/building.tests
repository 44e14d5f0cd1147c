fn office(floor: Int, first_column: Int, last_column: Int) -> Office {
  Office { name: "Acme", floor, first_column, last_column }
}

test "a building has windows only where its offices are" {
  var building = Building()
  building.add([office(12, 1, 4), office(14, 2, 3)])
  expect building.floors == [14, 12] and building.column_count == 4
  expect building.windows().size == 6
  expect building.office_name(Spot { floor: 14, column: 3 }) == "Acme"
  expect not building.has_window(Spot { floor: 14, column: 4 })
}

test "offices that share a window are refused together" {
  var building = Building()
  building.add([office(1, 1, 2)])
  expect building.add([office(2, 1, 2), office(1, 2, 3)]) fails Overlap { .. }
  expect building.add([office(2, 1, 2), office(2, 2, 3)]) fails Overlap { .. }
  expect building.windows().size == 2
}

test "the next window may be across a gap, and there's none past the edge" {
  var building = Building()
  building.add([office(1, 1, 2), office(1, 5, 6), office(3, 2, 2)])
  start = Spot { floor: 1, column: 2 }
  expect building.next_window(start, 0, 1) == Spot { floor: 1, column: 5 }
  expect building.next_window(start, 1, 0) == Spot { floor: 3, column: 2 }
  expect building.next_window(start, -1, 0) is none
}
