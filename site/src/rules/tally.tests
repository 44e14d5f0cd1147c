fn at(column: Int) -> Spot { Spot { floor: 1, column } }

test "each window gets one status, and repeats count once" {
  var excuses = Map<Spot, Reason>()
  for column in [1, 3, 5] { excuses[at(column)] = "Scaffold" }
  tally = Tally(
    [at(1), at(1), at(2), at(3)],
    [1, 1, 4, 4].map(it => Pass { drop: it, spot: at(it) }),
    excuses,
    Set(),
  )

  statuses = [1, 2, 3, 4, 5].map(column => tally.status(at(column)))
  expect statuses == [:cleaned, :missed, :excused, :extra, :unlisted]
  expect tally.ordered.size == 3 and tally.to_bill() == 1
  expect tally.logged_twice.keys() == [at(1), at(4)]
}

test "of the windows that are chosen, only an extra adds to the bill, and only once" {
  logged = [1, 3, 3, 4].map(it => Pass { drop: it, spot: at(it) })
  tally = Tally([at(1), at(2)], logged, Map(), Set.of([1, 2, 3, 5].map(at)))
  expect tally.billed_extra.keys() == [at(3)] and tally.to_bill() == 2
  expect (tally.cleaned.size, tally.missed.size, tally.extra.size) == (1, 1, 2)
}

expect Tally([], [], Map(), Set()).to_bill() == 0
expect Reason.of("  ") is none
