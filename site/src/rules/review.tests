import ../sample
import ./helpers { codes, lists_of, quay_house, small_lists }
import ./job { Job }
import ./lists { read_lists }
import ./ropes { can_slide, slide }

fn sliding(lists: Lists, strip: Int, drop: Int) -> Adjustments {
  Adjustments { slides: Map.of_pairs([(reconcile(lists, Adjustments {}).strips[strip].id, drop)]) }
}

test "the sample adds up as it does by hand" {
  lists = read_lists(Job(sample.marlowe_house))
  review = reconcile(lists, Adjustments {})
  expect lists.unreadable_count() == 2
  expect review.tally.ordered.size == 6 + 8 + 8 + 24 + 12 + 10 + 28
  expect codes(review.tally.logged_twice.keys()) == [64, 65]
  expect review.tally.missed.size == 1 + 8 + 2 + 5
  expect review.tally.extra.size == 8 + 2
  expect review.tally.to_bill() == 80
  expect review.return_drops(lists.building) == [4, 9, 13, 14]
}

test "“all” covers the column that a drop is slid to" {
  lists = small_lists("Floors 1-4", "Drop 1: all")
  expect codes(reconcile(lists, Adjustments {}).tally.cleaned.keys()) == [11, 12]
  expect codes(reconcile(lists, sliding(lists, 0, 2)).tally.cleaned.keys()) == [21, 22, 23, 24]
}

test "floors with no window are neither billed nor extra" {
  review = reconcile(small_lists("Floor 1", "Drop 1: 4-1\nDrop 6: 1"), Adjustments {})
  expect codes(review.strips.flat_map(strip => strip.strays)) == [13, 14, 61]
  expect review.tally.to_bill() == 1 and codes(review.tally.extra.keys()) == [12]
}

test "a slide stays with its own line, even among twins and when lines are added above" {
  slid = sliding(small_lists("", "D2 all\nD2 all"), 1, 3)
  review = reconcile(small_lists("", "D5 all\nD2 all\nD2 all"), slid)
  expect review.strips.map(strip => strip.drop.number) == [5, 2, 3]
}

test "a slide to a drop that the building no longer has is ignored" {
  lists = small_lists("", "D2 all")
  expect reconcile(lists, sliding(lists, 0, 9)).strips[0].drop.number == 2
}

type Floor = Int where 1 <= it <= 2
type Column = Int where 1 <= it <= 5

test "lists that are written out and read back match a plain count" (
  asked: List<(Floor, Column)>,
  done: List<(Floor, Column)>,
) {
  order = asked.map(((floor, column)) => "Floor {floor}: window {column}").join("\n")
  log = done.map(((floor, column)) => "Drop {column}: {floor}").join("\n")
  tally = reconcile(small_lists(order, log), Adjustments {}).tally
  for floor in 1..=2 {
    for column in 1..=5 {
      spot = Spot { floor, column }
      is_asked = asked.any(it => it.0 == floor and it.1 == column)
      times = done.count(it => it.0 == floor and it.1 == column)
      expect tally.cleaned.has(spot) == (is_asked and times > 0)
      expect tally.missed.has(spot) == (is_asked and times == 0)
      expect tally.extra.has(spot) == (not is_asked and times > 0)
      expect tally.logged_twice.has(spot) == (times > 1)
    }
  }
}

test "a descent cleans every window in its drop's columns" {
  log = "Drops 1-2: all\nDrop 3: 4-2"
  tally = reconcile(lists_of(quay_house, "Floors 1-4 except stairs", log), Adjustments {}).tally
  expect (tally.to_bill(), tally.missed.size) == (30, 14)
  expect codes(tally.extra.keys()) == [72, 73, 74]
}

test "a floor is logged where there's no window only if none of the drop's columns has one" {
  plan = "{sample.marlowe_house.plan}\nDrops 1-5: columns 1-15"
  review = reconcile(lists_of(plan, "Floors 1-9", "Drop 2: 9-7\nDrop 1: 7-5"), Adjustments {})
  expect review.tally.to_bill() == 12
  expect review.strips.map(strip => strip.is_astray()) == [false, true]
  expect codes(review.strips[1].strays) == [17, 27, 37]
}

const out_of_order =
  "Drop 1: columns 2-7\nDrop 2: columns 5-8\nDrop 3: columns 1-4\nFloor 1: Acme 1-8"

test "a slide goes to the next listed drop and takes its columns, as far as the end ones" {
  lists = lists_of(out_of_order, "Floor 1: all", "Drop 3: all")
  var adjustments = Adjustments {}
  for (number, columns) in [(3, "1234"), (1, "234567"), (2, "5678")] {
    strips = reconcile(lists, adjustments).strips
    expect strips[0].drop.number == number
    expect strips[0].windows.map(spot => "{spot.column}").join("") == columns
    expect can_slide(strips, -1, lists.building) == (number != 3)
    expect can_slide(strips, 1, lists.building) == (number != 2)
    if number != 2 { adjustments.apply(slide(strips, 1, lists.building)) }
  }
}

test "a slide remembers its drop's number, and doesn't apply while that's unlisted" {
  slid = sliding(lists_of(out_of_order, "", "Drop 3: all"), 0, 1)
  (other, cleaned) = each(("Drop 1: column 8", 81), ("Drop 2: column 8", 11))
  lists = lists_of("1: 1-8\nDrop 3: column 1\n{other}", "Floor 1", "Drop 3: all")
  expect codes(reconcile(lists, slid).tally.cleaned.keys()) == [cleaned]
}

test "a window is logged twice only by one drop, as slid, and its badge gives the most by any" {
  plan = "Floors 1-2: Acme 1-5\nDrop 1: columns 1-3\nDrop 2: columns 3-5"
  once = reconcile(lists_of(plan, "Floors 1-2", "Drops 1-2: all"), Adjustments {})
  expect once.tally.to_bill() == 10 and once.tally.logged_twice.is_empty()
  expect once.times_logged().all((_, times) => times == 1)

  lists = lists_of(plan, "Floors 1-2", "Drops 1-2: all\nDrop 2: 1")
  again = reconcile(lists, Adjustments {})
  expect again.tally.to_bill() == 10 and codes(again.tally.logged_twice.keys()) == [31, 41, 51]
  expect again.times_logged()[Spot { floor: 1, column: 3 }] == 2
  expect codes(reconcile(lists, sliding(lists, 2, 1)).tally.logged_twice.keys()) == [11, 21, 31]
}

fn billed_after_skipping(skip: Str) -> Int {
  lists = lists_of(quay_house, "Floors 1-4", "Drop 2: all, skip {skip}")
  reconcile(lists, Adjustments {}).tally.to_bill()
}

test billed_after_skipping {
  "3 window 2"    => 11
  "3 windows 1-2" => 10
  "3"             => 9
  "3 window 4"    => 9
  "3, 2 window 1" => 0
}
