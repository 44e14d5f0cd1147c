import ../sample
import ./helpers { codes, small_lists }
import ./job { Job }
import ./lists { read_lists }

fn sliding(lists: Lists, strip: Int, drop: Int) -> Adjustments {
  Adjustments { slides: Map.of_pairs([(reconcile(lists, Adjustments {}).strips[strip].id, drop)]) }
}

test "the sample adds up as it does by hand" {
  lists = read_lists(Job(sample.marlowe_house))
  review = reconcile(lists, Adjustments {})
  expect lists.unreadable_count() == 2
  expect review.tally.ordered.size == 6 + 8 + 8 + 24 + 12 + 10 + 28
  expect codes(review.tally.logged_twice.keys()) == [64, 65]
  expect review.tally.missed.size == 1 + 8 + 2 + 5
  expect review.tally.extra.size == 8 + 2
  expect review.tally.to_bill() == 80
  expect review.return_drops() == [4, 9, 13, 14]
}

test "“all” covers the column that a drop is slid to" {
  lists = small_lists("Floors 1-4", "Drop 1: all")
  expect codes(reconcile(lists, Adjustments {}).tally.cleaned.keys()) == [11, 12]
  expect codes(reconcile(lists, sliding(lists, 0, 2)).tally.cleaned.keys()) == [21, 22, 23, 24]
}

test "floors with no window are neither billed nor extra" {
  review = reconcile(small_lists("Floor 1", "Drop 1: 4-1\nDrop 6: 1"), Adjustments {})
  expect codes(review.strips.flat_map(strip => strip.strays)) == [13, 14, 61]
  expect review.tally.to_bill() == 1 and codes(review.tally.extra.keys()) == [12]
}

test "a slide stays with its own line, even among twins and when lines are added above" {
  slid = sliding(small_lists("", "D2 all\nD2 all"), 1, 3)
  review = reconcile(small_lists("", "D5 all\nD2 all\nD2 all"), slid)
  expect review.strips.map(strip => strip.drop) == [5, 2, 3]
}

test "a slide to a drop that the building no longer has is ignored" {
  lists = small_lists("", "D2 all")
  expect reconcile(lists, sliding(lists, 0, 9)).strips[0].drop == 2
}

type Floor = Int where 1 <= it <= 2
type Drop = Int where 1 <= it <= 5

test "lists that are written out and read back match a plain count" (
  asked: List<(Floor, Drop)>,
  done: List<(Floor, Drop)>,
) {
  order = asked.map(((floor, drop)) => "Floor {floor}: window {drop}").join("\n")
  log = done.map(((floor, drop)) => "Drop {drop}: {floor}").join("\n")
  tally = reconcile(small_lists(order, log), Adjustments {}).tally
  for floor in 1..=2 {
    for drop in 1..=5 {
      spot = Spot { floor, column: drop }
      is_asked = asked.any(it => it.0 == floor and it.1 == drop)
      times = done.count(it => it.0 == floor and it.1 == drop)
      expect tally.cleaned.has(spot) == (is_asked and times > 0)
      expect tally.missed.has(spot) == (is_asked and times == 0)
      expect tally.extra.has(spot) == (not is_asked and times > 0)
      expect tally.logged_twice.has(spot) == (times > 1)
    }
  }
}
