import ./adjustments { Adjustments }
import ./helpers { small_lists }
import ./review { reconcile }
import ./ropes { slide }

// Each is the log's lines that would move, how far, and how many mismatches that clears.
fn suggested(order: Str, log: Str) -> List<(List<Int>, Int, Int)> {
  lists = small_lists(order, log)
  found = suggest_slides(reconcile(lists, Adjustments {}), lists.building)
  found.map(it => (it.strips.map(strip => strip.line_number), it.distance, it.cleared))
}

test "an extra drop beside a missed one is slid over, with all of its lines" {
  expect suggested("Floors 3-4: window 1", "D3 4\nD3 3") == [([1, 2], -1, 4)]
}

test "of two drops with the same number, the later is slid" {
  expect suggested("Floors 1-4", "D1 all\nD2 all\nD2 all") == [([3], 1, 8)]
}

test "a miscount that carries on is slid back together" {
  expect suggested("Floors 1-2", "D1 2-1\nD2 2-1\nD4 2-1\nD5 2-1\nD6 2-1") == [([3, 4, 5], -1, 4)]
}

test "a skipped floor doesn't hide a miscount" {
  expect suggested("Floors 1-4", "D5 4-1 skip 2\nD6 4-1") == [([1, 2], -1, 8)]
  expect suggested("Floors 1-4", "D5 4-1\nD6 4-1 skip 2") == [([1, 2], -1, 6)]
}

test "a drop that was simply missed, or one stray window, isn't explained away" {
  expect suggested("Floors 1-4", "D1 all\nD3 all").is_empty()
  expect suggested("Floor 4: window 2", "D2 all").is_empty()
  expect suggested("", "").is_empty()
}

type Column = Int where 0 <= it <= 6

fn count_mismatches(review: Review) -> Int {
  tally = review.tally
  strays = review.strips.flat_map(strip => strip.strays)
  tally.missed.size + tally.extra.size + tally.logged_twice.size + strays.size
}

test "a suggestion clears as many mismatches as it says" (drops: List<(Column, Bool)>) {
  log = drops.first_items(5).map(((drop, is_all)) => "D{drop} {if is_all { "all" } else { "3-1" }}")
  lists = small_lists("Floors 1-4: all except Bolt", log.join("\n"))
  before = reconcile(lists, Adjustments {})
  for suggestion in suggest_slides(before, lists.building) {
    after = reconcile(
      lists,
      Adjustments {}.after(slide(suggestion.strips, suggestion.distance, lists.building)),
    )
    expect count_mismatches(before) - count_mismatches(after) == suggestion.cleared
    expect after.tally.cleaned.has_all(before.tally.cleaned)
  }
}
