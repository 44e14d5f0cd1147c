import ./adjustments { Adjustments }
import ./helpers { lists_of, small_job }
import ./lists { Lists }
import ./review { reconcile }
import ./ropes { slide }

fn rigged_lists(order: Str, log: Str, drops: Str) -> Lists {
  lists_of("{small_job(order, log).plan}\n{drops}", order, log)
}

// Each is the log's lines that would move, how far, and how many mismatches that clears.
fn suggested(order: Str, log: Str, drops: Str = "") -> List<(List<Int>, Int, Int)> {
  lists = rigged_lists(order, log, drops)
  found = suggest_slides(reconcile(lists, Adjustments {}), lists.building)
  found.map(it => (it.strips.map(strip => strip.line_number), it.distance, it.cleared))
}

test "an extra drop beside a missed one is slid over, with all of its lines" {
  expect suggested("Floors 3-4: window 1", "D3: 4\nD3 3") == [([1, 2], -1, 4)]
}

test "of two drops with the same number, the later is slid" {
  expect suggested("Floors 1-4", "D1 all\nD2 all\nD2 all") == [([3], 1, 8)]
}

test "a miscount that carries on is slid back together" {
  expect suggested("Floors 1-2", "D1 2-1\nD2 2-1\nD4 2-1\nD5 2-1\nD6 2-1") == [([3, 4, 5], -1, 4)]
}

test "a skipped floor doesn't hide a miscount" {
  expect suggested("Floors 1-4", "D5 4-1 skip 2\nD6 4-1") == [([1, 2], -1, 8)]
  expect suggested("Floors 1-4", "D5 4-1\nD6 4-1 skip 2") == [([1, 2], -1, 6)]
}

test "a drop that was simply missed, or one stray window, isn't explained away" {
  expect suggested("Floors 1-4", "D1 all\nD3 all").is_empty()
  expect suggested("Floor 4: window 2", "D2 all").is_empty()
  expect suggested("", "").is_empty()
}

test "a slide to a listed drop is suggested, however much the two overlap" {
  (drops, cleared) = each(
    ("Drop 1: columns 1-2\nDrop 2: columns 3-4", 8),
    ("Drop 1: columns 1-2\nDrop 2: columns 2-3", 6),
    ("Drop 1: columns 1-4\nDrop 2: columns 2-5", 10),
  )
  expect suggested("Floors 1-2", "D1 2-1\nD1 2-1", drops: drops) == [([2], 1, cleared)]
}

test "a miscount carries on through drops that hang side by side, whatever their numbers" {
  drops = "Drop 7: column 1\nDrop 2: columns 2-3\nDrop 9: columns 4-5"
  expect suggested("Floors 1-2: windows 2-5", "D7 2-1\nD2 2-1", drops: drops) == [([1, 2], 1, 6)]
}

test "drops that overlap on purpose aren't slid apart" {
  drops = "Drop 1: columns 1-3\nDrop 2: columns 2-4\nDrop 3: columns 3-5"
  expect suggested("Floors 1-2", "D1 2-1\nD2 2-1", drops: drops).is_empty()
}

type Column = Int where 0 <= it <= 6

fn count_mismatches(review: Review) -> Int {
  tally = review.tally
  strays = review.strips.flat_map(strip => strip.strays)
  tally.missed.size + tally.extra.size + tally.logged_twice.size + strays.size
}

test "a suggestion clears as many mismatches as it says" (drops: List<(Column, Bool)>) {
  log = drops.first_items(5).map(((drop, is_all)) => "D{drop} {if is_all { "all" } else { "3-1" }}")
  listed = each("", "Drops 1-2: columns 1-4\nDrops 3-4: columns 2-5\nDrop 5: columns 2-4")
  lists = rigged_lists("Floors 1-4: all except Bolt", log.join("\n"), listed)
  before = reconcile(lists, Adjustments {})
  for suggestion in suggest_slides(before, lists.building) {
    after = reconcile(
      lists,
      Adjustments {}.after(slide(suggestion.strips, suggestion.distance, lists.building)),
    )
    expect count_mismatches(before) - count_mismatches(after) == suggestion.cleared
    expect after.tally.cleaned.has_all(before.tally.cleaned)
  }
}
