import ./adjustments { Adjustments }
import ./helpers { codes, lists_of }
import ./review { reconcile }

const plan = """
  Floor 1: Stairs 1-2, 101 Cove 3, Back Stairs 4
  Floor 2: STAIRS 1-2, 201 Cove 3
  Floor 3: Stairs 1-2
  Floor 3: 3-4
  """

// Of the stairs, one window is ordered, one is billed already and one wasn't cleaned.
fn offered_in(office: Str) -> List<Int> {
  lists = lists_of(plan, "Floor 1: window 1", "Drop 1: all\nDrop 2: 2-1\nDrops 3-4: all")
  tally = reconcile(lists, Adjustments {}.after(:bill([Spot { floor: 2, column: 1 }]))).tally
  codes(unbilled_extras_in(office, tally, lists.building))
}

expect offered_in("Stairs") == [13, 21, 22]
expect offered_in("201 Cove") == [32]
expect offered_in("").is_empty()
