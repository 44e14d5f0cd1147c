import ./adjustments { Adjustments }
import ./helpers { lists_of, quay_house }
import ./review { reconcile }
import ./statement { return_lines }

fn visit_for(plan: Str, order: Str, log: Str = "") -> List<Text> {
  lists = lists_of(plan, order, log)
  return_lines(reconcile(lists, Adjustments {}).return_visit(lists.building), lists.building)
}

test "one drop catches every missed window in its column" {
  expect visit_for("1-9: 1-9", "L2: windows 7, 3\nL9: window 7")
    == ["Drop 3: floor 2", "Drop 7: floors 9, 2"]
  expect visit_for("1-9: 1-9", "").is_empty()
}

test "adding the visit to the log leaves nothing missed" {
  (order, log) = ("Floors 1-4 except stairs", "Drops 1-2: all\nDrop 3: 4-2")
  visit = visit_for(quay_house, order, log: log)
  expect visit == ["Drop 3: floor 1", "Drop 4: floors 4–1"]
  tally = reconcile(lists_of(quay_house, order, "{log}\n{visit.join("\n")}"), Adjustments {}).tally
  expect (tally.to_bill(), tally.missed.size, tally.extra.size) == (44, 0, 4)

  unlisted = quay_house.lines()[0]
  before = reconcile(lists_of(unlisted, order, log), Adjustments {}).tally
  expect (before.to_bill(), before.missed.size, visit_for(unlisted, order, log: log).size)
    == (11, 33, 9)
}

test "a window that two of the visit's drops reach goes under the lower number" {
  (left, right, visit) = each(
    (1, 2, "Drop 1: floors 2–1; Drop 2: floor 2"),
    (9, 2, "Drop 2: floors 2–1; Drop 9: floor 2"),
  )
  plan = "Floors 1-2: Acme 1-5\nDrop {left}: columns 1-3\nDrop {right}: columns 3-5"
  expect visit_for(plan, "Floor 2: all\nFloor 1: window 3").join("; ") == visit
}

test "the widest drop is taken only where it makes the visit shorter" {
  plan = "Drop 1: columns 2-7\nDrop 2: columns 5-8\nDrop 3: columns 1-4\nFloor 1: Acme 1-8"
  both: List<Text> = ["Drop 2: floor 1", "Drop 3: floor 1"]
  expect visit_for(plan, "Floor 1: windows 2-7") == ["Drop 1: floor 1"]
  expect visit_for(plan, "Floor 1: all") == both
  expect visit_for(plan, "Floor 1: all", log: "Drop 3: all") == ["Drop 2: floor 1"]
  expect visit_for(plan, "Floor 1: all", log: "Drop 1: all") == both
}
