import ../sample
import ./job { Job, Pasted }
import ./lists { read_lists }

test "every example in the guide can be read" (document: Document) {
  plan = sample.marlowe_house.plan + each("", "\nDrops 1-15: columns 1-15")
  pasted = Pasted { ..sample.marlowe_house, plan }
  text = document.examples(read_lists(Job(pasted)).building).map(example => example.0).join("\n")
  expect document.problems_in(read_lists(Job(document.replaced_in(pasted, text)))).is_empty()
}
