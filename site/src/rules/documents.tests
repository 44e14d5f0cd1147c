import ../sample
import ./job { Job }
import ./lists { read_lists }

test "every example in the guide can be read" (document: Document) {
  text = document.examples().map(example => example.0).join("\n")
  lists = read_lists(Job(document.replaced_in(sample.marlowe_house, text)))
  expect document.problems_in(lists).is_empty()
}
