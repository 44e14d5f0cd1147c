fn span_of(text: Str) -> (Int?, Int?) {
  var phrase = Phrase(tokenize(text), ground_floor: 1)
  span = phrase.span()
  (span.low, span.high)
}

expect span_of("9-2") == (2, 9)
expect span_of("2 - 9") == (2, 9)
expect span_of("9 -> 2") == (2, 9)
expect span_of("from the roof down to 4") == (4, none)
expect span_of("5 to G") == (none, 5)
expect span_of("ground") == (1, 1)
expect span_of("from 5") fails Unreadable { .. }
expect span_of("roof") fails Unreadable { .. }
expect span_of(each("roof to top", "G to bottom")) fails Unreadable { .. }
expect span_of("5-") fails Unreadable { .. }
expect span_of("99999999999999999999") fails Unreadable { .. }

fn drops_in(text: Str) -> List<Int> {
  var phrase = Phrase(tokenize(text))
  spans = phrase.heading(:drop)
  List.filled_by(10, i => i).filter(drop => spans.any(span => span.has(drop)))
}

expect drops_in("Drop 3 - 5 to 1") == [3]
expect drops_in("Drop 3, 5-1") == [3]
expect drops_in("Drop 3 - 5: all") == [3, 4, 5]
expect drops_in("Drop 3-5 all") == [3, 4, 5]
expect drops_in("Drops 3, 5 and 7 all") == [3, 5, 7]

expect is_remark(each("", "  ", "-----", "# Drop 4 is next", "Mon 4 Jan 2027:", "Tuesday"))
expect not is_remark(each("Mon 3: 9-1", "3: 9", "#4 9-1", "(drop 4 all)", "Thanks!", "???"))

// A tenant may be called Sun or May, and a remark is passed over with no warning.
expect not is_remark(each("3: Sun", "7\tMay", "701: August"))

test "a blank, a rule or a day's heading is no remark once anything else is on its line" {
  remark = each("", "-----", "Tuesday", "Tue 5 Jan", "Mon, 4 Jan 2027:")
  more = each(
    "(drop 5 all done)",
    "[all done]",
    "()",
    "drop",
    "floor",
    "suite",
    "windows",
    "all",
    "done",
    "✓",
    "skip",
    "from",
    "to",
    "and",
    "roof",
    "G",
    "Orchid",
    "?",
    "9-1",
    "9 - 1",
    "9, 1",
    "701",
    "please",
    "pls",
    "thanks",
    "clean",
    "only",
  )
  expect not is_remark("{remark} {more}") and not is_remark("{more} {remark}")
  expect is_remark("{remark} # {more}") == remark.is_empty()
}

expect is_remark(each("On Tue. the 5th of Jan.", "Tuesday, in the morning"))
