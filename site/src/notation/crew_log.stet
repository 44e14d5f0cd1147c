// Reads a line of the crew's log, such as "Drop 4: roof to 1, skip 6 (window open)".
import ../rules/building { Building, Drop }
import ../rules/descent { Descent }
import ./drops_or_floors { Split, lists_floors }
import ./fillers {
  check_for_dots, check_for_fraction, check_for_reversal, check_for_word_before_windows,
}
import ./notes { check_notes, notes_in }
import ./phrase { Phrase, Span, Unreadable, floors_in }
import ./tokens { Token, tokens_as_written }

pub fn read_log_line(line: Str, building: Building) -> List<Descent> {
  // A drop that one line repeats is one descent, so it has one slide and isn't logged twice.
  claim if succeeds { result.all_distinct(descent => descent.noted_drop.number) }
  claim if succeeds {
    every descent in result { building.has_drop(descent.noted_drop) }
  }

  tokens = tokens_as_written(line)
  check_notes(tokens)
  check_for_fraction(line, "Give the floors, as in “9-4”.")
  var phrase = Phrase(tokens, ground_floor: building.ground_floor())
  pass_date(edit phrase)
  drops = read_drops(edit phrase, tokens, building)
  check_for_dots(tokens[phrase.place_in(tokens)..], _ => false)
  is_about_floors = speaks_of_floors(phrase.rest())
  floors = read_cleaned_floors(edit phrase, building)
  skips = read_skips(edit phrase, building, floors)
  skipped_places: List<Span> = if building.lists_drops() {
    read_places(edit phrase, tokens, skips)
  } else {
    []
  }

  if not phrase.is_over() { fail phrase.surprise("floors, or a note in brackets") }
  if not skips.is_empty() { check_for_reversal(tokens) }
  if drops.size > 1 and not is_about_floors { check_skips_arent_drops(skips, drops) }

  (skip_note, notes) = reason_and_other_notes(tokens)
  drops.map(noted_drop => Descent { noted_drop, floors, skips, skipped_places, skip_note, notes })
}

// Only a date or a time may come before the drop, since other words could be "didn't do".
fn pass_date(edit phrase: Phrase) {
  length = phrase.rest().find_where(token => token.kind == :drop)
  if length is some(count) and (count == 0 or is_date(phrase.rest()[..count])) {
    return phrase.advance(count)
  }

  fail Unreadable { why: "Start with a drop, as in “Drop 3: 9-1”." }
}

// Bare numbers, as in "9-5 drop 4 done", may be floors.
fn is_date(tokens: [Token]) -> Bool {
  is_time = tokens.map(token => token.kind) is [:number, :colon, :number, ..]
  is_day = tokens.any(token => token.kind is :calendar | :symbol or token.text.size == 4)
  (is_time or is_day) and tokens.all(is_part_of_date)
}

fn is_part_of_date(token: Token) -> Bool {
  token.kind is :calendar | :number | :colon | :comma | :through | :pause or token.text is "/" | "."
}

fn read_drops(edit phrase: Phrase, written: [Token], building: Building) -> List<Drop> {
  claim if succeeds { result.all_distinct(drop => drop.number) }
  claim if succeeds {
    every drop in result { building.has_drop(drop) }
  }

  (tokens, is_plural) = (phrase.rest().list(), phrase.sees_plural(:drop))
  spans = phrase.heading(:drop)
  split = Split {
    drops: tokens[..tokens.size - phrase.rest().size],
    is_plural,
    after: phrase,
    written_after: written[phrase.place_in(written)..],
  }

  if problem_with(split, building) is some(problem) { fail problem }

  var numbers = Set<Int>()
  for span in spans {
    [first, last] = span.ends() else fail Unreadable { why: "Give the drops by number." }
    _ = drop_numbered(last, building)
    for number in first..=last { numbers.add(number) }
  }

  phrase.pass([:colon, :pause, :comma])
  numbers.keys().map(number => drop_numbered(number, building))
}

fn problem_with(split: Split, building: Building) -> Unreadable? {
  doubt = split.doubt()
  calls_it_a_column = building.lists_drops() and split.drops[0].says_column()

  // A line is given one reason, and this one comes before a doubt over numbers that merely rise.
  if calls_it_a_column and doubt is none | some(:rises_after_comma | :rises_after_spaces) {
    return Unreadable {
      why: "A column isn't a drop in this building. Start with the drop's number, as in “Drop 3: 9-1”.",
    }
  }

  doubt?.advice()
}

fn drop_numbered(number: Int, building: Building) -> Drop {
  building.drop(number) else fail Unreadable { why: "This building has no drop {number}." }
}

fn read_cleaned_floors(edit phrase: Phrase, building: Building) -> List<Span> {
  is_done = phrase.pass([:done, :comma])
  if phrase.pass([:everything]) or (is_done and (phrase.is_over() or phrase.sees(:leaving_out))) {
    phrase.pass([:floor, :window, :drop, :done, :comma, :pause])
    return [Span { low: none, high: none }]
  }

  read_floors(edit phrase, building)
}

fn read_skips(edit phrase: Phrase, building: Building, cleaned: [Span]) -> List<Span> {
  if not phrase.sees(:leaving_out) { return [] }
  may_point_back = phrase.rest()[0].text is "skipped" | "missed" and phrase.sees_level(ahead: -1)
  phrase.pass([:leaving_out])
  phrase.pass([:colon])
  says_done = phrase.rest().any(token => token.kind == :done)
  skips = read_floors(edit phrase, building)

  // In "9-6, skip 5, 4-1" and "9-6, 5 skipped 4-1", the crew probably went on cleaning.
  doubtful = if may_point_back { skips[..] } else { skips[1..] }
  listed = floors_in(cleaned, building)
  if says_done or not floors_in(doubtful, building).all(floor => listed.has(floor)) {
    fail Unreadable { why: "It isn't clear where the skip ends. Put all the cleaned floors first." }
  }

  skips
}

// Reads the end of "skip 7 window 2", "skip 7 windows 1-2" or "skip 7 windows 1 and 3".
fn read_places(edit phrase: Phrase, written: [Token], skips: [Span]) -> List<Span> {
  if skips.is_empty() or not phrase.sees(:window) { return [] }
  if skips.size > 1 or not skips[0].is_single() {
    fail Unreadable { why: "Only a skip of one floor can name windows, as in “skip 7 window 2”." }
  }

  is_plural = phrase.sees_plural(:window)
  phrase.advance(1)
  check_for_word_before_windows(written[phrase.place_in(written)..])
  are_numbers = phrase.rest().all(it => it.kind is :number | :through | :pause | :comma | :also)
  var places: List<Span> = [phrase.span()]

  // "Windows 2" alone may be a count. Once the plural is met, another number may be a floor.
  if is_plural and places[0].is_single() {
    phrase.pass([:comma, :also])
    places.push(phrase.span())
  }

  if not are_numbers or not phrase.is_over() or places.any(span => span.has(0)) {
    fail Unreadable {
      why: "End the skip with its windows, as in “window 2”, “windows 1-2” or “windows 1 and 3”.",
    }
  }

  places
}

// "9-1 except 6" and "all except floor 6" do, but "all except 6" doesn't.
fn speaks_of_floors(tokens: [Token]) -> Bool {
  lists_floors(tokens) or tokens.any(token => token.kind is :floor | :roof | :ground)
}

fn check_skips_arent_drops(skips: [Span], drops: [Drop]) {
  number = skips
      .flat_map(span => span.ends())
      .first_where(end => drops.any(drop => drop.number == end))
    else return
  fail Unreadable {
    why: "{number} could be a floor or a drop. Write “floor {number}”, or list just the drops that were done.",
  }
}

fn read_floors(edit phrase: Phrase, building: Building) -> List<Span> {
  var spans = List<Span>()
  phrase.pass([:floor])
  while phrase.sees_level() or phrase.sees(:starting) {
    span = phrase.span(is_among_floors: true)
    spans.push(span)

    // "9 floors" is a count, and so is the 3 in "3 floors 9-7".
    if phrase.sees(:floor) and not phrase.sees_level(ahead: 1) { break }
    if span.is_single() and phrase.sees_plural(:floor) { break }
    phrase.pass([:comma, :also, :floor, :done, :pause])
  }

  if floors_in(spans, building).is_empty() { fail phrase.surprise("floors, such as 9-1 or “all”") }
  spans
}

// The first note after a skip is its reason.
fn reason_and_other_notes(tokens: [Token]) -> (Text, List<Text>) {
  skip = tokens.find_where(token => token.kind == :leaving_out) else tokens.size
  (before, after) = (notes_in(tokens[..skip]), notes_in(tokens[skip..]))
  if after.is_empty() { ("", before) } else { (after[0], before + after[1..].list()) }
}
