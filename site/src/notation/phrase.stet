// Walks along a line's tokens, and reads the numbers and ranges that all three lists have.
import unicode
import ../rules/building { Building, floor_label }
import ./tokens { Kind, Token, tokenize, tokens_as_written }

// Why a line can't be read, in a sentence for the person who pasted it.
pub data Unreadable { why: Text }

// An end is none if it was given as the roof or the ground, which depend on where the rope hangs.
pub data Span { low: Int?, high: Int? }

pub fn Span.has(self, number: Int) -> Bool { (@low else number) <= number <= (@high else number) }

pub fn Span.ends(self) -> List<Int> { [@low, @high].filter_map(end => end) }

pub fn Span.is_single(self) -> Bool { @low is not none and @low == @high }

pub type Phrase { tokens: List<Token>, ground_floor: Int, at: Int = 0 }

pub fn Phrase.new(tokens: [Token], ground_floor: Int = 0) -> Phrase {
  Phrase { tokens: tokens.filter(token => not token.is_passed_over()), ground_floor }
}

pub fn Phrase.rest(self) -> [Token] { @tokens[@at..] }

// Takes the tokens that the phrase was made from, and counts them up to the last that it has read.
pub fn Phrase.place_in(self, written: [Token]) -> Int {
  var place = 0, left = @at
  while left > 0 {
    if not written[place].is_passed_over() { left -= 1 }
    place += 1
  }

  place
}

pub fn Phrase.replace_rest(edit self, tokens: [Token]) {
  @tokens.truncate(@at)
  @tokens.append(Phrase(tokens).tokens)
}

pub fn Phrase.is_over(self) -> Bool { @at == @tokens.size }

pub fn Phrase.sees(self, kind: Kind, ahead: Int = 0) -> Bool {
  @tokens.get(@at + ahead)?.kind == kind
}

pub fn Phrase.sees_plural(self, noun: Kind) -> Bool {
  @sees(noun) and @rest()[0].text.ends_with("s")
}

// Whether a comma, an "and" or an "except" parts what's next from what came before.
pub fn Phrase.is_after_break(self) -> Bool {
  last = @tokens[..@at].last_where(token => token.kind is not :colon | :pause) else return false
  last.kind is :comma | :also | :leaving_out
}

pub fn Phrase.advance(edit self, count: Int) { @at += count }

// Moves past any run of these kinds, and says whether there was one.
pub fn Phrase.pass(edit self, kinds: [Kind]) -> ignorable Bool {
  start = @at
  while kinds.any(kind => @sees(kind)) { @at += 1 }
  @at > start
}

pub fn Phrase.surprise(self, expected: Str) -> Unreadable {
  token = @rest().first()
    else return Unreadable { why: "Expected {expected}, but there's no more." }
  Unreadable { why: "Expected {expected}, but found “{token.text}”." }
}

pub fn Phrase.number_ahead(self, ahead: Int = 0) -> Int? {
  if @sees(:number, ahead: ahead) { @tokens[@at + ahead].text.to_int() } else { none }
}

pub fn Phrase.sees_level(self, ahead: Int = 0) -> Bool {
  [Kind.number, Kind.roof, Kind.ground].any(kind => @sees(kind, ahead: ahead))
}

type Level = ground | numbered(Int) | roof

fn Phrase.level(edit self) -> Level {
  @pass([:floor])
  if @number_ahead(ahead: 1) is some(count) and @rest()[0].text == "bottom" {
    fail Unreadable {
      why: "“Bottom {count}” says how many floors, but not which. Give their numbers, as in “2-1”.",
    }
  }

  level: Level = if @sees(:ground) {
    :ground
  } else if @sees(:roof) {
    :roof
  } else {
    :numbered(@number_ahead() else fail @surprise("a number"))
  }

  @at += 1
  level
}

// Reads "7", or a range in either direction such as "9-2" or "from roof down to 4". "9 -- 2" and
// "9 - L2" are ranges only in a list of floors, since elsewhere the 9 may be a drop.
pub fn Phrase.span(edit self, pause_joins: Bool = true, is_among_floors: Bool = false) -> Span {
  needs_range = @pass([:starting])
  first = @level()
  is_paused = @sees(:pause) and (@sees_level(ahead: 1) or @sees(:through, ahead: 1))
  if @sees(:through) or (pause_joins and is_paused) or (is_among_floors and @sees_dash_to_floor()) {
    @pass([:through, :pause])
    return span_between(first, @level())
  }

  match first {
    :numbered(number) if not needs_range => Span { low: number, high: number }
    :ground if not needs_range => Span { low: @ground_floor, high: @ground_floor }
    else => fail @surprise("the other end of the range")
  }
}

fn Phrase.sees_dash_to_floor(self) -> Bool {
  end = @rest().find_where(token => not token.is_dash()) else return false
  end > 0 and @sees_level(ahead: if @sees(:floor, ahead: end) { end + 1 } else { end })
}

fn span_between(first: Level, second: Level) -> Span {
  match (first, second) {
    (:numbered(a), :numbered(b)) => Span { low: min(a, b), high: max(a, b) }
    (:numbered(high), :ground) | (:ground, :numbered(high)) => Span { low: none, high }
    (:numbered(low), :roof) | (:roof, :numbered(low)) => Span { low, high: none }
    (:roof, :ground) | (:ground, :roof) => Span { low: none, high: none }
    else => fail Unreadable { why: "That range starts and ends in the same place." }
  }
}

// Reads the numbers that a line begins with, as in "Floor 7", "7th floor" or "Drops 3-5 and 8".
pub fn Phrase.heading(edit self, noun: Kind, colon_joins: Bool = true) -> List<Span> {
  // In "Drop 3 - 9 to 1" only the 3 is a drop. It takes a plural or a colon to say otherwise.
  is_plural = @sees_plural(noun)
  has_noun = @pass([noun])
  is_list = is_plural
    or (colon_joins and @numbers_end_at(:colon))
    or (not has_noun and @numbers_end_at(noun))

  var spans: List<Span> = [@span(pause_joins: is_list)]
  while (@sees(:also) or (is_list and @sees(:comma))) and @sees_level(ahead: 1) {
    @at += 1
    is_paused = @sees(:pause, ahead: 1)
    span = @span(pause_joins: is_list)

    // If the dash in "Floors 5, 6 - 2" were a range's, floor 5 would be there twice.
    is_repeat = spans.any(earlier => earlier.ends().any(end => span.has(end)))
    if is_paused and is_repeat and not @numbers_end_at(:colon) { fail needs_colon(noun) }
    spans.push(span)
  }

  // "3 floors" isn't floor 3, and "Drops 5 6 7" isn't two floors of drop 5.
  means_several = if has_noun { is_plural and @sees(:number) } else { @sees_plural(noun) }
  if means_several and spans is [span] and span.is_single() {
    fail Unreadable { why: "Say which {noun.name}s, as in “{noun.name}s 3, 4” or “{noun.name} 3”." }
  }

  if not has_noun { @pass([noun]) }
  spans
}

pub fn needs_colon(noun: Kind) -> Unreadable {
  other = if noun == :drop { "floors" } else { "windows" }
  Unreadable { why: "Those could be {noun.name}s or {other}. Put a colon after the {noun.name}s." }
}

fn Phrase.numbers_end_at(self, kind: Kind) -> Bool {
  next =
    @rest().first_where(it => it.kind is not :number | :ground | :through | :pause | :comma | :also)
  next?.kind == kind
}

// A line that says nothing about windows: a blank, a rule, a comment or a day's heading.
pub fn is_remark(line: Str) -> Bool {
  is_comment = line.trim().starts_with("#") and tokenize(line).all(token => token.kind == :note)
  is_rule = unicode.trim(line).char_list().all(c => c is '-' | '=' | '_' | '—')
  is_comment or is_rule or is_day_heading(line)
}

pub fn is_day_heading(line: Str) -> Bool {
  tokens = tokenize(line)

  // "3: Sun" is a floor and an office.
  if tokens.map(token => token.kind) is [:number, :colon, ..] { return false }

  // Four digits are a year or a time.
  days = tokens.filter(token => token.kind == :number and token.text.size != 4)
  tokens.all(token => token.kind is :calendar | :number | :comma | :colon)
    and tokens.any(token => token.kind == :calendar)
    and days.size <= 1
    and days.all(day => day.text.size <= 2)
    and tokens_as_written(line)
      .all(it => not it.is_filler_word() or it.text is "the" | "of" | "on" | "in")
}

// Returns the building's floors that are in any of the spans, from the top down.
pub fn floors_in(spans: [Span], building: Building) -> List<Int> {
  for end in spans.flat_map(span => span.ends()) {
    if not building.floors.has(end) {
      fail Unreadable { why: "This building has no floor {floor_label(end)}." }
    }
  }

  building.floors.filter(floor => spans.any(span => span.has(floor)))
}
