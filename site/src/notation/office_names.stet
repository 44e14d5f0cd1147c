// Finds which offices a manager means, from a whole name or any part of one.
import unicode
import ../rules/building { Office, Spot, floor_label }
import ./phrase { Phrase, Unreadable }
import ./tokens { Token, every_token, tokens_as_written }
import ./whole_names { end_of_first_number, is_name_word, keep_names, whole_names_of }

// The offices that some tokens begin by naming. One tenant may have several runs of windows.
pub type Mention {
  entries: List<Entry>,
  // How many tokens named them.
  pub readonly length: Int,
  pub readonly has_name: Bool,
  // An office's number with no word such as "suite" before it, so it may mean something else.
  pub readonly bare_number: Int?,
  pub readonly is_range: Bool = false,
  pub readonly is_whole: Bool = false,
}

fn Mention.new(entries: List<Entry>, words: [Token], is_whole: Bool = false) -> Mention {
  has_name = words.any(it => it.kind is not :number | :office | :through | :pause)
  bare_number: Int? = if has_name { none } else { words[0].text.to_int() }
  Mention { entries, length: words.size, has_name, bare_number, is_whole }
}

pub fn Mention.offices(self) -> List<Office> { @entries.map(entry => entry.office) }

pub fn Mention.windows(self) -> List<Spot> { @entries.flat_map(entry => entry.office.windows()) }

pub const office_or_window = Unreadable {
  why: "That number could be an office or a window. Put either word before it.",
}

// The tenant is the name without the office's own numbers.
type Entry {
  office: Office,
  name: List<Token>,
  numbers: List<Int>,
  tenant: List<Token>,
  whole_names: List<List<Token>>,
  notes: List<Text>,
}

// It has the offices on some floors, but knows the whole names on every floor.
pub type Directory { entries: List<Entry>, everywhere: Frozen<WholeNames> }

type WholeNames {
  owners: Map<List<Token>, Office> = Map(),
  // Those such as Mr Clean, which would lose a word if they weren't kept.
  with_fillers: Set<List<Token>> = Set(),
}

pub fn Directory.new(offices: [Office]) -> Directory {
  entries = offices.map(office => Entry(office))
  var names = WholeNames {}
  for entry in entries {
    has_filler = every_token(entry.office.name).any(token => token.is_filler_word())
    for name in entry.whole_names {
      names.owners[name] = entry.office
      if has_filler and name.size > 1 { names.with_fillers.add(name) }
    }
  }

  Directory { entries, everywhere: Frozen.of(names) }
}

pub fn Directory.on(self, floors: [Int]) -> Directory {
  Directory { entries: @entries.filter(it => floors.has(it.office.floor)), everywhere: @everywhere }
}

fn Entry.new(office: Office) -> Entry {
  tokens = tokens_as_written(office.name)
  notes = tokens.filter(token => token.kind == :note).map(note => unicode.lower(note.text))
  name = tokens.filter(token => not token.is_passed_over())
  end = end_of_first_number(name) else name.size
  numbers = name[..end].filter_map(token => token.text.to_int())
  tenant = name[..end].filter(token => token.kind != :number) + name[end..].list()
  Entry { office, name, numbers, tenant, whole_names: whole_names_of(tokens), notes }
}

pub fn Directory.with_names_kept(self, written: [Token]) -> List<Token> {
  keep_names(
    written,
    @entries.flat_map(entry => entry.whole_names) + @everywhere.with_fillers.keys(),
  )
}

// Returns the offices that these tokens begin by naming, if they name any. It's for words that will
// be counted, so it fails if they may mean another tenant.
pub fn Directory.mention(self, tokens: [Token]) -> Mention? {
  longest = @longest_match(tokens)
  @check_isnt_on_another_floor(tokens, longest)
  single = try longest
  found = @number_with_name(single, tokens) else single
  first = found.entries[0]
  if not (found.is_range or found.is_whole)
      and found.entries.first_where(it => it.tenant != first.tenant) is some(other) {
    fail Unreadable { why: "That could be {first.office.name} or {other.office.name}." }
  }

  found
}

// This is for a look at words that aren't being counted, such as a note or what comes next. So it
// refuses nothing, and may have several tenants.
fn Directory.possible_mention(self, tokens: [Token]) -> Mention? {
  if @announcement(tokens) == 0 { return @longest_match(tokens) }

  // A look passes just one such word, so it sees no office in "office suite 701".
  announced = try @longest_match(tokens[1..])
  Mention { ..announced, length: announced.length + 1, bare_number: none }
}

// Moves past any words that only announce an office, and says whether there were some.
pub fn Directory.pass_announcement(self, edit phrase: Phrase) -> Bool {
  length = @announcement(phrase.rest())
  phrase.advance(length)
  length > 0
}

// Counts the words that only announce an office, as the first of "Suite 701" does. There are none
// if they begin its name, as in "Unit A", or a range.
fn Directory.announcement(self, tokens: [Token]) -> Int {
  length = suite_words(tokens)
  if length > 0 and @longest_match(tokens) is none { length } else { 0 }
}

// Counts the words such as "suite" that the tokens begin with.
fn suite_words(tokens: [Token]) -> Int {
  tokens.find_where(token => token.kind != :office) else tokens.size
}

// Takes a mention and the tokens that begin with it, and fails if it runs into another office.
// "701 - Tidewater" may be one office that's misnamed, and "2A - 2C" may be three.
pub fn Directory.check_is_apart(self, first: Mention, tokens: [Token]) {
  after = tokens[first.length..]
  gap = after.find_where(token => token.kind != :colon and not token.is_dash()) else return
  if after[gap].kind is :comma | :also { return }
  single = @possible_mention(after[gap..]) else return
  second = @number_with_name(single, after[gap..]) else single
  (offices, others) = (first.offices(), second.offices())
  if others == offices or not (first.has_name or second.has_name) { return }
  if is_number_alone(tokens[..first.length])
      and is_number_alone(after[gap..gap + second.length])
      and not after[..gap].any(token => token.is_dash()) {
    return
  }

  // In "Acme - 2" the 2 may be Acme's window, even though it's Bolt's number.
  if second.bare_number is some(bare) and has_window_numbered(offices, bare) {
    fail office_or_window
  }

  one = offices.first_where(office => not others.has(office)) else offices[0]
  other = others.first_where(office => not offices.has(office)) else others[0]
  fail Unreadable {
    why: "{one.name} and {other.name} are different offices. If both are meant, put a comma between them.",
  }
}

// As "701", "2A" and "Unit A" are.
fn is_number_alone(words: [Token]) -> Bool {
  words[0].kind is :number | :office
    and words.all(it => it.kind is :number | :office or it.is_letter())
}

// Every office that these tokens might begin by naming, of however many tenants.
pub fn Directory.offices_at(self, tokens: [Token]) -> List<Office> {
  (@possible_mention(tokens) else return []).offices()
}

// As "Acme (east)" and "Acme (west)" do, which are otherwise one tenant.
pub fn Directory.has_names_that_differ_by(self, note: Str) -> Bool {
  noted = @entries.filter(entry => entry.notes.has(unicode.lower(note)))
  noted.any(one => @entries.any(other => other.name == one.name and other.notes != one.notes))
}

// The whole name, part of a name or range that fits the most tokens.
fn Directory.longest_match(self, tokens: [Token]) -> Mention? {
  longest_whole = @whole_match(tokens)
  if @numbered_range(tokens) is some(range) and range.length > (longest_whole?.length else 0) {
    return range
  }

  part = @partial_match(tokens) else return longest_whole
  whole = longest_whole else return part

  // "Acme Labs" goes on to name Acme Labs Europe, but "Acme and Bolt" doesn't name Acme & Sons.
  if part.length <= whole.length { return whole }
  more = tokens[whole.length..part.length].find_where(is_name_word) else return whole
  if @whole_match(tokens[whole.length + more..]) is none { part } else { whole }
}

fn Directory.whole_match(self, tokens: [Token]) -> Mention? {
  fitting = @entries.flat_map(entry => entry.whole_names.filter(name => tokens.starts_with(name)))
  name = try fitting.max_by(it => it.size)
  Mention(@entries.filter(entry => entry.whole_names.has(name)), name, is_whole: true)
}

fn Directory.partial_match(self, tokens: [Token]) -> Mention? {
  length = try @entries.map(entry => entry.shared_with(tokens)).max()
  if length == 0 { return none }
  Mention(@entries.filter(entry => entry.shared_with(tokens) == length), tokens[..length])
}

// The "Clean" of "Mr Clean Express" is among the tokens only if there's a Mr Clean too.
fn Entry.shared_with(self, tokens: [Token]) -> Int {
  plain = shared_length(@name, @numbers, tokens)
  max(plain, shared_length(@whole_names.first() else return plain, @numbers, tokens))
}

// A word such as "skip" or "all" is the notation's own by itself, so it takes another to be a name.
const shortest_name_with_keyword = 2

// Takes the tokens and their longest match, and fails if they begin with the whole name of an
// office on another floor. So "Acme" isn't taken for part of Acme Labs, nor "Skip Hire" for an
// order to skip.
fn Directory.check_isnt_on_another_floor(self, tokens: [Token], longest: Mention?) {
  shortest = match longest {
    some(part)
      if not part.is_whole and part.has_name and not is_number_alone(tokens[..part.length]) =>
        part.length
    none if tokens.first()?.kind is some(:everything | :leaving_out) => shortest_name_with_keyword
    else => return
  }

  for length in shortest..=tokens.size {
    office = @everywhere.owners.get(tokens[..length].list()) else continue
    fail Unreadable {
      why: "{office.name} is on floor {floor_label(office.floor)}. For another office, give its whole name.",
    }
  }
}

// "701 - Orchid" and "Orchid, Suite 701" each name one office, once.
fn Directory.number_with_name(self, first: Mention, tokens: [Token]) -> Mention? {
  var rest = Phrase(tokens[first.length..])
  rest.pass([:comma, :colon, :pause, :through])
  is_announced = @pass_announcement(edit rest)
  longest = @longest_match(rest.rest())
  @check_isnt_on_another_floor(rest.rest(), longest)
  second = try longest
  if first.has_name == second.has_name { return none }
  name = if first.has_name { first } else { second }
  number = if first.has_name { second } else { first }

  // If an office is called just Studio, then "301, Studio" doesn't mean 301 Kite Studio alone.
  in_full = name.entries.filter(entry => entry.tenant.size == name.length)
  named = if in_full.is_empty() { name.entries } else { in_full }
  entries = number.entries.filter(entry => named.has(entry))
  if entries.is_empty() or (number.is_range and entries != number.entries) { return none }

  // In "Acme 1, 3-4" the 1 may be a window, even though it's Acme's number.
  bare_number: Int? = if is_announced { none } else { number.bare_number }
  offices = named.map(entry => entry.office)
  if first.has_name and bare_number is some(bare) and has_window_numbered(offices, bare) {
    fail office_or_window
  }

  length = tokens.size - rest.rest().size + second.length
  Mention { entries, length, has_name: true, bare_number }
}

fn has_window_numbered(offices: [Office], number: Int) -> Bool {
  windows = offices.flat_map(office => office.windows())
  windows.group_by(spot => spot.floor).any((_, row) => number <= row.size)
}

// "701-703" and "Suite 701 - Suite 703" are ranges of offices if both ends are offices' numbers.
fn Directory.numbered_range(self, tokens: [Token]) -> Mention? {
  var phrase = Phrase(tokens)
  a = try read_end_of_range(edit phrase)
  if not phrase.pass([:through, :pause]) { return none }
  b = try read_end_of_range(edit phrase)
  if @numbered(a, a).is_empty() or @numbered(b, b).is_empty() { return none }
  Mention {
    entries: @numbered(min(a, b), max(a, b)),
    length: tokens.size - phrase.rest().size,
    has_name: false,
    bare_number: tokens[0].text.to_int(),
    is_range: true,
  }
}

// An end is a number, with at most one word such as "suite".
fn read_end_of_range(edit phrase: Phrase) -> Int? {
  words = min(1, suite_words(phrase.rest()))
  number = try phrase.number_ahead(ahead: words)
  phrase.advance(words + 1)
  number
}

fn Directory.numbered(self, low: Int, high: Int) -> List<Entry> {
  @entries.filter(entry => entry.numbers.any(number => low <= number <= high))
}

// Counts how many of the first tokens appear together somewhere in the name. The notation's own
// words don't name an office by themselves, so "all" isn't All Saints, and nor does a number that
// isn't the office's own.
fn shared_length(name: [Token], numbers: [Int], tokens: [Token]) -> Int {
  var longest = 0
  for start in 0..name.size {
    shared = name[start..].common_prefix(tokens)
    is_lettered = shared is [noun, letter, ..] and noun.kind == :office and letter.is_letter()
    if is_lettered
        or shared.any(
          token => is_name_word(token) or (token.text.to_int() is some(n) and numbers.has(n))
        ) {
      longest = max(longest, shared.size)
    }
  }

  longest
}
