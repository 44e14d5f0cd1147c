// Finds which offices a manager means, from any part of a name.
import ../rules/building { Office }
import ./phrase { Unreadable }
import ./tokens { Token, tokenize }

// One tenant may have several runs of windows. `length` is how many tokens named them.
pub data Mention { offices: List<Office>, length: Int }

pub type Directory { entries: List<(Office, List<Token>)> }

pub fn Directory.new(offices: [Office]) -> Directory {
  Directory { entries: offices.map(office => (office, name_tokens(office.name))) }
}

fn name_tokens(name: Str) -> List<Token> { tokenize(name).filter(token => token.kind != :note) }

// Returns the offices that these tokens begin by naming, if they name any.
pub fn Directory.mention(self, tokens: [Token]) -> Mention? {
  if @numbered_range(tokens) is some(range) { return range }

  length = try @entries.map(((_, name)) => shared_length(name, tokens)).max()
  if length == 0 { return none }
  named = @entries.filter(((_, name)) => shared_length(name, tokens) == length)
  (first, first_name) = named[0]
  if named.first_where(((_, name)) => tenant(name) != tenant(first_name)) is some((other, _)) {
    fail Unreadable { why: "That could be {first.name} or {other.name}." }
  }

  Mention { offices: named.map(((office, _)) => office), length }
}

// "701-703" is a range of offices if both ends are offices' numbers.
fn Directory.numbered_range(self, tokens: [Token]) -> Mention? {
  start = if tokens.first()?.kind == :office { 1 } else { 0 }
  [from, dash, to, ..] = tokens[start..] else return none
  if dash.kind is not :through | :pause { return none }
  (a, b) = (try from.text.to_int(), try to.text.to_int())
  if @numbered(a, a).is_empty() or @numbered(b, b).is_empty() { return none }
  Mention { offices: @numbered(min(a, b), max(a, b)), length: start + 3 }
}

fn Directory.numbered(self, low: Int, high: Int) -> List<Office> {
  found = @entries.filter(((_, name)) => {
    name.any(token => token.text.to_int() is some(number) and low <= number <= high)
  })

  found.map(((office, _)) => office)
}

// Counts how many of the first tokens appear together somewhere in the name. The notation's own
// words don't name an office by themselves, so "all" isn't All Saints.
fn shared_length(name: [Token], tokens: [Token]) -> Int {
  var longest = 0
  for start in 0..name.size {
    shared = name[start..].common_prefix(tokens)
    if shared.any(token => token.kind is :word | :number | :calendar | :roof) {
      longest = max(longest, shared.size)
    }
  }

  longest
}

fn tenant(name: [Token]) -> List<Token> { name.filter(token => token.kind != :number) }
