// An office's whole name means that office, even if it has words that the notation uses.
import ./tokens { Token }

pub fn is_name_word(token: Token) -> Bool { token.kind is :word | :calendar | :roof }

// Takes an office's name as it's written. "701 The Loft" is whole with its number or without.
pub fn whole_names_of(written: [Token]) -> List<List<Token>> {
  words = written.filter(is_spelled)
  var names: List<List<Token>> = [as_name(words)]
  tenant = without_number(words)
  if tenant.size < words.size { names.push(as_name(tenant)) }
  names.filter(name => not name.all(token => token.kind == :symbol))
}

fn is_spelled(token: Token) -> Bool { token.is_filler_word() or not token.is_passed_over() }

// Where the number ends, if the name begins with one. Any later number is part of the tenant's
// name, unless the office is several, as "101-102 Acme" and "Units 3 & 4" are.
pub fn end_of_first_number(name: [Token]) -> Int? {
  var last = try name.find_where(token => token.kind != :office and not token.is_dash())
  if name[last].kind != :number { return none }
  while name[last..] is [number, joint, next, ..]
      and (joint.kind is :through | :also or joint.text == "/")
      and (next.text.to_int() else 0) > (number.text.to_int() else 0) {
    last += 2
  }

  last + 1
}

// A small number at the end, as in "Studio 2", is part of the name.
fn without_number(words: [Token]) -> [Token] {
  if end_of_first_number(words) is some(end) { return words[end..] }
  [.., before, last] = words else return words
  if last.kind != :number { return words }
  if before.kind == :office { return words[..words.size - 2] }
  if last.text.size > 2 { words[..words.size - 1] } else { words }
}

fn as_name(words: [Token]) -> List<Token> {
  is_kept = words.map(it => not is_mark(it) and it.text != "the")
  name = words[(is_kept.find(true) else return [])..(is_kept.find_last(true) else return []) + 1]
  name.map(token => {
    is_lone_keyword =
      name.size == 1 and not is_name_word(token) and token.kind is not :number | :symbol
    if token.is_filler_word() or is_lone_keyword { Token { ..token, kind: :word } } else { token }
  })
}

fn is_mark(token: Token) -> Bool { token.kind is :colon | :pause or token.text == "-" }

// Returns a line's tokens with any of these names spelled as it is here, so that the "Clean" of
// "Mr Clean" is no longer passed over.
pub fn keep_names(written: [Token], names: [List<Token>]) -> List<Token> {
  places = List.filled_by(written.size, at => at).filter(at => is_spelled(written[at]))
  words = places.map(at => written[at])
  var tokens = written.list(), at = 0
  while at < words.size {
    longest =
      names.filter(name => is_named_at(words, at, name)).max_by(name => name.size) else [words[at]]
    for token in longest {
      tokens[places[at]] = token
      at += 1
    }
  }

  tokens
}

fn is_named_at(words: [Token], at: Int, name: [Token]) -> Bool {
  if words[at].text != name[0].text { return false }
  if name.size > 1 {
    return words[at..].first_items(name.size).map(it => it.text) == name.map(it => it.text)
  }

  // One word has to stand apart, or "clean office 702" would name tenants called Clean and Office.
  words.get(at - 1)?.kind is some(:colon | :pause | :comma | :also | :leaving_out)
    and words.get(at + 1)?.kind is none | some(:comma | :also | :leaving_out | :window)
}
