// Splits a line into words, numbers and marks, and knows the many ways to spell each.
import unicode

pub type Kind =
  | number
  | through  // The middle of a range, as in "3-5" or "3 to 5".
  | pause    // A dash with a space beside it, which may be a range's or may stand for a colon.
  | comma
  | also
  | colon
  | note  // Anything in brackets, or after "#".
  | floor
  | drop
  | office
  | window
  | everything
  | done
  | leaving_out
  | starting
  | roof
  | ground
  | calendar
  | filler
  | word
  | symbol

// The text is in lower case, unless it's a note.
pub data Token { kind: Kind, text: Text }

pub fn Token.is_letter(self) -> Bool { @text.bytes is ['a'..='z'] }

// The word is of the kind `drop`, but means something else in a building that lists its drops.
pub fn Token.says_column(self) -> Bool { @kind == :drop and @text.starts_with("col") }

// Or a word that stands for one, such as "to".
pub fn Token.is_dash(self) -> Bool { @kind is :through | :pause }

pub fn Token.is_passed_over(self) -> Bool { @kind is :filler | :note }

pub fn Token.is_space(self) -> Bool { @kind == :filler and is_space_at(@text.char_list(), 0) }

pub fn Token.is_filler_word(self) -> Bool { @kind == :filler and @text.bytes is ['a'..='z', ..] }

table kind_of_word(word: Str) -> Kind {
  "to" or "thru" or "through" or "down"        => :through
  "and" or "plus"                              => :also
  "floor" or "floors" or "fl" or "flr" or "f"  => :floor
  "level" or "levels" or "lvl" or "l"          => :floor
  "drop" or "drops" or "d" or "col" or "cols" or "column" or "columns" => :drop
  "office" or "offices" or "suite" or "suites" => :office
  "room" or "rooms" or "rm" or "unit" or "units" => :office
  "window" or "windows" or "win" or "w" or "pane" or "panes" => :window
  "all" or "whole" or "entire" or "full" or "everything" => :everything
  "done" or "cleaned" or "complete" or "completed" or "finished" or "ok" => :done
  "except" or "excluding" or "excl" or "but" or "not" or "without" => :leaving_out
  "skip" or "skipped" or "skipping" or "missed" or "minus" => :leaving_out
  "from"                                       => :starting
  "roof" or "top"                              => :roof
  "g" or "gf" or "gnd" or "ground" or "bottom" => :ground
  "please" or "pls" or "thanks" or "clean" or "only" => :filler
  "the" or "of" or "on" or "in"                => :filler
  else                                         => :word
}

const calendar_words = """
  mon monday tue tues tuesday wed weds wednesday thu thur thurs thursday fri friday sat saturday
  sun sunday jan january feb february mar march apr april may jun june jul july aug august sep sept
  september oct october nov november dec december am pm morning afternoon
  """

pub fn tokenize(line: Str) -> List<Token> {
  tokens_as_written(line).filter(token => token.kind != :filler)
}

// This keeps the spaces and words such as "of".
pub fn tokens_as_written(line: Str) -> List<Token> {
  every_token(without_bullet(unicode.trim(line)))
}

// This keeps a bullet too.
pub fn every_token(text: Str) -> List<Token> {
  chars = text.char_list()
  var tokens = List<Token>(), at = 0
  while at < chars.size {
    (token, end) = token_at(chars, at)
    tokens.push(token)
    at = end
  }

  tokens
}

// Returns the token that starts at this place, and where the next one starts.
fn token_at(chars: [Char], at: Int) -> (Token, Int) {
  match chars[at] {
    '0'..='9' => number_at(chars, at)
    '(' | '[' => note_at(chars, at, end_of_run(chars, at, c => c is not ')' | ']'))
    '#' if not is_digit_at(chars, at + 1) => note_at(chars, at, chars.size)
    '&' | '+' => (Token { kind: :also, text: "and" }, at + 1)
    c if unicode.is_letter(c) => word_at(chars, at)
    c => (Token { kind: kind_of_mark(chars, at), text: "{c}" }, at + 1)
  }
}

fn number_at(chars: [Char], at: Int) -> (Token, Int) {
  end = end_of_run(chars, at, c => c.is_digit())
  suffix_end = end_of_run(chars, end, unicode.is_letter)
  is_ordinal = text_of(chars[end..suffix_end]).lower_ascii() is "st" | "nd" | "rd" | "th"
  (
    Token { kind: :number, text: text_of(chars[at..end]) },
    if is_ordinal { suffix_end } else { end },
  )
}

fn note_at(chars: [Char], at: Int, end: Int) -> (Token, Int) {
  (Token { kind: :note, text: unicode.trim(text_of(chars[at + 1..end])) }, end + 1)
}

fn word_at(chars: [Char], at: Int) -> (Token, Int) {
  end = end_of_run(chars, at, c => unicode.is_letter(c) or c is '\'' | '’')
  text = unicode.lower(text_of(chars[at..end].filter(unicode.is_letter)))
  is_calendar = calendar_words.words().list().has(text)
  (Token { kind: if is_calendar { :calendar } else { kind_of_word(text) }, text }, end)
}

fn kind_of_mark(chars: [Char], at: Int) -> Kind {
  match chars[at] {
    '-' | '‐' | '‑' | '–' | '—' | '−' => {
      if is_space_at(chars, at - 1) or is_space_at(chars, at + 1) { :pause } else { :through }
    }
    '>' | '→' => :through
    ',' | ';' => :comma
    ':' | '=' | '\t' => :colon
    '✓' | '✔' => :done
    // "3.5" mustn't pass for a 3 and a 5, nor "3..5" for just those two.
    '.' if is_digit_at(chars, at + 1) and not is_letter_at(chars, at - 1) => :symbol
    '.' | '!' | '#' | '"' | '“' | '”' => :filler
    else => if is_space_at(chars, at) { :filler } else { :symbol }
  }
}

// Takes off a list's "-" or "2)", or a quoted e-mail's ">".
fn without_bullet(line: Str) -> Str {
  (first, some(rest)) = line.cut_in(blanks) else return line
  counter = first.strip_suffix(")") else first.strip_suffix(".") else ""
  is_bullet = first is "-" | "–" | "*" | "•" | ">" or counter.parse_digits(10) is not none
  if is_bullet { rest.trim() } else { line }
}

const blanks = ascii_set(" \t")

fn end_of_run(chars: [Char], from: Int, belongs: fn(Char) -> Bool) -> Int {
  from + (chars[from..].find_where(c => not belongs(c)) else return chars.size)
}

fn is_digit_at(chars: [Char], at: Int) -> Bool { chars.get(at) is some(c) and c.is_digit() }

fn is_letter_at(chars: [Char], at: Int) -> Bool {
  chars.get(at) is some(c) and unicode.is_letter(c)
}

fn is_space_at(chars: [Char], at: Int) -> Bool {
  c = chars.get(at) else return false
  unicode.trim("{c}").is_empty() or unicode.is_default_ignorable(c)
}

fn text_of(chars: [Char]) -> Text {
  var text = ""
  for c in chars { text.push_char(c) }
  text
}
