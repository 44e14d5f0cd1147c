// Words such as "of" are passed over, so a line whose meaning turns on one has to be refused.
import unicode
import ./phrase { Unreadable }
import ./tokens { Token, every_token }

// "6 of 9" and "6 floors done of the 9" mustn't pass for a 6 and a 9.
pub fn check_for_fraction(line: Str, advice: Str) {
  tokens = every_token(line)
    .filter(it => it.kind is not :filler | :note | :floor | :done or it.text == "of")
  for at in 0..tokens.size {
    [part, middle, whole, ..] = tokens[at..] else return
    if part.kind == :number and middle.text == "of" and whole.kind == :number {
      fail Unreadable {
        why: "“{part.text} of {whole.text}” says how many, but not which. {advice}",
      }
    }
  }
}

// Without its "only", "but only 9-5" would leave out just the floors that it means to keep.
pub fn check_for_reversal(written: [Token]) {
  var is_leaving_out = false, has_turned = false
  for token in written {
    if token.kind == :leaving_out { is_leaving_out = true }
    if not is_leaving_out { continue }
    if token.kind is :comma | :pause or token.text is "but" | "." { has_turned = true }
    if token.kind == :filler and (token.text == "clean" or (token.text == "only" and has_turned)) {
      fail Unreadable {
        why: "With “{token.text}” there, it isn't clear what's left out. Put all that's cleaned first.",
      }
    }
  }
}

// Takes what follows a skip's "window". Without its "on the", "missed 1 window on the 7th" would be
// the seventh window of floor 1.
pub fn check_for_word_before_windows(written: [Token]) {
  last = written.find_last_where(token => token.kind == :number) else return
  word = written[..last].first_where(token => token.is_filler_word()) else return
  fail Unreadable {
    why: "With “{word.text}” there, it isn't clear which number is the floor. Write it as in “skip 7 window 2”.",
  }
}

// "9... 1" may be every floor from 9 to 1.
pub fn check_for_dots(written: [Token], is_suite: fn(Token) -> Bool) {
  var last: Token? = none, gap = ""
  for token in written {
    if token.kind is :number | :roof | :ground {
      // In "Floor 7... 701" they only lead from a floor to its office.
      if last is some(first) and gap.contains("..") and is_suite(first) == is_suite(token) {
        (a, b) = (first.text, token.text)
        fail Unreadable {
          why: "Those dots could be a range or a list. Write “{a}-{b}” or “{a}, {b}”.",
        }
      }

      last = token
      gap = ""
    } else if token.kind is :filler | :comma | :floor or token.text is "." | "…" {
      gap += unicode.trim(token.text).replace("…", "...")
    } else if token.kind != :note {
      last = none
    }
  }
}
