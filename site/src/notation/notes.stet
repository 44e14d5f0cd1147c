// Notes in brackets don't count as windows, so one that seems to take some back needs a person.
import ./phrase { Unreadable }
import ./tokens { Token, tokenize }

pub fn check_notes(tokens: [Token]) {
  var explains_skip = false
  for token in tokens {
    if token.kind == :leaving_out { explains_skip = true }
    if token.kind != :note { continue }

    // "skip 4 (no access)" only gives a reason, but "skip 4 (not 3 either)" does more.
    words = tokenize(token.text)
    if words.any(is_doubtful) and (not explains_skip or words.any(word => word.kind == :number)) {
      fail Unreadable {
        why: "The note “{token.text}” may leave some windows out. Say which with “skip”.",
      }
    }
  }
}

fn is_doubtful(word: Token) -> Bool {
  word.kind == :leaving_out
    or word.text is "no" | "never" | "dont" | "didnt" | "cant" | "cannot" | "couldnt" | "unable"
    or word.text is "cancel" | "canceled" | "cancelled" | "blocked" | "todo" | "tomorrow"
}

fn is_accepted(line: Str) -> Bool {
  check_notes(tokenize(line)) catch _ { return false }
  true
}

expect is_accepted(each("9-1 (windy)", "9-1 # Ria, 2 hours", "9-1 skip 4 (no access)"))
expect not is_accepted(each("9-1 (skipped 4)", "all # didn't finish", "9-1 skip 4 (not 3 either)"))
