// Follows a list's lines through pastes, so that an adjustment stays with its own line.
import json { Json }

// A line's words, and how many lines above it have the same ones. That stays the same when other
// lines are added or removed, but once the line has gone, another may be the same occurrence.
pub type Occurrence {
  pub readonly words: Text,
  pub readonly repeat: Int,
  // Nothing sets this. It's here because the saved form has the field, and can't lose it.
  unused: Int? = none,
}

pub Occurrence is Json { unused as "paste" }

// An occurrence, and the paste that it dates from, unless the job began with it. So a line never
// has the id of one that has gone.
pub data LineId { words: Text, repeat: Int, paste: Int? = none }
pub LineId is Json

pub fn LineId.occurrence(self) -> Occurrence { Occurrence { words: @words, repeat: @repeat } }

// Which paste each of a list's lines dates from. Saved jobs have each occurrence here as a pair.
pub type Origins { pub readonly paste_count: Int = 0, pastes: Map<(Text, Int), Int> = Map() }
  claim every _, paste in @pastes { paste <= @paste_count }

pub Origins is Json

pub fn Origins.new() -> Origins { Origins {} }

pub fn Origins.id_of(self, words: Str, repeat: Int) -> LineId {
  LineId { words, repeat, paste: @pastes.get((words, repeat)) }
}

pub spec fn times_written(words: Str, lines: [Str]) -> Int {
  lines.count(line => line.trim() == words)
}

// Whether a line of this text has that id.
pub spec fn Origins.has_line(self, text: Str, id: LineId) -> Bool {
  0 <= id.repeat < times_written(id.words, text.lines())
    and @pastes.get((id.words, id.repeat)) == id.paste
}

// Whether these follow the earlier origins by a paste. An id that has been given out is still a
// line's just if it was one before, and the paste leaves no fewer lines with its words. So one that
// has lost its line never gets another.
pub spec fn Origins.follows(self, earlier: Origins, before: Str, after: Str) -> Bool {
  @paste_count >= earlier.paste_count and every id: LineId {
    (id.paste is some(paste) and paste > earlier.paste_count)
      or @has_line(after, id)
        == (earlier.has_line(before, id)
          and times_written(id.words, before.lines()) <= times_written(id.words, after.lines()))
  }
}

// If a paste leaves fewer lines with some words, there's no telling which one went. So all that are
// left count as new.
pub fn Origins.note_paste(edit self, before: Str, after: Str) {
  claim @follows(old self, before, after)

  if before == after { return }
  (had, has) = (count_wordings(before), count_wordings(after))
  @paste_count += 1
  @pastes.retain(((words, repeat), _) => repeat < (has.get(words) else 0))
  for words, count in has {
    invariant @paste_count == old @paste_count + 1
    invariant every _, paste in @pastes { paste <= @paste_count }
    invariant every id: LineId {
      if 0 <= id.repeat < (has.get(id.words) else 0) {
        @pastes.get((id.words, id.repeat))
          == if _rest.has(id.words)
              or id.repeat < (had.get(id.words) else 0) <= (has.get(id.words) else 0) {
                (old @pastes).get((id.words, id.repeat))
              } else {
                some(@paste_count)
              }
      }
    }

    earlier = had.get(words) else 0
    @date_from_now(words, if earlier <= count { earlier } else { 0 }, count)
  }
}

fn Origins.date_from_now(edit self, words: Str, first_repeat: Int, count: Int) {
  claim @paste_count == old @paste_count
  claim every id: LineId {
    @pastes.get((id.words, id.repeat))
      == if id.words == words and first_repeat <= id.repeat < count {
        some(@paste_count)
      } else {
        (old @pastes).get((id.words, id.repeat))
      }
  }

  for repeat in first_repeat..count { @pastes[(words, repeat)] = @paste_count }
}

fn count_wordings(text: Str) -> Map<Text, Int> {
  claim every words: Text {
    (result.get(words) else 0) == times_written(words, text.lines())
  }

  var counts = Map<Text, Int>()
  for at, line in text.lines() {
    invariant every words: Text {
      (counts.get(words) else 0) == times_written(words, text.lines()[..at])
    }

    counts.increment(line.trim())
  }

  counts
}
