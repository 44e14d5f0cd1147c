// Reads a pasted list a line at a time, and keeps every line whether or not it makes sense.
import json { Json }
import ./phrase { Unreadable, is_day_heading, is_remark }

// A line is known by its words and by how many lines above it have the same ones. So an adjustment
// stays with its line when others are added or removed. It's also known by the paste that it dates
// from, unless the job began with it, so it never has the id of a line that has gone.
pub data LineId { words: Text, repeat: Int, paste: Int? = none }
pub LineId is Json

// Which paste each of a list's lines dates from, by its words and its repeat.
pub type Origins { pub readonly paste_count: Int = 0, pastes: Map<(Text, Int), Int> = Map() }
  claim every _, paste in @pastes { paste <= @paste_count }

pub Origins is Json

pub fn Origins.new() -> Origins { Origins {} }

pub fn Origins.id_of(self, words: Str, repeat: Int) -> LineId {
  LineId { words, repeat, paste: @pastes.get((words, repeat)) }
}

spec fn times_written(words: Str, lines: [Str]) -> Int { lines.count(line => line.trim() == words) }

// Whether a line of this text has that id.
pub spec fn Origins.has_line(self, text: Str, id: LineId) -> Bool {
  0 <= id.repeat < times_written(id.words, text.lines())
    and @pastes.get((id.words, id.repeat)) == id.paste
}

// Whether these follow the earlier origins by a paste. An id that has been given out is still a
// line's just if it was one before, and the paste leaves no fewer lines with its words. So one that
// has lost its line never gets another.
pub spec fn Origins.follows(self, earlier: Origins, before: Str, after: Str) -> Bool {
  @paste_count >= earlier.paste_count and every id: LineId {
    (id.paste is some(paste) and paste > earlier.paste_count)
      or @has_line(after, id)
        == (earlier.has_line(before, id)
          and times_written(id.words, before.lines()) <= times_written(id.words, after.lines()))
  }
}

// If a paste leaves fewer lines with some words, there's no telling which one went. So all that are
// left count as new.
pub fn Origins.note_paste(edit self, before: Str, after: Str) {
  claim @follows(old self, before, after)

  if before == after { return }
  (had, has) = (count_wordings(before), count_wordings(after))
  @paste_count += 1
  @pastes.retain(((words, repeat), _) => repeat < (has.get(words) else 0))
  for words, count in has {
    invariant @paste_count == old @paste_count + 1
    invariant every _, paste in @pastes { paste <= @paste_count }
    invariant every id: LineId {
      if 0 <= id.repeat < (has.get(id.words) else 0) {
        @pastes.get((id.words, id.repeat))
          == if _rest.has(id.words)
              or id.repeat < (had.get(id.words) else 0) <= (has.get(id.words) else 0) {
                (old @pastes).get((id.words, id.repeat))
              } else {
                some(@paste_count)
              }
      }
    }

    earlier = had.get(words) else 0
    @date_from_now(words, if earlier <= count { earlier } else { 0 }, count)
  }
}

fn Origins.date_from_now(edit self, words: Str, first_repeat: Int, count: Int) {
  claim @paste_count == old @paste_count
  claim every id: LineId {
    @pastes.get((id.words, id.repeat))
      == if id.words == words and first_repeat <= id.repeat < count {
        some(@paste_count)
      } else {
        (old @pastes).get((id.words, id.repeat))
      }
  }

  for repeat in first_repeat..count { @pastes[(words, repeat)] = @paste_count }
}

fn count_wordings(text: Str) -> Map<Text, Int> {
  claim every words: Text {
    (result.get(words) else 0) == times_written(words, text.lines())
  }

  var counts = Map<Text, Int>()
  for at, line in text.lines() {
    invariant every words: Text {
      (counts.get(words) else 0) == times_written(words, text.lines()[..at])
    }

    counts.increment(line.trim())
  }

  counts
}

// What the owner has decided about a line that can't be read.
pub type Fix = read_as(Text) | set_aside
pub Fix is Json

pub type Reading<T> = remark | understood(List<T>) | unreadable(why: Text)

pub data Line<T> { number: Int, text: Text, id: LineId, reading: Reading<T>, fix: Fix? }

pub spec fn Line.understood(self) -> [T] {
  match @reading {
    :understood(items) => items
    :remark | :unreadable(_) => []
  }
}

pub fn Line.items<T: Copy>(self) -> List<T> {
  claim identical(result[..], @understood())

  if @reading is :understood(items) { items } else { [] }
}

pub fn Line.problem(self) -> Text? {
  if @reading is :unreadable(why) { why } else { none }
}

// `read_line` is given a line, and the next one that isn't a remark.
pub fn read_lines<T: Owned>(
  text: Str,
  origins: Origins,
  fixes: Map<LineId, Fix>,
  read_line: fn(Str, Str) -> List<T> fails Unreadable,
) -> List<Line<T>> {
  // No line is dropped, moved or reworded, whatever it says and however it has been fixed.
  claim result.size == text.lines().size
  claim every i in 0..result.size { result[i].text == text.lines()[i] }

  // No two lines share a number or an id, so an adjustment to one can't reach another.
  claim every i in 0..result.size { result[i].number == i + 1 }
  claim result.all_distinct(line => line.id)

  // A line's id goes by its place among those with its words, and a fix reaches no other line.
  claim every i in 0..result.size {
    result[i].id == origins.id_of(
      text.lines()[i].trim(),
      times_written(text.lines()[i].trim(), text.lines()[..i]),
    )
  }

  claim every line in result { origins.has_line(text, line.id) }
  claim every line in result { line.fix is none or line.fix == fixes.get(line.id) }

  // A line is counted, shown as unreadable or set aside by the owner, unless it's only a remark.
  claim every line in result {
    line.reading is not :remark or fixes.get(line.id) == :set_aside or is_remark(line.text)
  }

  written = text.lines()
  var lines = List<Line<T>>(), seen = Map<Text, Int>()
  for at, line in written {
    invariant every kept in lines { kept.id.repeat < (seen.get(kept.id.words) else 0) }
    invariant every words: Text {
      (seen.get(words) else 0) == times_written(words, written[..at])
    }

    invariant every kept in lines {
      kept.id.repeat >= 0 and kept.id == origins.id_of(kept.id.words, kept.id.repeat)
    }

    id = origins.id_of(line.trim(), seen.get(line.trim()) else 0)
    seen.increment(line.trim())

    // A fix never overrules a line that can be read, so it can't take a window off the order.
    as_written = reading_as_written(line, written[at + 1..], read_line)
    fix: Fix? = if as_written is :unreadable(_) { fixes.get(id) } else { none }
    reading: Reading<T> = match fix {
      none => as_written
      some(:read_as(wording)) => reading_of(wording, "", read_line)
      some(:set_aside) => :remark
    }

    lines.push(Line { number: at + 1, text: line, id, reading, fix })
  }

  lines
}

fn reading_as_written<T: Owned>(
  line: Str,
  below: [Str],
  read_line: fn(Str, Str) -> List<T> fails Unreadable,
) -> Reading<T> {
  // A tenant may be called Sun or May.
  if is_day_heading(line) and reading_of(line, "", read_line) is :understood(_) {
    return :unreadable("That could be a date or an office. Put “Floor” first, or set it aside.")
  }

  if is_remark(line) { return :remark }
  reading_of(line, below.first_where(it => not is_remark(it)) else "", read_line)
}

fn reading_of<T: Owned>(
  line: Str,
  next: Str,
  read_line: fn(Str, Str) -> List<T> fails Unreadable,
) -> Reading<T> {
  :understood(read_line(line, next) catch problem { return :unreadable(problem.why) })
}
