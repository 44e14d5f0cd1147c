// Reads a pasted list a line at a time, and keeps every line whether or not it makes sense.
import json { Json }
import ./origins { LineId, Origins, times_written }
import ./phrase { Unreadable, is_day_heading, is_remark }

// What the owner has decided about a line that can't be read.
pub type Fix = read_as(Text) | set_aside
pub Fix is Json

pub type Reading<T> = remark | understood(List<T>) | unreadable(why: Text)

pub data Line<T> { number: Int, text: Text, id: LineId, reading: Reading<T>, fix: Fix? }

pub spec fn Line.understood(self) -> [T] {
  match @reading {
    :understood(items) => items
    :remark | :unreadable(_) => []
  }
}

pub fn Line.items<T: Copy>(self) -> List<T> {
  claim identical(result[..], @understood())

  if @reading is :understood(items) { items } else { [] }
}

pub fn Line.problem(self) -> Text? {
  if @reading is :unreadable(why) { why } else { none }
}

// `read_line` is given a line, and the next one that isn't a remark.
pub fn read_lines<T: Owned>(
  text: Str,
  origins: Origins,
  fixes: Map<LineId, Fix>,
  read_line: fn(Str, Str) -> List<T> fails Unreadable,
) -> List<Line<T>> {
  // No line is dropped, moved or reworded, whatever it says and however it has been fixed.
  claim result.size == text.lines().size
  claim every i in 0..result.size { result[i].text == text.lines()[i] }

  // No two lines share a number or an id, so an adjustment to one can't reach another.
  claim every i in 0..result.size { result[i].number == i + 1 }
  claim result.all_distinct(line => line.id)

  // A line's id goes by its place among those with its words, and a fix reaches no other line.
  claim every i in 0..result.size {
    result[i].id == origins.id_of(
      text.lines()[i].trim(),
      times_written(text.lines()[i].trim(), text.lines()[..i]),
    )
  }

  claim every line in result { origins.has_line(text, line.id) }
  claim every line in result { line.fix is none or line.fix == fixes.get(line.id) }

  // A line is counted, shown as unreadable or set aside by the owner, unless it's only a remark.
  claim every line in result {
    line.reading is not :remark or fixes.get(line.id) == :set_aside or is_remark(line.text)
  }

  written = text.lines()
  var lines = List<Line<T>>(), seen = Map<Text, Int>()
  for at, line in written {
    invariant every kept in lines { kept.id.repeat < (seen.get(kept.id.words) else 0) }
    invariant every words: Text {
      (seen.get(words) else 0) == times_written(words, written[..at])
    }

    invariant every kept in lines {
      kept.id.repeat >= 0 and kept.id == origins.id_of(kept.id.words, kept.id.repeat)
    }

    id = origins.id_of(line.trim(), seen.get(line.trim()) else 0)
    seen.increment(line.trim())

    // A fix never overrules a line that can be read, so it can't take a window off the order.
    as_written = reading_as_written(line, written[at + 1..], read_line)
    fix: Fix? = if as_written is :unreadable(_) { fixes.get(id) } else { none }
    reading: Reading<T> = match fix {
      none => as_written
      some(:read_as(wording)) => reading_of(wording, "", read_line)
      some(:set_aside) => :remark
    }

    lines.push(Line { number: at + 1, text: line, id, reading, fix })
  }

  lines
}

fn reading_as_written<T: Owned>(
  line: Str,
  below: [Str],
  read_line: fn(Str, Str) -> List<T> fails Unreadable,
) -> Reading<T> {
  // A tenant may be called Sun or May.
  if is_day_heading(line) and reading_of(line, "", read_line) is :understood(_) {
    return :unreadable("That could be a date or an office. Put “Floor” first, or set it aside.")
  }

  if is_remark(line) { return :remark }
  reading_of(line, below.first_where(it => not is_remark(it)) else "", read_line)
}

fn reading_of<T: Owned>(
  line: Str,
  next: Str,
  read_line: fn(Str, Str) -> List<T> fails Unreadable,
) -> Reading<T> {
  :understood(read_line(line, next) catch problem { return :unreadable(problem.why) })
}
