// Reads a line of the building's plan that lists drops, such as "Drops 1-8: columns 1-24".
import ../rules/building { Building, Drop }
import ./notes { notes_in }
import ./phrase { Phrase, Unreadable }
import ./tokens { tokenize }

const max_drop = 150

pub fn is_drop_list(line: Str) -> Bool { Phrase(tokenize(line)).sees(:drop) }

pub fn list_drops(line: Str, edit building: Building) {
  tokens = tokenize(line)
  if notes_in(tokens).first_where(note => note.bytes.any(byte => byte.is_digit())) is some(note) {
    fail Unreadable { why: "The note “{note}” may say which columns. Take it out, or its numbers." }
  }

  var phrase = Phrase(tokens)
  numbers = read_numbers(edit phrase)
  (first, last) = read_columns(edit phrase, building)
  count = last - first + 1
  if count % numbers.size != 0 {
    fail Unreadable {
      why: "{numbers.size} drops can't share {count.with_noun("column", "columns")} evenly.",
    }
  }

  width = count / numbers.size
  drops = List.filled_by(numbers.size, at => Drop {
    number: numbers[at],
    first_column: first + at * width,
    last_column: first + (at + 1) * width - 1,
  })

  building.list(drops) catch repeat {
    fail Unreadable { why: "Drop {repeat.number} is already listed." }
  }
}

// Returns them from the lowest up, with any repeats.
fn read_numbers(edit phrase: Phrase) -> List<Int> {
  if phrase.rest()[0].says_column() { fail needs_columns() }
  var numbers = List<Int>()
  for span in phrase.heading(:drop) {
    (first, last) = (span.low else 0, span.high else 0)
    if first < 1 or last < 1 or last > max_drop {
      fail Unreadable { why: "Give each drop a number from 1 to {max_drop}." }
    }

    for number in first..=last { numbers.push(number) }
  }

  numbers.sorted()
}

// Without the word "column", "Drop 5: 9-1" may be a line of the log.
fn read_columns(edit phrase: Phrase, building: Building) -> (Int, Int) {
  phrase.pass([:colon, :pause, :comma])
  if not (phrase.rest().first() is some(word) and word.says_column()) { fail needs_columns() }
  phrase.advance(1)
  [first, last] = phrase.span().ends() else fail needs_columns()
  if not phrase.is_over() { fail needs_columns() }
  if [first, last].first_where(it => not 1 <= it <= building.column_count) is some(column) {
    fail Unreadable { why: "This building has no column {column}." }
  }

  (first, last)
}

fn needs_columns() -> Unreadable {
  Unreadable { why: "Write the drop and one range of columns, as in “Drop 3: columns 7-9”." }
}
