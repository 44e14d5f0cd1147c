// Reads the building's plan, whose lines are like "Floors 2-4: 201 Acme 1-5, Stairs 6", or else
// list its drops.
import ../rules/building { Building, Office }
import ./drop_list { is_drop_list, list_drops }
import ./lines { Line, read_lines }
import ./origins { Origins }
import ./phrase { Phrase, Span, Unreadable }
import ./tokens { Token, every_token, tokenize }

// These are past any real facade, and keep a slip such as "1-9999" from freezing the page.
pub const max_floor = 200
const max_column = 150

// A larger number is more likely an office's than a column's.
const max_small_number = 99

pub data Plan { building: Building, lines: List<Line<Office>> }

pub fn read_plan(text: Str) -> Plan {
  // A drop may be listed above the offices, so the drops are read once the facade is known.
  var plan = read_facade(text, named_by: Building())
  var problems = Map<Int, Text>()
  for at, line in text.lines() {
    if not is_drop_list(line) { continue }
    _ = list_drops(line, edit plan.building) catch problem { problems[at] = problem.why }
  }

  // What a problem calls a window depends on whether drops are listed.
  if plan.building.lists_drops() {
    plan.lines = read_facade(text, named_by: plan.building).lines
  }

  for at, why in problems { plan.lines[at].reading = :unreadable(why) }
  plan
}

fn read_facade(text: Str, named_by: Building) -> Plan {
  var building = Building()
  lines = read_lines(text, Origins(), Map(), (line, _) => {
    offices: List<Office> = if is_drop_list(line) { [] } else { read_offices(line) }
    building.add(offices) catch overlap {
      fail Unreadable { why: "{named_by.label(overlap.spot)} is already part of another office." }
    }

    offices
  })

  Plan { building, lines }
}

const separators = ascii_set(",;")

fn read_offices(line: Str) -> List<Office> {
  (heading, some(entries)) = line.cut(':') else fail Unreadable {
    why: "Write the floor, a colon and its offices, as in “Floor 2: Acme 1-5”.",
  }

  floors = read_floors(heading)
  var offices = List<Office>()
  for entry in entries.split_in(separators) {
    if entry.is_blank() { continue }
    (name, first_column, last_column) = read_entry(entry.trim())
    if offices.last() is some(earlier) and name.is_empty() and not earlier.name.is_empty() {
      columns = if first_column == last_column {
        "{first_column}"
      } else {
        "{first_column}-{last_column}"
      }

      fail Unreadable {
        why: "“{columns}” could be more of {earlier.name}, or have no office. Write “{earlier.name} {columns}”, or give it a line of its own.",
      }
    }

    for floor in floors {
      offices.push(Office { name, floor, first_column, last_column })
    }
  }

  if offices.is_empty() { fail Unreadable { why: "This floor has no offices." } }
  offices
}

fn read_floors(heading: Str) -> List<Int> {
  var phrase = Phrase(tokenize(heading))
  spans = phrase.heading(:floor)
  if not phrase.is_over() { fail phrase.surprise("a colon") }
  if spans.any(span => span.high is none or span.ends().any(end => end > max_floor)) {
    fail Unreadable { why: "Give each floor a number up to {max_floor}, or G." }
  }

  List.filled_by(max_floor + 1, floor => floor).filter(floor => spans.any(span => span.has(floor)))
}

// An office's name may have numbers in it too, so its columns are the range it ends with.
fn read_entry(entry: Str) -> (Text, Int, Int) {
  words = entry.words().list().map(word => "{word}")
  for start in 0..words.size {
    (first, last) = read_columns(words[start..].join(" ")) else continue
    if first < 1 or last > max_column or tokenize(entry).last()?.kind == :note { break }
    name = words[..start].join(" ")
    if seems_to_give_columns(name) {
      fail Unreadable {
        why: "“{entry}” gives columns more than once. Part them as in “Acme 1-3, Acme 5-6”.",
      }
    }

    // Few buildings are as wide as "Suite 102" or "Suite 102 - 4" would make them.
    if words[start].to_int() == last and last > max_small_number {
      fail Unreadable {
        why: "{last} could be an office or a column. Put “column” before the columns.",
      }
    }

    // The "and" of "1-3, and 5-6" is no name.
    if every_token(name).all(token => token.text == "and") { return ("", first, last) }
    return (name, first, last)
  }

  fail Unreadable {
    why: "End “{entry}” with its columns, such as 1-5. They go from 1 to {max_column}.",
  }
}

// "Acme 1-3" and "Acme 1 and" do, but "Suites 1-3" and "101-103" are offices' numbers.
fn seems_to_give_columns(name: Str) -> Bool {
  tokens = tokenize(name)
  for at, token in tokens {
    if not is_small_number(token) or tokens.get(at - 1)?.kind == :office { continue }
    next = tokens[at + 1..].first_where(it => it.kind is not :through | :pause) else continue
    if next.kind == :also or is_small_number(next) { return true }
  }

  false
}

fn is_small_number(token: Token) -> Bool {
  token.text.to_int() is some(number) and number <= max_small_number
}

fn read_columns(text: Str) -> (Int, Int)? {
  tokens = every_token(text)
  if tokens.any(token => token.kind == :note) { return none }

  // Any other word is the end of the name, as in "Next Level 1-5" or "Unit D 1-5".
  first = tokens[0]
  if first.kind is not :number | :pause | :drop | :starting and first.text != "#" { return none }
  if first.text == "d" { return none }

  var phrase = Phrase(tokens.filter(token => token.kind != :filler))
  phrase.pass([:pause, :drop])
  span = phrase.span() catch _ { return none }
  if phrase.is_over() { (try span.low, try span.high) } else { none }
}
