// Reads one plan's tasks from CSV.
import csv
import unicode
import ./calendar { Day, parse_day }

// Dates have four-digit years, so a task of more than 10,000 years could never be given one.
const max_days = 3_652_425

pub type Days = Int where 0 <= it <= max_days

// A negative lag is an overlap.
pub type Lag = Int where -max_days <= it <= max_days

// One end of a task. `kind` names a link that counts from there.
pub table Point | kind: Str {
  end           | "FS"
  start         | "SS"
}

// `task` is the position of a predecessor in the list.
pub data Link { task: Size, from: Point = :end, lag: Lag = 0 }

// When the link lets its task start, if the predecessor has these times.
pub fn Link.ready_time(self, start: Int, end: Int) -> Int {
  claim result == @allows_from(start, end)

  @lag + if @from is :start { start } else { end }
}

pub spec fn Link.allows_from(self, start: Int, end: Int) -> Int {
  match @from {
    :end => end + @lag
    :start => start + @lag
  }
}

pub spec fn Link.is_like(self, other: Link) -> Bool { @from == other.from and @lag == other.lag }

pub fn Link.is_plain(self) -> Bool { @from is :end and @lag == 0 }

pub data Task {
  id: Text,
  name: Text,
  phases: List<Text>,  // The phases that it's in, the outermost first.
  days: Days,          // A milestone has none.
  after: List<Link>,   // One for each of its predecessors.
  not_before: Day? = none,
}

// A mistake in one of the user's files.
pub data Mistake { line: Int, message: Text }

// A task whose predecessors haven't been looked up yet, since they may be further down the file.
type Row { line: Int, task: Task, predecessors: List<Text> }

const required_columns: List<Text> = ["id", "name", "days", "predecessors"]
const known_columns = required_columns + ["phase", "not_before"]
const id_separators = ascii_set(" \t\r\n,;")

pub spec fn has_distinct_ids(tasks: [Task]) -> Bool {
  every a in 0..tasks.size {
    every b in 0..a { tasks[a].id != tasks[b].id }
  }
}

pub fn parse(text: Str) -> List<Task> {
  claim if succeeds { has_distinct_ids(result) }

  rows = read_rows(text) catch csv.ParseError(e) {
    fail Mistake { line: e.line, message: "{e.kind.message()}" }
  }

  if rows.is_empty() { fail Mistake { line: 1, message: "there are no tasks" } }

  var positions = Map<Text, Size>()
  for position, row in rows {
    invariant every at in 0..position { positions.get(rows[at].task.id) == at }

    if positions.get(row.task.id) is some(first) {
      message = "the id {row.task.id} is already used on line {rows[first].line}"
      fail Mistake { line: row.line, message }
    }

    positions[row.task.id] = position
  }

  rows.map(row => Task { ..row.task, after: read_links(row, positions) })
}

fn read_links(row: Row, positions: Map<Text, Size>) -> List<Link> {
  var links = Map<Size, Link>()
  for word in row.predecessors {
    link = read_link(word, positions, row.line)
    if links.get_or_insert(link.task, link) != link {
      message = "{word} is a second, different link to the same predecessor"
      fail Mistake { line: row.line, message }
    }
  }

  links.values()
}

// Reads a word such as a, a+2, aFS-3 or aSS. An id may end in the same way, so this tries the
// longest id first.
fn read_link(word: Str, positions: Map<Text, Size>, line: Int) -> Link {
  if positions.get(word) is some(task) { return Link { task } }

  (stem, lag_text) = cut_lag(word)
  link = link_without_lag(stem, positions)
    else fail Mistake { line, message: unknown_link_message(word, positions) }
  if lag_text.is_empty() { return link }

  lag = parse_lag(lag_text)
    else fail Mistake { line, message: "a lag has to be from -{max_days} to +{max_days} days" }
  Link { ..link, lag }
}

// Splits off a sign and digits, if the word ends in them.
fn cut_lag(word: Str) -> (Str, Str) {
  at = word.bytes.find_last_where(byte => not byte.is_digit()) else return (word, "")
  if word[at] is '+' | '-' and at + 1 < word.size { (word[..at], word[at..]) } else { (word, "") }
}

fn link_without_lag(word: Str, positions: Map<Text, Size>) -> Link? {
  if positions.get(word) is some(task) { return Link { task } }
  for from in Point.all {
    if word.strip_suffix(from.kind) is some(id) {
      return Link { task: try positions.get(id), from }
    }
  }

  none
}

fn parse_lag(text: Str) -> Lag? { Lag.of(try text.to_int()) }

// What follows an id in a word that was probably meant as a link to it.
const ending_marks: [Str; 6] = ["+", "-", "FS", "SS", "FF", "SF"]

fn unknown_link_message(word: Str, positions: Map<Text, Size>) -> Text {
  missing = "the predecessor {word} isn't in this list"
  for id, _ in positions {
    ending = word.strip_prefix(id) else continue
    if ending_marks.any(mark => ending.starts_with(mark)) {
      return "{missing}, and {ending} isn't an ending such as +2, FS-3, SS or SS+3"
    }
  }

  missing
}

fn read_rows(text: Str) -> List<Row> {
  // Only the heading decides the separator, since a list of predecessors may hold another one.
  (heading, _) = text.trim_start().cut('\n')
  var reader = csv.named_reader(text, csv.guess_separator(heading))
  reader.rename_columns(name => column_for(name))
  for column in required_columns {
    if not reader.names.any(name => name == column) {
      fail Mistake { line: reader.line, message: "there is no column called {column}" }
    }
  }

  var rows = List<Row>()
  while reader.next() {
    // A spreadsheet saves an empty row as a line of separators.
    if not reader.row.all(cell => cell.is_blank()) { rows.push(read_row(reader)) }
  }

  rows
}

// Any other column keeps its own heading, so that two which are only alike can both be ignored.
fn column_for(heading: Str) -> Text {
  key = heading_key(heading)
  known_columns.first_where(column => heading_key(column) == key) else heading.trim().lower_ascii()
}

// A heading in lower case, without any kind of space, hyphen or underscore.
fn heading_key(heading: Str) -> Text {
  var key = ""
  for char in heading.chars {
    is_gap = char.is_space() or unicode.is_default_ignorable(char)
    if not is_gap and char is not '_' | '-' | '\u{2010}' | '\u{2011}' { key.push_char(char) }
  }

  key.lower_ascii()
}

fn read_row(reader: csv.Reader) -> Row {
  line = reader.line
  id = cell(reader, "id")
  if id.is_empty() or id.find_in(id_separators) is not none {
    fail Mistake { line, message: "an id has to be one word, with no comma or semicolon" }
  }

  days = parse_days(cell(reader, "days"))
    else fail Mistake { line, message: "days has to be a whole number from 0 to {max_days}" }

  name = if cell(reader, "name").is_empty() { id } else { cell(reader, "name") }
  phases = nonempty_parts(cell(reader, "phase"), ">")
  predecessors = nonempty_parts(cell(reader, "predecessors"), id_separators)
  date = cell(reader, "not_before")
  not_before: Day? = if date.is_empty() { none } else { parse_day(date, line) }
  Row { line, task: Task { id, name, phases, days, after: [], not_before }, predecessors }
}

// Only the phase and not_before columns can be missing, and then each of their cells is empty.
fn cell(reader: csv.Reader, column: Str) -> Text {
  unicode.words(reader.get(column) else "").join(" ")
}

fn parse_days(text: Str) -> Days? { Days.of(try text.to_int()) }

fn nonempty_parts(text: Str, separators: AsciiSet) -> List<Text> {
  var parts = List<Text>()
  for part in text.split_in(separators) {
    trimmed = unicode.trim(part)
    if not trimmed.is_empty() { parts.push(trimmed) }
  }

  parts
}
