// Reads the files that the user gives. A message never repeats what a file holds, since that may be
// a card number.
import csv
import time { Date, TimeOfDay }
import /src/matching/card
import /src/matching/record { Kind, Record, Transaction }

pub data BadLine { line: Int, problem: Text }

// One date on each line. A # starts a comment.
pub fn holidays(text: Str) -> List<Date> {
  var dates = List<Date>()
  for index, line in with_lf_endings(text).lines() {
    written = line.cut('#').0.trim()
    if written.is_empty() { continue }
    dates.push(Date.parse(written)
      else fail BadLine { line: index + 1, problem: "expected a date, as in 2027-01-18" })
  }

  dates
}

// A line ending that was missed would let a comment swallow the holidays after it.
fn with_lf_endings(text: Str) -> Text {
  var plain: Text = text
  for ending in ["\r\n", "\r", "\u{b}", "\u{c}", "\u{85}", "\u{2028}", "\u{2029}"] {
    plain = plain.replace(ending, "\n")
  }

  plain
}

// A batch has no count or trailer, so only its last line feed shows that its last cell is whole.
// This takes bytes, since a file may be cut in the middle of a character.
pub fn check_last_line(contents: [u8]) {
  if contents.ends_with("\n") { return }
  fail BadLine {
    line: contents.count(byte => byte == '\n') + 1,
    problem: "the last line doesn't end, so the file may be cut short",
  }
}

pub data Row { line: Int, record: Record }

const columns: [Str; 7] = ["kind", "id", "network", "card", "reference", "date", "time"]

pub spec fn has_distinct_ids(rows: [Row]) -> Bool {
  every later in 0..rows.size {
    every earlier in 0..later { rows[earlier].record.id != rows[later].record.id }
  }
}

// A CSV file with a header. Its columns may come in any order, and others are ignored.
pub fn batch(text: Str) -> List<Row> {
  claim if succeeds { has_distinct_ids(result) }

  read_rows(text) catch csv.ParseError(e) {
    fail BadLine { line: e.line, problem: "{e.kind.message()}" }
  }
}

fn read_rows(text: Str) -> List<Row> {
  claim if succeeds { has_distinct_ids(result) }

  // The header is checked first, since a stray quote there can make its names seem to repeat.
  var first = csv.reader(text, ',')
  if first.next() { check_quotes(first, first.row.size) }

  var reader = csv.named_reader(text, ',')
  reader.rename_columns(name => name.trim().lower_ascii())
  for column in columns {
    if not reader.names.any(name => name == column) {
      fail BadLine { line: reader.line, problem: "there's no column named {column}" }
    }
  }

  var rows = List<Row>(), ids = Set<Text>()
  while next_row(edit reader) {
    invariant has_distinct_ids(rows) and every row in rows { ids.has(row.record.id) }

    record = read_record(reader)
    if not ids.add(record.id) { fail bad_row(reader, "an earlier line has the same id") }
    rows.push(Row { line: reader.line, record })
  }

  rows
}

fn next_row(edit reader: csv.Reader) -> Bool {
  has_row = reader.next() catch e {
    // Stray quotes in two different columns also leave a row with the wrong number of cells.
    if e.kind is :wrong_cell_count { check_quotes(reader, reader.names.size) }
    fail e
  }

  if has_row { check_quotes(reader, reader.names.size) }
  has_row
}

// Two stray quotes make one cell of all that's between them. If that takes in a row, the cell has
// the row's commas and a line break.
fn check_quotes(row: csv.Reader, column_count: Int) {
  for text in row.row {
    if text.bytes.count(byte => byte == ',') >= column_count - 1
        and (text.has('\n') or text.has('\r')) {
      fail bad_row(row, "a quote may be stray, since a cell seems to hold other rows")
    }
  }
}

fn read_record(row: csv.Reader) -> Record {
  kind = Kind.from_name(cell(row, "kind"))
    else fail bad_row(row, "the kind must be authorization, reversal or clearing")
  number = card.parse(cell(row, "card"))
    else fail bad_row(row, "the card must be 12 to 19 digits, with a correct check digit")
  date = Date.parse(cell(row, "date")) else fail bad_row(row, "expected a date, as in 2027-01-18")
  time_of_day =
    TimeOfDay.parse(cell(row, "time")) else fail bad_row(row, "expected a time, as in 14:30:00")
  transaction = Transaction.new(cell(row, "network"), number, cell(row, "reference"))
  Record { kind, id: cell(row, "id"), transaction, at: date.at(time_of_day) }
}

fn cell(row: csv.Reader, column: Str) -> Str {
  from row

  text = (row.get(column) else panic("the header was checked")).trim()
  if text.is_empty() { fail bad_row(row, "the {column} is empty") }
  text
}

fn bad_row(row: csv.Reader, problem: Str) -> BadLine { BadLine { line: row.line, problem } }
