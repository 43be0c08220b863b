// Reads the files that the user gives. A message never repeats what a file holds, since that may be
// a card number.
import csv
import io
import time { Date, TimeOfDay }
import /src/matching/card
import /src/matching/record { Kind, Record, Transaction }

pub data BadLine { line: Int, problem: Text }

// `file` is where the contents came from, for the message.
pub fn as_text(file: Path, contents: [u8]) -> Str {
  from contents

  contents.utf8() else fail io.error(file, :not_utf8)
}

// One date on each line. A # starts a comment.
pub fn holidays(text: Str) -> List<Date> {
  var dates = List<Date>()
  for index, line in with_lf_endings(text).lines() {
    written = line.cut('#').0.trim()
    if written.is_empty() { continue }
    dates.push(Date.parse(written)
      else fail BadLine { line: index + 1, problem: "expected a date, as in 2027-01-18" })
  }

  dates
}

// A line ending that was missed would let a comment swallow the holidays after it.
fn with_lf_endings(text: Str) -> Text {
  var plain: Text = text
  for ending in ["\r\n", "\r", "\u{b}", "\u{c}", "\u{85}", "\u{2028}", "\u{2029}"] {
    plain = plain.replace(ending, "\n")
  }

  plain
}

pub data Row { line: Int, record: Record }

const columns: [Str; 7] = ["kind", "id", "network", "card", "reference", "date", "time"]

pub spec fn has_distinct_ids(rows: [Row]) -> Bool {
  every later in 0..rows.size {
    every earlier in 0..later { rows[earlier].record.id != rows[later].record.id }
  }
}

// A CSV file with a header. Its columns may come in any order, and others are ignored.
pub fn batch(file: Path, contents: [u8]) -> List<Row> {
  claim if succeeds { has_distinct_ids(result) }

  check_last_line(contents)
  var reader = read_header(as_text(file, contents))
  var rows = List<Row>(), ids = Set<Text>()
  while next_row(edit reader) {
    invariant has_distinct_ids(rows) and every row in rows { ids.has(row.record.id) }

    record = read_record(reader)
    if not ids.add(record.id) { fail bad_row(reader, "an earlier line has the same id") }
    rows.push(Row { line: reader.line, record })
  }

  rows
}

// A batch has no count or trailer, so only its last line feed shows that its last cell is whole.
// This takes bytes, since a file may be cut in the middle of a character.
fn check_last_line(contents: [u8]) {
  if contents.ends_with("\n") { return }
  fail BadLine {
    line: contents.count(byte => byte == '\n') + 1,
    problem: "the last line doesn't end, so the file may be cut short",
  }
}

// Returns a reader for the rows below the header.
fn read_header(text: Str) -> csv.Reader {
  // A stray quote can make the header's names seem to repeat, and `named_reader` would refuse them
  // before they could be looked at. So the header is first read as an ordinary row.
  var unnamed = csv.reader(text, ',')
  _ = next_row(edit unnamed)

  var reader = csv.named_reader(text, ',') catch e { fail bad_csv(e) }
  reader.rename_columns(name => name.trim().lower_ascii()) catch e { fail bad_csv(e) }
  for column in columns {
    if not reader.names.any(name => name == column) {
      fail bad_row(reader, "there's no column named {column}")
    }
  }

  reader
}

// Every row is read by this, the header included. It returns false at the end of the file.
fn next_row(edit reader: csv.Reader) -> Bool {
  // Stray quotes in two different columns also leave a row with the wrong number of cells. The
  // quotes are then the better thing to report.
  var wrong_count: csv.ParseError? = none
  has_row = reader.next() catch e {
    if e.kind is not :wrong_cell_count { fail bad_csv(e) }
    wrong_count = e
    true
  }

  if has_row and seems_to_hold_rows(reader) {
    fail bad_row(reader, "a quote may be stray, since a cell seems to hold other rows")
  }

  if wrong_count is some(e) { fail bad_csv(e) }
  has_row
}

// Two stray quotes make one cell of all that's between them. If that takes in a row, the cell has
// the row's commas and a line break.
fn seems_to_hold_rows(row: csv.Reader) -> Bool {
  is_header = row.names.is_empty()
  commas_in_a_row = (if is_header { row.row.size } else { row.names.size }) - 1
  row.row.any(
    text => text.bytes.count(byte => byte == ',') >= commas_in_a_row
      and (text.has('\n') or text.has('\r'))
  )
}

fn read_record(row: csv.Reader) -> Record {
  kind = Kind.from_name(cell(row, "kind"))
    else fail bad_row(row, "the kind must be authorization, reversal or clearing")
  number = card.parse(cell(row, "card"))
    else fail bad_row(row, "the card must be 12 to 19 digits, with a correct check digit")
  date = Date.parse(cell(row, "date")) else fail bad_row(row, "expected a date, as in 2027-01-18")
  time_of_day =
    TimeOfDay.parse(cell(row, "time")) else fail bad_row(row, "expected a time, as in 14:30:00")
  transaction = Transaction.new(cell(row, "network"), number, cell(row, "reference"))
  Record { kind, id: cell(row, "id"), transaction, at: date.at(time_of_day) }
}

fn cell(row: csv.Reader, column: Str) -> Str {
  from row

  text = (row.get(column) else panic("the header was checked")).trim()
  if text.is_empty() { fail bad_row(row, "the {column} is empty") }
  text
}

fn bad_row(row: csv.Reader, problem: Str) -> BadLine { BadLine { line: row.line, problem } }

fn bad_csv(e: csv.ParseError) -> BadLine { BadLine { line: e.line, problem: "{e.kind.message()}" } }
