import /src/matching/samples { january, sample }

test "a calendar may have comments, blank lines and Windows line endings" {
  dates = holidays("\u{feff}# 2027\r\n2027-01-18 # King Day\r\n\r\n 2027-01-01")
  expect "{dates.map(date => "{date}").join(" ")}" == "2027-01-18 2027-01-01"
  expect holidays("2027-01-18\n2027-02-30\n") fails BadLine { line: 2, .. }
}

test "a comment ends at a CR with no LF after it" {
  dates = holidays("2027-01-01 # New Year\r2027-01-18 # King Day\r")
  expect dates.map(date => "{date}") == ["2027-01-01", "2027-01-18"]
}

// Everything that Unicode counts as the end of a line.
table LineEnding | text: Str {
  lf             | "\n"
  cr_lf          | "\r\n"
  cr             | "\r"
  vertical_tab   | "\u{b}"
  form_feed      | "\u{c}"
  next_line      | "\u{85}"
  line           | "\u{2028}"
  paragraph      | "\u{2029}"
}

type Day = Int where 1 <= it <= 31
data CalendarLine { day: Day?, has_comment: Bool, ending: LineEnding }

fn CalendarLine.written(self) -> Text {
  date = @day.map(day => "{january(day)}") else " "
  comment = if @has_comment { " # not 2027-02-01" } else { "" }
  "{date}{comment}{@ending.text}"
}

test "every line's holiday is read, and a mistake has its line's number" (
  lines: List<CalendarLine>,
) {
  text = lines.map(line => line.written()).join("")
  expect holidays(text) == lines.filter_map(line => line.day.map(day => january(day)))
  expect holidays(text + "Monday") fails BadLine(bad) and bad.line == lines.size + 1
}

const header = "kind,id,network,card,reference,date,time\n"
const good_row = "clearing,c1,visa,4111111111111111,order-1,2027-01-04,12:00:00\n"

fn rows_of(text: Str) -> List<Row> {
  batch("day.csv", text) catch io.Error(_) { panic("a Str is UTF-8") }
}

test "columns are found by name, and cells are trimmed" {
  rows = rows_of("""
    Time, Date, amount, reference, card, network, id, kind
    12:00, 2027-01-04, 9.99, order-1, 4111 1111 1111 1111, visa, c1, clearing

    """)
  expect rows == [Row { line: 2, record: sample(:clearing, "c1", 4) }]
  expect rows_of(header).is_empty()
}

test "a mistake is reported with its line" {
  (right, wrong, problem) = each(
    ("clearing", "refund", "the kind must be authorization, reversal or clearing"),
    ("c1", " ", "the id is empty"),
    ("order-1", "", "the reference is empty"),
    ("1,order", "2,order", "the card must be 12 to 19 digits, with a correct check digit"),
    ("01-04", "02-30", "expected a date, as in 2027-01-18"),
    ("12:00:00", "24:00:00", "expected a time, as in 14:30:00"),
    ("order-1", "order-2", "an earlier line has the same id"),
    ("order-1", "\"order-1", "a quote isn't closed"),
  )

  expect rows_of(header + good_row + good_row.replace(right, wrong)) fails BadLine(bad)
    and bad == BadLine { line: 3, problem }
}

test "a file needs its header" {
  expect rows_of(each("\n", good_row)) fails BadLine {
    line: 1,
    problem: "there's no column named kind",
  }
}

test "a last line that doesn't end is refused before anything else in the batch" {
  (text, line) = each(("", 1), ("no header", 1), (header + good_row.trim_suffix("\n"), 2))
  expect batch("day.csv", concat([text, each([], [0xe9])])) fails BadLine(bad)
    and bad == BadLine { line, problem: "the last line doesn't end, so the file may be cut short" }
}

test "a repeated name or a wrong number of cells is reported with its line" {
  (text, line, kind) = each(
    (header.replace("\n", ",id\n"), 1, csv.ErrorKind.duplicate_column),
    (header.replace("\n", ", ID\n"), 1, csv.ErrorKind.duplicate_column),
    (header + "clearing,c1\n", 2, csv.ErrorKind.wrong_cell_count),
    (header + good_row.replace("\n", ",note\n"), 2, csv.ErrorKind.wrong_cell_count),
  )

  expect rows_of(text) fails BadLine(bad) and bad == BadLine { line, problem: "{kind.message()}" }
}

const stray_quote = "a quote may be stray, since a cell seems to hold other rows"

test "wherever two stray quotes fall, a batch has all its rows or is refused" {
  lines = header + ["c1", "c2", "c3"].map(id => good_row.replace("c1", id)).join("")
  joined = lines.replace("\n", ",note,").trim_suffix(",")
  cells = joined.split(',').list()
  width = 8
  first = each(0..cells.size)
  last = each(first..cells.size)
  ending = each("\n", "\r\n")
  var text = ""
  for at, cell in cells {
    if at == first { text.push('"') }
    text.add(cell)
    if at == last { text.push('"') }
    text.add(if (at + 1) % width == 0 { ending } else { "," })
  }

  rows = rows_of(text) catch bad {
    // Quotes that are less than a row apart only give their row too few cells. One in the header
    // that's closed in an earlier column adds columns, so its cell may have too few commas.
    if last - first >= width and (first >= width or last % width >= first) {
      expect bad == BadLine { line: first / width + 1, problem: stray_quote }
    }

    return
  }

  expect rows.map(row => row.record.id) == ["c1", "c2", "c3"]
}

test "a stray quote in the header is reported, even if the cells after it repeat" {
  text = "\"note,fee,tax,{header}ok\",0,0,{good_row}"
  expect rows_of(text) fails BadLine(bad) and bad == BadLine { line: 1, problem: stray_quote }
}

test "a cell is refused just if it has a line break and as many commas as the header" {
  extra_columns = each(1..=3)
  commas = each(0..=10)
  line_break = each("", "\n", "\r\n", "\r")
  odd = "\"{line_break}x{",".repeat(commas)}\""
  (name, note, reference, line) = each((odd, "", "r", 1), ("", odd, "r", 2), ("", "", odd, 2))
  more = ",".repeat(extra_columns)
  text = header.replace("\n", "{more}{name}\n")
    + good_row.replace("\n", "{more}{note}\n").replace("order-1", reference)
  if not line_break.is_empty() and commas >= 6 + extra_columns {
    expect rows_of(text) fails BadLine(bad) and bad == BadLine { line, problem: stray_quote }
  } else {
    expect rows_of(text).size == 1
  }
}

test "a damaged batch is read, or refused without showing its card" (at: u8, new_byte: u8?) {
  var damaged = copy (header + good_row).bytes
  index = Int(at) % damaged.size
  if new_byte is some(byte) { damaged[index] = byte } else { damaged.truncate(index) }

  // With a line feed added, a batch that was cut gets past the check of its last line.
  _ = rows_of(damaged.utf8_lossy() + each("", "\n")) catch bad {
    expect not bad.problem.contains("1111")
  }
}
