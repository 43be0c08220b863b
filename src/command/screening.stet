// Keeps card numbers out of what's printed. The card column never gets this far, but a number can
// turn up anywhere that people type: in a reference, an id, a file's name or an argument.
//
// Every value in a result goes through `starred`. Lines come here in pieces, but the rows of a
// listing are encoded first, and their values are found again, for three reasons:
// - No field can be forgotten, even one that's added to a row later.
// - The CSV writer marks and quotes a cell by what it holds, so stars would change the row.
// - A number that's starred becomes a string in JSON, which its field couldn't hold.
import json
import printf
import system
import /src/matching/card { Fingerprint }
import /src/storage/ledger { Ledger }

// Text that's fit for standard output. Only this module can make one.
pub type Screened { pub readonly text: Text }

// One line of output, in pieces that are screened separately. A value that someone typed is a piece
// by itself, so that hiding a card in it can't touch the numbers around it. Two numbers that stand
// side by side, as a date and a time do, are two pieces, or they could be taken for a card.
pub type Line = List<Text>

// Joins the lines, with the card numbers in each piece hidden.
pub fn screen(ledger: Ledger, lines: [Line]) -> Screened {
  // No piece can start a line of its own.
  claim result.text.bytes.count(byte => byte == '\n') == lines.size

  cards = cards_in(ledger)
  var text = ""
  for line in lines {
    var shown = ""
    for piece in line { add_screened(edit shown, piece, cards) }
    add_line(edit text, shown)
  }

  Screened { text }
}

// Like `screen`, for CSV, in which each cell is a piece. A quoted cell keeps its line breaks.
pub fn screen_sheet(ledger: Ledger, sheet: Str) -> Screened {
  cards = cards_in(ledger)
  var shown = "", start = 0
  while start < sheet.size {
    end = end_of_cell(sheet, start)
    add_screened(edit shown, sheet[start..end], cards)
    start = end
  }

  var text = ""
  for line in shown.lines() { add_line(edit text, line) }
  Screened { text }
}

// The position after the comma or line feed that ends a cell. A `csv.Reader` won't do, since it
// drops the quotes, and those have to be printed as the writer chose them.
fn end_of_cell(sheet: Str, start: Size) -> Size {
  var is_quoted = false
  for at in start..sheet.size {
    if sheet[at] == '"' { is_quoted = not is_quoted }
    if not is_quoted and sheet[at] is ',' | '\n' { return at + 1 }
  }

  sheet.size
}

// Like `screen`, for objects that `json.encode` wrote, in which each member's value is a piece.
// None may be a list or another object.
pub fn screen_json(ledger: Ledger, take objects: List<Text>) -> Screened {
  // Each object gets one line, and no other ASCII control character is printed.
  claim result.text.bytes.count(byte => byte == '\n') == old objects.size
  claim every byte in result.text.bytes { byte == '\n' or (byte >= ' ' and byte != 127) }

  cards = cards_in(ledger)
  var text = ""
  for object in take objects {
    text.add(escape_control_chars(screen_object(object, cards)))
    text.push('\n')
  }

  Screened { text }
}

fn screen_object(take object: Text, cards: Set<Fingerprint>) -> Text {
  var members = json.Parts.of(object), shown = "", copied = 0
  while members.next_member() is some((_, written)) {
    value = starred_json(written, cards) else continue
    end = object.size - members.bytes_left()
    shown.add(object[copied..end - written.size])
    json.quote_into(edit shown, value)
    copied = end
  }

  if shown.is_empty() { return object }
  shown.add(object[copied..])
  shown
}

// A string is searched as it reads back, since the letter in an escape such as \t would split a
// card.
fn starred_json(written: Str, cards: Set<Fingerprint>) -> Text? {
  if not card.may_hold_card(written) { return none }  // Decoding every value would be slow.
  starred(json.unquote(written) else written, cards)
}

// JSON allows some characters in a string that could control a terminal or be read as a line break.
fn escape_control_chars(take object: Text) -> Text {
  claim every byte in result.bytes { byte >= ' ' and byte != 127 }

  if object.bytes.all(byte => byte is ' '..='~') { return object }
  var escaped = ""
  for char in object.chars {
    if char.is_unsafe_to_print() {
      for unit in "{char}".to_utf16() { escaped.add("\\u{Int(unit).hex(4)}") }
    } else {
      escaped.push_char(char)
    }
  }

  escaped
}

fn cards_in(ledger: Ledger) -> Set<Fingerprint> {
  Set.of(ledger.book.records.map(record => record.transaction.card))
}

fn add_screened(edit shown: Text, value: Str, cards: Set<Fingerprint>) {
  if starred(value, cards) is some(hidden) { shown.add(hidden) } else { shown.add(value) }
}

// A result's value with its cards starred, or none if it has no card.
fn starred(value: Str, cards: Set<Fingerprint>) -> Text? {
  starred_by(value, (edit it) => card.hide_in_result(edit it, cards))
}

// Returns none if `hide` finds nothing. Digits of other scripts are searched as ASCII, so they stay
// as they were typed only in that case.
fn starred_by(text: Str, hide: fn(edit [u8])) -> Text? {
  if not card.may_hold_card(text) { return none }
  plain = card.with_ascii_digits(text)
  var hidden = copy plain.bytes
  hide(edit hidden)
  if hidden == plain.bytes { return none }
  hidden.into_text() else panic("only ASCII was replaced")
}

fn add_line(edit text: Text, line: Str) {
  text.add(printf.replace_control_chars(line))
  text.push('\n')
}

// Covers the libraries' messages as well as ours. They may come before the ledger is open, so every
// long number is hidden.
pub data ScreenedLog {}

pub ScreenedLog is Log {
  fn line(self, line: LogLine) {
    text = "{line}"
    Log.line(system.unquoted_line(starred_by(text, card.hide_in_message) else text))
  }

  fn record(self, record: system.LogRecord) { @line(record.text()) }

  forward is_enabled
}
