// Keeps card numbers out of what's printed. The card column never gets this far, but a number can
// turn up anywhere that people type: in a reference, an id, a file's name or an argument.
import json
import printf
import system
import /src/matching/card { Fingerprint }
import /src/storage/ledger { Ledger }

// Text that's fit for standard output. Only this module can make one.
pub type Screened { pub readonly text: Text }

// One line of output, in pieces that are screened separately. A value that someone typed is a piece
// by itself, so that hiding a card in it can't touch the numbers around it. Two numbers that stand
// side by side, as a date and a time do, are two pieces, or they could be taken for a card.
pub type Line = List<Text>

// Joins the lines, with the card numbers in each piece hidden.
pub fn screen(ledger: Ledger, lines: [Line]) -> Screened {
  // No piece can start a line of its own.
  claim result.text.bytes.count(byte => byte == '\n') == lines.size

  cards = cards_in(ledger)
  var text = ""
  for line in lines {
    var shown = List<u8>()
    for piece in line {
      add_piece(edit shown, piece, (edit it) => card.hide_in_result(edit it, cards))
    }

    add_line(edit text, as_text(shown))
  }

  Screened { text }
}

// Like `screen`, for CSV, in which each cell is a piece. A quoted cell keeps its line breaks.
pub fn screen_sheet(ledger: Ledger, sheet: Str) -> Screened {
  cards = cards_in(ledger)
  var shown = List<u8>(), start = 0, is_quoted = false
  for at, byte in sheet.bytes {
    if byte == '"' { is_quoted = not is_quoted }
    if at + 1 == sheet.size or (not is_quoted and byte is ',' | '\n') {
      add_piece(edit shown, sheet[start..at + 1], (edit it) => card.hide_in_result(edit it, cards))
      start = at + 1
    }
  }

  var text = ""
  for line in as_text(shown).lines() { add_line(edit text, line) }
  Screened { text }
}

// Like `screen`, for objects that `json.encode` wrote, in which each member's value is a piece.
// None may be a list or another object.
pub fn screen_json(ledger: Ledger, objects: [Text]) -> Screened {
  // Each object gets one line, and no other ASCII control character is printed.
  claim result.text.bytes.count(byte => byte == '\n') == objects.size
  claim every byte in result.text.bytes { byte == '\n' or (byte >= ' ' and byte != 127) }

  cards = cards_in(ledger)
  var text = ""
  for object in objects {
    text.add(escape_control_chars(screen_object(object, cards)))
    text.push('\n')
  }

  Screened { text }
}

fn screen_object(object: Str, cards: Set<Fingerprint>) -> Text {
  var shown = "", copied = 0, start = 0, is_quoted = false, is_escaped = false
  for at, byte in object.bytes {
    if is_escaped {
      is_escaped = false
    } else if byte == '\\' {
      is_escaped = true
    } else if byte == '"' {
      is_quoted = not is_quoted
    } else if not is_quoted and byte == ':' {
      start = at + 1
    } else if not is_quoted and byte is ',' | '}' {
      starred = starred_value(object[start..at], cards) else continue
      shown.add(object[copied..start])
      json.quote_into(edit shown, starred)
      copied = at
    }
  }

  shown.add(object[copied..])
  shown
}

// Returns none unless the JSON value has a card. A string is searched as it reads back, since the
// letter in an escape such as \t would split a card. A number that's starred becomes a string.
fn starred_value(written: Str, cards: Set<Fingerprint>) -> Text? {
  // Most values are too short to hold a card, and decoding them all would be slow.
  if written.is_ascii() and not card.has_enough_digits(written) { return none }
  value = json.unquote(written) else written
  var shown = List<u8>()
  add_piece(edit shown, value, (edit it) => card.hide_in_result(edit it, cards))
  if shown == value.bytes { none } else { as_text(shown) }
}

// JSON allows some characters in a string that could control a terminal or be read as a line break.
fn escape_control_chars(take object: Text) -> Text {
  claim every byte in result.bytes { byte >= ' ' and byte != 127 }

  if object.bytes.all(byte => byte is ' '..='~') { return object }
  var escaped = ""
  for char in object.chars {
    if char.is_unsafe_to_print() {
      for unit in "{char}".to_utf16() { escaped.add("\\u{Int(unit).hex(4)}") }
    } else {
      escaped.push_char(char)
    }
  }

  escaped
}

fn cards_in(ledger: Ledger) -> Set<Fingerprint> {
  Set.of(ledger.book.records.map(record => record.transaction.card))
}

// Adds a piece once `hide` has been through it. Digits of other scripts are searched as ASCII, but
// stay as they were typed if there's nothing to hide.
fn add_piece(edit shown: List<u8>, piece: Str, hide: fn(edit [u8])) {
  if piece.is_ascii() {
    start = shown.size
    shown.extend(piece)
    hide(edit shown[start..])
  } else {
    plain = card.with_ascii_digits(piece)
    var hidden = copy plain.bytes
    hide(edit hidden)
    if hidden == plain.bytes { shown.extend(piece) } else { shown.extend(hidden) }
  }
}

fn add_line(edit text: Text, line: Str) {
  text.add(printf.replace_control_chars(line))
  text.push('\n')
}

fn as_text(take shown: List<u8>) -> Text { shown.into_text() else panic("only ASCII was replaced") }

// Covers the libraries' messages as well as ours. They may come before the ledger is open, so every
// long number is hidden.
pub data ScreenedLog {}

pub ScreenedLog is Log {
  fn line(self, line: LogLine) {
    var shown = List<u8>()
    add_piece(edit shown, "{line}", card.hide_in_message)
    Log.line(system.unquoted_line(as_text(shown)))
  }

  fn record(self, record: system.LogRecord) { @line(record.text()) }

  forward is_enabled
}
