// Keeps card numbers out of what's printed. The card column never gets this far, but a number can
// turn up anywhere that people type: in a reference, an id, a file's name or an argument.
import printf
import system
import /src/matching/card { Fingerprint }
import /src/storage/ledger { Ledger }

// Text that's fit for standard output. Only this module can make one.
pub type Screened { pub readonly text: Text }

// Joins the pieces, with the card numbers in each one hidden. Two numbers that stand side by side,
// as a date and a time do, belong in separate pieces, or they could be taken for a card. A value
// that someone typed must never be split between two.
pub fn screen(ledger: Ledger, pieces: [Text]) -> Screened {
  cards = cards_in(ledger)
  var shown = List<u8>()
  for piece in pieces {
    start = shown.size
    shown.extend(piece)
    card.hide_cards(edit shown[start..], cards)
  }

  without_control_chars(shown)
}

// Like `screen`, for CSV, in which each cell is a piece.
pub fn screen_sheet(ledger: Ledger, take sheet: Text) -> Screened {
  cards = cards_in(ledger)
  var shown = sheet.into_bytes(), start = 0, is_quoted = false
  for at in 0..shown.size {
    if shown[at] == '"' { is_quoted = not is_quoted }
    if at + 1 == shown.size or (not is_quoted and shown[at] is ',' | '\n') {
      card.hide_cards(edit shown[start..at + 1], cards)
      start = at + 1
    }
  }

  without_control_chars(shown)
}

fn cards_in(ledger: Ledger) -> Set<Fingerprint> {
  Set.of(ledger.book.records.map(record => record.transaction.card))
}

fn without_control_chars(take shown: List<u8>) -> Screened {
  var text = ""
  for line in as_text(shown).lines() {
    text.add(printf.replace_control_chars(line))
    text.push('\n')
  }

  Screened { text }
}

fn as_text(take shown: List<u8>) -> Text { shown.into_text() else panic("only ASCII was replaced") }

// Covers the libraries' messages as well as ours. They may come before the ledger is open, so every
// long number is hidden.
pub data ScreenedLog {}

pub ScreenedLog is Log {
  fn line(self, line: LogLine) {
    var shown = "{line}".into_bytes()
    card.hide_long_numbers(edit shown)
    Log.line(system.unquoted_line(as_text(shown)))
  }

  fn record(self, record: system.LogRecord) { @line(record.text()) }

  forward is_enabled
}
