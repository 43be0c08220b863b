// Keeps card numbers out of what's printed. The card column never gets this far, but a number can
// turn up anywhere that people type: in a reference, an id, a file's name or an argument.
import printf
import system
import /src/matching/card
import /src/storage/ledger { Ledger }

// Text that's fit for standard output. Only `screen` can make one.
pub type Screened { pub readonly text: Text }

// Hides only the ledger's own cards, since ids and references are often long numbers too.
pub fn screen(ledger: Ledger, text: Str) -> Screened {
  cards = Set.of(ledger.book.records.map(record => record.transaction.card))
  var screened = ""
  for line in card.hide_known(text, cards).lines() {
    screened.add(printf.replace_control_chars(line))
    screened.push('\n')
  }

  Screened { text: screened }
}

// Covers the libraries' messages as well as ours. They may come before the ledger is open, so every
// long number is hidden.
pub data ScreenedLog {}

pub ScreenedLog is Log {
  fn line(self, line: LogLine) {
    Log.line(system.unquoted_line(card.hide_long_numbers("{line}")))
  }

  fn record(self, record: system.LogRecord) { @line(record.text()) }

  forward is_enabled
}
