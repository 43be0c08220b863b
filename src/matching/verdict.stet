// Decides whether a pairing qualifies for the better fee rate.
pub module

import /src/calendar/calendar { Calendar, days_counted }
import ./book { Book, Pairing, Position, is_reversal_between }
import ./expiry { Expiry }

// A network's rules. `window` is the most settlement days that a presentment may take.
pub data Terms { calendar: Calendar, window: Size, expiry: Expiry = :unlimited }

pub type Reason = in_window | reversed(Position) | late

pub data Verdict { pairing: Pairing, settlement_days: Int, window: Size, reason: Reason }

pub fn Verdict.is_downgraded(self) -> Bool { @reason is :late }

pub fn judge(book: Book, pairing: Pairing, terms: Terms) -> Verdict {
  claim result.pairing == pairing and result.window == terms.window
  claim result.settlement_days == days_counted(
    terms.calendar.holidays,
    book.records[pairing.authorization].date().day_number(),
    book.records[pairing.clearing].date().day_number(),
  )

  claim result.is_downgraded()
    == (result.settlement_days > terms.window and every position in 0..book.records.size {
      not is_reversal_between(book.records, pairing, position)
    })

  // The reason that's given is true.
  claim (result.reason is :in_window) == (result.settlement_days <= terms.window)
  claim if result.reason is :reversed(by) { is_reversal_between(book.records, pairing, by) }

  // No calendar can downgrade a merchant who presents within the window in ordinary days.
  claim if result.is_downgraded() {
    book.records[pairing.clearing].date().day_number()
      > book.records[pairing.authorization].date().day_number() + terms.window
  }

  authorized = book.records[pairing.authorization].date()
  presented = book.records[pairing.clearing].date()
  settlement_days = terms.calendar.settlement_days(authorized, presented)
  reason: Reason = if settlement_days <= terms.window {
    :in_window
  } else if book.reversal_between(pairing) is some(reversal) {
    :reversed(reversal)
  } else {
    :late
  }

  Verdict { pairing, settlement_days, window: terms.window, reason }
}
