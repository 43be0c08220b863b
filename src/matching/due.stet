// Says where each unpaired authorization stands on a date, and by when it has to be presented.
pub module

import time { Date }
import /src/calendar/calendar { days_counted }
import ./book { Book, Position, is_reversal_after }
import ./pairing { is_unpaired }
import ./record { Record }
import ./verdict { Terms }

pub table State | needs_presenting: Bool {
  ready         | false
  reversed      | false
  expired       | false
  overdue       | true
  urgent        | true
  open          | true
}

// `settlement_days` is what a clearing on the date that was asked about would count.
pub data Standing { authorization: Position, settlement_days: Int, last_day: Date, state: State }

// Whether the count and the last day are those of an authorization with this date.
spec fn are_counted(terms: Terms, authorized: Date, on: Date, count: Int, last_day: Date) -> Bool {
  holidays = terms.calendar.holidays
  count == days_counted(holidays, authorized.day_number(), on.day_number())
    and every day: time.DayNumber {
      (day <= last_day.day_number())
        == (days_counted(holidays, authorized.day_number(), day) <= terms.window)
    }
}

pub fn standings(book: Book, networks: Map<Text, Terms>, on: Date) -> List<Standing> {
  // Every unpaired authorization is listed, and nothing else.
  claim every position: Position {
    is_unpaired(book, position, :authorization) == any it in result { it.authorization == position }
  }

  // They go by last day and then by order of import, so none is listed twice.
  claim every later in 0..result.size {
    every earlier in 0..later {
      (result[earlier].last_day.day_number(), result[earlier].authorization)
        < (result[later].last_day.day_number(), result[later].authorization)
    }
  }

  // Each is counted by its own network's terms.
  claim every it in result {
    book.records.get(it.authorization) is some(record)
      and networks.get(record.transaction.network) is some(terms)
      and are_counted(terms, record.date(), on, it.settlement_days, it.last_day)
  }

  ready = Set.of(pairing.propose(book, networks).map(it => it.authorization))

  // A network's authorizations of one date share their count and last day, which are slow to find.
  var counted = Map<(Str, Date), (Int, Date)>(), listed = List<Standing>()
  for position, record in book.records {
    if record.kind is not :authorization or book.is_paired(position) { continue }
    terms = networks[record.transaction.network]
    authorized = record.date()
    (settlement_days, last_day) = counted.get_or_insert_by(
      (record.transaction.network, authorized),
      () => (
        terms.calendar.settlement_days(authorized, on),
        terms.calendar.last_day(authorized, terms.window),
      ),
    )

    state: State = if ready.has(position) {
      :ready
    } else if book.is_reversed(position) {
      :reversed
    } else if terms.expiry.has_expired(authorized, on) {
      :expired
    } else if settlement_days > terms.window {
      :overdue
    } else if settlement_days == terms.window {
      :urgent
    } else {
      :open
    }

    listed.push(Standing { authorization: position, settlement_days, last_day, state })
  }

  listed.sort_by_int(it => it.last_day.day_number())
  listed
}
