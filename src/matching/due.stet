// Says where each unpaired authorization stands on a date, and by when it has to be presented.
pub module

import time { Date, DayNumber }
import /src/calendar/calendar { days_counted }
import ./book { Book, Pairing, Position, is_reversal_after, is_reversal_between }
import ./pairing { is_unpaired }
import ./record { Record }
import ./verdict { Terms }

pub table State | needs_presenting: Bool {
  ready         | false
  reversed      | false
  expired       | false
  overdue       | true
  urgent        | true
  open          | true
}

// `settlement_days` is what a clearing on the date that was asked about would count.
pub data Standing { authorization: Position, settlement_days: Int, last_day: Date, state: State }

// Whether the count and the last day are those of an authorization with this date.
spec fn are_counted(terms: Terms, authorized: Date, on: Date, count: Int, last_day: Date) -> Bool {
  holidays = terms.calendar.holidays
  count == days_counted(holidays, authorized.day_number(), on.day_number())
    and every day: DayNumber {
      (day <= last_day.day_number())
        == (days_counted(holidays, authorized.day_number(), day) <= terms.window)
    }
}

// Whether it's counted by its own network's terms, and has the first state that fits.
spec fn is_true(it: Standing, book: Book, networks: Map<Text, Terms>, on: Date) -> Bool {
  record = book.records.get(it.authorization) else return false
  terms = networks.get(record.transaction.network) else return false
  is_reversed = any position in 0..book.records.size {
    is_reversal_after(book.records, it.authorization, position)
  }

  has_expired = terms.expiry is :after(days) and on.day_number() > record.date().day_number() + days
  is_live = not is_reversed and not has_expired
  are_counted(terms, record.date(), on, it.settlement_days, it.last_day) and match it.state {
    :ready => true
    :reversed => is_reversed
    :expired => has_expired and not is_reversed
    :overdue => is_live and it.settlement_days > terms.window
    :urgent => is_live and it.settlement_days == terms.window
    :open => is_live and it.settlement_days < terms.window
  }
}

pub fn standings(book: Book, networks: Map<Text, Terms>, on: Date) -> List<Standing> {
  // Every unpaired authorization is listed, and nothing else.
  claim every position: Position {
    is_unpaired(book, position, :authorization) == any it in result { it.authorization == position }
  }

  // They go by last day and then by order of import, so none is listed twice.
  claim every later in 0..result.size {
    every earlier in 0..later {
      (result[earlier].last_day.day_number(), result[earlier].authorization)
        < (result[later].last_day.day_number(), result[later].authorization)
    }
  }

  claim every it in result { is_true(it, book, networks, on) }
  claim every it in result {
    (it.state is :ready)
      == any next in pairing.propose(book, networks) { next.authorization == it.authorization }
  }

  ready = Set.of(pairing.propose(book, networks).map(it => it.authorization))

  // A network's authorizations of one date share their count and last day, which are slow to find.
  var counted = Map<(Str, Date), (Int, Date)>(), listed = List<Standing>()
  for position, record in book.records {
    invariant every key, found in counted {
      networks.get(key.0) is some(terms) and are_counted(terms, key.1, on, found.0, found.1)
    }

    invariant every it in listed {
      is_true(it, book, networks, on) and (it.state is :ready) == ready.has(it.authorization)
    }

    invariant every seen: Position {
      (seen < position and is_unpaired(book, seen, :authorization))
        == any it in listed { it.authorization == seen }
    }

    invariant every later in 0..listed.size {
      every earlier in 0..later { listed[earlier].authorization < listed[later].authorization }
    }

    if record.kind is not :authorization or book.is_paired(position) { continue }
    terms = networks[record.transaction.network]
    authorized = record.date()
    (settlement_days, last_day) = counted.get_or_insert_by(
      (record.transaction.network, authorized),
      () => (
        terms.calendar.settlement_days(authorized, on),
        terms.calendar.last_day(authorized, terms.window),
      ),
    )

    state: State = if ready.has(position) {
      :ready
    } else if book.is_reversed(position) {
      :reversed
    } else if terms.expiry.has_expired(authorized, on) {
      :expired
    } else if settlement_days > terms.window {
      :overdue
    } else if settlement_days == terms.window {
      :urgent
    } else {
      :open
    }

    listed.push(Standing { authorization: position, settlement_days, last_day, state })
  }

  listed.sort_by_int(it => it.last_day.day_number())
  listed
}

// A merchant can rely on a listed last day, whatever is imported into the book afterwards.
pub proof fn last_day_decides_the_verdict(
  book: Book,
  networks: Map<Text, Terms>,
  on: Date,
  later: Book,
  made: Pairing,
) {
  require book.records.is_prefix_of(later.records)
  require later.authorization_of.get(made.clearing) == made.authorization
  require every at in 0..later.records.size { not is_reversal_between(later.records, made, at) }

  clearing = later.records[made.clearing]
  claim every it in standings(book, networks, on) {
    if it.authorization == made.authorization {
      verdict.judge(later, made, networks[clearing.transaction.network]).is_downgraded()
        == clearing.date().is_after(it.last_day)
    }
  }
}
