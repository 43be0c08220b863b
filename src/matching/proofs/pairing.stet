// The terms and lemmas that only the proof of `propose` needs.
part of pairing

// Whether these are the positions below `end` of this transaction's records, each listed once.
spec fn lists(
  records: [Record],
  positions: [Position],
  transaction: Transaction,
  end: Int,
) -> Bool {
  (every position in positions {
    position < end and records.get(position) is some(record) and record.transaction == transaction
  })
    and (every position, record in records {
      if position < end and record.transaction == transaction { positions.has(position) }
    })
    and every later in 0..positions.size {
      every earlier in 0..later { positions[earlier] != positions[later] }
    }
}

spec fn is_history(records: [Record], history: [Position], transaction: Transaction) -> Bool {
  lists(records, history, transaction, records.size) and are_in_order(records, history)
}

spec fn are_in_order(records: [Record], positions: [Position]) -> Bool {
  every later in 0..positions.size {
    every earlier in 0..later { precedes(records, positions[earlier], positions[later]) }
  }
}

spec fn are_distinct(pairings: [Pairing]) -> Bool {
  every later in 0..pairings.size {
    every earlier in 0..later {
      pairings[earlier].clearing != pairings[later].clearing
        and pairings[earlier].authorization != pairings[later].authorization
    }
  }
}

// Below, `last` is the latest record that the walk through a history has taken, or at first -1.
spec fn is_next(records: [Record], last: Int, next: Position) -> Bool {
  next < records.size
    and (last == -1 or precedes(records, last, next))
    and every position in 0..records.size {
      precedes(records, position, next) == is_up_to(records, position, last)
    }
}

spec fn are_open(book: Book, open: [Position], last: Int) -> Bool {
  (every position in open {
    is_unpaired(book, position, :authorization)
      and is_up_to(book.records, position, last)
      and not is_replaced_by(book.records, position, last)
  }) and are_in_order(book.records, open)
}

spec fn have_expired(records: [Record], expiry: Expiry, positions: [Position], last: Int) -> Bool {
  every position in positions { is_expired_by(records, expiry, position, last) }
}

// Each unpaired authorization so far is open, replaced or taken.
spec fn accounts_for_all(book: Book, open: [Position], pairings: [Pairing], last: Int) -> Bool {
  every position: Position {
    if is_unpaired(book, position, :authorization) and is_up_to(book.records, position, last) {
      open.has(position)
        or is_replaced_by(book.records, position, last)
        or any pairing in pairings { pairing.authorization == position }
    }
  }
}

spec fn serves_all(book: Book, expiry: Expiry, pairings: [Pairing], last: Int) -> Bool {
  every clearing: Position, authorization: Position {
    if may_take(book, clearing, authorization) and is_up_to(book.records, clearing, last) {
      is_served(book.records, expiry, pairings, clearing, authorization)
    }
  }
}

proof fn is_next_in_history(
  records: [Record],
  history: [Position],
  transaction: Transaction,
  done: Int,
) {
  require is_history(records, history, transaction), 0 <= done < history.size

  claim is_next(records, if done == 0 { -1 } else { history[done - 1] }, history[done])
}

proof fn one_more_record(records: [Record], last: Int, next: Position) {
  require is_next(records, last, next)

  claim every position in 0..records.size {
    is_reversed_by(records, position, next)
      == (is_reversed_by(records, position, last)
        or (records[next].kind is :reversal and is_up_to(records, position, last)))
  }

  claim every position in 0..records.size {
    is_replaced_by(records, position, next)
      == (is_replaced_by(records, position, last)
        or (records[next].kind is :authorization and is_reversed_by(records, position, last)))
  }

  claim not is_reversed_by(records, next, next) and not is_replaced_by(records, next, next)
}

proof fn dates_follow_times(records: [Record], first: Int, second: Int) {
  about precedes(records, first, second)
  claim if precedes(records, first, second) {
    records[first].date().day_number() <= records[second].date().day_number()
  }
}
