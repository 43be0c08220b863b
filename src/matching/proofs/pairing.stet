// The terms and lemmas that only the proof of `propose` needs.
part of pairing

// Whether these are the positions below `end` of this transaction's records, each listed once.
spec fn lists(
  records: [Record],
  positions: [Position],
  transaction: Transaction,
  end: Int,
) -> Bool {
  (every position in positions {
    position < end and records.get(position) is some(record) and record.transaction == transaction
  })
    and (every position, record in records {
      if position < end and record.transaction == transaction { positions.has(position) }
    })
    and every later in 0..positions.size {
      every earlier in 0..later { positions[earlier] != positions[later] }
    }
}

spec fn is_history(records: [Record], history: [Position], transaction: Transaction) -> Bool {
  lists(records, history, transaction, records.size) and are_in_order(records, history)
}

spec fn are_in_order(records: [Record], positions: [Position]) -> Bool {
  every later in 0..positions.size {
    every earlier in 0..later { precedes(records, positions[earlier], positions[later]) }
  }
}

spec fn are_distinct(pairings: [Pairing]) -> Bool {
  every later in 0..pairings.size {
    every earlier in 0..later {
      pairings[earlier].clearing != pairings[later].clearing
        and pairings[earlier].authorization != pairings[later].authorization
    }
  }
}

// Below, `last` is the latest record that the walk through a history has taken, or at first -1.
spec fn is_next(records: [Record], last: Int, next: Position) -> Bool {
  next < records.size
    and (last == -1 or precedes(records, last, next))
    and every position in 0..records.size {
      precedes(records, position, next) == is_up_to(records, position, last)
    }
}

spec fn are_open(book: Book, open: [Position], last: Int) -> Bool {
  (every position in open {
    is_unpaired(book, position, :authorization)
      and is_up_to(book.records, position, last)
      and not is_replaced_by(book.records, position, last)
  }) and are_in_order(book.records, open)
}

spec fn have_expired(records: [Record], expiry: Expiry, positions: [Position], last: Int) -> Bool {
  every position in positions { is_expired_by(records, expiry, position, last) }
}

// Each unpaired authorization so far is open, replaced or taken.
spec fn accounts_for_all(book: Book, open: [Position], pairings: [Pairing], last: Int) -> Bool {
  every position: Position {
    if is_unpaired(book, position, :authorization) and is_up_to(book.records, position, last) {
      open.has(position)
        or is_replaced_by(book.records, position, last)
        or any pairing in pairings { pairing.authorization == position }
    }
  }
}

spec fn serves_all(book: Book, expiry: Expiry, pairings: [Pairing], last: Int) -> Bool {
  every clearing: Position, authorization: Position {
    if may_take(book, clearing, authorization) and is_up_to(book.records, clearing, last) {
      is_served(book.records, expiry, pairings, clearing, authorization)
    }
  }
}

// How many authorizations are open after the first `done` records, and whether they're reversed.
// Neither depends on which ones the clearings took.
spec fn open_after(book: Book, history: [Position], done: Int) -> (Int, Bool) {
  decreases max(done, 0)

  position = history.get(done - 1) else return (0, false)
  record = book.records.get(position) else return (0, false)
  (count, is_reversed) = open_after(book, history, done - 1)
  unpaired = Int(is_unpaired(book, position, record.kind))
  match record.kind {
    :reversal => (count, true)
    :authorization => (if is_reversed { unpaired } else { count + unpaired }, false)
    :clearing => (max(count - unpaired, 0), is_reversed)
  }
}

spec fn finds_open(book: Book, history: [Position], at: Int) -> Bool {
  history.get(at) is some(position)
    and is_unpaired(book, position, :clearing)
    and open_after(book, history, at).0 > 0
}

// Whether this is an unpaired clearing that finds an authorization open in its transaction's
// history.
spec fn gets_paired(book: Book, clearing: Position) -> Bool {
  is_unpaired(book, clearing, :clearing) and any history: List<Position> {
    is_history(book.records, history, book.records[clearing].transaction)
      and any at, position in history { position == clearing and finds_open(book, history, at) }
  }
}

proof fn this_history_decides(book: Book, history: [Position], transaction: Transaction) {
  require is_history(book.records, history, transaction)

  claim every at, position in history {
    gets_paired(book, position) == finds_open(book, history, at)
  }

  prove every other: List<Position> {
    if is_history(book.records, other, transaction) { other == history }
  } by {
    if is_history(book.records, other, transaction) {
      histories_agree(book.records, history, other, transaction, history.size)
    }
  }
}

proof fn histories_agree(
  records: [Record],
  one: [Position],
  other: [Position],
  transaction: Transaction,
  done: Int,
) {
  require is_history(records, one, transaction), is_history(records, other, transaction)
  require 0 <= done <= one.size

  claim done <= other.size and every at in 0..done { one[at] == other[at] }
  decreases done

  if done > 0 { histories_agree(records, one, other, transaction, done - 1) }
}

proof fn is_next_in_history(
  records: [Record],
  history: [Position],
  transaction: Transaction,
  done: Int,
) {
  require is_history(records, history, transaction), 0 <= done < history.size

  claim is_next(records, if done == 0 { -1 } else { history[done - 1] }, history[done])
}

proof fn one_more_record(records: [Record], last: Int, next: Position) {
  require is_next(records, last, next)

  claim every position in 0..records.size {
    is_reversed_by(records, position, next)
      == (is_reversed_by(records, position, last)
        or (records[next].kind is :reversal and is_up_to(records, position, last)))
  }

  claim every position in 0..records.size {
    is_replaced_by(records, position, next)
      == (is_replaced_by(records, position, last)
        or (records[next].kind is :authorization and is_reversed_by(records, position, last)))
  }

  claim not is_reversed_by(records, next, next) and not is_replaced_by(records, next, next)
}

proof fn dates_follow_times(records: [Record], first: Int, second: Int) {
  about precedes(records, first, second)
  claim if precedes(records, first, second) {
    records[first].date().day_number() <= records[second].date().day_number()
  }
}
