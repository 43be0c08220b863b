// Chooses an authorization for each clearing. This only proposes: `Book.pair` has the last word.
pub module

part proofs/pairing

import ./book { Book, Pairing, Position }
import ./expiry { Expiry }
import ./record { Kind, Record, Transaction }
import ./verdict { Terms }

// Whether two records are of one transaction, and `first` comes first. Of records with the same
// time, clearings come last, and otherwise the first imported is first.
spec fn precedes(records: [Record], first: Int, second: Int) -> Bool {
  a = records.get(first) else return false
  b = records.get(second) else return false
  if a.transaction != b.transaction { return false }
  if a.at != b.at { return a.at < b.at }
  if (a.kind is :clearing) != (b.kind is :clearing) { return b.kind is :clearing }
  first < second
}

spec fn is_up_to(records: [Record], position: Int, last: Int) -> Bool {
  position == last or precedes(records, position, last)
}

// Whether a reversal has followed this authorization, by the time of the record `last`.
spec fn is_reversed_by(records: [Record], authorization: Int, last: Int) -> Bool {
  any position, record in records {
    record.kind is :reversal
      and precedes(records, authorization, position)
      and is_up_to(records, position, last)
  }
}

// Whether another authorization has followed such a reversal.
spec fn is_replaced_by(records: [Record], authorization: Int, last: Int) -> Bool {
  any position, record in records {
    record.kind is :authorization
      and is_reversed_by(records, authorization, position)
      and is_up_to(records, position, last)
  }
}

// Whether both are unpaired, and the authorization comes first and hasn't been replaced.
spec fn may_take(book: Book, clearing: Position, authorization: Position) -> Bool {
  precedes(book.records, authorization, clearing)
    and is_unpaired(book, clearing, :clearing)
    and is_unpaired(book, authorization, :authorization)
    and not is_replaced_by(book.records, authorization, clearing)
}

internal spec fn is_unpaired(book: Book, position: Position, kind: Kind) -> Bool {
  book.records.get(position) is some(record)
    and record.kind == kind
    and not book.authorization_of.has(position)
    and not book.clearing_of.has(position)
}

// Whether this authorization has expired on the date of the record `last`.
spec fn is_expired_by(records: [Record], expiry: Expiry, authorization: Int, last: Int) -> Bool {
  authorized = records.get(authorization) else return false
  now = records.get(last) else return false
  expiry is :after(days) and now.date().day_number() > authorized.date().day_number() + days
}

// Whether the clearing would rather have `taken` than `other`. It wants the earliest that hasn't
// expired, and failing that, the latest.
spec fn prefers(records: [Record], expiry: Expiry, clearing: Int, taken: Int, other: Int) -> Bool {
  if is_expired_by(records, expiry, taken, clearing) {
    is_expired_by(records, expiry, other, clearing) and precedes(records, other, taken)
  } else {
    is_expired_by(records, expiry, other, clearing) or precedes(records, taken, other)
  }
}

// Whether the clearing gets this authorization or one that it prefers, or else an older clearing
// gets it.
spec fn is_served(
  records: [Record],
  expiry: Expiry,
  pairings: [Pairing],
  clearing: Position,
  authorization: Position,
) -> Bool {
  any pairing in pairings {
    (pairing.clearing == clearing
        and prefers(records, expiry, clearing, pairing.authorization, authorization))
      or (pairing.authorization == authorization and is_up_to(records, pairing.clearing, clearing))
  }
}

// Returns the pairings that can be made now, in the order that their clearings were imported.
pub fn propose(book: Book, networks: Map<Text, Terms>) -> List<Pairing> {
  // The book accepts them all.
  claim book.can_pair_all(result)

  // No clearing is left waiting beside an authorization that it could have taken.
  claim every clearing: Position, authorization: Position {
    if may_take(book, clearing, authorization) {
      any pairing in result {
        pairing.clearing == clearing or pairing.authorization == authorization
      }
    }
  }

  // Each clearing, oldest first, takes the authorization that it prefers, of those that it may.
  claim every pairing in result { may_take(book, pairing.clearing, pairing.authorization) }
  claim every clearing: Position, authorization: Position {
    if may_take(book, clearing, authorization) {
      networks.get(book.records[clearing].transaction.network) is some(terms)
        and is_served(book.records, terms.expiry, result, clearing, authorization)
    }
  }

  // Which clearings are paired doesn't depend on the networks' terms.
  claim every clearing: Position {
    (any pairing in result { pairing.clearing == clearing }) == gets_paired(book, clearing)
  }

  var pairings = List<Pairing>()
  waiting = waiting_histories(book)
  for transaction, history in waiting {
    invariant are_distinct(pairings)
    invariant every pairing in pairings {
      may_take(book, pairing.clearing, pairing.authorization)
        and not _rest.has(book.records[pairing.clearing].transaction)
    }

    invariant every clearing: Position, authorization: Position {
      if may_take(book, clearing, authorization)
          and not _rest.has(book.records[clearing].transaction) {
        networks.get(book.records[clearing].transaction.network) is some(terms)
          and is_served(book.records, terms.expiry, pairings, clearing, authorization)
      }
    }

    invariant every clearing, record in book.records {
      (any pairing in pairings { pairing.clearing == clearing })
        == (not _rest.has(record.transaction) and gets_paired(book, clearing))
    }

    ordered = in_time_order(book, history)
    prove is_history(book.records, ordered, transaction)
    expiry = networks[transaction.network].expiry
    pairings.append(pair_within(book, expiry, ordered, proof_only(transaction)))
  }

  pairings.sort_by_int(pairing => pairing.clearing)
  pairings
}

// Expiry never costs a clearing its pairing: any two sets of terms pair the same clearings.
pub proof fn expiry_costs_no_pairing(book: Book, one: Map<Text, Terms>, other: Map<Text, Terms>) {
  claim if propose(book, one) returns first and propose(book, other) returns second {
    every pairing in first {
      any same in second { same.clearing == pairing.clearing }
    }
  }
}

// The records of each transaction that has an unpaired clearing.
fn waiting_histories(book: Book) -> Map<Transaction, List<Position>> {
  claim every position, record in book.records {
    if is_unpaired(book, position, :clearing) { result.has(record.transaction) }
  }

  claim every transaction, history in result {
    lists(book.records, history, transaction, book.records.size)
  }

  var waiting = Map<Transaction, List<Position>>()
  for position, record in book.records {
    invariant every _, history in waiting { history.is_empty() }
    invariant every seen in 0..position {
      if is_unpaired(book, seen, :clearing) { waiting.has(book.records[seen].transaction) }
    }

    if record.kind is :clearing and not book.is_paired(position) {
      waiting[record.transaction] = []
    }
  }

  for position, record in book.records {
    invariant every seen in 0..book.records.size {
      if is_unpaired(book, seen, :clearing) { waiting.has(book.records[seen].transaction) }
    }

    invariant every transaction, history in waiting {
      lists(book.records, history, transaction, position)
    }

    if edit waiting.get(record.transaction) is some(history) { history.push(position) }
  }

  waiting
}

// Every record of this transaction, in the order that pairing takes them.
pub fn history_of(book: Book, transaction: Transaction) -> List<Position> {
  var positions = List<Position>()
  for position, record in book.records {
    if record.transaction == transaction { positions.push(position) }
  }

  in_time_order(book, positions)
}

fn in_time_order(book: Book, positions: [Position]) -> List<Position> {
  claim every transaction: Transaction {
    if lists(book.records, positions, transaction, book.records.size) {
      is_history(book.records, result, transaction)
    }
  }

  positions.sorted_by(position => {
    record = book.records[position]
    (record.at, record.kind is :clearing, position)
  })
}

// A transaction's open authorizations, oldest first. Those that a clearing has found expired are
// set aside, so that no later one has to step over them.
type Open { expired: List<Position> = [], rest: Deque<Position> = Deque() }

spec fn Open.items(self) -> [Position] { @expired + @rest.items() }

// Takes the earliest that hasn't expired, so that authorizing again can't restart the clock without
// a reversal. If all have, it takes the latest.
fn Open.take_for(edit self, book: Book, expiry: Expiry, clearing: Position) -> Position? {
  proved require are_in_order(book.records, @items())
  proved require have_expired(book.records, expiry, @expired, clearing)
  claim are_in_order(book.records, @items())
  claim have_expired(book.records, expiry, @expired, clearing)
  claim every position: Position {
    @items().has(position) == ((old self).items().has(position) and result != position)
  }

  claim (result is none) == ((old self).items().size == 0)
  claim every position in @items() { (old self).items().has(position) }
  claim @items().size == max((old self).items().size - 1, 0)
  claim if result is some(taken) {
    (old self).items().has(taken)
      and every other in @items() { prefers(book.records, expiry, clearing, taken, other) }
  }

  presented = book.records[clearing].date()
  while @rest.pop_front() is some(earliest) {
    invariant @items() == (old self).items()

    if not expiry.has_expired(book.records[earliest].date(), presented) { return earliest }
    @expired.push(earliest)
  }

  @expired.pop()
}

fn pair_within(
  book: Book,
  expiry: Expiry,
  history: [Position],
  transaction: ProofOnly<Transaction>,
) -> List<Pairing> {
  proved require is_history(book.records, history, transaction)
  claim are_distinct(result)
  claim every clearing in history {
    (any pairing in result { pairing.clearing == clearing }) == gets_paired(book, clearing)
  }

  claim every pairing in result {
    may_take(book, pairing.clearing, pairing.authorization)
      and book.records[pairing.clearing].transaction == transaction
  }

  claim every clearing: Position, authorization: Position {
    if may_take(book, clearing, authorization)
        and book.records[clearing].transaction == transaction {
      is_served(book.records, expiry, result, clearing, authorization)
    }
  }

  var pairings = List<Pairing>(), open = Open {}, is_reversed = false
  spec var last = -1
  proof this_history_decides(book, history, transaction)
  for done, position in history {
    invariant last == if done == 0 { -1 } else { history[done - 1] }
    invariant are_open(book, open.items(), last)
    invariant every waiting in open.items() {
      is_reversed_by(book.records, waiting, last) == is_reversed
    }

    invariant accounts_for_all(book, open.items(), pairings, last)
    invariant are_distinct(pairings)
    invariant every pairing in pairings {
      may_take(book, pairing.clearing, pairing.authorization)
        and is_up_to(book.records, pairing.clearing, last)
        and not open.items().has(pairing.authorization)
    }

    invariant serves_all(book, expiry, pairings, last)
    invariant have_expired(book.records, expiry, open.expired, last)
    invariant (open.items().size, is_reversed) == open_after(book, history, done)
    invariant every at in 0..done {
      (any pairing in pairings { pairing.clearing == history[at] }) == finds_open(book, history, at)
    }

    proof is_next_in_history(book.records, history, transaction, done)
    proof one_more_record(book.records, last, position)
    spec last = position
    match book.records[position].kind {
      :reversal => is_reversed = true
      :authorization => {
        // A re-authorization replaces all that was reversed.
        if is_reversed { open = Open {} }
        is_reversed = false
        if book.is_paired(position) { continue }
        spec earlier = open.items()
        open.rest.push_back(position)
        prove open.items() == earlier + [position]
      }
      :clearing => {
        if book.is_paired(position) { continue }
        authorization = open.take_for(book, expiry, position) else continue
        pairings.push(Pairing { clearing: position, authorization })
      }
    }
  }

  pairings
}
