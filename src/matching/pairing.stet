// Chooses an authorization for each clearing. This only proposes: `Book.pair` has the last word.
pub module

import ./book { Book, Pairing, Position }
import ./record { Transaction }

// Returns the pairings that can be made now, in the order that their clearings were imported.
pub fn propose(book: Book) -> List<Pairing> {
  var waiting = Map<Transaction, List<Position>>()
  for position, record in book.records {
    if record.kind is :clearing and not book.is_paired(position) {
      waiting[record.transaction] = []
    }
  }

  for position, record in book.records {
    if edit waiting.get(record.transaction) is some(history) { history.push(position) }
  }

  var pairings = List<Pairing>()
  for _, history in waiting {
    pairings.append(pair_within(book, in_time_order(book, history)))
  }

  pairings.sort_by_int(pairing => pairing.clearing)
  pairings
}

// Every record of this transaction, in the order that pairing takes them.
pub fn history_of(book: Book, transaction: Transaction) -> List<Position> {
  var positions = List<Position>()
  for position, record in book.records {
    if record.transaction == transaction { positions.push(position) }
  }

  in_time_order(book, positions)
}

// Of records with the same time, clearings come last, and otherwise the first imported is first.
fn in_time_order(book: Book, positions: [Position]) -> List<Position> {
  positions.sorted_by(position => {
    record = book.records[position]
    (record.at, record.kind is :clearing, position)
  })
}

// Each clearing takes the earliest open authorization, so that authorizing again can't restart the
// clock without a reversal.
fn pair_within(book: Book, history: [Position]) -> List<Pairing> {
  var pairings = List<Pairing>(), open = Deque<Position>(), is_reversed = false
  for position in history {
    match book.records[position].kind {
      :reversal => is_reversed = true
      :authorization => {
        // A re-authorization replaces all that was reversed.
        if is_reversed { open.clear() }
        is_reversed = false
        if not book.is_paired(position) { open.push_back(position) }
      }
      :clearing => if not book.is_paired(position) and open.pop_front() is some(authorization) {
        pairings.push(Pairing { clearing: position, authorization })
      }
    }
  }

  pairings
}
