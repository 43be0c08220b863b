// The whole state, which changes only by applying an entry. Replaying the journal's entries
// therefore rebuilds it.
pub module

import bytes { Bytes }
import time { Date }
import /src/calendar/calendar { Calendar }
import /src/matching/book { Book, Pairing, Position }
import /src/matching/record { Record }
import /src/matching/verdict { Terms, Verdict }

// All that one command changes. Pairings are saved, and not worked out again, so that later
// records can't move them.
pub type Entry = calendar(CalendarLoad) | batch(Batch) | pairings(List<Pairing>)

pub Entry is Bytes { is_saved = true }

pub data CalendarLoad { network: Text, window: Size, holidays: List<Date>, replaces: Bool }
pub data Batch { name: Text, records: List<Record> }

// A batch's records are those from position `start` up to `end`.
pub data BatchSpan { name: Text, start: Position, end: Position }

pub type Ledger {
  pub readonly book: Book = Book.new(),
  pub readonly networks: Map<Text, Terms> = Map(),
  pub readonly batches: List<BatchSpan> = [],
}

pub table Rejection | message: Str {
  unknown_network   | "the network has no calendar, so load one first"
  id_conflict       | "the ledger has a different record with this id"
}

pub fn Ledger.new() -> Ledger { Ledger {} }

// Returns false for a record that's already here, as it is when a batch is sent again.
pub fn Ledger.needs(self, record: Record) -> Bool {
  if not @networks.has(record.transaction.network) { fail Rejection.unknown_network }
  position = @book.find(record.id) else return true
  if @book.records[position] != record { fail Rejection.id_conflict }
  false
}

// A failure may leave part of the entry applied, so the ledger mustn't be used after one.
pub fn Ledger.apply(edit self, take entry: Entry) {
  match take entry {
    :calendar(load) => @load_calendar(load)
    :batch(batch) => @add_batch(batch)
    :pairings(pairings) => for pairing in pairings { @book.pair(pairing) }
  }
}

fn Ledger.load_calendar(edit self, load: CalendarLoad) {
  edit terms = @networks.get_or_insert(load.network, Terms { calendar: Calendar.new(), window: 0 })
  terms.window = load.window
  if load.replaces { terms.calendar = Calendar.new() }
  for holiday in load.holidays { terms.calendar.add_holiday(holiday) }
}

fn Ledger.add_batch(edit self, take batch: Batch) {
  Batch { name, records } = take batch
  start = @book.records.size
  for record in take records {
    if not @networks.has(record.transaction.network) { fail Rejection.unknown_network }
    @book.add(record)
  }

  @batches.push(BatchSpan { name, start, end: @book.records.size })
}

// Batches are numbered from 1.
pub fn Ledger.batch_number_of(self, position: Position) -> Int {
  @batches.partition_point(batch => batch.end <= position) + 1
}

pub fn Ledger.terms_for(self, record: Record) -> read Terms {
  @networks.get(record.transaction.network) else panic("a record's network has a calendar")
}

// Returns none unless there's a paired clearing at this position.
pub fn Ledger.verdict_on(self, clearing: Position) -> Verdict? {
  // Every paired clearing is judged with its own authorization, and by its own network's terms.
  claim (result is not none) == @book.authorization_of.has(clearing)
  claim if result is some(found) {
    found.pairing.clearing == clearing
      and found.pairing.authorization == @book.authorization_of[clearing]
      and found == verdict.judge(
        @book,
        found.pairing,
        @networks[@book.records[clearing].transaction.network],
      )
  }

  authorization = try @book.authorization_of.get(clearing)
  verdict.judge(@book, Pairing { clearing, authorization }, @terms_for(@book.records[clearing]))
}
