// The whole state, which changes only by applying an entry. Replaying the journal's entries
// therefore rebuilds it.
pub module

import bytes { Bytes }
import time { Date, DayNumber }
import /src/calendar/calendar { Calendar, days_counted }
import /src/matching/book { Book, Pairing, Position }
import /src/matching/expiry { Expiry }
import /src/matching/record { Record }
import /src/matching/verdict { Terms, Verdict }

// All that one command changes. Pairings are saved, and not worked out again, so that later
// records can't move them.
pub type Entry = calendar(CalendarLoad) | batch(Batch) | pairings(List<Pairing>)

pub Entry is Bytes { is_saved = true }

pub data CalendarLoad {
  network: Text,
  window: Size,
  holidays: List<Date>,
  replaces: Bool,
  expiry: Expiry? = none,  // none keeps the one that the network has
}

pub data Batch { name: Text, records: List<Record> }

// A batch's records are those from position `start` up to `end`.
pub data BatchSpan { name: Text, start: Position, end: Position }

pub type Ledger {
  pub readonly book: Book = Book.new(),
  pub readonly networks: Map<Text, Terms> = Map(),
  pub readonly batches: List<BatchSpan> = [],
}
  // Every record can be judged.
  claim every record in @book.records { @networks.has(record.transaction.network) }

  // Batches are in order, and don't overlap.
  claim every batch in @batches { batch.start <= batch.end <= @book.records.size }
  claim every later in 0..@batches.size {
    every earlier in 0..later { @batches[earlier].end <= @batches[later].start }
  }

  // No record, pairing or batch is ever removed or changed, even by an entry that fails.
  claim every method {
    (old @book.records).is_prefix_of(@book.records)
      and (old @batches).is_prefix_of(@batches)
      and every clearing, authorization in old @book.authorization_of {
        @book.authorization_of.get(clearing) == authorization
      }
  }

pub table Rejection | message: Str {
  unknown_network   | "the network has no calendar, so load one first"
  id_conflict       | "the ledger has a different record with this id"
}

pub fn Ledger.new() -> Ledger { Ledger {} }

// Returns false for a record that's already here, as it is when a batch is sent again.
pub fn Ledger.needs(self, record: Record) -> Bool {
  // A record is skipped only if the ledger has that very record, and added only if its id is new.
  spec is_known = @networks.has(record.transaction.network)
  spec is_new = every other in @book.records { other.id != record.id }
  claim succeeds == (is_known and (is_new or @book.records.has(record)))
  claim if succeeds { result == is_new }

  if not @networks.has(record.transaction.network) { fail Rejection.unknown_network }
  position = @book.find(record.id) else return true
  if @book.records[position] != record { fail Rejection.id_conflict }
  false
}

pub spec fn Ledger.accepts(self, entry: Entry) -> Bool {
  match entry {
    :calendar(_) => true
    :batch(batch) => @can_add_all(batch.records)
    :pairings(pairings) => @book.can_pair_all(pairings)
  }
}

// Whether each record has a known network, and an id that no other has.
pub spec fn Ledger.can_add_all(self, records: [Record]) -> Bool {
  (every record in records {
    @networks.has(record.transaction.network)
      and every other in @book.records { other.id != record.id }
  })
    and every later in 0..records.size {
      every earlier in 0..later { records[earlier].id != records[later].id }
    }
}

// A failure may leave part of the entry applied, so the ledger mustn't be used after one.
pub fn Ledger.apply(edit self, take entry: Entry) {
  claim succeeds == (old self).accepts(old entry)

  // A calendar sets its own network's terms, and changes nothing else.
  claim if old entry is :calendar(load) {
    has_loaded(@networks, old @networks, load)
      and identical(self, Ledger { ..old self, networks: @networks })
  }

  // Unless it replaces the earlier ones, a calendar never raises any network's count.
  claim if old entry is :calendar(load) and not load.replaces {
    every network, terms in old @networks {
      every from: DayNumber, to: DayNumber {
        days_counted(@networks[network].calendar.holidays, from, to)
          <= days_counted(terms.calendar.holidays, from, to)
      }
    }
  }

  // A batch is added whole and listed, and changes nothing else.
  claim if succeeds and old entry is :batch(batch) {
    @book.records == old @book.records + batch.records
      and @batches.size == old @batches.size + 1
      and @batches.last() is some(span)
      and (span.name == batch.name and span.start == old @book.records.size)
      and span.end == @book.records.size
      and identical(@book.authorization_of, old @book.authorization_of)
      and identical(@networks, old @networks)
  }

  // Exactly the listed pairings are made, and nothing else changes.
  claim if succeeds and old entry is :pairings(pairings) {
    has_paired(@book, old @book, pairings) and identical(self, Ledger { ..old self, book: @book })
  }

  match take entry {
    :calendar(load) => @load_calendar(load)
    :batch(batch) => @add_batch(batch)
    :pairings(pairings) => @add_pairings(pairings)
  }
}

spec fn has_loaded(now: Map<Text, Terms>, before: Map<Text, Terms>, load: CalendarLoad) -> Bool {
  terms = now.get(load.network) else return false
  terms.window == load.window
    and terms.expiry == (load.expiry else before.get(load.network)?.expiry else :unlimited)
    and (every day: DayNumber {
      is_kept = not load.replaces
        and before.get(load.network) is some(earlier)
        and earlier.calendar.holidays.has(day)
      terms.calendar.holidays.has(day)
        == (is_kept or any date in load.holidays { date.day_number() == day })
    })
    and every other: Text {
      other == load.network or identical(now.get(other), before.get(other))
    }
}

spec fn has_paired(now: Book, before: Book, pairings: [Pairing]) -> Bool {
  identical(now.records, before.records)
    and (every pairing in pairings {
      now.authorization_of.get(pairing.clearing) == pairing.authorization
    })
    and every clearing, _ in now.authorization_of {
      before.authorization_of.has(clearing)
        or any pairing in pairings { pairing.clearing == clearing }
    }
}

fn Ledger.load_calendar(edit self, load: CalendarLoad) {
  claim has_loaded(@networks, old @networks, load)

  edit terms = @networks.get_or_insert(load.network, Terms { calendar: Calendar.new(), window: 0 })
  terms.window = load.window
  if load.expiry is some(expiry) { terms.expiry = expiry }
  if load.replaces { terms.calendar = Calendar.new() }
  terms.calendar.add_holidays(load.holidays)
}

fn Ledger.add_batch(edit self, take batch: Batch) {
  claim succeeds == (old self).can_add_all(old batch.records)

  Batch { name, records } = take batch
  start = @book.records.size
  for done, record in take records {
    invariant @book.records == old @book.records + (old batch.records)[..done]

    if not @networks.has(record.transaction.network) { fail Rejection.unknown_network }
    @book.add(record)
  }

  @batches.push(BatchSpan { name, start, end: @book.records.size })
}

fn Ledger.add_pairings(edit self, pairings: [Pairing]) {
  claim succeeds == (old @book).can_pair_all(pairings)
  claim if succeeds { has_paired(@book, old @book, pairings) }

  for done, pairing in pairings {
    invariant has_paired(@book, old @book, pairings[..done])
    invariant (old @book).can_pair_all(pairings[..done])
    invariant every clearing, authorization in old @book.authorization_of {
      @book.authorization_of.get(clearing) == authorization
    }

    prove if (old @book.clearing_of).has(pairing.authorization) {
      @book.clearing_of.has(pairing.authorization)
    }

    prove if @book.clearing_of.get(pairing.authorization) is some(clearing) {
      @book.authorization_of.get(clearing) == pairing.authorization
        and ((old @book.clearing_of).has(pairing.authorization)
          or any made in pairings[..done] { made.authorization == pairing.authorization })
    }

    @book.pair(pairing)
  }
}

// Batches are numbered from 1.
pub fn Ledger.batch_number_of(self, position: Position) -> Int {
  claim every index, batch in @batches {
    if batch.start <= position < batch.end { result == index + 1 }
  }

  @batches.partition_point(batch => batch.end <= position) + 1
}

pub fn Ledger.terms_for(self, record: Record) -> read Terms {
  @networks.get(record.transaction.network) else panic("a record's network has a calendar")
}

// Returns none unless there's a paired clearing at this position.
pub fn Ledger.verdict_on(self, clearing: Position) -> Verdict? {
  // Every paired clearing is judged with its own authorization, and by its own network's terms.
  claim (result is not none) == @book.authorization_of.has(clearing)
  claim if result is some(found) {
    found.pairing.clearing == clearing
      and found.pairing.authorization == @book.authorization_of[clearing]
      and found == verdict.judge(
        @book,
        found.pairing,
        @networks[@book.records[clearing].transaction.network],
      )
  }

  authorization = try @book.authorization_of.get(clearing)
  verdict.judge(@book, Pairing { clearing, authorization }, @terms_for(@book.records[clearing]))
}
