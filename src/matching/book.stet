// Every record that has been imported, and which of them are paired. Records are only ever added,
// so a record's position names it for good.
pub module

import bytes { Bytes }
import sorted { SortedMap }
import ./record { Record, Transaction }

pub type Position = Size

pub data Pairing { clearing: Position, authorization: Position }

pub Pairing is Bytes

pub type Book {
  pub readonly records: List<Record> = [],
  positions: Map<Text, Position> = Map(),                             // by id
  reversals: Map<Transaction, SortedMap<(Moment, Int), ()>> = Map(),  // by time and position
  pub readonly authorization_of: Map<Position, Position> = Map(),     // by clearing
  pub readonly clearing_of: Map<Position, Position> = Map(),          // by authorization
}
  // No two records have the same id.
  claim every position, record in @records { @positions.get(record.id) == position }
  claim every id, position in @positions {
    position < @records.size and @records[position].id == id
  }

  // The index of reversals has them all, and nothing else.
  claim every position, record in @records {
    if record.kind is :reversal {
      @reversals.get(record.transaction) is some(listed) and listed.has((record.at, position))
    }
  }

  claim every transaction, listed in @reversals {
    listed.is_valid() and every entry in listed.entries() {
      @records.get(entry.key.1) is some(record)
        and record.kind is :reversal
        and record.transaction == transaction
        and record.at == entry.key.0
    }
  }

  // The two maps mirror each other, so neither side of a pairing has a second partner.
  claim every clearing, authorization in @authorization_of {
    @clearing_of.get(authorization) == clearing
  }

  claim every authorization, clearing in @clearing_of {
    @authorization_of.get(clearing) == authorization
  }

  claim every clearing, authorization in @authorization_of {
    clearing < @records.size
      and authorization < @records.size
      and belong_together(@records[authorization], @records[clearing])
  }

  // No record or pairing is ever removed or changed.
  claim every method {
    @records.size >= old @records.size
      and (every position, record in old @records { @records[position] == record })
      and every clearing, authorization in old @authorization_of {
        @authorization_of.get(clearing) == authorization
      }
  }

spec fn belong_together(authorization: Record, clearing: Record) -> Bool {
  authorization.kind is :authorization
    and clearing.kind is :clearing
    and authorization.transaction == clearing.transaction
    and authorization.at <= clearing.at
}

pub type Refusal = id_taken | not_a_pair | already_paired

pub fn Book.new() -> Book { Book {} }

pub fn Book.find(self, id: Str) -> Position? {
  claim (result is none) == every record in @records { record.id != id }
  claim if result is some(position) { @records[position].id == id }

  @positions.get(id)
}

pub fn Book.add(edit self, take record: Record) {
  claim fails == ((old self).find((old record).id) is not none)
  claim @records == if succeeds { old @records + [old record] } else { old @records }
  claim identical(@authorization_of, old @authorization_of)

  if @positions.has(record.id) { fail Refusal.id_taken }
  @positions[record.id] = @records.size
  if record.kind is :reversal {
    edit listed = @reversals.get_or_insert(record.transaction, SortedMap.new())
    _ = listed.put((record.at, @records.size), ())
  }

  @records.push(record)
}

pub fn Book.is_paired(self, position: Position) -> Bool {
  @authorization_of.has(position) or @clearing_of.has(position)
}

// Whether each of these pairings is fair, and uses records that no other pairing has.
pub spec fn Book.can_pair_all(self, pairings: [Pairing]) -> Bool {
  (every pairing in pairings {
    pairing.clearing < @records.size
      and pairing.authorization < @records.size
      and belong_together(@records[pairing.authorization], @records[pairing.clearing])
      and not @authorization_of.has(pairing.clearing)
      and not @clearing_of.has(pairing.authorization)
  })
    and every later in 0..pairings.size {
      every earlier in 0..later {
        pairings[earlier].clearing != pairings[later].clearing
          and pairings[earlier].authorization != pairings[later].authorization
      }
    }
}

pub fn Book.pair(edit self, pairing: Pairing) {
  // Only a wrong or repeated pairing is refused.
  claim succeeds
    == (pairing.clearing < @records.size
      and pairing.authorization < @records.size
      and belong_together(@records[pairing.authorization], @records[pairing.clearing])
      and not (old @authorization_of).has(pairing.clearing)
      and not (old @clearing_of).has(pairing.authorization))

  claim if succeeds {
    @authorization_of.get(pairing.clearing) == pairing.authorization
  }

  claim every other: Position {
    other == pairing.clearing or @authorization_of.get(other) == (old @authorization_of).get(other)
  }

  claim identical(@records, old @records)
  claim if fails { identical(self, old self) }

  authorization = @records.get(pairing.authorization) else fail Refusal.not_a_pair
  clearing = @records.get(pairing.clearing) else fail Refusal.not_a_pair
  if not can_clear(authorization, clearing) { fail Refusal.not_a_pair }
  if @is_paired(pairing.clearing) or @is_paired(pairing.authorization) {
    fail Refusal.already_paired
  }

  @authorization_of[pairing.clearing] = pairing.authorization
  @clearing_of[pairing.authorization] = pairing.clearing
}

fn can_clear(authorization: Record, clearing: Record) -> Bool {
  if (authorization.kind, clearing.kind) is not (:authorization, :clearing) { return false }
  clearing.transaction == authorization.transaction and clearing.at >= authorization.at
}

// Whether the record at `position` is a reversal of this pairing's transaction, after its
// authorization and no later than its presentment. The order of import breaks a tie with the
// authorization, since a reversal and the re-authorization often share a second.
pub spec fn is_reversal_between(records: [Record], pairing: Pairing, position: Int) -> Bool {
  reversal = records.get(position) else return false
  authorization = records.get(pairing.authorization) else return false
  clearing = records.get(pairing.clearing) else return false
  reversal.kind is :reversal
    and reversal.transaction == clearing.transaction
    and (authorization.at < reversal.at
      or (authorization.at == reversal.at and pairing.authorization < position))
    and reversal.at <= clearing.at
}

// Returns the earliest, if there are several.
pub fn Book.reversal_between(self, pairing: Pairing) -> Position? {
  claim if result is some(position) { is_reversal_between(@records, pairing, position) }
  claim if result is none {
    every position in 0..@records.size { not is_reversal_between(@records, pairing, position) }
  }

  authorized = @records[pairing.authorization].at
  clearing = @records[pairing.clearing]
  listed = try @reversals.get(clearing.transaction)
  var later = listed.iter().greater_than((authorized, pairing.authorization))
  (reversed, position) = (try later.next()).key
  if reversed <= clearing.at { position } else { none }
}

// Whether the record at `position` is a reversal of this authorization's transaction, and follows
// it.
pub spec fn is_reversal_after(records: [Record], authorization: Position, position: Int) -> Bool {
  reversal = records.get(position) else return false
  authorized = records.get(authorization) else return false
  reversal.kind is :reversal
    and reversal.transaction == authorized.transaction
    and (authorized.at < reversal.at or (authorized.at == reversal.at and authorization < position))
}

pub fn Book.is_reversed(self, authorization: Position) -> Bool {
  claim result
    == any position in 0..@records.size { is_reversal_after(@records, authorization, position) }

  record = @records[authorization]
  listed = @reversals.get(record.transaction) else return false
  var later = listed.iter().greater_than((record.at, authorization))
  later.next() is not none
}
