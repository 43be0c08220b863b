// The records that a batch holds.
pub module

import bytes { Bytes }
import time { Date }
import ./card { CardNumber, Fingerprint }

pub type Kind = authorization | reversal | clearing

// Records are about the same transaction if they agree on all three of these.
pub type Transaction {
  pub readonly network: Text,
  pub readonly card: Fingerprint,
  pub readonly reference: Text,
}

pub Transaction is Bytes

pub fn Transaction.new(network: Str, number: CardNumber, reference: Str) -> Transaction {
  Transaction { network, card: card.fingerprint(number), reference }
}

// `at` is a reading of the network's own clock, kept as if that were UTC. For a clearing, it's the
// time of presentment.
pub data Record { kind: Kind, id: Text, transaction: Transaction, at: Moment }

pub Record is Bytes

pub fn Record.date(self) -> Date {
  // The date changes at midnight. A batch can only give the years 0 to 9999.
  spec day = @at.seconds().floor_div(24 * 60 * 60)
  claim if -719_528 <= day <= 2_932_896 { result.day_number() == day }

  time.date(@at)
}
