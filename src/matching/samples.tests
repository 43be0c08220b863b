// Short ways to write records in tests.
pub module

import time { Date }
import /src/calendar/calendar { Calendar }
import ./book { Book }
import ./card
import ./expiry { Expiry }
import ./record { Kind, Record, Transaction }
import ./verdict { Terms }

pub fn transaction(
  network: Str = "visa",
  number: Str = "4111111111111111",
  reference: Str = "order-1",
) -> Transaction {
  Transaction.new(network, card.parse(number) else panic("not a card"), reference)
}

// A day of January 2027, in which the 4th is a Monday.
pub fn january(day: Int) -> Date { Date.of(2027, 1, day) else panic("not a date") }

pub fn sample(kind: Kind, id: Str, day: Int, hour: Int = 12) -> Record {
  Record { kind, id, transaction: transaction(), at: january(day).start_of_day() + 1h * hour }
}

pub fn book_of(records: [Record]) -> Book {
  var book = Book.new()
  for record in records { book.add(record) }
  book
}

// The only network, with a window of two days and no holidays.
pub fn visa(expiry: Expiry) -> Map<Text, Terms> {
  Map.of_pairs([("visa", Terms { calendar: Calendar.new(), window: 2, expiry })])
}

pub type CardSize = Int where 12 <= it <= 19
pub type TwoDigits = Int where 0 <= it <= 99

// A number that the card column would take.
pub fn valid_number(size: CardSize, start: TwoDigits) -> Text {
  body = start.zero_pad(2) + "7".repeat(size - 3)
  for digit in 0..=9 {
    if card.parse("{body}{digit}") is not none { return "{body}{digit}" }
  }

  panic("one check digit is right")
}
