// Card numbers. One is sealed as soon as it's read, and only this module can open it. All that it
// gives out is a fingerprint, which is enough to match records, so the ledger never holds a number.
pub module

import bytes { Bytes }
import sha256

pub sealed Hidden

pub type CardNumber = Hidden<Text>

// There are few enough card numbers to try them all against a fingerprint, so it's never printed
// either.
pub type Fingerprint { digest: [u8; 32] }

pub Fingerprint is Bytes

// The lengths that card networks use.
const min_digits = 12
const max_digits = 19

// Reads a card number, whose digits may be grouped by spaces or dashes.
pub fn parse(text: Str) -> CardNumber? {
  digits = text.replace(" ", "").replace("-", "")
  if is_card_number(digits) { Hidden(digits) } else { none }
}

internal fn fingerprint(number: CardNumber) -> Fingerprint { fingerprint_of(reveal number.bytes) }

fn fingerprint_of(digits: [u8]) -> Fingerprint { Fingerprint { digest: sha256.sha256(digits) } }

fn is_card_number(digits: [u8]) -> Bool {
  min_digits <= digits.size <= max_digits
    and digits.all(digit => digit.is_digit())
    and passes_luhn_check(digits)
}

fn passes_luhn_check(digits: [u8]) -> Bool {
  var sum = 0
  for at, digit in digits {
    value = Int(digit) - Int('0')
    is_doubled = (digits.size - at) % 2 == 0
    sum += if not is_doubled { value } else if value < 5 { 2 * value } else { 2 * value - 9 }
  }

  sum % 10 == 0
}
