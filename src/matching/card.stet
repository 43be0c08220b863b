// Card numbers. One is sealed as soon as it's read, and only this module can open it. All that it
// gives out is a fingerprint, which is enough to match records, so the ledger never holds a number.
pub module

part hiding/policies, hiding/digits, hiding/specs, hiding/lemmas

import bytes { Bytes }
import sha256
import unicode

pub sealed Hidden

pub type CardNumber = Hidden<Text>

// There are few enough card numbers to try them all against a fingerprint, so it's never printed
// either.
pub type Fingerprint { digest: [u8; 32] }

pub Fingerprint is Bytes

// The lengths that card networks use.
const min_digits = 12
const max_digits = 19

// Reads a card number, whose digits may be grouped by spaces or dashes.
pub fn parse(text: Str) -> CardNumber? {
  digits = text.replace(" ", "").replace("-", "")
  if is_card_number(digits) { Hidden(digits) } else { none }
}

internal fn fingerprint(number: CardNumber) -> Fingerprint { fingerprint_of(reveal number.bytes) }

fn fingerprint_of(digits: [u8]) -> Fingerprint { Fingerprint { digest: sha256.sha256(digits) } }

// 12 to 19 digits that pass the Luhn check.
spec fn is_valid(digits: [u8]) -> Bool {
  12 <= digits.size <= 19
    and (every digit in digits { '0' <= digit <= '9' })
    and luhn_sum(digits, digits.size) % 10 == 0
}

// Adds up the last `places` digits. Every second one is doubled, and counts as the sum of its
// digits.
spec fn luhn_sum(digits: [u8], places: Int) -> Int {
  decreases max(places, 0)

  if places <= 0 or places > digits.size { return 0 }
  value = (Int(digits[digits.size - places]) - Int('0')) * if places % 2 == 0 { 2 } else { 1 }
  luhn_sum(digits, places - 1) + value / 10 + value % 10
}

fn is_card_number(digits: [u8]) -> Bool {
  claim result == is_valid(digits)

  min_digits <= digits.size <= max_digits
    and digits.all(digit => digit.is_digit())
    and passes_luhn_check(digits)
}

fn passes_luhn_check(digits: [u8]) -> Bool {
  claim if every digit in digits { digit.is_digit() } {
    result == (luhn_sum(digits, digits.size) % 10 == 0)
  }

  var sum = 0
  for at, digit in reverse digits {
    invariant if every each in digits { each.is_digit() } {
      sum == luhn_sum(digits, digits.size - at)
    }

    sum += luhn_value(digit, digits.size - at)
  }

  sum % 10 == 0
}

// Places count from the right, starting at 1.
fn luhn_value(digit: u8, place: Int) -> Int {
  value = Int(digit) - Int('0')
  if place % 2 != 0 { value } else if value < 5 { 2 * value } else { 2 * value - 9 }
}
