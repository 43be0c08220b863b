// Card numbers. One is sealed as soon as it's read, and only this module can open it. All that it
// gives out is a fingerprint, which is enough to match records, so the ledger never holds a number.
pub module

import bytes { Bytes }
import sha256

pub sealed Hidden

pub type CardNumber = Hidden<Text>

// There are few enough card numbers to try them all against a fingerprint, so it's never printed
// either.
pub type Fingerprint { digest: [u8; 32] }

pub Fingerprint is Bytes

// The lengths that card networks use.
const min_digits = 12
const max_digits = 19

// Reads a card number, whose digits may be grouped by spaces or dashes.
pub fn parse(text: Str) -> CardNumber? {
  digits = text.replace(" ", "").replace("-", "")
  if is_card_number(digits) { Hidden(digits) } else { none }
}

internal fn fingerprint(number: CardNumber) -> Fingerprint { fingerprint_of(reveal number.bytes) }

fn fingerprint_of(digits: [u8]) -> Fingerprint { Fingerprint { digest: sha256.sha256(digits) } }

// Stars out each number that has one of these cards anywhere in it.
pub fn hide_known(text: Str, cards: Set<Fingerprint>) -> Text {
  hide_numbers(text, digits => holds_card(digits, cards))
}

// Stars out each number that's long enough to be a card's.
pub fn hide_long_numbers(text: Str) -> Text {
  hide_numbers(text, digits => digits.size >= min_digits)
}

const number_bytes = ascii_set("0123456789 -._")

// A number here is a run of digits and of the marks that people group them by.
fn hide_numbers(text: Str, should_hide: fn([u8]) -> Bool) -> Text {
  var shown = copy text.bytes, start = 0
  while start < text.size {
    end = text.bytes.skip(start, number_bytes)
    if end - start >= min_digits
        and should_hide(text.bytes[start..end].filter(it => it.is_digit())) {
      for edit byte in shown[start..end] {
        if byte.is_digit() { byte = '*' }
      }
    }

    start = end + 1
  }

  shown.into_text() else panic("only ASCII was replaced")
}

fn holds_card(digits: [u8], cards: Set<Fingerprint>) -> Bool {
  for start in 0..digits.size {
    for end in start + min_digits..=min(start + max_digits, digits.size) {
      part = digits[start..end]
      if passes_luhn_check(part) and cards.has(fingerprint_of(part)) { return true }
    }
  }

  false
}

fn is_card_number(digits: [u8]) -> Bool {
  min_digits <= digits.size <= max_digits
    and digits.all(digit => digit.is_digit())
    and passes_luhn_check(digits)
}

fn passes_luhn_check(digits: [u8]) -> Bool {
  var sum = 0
  for at, digit in digits {
    value = Int(digit) - Int('0')
    is_doubled = (digits.size - at) % 2 == 0
    sum += if not is_doubled { value } else if value < 5 { 2 * value } else { 2 * value - 9 }
  }

  sum % 10 == 0
}
