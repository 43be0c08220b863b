// Card numbers. One is sealed as soon as it's read, and only this module can open it. All that it
// gives out is a fingerprint, which is enough to match records, so the ledger never holds a number.
pub module

import bytes { Bytes }
import sha256

pub sealed Hidden

pub type CardNumber = Hidden<Text>

// There are few enough card numbers to try them all against a fingerprint, so it's never printed
// either.
pub type Fingerprint { digest: [u8; 32] }

pub Fingerprint is Bytes

// The lengths that card networks use.
const min_digits = 12
const max_digits = 19

// Reads a card number, whose digits may be grouped by spaces or dashes.
pub fn parse(text: Str) -> CardNumber? {
  digits = text.replace(" ", "").replace("-", "")
  if is_card_number(digits) { Hidden(digits) } else { none }
}

internal fn fingerprint(number: CardNumber) -> Fingerprint { fingerprint_of(reveal number.bytes) }

fn fingerprint_of(digits: [u8]) -> Fingerprint { Fingerprint { digest: sha256.sha256(digits) } }

// Stars out each number that has a card in it. A number runs from one letter to the next, so any
// mark may group its digits.
pub fn hide_cards(edit text: [u8], cards: Set<Fingerprint>) {
  if text.count(byte => byte.is_digit()) < min_digits { return }

  is_any_known = has_known_card(text, cards)
  var start = 0
  while start < text.size {
    end = start + (text[start..].find_where(byte => byte.is_letter()) else text.size - start)
    number = text[start..end]
    if has_whole_card(number) or (is_any_known and has_known_card(number, cards)) {
      star_digits(edit text[start..end])
    }

    start = end + 1
  }

  // What's left of a known card has letters among its digits.
  if is_any_known and has_known_card(text, cards) { star_digits(edit text) }
}

// Stars out each number that's long enough to be a card's. Here only the start of a word ends a
// number, since a message writes a tab in a file's name as \x09.
pub fn hide_long_numbers(edit text: [u8]) {
  var start = 0
  for end in 1..=text.size {
    if end < text.size and not (text[end - 1] == ' ' and text[end].is_letter()) { continue }
    if text[start..end].count(byte => byte.is_digit()) >= min_digits {
      star_digits(edit text[start..end])
    }

    start = end
  }
}

fn star_digits(edit text: [u8]) {
  for edit byte in text {
    if byte.is_digit() { byte = '*' }
  }
}

// Whether some groups of digits in a row make up a card number. Part of a group doesn't count,
// since nearly every long number has a part that passes the Luhn check.
fn has_whole_card(number: [u8]) -> Bool {
  if number.size < min_digits { return false }
  for start in 0..number.size {
    if not number[start].is_digit() or (start > 0 and number[start - 1].is_digit()) { continue }
    var digits = List<u8>()
    for last in start..number.size {
      if not number[last].is_digit() { continue }
      digits.push(number[last])
      if digits.size > max_digits { break }
      ends_group = last + 1 == number.size or not number[last + 1].is_digit()
      if ends_group and is_card_number(digits) { return true }
    }
  }

  false
}

// Whether one of these cards is anywhere among the text's digits.
fn has_known_card(text: [u8], cards: Set<Fingerprint>) -> Bool {
  digits = text.filter(byte => byte.is_digit())
  for end in min_digits..=digits.size {
    // Hashing is slow, so it's only done where the Luhn check passes.
    var sum = 0
    for size in 1..=min(max_digits, end) {
      sum += luhn_value(digits[end - size], size)
      if size >= min_digits
          and sum % 10 == 0
          and cards.has(fingerprint_of(digits[end - size..end])) {
        return true
      }
    }
  }

  false
}

fn is_card_number(digits: [u8]) -> Bool {
  min_digits <= digits.size <= max_digits
    and digits.all(digit => digit.is_digit())
    and passes_luhn_check(digits)
}

fn passes_luhn_check(digits: [u8]) -> Bool {
  var sum = 0
  for at, digit in digits { sum += luhn_value(digit, digits.size - at) }
  sum % 10 == 0
}

// Places count from the right, starting at 1.
fn luhn_value(digit: u8, place: Int) -> Int {
  value = Int(digit) - Int('0')
  if place % 2 != 0 { value } else if value < 5 { 2 * value } else { 2 * value - 9 }
}
