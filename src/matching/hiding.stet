// Finds the card numbers in text that's about to be printed, and stars them out.
part of card

spec fn digits_in(text: [u8]) -> [u8] { text.filter(byte => byte.is_digit()) }

spec fn has_digit_at(text: [u8], at: Int) -> Bool { text.get(at) is some(byte) and byte.is_digit() }

// Which valid numbers are taken for cards. One ordinary number in ten is valid too, so a command's
// result only loses those that have a usual form.
type Forms = usual | all_valid

table is_usual_form(size: Int, first_two_digits: Int) -> Bool {
  13       | 40..=49  => true
  14       | 30..=39  => true
  15       | 34 or 37 => true
  16 or 19 | 22..=99  => true
  17 or 18 | 62       => true
  _        | _        => false
}

fn Forms.covers(self, digits: [u8]) -> Bool {
  require digits.size >= 2

  first_two_digits = 10 * (Int(digits[0]) - Int('0')) + Int(digits[1]) - Int('0')
  self is :all_valid or is_usual_form(digits.size, first_two_digits)
}

// Whether `text[start..end]` is a card number in whole groups of digits, with no letter in it.
spec fn is_whole_card(text: [u8], start: Int, end: Int, forms: Forms) -> Bool {
  start < end
    and (has_digit_at(text, start) and not has_digit_at(text, start - 1))
    and (has_digit_at(text, end - 1) and not has_digit_at(text, end))
    and (every at in start..end { not text[at].is_letter() })
    and is_valid(digits_in(text[start..end]))
    and forms.covers(digits_in(text[start..end]))
}

spec fn shows_whole_card(text: [u8], forms: Forms) -> Bool {
  any start in 0..text.size {
    any end in 0..=text.size { is_whole_card(text, start, end, forms) }
  }
}

// Whether the digits of `text[start..end]` are one of these cards, whatever lies between them.
spec fn is_known_card(text: [u8], start: Int, end: Int, cards: Set<Fingerprint>) -> Bool {
  0 <= start < end <= text.size
    and is_valid(digits_in(text[start..end]))
    and cards.has(fingerprint_of(digits_in(text[start..end])))
}

// Whether one of these cards is among the text's digits, whatever lies between them.
spec fn shows_known_card(text: [u8], cards: Set<Fingerprint>) -> Bool {
  digits = digits_in(text)
  any end in 0..=digits.size {
    any start in 0..end {
      is_valid(digits[start..end]) and cards.has(fingerprint_of(digits[start..end]))
    }
  }
}

spec fn is_starred_copy(shown: [u8], text: [u8]) -> Bool {
  shown.size == text.size
    and every at, byte in text { shown[at] == byte or (byte.is_digit() and shown[at] == '*') }
}

// Stars out all of a text's digits if a known card is among them, and otherwise each number that
// has a card in it. A number runs from one letter to the next, so any mark may group its digits.
pub fn hide_cards(edit text: [u8], cards: Set<Fingerprint>) {
  // No digit of a known card is left, nor of any card of a usual form that's written in whole
  // groups.
  claim every start: Size, end: Size {
    if is_known_card(old text, start, end, cards) or is_whole_card(old text, start, end, :usual) {
      every at in start..end { not text[at].is_digit() }
    }
  }

  // Nor do the digits that are left make up a known card.
  claim not shows_known_card(text, cards)

  // Only digits are changed, and only in a text that has a card.
  claim is_starred_copy(text, old text)
  claim shows_whole_card(old text, :usual) or shows_known_card(old text, cards) or text == old text

  proof known_cards_show(text, cards)
  if not has_enough_digits(text) { return }

  // Starring one number may bring together the halves of a known card, so that's sought again.
  if has_known_card(text, cards) or (hide_whole_cards(edit text) and has_known_card(text, cards)) {
    star_digits(edit text)
  }
}

// A text with fewer digits than the shortest card has nothing to hide.
pub fn has_enough_digits(text: [u8]) -> Bool { text.count(byte => byte.is_digit()) >= min_digits }

proof fn known_cards_show(text: [u8], cards: Set<Fingerprint>) {
  claim every start: Size, end: Size {
    if is_known_card(text, start, end, cards) { shows_known_card(text, cards) }
  } by {
    if is_known_card(text, start, end, cards) {
      prove text == text[..start] + text[start..end] + text[end..]
    }
  }
}

// The functions that hide cards know only ASCII digits, so other scripts' have to go through this.
pub fn with_ascii_digits(text: Str) -> Text {
  var plain = ""
  for char in text.chars {
    if unicode.digit_value(char) is some(digit) {
      plain.add_int(digit)
    } else {
      plain.push_char(char)
    }
  }

  plain
}

// Whether the text has a valid card number of any form, in whole groups of digits.
pub fn has_valid_number(text: Str) -> Bool { has_whole_card(with_ascii_digits(text), :all_valid) }

// Stars out each number that has a card of a usual form in it, and returns whether there was any.
fn hide_whole_cards(edit text: [u8]) -> Bool {
  claim every start: Size, end: Size {
    if is_whole_card(old text, start, end, :usual) {
      every at in start..end { not text[at].is_digit() }
    }
  }

  claim is_starred_copy(text, old text)
  claim if result { shows_whole_card(old text, :usual) } else { text == old text }

  var start = 0, has_hidden = false
  while start < text.size {
    invariant every at in start..text.size { text[at] == (old text)[at] }
    invariant every first: Size, end: Size {
      if first < start and is_whole_card(old text, first, end, :usual) {
        every at in first..end { not text[at].is_digit() }
      }
    }

    end = end_of_number(text, start)
    prove text[start..end] == (old text)[start..end]
    proof cards_in_number(old text, start, end, :usual)
    if has_whole_card(text[start..end], :usual) {
      star_digits(edit text[start..end])
      has_hidden = true
    }

    start = end + 1
  }

  has_hidden
}

proof fn cards_in_number(text: [u8], start: Int, end: Int, forms: Forms) {
  require 0 <= start <= end <= text.size
  require not has_digit_at(text, start - 1), not has_digit_at(text, end)

  claim every first in start..end {
    every last in first..=end {
      is_whole_card(text, first, last, forms)
        == is_whole_card(text[start..end], first - start, last - start, forms)
    }
  }

  claim if shows_whole_card(text[start..end], forms) { shows_whole_card(text, forms) }
}

fn end_of_number(text: [u8], start: Size) -> Size {
  start + (text[start..].find_where(byte => byte.is_letter()) else text.size - start)
}

spec fn starts_word(text: [u8], at: Int) -> Bool {
  0 < at < text.size and text[at - 1] == ' ' and text[at].is_letter()
}

spec fn is_long_number(text: [u8], start: Int, end: Int) -> Bool {
  0 <= start < end <= text.size
    and (every at in start + 1..end { not starts_word(text, at) })
    and text[start..end].count(byte => byte.is_digit()) >= 12
}

// Stars out each number that's long enough to be a card's. Here only the start of a word ends a
// number, since a message writes a tab in a file's name as \x09.
pub fn hide_long_numbers(edit text: [u8]) {
  claim is_starred_copy(text, old text)
  claim every first: Size, last: Size {
    if is_long_number(old text, first, last) {
      every at in first..last { not text[at].is_digit() }
    }
  }

  var start = 0
  for end in 1..text.size + 1 {
    invariant end <= text.size or start == text.size
    invariant every at in start..text.size { text[at] == (old text)[at] }
    invariant every first: Size, last: Size {
      if first < start and is_long_number(old text, first, last) {
        every at in first..last { not text[at].is_digit() }
      }
    }

    if end < text.size and not (text[end - 1] == ' ' and text[end].is_letter()) { continue }
    prove every first in start..end {
      every last in first..=end {
        (old text)[first..last].count(byte => byte.is_digit())
          <= (old text)[start..end].count(byte => byte.is_digit())
      }
    }

    if text[start..end].count(byte => byte.is_digit()) >= min_digits {
      star_digits(edit text[start..end])
    }

    start = end
  }
}

fn star_digits(edit text: [u8]) {
  claim is_starred_copy(text, old text) and every byte in text { not byte.is_digit() }

  for edit byte in text {
    if byte.is_digit() { byte = '*' }
  }
}

// Whether some groups of digits in a row make up a card number. Part of a group doesn't count,
// since nearly every long number has a part that passes the Luhn check.
fn has_whole_card(text: [u8], forms: Forms) -> Bool {
  claim result == shows_whole_card(text, forms)

  if text.size < min_digits { return false }
  for start in 0..text.size {
    invariant every first in 0..start {
      every end in 0..=text.size { not is_whole_card(text, first, end, forms) }
    }

    if not text[start].is_digit() or (start > 0 and text[start - 1].is_digit()) { continue }
    var digits = List<u8>()
    for last in start..text.size {
      invariant digits == digits_in(text[start..last])
      invariant every end in 0..=last { not is_whole_card(text, start, end, forms) }

      if text[last].is_letter() { break }
      if not text[last].is_digit() { continue }
      digits.push(text[last])
      if digits.size > max_digits { break }
      ends_group = last + 1 == text.size or not text[last + 1].is_digit()
      if ends_group and is_card_number(digits) and forms.covers(digits) { return true }
    }
  }

  false
}

fn has_known_card(text: [u8], cards: Set<Fingerprint>) -> Bool {
  claim result == shows_known_card(text, cards)

  digits = text.filter(byte => byte.is_digit())
  for end in min_digits..=digits.size {
    invariant every earlier in 0..min(end, digits.size + 1) {
      every start in 0..earlier {
        not (is_valid(digits[start..earlier]) and cards.has(fingerprint_of(digits[start..earlier])))
      }
    }

    // Hashing is slow, so it's only done where the Luhn check passes.
    var sum = 0
    for size in 1..=min(max_digits, end) {
      invariant sum == luhn_sum(digits[..end], size - 1)
      invariant every start in end - size + 1..end {
        not (is_valid(digits[start..end]) and cards.has(fingerprint_of(digits[start..end])))
      }

      sum += luhn_value(digits[end - size], size)
      proof luhn_sum_of_end(digits[..end], end - size, size)
      prove digits[..end][end - size..] == digits[end - size..end]
      prove is_valid(digits[end - size..end]) == (size >= min_digits and sum % 10 == 0)
      if size >= min_digits
          and sum % 10 == 0
          and cards.has(fingerprint_of(digits[end - size..end])) {
        return true
      }
    }
  }

  false
}

proof fn luhn_sum_of_end(digits: [u8], start: Int, places: Int) {
  require 0 <= start <= digits.size, places <= digits.size - start

  claim luhn_sum(digits[start..], places) == luhn_sum(digits, places)
}
