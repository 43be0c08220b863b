// The searching and starring that the policies are built from.
part of card

// The functions that hide cards know only ASCII digits, so other scripts' have to go through this.
pub fn with_ascii_digits(text: Str) -> Text {
  if text.is_ascii() { return text }
  var plain = ""
  for char in text.chars {
    if unicode.digit_value(char) is some(digit) {
      plain.add_int(digit)
    } else {
      plain.push_char(char)
    }
  }

  plain
}

// A text with fewer digits than the shortest card has nothing to hide.
pub fn has_enough_digits(text: [u8]) -> Bool { text.count(byte => byte.is_digit()) >= min_digits }

// A quick test that rules out most values, whatever script their digits are in.
pub fn may_hold_card(text: Str) -> Bool {
  // It lets through every value in which the policies would have searched the digits 0 to 9.
  claim if text.bytes.count(byte => byte.is_digit()) >= 12 { result }

  text.size >= min_digits and (not text.is_ascii() or has_enough_digits(text))
}

fn star_digits(edit text: [u8]) {
  claim is_starred_copy(text, old text) and every byte in text { not byte.is_digit() }

  for edit byte in text {
    if byte.is_digit() { byte = '*' }
  }
}

// Which valid numbers are taken for cards. One ordinary number in ten is valid too, so a command's
// result only loses those that have a usual form.
type Forms = usual | all_valid

table is_usual_form(size: Int, first_two_digits: Int) -> Bool {
  13       | 40..=49  => true
  14       | 30..=39  => true
  15       | 34 or 37 => true
  16 or 19 | 22..=99  => true
  17 or 18 | 62       => true
  _        | _        => false
}

fn Forms.covers(self, digits: [u8]) -> Bool {
  require digits.size >= 2

  first_two_digits = 10 * (Int(digits[0]) - Int('0')) + Int(digits[1]) - Int('0')
  self is :all_valid or is_usual_form(digits.size, first_two_digits)
}

// Whether some groups of digits in a row make up a card number. Part of a group doesn't count,
// since nearly every long number has a part that passes the Luhn check.
fn has_whole_card(text: [u8], forms: Forms) -> Bool {
  claim result == shows_whole_card(text, forms)

  if text.size < min_digits { return false }
  for start in 0..text.size {
    invariant every first in 0..start {
      every end in 0..=text.size { not is_whole_card(text, first, end, forms) }
    }

    if not text[start].is_digit() or (start > 0 and text[start - 1].is_digit()) { continue }
    var digits = List<u8>()
    for last in start..text.size {
      invariant digits == digits_in(text[start..last])

      // No card that begins at `start` has ended yet.
      invariant every end in 0..=last { not is_whole_card(text, start, end, forms) }

      if text[last].is_letter() { break }
      if not text[last].is_digit() { continue }
      digits.push(text[last])
      if digits.size > max_digits { break }
      ends_group = last + 1 == text.size or not text[last + 1].is_digit()
      if ends_group and is_card_number(digits) and forms.covers(digits) { return true }
    }
  }

  false
}

// Stars out each number that has a card of a usual form in it, and returns whether there was any.
fn hide_whole_cards(edit text: [u8]) -> Bool {
  claim every start: Size, end: Size {
    if is_whole_card(old text, start, end, :usual) {
      every at in start..end { not text[at].is_digit() }
    }
  }

  claim is_starred_copy(text, old text)
  claim if result { shows_whole_card(old text, :usual) } else { text == old text }

  var start = 0, has_hidden = false
  while start < text.size {
    invariant every at in start..text.size { text[at] == (old text)[at] }
    invariant every first: Size, end: Size {
      if first < start and is_whole_card(old text, first, end, :usual) {
        every at in first..end { not text[at].is_digit() }
      }
    }

    end = end_of_number(text, start)
    prove text[start..end] == (old text)[start..end]
    proof cards_in_number(old text, start, end, :usual)
    if has_whole_card(text[start..end], :usual) {
      star_digits(edit text[start..end])
      has_hidden = true
    }

    start = end + 1
  }

  has_hidden
}

fn end_of_number(text: [u8], start: Size) -> Size {
  start + (text[start..].find_where(byte => byte.is_letter()) else text.size - start)
}

fn has_known_card(text: [u8], cards: Set<Fingerprint>) -> Bool {
  claim result == shows_known_card(text, cards)

  digits = text.filter(byte => byte.is_digit())
  for end in min_digits..=digits.size {
    invariant every earlier in 0..min(end, digits.size + 1) {
      every start in 0..earlier {
        not (is_valid(digits[start..earlier]) and cards.has(fingerprint_of(digits[start..earlier])))
      }
    }

    // Hashing is slow, so it's only done where the Luhn check passes.
    var sum = 0
    for size in 1..=min(max_digits, end) {
      invariant sum == luhn_sum(digits[..end], size - 1)
      invariant every start in end - size + 1..end {
        not (is_valid(digits[start..end]) and cards.has(fingerprint_of(digits[start..end])))
      }

      sum += luhn_value(digits[end - size], size)
      proof luhn_sum_of_end(digits[..end], end - size, size)
      prove digits[..end][end - size..] == digits[end - size..end]
      prove is_valid(digits[end - size..end]) == (size >= min_digits and sum % 10 == 0)
      if size >= min_digits
          and sum % 10 == 0
          and cards.has(fingerprint_of(digits[end - size..end])) {
        return true
      }
    }
  }

  false
}
