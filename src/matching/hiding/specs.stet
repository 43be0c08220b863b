// The terms in which the claims about hiding cards are stated. None of this runs.
part of card

spec fn digits_in(text: [u8]) -> [u8] { text.filter(byte => byte.is_digit()) }

spec fn has_digit_at(text: [u8], at: Int) -> Bool { text.get(at) is some(byte) and byte.is_digit() }

spec fn is_starred_copy(shown: [u8], text: [u8]) -> Bool {
  shown.size == text.size
    and every at, byte in text { shown[at] == byte or (byte.is_digit() and shown[at] == '*') }
}

// Whether `text[start..end]` is a card number in whole groups of digits, with no letter in it.
spec fn is_whole_card(text: [u8], start: Int, end: Int, forms: Forms) -> Bool {
  start < end
    and (has_digit_at(text, start) and not has_digit_at(text, start - 1))
    and (has_digit_at(text, end - 1) and not has_digit_at(text, end))
    and (every at in start..end { not text[at].is_letter() })
    and is_valid(digits_in(text[start..end]))
    and forms.covers(digits_in(text[start..end]))
}

spec fn shows_whole_card(text: [u8], forms: Forms) -> Bool {
  any start in 0..text.size {
    any end in 0..=text.size { is_whole_card(text, start, end, forms) }
  }
}

// Whether the digits of `text[start..end]` are one of these cards, whatever lies between them.
spec fn is_known_card(text: [u8], start: Int, end: Int, cards: Set<Fingerprint>) -> Bool {
  0 <= start < end <= text.size
    and is_valid(digits_in(text[start..end]))
    and cards.has(fingerprint_of(digits_in(text[start..end])))
}

// Whether one of these cards is among the text's digits, whatever lies between them.
spec fn shows_known_card(text: [u8], cards: Set<Fingerprint>) -> Bool {
  digits = digits_in(text)
  any end in 0..=digits.size {
    any start in 0..end {
      is_valid(digits[start..end]) and cards.has(fingerprint_of(digits[start..end]))
    }
  }
}

spec fn starts_word(text: [u8], at: Int) -> Bool {
  0 < at < text.size and text[at - 1] == ' ' and text[at].is_letter()
}

spec fn is_long_number(text: [u8], start: Int, end: Int) -> Bool {
  0 <= start < end <= text.size
    and (every at in start + 1..end { not starts_word(text, at) })
    and text[start..end].count(byte => byte.is_digit()) >= 12
}
