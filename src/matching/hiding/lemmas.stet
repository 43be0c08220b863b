// The lemmas that only the proofs about hiding cards need.
part of card

proof fn known_cards_show(text: [u8], cards: Set<Fingerprint>) {
  claim every start: Size, end: Size {
    if is_known_card(text, start, end, cards) { shows_known_card(text, cards) }
  } by {
    if is_known_card(text, start, end, cards) {
      prove text == text[..start] + text[start..end] + text[end..]
    }
  }
}

proof fn cards_in_number(text: [u8], start: Int, end: Int, forms: Forms) {
  require 0 <= start <= end <= text.size
  require not has_digit_at(text, start - 1), not has_digit_at(text, end)

  claim every first in start..end {
    every last in first..=end {
      is_whole_card(text, first, last, forms)
        == is_whole_card(text[start..end], first - start, last - start, forms)
    }
  }

  claim if shows_whole_card(text[start..end], forms) { shows_whole_card(text, forms) }
}

proof fn luhn_sum_of_end(digits: [u8], start: Int, places: Int) {
  require 0 <= start <= digits.size, places <= digits.size - start

  claim luhn_sum(digits[start..], places) == luhn_sum(digits, places)
}
