// The three policies that keep card numbers from being printed.
// - A result goes through `hide_in_result`. People need its ids and references, so it loses only
//   the ledger's own cards, and valid numbers of a usual form.
// - A message goes through `hide_in_message`. The ledger may not be open yet, so it loses every
//   number that's long enough.
// - The ledger's path is refused if `has_valid_number` is true of it. The runtime may print the
//   path itself, and nothing can be starred there.
part of card

// Stars out all of a text's digits if a known card is among them, and otherwise each number that
// has a card in it. A number runs from one letter to the next, so any mark may group its digits.
pub fn hide_in_result(edit text: [u8], cards: Set<Fingerprint>) {
  // No digit of a known card is left, nor of any card of a usual form that's written in whole
  // groups.
  claim every start: Size, end: Size {
    if is_known_card(old text, start, end, cards) or is_whole_card(old text, start, end, :usual) {
      every at in start..end { not text[at].is_digit() }
    }
  }

  // Nor do the digits that are left make up a known card.
  claim not shows_known_card(text, cards)

  // Only digits are changed, and only in a text that has a card.
  claim is_starred_copy(text, old text)
  claim shows_whole_card(old text, :usual) or shows_known_card(old text, cards) or text == old text

  proof known_cards_show(text, cards)
  if not has_enough_digits(text) { return }

  // Starring one number may bring together the halves of a known card, so that's sought again.
  if has_known_card(text, cards) or (hide_whole_cards(edit text) and has_known_card(text, cards)) {
    star_digits(edit text)
  }
}

// Stars out each number that's long enough to be a card's. Here only the start of a word ends a
// number, since a message writes a tab in a file's name as \x09.
pub fn hide_in_message(edit text: [u8]) {
  claim is_starred_copy(text, old text)
  claim every first: Size, last: Size {
    if is_long_number(old text, first, last) {
      every at in first..last { not text[at].is_digit() }
    }
  }

  var start = 0
  for end in 1..text.size + 1 {
    invariant end <= text.size or start == text.size
    invariant every at in start..text.size { text[at] == (old text)[at] }
    invariant every first: Size, last: Size {
      if first < start and is_long_number(old text, first, last) {
        every at in first..last { not text[at].is_digit() }
      }
    }

    if end < text.size and not (text[end - 1] == ' ' and text[end].is_letter()) { continue }
    prove every first in start..end {
      every last in first..=end {
        (old text)[first..last].count(byte => byte.is_digit())
          <= (old text)[start..end].count(byte => byte.is_digit())
      }
    }

    if text[start..end].count(byte => byte.is_digit()) >= min_digits {
      star_digits(edit text[start..end])
    }

    start = end
  }
}

// Whether the text has a valid card number of any form, in whole groups of digits.
pub fn has_valid_number(text: Str) -> Bool { has_whole_card(with_ascii_digits(text), :all_valid) }
