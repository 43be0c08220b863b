fn fingerprint_for(text: Str) -> Fingerprint { fingerprint(parse(text) else panic("not a card")) }

test "the networks' test numbers are card numbers" {
  text = each("4111111111111111", "5555555555554444", "378282246310005", "6205500000000000004")
  expect parse(text) is not none
}

test "a wrong length, character or check digit is refused" {
  text = each("", "41111111112", "41111111111111111115", "4111x11111111111", "4111111111111112")
  expect parse(text) is none
}

test "a fingerprint depends on the digits, and not on how they're grouped" {
  plain = fingerprint_for("4111111111111111")
  expect fingerprint_for(each("4111 1111 1111 1111", "4111-1111-1111-1111")) == plain
  expect fingerprint_for("4012888888881881") != plain
}

test "a known card is hidden however it's grouped, and other numbers are left" {
  cards = Set.of([fingerprint_for("4111111111111111"), fingerprint_for("6205500000000000004")])
  expect hide_known("ref 4111 1111-1111.1111,é", cards) == "ref **** ****-****.****,é"
  expect hide_known("x96205500000000000004", cards) == "x********************"
  others = "4012888888881881,74537604221431003881552,2027-01-04"
  expect hide_known(others, cards) == others
}

test "a known card is hidden whatever is around it" (before: Text, after: Text) {
  number = each("500000000009", "4111111111111111", "6205500000000000004")
  shown = hide_known("{before}{number}{after}", Set.of([fingerprint_for(number)]))
  expect not shown.contains(number)
}

test "with no cards to go by, every long number is hidden" {
  expect hide_long_numbers("line 12345678901: 1234-5678-9012") == "line 12345678901: ****-****-****"
}
