fn fingerprint_for(text: Str) -> Fingerprint { fingerprint(parse(text) else panic("not a card")) }

test "the networks' test numbers are card numbers" {
  text = each("4111111111111111", "5555555555554444", "378282246310005", "6205500000000000004")
  expect parse(text) is not none
}

test "a wrong length, character or check digit is refused" {
  text = each("", "41111111112", "41111111111111111115", "4111x11111111111", "4111111111111112")
  expect parse(text) is none
}

test "a fingerprint depends on the digits, and not on how they're grouped" {
  plain = fingerprint_for("4111111111111111")
  expect fingerprint_for(each("4111 1111 1111 1111", "4111-1111-1111-1111")) == plain
  expect fingerprint_for("4012888888881881") != plain
}
