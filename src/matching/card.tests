import codec

fn fingerprint_for(text: Str) -> Fingerprint { fingerprint(parse(text) else panic("not a card")) }

test "the networks' test numbers are card numbers" {
  text = each("4111111111111111", "5555555555554444", "378282246310005", "6205500000000000004")
  expect parse(text) is not none
}

test "a wrong length, character or check digit is refused" {
  text = each("", "41111111112", "41111111111111111115", "4111x11111111111", "4111111111111112")
  expect parse(text) is none
}

test "a fingerprint depends on the digits, and not on how they're grouped" {
  plain = fingerprint_for("4111111111111111")
  expect fingerprint_for(each("4111 1111 1111 1111", "4111-1111-1111-1111")) == plain
  expect fingerprint_for("4012888888881881") != plain
}

// Ledgers on disk hold these, so records would stop matching if the fingerprint ever changed.
test "a fingerprint is the SHA-256 of all the digits" {
  expect codec.hex(fingerprint_for("4111111111111111").digest)
    == "9bbef19476623ca56c17da75fd57734dbf82530686043a6e491c6d71befe8f6e"
}

fn hidden(text: Str, known: [Str] = []) -> Text {
  var shown = copy text.bytes
  hide_in_result(edit shown, Set.of(known.map(number => fingerprint_for(number))))
  shown.utf8_lossy()
}

test "a known card is hidden however it's grouped, and other texts are left" {
  cards: [Str; 2] = ["4111111111111111", "6205500000000000004"]
  expect hidden("ref 4111 1111-1111.1111,é", cards) == "ref **** ****-****.****,é"
  expect hidden("x96205500000000000004", cards) == "x********************"
  expect hidden("7 of 94111/1111,1111\n11119", cards) == "* of *****/****,****\n*****"
  expect hidden("4111x1111x1111x1111", cards) == "****x****x****x****"
  other = each("4012888888881882", "74537604221431003881552", "2027-01-04")
  expect hidden(other, cards) == other
}

// What follows the x passes the Luhn check by itself, as one such number in ten does.
test "a known card is hidden in full, even if its end looks like another card" {
  other = each("500000000009", "4222222222222")
  expect hidden("411111111111111x1 {other}", ["4111111111111111"])
    == "***************x* {"*".repeat(other.size)}"
}

test "a known card is hidden whatever is around it" (before: Text, after: Text) {
  number = each("500000000009", "4111111111111111", "6205500000000000004")
  expect not hidden("{before}{number}{after}", [number]).contains(number)
}

test "a card that no record has is hidden too, unless it's part of a longer group of digits" {
  number = each("4222222222222", "5555555555554444", "6205500000000000004")
  stars = "*".repeat(number.size)
  expect hidden(number) == stars
  expect hidden("7 of c{number}x7") == "7 of c{stars}x7"
  expect hidden("1/{number} 12/27") == "*/{stars} **/**"
  expect hidden("5555555555554444123456") == "5555555555554444123456"
}

test "a card of an unusual form is hidden only if a record has it" {
  expect hidden("500000000009") == "500000000009"
  expect hidden("500000000009", ["500000000009"]) == "************"
}

test "any mark may group a card's digits" (mark: Char) {
  if mark is '0'..='9' | 'a'..='z' | 'A'..='Z' { return }
  expect hidden("5555{mark}5555{mark}5555{mark}4444") == "****{mark}****{mark}****{mark}****"
}

fn hidden_in_message(text: Str) -> Text {
  var shown = copy text.bytes
  hide_in_message(edit shown)
  shown.utf8_lossy()
}

test hidden_in_message {
  "line 12345678901: in 1234-5678-9012" => "line 12345678901: in ****-****-****"
  "1234/5678,9012 is not 1"             => "****/****,**** is not 1"
  `"1234\x095678\x099012"`              => `"****\x******\x******"`
}

test has_valid_number {
  "case-4111-1111-1111-1111/books" => true
  "7/500000000009/7"               => true
  "５５５５555555554444"           => true
  "4111111111111112"               => false
  "case-41111111111111112712"      => false
  "4111x1111x1111x1111"            => false
}
