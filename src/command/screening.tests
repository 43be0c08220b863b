import csv
import unicode

// Each of these could confuse the search for the end of a cell or of a JSON value.
table Mark  | text: Str {
  comma     | ","
  quote     | "\""
  newline   | "\n"
  cr        | "\r"
  formula   | "="
  space     | " "
  tab       | "\t"
  backslash | "\\"
  colon     | ":"
  brace     | "\}"
  escape    | "\u{1b}"
  control   | "\u{85}"
}

fn written(marks: [Mark]) -> Text { marks.map(mark => mark.text).join("") }

test "a card in a cell is hidden whatever marks are in its row, and the next cell is left" (
  before: List<Mark>,
  among: List<Mark>,
) {
  var sheet = csv.Writer.for_people(',', line_ending: :lf)
  number = ["5555", "5555", "5555", "4444"].join(written(among))
  sheet.write_row([written(before), number, "2027-01-18"])
  shown = screen_sheet(Ledger.new(), sheet.take_text()).text
  expect shown.bytes.filter(byte => byte.is_digit()) == "20270118".bytes
}

fn object_of(first: Str, second: Str) -> Text {
  json.object().put("first", first).put("second", second).put("date", "2027-01-18").finish()
}

test "a card in JSON is hidden whatever marks are in its object, and all else reads back" (
  before: List<Mark>,
  among: List<Mark>,
) {
  number = ["5555", "5555", "5555", "4444"].join(written(among))
  starred = ["****", "****", "****", "****"].join(written(among))
  shown = screen_json(Ledger.new(), [object_of(written(before), number)]).text
  expect json.equals(shown, object_of(written(before), starred))
}

test "the digits of an escape aren't taken for part of a card" {
  object = object_of("\u{4}222222222222", "55555555\u{0}5555\u{1}4445")
  expect screen_json(Ledger.new(), [object]).text == "{object}\n"
}

test "a number in JSON that's a card becomes a string of stars" {
  expect screen_json(Ledger.new(), [`{"a":5555555555554444,"b":5555555555554445,"c":null}`]).text
    == `{"a":"****************","b":5555555555554445,"c":null}` + "\n"
}

fn every_character_but_digits() -> Text {
  var all = ""
  for code in 0..=0x10ffff {
    if Char.of(u32(code)) is some(char) and unicode.digit_value(char) is none {
      all.push_char(char)
    }
  }

  all
}

test "no character in a JSON value stops the search of the next one" {
  object = object_of(every_character_but_digits(), "5555555555554444")
  expect screen_json(Ledger.new(), [object]).text.contains(`,"second":"****************",`)
}

test "every character reads back from JSON, and one that isn't safe to print is escaped" {
  all = every_character_but_digits()
  line = screen_json(Ledger.new(), [object_of(all, "é")]).text.trim_suffix("\n")
  expect json.parse(line).at("first").text() == all
  expect line == printf.replace_control_chars(line) and line.contains(`"second":"é"`)
}

test "a card isn't made up from two pieces" {
  expect screen(Ledger.new(), [["55555555", " 55554444"]]).text == "55555555 55554444\n"
  expect screen(Ledger.new(), [["1", " 55555555 55554444"]]).text == "1 ******** ********\n"
}
