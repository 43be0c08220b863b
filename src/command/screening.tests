import csv

// Each of these could confuse the search for the end of a cell.
table Mark | text: Str {
  comma    | ","
  quote    | "\""
  newline  | "\n"
  cr       | "\r"
  formula  | "="
  space    | " "
}

fn written(marks: [Mark]) -> Text { marks.map(mark => mark.text).join("") }

test "a card in a cell is hidden whatever marks are in its row, and the next cell is left" (
  before: List<Mark>,
  among: List<Mark>,
) {
  var sheet = csv.Writer.for_people(',', line_ending: :lf)
  number = ["5555", "5555", "5555", "4444"].join(written(among))
  sheet.write_row([written(before), number, "2027-01-18"])
  shown = screen_sheet(Ledger.new(), sheet.take_text()).text
  expect shown.bytes.filter(byte => byte.is_digit()) == "20270118".bytes
}

test "a card isn't made up from two pieces" {
  expect screen(Ledger.new(), [["55555555", " 55554444"]]).text == "55555555 55554444\n"
  expect screen(Ledger.new(), [["1", " 55555555 55554444"]]).text == "1 ******** ********\n"
}
