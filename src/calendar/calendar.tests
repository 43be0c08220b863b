fn date(text: Str) -> Date { Date.parse(text) else panic("not a date") }

fn calendar_of(holidays: [Str]) -> Calendar {
  var calendar = Calendar.new()
  for holiday in holidays { calendar.add_holiday(date(holiday)) }
  calendar
}

fn days(holidays: [Str], from: Str, to: Str) -> Int {
  calendar_of(holidays).settlement_days(date(from), date(to))
}

// 15 January 2027 is a Friday.
test "the first day isn't counted, the last is, and weekends aren't" {
  expect days([], "2027-01-15", "2027-01-15") == 0
  expect days([], "2027-01-15", "2027-01-17") == 0
  expect days([], "2027-01-15", "2027-01-18") == 1
  expect days([], "2027-01-16", "2027-01-18") == 1
  expect days([], "2027-01-15", "2027-01-29") == 10
  expect days([], "2027-01-29", "2027-01-15") == 0
}

test "a holiday is skipped once, and only if it would have been counted" {
  expect days(["2027-01-18"], "2027-01-15", "2027-01-19") == 1
  expect days(["2027-01-18", "2027-01-18"], "2027-01-15", "2027-01-19") == 1
  expect days(["2027-01-19", "2027-01-18"], "2027-01-15", "2027-01-19") == 0
  expect days(["2027-01-15", "2027-01-16", "2027-01-20"], "2027-01-15", "2027-01-19") == 2
}

test "dates before 1970 and far in the future" {
  expect days([], "1969-12-26", "1970-01-05") == 6
  expect days([], "0000-01-01", "9999-12-31") == 2_608_875
}

fn last_day(holidays: [Str], from: Str, window: Size) -> Text {
  "{calendar_of(holidays).last_day(date(from), window)}"
}

test "a window lasts through the weekend and the holidays that follow its last settlement day" {
  expect last_day([], "2027-01-12", 2) == "2027-01-14"
  expect last_day([], "2027-01-13", 2) == "2027-01-17"
  expect last_day(["2027-01-19", "2027-01-18"], "2027-01-13", 2) == "2027-01-19"
  expect last_day(["2027-01-18"], "2027-01-14", 2) == "2027-01-19"
  expect last_day([], "2027-01-14", 0) == "2027-01-14"
  expect last_day([], "2027-01-16", 0) == "2027-01-17"
}

test "a window may begin before 1970, and ends by 9999-12-31" {
  expect last_day([], "1969-12-26", 3) == "1969-12-31"
  expect last_day([], "0000-01-01", 2_608_874) == "9999-12-30"
  expect last_day([], each("0000-01-01", "9999-12-31"), each(2_608_875, 1 << 56)) == "9999-12-31"
}
