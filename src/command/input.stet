// Reads the files that the user gives. A message never repeats what a file holds, since that may be
// a card number.
import time { Date }

pub data BadLine { line: Int, problem: Text }

// One date on each line. A # starts a comment.
pub fn holidays(text: Str) -> List<Date> {
  var dates = List<Date>()
  for index, line in text.trim_prefix("\u{feff}").lines() {
    written = line.cut('#').0.trim()
    if written.is_empty() { continue }
    dates.push(Date.parse(written)
      else fail BadLine { line: index + 1, problem: "expected a date, as in 2027-01-18" })
  }

  dates
}
