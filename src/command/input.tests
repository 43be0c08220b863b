test "a calendar may have comments, blank lines and Windows line endings" {
  dates = holidays("\u{feff}# 2027\r\n2027-01-18 # King Day\r\n\r\n 2027-01-01")
  expect "{dates.map(date => "{date}").join(" ")}" == "2027-01-18 2027-01-01"
  expect holidays("2027-01-18\n2027-02-30\n") fails BadLine { line: 2, .. }
}
