import ./record { Record }
import ./samples { book_of, january, sample, transaction }

// Judges an authorization at noon on Thursday the 7th, with a window of two days.
fn reason_for(presented: Int, others: [Record] = [], holidays: [Int] = []) -> Reason {
  var calendar = Calendar.new()
  for day in holidays { calendar.add_holiday(january(day)) }
  book = book_of([sample(:authorization, "a1", 7), sample(:clearing, "c1", presented)] + others)
  judge(book, Pairing { authorization: 0, clearing: 1 }, Terms { calendar, window: 2 }).reason
}

test "the window's last day is in time, and a holiday moves it" {
  expect reason_for(each(7..=11)) == :in_window
  expect reason_for(12) == :late
  expect reason_for(12, holidays: [8]) == :in_window
  expect reason_for(13, holidays: [8]) == :late
}

test "a reversal between the two excuses a late clearing" {
  expect reason_for(12, [sample(:reversal, "r1", each(7, 9, 12))]) == :reversed(2)
  expect reason_for(11, [sample(:reversal, "r1", 9)]) == :in_window
}

test "a reversal before, after or of another transaction doesn't" {
  expect reason_for(12, [sample(:reversal, "r1", 7, hour: 11)]) == :late
  expect reason_for(12, [sample(:reversal, "r1", 12, hour: 13)]) == :late
  other = Record { ..sample(:reversal, "r1", 9), transaction: transaction(reference: "other") }
  expect reason_for(12, [other]) == :late
}

test "a re-authorization in the same second as its reversal can still be late" {
  book = book_of([
    sample(:reversal, "r1", 7),
    sample(:authorization, "a2", 7),
    sample(:clearing, "c1", 12),
  ])

  terms = Terms { calendar: Calendar.new(), window: 2 }
  expect judge(book, Pairing { authorization: 1, clearing: 2 }, terms).is_downgraded()
}
