import ./expiry { Expiry }
import ./samples { book_of, january, sample, visa }

// The state of an authorization at noon on Thursday the 7th, with a window of two days.
fn state_on(day: Int, others: [Record] = [], expiry: Expiry = :unlimited) -> State {
  book = book_of([sample(:authorization, "a1", 7)] + others)
  standings(book, visa(expiry), january(day))[0].state
}

test "an authorization is open, then urgent, then overdue, and then expired" {
  expect state_on(each(1..=10)) == :open
  expect state_on(11) == :urgent
  expect state_on(each(12, 31)) == :overdue
  expect state_on(14, expiry: :after(7)) == :overdue
  expect state_on(15, expiry: :after(7)) == :expired
  expect state_on(8, expiry: :after(0)) == :expired
}

test "a waiting clearing comes before a reversal, and that before expiry, whatever their dates" {
  day = each(1, 31)
  reversal = sample(:reversal, "r1", each(7, 20))
  expect state_on(day, [reversal], :after(0)) == :reversed
  expect state_on(day, [reversal, sample(:clearing, "c1", 21)], :after(0)) == :ready
}

test "a reversal of the same time that was imported first doesn't follow it" {
  book = book_of([sample(:reversal, "r1", 7), sample(:authorization, "a1", 7)])
  expect standings(book, visa(:unlimited), january(7)).map(it => it.state) == [State.open]
}
