import ./record { Record }
import ./samples { book_of, sample, transaction, visa }

// Makes the proposed pairings, and returns them as "clearing=authorization".
fn pair_all(edit book: Book, expiry: Expiry = :unlimited) -> Text {
  pairings = propose(book, visa(expiry))
  for pairing in pairings { book.pair(pairing) }
  pairings.map(it => "{book.records[it.clearing].id}={book.records[it.authorization].id}").join(" ")
}

fn pairs_of(records: [Record], expiry: Expiry = :unlimited) -> Text {
  var book = book_of(records)
  pair_all(edit book, expiry)
}

fn authorized(id: Str, day: Int) -> Record { sample(:authorization, id, day) }
fn reversed(id: Str, day: Int) -> Record { sample(:reversal, id, day) }
fn cleared(id: Str, day: Int) -> Record { sample(:clearing, id, day) }

test "a clearing takes the earliest open authorization, whatever order they came in" {
  expect pairs_of([cleared("c1", 6), authorized("a2", 5), authorized("a1", 4)]) == "c1=a1"
  expect pairs_of([cleared("c2", 7), cleared("c1", 6), authorized("a1", 4), authorized("a2", 5)])
    == "c2=a2 c1=a1"
}

test "a clearing doesn't take a later authorization, or another transaction's" {
  other = Record { ..authorized("a2", 4), transaction: transaction(number: "4012888888881881") }
  expect pairs_of([cleared("c1", 6), authorized("a1", 7), other]) == ""
}

test "a re-authorization replaces the reversed one, even for a second clearing" {
  history = [authorized("a1", 4), reversed("r1", 5), authorized("a2", 6)]
  expect pairs_of(history + [cleared("c1", 7), cleared("c2", 8)]) == "c1=a2"
}

test "a reversed authorization pairs until it's replaced" {
  expect pairs_of([authorized("a1", 4), reversed("r1", 5), cleared("c1", 6), authorized("a2", 7)])
    == "c1=a1"
}

test "records with the same time count in the order of import, with clearings last" {
  expect pairs_of([cleared("c1", 4), authorized("a1", 4), reversed("r1", 4), authorized("a2", 4)])
    == "c1=a2"
}

test "a clearing waits for its authorization, and then keeps it" {
  var book = book_of([cleared("c1", 8)])
  expect pair_all(edit book) == ""
  book.add(authorized("a2", 5))
  expect pair_all(edit book) == "c1=a2"
  book.add(authorized("a1", 4))
  expect pair_all(edit book) == ""
}

test "a clearing passes over an authorization that has expired, by dates and not by hours" {
  history = [sample(:authorization, "a1", 4, hour: each(0, 23)), authorized("a2", 7)]
  clearing = sample(:clearing, "c1", 7, hour: each(12, 23))
  expect pairs_of(history + [clearing], :after(each(3, Int.max_value()))) == "c1=a1"
  expect pairs_of(history + [clearing], :after(each(0, 2))) == "c1=a2"
}

test "if all have expired, a clearing takes the latest that isn't replaced" {
  history = [authorized("a1", 4), reversed("r1", 4), authorized("a2", 5), authorized("a3", 5)]
  expect pairs_of(history + [cleared("c1", 8), cleared("c2", 9), cleared("c3", 9)], :after(1))
    == "c1=a3 c2=a2"
}

test "an authorization that was passed over can still be taken, until it's replaced" {
  history = [authorized("a1", 4), authorized("a2", 8), cleared("c1", 8), cleared("c2", 12)]
  expect pairs_of(history, :after(1)) == "c1=a2 c2=a1"
  again = [reversed("r1", 9), authorized("a3", 9), cleared("c3", 13)]
  expect pairs_of(history[..] + again, :after(1)) == "c1=a2 c2=a3"
}
