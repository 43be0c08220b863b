import ./samples { book_of, sample, transaction }

fn two_of_each() -> Book {
  book_of([
    sample(:authorization, "a1", 4),
    sample(:authorization, "a2", 7),
    sample(:clearing, "c1", 6),
    sample(:clearing, "c2", 8),
  ])
}

test "an id names one record" {
  var book = two_of_each()
  expect book.find("c1") == 2
  expect book.find("c3") is none
  expect book.add(sample(:reversal, "c1", 9)) fails :id_taken
}

test "neither side of a pairing can be paired again" {
  var book = two_of_each()
  book.pair(Pairing { clearing: 3, authorization: 0 })
  (clearing, authorization) = each((3, 0), (3, 1), (2, 0))
  expect book.pair(Pairing { clearing, authorization }) fails :already_paired
}

test "a clearing pairs only with an earlier authorization of its transaction" {
  var book = two_of_each()
  book.add(Record { ..sample(:clearing, "c3", 9), transaction: transaction(reference: "other") })
  (clearing, authorization) = each((2, 1), (1, 0), (3, 2), (4, 0), (5, 0))
  expect book.pair(Pairing { clearing, authorization }) fails :not_a_pair
}
