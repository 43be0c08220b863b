import ./samples { january, sample, transaction }

test "a transaction is a network, a card and a reference" {
  expect transaction(number: "4111 1111 1111 1111") == transaction()
  expect transaction(network: "amex") != transaction()
  expect transaction(number: "4012888888881881") != transaction()
  expect transaction(reference: "order-2") != transaction()
}

test "a record is read back as it was saved, and the card number isn't saved" {
  record = sample(:clearing, "c1", 4, hour: 23)
  saved = bytes.encode(record)
  expect bytes.try_decode<Record>(saved) == record
  expect not saved.contains("4111111111111111")
  expect record.date() == january(4)
}
