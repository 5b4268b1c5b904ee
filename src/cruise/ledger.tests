import ./fixtures { day }

fn paid(source: Name, amount: PositiveAmount) -> Holding {
  Holding {
    source,
    owner: "Ann",
    position: Position { place: :booking("B1"), kind: :refundable },
    amount,
  }
}

test "a place lists what it holds now, in the order that it arrived" {
  var books = Ledger()
  books.receive(day(0), paid("P2", 100))
  books.receive(day(0), paid("P1", 50))
  books.receive(day(0), paid("P3", 5))
  books.transfer(day(1), paid("P2", 30), Position { place: :refund, kind: :refundable })
  books.transfer(day(1), paid("P3", 5), Position { place: :refund, kind: :refundable })

  expect books.holdings(:booking("B1")) == [paid("P2", 70), paid("P1", 50)]
  expect books.balance(:refund) == 35
  expect books.balance(:booking("B2")) == 0
}

test "a payment isn't counted twice, and the total can't overflow" {
  var books = Ledger()
  books.receive(day(0), paid("P1", Money.units(Int.max_value())))
  expect books.receive(day(0), paid("P1", 1)) fails :name_taken("P1")
  expect books.receive(day(0), paid("P2", 0.01)) fails :too_much_money
}
