import ./fixtures { day }

test "a fund splits, joins up again, and remembers each step" {
  booked = Position { place: :booking("B1"), kind: :refundable }
  credited = Position { place: :credit("C1"), kind: :refundable }
  var payment = Fund("P1", "Ann", 100, day(0), booked)

  payment.record(Movement { day: day(1), amount: 0.01, from: booked, to: credited })
  expect (payment.balance(booked), payment.balance(credited)) == (99.99, 0.01)

  payment.record(Movement { day: day(2), amount: 99.99, from: booked, to: credited })
  expect payment.balances.keys() == [credited]
  expect payment.trail.map(step => step.day) == [day(1), day(2)]
}
