import ./booking { Trip }
import ./fixtures { day, saver }
import ./fund { Position }

fn credit_until(expires: Int) -> Credit {
  Credit {
    id: "C",
    owner: "Ann",
    expires: day(expires),
    restrictions: Restrictions { sail_by: day(500) },
  }
}

fn hundred(kind: Kind, origin: Credit? = none) -> Stake {
  position = Position { place: :booking("B1"), kind, via: origin?.id }
  Stake { holding: Holding { source: "P1", owner: "Ann", position, amount: 100 }, origin }
}

fn saver_booking() -> Booking {
  Booking("Ann", Trip { sails: day(100), fare: 1000, ladder: saver() })
}

test "money that expires soonest is used first, and promotions last" {
  gift = hundred(:promotional, credit_until(1))
  cash = hundred(:refundable)
  late = hundred(:non_refundable, credit_until(20))
  soon = hundred(:non_refundable, credit_until(10))
  dues = Dues { fare: 130, penalty: 220, penalty_on_paid: 220 }
  expect divide([gift, cash, late, soon], dues) == [
    Share { stake: soon, kept: 100, charged: 0, returned: 0 },
    Share { stake: late, kept: 30, charged: 70, returned: 0 },
    Share { stake: cash, kept: 0, charged: 20, returned: 80 },
    Share { stake: gift, kept: 0, charged: 0, returned: 100 },
  ]
}

test "promotions go by their last day of use, and then in the order that they came" {
  // All three must sail by day 500.
  soon = hundred(:promotional, credit_until(499))
  first = hundred(:promotional, credit_until(900))
  second = hundred(:promotional, credit_until(500))
  expect in_turn([first, second, soon]) == [soon, first, second]
}

test "a new credit takes its terms from the ladder" {
  terms = Restrictions { transferable: true }
  expect hundred(:locked).form(saver_booking(), day(0), false) == :new_credit(day(90), terms)
  expect hundred(:refundable).form(saver_booking(), day(0), true) == :new_credit(day(90), terms)
  expect hundred(:locked).form(saver_booking(), end_of_calendar, false)
    == :new_credit(end_of_calendar, terms)
}

test "money goes back to its expired credit, unless it's refundable" {
  lapsed = credit_until(5)
  stake = hundred(each(:promotional, :non_refundable, :locked), lapsed)
  expect stake.form(saver_booking(), day(6), true) == :same_credit(lapsed)
  expect hundred(:refundable, lapsed).form(saver_booking(), day(5), true) == :same_credit(lapsed)
  expect hundred(:refundable, lapsed).form(saver_booking(), day(6), true) == :cash
}

test "the line's cancellation gives paid money more time, and never less" {
  var dropped = saver_booking()
  dropped.cancel_by_line()
  (short, long) = (credit_until(5), credit_until(91))
  expect hundred(:non_refundable, short).form(dropped, day(0), false)
    == :new_credit(day(90), short.restrictions)
  expect hundred(:non_refundable, long).form(dropped, day(0), false) == :same_credit(long)
}

test "the line's cancellation moves each of a promotion's dates up to the new date" {
  var dropped = saver_booking()
  dropped.cancel_by_line()  // On day 0, the new date is day 90.
  (expires, sail_by) = (each(-1, 89, 90, 91), each(-1, 89, 90, 91))
  restrictions = Restrictions { sail_by: day(sail_by), ladders: ["saver"] }
  gift = Credit { ..credit_until(expires), restrictions, is_promotional: true }
  expected: Form = if expires >= 90 and sail_by >= 90 {
    :same_credit(gift)
  } else {
    :new_credit(day(max(expires, 90)), Restrictions {
      ..restrictions,
      sail_by: day(max(sail_by, 90)),
    })
  }

  expect hundred(:promotional, gift).form(dropped, day(0), each(false, true)) == expected
}
