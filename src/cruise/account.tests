import ./credit { Restrictions }
import ./fixtures { book, booked, day, pay, promotion, redeem, standard, swap_guest }

test "payments and credit pay down a fare, and no further" {
  var account = booked([pay("P1", "B1", 600), promotion("GIFT", 500), redeem("GIFT", "B1", 300)])
  expect account.amount_due("B1") == 100
  expect account.ledger.balance(:credit("GIFT")) == 200
  expect account.apply(day(0), pay("P2", "B1", 100.01)) fails :overpaid(_)
  expect account.apply(day(0), redeem("GIFT", "B1", 100.01)) fails :overpaid(_)
}

test "names have to be known, and can't be used twice" {
  var account = booked([pay("P1", "B1", 1), promotion("GIFT", 1)])
  expect account.apply(day(0), pay("P2", "B2", 1)) fails :unknown_booking("B2")
  expect account.apply(day(0), redeem("P1", "B1", 1)) fails :unknown_credit("P1")
  expect account.apply(day(0), book("B2", 9, ladder: "suite")) fails :unknown_ladder("suite")
  for_suites = promotion("SUITE", 1, restrictions: Restrictions { ladders: ["suite"] })
  expect account.apply(day(0), for_suites) fails :unknown_ladder("suite")
  expect account.apply(day(0), book("B1", 9)) fails :name_taken("B1")
  expect account.apply(day(0), promotion(each("P1", "GIFT"), 1)) fails :name_taken(_)
  expect Account([standard(), standard()]) fails :name_taken("standard")
}

test "nothing happens in the past" {
  var account = booked([])
  account.apply(day(5), pay("P1", "B1", 1))
  expect account.apply(day(4), pay("P2", "B1", 1)) fails :out_of_order(_)
  expect account.apply(day(5), book("B2", 4)) fails :sailed(_)
  expect account.apply(day(5), promotion("GIFT", 1, expires: 4)) fails :expired("GIFT", _)
  expect account.apply(day(101), each(pay("P2", "B1", 1), swap_guest("B1", "Bo"))) fails :sailed(_)
}

test "a credit can be spent once, through its last day" {
  var account = booked([promotion("GIFT", 100, expires: 5)])
  account.apply(day(5), redeem("GIFT", "B1", 60))
  expect account.apply(day(5), redeem("GIFT", "B1", 40.01)) fails :not_enough_credit("GIFT", _)
  expect account.apply(day(6), redeem("GIFT", "B1", 40)) fails :expired("GIFT", _)
}

test "a credit only pays for what its restrictions allow" {
  var account = booked([
    promotion("GIFT", 100, restrictions: Restrictions { sail_by: day(100), ladders: ["standard"] }),
    book("late", 101),
    book("cheap", 100, ladder: "saver"),
    book("other", 100, guest: "Bo"),
  ])
  expect account.apply(day(0), redeem("GIFT", "late", 1)) fails :sails_too_late("GIFT", _)
  expect account.apply(day(0), redeem("GIFT", "cheap", 1)) fails :wrong_ladder("GIFT", "saver")
  expect account.apply(day(0), redeem("GIFT", "other", 1)) fails :wrong_guest("GIFT", "Ann")
  account.apply(day(0), redeem("GIFT", "B1", 1))
  expect account.apply(day(0), swap_guest("B1", "Bo")) fails :wrong_guest("GIFT", "Ann")
}

test "a swap changes the guest, and not who owns the money" {
  account = booked([
    pay("P1", "B1", 600),
    promotion("GIFT", 100, restrictions: Restrictions { transferable: true }),
    redeem("GIFT", "B1", 100),
    swap_guest("B1", "Bo"),
  ])
  expect account.booking("B1").guest == "Bo"
  expect account.ledger.holdings(:booking("B1")).map(holding => holding.owner) == ["Ann", "Ann"]
}
