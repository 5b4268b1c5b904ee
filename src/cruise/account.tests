import ./credit { Restrictions }
import ./fixtures {
  book, booked, cancel, cash_out, day, line_cancel, move, pay, promotion, redeem, standard,
  swap_guest,
}
import ./receipt { Totals }

test "payments and credit pay down a fare, and no further" {
  var account = booked([pay("P1", "B1", 600), promotion("GIFT", 500), redeem("GIFT", "B1", 300)])
  expect account.amount_due("B1") == 100
  expect account.ledger.balance(:credit("GIFT")) == 200
  expect account.apply(day(0), pay("P2", "B1", 100.01)) fails :overpaid(_)
  expect account.apply(day(0), redeem("GIFT", "B1", 100.01)) fails :overpaid(_)
}

test "names have to be known, and can't be used twice" {
  var account = booked([pay("P1", "B1", 1), promotion("GIFT", 1)])
  expect account.apply(day(0), pay("P2", "B2", 1)) fails :unknown_booking("B2")
  expect account.apply(day(0), redeem("P1", "B1", 1)) fails :unknown_credit("P1")
  expect account.apply(day(0), book("B2", 9, ladder: "suite")) fails :unknown_ladder("suite")
  for_suites = promotion("SUITE", 1, restrictions: Restrictions { ladders: ["suite"] })
  expect account.apply(day(0), for_suites) fails :unknown_ladder("suite")
  expect account.apply(day(0), book("B1", 9)) fails :name_taken("B1")
  expect account.apply(day(0), promotion(each("P1", "GIFT"), 1)) fails :name_taken(_)
  expect Account([standard(), standard()]) fails :name_taken("standard")
}

test "nothing happens in the past" {
  var account = booked([])
  _ = account.apply(day(5), pay("P1", "B1", 1))
  expect account.apply(day(4), pay("P2", "B1", 1)) fails :out_of_order(_)
  expect account.apply(day(5), book("B2", 4)) fails :sailed(_)
  expect account.apply(day(5), promotion("GIFT", 1, expires: 4)) fails :expired("GIFT", _)
  expect account.apply(day(101), each(pay("P2", "B1", 1), swap_guest("B1", "Bo"))) fails :sailed(_)
}

test "a credit can be spent once, through its last day" {
  var account = booked([promotion("GIFT", 100, expires: 5)])
  _ = account.apply(day(5), redeem("GIFT", "B1", 60))
  expect account.apply(day(5), redeem("GIFT", "B1", 40.01)) fails :not_enough_credit("GIFT", _)
  expect account.apply(day(6), redeem("GIFT", "B1", 40)) fails :expired("GIFT", _)
}

test "a credit only pays for what its restrictions allow" {
  var account = booked([
    promotion("GIFT", 100, restrictions: Restrictions { sail_by: day(100), ladders: ["standard"] }),
    book("late", 101),
    book("cheap", 100, ladder: "saver"),
    book("other", 100, guest: "Bo"),
  ])
  expect account.apply(day(0), redeem("GIFT", "late", 1)) fails :sails_too_late("GIFT", _)
  expect account.apply(day(0), redeem("GIFT", "cheap", 1)) fails :wrong_ladder("GIFT", "saver")
  expect account.apply(day(0), redeem("GIFT", "other", 1)) fails :wrong_guest("GIFT", "Ann")
  _ = account.apply(day(0), redeem("GIFT", "B1", 1))
  expect account.apply(day(0), swap_guest("B1", "Bo")) fails :wrong_guest("GIFT", "Ann")
}

test "a swap changes the guest, and not who owns the money" {
  account = booked([
    pay("P1", "B1", 600),
    promotion("GIFT", 100, restrictions: Restrictions { transferable: true }),
    redeem("GIFT", "B1", 100),
    swap_guest("B1", "Bo"),
  ])
  expect account.booking("B1").guest == "Bo"
  expect account.ledger.holdings(:booking("B1")).map(holding => holding.owner) == ["Ann", "Ann"]
}

test "a cancellation follows the ladder" {
  (on, expected) = each(
    (9, Totals { cash: 1000 }),
    (10, Totals { cash: 750, penalty: 250 }),
    (70, Totals { credit: 250, penalty: 750 }),
    (100, Totals { penalty: 1000 }),
  )
  var account = booked([pay("P1", "B1", 1000)])
  expect account.apply(day(on), cancel("B1")).totals() == expected
  expect account.apply(day(on), cancel("B1")) fails :already_canceled
}

test "a penalty never costs more than the booking holds" {
  var account = booked([pay("P1", "B1", 200)])
  expect account.apply(day(40), cancel("B1")).totals() == Totals { penalty: 200 }
}

test "a promotion can't be cashed out, or pay a penalty in place of cash" {
  var account = booked([promotion("GIFT", 400), redeem("GIFT", "B1", 400), pay("P1", "B1", 600)])
  expect account.apply(day(40), cancel("B1")).totals()
    == Totals { cash: 100, credit: 400, penalty: 500 }
  expect account.apply(day(40), cash_out("GIFT")) fails :nothing_refundable("GIFT")
}

test "credit that's added later bears a penalty, and spares another payer's cash" {
  var account = booked([
    pay("P1", "B1", 500, payer: "Bo"),
    book("A", 300),
    pay("P2", "A", 500),
    cancel("A", as_credit: true),
  ])
  _ = account.apply(day(20), redeem("FCC-A-1", "B1", 500))
  lines = account.apply(day(40), cancel("B1")).lines
  expect lines.map(line => (line.holding.owner, line.holding.amount, line.outcome))
    == [("Ann", 500, :penalty), ("Bo", 500, :cash)]
}

test "each payer gets one credit, whoever the guest is by then" {
  var account = booked([
    pay("P1", "B1", 100),
    pay("P2", "B1", 200, payer: "Bo"),
    pay("P3", "B1", 400),
    swap_guest("B1", "Cy"),
    promotion("FCC-B1-1", 1),  // Its name has to be skipped.
  ])
  _ = account.apply(day(0), cancel("B1", as_credit: true))
  (id, owner, balance) = each(("FCC-B1-2", "Ann", 50_000), ("FCC-B1-3", "Bo", 20_000))
  expect account.credit(id).owner == owner
  expect account.ledger.balance(:credit(id)).units == balance
}

test "refundable money stays so through three rebookings, and past its credit's expiry" {
  var account = booked([pay("P1", "B1", 1000), cancel("B1", as_credit: true)])
  for at, id in ["B2", "B3", "B4"] {
    _ = account.apply(day(at * 50), book(id, 900))
    _ = account.apply(day(at * 50), redeem("FCC-B1-1", id, 700))
    _ = account.apply(day(at * 50), cancel(id, as_credit: id != "B4"))
  }

  expect account.ledger.balance(:refund) == 700
  expect account.credits.values().map(credit => credit.expires) == [day(365)]
  expect account.apply(day(366), cash_out("FCC-B1-1")).totals() == Totals { cash: 300 }
}

test "a refundable fare doesn't make a non-refundable credit into cash, or renew it" {
  var account = booked([
    book("S1", 100, ladder: "saver"),
    pay("P1", "S1", 1000),
    cancel("S1"),
    book("B2", 900),
    redeem("FCC-S1-1", "B2", 900),
    pay("P2", "B2", 100),
  ])
  (on, expected) =
    each((90, Totals { cash: 100, credit: 900 }), (91, Totals { cash: 100, expired: 900 }))
  expect account.apply(day(on), cancel("B2")).totals() == expected
}

test "a penalty survives moves, a change of ladder and a guest swap" {
  var account = booked([pay("P1", "B1", 1000)])
  expect account.apply(day(40), move("B1", 400)) == Receipt {}
  _ = account.apply(day(41), swap_guest("B1", "Bo"))
  _ = account.apply(day(42), move("B1", 800, fare: 3000, ladder: "saver"))
  expect account.amount_due("B1") == 2000
  expect account.apply(day(43), cancel("B1")).totals() == Totals { credit: 500, penalty: 500 }
}

test "a cheap sailing is no way around a penalty" {
  var account = booked([pay("P1", "B1", 1000)])
  expect account.apply(day(40), move("B1", 400, fare: 1)).totals()
    == Totals { cash: 500, penalty: 499 }
  expect account.apply(day(40), cancel("B1")).totals() == Totals { penalty: 1 }
}

test "a penalty that a deposit doesn't cover travels in full" {
  var account = booked([pay("P1", "B1", 200)])
  expect account.apply(day(40), move("B1", 400, fare: 50)).totals() == Totals { penalty: 150 }
  _ = account.apply(day(40), move("B1", 400, fare: 1000))
  _ = account.apply(day(40), pay("P2", "B1", 950))
  expect account.apply(day(40), cancel("B1")).totals() == Totals { cash: 650, penalty: 350 }
}

// With a penalty of 500, Ann moves to a fare that only holds her deposit of 125. Her promotion of
// 375 is charged, and then she moves back to the full fare.
fn charged_a_promotion() -> Account {
  var account = booked([pay("P1", "B1", 125), promotion("GIFT", 800), redeem("GIFT", "B1", 375)])
  expect account.apply(day(40), move("B1", 400, fare: 125)).totals() == Totals { penalty: 375 }
  _ = account.apply(day(40), move("B1", 430, fare: 1000))
  account
}

test "a promotion that's charged at a move doesn't spare later payments" {
  var account = charged_a_promotion()
  _ = account.apply(day(40), pay("P2", "B1", 875))
  expect account.apply(day(40), cancel("B1")).totals() == Totals { cash: 500, penalty: 500 }
}

test "promotions aren't charged twice for one penalty" {
  var account = charged_a_promotion()
  _ = account.apply(day(40), redeem("GIFT", "B1", 425))
  expect account.apply(day(40), cancel("B1")).totals() == Totals { credit: 425, penalty: 125 }
}

test "the line's cancellation also forgives what only paid money owes" {
  var account = charged_a_promotion()
  for next in [pay("P2", "B1", 875), line_cancel("B1"), move("B1", 500)] {
    _ = account.apply(day(40), next)
  }

  expect account.apply(day(40), cancel("B1")).totals() == Totals { cash: 1000 }
}

test "a cheaper fare gives back the promotion before any cash" {
  var account = booked([promotion("GIFT", 400), redeem("GIFT", "B1", 400), pay("P1", "B1", 600)])
  expect account.apply(day(0), move("B1", 400, fare: 550)).totals()
    == Totals { cash: 50, credit: 400 }
}

test "a move doesn't shed a credit's restrictions, or go into the past" {
  terms = Restrictions { sail_by: day(200), ladders: ["standard"] }
  var account = booked([promotion("GIFT", 1, restrictions: terms), redeem("GIFT", "B1", 1)])
  expect account.apply(day(5), move("B1", 201)) fails :sails_too_late("GIFT", _)
  expect account.apply(day(5), move("B1", 200, ladder: "saver")) fails :wrong_ladder("GIFT", _)
  expect account.apply(day(5), move("B1", 4)) fails :sailed(_)
}

// Ann pays 900, moves when the penalty is 750 and the rest is credit only, and then pays 100 more.
fn moved_late() -> Account {
  var account = booked([pay("P1", "B1", 900)])
  _ = account.apply(day(70), move("B1", 400))
  _ = account.apply(day(70), pay("P2", "B1", 100))
  account
}

test "a move doesn't make money refundable again, but a later payment is" {
  var account = moved_late()
  expect account.apply(day(71), cancel("B1")).totals()
    == Totals { cash: 100, credit: 150, penalty: 750 }
}

test "a mixed credit spends its refundable money last, and cashes out only that" {
  var account = moved_late()
  _ = account.apply(day(71), cancel("B1", as_credit: true))
  _ = account.apply(day(71), book("B2", 400))
  _ = account.apply(day(71), redeem("FCC-B1-1", "B2", 120))
  expect account.apply(day(71), cash_out("FCC-B1-1")).totals() == Totals { cash: 100 }
  expect account.ledger.balance(:credit("FCC-B1-1")) == 30
}

test "which part of a payment stays on a booking doesn't depend on its other parts" {
  var account = booked([
    pay("P1", "B1", 1000),
    cancel("B1", as_credit: true),
    book("S1", 100, ladder: "saver"),
    redeem("FCC-B1-1", "S1", 400),
    cancel("S1"),
    book("S2", 100, ladder: "saver"),
    redeem("FCC-B1-1", "S2", 600),
    move("S2", 200),  // It now holds 300 that's non-refundable, and 300 that's locked.
  ])
  if each(false, true) { _ = account.apply(day(0), cash_out("FCC-B1-1")) }
  for next in [move("S2", 200, fare: 300), line_cancel("S2")] { _ = account.apply(day(0), next) }
  expect account.apply(day(0), cancel("S2")).totals() == Totals { credit: 300 }
}

test "when the line cancels, the guest can cancel or move for free, even after the sailing" {
  var account = moved_late()
  _ = account.apply(day(399), line_cancel("B1"))
  if each(false, true) { _ = account.apply(day(450), move("B1", 900)) }
  expect account.apply(day(450), cancel("B1")).totals() == Totals { cash: 1000 }
}

test "the line's cancellation doesn't make cash of a promotion or an earlier credit" {
  var account = booked([
    book("S1", 100, ladder: "saver"),
    pay("P1", "S1", 500),
    cancel("S1"),
    promotion("GIFT", 200),
    redeem("FCC-S1-1", "B1", 400),
    redeem("GIFT", "B1", 200),
  ])
  _ = account.apply(day(95), line_cancel("B1"))
  expect account.apply(day(95), cancel("B1")).totals() == Totals { credit: 600 }
  expect account.credit("FCC-B1-1").expires == day(460)
}
