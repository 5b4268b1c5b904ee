import random
import ./fixtures { book, booked, day, line_cancel, pay, promotion, random_event, redeem, standard }
import ./ladder { Ladder, Step }

const canceling: Request = :cancel(Cancel { booking: "B1" })

test "a quote to cancel lists each step of the ladder, and each credit's expiry" {
  held =
    booked([pay("P1", "B1", 900), promotion("GIFT", 100, expires: 50), redeem("GIFT", "B1", 100)])
  quote = Quote(held, day(10), canceling)
  expect quote.today.receipt.totals() == Totals { cash: 650, credit: 100, penalty: 250 }
  expect quote.worse.map(offer => (offer.day, offer.receipt.totals())) == [
    (day(40), Totals { cash: 400, credit: 100, penalty: 500 }),
    (day(51), Totals { cash: 400, expired: 100, penalty: 500 }),
    (day(70), Totals { credit: 150, expired: 100, penalty: 750 }),
    (day(90), Totals { penalty: 1000 }),
  ]
  expect quote.last_day == day(100)
}

test "a quote to move says what travels, until the earlier of the two sailings" {
  quote = Quote(
    booked([pay("P1", "B1", 1000)]),
    day(0),
    :move(Move { booking: "B1", sails: day(80), fare: 1200 }),
  )
  expect quote.today
    == Offer { day: day(0), receipt: Receipt {}, carried: 0, covered: 0, locked: 0 }
  expect quote.aftermath == Aftermath { due: 200, if_canceled: Totals { cash: 700, penalty: 300 } }
  expect quote.worse == [
    Offer { day: day(10), receipt: Receipt {}, carried: 250, covered: 0, locked: 0 },
    Offer { day: day(40), receipt: Receipt {}, carried: 500, covered: 0, locked: 0 },
    Offer { day: day(70), receipt: Receipt {}, carried: 750, covered: 0, locked: 1000 },
  ]
  expect quote.last_day == day(80)
}

test "the same credit is worse once it can't be cashed out" {
  var held =
    Account([Ladder { ..standard(), steps: [Step { days_before: 30, credit_only: true }] }])
  for next in [book("B1", 100), pay("P1", "B1", 1000)] { _ = held.apply(day(0), next) }
  quote = Quote(held, day(0), :cancel(Cancel { booking: "B1", as_credit: true }))
  expect quote.worse.map(offer => offer.day) == [day(70)]
}

test "a trip that the line canceled has no deadline" {
  quote = Quote(booked([pay("P1", "B1", 1000), line_cancel("B1")]), day(0), canceling)
  expect quote.worse.is_empty() and quote.last_day is none
}

test "what would be refused isn't quoted" {
  expect Quote(booked([]), day(101), canceling) fails :sailed(_)
  expect Quote(booked([]), day(-1), canceling) fails :out_of_order(_)
}

test "a quote finds the same days as trying every one" (seed: u32, is_move: Bool, as_credit: Bool) {
  var rng = random.new(seed), held = booked([])
  for number in 0..25 {
    _ = held.apply(day(number), random_event(edit rng, held, number)) catch _ { continue }
  }

  id = held.bookings.keys().max_by(name => held.ledger.holdings(:booking(name)).size)
    else panic("B1 is there")
  request: Request = if is_move {
    :move(Move { booking: id, sails: day(120), fare: 300 })
  } else {
    :cancel(Cancel { booking: id, as_credit })
  }

  quote = Quote(held, day(25), request) catch _ { return }

  var worse = List<Offer>(), previous = quote.today, last_day: Date? = none
  for number in 26..230 {
    offer = offer_on(held, day(number), request) catch _ {
      last_day = previous.day
      break
    }

    if offer.is_worse_than(previous) { worse.push(offer) }
    previous = offer
  }

  expect (quote.worse, quote.last_day) == (worse, last_day)
}
