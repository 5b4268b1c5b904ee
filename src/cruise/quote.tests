import random
import ./fixtures {
  book, booked, cancel, day, line_cancel, move, pay, promotion, random_event, random_ladders,
  redeem, saver, standard,
}
import ./fund { Position }
import ./ladder { Ladder, Step }
import ./model { Berth, Model }
import ./money { Money }
import ./receipt { Line }

const canceling: Request = :cancel(Cancel { booking: "B1" })

test "a quote to cancel lists each step of the ladder, and each credit's expiry" {
  held =
    booked([pay("P1", "B1", 900), promotion("GIFT", 100, expires: 50), redeem("GIFT", "B1", 100)])
  quote = Quote(held, day(10), canceling)
  expect quote.today.receipt.totals() == Totals { cash: 650, credit: 100, penalty: 250 }
  expect quote.worse.map(offer => (offer.day, offer.receipt.totals())) == [
    (day(40), Totals { cash: 400, credit: 100, penalty: 500 }),
    (day(51), Totals { cash: 400, expired: 100, penalty: 500 }),
    (day(70), Totals { credit: 150, expired: 100, penalty: 750 }),
    (day(90), Totals { penalty: 1000 }),
  ]
  expect quote.last_day == day(100)
}

test "a quote to move says what travels, until the earlier of the two sailings" {
  quote = Quote(
    booked([pay("P1", "B1", 1000)]),
    day(0),
    :move(Move { booking: "B1", sails: day(80), fare: 1200 }),
  )
  expect quote.today
    == Offer { day: day(0), receipt: Receipt {}, carried: 0, covered: 0, locked: 0 }
  expect quote.aftermath == Aftermath { due: 200, if_canceled: Totals { cash: 700, penalty: 300 } }
  expect quote.worse == [
    Offer { day: day(10), receipt: Receipt {}, carried: 250, covered: 0, locked: 0 },
    Offer { day: day(40), receipt: Receipt {}, carried: 500, covered: 0, locked: 0 },
    Offer { day: day(70), receipt: Receipt {}, carried: 750, covered: 0, locked: 1000 },
  ]
  expect quote.last_day == day(80)
}

test "the same credit is worse once it can't be cashed out" {
  var held =
    Account([Ladder { ..standard(), steps: [Step { days_before: 30, credit_only: true }] }])
  for next in [book("B1", 100), pay("P1", "B1", 1000)] { _ = held.apply(day(0), next) }
  quote = Quote(held, day(0), :cancel(Cancel { booking: "B1", as_credit: true }))
  expect quote.worse.map(offer => offer.day) == [day(70)]
}

// On B1 the penalty is always 500, and the rest is credit only from day 70. Ann has a refundable
// credit of 500, FCC-A-1.
fn with_flat_penalty(more: [Event]) -> Account {
  steps: List<Step> = [
    Step { days_before: none, minimum: 500 },
    Step { days_before: 30, credit_only: true },
  ]
  var held = Account([standard(), Ladder { ..standard(), name: "flat", steps }])
  for next in [book("A", 300), pay("P1", "A", 500), cancel("A", as_credit: true)] {
    _ = held.apply(day(0), next)
  }

  _ = held.apply(day(1), book("B1", 100, ladder: "flat"))
  for next in more { _ = held.apply(day(1), next) }
  held
}

test "it's worse to get a non-refundable credit in place of a refundable one" {
  held = with_flat_penalty([
    book("S", 20, ladder: "flat"),
    pay("P2", "S", 1000),
    cancel("S"),
    redeem("FCC-S-1", "B1", 500),
    redeem("FCC-A-1", "B1", 500),
  ])
  quote = Quote(held, day(1), :cancel(Cancel { booking: "B1", as_credit: true }))
  expect quote.worse.map(offer => offer.day) == [day(70)]
}

test "it's worse for one payer to be charged in place of another" {
  held = with_flat_penalty([
    pay("P2", "B1", 500, payer: "Bo"),
    move("B1", 5, ladder: "standard"),
    move("B1", 100, ladder: "flat"),  // Bo's money is locked, and a penalty of 1,000 travels.
    redeem("FCC-A-1", "B1", 500),
  ])
  quote = Quote(held, day(1), :move(Move { booking: "B1", sails: day(200), fare: 500 }))
  expect quote.today.receipt.lines.map(line => line.holding.owner) == ["Ann"]
  expect quote.worse.map(offer => offer.day) == [day(70)]
  expect quote.worse[0].receipt.lines.map(line => line.holding.owner) == ["Bo"]
}

test "a trip that the line canceled has no deadline" {
  quote = Quote(booked([pay("P1", "B1", 1000), line_cancel("B1")]), day(0), canceling)
  expect quote.worse.is_empty() and quote.last_day is none
}

test "what would be refused isn't quoted" {
  expect Quote(booked([]), day(101), canceling) fails :sailed(_)
  expect Quote(booked([]), day(-1), canceling) fails :out_of_order(_)
}

// What a request comes to in the plain model, which shares no code with a quote.
data Trial { day: Date, lines: List<Line>, after: Model, berth: Berth }

// Returns none if the request is refused.
fn try_on(take plain: Model, on: Date, id: Name, next: Event) -> Trial? {
  if not plain.refusals(on, next).is_empty() { return none }
  plain.lots = plain.lots_in(:booking(id))  // Other money expires whether or not the guest acts.
  lines = plain.apply(on, next)
  Trial { day: on, lines, berth: plain.berths[id], after: plain }
}

// Returns what a person has been refunded, could still have as cash, can use at all, and hasn't
// been charged.
fn Trial.standing(self, person: Name) -> [Money; 4] {
  var sums: [Money; 4] = [0; 4]
  for lot in @after.lots {
    Position { place, kind, .. } = lot.position
    if lot.owner != person or place is :penalty(_) { continue }
    has_lapsed = place is :credit(id) and @after.credits[id].expires < @day
    for at, counts in [
      place == :refund,
      kind == :refundable,
      kind == :refundable or not has_lapsed,
      true,
    ] {
      if counts { sums[at] += lot.amount }
    }
  }

  sums
}

// Waiting hurts if it leaves any one person with less of anything, or the booking owing more.
fn waiting_hurts(earlier: Trial, later: Trial) -> Bool {
  for person in ["Ann", "Bo"] {
    (had, has) = (earlier.standing(person), later.standing(person))
    if any at in 0..4 { has[at] < had[at] } { return true }
  }

  (was, now) = (earlier.berth, later.berth)
  now.status == :active and (now.owed > was.owed or now.owed_by_paid > was.owed_by_paid)
}

test "a quote finds the same days as trying every one" (seed: u32, is_move: Bool, as_credit: Bool) {
  var rng = random.new(seed)
  ladders: List<Ladder> = if each(false, true) {
    random_ladders(edit rng)
  } else {
    [standard(), saver()]
  }

  var held = Account(ladders), plain = Model(ladders)
  for number in 0..40 {
    next = random_event(edit rng, held, number)
    _ = held.apply(day(number), next) catch _ { continue }
    _ = plain.apply(day(number), next)
  }

  id = held.bookings.keys().max_by(name => held.ledger.holdings(:booking(name)).size)
    else panic("the first event is a booking")
  moved = Move { booking: id, sails: day(rng.between(40, 240)), fare: rng.choice([100, 300, 2000]) }
  canceled = Cancel { booking: id, as_credit }
  request: Request = if is_move { :move(moved) } else { :cancel(canceled) }
  tried: Event = if is_move { :move(moved) } else { :cancel(canceled) }

  first = try_on(plain, day(40), id, tried) else {
    expect Quote(held, day(40), request) fails _
    return
  }

  var expected: List<Trial> = [first], previous = first, last_day: Date? = none
  for number in 41..420 {  // By then, every trip has sailed and every credit has expired.
    trial = try_on(plain, day(number), id, tried) else {
      last_day = previous.day
      break
    }

    if waiting_hurts(previous, trial) { expected.push(trial) }
    previous = trial
  }

  quote = Quote(held, day(40), request)
  offers = [quote.today] + quote.worse
  expect quote.last_day == last_day
  expect offers.map(offer => offer.day) == expected.map(trial => trial.day)
  for at, offer in offers {
    Trial { lines, berth, .. } = expected[at]
    expect offer.receipt.lines == lines
    if is_move {
      expect offer.carried == berth.owed and offer.covered == berth.owed_by_paid - berth.owed
    }
  }
}
