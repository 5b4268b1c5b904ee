import random
import ./credit { Restrictions }
import ./fixtures {
  book, booked, cancel, day, line_cancel, move, pay, promotion, random_event, random_ladder,
  random_ladders, redeem, saver, standard,
}
import ./fund { Position }
import ./ladder { Ladder, Step }
import ./ledger { Holding }
import ./model { Berth, Model }
import ./money { Money }
import ./pair { Pair }
import ./receipt { Line }

const canceling: Request = :cancel(Cancel { booking: "B1" })

test "a quote to cancel lists each step of the ladder, and each credit's expiry" {
  held =
    booked([pay("P1", "B1", 900), promotion("GIFT", 100, expires: 50), redeem("GIFT", "B1", 100)])
  quote = Quote(held, day(10), canceling)
  expect quote.today.receipt.totals() == Totals { cash: 650, credit: 100, penalty: 250 }
  expect quote.worse.map(offer => (offer.day, offer.receipt.totals())) == [
    (day(40), Totals { cash: 400, credit: 100, penalty: 500 }),
    (day(51), Totals { cash: 400, expired: 100, penalty: 500 }),
    (day(70), Totals { credit: 150, expired: 100, penalty: 750 }),
    (day(90), Totals { penalty: 1000 }),
  ]
  expect quote.last_day == day(100)
}

test "a quote to move says what travels, until the earlier of the two sailings" {
  quote = Quote(
    booked([pay("P1", "B1", 1000)]),
    day(0),
    :move(Move { booking: "B1", sails: day(80), fare: 1200 }),
  )
  expect quote.today
    == Offer { day: day(0), receipt: Receipt {}, carried: 0, covered: 0, locked: 0 }
  expect quote.aftermath
    == Aftermath { due: 200, if_canceled: Totals { cash: 700, penalty: 300 }, worse_from: day(20) }
  expect quote.worse == [
    Offer { day: day(10), receipt: Receipt {}, carried: 250, covered: 0, locked: 0 },
    Offer { day: day(40), receipt: Receipt {}, carried: 500, covered: 0, locked: 0 },
    Offer { day: day(70), receipt: Receipt {}, carried: 750, covered: 0, locked: 1000 },
  ]
  expect quote.last_day == day(80)
}

test "the same credit is worse once it can't be cashed out" {
  var held =
    Account([Ladder { ..standard(), steps: [Step { days_before: 30, credit_only: true }] }])
  for next in [book("B1", 100), pay("P1", "B1", 1000)] { _ = held.apply(day(0), next) }
  quote = Quote(held, day(0), :cancel(Cancel { booking: "B1", as_credit: true }))
  expect quote.worse.map(offer => offer.day) == [day(70)]
}

// On B1 the penalty is always 500, and the rest is credit only from day 70. Ann has a refundable
// credit of 500, FCC-A-1.
fn with_flat_penalty(more: [Event]) -> Account {
  steps: List<Step> = [
    Step { days_before: none, minimum: 500 },
    Step { days_before: 30, credit_only: true },
  ]
  var held = Account([standard(), Ladder { ..standard(), name: "flat", steps }])
  for next in [book("A", 300), pay("P1", "A", 500), cancel("A", as_credit: true)] {
    _ = held.apply(day(0), next)
  }

  _ = held.apply(day(1), book("B1", 100, ladder: "flat"))
  for next in more { _ = held.apply(day(1), next) }
  held
}

test "it's worse to get a non-refundable credit in place of a refundable one" {
  held = with_flat_penalty([
    book("S", 20, ladder: "flat"),
    pay("P2", "S", 1000),
    cancel("S"),
    redeem("FCC-S-1", "B1", 500),
    redeem("FCC-A-1", "B1", 500),
  ])
  quote = Quote(held, day(1), :cancel(Cancel { booking: "B1", as_credit: true }))
  expect quote.worse.map(offer => offer.day) == [day(70)]
}

test "it's worse for one payer to be charged in place of another" {
  held = with_flat_penalty([
    pay("P2", "B1", 500, payer: "Bo"),
    move("B1", 5, ladder: "standard"),
    move("B1", 100, ladder: "flat"),  // Bo's money is locked, and a penalty of 1,000 travels.
    redeem("FCC-A-1", "B1", 500),
  ])
  quote = Quote(held, day(1), :move(Move { booking: "B1", sails: day(200), fare: 500 }))
  expect quote.today.receipt.lines.map(line => line.holding.owner) == ["Ann"]
  expect quote.worse.map(offer => offer.day) == [day(70)]
  expect quote.worse[0].receipt.lines.map(line => line.holding.owner) == ["Bo"]
}

test "a trip that the line canceled has no deadline" {
  quote = Quote(booked([pay("P1", "B1", 1000), line_cancel("B1")]), day(0), canceling)
  expect quote.worse.is_empty() and quote.last_day is none
}

test "a move gives up the renewal of a credit's non-refundable money, on the old trip's ladder" {
  held = booked([
    book("A", 300),
    pay("P1", "A", 300),
    pay("P2", "A", 500),
    cancel("A", as_credit: true),
    book("S", 300, ladder: "saver"),
    redeem("FCC-A-1", "S", 600),
    // The credit now holds 200 and 300 that are non-refundable, and 200 that's refundable.
    cancel("S"),
    redeem("FCC-A-1", "B1", 700),
    promotion("EARLY", 100, expires: 900, restrictions: Restrictions { sail_by: day(200) }),
    redeem("EARLY", "B1", 100),
    line_cancel("B1"),
  ])
  quote = Quote(held, day(10), :move(Move { booking: "B1", sails: day(200), ladder: "saver" }))
  expect quote.aftermath?.forgone_renewals == [
    ForgoneRenewal { credit: "EARLY", amount: 100, use_by: day(200), new_date: day(375) },
    ForgoneRenewal { credit: "FCC-A-1", amount: 500, use_by: day(365), new_date: day(375) },
  ]
}

test "what would be refused isn't quoted" {
  expect Quote(booked([]), day(101), canceling) fails :sailed(_)
  expect Quote(booked([]), day(-1), canceling) fails :out_of_order(_)
}

// What a request comes to in the plain model, which shares no code with a quote.
data Trial { day: Date, lines: List<Line>, after: Model, berth: Berth }

// Returns none if the request is refused.
fn try_on(take plain: Model, on: Date, id: Name, next: Event) -> Trial? {
  if not plain.refusals(on, next).is_empty() { return none }

  // Other money expires whether or not the guest acts.
  plain.lots = plain.lots_in(:booking(id)) + plain.lots_in(:taxes(id))
  lines = plain.apply(on, next)
  Trial { day: on, lines, berth: plain.berths[id], after: plain }
}

// Returns what a person has been refunded, could still have as cash, can use at all, and hasn't
// been charged.
fn Trial.standing(self, person: Name) -> [Money; 4] {
  var sums: [Money; 4] = [0; 4]
  for lot in @after.lots {
    Position { place, kind, .. } = lot.position
    if lot.owner != person or place is :penalty(_) { continue }
    has_lapsed = place is :credit(id) and model.last_use(@after.credits[id]) < @day
    for at, counts in [
      place == :refund,
      kind is :refundable | :tax,
      kind == :refundable or not has_lapsed,
      true,
    ] {
      if counts { sums[at] += lot.amount }
    }
  }

  sums
}

fn Trial.charged_like(self, like: Holding) -> Money {
  @lines
    .filter(line => line.outcome is :penalty)
    .map(line => line.holding)
    .filter(lot => lot.owner == like.owner and lot.position.via == like.position.via)
    .sum(lot => lot.amount)
}

// Returns the locked money that stays on the booking, or comes back as credit.
fn Trial.locked(self) -> Money {
  credited = @lines.filter(line => line.outcome is :credit(_)).map(line => line.holding)
  (@after.lots + credited).filter(lot => lot.position.kind == :locked).sum(lot => lot.amount)
}

// Waiting hurts if it leaves any one person with less of anything, more money locked, or the
// booking owing more. Credits have different terms, so it also hurts to be charged from one in
// place of another.
fn waiting_hurts(earlier: Trial, later: Trial) -> Bool {
  if later.locked() > earlier.locked() { return true }

  for person in ["Ann", "Bo"] {
    (had, has) = (earlier.standing(person), later.standing(person))
    if any at in 0..4 { has[at] < had[at] } { return true }
  }

  for line in later.lines {
    if later.charged_like(line.holding) > earlier.charged_like(line.holding) { return true }
  }

  (was, now) = (earlier.berth, later.berth)
  now.status == :active and (now.owed > was.owed or now.owed_by_paid > was.owed_by_paid)
}

// Tries a request on every day after its first trial. Returns each trial that's worse than the day
// before, and the last day on which the request is allowed.
fn try_each_day(plain: Model, first: Trial, id: Name, tried: Event) -> (List<Trial>, Date?) {
  var worse = List<Trial>(), previous = first
  for number in 41..420 {  // By then, every trip has sailed and every credit has expired.
    trial = try_on(plain, day(number), id, tried) else return (worse, previous.day)
    if waiting_hurts(previous, trial) { worse.push(trial) }
    previous = trial
  }

  (worse, none)
}

// Lists a quote's figures, so that for each of them less is worse. Cash may take credit's place.
fn figures(quote: Quote) -> List<Money> {
  Offer { receipt, carried, covered, locked, .. } = quote.today
  var found: List<Money> = [-carried, -(carried + covered), -locked]
  var sums: List<Totals> = [receipt.totals()]
  if quote.aftermath is some(after) {
    found += [-after.due, -after.taxes_due]
    sums.push(after.if_canceled)
  }

  for Totals { cash, credit, expired, penalty } in sums {
    found += [cash, cash + credit, -expired, -penalty]
  }

  found
}

// Asks for a quote again on every day, until the first that it names as worse.
fn check_lasts(held: Account, request: Request, quote: Quote) {
  promised = figures(quote)
  named: List<Date?> = [quote.worse.first()?.day, quote.aftermath?.worse_from]
  for number in 41..420 {
    if named.has(day(number)) or quote.last_day == day(number - 1) { return }
    for at, figure in figures(Quote(held, day(number), request)) { expect figure >= promised[at] }
  }
}

// Checks what a quote says would follow a move, against making that move in the model.
fn check_aftermath(moved: Model, id: Name, after: Aftermath) {
  first = try_on(moved, day(40), id, cancel(id)) else panic("a moved booking can be canceled")
  (worse, _) = try_each_day(moved, first, id, cancel(id))
  expect after.if_canceled == Receipt { lines: first.lines }.totals()
  expect after.worse_from == worse.first()?.day
}

// Compares the money that stays after a move with what canceling instead gives for it.
fn forgone_in_model(plain: Model, moved: Model, id: Name) -> List<ForgoneRenewal> {
  instead = try_on(plain, day(40), id, cancel(id)) else panic("what can be moved can be canceled")
  var found = List<ForgoneRenewal>()
  for name in plain.credits.keys().sorted() {
    use_by = model.last_use(plain.credits[name])
    var amount: Money = 0, new_date = use_by
    for Line { holding, outcome } in instead.lines {
      :credit(given) = outcome else continue
      if holding.position.via != name or model.last_use(given) <= use_by { continue }
      new_date = model.last_use(given)
      amount += moved.lots
        .filter(lot => lot.source == holding.source and lot.position == holding.position)
        .sum(lot => lot.amount)
    }

    if amount > 0 {
      found.push(ForgoneRenewal { credit: name, amount, use_by, new_date })
    }
  }

  found
}

// Checks a quote on day 40 against trying the request in the model on every day from then on.
fn Pair.check_quote(self, request: Request) {
  (id, tried) = match request {
    :cancel(asked) => (asked.booking, Event.cancel(asked))
    :move(asked) => (asked.booking, Event.move(asked))
  }

  first = try_on(@plain, day(40), id, tried) else {
    expect Quote(@real, day(40), request) fails _
    return
  }

  (worse, last_day) = try_each_day(@plain, first, id, tried)
  expected = [first] + worse
  quote = Quote(@real, day(40), request)
  offers = [quote.today] + quote.worse
  expect quote.last_day == last_day
  expect offers.map(offer => offer.day) == expected.map(trial => trial.day)
  for at, offer in offers {
    Trial { lines, berth, .. } = expected[at]
    expect offer.receipt.lines == lines
    if request is :move(_) {
      expect offer.carried == berth.owed and offer.covered == berth.owed_by_paid - berth.owed
    }
  }

  check_lasts(@real, request, quote)
  if quote.aftermath is some(after) {
    check_aftermath(first.after, id, after)
    expect after.forgone_renewals == forgone_in_model(@plain, first.after, id)
  }
}

test "a quote names the day on which more of what's kept is no longer refundable" {
  steps: List<Step> = [Step { days_before: 30, credit_only: true }]
  var pair = Pair([standard(), saver(), Ladder { ..standard(), name: "late", steps }])
  for next in [
    book("B1", 5),
    move("B1", 140, ladder: "late"),  // A penalty of 1,000 travels.
    book("A", 300, fare: 1100),
    pay("P1", "A", 500),
    pay("P2", "A", 600),
    cancel("A", as_credit: true),
    redeem("FCC-A-1", "B1", 500),
    book("S", 300, ladder: "saver"),
    redeem("FCC-A-1", "S", 600),
    cancel("S"),
    redeem("FCC-A-1", "B1", 500),  // From one credit, P1 is refundable and P2 isn't.
  ] {
    pair.apply(0, next)
  }

  // The move keeps P2 and charges P1, until P1 is locked and they change places.
  moving: Request = :move(Move { booking: "B1", sails: day(200), fare: 500 })
  pair.check_quote(moving)
  expect Quote(pair.real, day(40), moving).worse.map(offer => (offer.day, offer.locked))
    == [(day(110), 500)]
}

test "a quote finds the same days as trying every one" (seed: u32, is_move: Bool, as_credit: Bool) {
  var rng = random.new(seed)
  var pair = if each(false, true) {
    Pair(random_ladders(edit rng))
  } else {
    Pair([standard(), saver()])
  }

  for number in 0..40 {
    pair.apply(number, random_event(edit rng, pair.real, number))
  }

  held = pair.real
  id = held.bookings.keys().max_by(name => held.ledger.holdings(:booking(name)).size)
    else panic("the first event is a booking")
  moved = Move {
    booking: id,
    sails: day(rng.between(40, 240)),
    fare: rng.choice([100, 300, 2000]),
    taxes: if rng.chance(0.5) { rng.choice([0, 60, 400]) } else { none },
    leave_promotions: rng.chance(0.5),
  }

  pair.check_quote(if is_move { :move(moved) } else { :cancel(Cancel { booking: id, as_credit }) })
}

// Returns events that put some money on B1: a payment, a promotion, or a credit that may be
// refundable. They may then lock all that B1 holds.
fn random_funding(edit rng: random.Rng, id: Name) -> List<Event> {
  amount = Money.units(rng.between(1, 2) * 10_000)
  payer: Name = if rng.chance(0.7) { "Ann" } else { "Bo" }
  var events: List<Event> = match rng.below(6) {
    0 => [pay(id, "B1", amount, payer)]
    1 => {
      terms = Restrictions {
        sail_by: if rng.chance(0.7) { day(rng.between(140, 200)) } else { none },
      }

      [promotion(id, amount, rng.between(40, 300), terms), redeem(id, "B1", amount)]
    }
    else => [
      book(id, 300, ladder: if rng.chance(0.5) { "free" } else { "locking" }),
      pay(id, id, amount, payer),
      cancel(id, as_credit: true),
      redeem("FCC-{id}-1", "B1", amount),
    ]
  }

  if rng.chance(0.1) {
    events += [move("B1", 140, ladder: "locking"), move("B1", 140, ladder: "standard")]
  }

  events
}

// A random history seldom puts several kinds of money on one booking, so this test always does.
test "a quote finds those days on a booking with many kinds of money" (seed: u32) {
  var rng = random.new(seed)
  free = Ladder {
    name: "free",
    steps: [],
    credit_months: rng.between(2, 6),
    credit_transferable: true,
  }

  locking = Ladder {
    ..free,
    name: "locking",
    steps: [Step { days_before: none, credit_only: true }],
  }

  var drawn = random_ladder(edit rng, "standard")
  drawn.steps += [
    Step { days_before: none, minimum: Money.units(rng.below(4) * 10_000) },
    Step { days_before: rng.below(100), credit_only: true },
  ]

  var pair = Pair([drawn, free, locking])
  pair.apply(0, book("B1", 140))
  for number in 0..rng.between(2, 4) {
    for next in random_funding(edit rng, "N{number}") { pair.apply(number * 10, next) }
  }

  if rng.chance(0.3) { pair.apply(40, line_cancel("B1")) }
  for as_credit in [false, true] {
    pair.check_quote(:cancel(Cancel { booking: "B1", as_credit }))
  }

  fare = Money.units(rng.between(1, 3) * 10_000)
  pair.check_quote(:move(Move { booking: "B1", sails: day(140), fare }))
  pair.check_quote(:move(Move { booking: "B1", sails: day(180), fare, leave_promotions: true }))
  pair.check_quote(:move(Move { booking: "B1", sails: day(rng.between(40, 140)) }))
}
