// Finds the days on which a request gets worse. It's tried on each day that could change it, and
// compared with the try before, both in its totals and in what becomes of each person's money.
part of quote

// A request as it would turn out on one day: the offer that the agent sees, and the detail behind
// it, which is only there to be compared with another day's.
data Prospect { offer: Offer, standings: Map<Purse, Standing> }

// One person's money on a booking that came from one credit, or that they paid directly.
data Purse { owner: Name, via: Name? }

// What's left of a purse after a request. Each amount includes the one before it.
data Standing {
  cash: Amount = 0,
  refundable: Amount = 0,
  usable: Amount = 0,
  uncharged: Amount = 0,
}

// Gives the offer for each day that's worse than the day before. Every try copies the account, so
// none is made until the next offer is asked for.
data WorseOffers {
  account: read Account,
  request: Request,
  days_left: List<Date>,  // The days still to try, with the next one last.
  previous: Prospect,
}

fn WorseOffers.new(account: Account, request: Request, take today: Prospect) -> WorseOffers {
  last_day = deadline(account, request)
  days = turning_points(account, request.booking())
    .filter(day => today.offer.day < day <= (last_day else day))
  WorseOffers { account, request, days_left: days.reversed(), previous: today }
}

WorseOffers is Iterator {
  fn next(edit self) -> Offer? fails Refusal {
    loop {
      day = try @days_left.pop()
      earlier = replace(edit @previous, Prospect(@account, day, @request))
      if @previous.is_worse_than(earlier) { return @previous.offer }
    }
  }
}

// An offer can only get worse when a step of the ladder begins or a credit runs out. A trip that
// the line canceled has no penalty, and renews any credit that has run out.
fn turning_points(account: Account, id: Name) -> List<Date> {
  booking = account.booking(id)
  if booking.status == :canceled_by_line { return [] }

  var days = booking.trip.ladder.step_dates(booking.trip.sails)
  for holding in account.ledger.holdings(:booking(id)) {
    credit = account.credit_behind(holding) else continue
    if credit.last_day().plus_days(1) is some(lapsed) { days.push(lapsed) }
  }

  days.sort()
  days.dedup()
  days
}

// Applies the request to a copy of the account.
fn Prospect.new(take trial: Account, day: Date, request: Request) -> Prospect {
  id = request.booking()
  receipt = trial.apply(day, request.event())
  credited = receipt.lines.filter(line => line.outcome is :credit(_)).map(line => line.holding)
  kept = trial.ledger.holdings(:booking(id))
  locked = ledger.total_of((credited + kept).filter(holding => holding.position.kind == :locked))
  after = trial.booking(id)
  offer = Offer {
    day,
    receipt,
    carried: after.carried,
    covered: after.carried_on_paid - after.carried,
    locked,
  }

  Prospect { offer, standings: standings(receipt, kept) }
}

// Totals aren't enough, since a credit-only step can change which money pays the same penalty.
fn Prospect.is_worse_than(self, other: Prospect) -> Bool {
  @offer.whole_penalty() > other.offer.whole_penalty()
    or @offer.locked > other.offer.locked
    or other.standings.any((purse, had) => (@standings.get(purse) else Standing {}).is_below(had))
}

fn Offer.whole_penalty(self) -> Amount { @receipt.totals().penalty + @carried }

fn Standing.is_below(self, other: Standing) -> Bool {
  @cash < other.cash
    or @refundable < other.refundable
    or @usable < other.usable
    or @uncharged < other.uncharged
}

// `kept` is the money that stays on the booking.
fn standings(receipt: Receipt, kept: [Holding]) -> Map<Purse, Standing> {
  var found = Map<Purse, Standing>()
  for Line { holding, outcome } in receipt.lines {
    if outcome is :penalty { continue }
    edit standing = found.get_or_insert(Purse(holding), Standing {})
    standing.uncharged += holding.amount
    if outcome is not :expired(_) { standing.add_usable(holding) }
    if outcome is :cash { standing.cash += holding.amount }
  }

  for holding in kept {
    edit standing = found.get_or_insert(Purse(holding), Standing {})
    standing.uncharged += holding.amount
    standing.add_usable(holding)
  }

  found
}

fn Purse.new(holding: Holding) -> Purse {
  Purse { owner: holding.owner, via: holding.position.via }
}

fn Standing.add_usable(edit self, holding: Holding) {
  @usable += holding.amount
  if holding.position.kind == :refundable { @refundable += holding.amount }
}
