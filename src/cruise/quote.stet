// Tells an agent what canceling or moving would return, and when that gets worse. A quote applies
// the real event to a copy of the account, so that it can't differ from what the guest gets. Only
// `forgone_renewals` works another way.
import time { Date }
import ./account { Account }
import ./booking { Booking }
import ./event { Cancel, Event, Move }
import ./ledger { Holding }
import ./money { Amount }
import ./names { Name }
import ./receipt { Line, Receipt, Totals }
import ./settlement

pub type Request = cancel(Cancel) | move(Move)

// What a request comes to on one day.
pub data Offer {
  day: Date,
  receipt: Receipt,
  carried: Amount,  // The penalty that travels to the new sailing.
  covered: Amount,  // What promotions paid of the penalty, which still travels for paid money.
  locked: Amount,   // What the guest keeps of the money that this booking made non-refundable.
}

// A credit's money that a move keeps on its old terms, where canceling instead would renew it.
pub data ForgoneRenewal { credit: Name, amount: Amount, use_by: Date, new_date: Date }

// Where the booking would stand after a move. `due` is for the fare alone.
pub data Aftermath {
  due: Amount,
  taxes_due: Amount = 0,
  if_canceled: Totals,
  worse_from: Date? = none,  // The first worse day that a quote to cancel would then name.
  forgone_renewals: List<ForgoneRenewal> = [],  // In order of the credits' names.
}

pub data Quote {
  today: Offer,
  aftermath: Aftermath?,
  worse: List<Offer>,  // Each later day that's worse than the day before, if nothing else happens.
  last_day: Date?,     // The request is refused after this day. With none, there's no deadline.
}

// One person's money on a booking that came from one credit, or that they paid directly.
data Purse { owner: Name, via: Name? }

// What's left of a purse after a request. Each amount includes the one before it.
data Standing {
  cash: Amount = 0,
  refundable: Amount = 0,
  usable: Amount = 0,
  uncharged: Amount = 0,
}

data Prospect { offer: Offer, standings: Map<Purse, Standing> }

pub fn Request.booking(self) -> Name {
  match self {
    :cancel(request) => request.booking
    :move(request) => request.booking
  }
}

fn Request.event(self) -> Event {
  match self {
    :cancel(request) => :cancel(request)
    :move(request) => :move(request)
  }
}

// Fails with the Refusal that the request itself would get today.
pub fn Quote.new(account: Account, day: Date, request: Request) -> Quote {
  today = prospect_on(account, day, request)
  worse = worse_offers(account, request, today)
  aftermath = if request is :move(move) { after_moving(account, day, move) } else { none }
  Quote { today: today.offer, aftermath, worse, last_day: deadline(account, request) }
}

fn worse_offers(
  account: Account,
  request: Request,
  today: Prospect,
  first_only: Bool = false,
) -> List<Offer> {
  last_day = deadline(account, request)
  var worse = List<Offer>(), previous = today
  for later in turning_points(account, request.booking()) {
    if later <= today.offer.day or (last_day is some(last) and later > last) { continue }
    prospect = prospect_on(account, later, request)
    if prospect.is_worse_than(previous) {
      worse.push(prospect.offer)
      if first_only { break }
    }

    previous = prospect
  }

  worse
}

fn prospect_on(take trial: Account, day: Date, request: Request) -> Prospect {
  id = request.booking()
  receipt = trial.apply(day, request.event())
  credited = receipt.lines.filter(line => line.outcome is :credit(_)).map(line => line.holding)
  kept = trial.ledger.holdings(:booking(id))
  locked = ledger.total_of((credited + kept).filter(holding => holding.position.kind == :locked))
  after = trial.booking(id)
  offer = Offer {
    day,
    receipt,
    carried: after.carried,
    covered: after.carried_on_paid - after.carried,
    locked,
  }

  Prospect { offer, standings: standings(receipt, kept) }
}

fn after_moving(take trial: Account, day: Date, move: Move) -> Aftermath {
  unmoved = copy trial.booking(move.booking)
  _ = trial.apply(day, :move(move))
  canceling: Request = :cancel(Cancel { booking: move.booking })
  canceled = prospect_on(trial, day, canceling)
  Aftermath {
    due: trial.amount_due(move.booking),
    taxes_due: trial.taxes_due(move.booking),
    if_canceled: canceled.offer.receipt.totals(),
    worse_from: worse_offers(trial, canceling, canceled, first_only: true).first()?.day,
    forgone_renewals: forgone_renewals(trial, day, move.booking, unmoved),
  }
}

// No one event answers this, since a move renews nothing that it keeps, and a cancellation's
// receipt doesn't say which money a move would have kept. So this goes through what the move kept,
// and asks the rule that a cancellation follows about the booking as it was.
fn forgone_renewals(moved: Account, day: Date, id: Name, unmoved: Booking) -> List<ForgoneRenewal> {
  var found = Map<Name, ForgoneRenewal>()
  for holding in moved.ledger.holdings(:booking(id)) {
    if holding.position.kind == :refundable { continue }  // It would come back in cash.
    origin = moved.credit_behind(holding) else continue
    new_date = settlement.renewed_until(origin, unmoved, day) else continue
    edit renewal = found.get_or_insert(origin.id, ForgoneRenewal {
      credit: origin.id,
      amount: 0,
      use_by: origin.last_day(),
      new_date,
    })

    renewal.amount += holding.amount
  }

  found.values().sorted_by(renewal => renewal.credit)
}

// Totals aren't enough, since a credit-only step can change which money pays the same penalty.
fn Prospect.is_worse_than(self, other: Prospect) -> Bool {
  @offer.whole_penalty() > other.offer.whole_penalty()
    or @offer.locked > other.offer.locked
    or other.standings.any((purse, had) => (@standings.get(purse) else Standing {}).is_below(had))
}

fn Offer.whole_penalty(self) -> Amount { @receipt.totals().penalty + @carried }

fn Standing.is_below(self, other: Standing) -> Bool {
  @cash < other.cash
    or @refundable < other.refundable
    or @usable < other.usable
    or @uncharged < other.uncharged
}

// `kept` is the money that stays on the booking.
fn standings(receipt: Receipt, kept: [Holding]) -> Map<Purse, Standing> {
  var found = Map<Purse, Standing>()
  for Line { holding, outcome } in receipt.lines {
    if outcome is :penalty { continue }
    edit standing = found.get_or_insert(Purse(holding), Standing {})
    standing.uncharged += holding.amount
    if outcome is not :expired(_) { standing.add_usable(holding) }
    if outcome is :cash { standing.cash += holding.amount }
  }

  for holding in kept {
    edit standing = found.get_or_insert(Purse(holding), Standing {})
    standing.uncharged += holding.amount
    standing.add_usable(holding)
  }

  found
}

fn Purse.new(holding: Holding) -> Purse {
  Purse { owner: holding.owner, via: holding.position.via }
}

fn Standing.add_usable(edit self, holding: Holding) {
  @usable += holding.amount
  if holding.position.kind == :refundable { @refundable += holding.amount }
}

fn deadline(account: Account, request: Request) -> Date? {
  booking = account.booking(request.booking())
  var sailings = List<Date>()
  if booking.status == :active { sailings.push(booking.trip.sails) }
  if request is :move(move) { sailings.push(move.sails) }
  sailings.min()
}

// An offer can only get worse when a step of the ladder begins or a credit runs out. A trip that
// the line canceled has no penalty, and renews any credit that has run out.
fn turning_points(account: Account, id: Name) -> List<Date> {
  booking = account.booking(id)
  if booking.status == :canceled_by_line { return [] }

  var days = booking.trip.ladder.step_dates(booking.trip.sails)
  for holding in account.ledger.holdings(:booking(id)) {
    credit = account.credit_behind(holding) else continue
    if credit.last_day().plus_days(1) is some(lapsed) { days.push(lapsed) }
  }

  days.sort()
  days.dedup()
  days
}
