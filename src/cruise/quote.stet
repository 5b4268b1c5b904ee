// Tells an agent what canceling or moving would return, and when that gets worse. A quote applies
// the real event to a copy of the account, so it has no rules of its own to get wrong.
import time { Date }
import ./account { Account }
import ./event { Cancel, Event, Move }
import ./ledger
import ./money { Amount }
import ./names { Name }
import ./receipt { Receipt, Totals }

pub type Request = cancel(Cancel) | move(Move)

// What a request comes to on one day.
pub data Offer {
  day: Date,
  receipt: Receipt,
  carried: Amount,  // The penalty that travels to the new sailing.
  covered: Amount,  // What promotions paid of the penalty, which still travels for paid money.
  locked: Amount,   // What the guest keeps of the money that this booking made non-refundable.
}

// Where the booking would stand after a move.
pub data Aftermath { due: Amount, if_canceled: Totals }

pub data Quote {
  today: Offer,
  aftermath: Aftermath?,
  worse: List<Offer>,  // Each later day that's worse than the day before, if nothing else happens.
  last_day: Date?,     // The request is refused after this day. With none, there's no deadline.
}

pub fn Request.booking(self) -> Name {
  match self {
    :cancel(request) => request.booking
    :move(request) => request.booking
  }
}

fn Request.event(self) -> Event {
  match self {
    :cancel(request) => :cancel(request)
    :move(request) => :move(request)
  }
}

// Fails with the Refusal that the request itself would get today.
pub fn Quote.new(account: Account, day: Date, request: Request) -> Quote {
  today = offer_on(account, day, request)
  last_day = deadline(account, request)

  var worse = List<Offer>(), previous = today
  for later in turning_points(account, request.booking()) {
    if later <= day or (last_day is some(last) and later > last) { continue }
    offer = offer_on(account, later, request)
    if offer.is_worse_than(previous) { worse.push(offer) }
    previous = offer
  }

  aftermath = if request is :move(move) { after_moving(account, day, move) } else { none }
  Quote { today, aftermath, worse, last_day }
}

fn offer_on(take trial: Account, day: Date, request: Request) -> Offer {
  id = request.booking()
  receipt = trial.apply(day, request.event())
  credited = receipt.lines.filter(line => line.outcome is :credit(_)).map(line => line.holding)
  kept = credited + trial.ledger.holdings(:booking(id))
  locked = ledger.total_of(kept.filter(holding => holding.position.kind == :locked))
  after = trial.booking(id)
  Offer {
    day,
    receipt,
    carried: after.carried,
    covered: after.carried_on_paid - after.carried,
    locked,
  }
}

fn after_moving(take trial: Account, day: Date, move: Move) -> Aftermath {
  _ = trial.apply(day, :move(move))
  due = trial.amount_due(move.booking)
  Aftermath {
    due,
    if_canceled: trial.apply(day, :cancel(Cancel { booking: move.booking })).totals(),
  }
}

fn Offer.is_worse_than(self, other: Offer) -> Bool {
  (this, that) = (@receipt.totals(), other.receipt.totals())
  this.cash < that.cash
    or this.cash + this.credit < that.cash + that.credit
    or this.penalty + @carried > that.penalty + other.carried
    or @locked > other.locked
}

fn deadline(account: Account, request: Request) -> Date? {
  booking = account.booking(request.booking())
  var sailings = List<Date>()
  if booking.status == :active { sailings.push(booking.trip.sails) }
  if request is :move(move) { sailings.push(move.sails) }
  sailings.min()
}

// An offer can only get worse when a step of the ladder begins or a credit runs out.
fn turning_points(account: Account, id: Name) -> List<Date> {
  trip = account.booking(id).trip
  var days = trip.ladder.step_dates(trip.sails)
  for holding in account.ledger.holdings(:booking(id)) {
    credit = account.credit_behind(holding) else continue
    if credit.expires.plus_days(1) is some(lapsed) { days.push(lapsed) }
  }

  days.sort()
  days.dedup()
  days
}
