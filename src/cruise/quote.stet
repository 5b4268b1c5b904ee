// Tells an agent what canceling or moving would return, and when that gets worse. A quote applies
// the real event to a copy of the account, so that it can't differ from what the guest gets. Only
// `forgone_renewals` works another way.
part worse

import time { Date }
import ./account { Account }
import ./booking { Booking }
import ./event { Cancel, Event, Move }
import ./ledger { Holding }
import ./money { Amount }
import ./names { Name }
import ./receipt { Line, Receipt, Totals }
import ./refusal { Refusal }
import ./settlement

pub type Request = cancel(Cancel) | move(Move)

// What a request comes to on one day.
pub data Offer {
  day: Date,
  receipt: Receipt,
  carried: Amount,  // The penalty that travels to the new sailing.
  covered: Amount,  // What promotions paid of the penalty, which still travels for paid money.
  locked: Amount,   // What the guest keeps of the money that this booking made non-refundable.
}

// A credit's money that a move keeps on its old terms, where canceling instead would renew it.
pub data ForgoneRenewal { credit: Name, amount: Amount, use_by: Date, new_date: Date }

// Where the booking would stand after a move. `due` is for the fare alone.
pub data Aftermath {
  due: Amount,
  taxes_due: Amount = 0,
  if_canceled: Totals,
  worse_from: Date? = none,  // The first worse day that a quote to cancel would then name.
  forgone_renewals: List<ForgoneRenewal> = [],  // In order of the credits' names.
}

pub data Quote {
  today: Offer,
  aftermath: Aftermath?,
  worse: List<Offer>,  // Each later day that's worse than the day before, if nothing else happens.
  last_day: Date?,     // The request is refused after this day. With none, there's no deadline.
}

pub fn Request.booking(self) -> Name {
  match self {
    :cancel(request) => request.booking
    :move(request) => request.booking
  }
}

fn Request.event(self) -> Event {
  match self {
    :cancel(request) => :cancel(request)
    :move(request) => :move(request)
  }
}

// Fails with the Refusal that the request itself would get today.
pub fn Quote.new(account: Account, day: Date, request: Request) -> Quote {
  today = Prospect(account, day, request)
  worse = WorseOffers(account, request, today).list()
  aftermath = if request is :move(move) { after_moving(account, day, move) } else { none }
  Quote { today: today.offer, aftermath, worse, last_day: deadline(account, request) }
}

fn after_moving(take trial: Account, day: Date, move: Move) -> Aftermath {
  unmoved = copy trial.booking(move.booking)
  _ = trial.apply(day, :move(move))
  canceling: Request = :cancel(Cancel { booking: move.booking })
  canceled = Prospect(trial, day, canceling)
  Aftermath {
    due: trial.amount_due(move.booking),
    taxes_due: trial.taxes_due(move.booking),
    if_canceled: canceled.offer.receipt.totals(),
    worse_from: WorseOffers(trial, canceling, canceled).first()?.day,
    forgone_renewals: forgone_renewals(trial, day, move.booking, unmoved),
  }
}

// No one event answers this, since a move renews nothing that it keeps, and a cancellation's
// receipt doesn't say which money a move would have kept. So this goes through what the move kept,
// and asks the rule that a cancellation follows about the booking as it was.
fn forgone_renewals(moved: Account, day: Date, id: Name, unmoved: Booking) -> List<ForgoneRenewal> {
  var found = Map<Name, ForgoneRenewal>()
  for holding in moved.ledger.holdings(:booking(id)) {
    if holding.position.kind == :refundable { continue }  // It would come back in cash.
    origin = moved.credit_behind(holding) else continue
    new_date = settlement.renewed_until(origin, unmoved, day) else continue
    edit renewal = found.get_or_insert(origin.id, ForgoneRenewal {
      credit: origin.id,
      amount: 0,
      use_by: origin.last_day(),
      new_date,
    })

    renewal.amount += holding.amount
  }

  found.values().sorted_by(renewal => renewal.credit)
}

fn deadline(account: Account, request: Request) -> Date? {
  booking = account.booking(request.booking())
  var sailings = List<Date>()
  if booking.status == :active { sailings.push(booking.trip.sails) }
  if request is :move(move) { sailings.push(move.sails) }
  sailings.min()
}
