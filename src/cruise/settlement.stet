// The rules for money that leaves a booking: which money goes, and in what form.
part settlement_terms

import time { Date }
import ./booking { Booking }
import ./credit { Credit, Restrictions }
import ./fund { Kind }
import ./ledger { Holding }
import ./money { Amount, Money }

// A credit that would last past the end of the calendar lasts until this day.
const end_of_calendar = Date { year: 9999, month: 12, day: 31 }

// Money on a booking, and the credit that it came from unless it was paid directly.
pub data Stake {
  holding: Holding,
  origin: Credit?,
  is_left_behind: Bool = false,  // It's a promotion that doesn't allow the booking's next trip.
}

// What a booking's money is divided against. A cancellation has no next trip, so its `fare` is 0.
pub data Dues { fare: Amount, penalty: Amount, penalty_on_paid: Amount }

pub data Share { stake: Stake, kept: Amount, charged: Amount, returned: Amount }
pub type Form = cash | same_credit(Credit) | new_credit(expires: Date, restrictions: Restrictions)

// Fares and penalties use money in this order. Promotions come last, since any use of one while
// paid money is handed back would trade the promotion for that money.
table turn(kind: Kind) -> Int {
  :non_refundable or :locked => 0
  :refundable or :tax        => 1  // Tax money is never a stake, since it has a place of its own.
  :promotional               => 2
}

fn Stake.kind(self) -> Kind { @holding.position.kind }

// Within a turn, what has to be used soonest goes first, and then what reached the booking first.
fn in_turn(take stakes: List<Stake>) -> List<Stake> {
  claim is_permutation(result, old stakes)
  claim every at in 1..result.size { result[at - 1].is_paid() or not result[at].is_paid() }

  stakes.sort_by(stake => (turn(stake.kind()), stake.origin?.last_day() else end_of_calendar))
  stakes
}

// Splits each stake into what's kept for the next fare, what's charged, and what's returned.
pub fn divide(take stakes: List<Stake>, dues: Dues) -> List<Share> {
  proved require dues.penalty <= dues.penalty_on_paid
  proved require every stake in stakes { not (stake.is_left_behind and stake.is_paid()) }

  claim every share in result { stakes.has(share.stake) }
  claim every share in result {
    share.kept + share.charged + share.returned == share.stake.holding.amount
  }

  claim every share in result { share.charged <= highest_charge(stakes, dues) }
  claim is_divided(stakes, dues, result)

  var shares = List<Share>(), needs = Needs(stakes, dues)
  queue = in_turn(stakes)
  spec ordered = queue
  spec at_first = needs
  for at, stake in take queue {
    invariant has_shared_out(ordered[..at], at_first, shares, needs)
    invariant every share in shares {
      share.charged <= max(at_first.charge_on_paid, at_first.uncovered)
    }

    invariant if at == 0 or ordered[at - 1].is_paid() {
      held(ordered[..at], :paid) == held(ordered[..at], :eligible)
    }

    shares.push(needs.draw_on(stake))
  }

  shares
}

// What a booking's money has yet to pay for, while it's being divided.
data Needs {
  fare: Amount,
  // The part of the penalty that doesn't fit in the fare, and so can't travel. Paid money may owe
  // more of it than promotions do, and what either pays counts for both.
  charge: Amount,
  charge_on_paid: Amount,
  // The part of the penalty that only a promotion which is left behind can cover. A cancellation
  // bills nothing beyond a booking's money, so moving and then canceling would otherwise erase it.
  uncovered: Amount,
}

fn Needs.new(stakes: [Stake], dues: Dues) -> Needs {
  eligible = stakes.sum(stake => if stake.is_left_behind { 0 } else { stake.holding.amount })
  Needs {
    fare: dues.fare,
    charge: max(dues.penalty - dues.fare, 0),
    charge_on_paid: max(dues.penalty_on_paid - dues.fare, 0),
    uncovered: max(dues.penalty - eligible, 0),
  }
}

// Takes what's needed from a stake, for the fare and then for the penalty, and returns the rest.
fn Needs.draw_on(edit self, take stake: Stake) -> Share {
  amount = stake.holding.amount
  if stake.is_left_behind {
    covered = min(amount, @uncovered)
    @uncovered -= covered
    return Share { stake, kept: 0, charged: covered, returned: amount - covered }
  }

  kept = min(amount, @fare)
  charged = min(amount - kept, if stake.holding.is_paid() { @charge_on_paid } else { @charge })
  @fare -= kept
  @charge = max(@charge - charged, 0)
  @charge_on_paid -= charged
  Share { stake, kept, charged, returned: amount - kept - charged }
}

// Returns the day on which a new credit from this booking would expire.
fn new_expiry(booking: Booking, day: Date) -> Date {
  day.plus_months(booking.trip.ladder.credit_months) else end_of_calendar
}

// Returns the new "use by" day of a credit's money, if it's renewed on coming back from this
// booking as credit. That takes the line's cancellation, and a credit that ends before a new one
// would.
pub fn renewed_until(origin: Credit, booking: Booking, day: Date) -> Date? {
  if booking.status != :canceled_by_line { return none }
  until = new_expiry(booking, day)
  if origin.last_day() < until { until } else { none }
}

// Says how a stake comes back from a booking. With `as_credit`, the guest prefers credit to cash.
pub fn Stake.form(self, booking: Booking, day: Date, as_credit: Bool) -> Form {
  claim if result is :cash { @kind() == :refundable }
  claim if @kind() == :refundable and not as_credit { result is :cash }

  // Rebooking never sheds a restriction, and only the line's cancellation gives more time.
  claim if result is :same_credit(credit) { @origin == credit }
  claim if result is :new_credit(expires, restrictions) and @origin is some(origin) {
    booking.status == :canceled_by_line
      and restrictions == Restrictions { ..origin.restrictions, sail_by: restrictions.sail_by }
      and expires >= origin.expires
  }

  is_refundable = @kind() == :refundable
  if is_refundable and not as_credit { return :cash }

  origin = @origin else {
    terms = Restrictions { transferable: booking.trip.ladder.credit_transferable }
    return :new_credit(new_expiry(booking, day), terms)
  }

  if renewed_until(origin, booking, day) is some(until) {
    sail_by = origin.restrictions.sail_by.map(last => max(last, until))
    return :new_credit(max(origin.expires, until), Restrictions { ..origin.restrictions, sail_by })
  }

  if is_refundable and origin.is_expired(day) { :cash } else { :same_credit(origin) }
}
