// A booking is one guest's fare and taxes, and the penalty that travels from sailing to sailing.
import time { Date }
import ./fund { Kind }
import ./ladder { Ladder }
import ./money { Amount, Money, PositiveAmount }
import ./names { Name }
import ./refusal { Refusal }

pub data Trip { sails: Date, fare: PositiveAmount, ladder: Ladder }

// After the line cancels, the money stays on the booking until the guest moves or cancels.
pub type Status = active | canceled_by_line | canceled

// A sailing that the booking was moved from, as it stood on that day.
pub data PastSailing { sails: Date, left_on: Date, status: Status, penalty: Amount }

// What fare money on a booking has become by some day.
pub type MoneyState = unspent(Kind) | spent

pub type Booking {
  pub readonly guest: Name,
  pub readonly trip: Trip,
  pub readonly taxes: Amount,  // Owed on top of the fare.
  pub readonly status: Status = :active,
  pub readonly carried: Amount = 0,  // Reached on earlier sailings, and not charged yet.
  // The same, if only what paid money was charged counts. It's more once a promotion is charged.
  pub readonly carried_on_paid: Amount = 0,
  pub readonly charged: Amount = 0,  // Already taken from the booking's money.
  pub readonly moves: List<PastSailing> = [],
}
  claim @carried <= @carried_on_paid

pub fn Trip.check_not_sailed(self, day: Date) {
  if @sails < day { fail Refusal.sailed(@sails) }
}

pub fn Booking.new(take guest: Name, take trip: Trip, taxes: Amount = 0) -> Booking {
  Booking { guest, trip, taxes }
}

// An active booking owes the higher of what traveled to it and what its ladder asks. Others owe
// nothing.
spec fn Booking.is_owed(self, day: Date, traveled: Amount, penalty: Amount) -> Bool {
  asked = @trip.ladder.penalty(@trip.fare, time.days_between(day, @trip.sails))
  penalty == if @status == :active { max(traveled, asked) } else { 0 }
}

// Returns what canceling on this day would cost, if the booking holds that much.
pub fn Booking.penalty(self, day: Date) -> Amount {
  claim @is_owed(day, @carried, result)

  if @status != :active { return 0 }
  max(@carried, @trip.ladder.penalty(@trip.fare, time.days_between(day, @trip.sails)))
}

// Returns what paid money has to cover before any of it comes back. A promotion that was charged at
// a move doesn't lower this, since the paid money that it spared could then be taken as cash.
pub fn Booking.penalty_on_paid(self, day: Date) -> Amount {
  claim @is_owed(day, @carried_on_paid, result)

  if @status != :active { return 0 }
  max(@carried_on_paid, @penalty(day))
}

// The whole penalty that the booking has reached, whether or not it has been charged.
pub spec fn Booking.reached(self, day: Date) -> Money { @charged + @penalty(day) }

pub spec fn Booking.differs_only_in_taxes(self, other: Booking) -> Bool {
  self == Booking { ..other, taxes: @taxes }
}

pub fn Booking.has_sailed(self, day: Date) -> Bool { @status == :active and @trip.sails < day }

pub fn Booking.is_credit_only(self, day: Date) -> Bool {
  @status == :active and @trip.ladder.is_credit_only(time.days_between(day, @trip.sails))
}

// The ledger only changes money's kind at an event, so the sailing or a credit-only step may have
// overtaken the kind that it has `recorded`.
pub fn Booking.money_state(self, day: Date, recorded: Kind) -> MoneyState {
  if @has_sailed(day) { return :spent }
  :unspent(if recorded == :refundable and @is_credit_only(day) { :locked } else { recorded })
}

pub proof fn waiting_never_lowers_a_penalty(booking: Booking, day: Date, later: Date) {
  require day <= later

  claim booking.penalty(later) >= booking.penalty(day)
  claim booking.penalty_on_paid(later) >= booking.penalty_on_paid(day)
}

// Fails unless the booking can still be moved or canceled.
pub fn Booking.check_open(self, day: Date) {
  match @status {
    :active => @trip.check_not_sailed(day)
    :canceled_by_line => {}
    :canceled => fail Refusal.already_canceled
  }
}

// Fails unless the booking's trip is still ahead.
pub fn Booking.check_active(self, day: Date) {
  @check_open(day)
  if @status == :canceled_by_line { fail Refusal.canceled_by_line }
}

// Fails unless the taxes can be set to this amount without a move.
pub fn Booking.check_new_taxes(self, day: Date, taxes: Amount) {
  if @status != :active or day <= @trip.sails {
    @check_active(day)
  } else if taxes > @taxes {
    fail Refusal.taxes_raised_too_late(@trip.sails, @taxes)
  }
}

// `charge` is the part of the penalty that's taken now, and `from_paid` is how much of that is paid
// money. The rest travels to the new trip.
pub fn Booking.move(edit self, day: Date, take trip: Trip, charge: Amount, from_paid: Amount) {
  proved require from_paid <= @penalty_on_paid(day)
  proved require from_paid <= charge <= max(@penalty(day), from_paid)

  claim @charged + @carried == max((old self).reached(day), old @charged + from_paid)
  claim from_paid + @carried_on_paid == (old self).penalty_on_paid(day)

  penalty = @penalty(day)
  @moves.push(PastSailing { sails: @trip.sails, left_on: day, status: @status, penalty })

  @carried_on_paid = @penalty_on_paid(day) - from_paid
  @carried = max(penalty - charge, 0)
  @charged += charge
  @trip = trip
  @status = :active
}

pub fn Booking.swap_guest(edit self, take guest: Name) { @guest = guest }

pub fn Booking.set_taxes(edit self, taxes: Amount) { @taxes = taxes }

pub fn Booking.cancel_by_line(edit self) {
  @carried = 0
  @carried_on_paid = 0
  @status = :canceled_by_line
}

pub fn Booking.cancel(edit self, charge: Amount) {
  @carried = 0
  @carried_on_paid = 0
  @charged += charge
  @status = :canceled
}
