// A booking is one guest's fare, and the penalty that travels with it from sailing to sailing.
import time { Date }
import ./ladder { Ladder }
import ./money { Amount, Money, PositiveAmount }
import ./names { Name }
import ./refusal { Refusal }

pub data Trip { sails: Date, fare: PositiveAmount, ladder: Ladder }

// After the line cancels, the money stays on the booking until the guest moves or cancels.
pub type Status = active | canceled_by_line | canceled

// A sailing that the booking was moved from, as it stood on that day.
pub data PastSailing { sails: Date, left_on: Date, status: Status, penalty: Amount }

pub type Booking {
  pub readonly guest: Name,
  pub readonly trip: Trip,
  pub readonly status: Status = :active,
  pub readonly carried: Amount = 0,  // Reached on earlier sailings, and not charged yet.
  pub readonly charged: Amount = 0,  // Already taken from the booking's money.
  pub readonly moves: List<PastSailing> = [],
}

pub fn Trip.check_not_sailed(self, day: Date) {
  if @sails < day { fail Refusal.sailed(@sails) }
}

pub fn Booking.new(take guest: Name, take trip: Trip) -> Booking { Booking { guest, trip } }

// Returns what canceling on this day would cost, if the booking holds that much.
pub fn Booking.penalty(self, day: Date) -> Amount {
  if @status != :active { return 0 }
  max(@carried, @trip.ladder.penalty(@trip.fare, time.days_between(day, @trip.sails)))
}

// The whole penalty that the booking has reached, whether or not it has been charged.
pub spec fn Booking.reached(self, day: Date) -> Money { @charged + @penalty(day) }

pub fn Booking.is_credit_only(self, day: Date) -> Bool {
  @status == :active and @trip.ladder.is_credit_only(time.days_between(day, @trip.sails))
}

pub proof fn waiting_never_lowers_a_penalty(booking: Booking, day: Date, later: Date) {
  require day <= later

  claim booking.penalty(later) >= booking.penalty(day)
}

// Fails unless the booking can still be moved or canceled.
pub fn Booking.check_open(self, day: Date) {
  match @status {
    :active => @trip.check_not_sailed(day)
    :canceled_by_line => {}
    :canceled => fail Refusal.already_canceled
  }
}

// Fails unless the booking's trip is still ahead.
pub fn Booking.check_active(self, day: Date) {
  @check_open(day)
  if @status == :canceled_by_line { fail Refusal.canceled_by_line }
}

// `charge` is the part of the penalty that's paid now. The rest travels to the new trip.
pub fn Booking.move(edit self, day: Date, take trip: Trip, charge: Amount) {
  proved require charge <= @penalty(day)

  claim @charged + @carried == (old self).reached(day)

  @moves.push(PastSailing {
    sails: @trip.sails,
    left_on: day,
    status: @status,
    penalty: @penalty(day),
  })

  @carried = @penalty(day) - charge
  @charged += charge
  @trip = trip
  @status = :active
}

pub fn Booking.swap_guest(edit self, take guest: Name) { @guest = guest }

pub fn Booking.cancel_by_line(edit self) {
  @carried = 0
  @status = :canceled_by_line
}

pub fn Booking.cancel(edit self, charge: Amount) {
  @carried = 0
  @charged += charge
  @status = :canceled
}
