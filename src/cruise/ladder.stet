// A penalty ladder says what canceling costs as the sailing gets closer.
import time { Date }
import ./money { Amount, Money }
import ./names { Name }

pub type Days = Int where it >= 0, "can't be negative"
pub type Months = Int where it >= 1, "must be at least 1"
pub type Percent = Decimal(2) where 0 <= it <= 100

pub data Step {
  days_before: Days?,  // With none, the step applies from the day of booking.
  percent: Percent = 0,
  minimum: Amount = 0,
  credit_only: Bool = false,  // What the penalty leaves is no longer refundable.
}

// The steps may be in any order. Of those that have been reached, the harshest counts.
pub data Ladder {
  name: Name,
  steps: List<Step>,
  credit_months: Months,  // How long a credit from one of its bookings lasts.
  credit_transferable: Bool = false,
}

fn Step.is_reached(self, days_left: Int) -> Bool {
  if @days_before is some(days) { days_left <= days } else { true }
}

fn Step.penalty(self, fare: Amount) -> Amount {
  claim result <= fare
  claim result.units == min(max(fare.units * @percent.units / 10_000, @minimum.units), fare.units)

  share = fare.mul_div(@percent.units, 10_000, :down) else panic("a share is at most the fare")
  min(max(share, @minimum), fare)
}

pub fn Ladder.penalty(self, fare: Amount, days_left: Int) -> Amount {
  claim result <= fare
  claim every step in @steps {
    if step.is_reached(days_left) { result >= step.penalty(fare) }
  }

  claim result == 0
    or any step in @steps { step.is_reached(days_left) and result == step.penalty(fare) }

  var highest: Amount = 0
  for step in @steps {
    if step.is_reached(days_left) { highest = max(highest, step.penalty(fare)) }
  }

  highest
}

pub fn Ladder.is_credit_only(self, days_left: Int) -> Bool {
  @steps.any(step => step.credit_only and step.is_reached(days_left))
}

// Returns the first day of each step. One that begins before the calendar does has no such day.
pub fn Ladder.step_dates(self, sails: Date) -> List<Date> {
  @steps.filter_map(step => sails.plus_days(-(try step.days_before)))
}
