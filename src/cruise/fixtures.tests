import time { Date }
import ./ladder { Ladder, Step }

// Tests count days from New Year's Day 2026, which is day 0.
pub fn day(number: Int) -> Date { Date.from_day_number(20_454 + number) }

pub fn standard() -> Ladder {
  Ladder {
    name: "standard",
    credit_months: 12,
    steps: [
      Step { days_before: 90, percent: 25, minimum: 100 },
      Step { days_before: 60, percent: 50 },
      Step { days_before: 30, percent: 75, credit_only: true },
      Step { days_before: 10, percent: 100 },
    ],
  }
}

// A fare that never returns cash, and costs 100 to cancel from the day it's booked.
pub fn saver() -> Ladder {
  Ladder {
    name: "saver",
    credit_months: 3,
    credit_transferable: true,
    steps: [
      Step { days_before: none, minimum: 100, credit_only: true },
      Step { days_before: 60, percent: 50 },
    ],
  }
}
