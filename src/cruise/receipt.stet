// What an event gave back to the guests, and what it cost them.
import ./credit { Credit }
import ./fund { Place, Position }
import ./ledger { Holding }
import ./money { Amount, Money }
import ./names { Name }

pub type Outcome =
  | cash
  | credit(Credit)
  | expired(Credit)  // It went back to a credit that can no longer be spent.
  | penalty

// The holding is the money as it was just before it left.
pub data Line { holding: Holding, outcome: Outcome }

pub data Receipt { lines: List<Line> = [] }
pub data Totals { cash: Amount = 0, credit: Amount = 0, expired: Amount = 0, penalty: Amount = 0 }

// Returns where the money lies after it has left this booking.
pub fn Line.destination(self, booking: Name) -> Position {
  place: Place = match @outcome {
    :cash => :refund
    :credit(credit) | :expired(credit) => :credit(credit.id)
    :penalty => :penalty(booking)
  }

  Position { place, kind: @holding.position.kind.off_booking() }
}

pub spec fn Line.credit(self) -> Credit? {
  match @outcome {
    :credit(credit) | :expired(credit) => credit
    else => none
  }
}

pub spec fn penalties(lines: [Line]) -> Money {
  lines.sum(line => if line.outcome is :penalty { line.holding.amount } else { 0 })
}

pub spec fn paid_penalties(lines: [Line]) -> Money {
  lines.sum(line => if line.outcome is :penalty and line.holding.position.kind != :promotional {
    line.holding.amount
  } else {
    0
  })
}

// Returns the part of the penalty that didn't come from promotions.
pub fn Receipt.penalty_from_paid(self) -> Amount {
  claim result == paid_penalties(@lines)

  var sum: Amount = 0
  for line in @lines {
    if line.outcome is :penalty and line.holding.is_paid() { sum += line.holding.amount }
  }

  sum
}

pub fn Receipt.totals(self) -> Totals {
  claim result.penalty == penalties(@lines)

  var sums = Totals {}
  for line in @lines {
    match line.outcome {
      :cash => sums.cash += line.holding.amount
      :credit(_) => sums.credit += line.holding.amount
      :expired(_) => sums.expired += line.holding.amount
      :penalty => sums.penalty += line.holding.amount
    }
  }

  sums
}
