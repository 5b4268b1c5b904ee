// Runs one history on an account and on the plain model, and checks that they agree all along.
import ./account { Account }
import ./event { Event }
import ./fixtures { day }
import ./ladder { Ladder }
import ./model { Model }

pub data Pair { real: Account, plain: Model }

pub fn Pair.new(ladders: [Ladder]) -> Pair {
  Pair { real: Account(ladders), plain: Model(ladders) }
}

// Either both refuse the event, for a reason that they share, or both give the same receipt and end
// up with the same credits, taxes and balances.
pub fn Pair.apply(edit self, today: Int, next: Event) {
  refusals = @plain.refusals(day(today), next)
  given = @real.apply(day(today), next) catch reason {
    expect refusals.has(reason)
    return
  }

  expect refusals == []
  expect given.lines == @plain.apply(day(today), next)
  expect @real.credits == @plain.credits
  for id, berth in @plain.berths { expect @real.booking(id).taxes == berth.taxes }
  for lot in @plain.lots {
    expect @real.ledger.funds[lot.source].balance(lot.position) == lot.amount
  }
}
