// Makes up the steps of a history, and has the checks on one step that several tests share.
import random
import time { Date }
import ./account { Account }
import ./event { Event, Move }
import ./fixtures { cancel, day, random_event }
import ./receipt { Totals }

// An event that was accepted, and the totals of its receipt.
pub data Change { on: Date, event: Event, totals: Totals, before: Account, after: Account }

// Tries this many random events, and leaves out those that are refused.
pub fn random_changes(edit rng: random.Rng, take account: Account, tries: Int) -> List<Change> {
  var changes = List<Change>(), today = 0
  for _ in 0..tries {
    today += rng.below(3) * rng.below(10)
    next = random_event(edit rng, account, today)
    before = account
    totals = account.apply(day(today), next).totals() catch _ { continue }
    changes.push(Change { on: day(today), event: next, totals, before, after: account })
  }

  changes
}

// Checks that making this move and then canceling is no better than just canceling.
pub fn check_never_beats_canceling(before: Account, on: Date, request: Move) {
  var unmoved = copy before, moved = copy before
  direct = unmoved.apply(on, cancel(request.booking)).totals()
  first = moved.apply(on, :move(request)).totals()
  second = moved.apply(on, cancel(request.booking)).totals()

  expect first.penalty + second.penalty >= direct.penalty
  expect first.cash + second.cash <= direct.cash
  expect first.cash + second.cash + first.credit + second.credit <= direct.cash + direct.credit
}
