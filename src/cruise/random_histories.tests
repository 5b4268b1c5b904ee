// Checks the rules after every event of many made-up histories.
import random
import ./changes { Change, check_never_beats_canceling, random_changes }
import ./fixtures {
  booked, cancel, careless_event, pay, random_event, random_ladders, saver, standard,
}
import ./ladder { Ladder }
import ./money { Money }
import ./pair { Pair }
import ./receipt { Receipt }

fn history(seed: u32) -> List<Change> {
  var rng = random.new(seed)
  random_changes(edit rng, booked([]), tries: 60)
}

test "money is only ever where it's allowed to be" (seed: u32) {
  for change in history(seed) {
    now = change.after
    for id, booking in now.bookings {
      room: Money = if booking.status == :canceled { 0 } else { booking.trip.fare }
      expect now.ledger.balance(:booking(id)) <= room
      tax_room: Money = if booking.status == :canceled { 0 } else { booking.taxes }
      expect now.ledger.balance(:taxes(id)) <= tax_room
      expect now.ledger.balance(:penalty(id)) == booking.charged
    }

    for _, fund in now.ledger.funds {
      for position, _ in fund.balances {
        if position.place is :credit(id) { expect now.credit(id).owner == fund.owner }
        if position.place is :booking(id) and position.via is some(origin) {
          now.credit(origin).check_allows(now.booking(id).guest, now.booking(id).trip)
        }
      }
    }
  }
}

test "a receipt shows every refund and penalty" (seed: u32) {
  var cash: Money = 0, penalties: Money = 0
  for change in history(seed) {
    cash += change.totals.cash
    penalties += change.totals.penalty
    expect change.after.ledger.balance(:refund) == cash
    expect change.after.bookings.values().sum(booking => booking.charged) == penalties
  }
}

test "nobody is billed for more than the booking would take, or for less" (seed: u32) {
  for change in history(seed) {
    for id, booking in change.after.bookings {
      if booking.status == :active and booking.trip.sails < change.on { continue }

      var billed = copy change.after
      (fare, taxes) = (billed.amount_due(id), billed.taxes_due(id))
      if fare + taxes > 0 {
        _ = billed.apply(change.on, pay("BILL", id, fare + taxes, taxes: taxes))
      }

      expect billed.apply(change.on, pay("MORE", id, 0.01)) fails _
      expect billed.apply(change.on, pay("MORE", id, 0.01, taxes: 0.01)) fails _
    }
  }
}

test "canceling returns in cash the money that's called refundable, or charges it" (seed: u32) {
  for change in history(seed) {
    for id, _ in change.after.bookings {
      var canceled = copy change.after
      promised = canceled.refundable(change.on, :booking(id)).sum(holding => holding.amount)
      given = canceled.apply(change.on, cancel(id)) catch _ { Receipt {} }
      honored = given.lines.filter(line => line.holding.position.kind == :refundable)
      expect honored.all(line => line.outcome is :cash | :penalty)
      expect honored.sum(line => line.holding.amount) == promised
    }
  }
}

test "moving and then canceling never beats canceling" (seed: u32) {
  for change in history(seed) {
    :move(request) = change.event else continue
    check_never_beats_canceling(change.before, change.on, request)
  }
}

test "every refusal, receipt, credit and balance matches a plain model" (seed: u32) {
  var rng = random.new(seed)
  ladders: List<Ladder> = if each(false, true) {
    random_ladders(edit rng)
  } else {
    [standard(), saver()]
  }

  var pair = Pair(ladders), today = 0
  for _ in 0..120 {
    today += if rng.below(30) == 0 { -1 } else { rng.below(2) * rng.below(15) }
    next = if rng.below(6) == 0 {
      careless_event(edit rng, pair.real, today)
    } else {
      random_event(edit rng, pair.real, today)
    }

    pair.apply(today, next)
  }
}
