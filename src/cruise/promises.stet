// The terms that an account's claims are stated in. None of this is built into the program.
part of account

spec fn is_real(
  position: Position,
  owner: Name,
  bookings: Map<Name, Booking>,
  credits: Map<Name, Credit>,
) -> Bool {
  if position.via is some(id) and credits.get(id)?.owner != owner { return false }
  match position.place {
    :booking(id) | :penalty(id) => bookings.has(id)
    :credit(id) => credits.get(id)?.owner == owner
    :refund => true
  }
}

spec fn cancels(event: Event, id: Name) -> Bool {
  match event {
    :cancel(request) => request.booking == id
    :line_cancel(request) => request.booking == id
    else => false
  }
}

spec fn settles(event: Event, id: Name) -> Bool {
  match event {
    :cancel(request) => request.booking == id
    :move(request) => request.booking == id
    else => false
  }
}

spec fn Account.is_on_trip(
  self,
  id: Name,
  sails: Date,
  fare: Amount,
  ladder: read Ladder?,
) -> Bool {
  trip = @bookings.get(id)?.trip else return false
  trip.sails == sails and trip.fare == fare and ladder == trip.ladder
}

// What canceling a booking has to take from its money: the penalty, as far as the money goes.
spec fn Account.cost(self, day: Date, id: Name, counted: Counted) -> Money {
  booking = @bookings.get(id) else return 0
  from_paid = min(@ledger.held(:booking(id), :paid_only), booking.penalty_on_paid(day))
  if counted == :paid_only { return from_paid }
  max(from_paid, min(@ledger.held(:booking(id), :everything), booking.penalty(day)))
}

// The booking kept all that fits in `fare`, and was charged the part of its cost that doesn't fit.
spec fn Account.has_settled(self, earlier: Account, day: Date, id: Name, fare: Amount) -> Bool {
  every counted: Counted {
    @ledger.held(:booking(id), counted) == min(earlier.ledger.held(:booking(id), counted), fare)
      and @ledger.held(:penalty(id), counted)
        == earlier.ledger.held(:penalty(id), counted)
          + max(earlier.cost(day, id, counted) - fare, 0)
  }
}

// The booking was emptied and charged its whole cost, and the receipt says so.
spec fn Account.has_canceled(
  self,
  earlier: Account,
  day: Date,
  id: Name,
  receipt: Receipt,
) -> Bool {
  @has_settled(earlier, day, id, fare: 0)
    and penalties(receipt.lines) == earlier.cost(day, id, :everything)
}

// All the penalty that wasn't charged travels. For paid money, only what paid money was charged is
// taken off it, so promotions have no effect on what it's charged now or later.
spec fn Account.has_moved(
  self,
  earlier: Account,
  day: Date,
  request: Move,
  receipt: Receipt,
) -> Bool {
  id = request.booking
  was = earlier.bookings.get(id) else return false
  now = @bookings.get(id) else return false
  fare = request.fare else was.trip.fare
  ladder = earlier.ladders.get(request.ladder else was.trip.ladder.name)
  charged = max(earlier.cost(day, id, :everything) - fare, 0)
  from_paid = max(earlier.cost(day, id, :paid_only) - fare, 0)

  @has_settled(earlier, day, id, fare)
    and penalties(receipt.lines) == charged
    and now.charged == was.charged + charged
    and now.status == :active
    and @is_on_trip(id, request.sails, fare, ladder)
    and now.carried == max(was.penalty(day) - charged, 0)
    and now.carried_on_paid == was.penalty_on_paid(day) - from_paid
}

spec fn Account.spares_other_bookings(self, earlier: Account, id: Name) -> Bool {
  every other: Name {
    other == id
      or (@bookings.get(other) == earlier.bookings.get(other)
        and @ledger.held(:penalty(other), :everything)
          == earlier.ledger.held(:penalty(other), :everything))
  }
}

// The rest carry the proof from dividing a booking's money, through its receipt, to the ledger.

spec fn taken(lines: [Line], id: Name, counted: Counted) -> Money {
  lines.sum(line => line.holding.held(:booking(id), counted))
}

spec fn leaving(shares: [Share], id: Name, counted: Counted) -> Money {
  shares.sum(share => if share.stake.holding.position.counts(:booking(id), counted) {
    share.charged + share.returned
  } else {
    0
  })
}

spec fn Account.is_on(self, id: Name, holding: Holding) -> Bool {
  holding.position.place == :booking(id)
    and @ledger.funds.get(holding.source)?.owner == holding.owner
}

spec fn Account.can_post(self, id: Name, line: Line) -> Bool {
  @is_on(id, line.holding) and match line.outcome {
    :cash => line.holding.position.kind == :refundable
    :credit(credit) | :expired(credit) => @credits.get(credit.id)?.owner == line.holding.owner
    :penalty => true
  }
}
