// The terms that an account's claims are stated in. None of this is built into the program.
part of account

// ---- Where money may be ----

spec fn is_real(
  position: Position,
  owner: Name,
  bookings: Map<Name, Booking>,
  credits: Map<Name, Credit>,
) -> Bool {
  if position.via is some(id) and not may_hold(credits, id, owner, position.kind) { return false }
  match position.place {
    :booking(id) => bookings.has(id) and (position.kind != :promotional or position.via is not none)
    :taxes(id) | :penalty(id) => bookings.has(id)
    :credit(id) => may_hold(credits, id, owner, position.kind)
    :refund => true
  }
}

spec fn may_hold(credits: Map<Name, Credit>, id: Name, owner: Name, kind: Kind) -> Bool {
  credits.get(id) is some(credit)
    and credit.owner == owner
    and credit.is_promotional == (kind == :promotional)
}

spec fn suits_trip(
  position: Position,
  bookings: Map<Name, Booking>,
  credits: Map<Name, Credit>,
) -> Bool {
  :booking(id) = position.place else return true
  if position.kind != :promotional { return true }
  position.via is some(via)
    and credits.get(via) is some(credit)
    and bookings.get(id) is some(booking)
    and credit.allows(booking.trip)
}

spec fn Account.promotions_allow(self, id: Name, trip: Trip) -> Bool {
  every _, each in @ledger.funds {
    every position, _ in each.balances {
      if position.place == :booking(id) and position.kind == :promotional {
        position.via is some(via) and @credits.get(via) is some(credit) and credit.allows(trip)
      }
    }
  }
}

// Counts the money from promotions that don't allow a trip. With no trip, it counts none.
spec fn Account.barred_from(self, next: Trip?) -> Counted {
  :promotions_except(@credits.keys()
    .filter(id => if next is some(trip) { @credits.get(id)?.allows(trip) == true } else { true }))
}

// ---- Which bookings an event changes ----

spec fn cancels(event: Event, id: Name) -> Bool {
  match event {
    :cancel(request) => request.booking == id
    :line_cancel(request) => request.booking == id
    else => false
  }
}

spec fn settles(event: Event, id: Name) -> Bool {
  match event {
    :cancel(request) => request.booking == id
    :move(request) => request.booking == id
    else => false
  }
}

spec fn Account.is_on_trip(
  self,
  id: Name,
  sails: Date,
  fare: Amount,
  ladder: read Ladder?,
) -> Bool {
  trip = @bookings.get(id)?.trip else return false
  trip.sails == sails and trip.fare == fare and ladder == trip.ladder
}

spec fn Account.spares_other_bookings(self, earlier: Account, id: Name) -> Bool {
  every other: Name {
    other == id
      or (@bookings.get(other) == earlier.bookings.get(other)
        and @ledger.held(:penalty(other), :everything)
          == earlier.ledger.held(:penalty(other), :everything))
  }
}

// ---- What a move or a cancellation keeps and charges ----

// What canceling a booking has to take from its money: the penalty, as far as the money goes.
spec fn Account.cost(self, day: Date, id: Name, counted: Counted) -> Money {
  claim result >= 0

  booking = @bookings.get(id) else return 0
  from_paid = min(@ledger.held(:booking(id), :paid_only), booking.penalty_on_paid(day))
  if counted == :paid_only { return from_paid }
  max(from_paid, min(@ledger.held(:booking(id), :everything), booking.penalty(day)))
}

// What a booking keeps for its next trip, if it has one: all that may pay for it, and fits its
// fare.
spec fn Account.kept(self, id: Name, next: Trip?, counted: Counted) -> Money {
  trip = next else return 0
  barred: Money = if counted == :paid_only {
    0
  } else {
    @ledger.held(:booking(id), @barred_from(next))
  }

  min(@ledger.held(:booking(id), counted) - barred, trip.fare)
}

// What's charged at once is the part of a booking's cost that what it keeps can't cover.
spec fn Account.charge(self, day: Date, id: Name, next: Trip?, counted: Counted) -> Money {
  max(@cost(day, id, counted) - @kept(id, next, counted), 0)
}

spec fn Account.has_settled(self, earlier: Account, day: Date, id: Name, next: Trip?) -> Bool {
  every counted: Counted {
    counted is :promotions_except(_)
      or (@ledger.held(:booking(id), counted) == earlier.kept(id, next, counted)
        and @ledger.held(:penalty(id), counted)
          == earlier.ledger.held(:penalty(id), counted) + earlier.charge(day, id, next, counted))
  }
}

// The booking was emptied and charged its whole cost, and the receipt says so.
spec fn Account.has_canceled(
  self,
  earlier: Account,
  day: Date,
  id: Name,
  receipt: Receipt,
) -> Bool {
  @has_settled(earlier, day, id, next: none)
    and penalties(receipt.lines) == earlier.cost(day, id, :everything)
}

// All the penalty that wasn't charged travels. For paid money, only what paid money was charged is
// taken off it, so promotions have no effect on what it's charged now or later.
spec fn Account.has_moved(
  self,
  earlier: Account,
  day: Date,
  request: Move,
  receipt: Receipt,
) -> Bool {
  id = request.booking
  was = earlier.bookings.get(id) else return false
  now = @bookings.get(id) else return false
  fare = request.fare else was.trip.fare
  ladder = earlier.ladders.get(request.ladder else was.trip.ladder.name)
  charged = earlier.charge(day, id, now.trip, :everything)
  from_paid = max(earlier.cost(day, id, :paid_only) - fare, 0)

  @has_settled(earlier, day, id, now.trip)
    and (request.leave_promotions
      or earlier.ledger.held(:booking(id), earlier.barred_from(now.trip)) == 0)
    and penalties(receipt.lines) == charged
    and now.charged == was.charged + charged
    and now.status == :active
    and @is_on_trip(id, request.sails, fare, ladder)
    and now.carried == max(was.penalty(day) - charged, 0)
    and now.carried_on_paid == was.penalty_on_paid(day) - from_paid
}

// ---- The terms on which money comes back as credit ----

spec fn Account.honors_terms(self, day: Date, id: Name, line: Line) -> Bool {
  @is_renewed_by_rule(day, id, line)
    and @spares_promotion(day, id, line)
    and @keeps_restrictions(line)
}

// Money from a credit that comes back as credit goes to that same one, unless the line canceled
// and it has too little time left. Then each of its dates is moved up to the new date.
spec fn Account.is_renewed_by_rule(self, day: Date, id: Name, line: Line) -> Bool {
  booking = @bookings.get(id) else return false
  via = line.holding.position.via else return true
  origin = @credits.get(via) else return false
  given = line.credit() else return true
  until = settlement.new_date(booking, day)
  sail_by = origin.restrictions.sail_by
  if booking.status != :canceled_by_line
      or (origin.expires >= until and (sail_by else until) >= until) {
    return given == origin
  }

  given.expires == max(origin.expires, until)
    and given.restrictions.sail_by == sail_by.map(last => max(last, until))
}

// The line's cancellation never costs a guest her promotion, or leaves her too little time for it.
spec fn Account.spares_promotion(self, day: Date, id: Name, line: Line) -> Bool {
  booking = @bookings.get(id) else return false
  if booking.status != :canceled_by_line or line.holding.is_paid() { return true }
  line.credit() is some(given) and not given.is_expired(settlement.new_date(booking, day))
}

// Leaving a booking never changes who may use a credit's money, or on which ladders.
spec fn Account.keeps_restrictions(self, line: Line) -> Bool {
  via = line.holding.position.via else return true
  origin = @credits.get(via) else return false
  given = line.credit() else return true
  given.owner == origin.owner
    and given.restrictions.transferable == origin.restrictions.transferable
    and every name: Name { given.is_good_for(name) == origin.is_good_for(name) }
}

// ---- Taxes and their refunds ----

spec fn taxes_of(bookings: Map<Name, Booking>, id: Name) -> Money { bookings.get(id)?.taxes else 0 }

spec fn room_for_taxes(bookings: Map<Name, Booking>, id: Name) -> Money {
  if bookings.get(id)?.status == :canceled { 0 } else { taxes_of(bookings, id) }
}

// Returns none if the event leaves the booking's taxes as they are.
spec fn taxes_asked(event: Event, id: Name) -> Amount? {
  match event {
    :book(request) if request.booking == id => request.taxes
    :move(request) if request.booking == id => request.taxes
    :set_taxes(request) if request.booking == id => request.taxes
    else => none
  }
}

spec fn Account.has_followed_taxes(self, earlier: Account, event: Event) -> Bool {
  every id: Name {
    had = earlier.ledger.tax_money(id)
    taxes = taxes_asked(event, id) else taxes_of(earlier.bookings, id)
    taxes_of(@bookings, id) == taxes
      and @ledger.tax_money(id) == match event {
        :pay(paid) if paid.booking == id => had + paid.taxes
        :cancel(request) if request.booking == id => 0
        else => min(had, taxes)
      }
  }
}

spec fn Account.differs_only_in_taxes(self, earlier: Account) -> Bool {
  @ledger.keeps_fare_money_of(earlier.ledger)
    and identical(@credits, earlier.credits)
    and every id, was in earlier.bookings {
      @bookings.get(id) is some(now) and now.differs_only_in_taxes(was)
    }
}

// The booking kept the tax money that fits in `keep`, and no other money on any booking has moved.
spec fn Account.has_kept_taxes(self, earlier: Account, id: Name, keep: Amount) -> Bool {
  @ledger.tax_money(id) == min(earlier.ledger.tax_money(id), keep)
    and spares_other_places(@ledger, earlier.ledger, id)
}

spec fn spares_other_places(now: Ledger, earlier: Ledger, id: Name) -> Bool {
  every place: Place {
    every counted: Counted {
      place == :taxes(id)
        or place == :refund
        or now.held(place, counted) == earlier.held(place, counted)
    }
  }
}

spec fn is_tax_refund(line: Line) -> Bool {
  line.outcome is :cash and line.holding.position.kind == :tax and line.holding.position.via is none
}

// ---- What's due, and what's refundable ----

// Nothing is due once the guest or the line has canceled. Otherwise, what's due and what's been
// paid into a place make up its price.
spec fn Account.is_due(self, id: Name, due: Amount, price: Amount, place: Place) -> Bool {
  booking = @bookings.get(id) else return false
  if booking.status == :active { due + @ledger.held(place, :everything) == price } else { due == 0 }
}

// Cash can come from a credit at any time, and from a booking until it sails or its ladder turns
// credit-only. Neither happens to a trip that was canceled.
spec fn Account.can_refund_from(self, day: Date, place: Place) -> Bool {
  :booking(id) = place else return place is :credit(_)
  booking = @bookings.get(id) else return false
  days_left = time.days_between(day, booking.trip.sails)
  booking.status != :active
    or (day <= booking.trip.sails and not booking.trip.ladder.is_credit_only(days_left))
}
