// The events that can give money back, or charge or forgive a penalty.
part of account

fn Account.cancel(edit self, day: Date, request: Cancel) -> Receipt {
  id = request.booking
  @booking(id).check_open(day)

  receipt = @release(day, id, keep: 0, as_credit: request.as_credit)
  @bookings[id].cancel(receipt.totals().penalty)
  receipt
}

fn Account.move(edit self, day: Date, request: Move) -> Receipt {
  id = request.booking
  booking = @booking(id)
  booking.check_open(day)

  fare = request.fare else booking.trip.fare
  trip = Trip {
    sails: request.sails,
    fare,
    ladder: @ladder(request.ladder else booking.trip.ladder.name),
  }

  trip.check_not_sailed(day)
  @check_credits_allow(id, booking.guest, trip)

  receipt = @release(day, id, keep: fare, as_credit: false)
  @bookings[id].move(day, trip, receipt.totals().penalty, receipt.penalty_from_paid())
  receipt
}

fn Account.cancel_by_line(edit self, day: Date, request: LineCancel) {
  id = request.booking
  @booking(id).check_active(day)
  @bookings[id].cancel_by_line()
  for holding in @ledger.holdings(:booking(id)) {
    if holding.position.kind == :locked {
      @ledger.transfer(day, holding, Position { ..holding.position, kind: :refundable })
    }
  }
}

fn Account.cash_out(edit self, day: Date, request: CashOut) -> Receipt {
  _ = @credit(request.credit)
  refundable = @refundable(:credit(request.credit))
  if refundable.is_empty() { fail Refusal.nothing_refundable(request.credit) }

  for holding in refundable {
    @ledger.transfer(day, holding, Position { place: :refund, kind: :refundable })
  }

  Receipt { lines: refundable.map(holding => Line { holding, outcome: :cash }) }
}

// Leaves up to `keep` on a booking, charges the part of its penalty that doesn't fit in that, and
// gives the rest back.
fn Account.release(edit self, day: Date, id: Name, keep: Amount, as_credit: Bool) -> Receipt {
  proved require @bookings.has(id)

  spec was = (old @bookings)[id]

  claim paid_penalties(result.lines) <= max(was.penalty_on_paid(day) - keep, 0)
  claim paid_penalties(result.lines)
    <= penalties(result.lines)
    <= max(was.penalty(day) - keep, paid_penalties(result.lines))
  claim every name, credit in old @credits { @credits.get(name) == credit }

  booking = @bookings[id]
  if booking.is_credit_only(day) { @lock(day, id) }

  stakes = @ledger.holdings(:booking(id))
    .map(holding => Stake { holding, origin: @credit_behind(holding) })
  charge = max(booking.penalty(day) - keep, 0)
  paid_charge = max(booking.penalty_on_paid(day) - keep, 0)
  shares = settlement.divide(stakes, keep, charge, paid_charge)
  var lines = List<Line>(), issued = List<Credit>()
  for at, share in shares {
    invariant penalties(lines) == shares[..at].sum(each => each.charged)
    invariant paid_penalties(lines)
      == shares[..at].sum(each => if each.stake.is_paid() { each.charged } else { 0 })

    whole = share.stake.holding
    kind = whole.position.kind.off_booking()
    if share.charged > 0 {
      holding = Holding { ..whole, amount: share.charged }
      @ledger.transfer(day, holding, Position { place: :penalty(id), kind })
      lines.push(Line { holding, outcome: :penalty })
    }

    if share.returned == 0 { continue }

    holding = Holding { ..whole, amount: share.returned }
    credit = match share.stake.form(booking, day, as_credit) {
      :cash => {
        @ledger.transfer(day, holding, Position { place: :refund, kind })
        lines.push(Line { holding, outcome: :cash })
        continue
      }
      :same_credit(origin) => origin
      :new_credit(expires, restrictions) => {
        @issue(
          Credit { id: @next_credit_id(id), owner: holding.owner, expires, restrictions },
          edit issued,
        )
      }
    }

    @ledger.transfer(day, holding, Position { place: :credit(credit.id), kind })
    lines.push(Line {
      holding,
      outcome: if credit.is_expired(day) { :expired(credit) } else { :credit(credit) },
    })
  }

  Receipt { lines }
}

// Issues a credit, unless this event has already issued one with the same owner and terms.
fn Account.issue(edit self, credit: Credit, edit issued: List<Credit>) -> Credit {
  if issued.first_where(each => each == Credit { ..credit, id: each.id }) is some(same) {
    return same
  }

  @credits[credit.id] = credit
  issued.push(credit)
  credit
}

fn Account.next_credit_id(self, booking: Name) -> Name {
  claim not @credits.has(result)

  var number = 1
  loop {
    id = "FCC-{booking}-{number}"
    if not @credits.has(id) { return id }
    number += 1
  }
}

// Marking the money, and not the booking, lets later payments on a later sailing be refundable.
fn Account.lock(edit self, day: Date, id: Name) {
  for holding in @refundable(:booking(id)) {
    @ledger.transfer(day, holding, Position { ..holding.position, kind: :locked })
  }
}
