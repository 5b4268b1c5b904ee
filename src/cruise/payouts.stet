// The events that can give money back, or charge or forgive a penalty.
part of account

fn Account.cancel(edit self, day: Date, request: Cancel) -> Receipt {
  claim if succeeds { @has_canceled(old self, day, request.booking, result) }
  claim if succeeds {
    every line in result.lines { (old self).honors_terms(day, request.booking, line) }
  }

  claim @spares_other_bookings(old self, request.booking)
  claim if succeeds { @has_followed_taxes(old self, :cancel(request)) }

  id = request.booking
  @booking(id).check_open(day)

  var receipt = @release(day, id, next: none, as_credit: request.as_credit)
  receipt.lines += @refund_taxes(day, id, keep: 0)
  @bookings[id].cancel(receipt.totals().penalty)
  receipt
}

fn Account.move(edit self, day: Date, request: Move) -> Receipt {
  claim if succeeds { @has_moved(old self, day, request, result) }
  claim if succeeds {
    every line in result.lines { (old self).honors_terms(day, request.booking, line) }
  }

  claim @spares_other_bookings(old self, request.booking)
  claim if succeeds { @has_followed_taxes(old self, :move(request)) }

  id = request.booking
  booking = @booking(id)
  booking.check_open(day)

  fare = request.fare else booking.trip.fare
  trip = Trip {
    sails: request.sails,
    fare,
    ladder: @ladder(request.ladder else booking.trip.ladder.name),
  }

  trip.check_not_sailed(day)
  @check_credits_allow(id, booking.guest, trip, request.leave_promotions)

  var receipt = @release(day, id, next: trip, as_credit: false)
  @bookings[id].move(day, trip, receipt.totals().penalty, receipt.penalty_from_paid())
  prove @has_moved(old self, day, request, receipt)
  prove every name: Name { @ledger.tax_money(name) == (old @ledger).tax_money(name) }
  prove every name: Name { taxes_of(@bookings, name) == taxes_of(old @bookings, name) }

  if request.taxes is some(taxes) {
    refunds = @change_taxes(day, id, taxes)
    prove penalties(refunds) == 0
    prove @has_settled(old self, day, id, @bookings[id].trip)
    receipt.lines += refunds
  }

  receipt
}

fn Account.cancel_by_line(edit self, day: Date, request: LineCancel) {
  claim @has_followed_taxes(old self, :line_cancel(request))
  claim @spares_other_bookings(old self, request.booking)
  claim every place: Place {
    place == :booking(request.booking)
      or @ledger.unlocked_in(place) == (old @ledger).unlocked_in(place)
  }

  id = request.booking
  @booking(id).check_active(day)
  @bookings[id].cancel_by_line()
  for holding in @ledger.holdings(:booking(id)) {
    if holding.position.kind == :locked {
      @ledger.transfer(day, holding, Position { ..holding.position, kind: :refundable })
    }
  }
}

fn Account.cash_out(edit self, day: Date, request: CashOut) -> Receipt {
  claim identical(@bookings, old @bookings)

  _ = @credit(request.credit)
  refundable = @recorded_as_refundable(:credit(request.credit))
  if refundable.is_empty() { fail Refusal.nothing_refundable(request.credit) }

  for holding in refundable {
    @ledger.transfer(day, holding, Position { place: :refund, kind: :refundable })
  }

  Receipt { lines: refundable.map(holding => Line { holding, outcome: :cash }) }
}

fn Account.set_taxes(edit self, day: Date, request: SetTaxes) -> Receipt {
  claim @differs_only_in_taxes(old self)
  claim if succeeds { @has_followed_taxes(old self, :set_taxes(request)) }

  @booking(request.booking).check_new_taxes(day, request.taxes)
  Receipt { lines: @change_taxes(day, request.booking, request.taxes) }
}

fn Account.change_taxes(edit self, day: Date, id: Name, taxes: Amount) -> List<Line> {
  proved require @bookings.has(id)

  claim @has_kept_taxes(old self, id, taxes) and @differs_only_in_taxes(old self)
  claim taxes_of(@bookings, id) == taxes and @spares_other_bookings(old self, id)
  claim every line in result { is_tax_refund(line) }

  lines = @refund_taxes(day, id, keep: taxes)
  @bookings[id].set_taxes(taxes)
  lines
}

// Leaves up to `keep` of tax money on a booking, and refunds the rest, the last paid first.
fn Account.refund_taxes(edit self, day: Date, id: Name, keep: Amount) -> List<Line> {
  claim identical(self, Account { ..old self, ledger: @ledger })
  claim @has_kept_taxes(old self, id, keep) and @ledger.keeps_fare_money_of(old @ledger)
  claim every line in result { is_tax_refund(line) }

  holdings = @ledger.holdings(:taxes(id))
  var lines = List<Line>(), surplus = ledger.total_of(holdings) - keep
  prove ledger.total_of(holdings) == @ledger.tax_money(id)
  for at, whole in reverse holdings {
    invariant @ledger.keeps_fare_money_of(old @ledger)
    invariant spares_other_places(@ledger, old @ledger, id)
    invariant @ledger.tax_money(id) == keep + surplus
    invariant surplus <= holdings[..at].sum(each => each.amount)
    invariant min(surplus, 0) == min((old @ledger).tax_money(id) - keep, 0)

    if surplus <= 0 { break }
    holding = Holding { ..whole, amount: min(surplus, whole.amount) }
    @ledger.transfer(day, holding, Position { place: :refund, kind: :tax })
    lines.push(Line { holding, outcome: :cash })
    surplus -= holding.amount
  }

  lines
}

// Leaves on a booking the fare money that can go toward its next trip, if it has one. Charges the
// part of its penalty that doesn't fit in that, and gives the rest back.
fn Account.release(edit self, day: Date, id: Name, next: Trip?, as_credit: Bool) -> Receipt {
  proved require @bookings.has(id)

  claim @has_settled(old self, day, id, next)
  claim if next is some(trip) { @promotions_allow(id, trip) }
  claim every line in result.lines { (old self).honors_terms(day, id, line) }
  claim @spares_other_bookings(old self, id) and identical(@bookings, old @bookings)
  claim penalties(result.lines) == (old self).charge(day, id, next, :everything)
  claim paid_penalties(result.lines)
    == max((old self).cost(day, id, :paid_only) - (next?.fare else 0), 0)
  claim paid_penalties(result.lines)
    <= penalties(result.lines)
    <= max((old @bookings)[id].penalty(day), paid_penalties(result.lines))

  booking = @bookings[id]
  if booking.is_credit_only(day) { @lock(day, id) }

  shares = @shares(day, id, next)
  lines = @receipt_lines(day, id, shares, as_credit)
  @post(day, id, lines)
  proof none_barred(self, old self, id, next)
  Receipt { lines }
}

// Says how much of each amount on a booking is kept, charged and returned.
fn Account.shares(self, day: Date, id: Name, next: Trip?) -> List<Share> {
  proved require @bookings.has(id)

  claim every share in result {
    @is_on(id, share.stake.holding) and @is_origin_of(share.stake)
  }

  claim every share in result { share.charged <= @bookings[id].penalty_on_paid(day) }
  claim @is_settled_by(day, id, next, result)
  claim total_charged(result, :paid)
    <= total_charged(result, :all)
    <= max(@bookings[id].penalty(day), total_charged(result, :paid))

  booking = @bookings[id]
  stakes = @stakes(id, next)
  dues = Dues {
    fare: next?.fare else 0,
    penalty: booking.penalty(day),
    penalty_on_paid: booking.penalty_on_paid(day),
  }

  proof settlement.paid_money_is_eligible(stakes)
  shares = settlement.divide(stakes, dues)
  proof sum_what_leaves(shares, id, @barred_from(next))
  shares
}

// Lists a booking's fare money, and marks the promotions that don't allow its next trip.
fn Account.stakes(self, id: Name, next: Trip?) -> List<Stake> {
  spec barred = @barred_from(next)

  claim every stake in result { @is_on(id, stake.holding) and @is_origin_of(stake) }
  claim every stake in result {
    stake.is_left_behind == stake.holding.position.counts(:booking(id), barred)
      and not (stake.is_left_behind and stake.is_paid())
  }

  claim held(result, :paid) == @ledger.held(:booking(id), :paid_only)
  claim held(result, :left_behind) == @ledger.held(:booking(id), barred)
  claim held(result, :eligible)
    == @ledger.held(:booking(id), :everything) - @ledger.held(:booking(id), barred)

  @ledger.holdings(:booking(id)).map(holding => {
    origin = @credit_behind(holding)
    is_left_behind =
      next is some(trip) and origin is some(credit) and credit.is_left_behind_by(trip)
    Stake { holding, origin, is_left_behind }
  })
}

// Says where the money that leaves a booking goes, and issues the credits that it needs. Promotions
// are the last shares, so their credits are numbered after those for paid money.
fn Account.receipt_lines(
  edit self,
  day: Date,
  id: Name,
  shares: [Share],
  as_credit: Bool,
) -> List<Line> {
  proved require every share in shares { @is_on(id, share.stake.holding) }
  proved require every share in shares { @is_origin_of(share.stake) }

  proved require @bookings.has(id)
  proved require every share in shares {
    @bookings[id].status != :canceled_by_line or share.charged == 0
  }

  claim identical(self, Account { ..old self, credits: @credits })
  claim every line in result { @can_post(id, line) }
  claim every line in result { (old self).honors_terms(day, id, line) }
  claim penalties(result) == total_charged(shares, :all)
  claim paid_penalties(result) == total_charged(shares, :paid)
  claim every counted: Counted { taken(result, id, counted) == leaving(shares, id, counted) }

  var lines = List<Line>(), issued = List<Credit>()
  for at, share in shares {
    invariant every each in issued { @credits.get(each.id) == each }
    invariant every name, credit in old @credits { @credits.get(name) == credit }
    invariant every line in lines { @can_post(id, line) }
    invariant every line in lines { (old self).honors_terms(day, id, line) }
    invariant every counted: Counted {
      taken(lines, id, counted) == leaving(shares[..at], id, counted)
    }

    invariant penalties(lines) == total_charged(shares[..at], :all)
    invariant paid_penalties(lines) == total_charged(shares[..at], :paid)

    whole = share.stake.holding
    if share.charged > 0 {
      lines.push(Line { holding: Holding { ..whole, amount: share.charged }, outcome: :penalty })
    }

    if share.returned == 0 { continue }

    outcome: Outcome = match share.stake.form(@bookings[id], day, as_credit) {
      :cash => :cash
      :same_credit(origin) => if origin.is_expired(day) {
        :expired(origin)
      } else {
        :credit(origin)
      }
      :new_credit(expires, restrictions) => {
        credit = Credit {
          id: @next_credit_id(id),
          owner: whole.owner,
          expires,
          restrictions,
          is_promotional: not whole.is_paid(),
        }

        :credit(@issue(credit, edit issued))
      }
    }

    lines.push(Line { holding: Holding { ..whole, amount: share.returned }, outcome })
  }

  lines
}

// Moves money off a booking, to where the lines of its receipt say.
fn Account.post(edit self, day: Date, id: Name, lines: [Line]) {
  proved require @bookings.has(id)
  proved require every line in lines { @can_post(id, line) }

  claim identical(self, Account { ..old self, ledger: @ledger })
  claim every counted: Counted {
    @ledger.held(:booking(id), counted)
      == (old @ledger).held(:booking(id), counted) - taken(lines, id, counted)
  }

  claim every name: Name {
    @ledger.held(:penalty(name), :everything)
      == (old @ledger).held(:penalty(name), :everything)
        + if name == id { penalties(lines) } else { 0 }
  }

  claim @ledger.held(:penalty(id), :paid_only)
    == (old @ledger).held(:penalty(id), :paid_only) + paid_penalties(lines)

  for line in lines { @ledger.transfer(day, line.holding, line.destination(id)) }
}

// Issues a credit, unless this event has already issued one with the same owner and terms.
fn Account.issue(edit self, credit: Credit, edit issued: List<Credit>) -> Credit {
  proved require not @credits.has(credit.id)
  proved require every each in issued { @credits.get(each.id) == each }

  claim every each in issued { @credits.get(each.id) == each }
  claim result.has_terms_of(credit) and @credits.get(result.id) == result

  if issued.first_where(each => each.has_terms_of(credit)) is some(same) { return same }

  @credits[credit.id] = credit
  issued.push(credit)
  credit
}

fn Account.next_credit_id(self, booking: Name) -> Name {
  claim not @credits.has(result)

  var number = 1
  loop {
    id = "FCC-{booking}-{number}"
    if not @credits.has(id) { return id }
    number += 1
  }
}

// Marking the money, and not the booking, lets later payments on a later sailing be refundable.
fn Account.lock(edit self, day: Date, id: Name) {
  claim every place: Place {
    every counted: Counted {
      @ledger.held(place, counted) == (old @ledger).held(place, counted)
    }
  }

  for holding in @recorded_as_refundable(:booking(id)) {
    @ledger.transfer(day, holding, Position { ..holding.position, kind: :locked })
  }
}
