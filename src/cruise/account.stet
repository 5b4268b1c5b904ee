// An account holds the bookings, credits and money of one party of guests. Only `apply` changes it.
part payouts, promises, release_proof

import time { Date }
import ./booking { Booking, Trip }
import ./credit { Credit }
import ./event {
  Book, Cancel, CashOut, Event, LineCancel, Move, Pay, Promotion, Redeem, SetTaxes, SwapGuest,
}
import ./fund { Counted, Kind, Place, Position }
import ./ladder { Ladder }
import ./ledger { Holding, Ledger }
import ./money { Amount, Money, PositiveAmount }
import ./names { Name }
import ./receipt { Line, Outcome, Receipt, paid_penalties, penalties }
import ./refusal { Refusal }
import ./settlement { Dues, Share, Stake, held, total_charged, total_returned }

pub type Account {
  ladders: Map<Name, Ladder>,
  last_event_day: Date? = none,
  pub readonly bookings: Map<Name, Booking> = Map(),
  pub readonly credits: Map<Name, Credit> = Map(),
  pub readonly ledger: Ledger = Ledger(),
}
  // Every cent lies in a booking or a credit that exists, or was refunded or charged. A credit only
  // holds its owner's money, and never both promotional and paid money.
  claim every _, each in @ledger.funds {
    every position, _ in each.balances { is_real(position, each.owner, @bookings, @credits) }
  }
  // A promotion is never on a booking whose sailing or ladder it doesn't allow.
  claim every _, each in @ledger.funds {
    every position, _ in each.balances { suits_trip(position, @bookings, @credits) }
  }
  claim every id, credit in @credits { credit.id == id }
  // A booking never holds more tax money than its taxes, and a canceled one holds none.
  claim every id: Name { @ledger.tax_money(id) <= room_for_taxes(@bookings, id) }
  // A credit's owner, expiry and restrictions never change.
  claim every method {
    every id, credit in old @credits { @credits.get(id) == credit }
  }
  // An event that's refused changes nothing.
  claim every method {
    if fails { identical(self, old self) }
  }
  claim every method { identical(@ladders, old @ladders) }
  claim every method { @ledger.keeps_funds_of(old @ledger) }
  // Only a move or the guest's cancellation charges a penalty.
  claim every method except [apply, cancel, move, release, post] {
    every id: Name {
      @ledger.held(:penalty(id), :everything) == (old @ledger).held(:penalty(id), :everything)
    }
  }
  claim every method except [apply, pay, cancel, move, set_taxes, change_taxes, refund_taxes] {
    every id: Name { @ledger.tax_money(id) == (old @ledger).tax_money(id) }
  }
  claim every method except [apply, cancel_by_line] {
    every place: Place {
      @ledger.unlocked_in(place) == (old @ledger).unlocked_in(place)
    }
  }

pub fn Account.new(ladders: [Ladder]) -> Account {
  var by_name = Map<Name, Ladder>()
  for ladder in ladders {
    if by_name.has(ladder.name) { fail Refusal.name_taken(ladder.name) }
    by_name[ladder.name] = ladder
  }

  Account { ladders: by_name }
}

// Events have to come in the order of their days. The receipt is empty unless money was given back
// or a penalty was charged.
pub fn Account.apply(edit self, day: Date, event: Event) -> Receipt {
  // Money enters the ledger as what it is, in full, and under its owner's name.
  claim if succeeds and event is :pay(paid) {
    @ledger.funds.get(paid.id) is some(new)
      and new.start == Position { place: :booking(paid.booking), kind: :refundable }
      and new.amount == paid.amount
      and new.taxes == paid.taxes
      and new.owner == paid.payer
  }

  claim if succeeds and event is :promotion(given) {
    @ledger.funds.get(given.id) is some(new)
      and new.is_promotion()
      and new.amount == given.amount
      and new.owner == given.owner
  }

  claim if succeeds and event is :promotion(given) {
    @credits.get(given.id) is some(new)
      and new.expires == given.expires
      and new.restrictions == given.restrictions
  }

  // Penalties are worked out on the trip that was asked for, which only a move changes.
  claim if succeeds and event is :book(request) {
    @is_on_trip(request.booking, request.sails, request.fare, @ladders.get(request.ladder))
  }

  claim every id, was in old @bookings {
    (event is :move(request) and request.booking == id) or @bookings.get(id)?.trip == was.trip
  }

  // Only a booking's own cancellation lowers its penalty, counting what's charged along the way.
  claim every id, was in old @bookings {
    cancels(event, id) or (@bookings.get(id) is some(now) and now.reached(day) >= was.reached(day))
  }

  // A cancellation or a move charges exactly what it should.
  claim if succeeds and event is :cancel(request) {
    @has_canceled(old self, day, request.booking, result)
  }

  claim if succeeds and event is :move(request) { @has_moved(old self, day, request, result) }

  // What a move charges, and what canceling would then take, is at least what canceling would have.
  claim if succeeds and event is :move(request) {
    penalties(result.lines) + @cost(day, request.booking, :everything)
      >= (old self).cost(day, request.booking, :everything)
  }

  // Money comes back on its credit's terms, and only the line's cancellation gives it more time.
  claim every id: Name {
    if succeeds and settles(event, id) {
      every line in result.lines { (old self).honors_terms(day, id, line) }
    }
  }

  // No other event charges a booking, or changes what its paid money owes unless the line cancels.
  claim every id, was in old @bookings {
    settles(event, id)
      or (@bookings.get(id) is some(now)
        and @ledger.held(:penalty(id), :everything) == (old @ledger).held(:penalty(id), :everything)
        and (cancels(event, id) or now.penalty_on_paid(day) == was.penalty_on_paid(day)))
  }

  // Only the line's cancellation makes money refundable again, and only on that booking.
  claim every place: Place {
    @ledger.unlocked_in(place) == (old @ledger).unlocked_in(place)
      or (event is :line_cancel(request) and place == :booking(request.booking))
  }

  // Taxes are what was last asked for, and just the tax money that's beyond them comes back.
  claim if succeeds { @has_followed_taxes(old self, event) }

  // Setting the taxes changes nothing else.
  claim if event is :set_taxes(_) { @differs_only_in_taxes(old self) }

  @check_not_past(day)
  var receipt = Receipt {}
  match event {
    :book(request) => @book(day, request)
    :pay(request) => @pay(day, request)
    :promotion(request) => @grant(day, request)
    :redeem(request) => @redeem(day, request)
    :swap_guest(request) => @swap_guest(day, request)
    :move(request) => receipt = @move(day, request)
    :line_cancel(request) => @cancel_by_line(day, request)
    :cancel(request) => receipt = @cancel(day, request)
    :cash_out(request) => receipt = @cash_out(day, request)
    :set_taxes(request) => receipt = @set_taxes(day, request)
  }

  @last_event_day = day
  receipt
}

pub fn Account.check_not_past(self, day: Date) {
  if @last_event_day is some(last) and day < last { fail Refusal.out_of_order(last) }
}

pub fn Account.booking(self, id: Name) -> read Booking {
  @bookings.get(id) else fail Refusal.unknown_booking(id)
}

pub fn Account.credit(self, id: Name) -> read Credit {
  @credits.get(id) else fail Refusal.unknown_credit(id)
}

// Returns the part of a booking's fare that isn't paid, or 0 if the guest or the line has canceled.
pub fn Account.amount_due(self, id: Name) -> Amount {
  claim succeeds == @bookings.has(id)
  claim if succeeds { @is_due(id, result, @bookings[id].trip.fare, :booking(id)) }

  booking = @booking(id)
  if booking.status == :active { booking.trip.fare - @ledger.balance(:booking(id)) } else { 0 }
}

// Returns the part of a booking's taxes that isn't paid, or 0 if the guest or the line has
// canceled.
pub fn Account.taxes_due(self, id: Name) -> Amount {
  claim succeeds == @bookings.has(id)
  claim if succeeds { @is_due(id, result, @bookings[id].taxes, :taxes(id)) }

  booking = @booking(id)
  if booking.status == :active { booking.taxes - @ledger.balance(:taxes(id)) } else { 0 }
}

// Lists the fare money in a place that's still refundable on a day, before any penalty.
pub fn Account.refundable(self, day: Date, place: Place) -> List<Holding> {
  claim fails == (@last_event_day is some(last) and day < last)
  claim if succeeds {
    result == if @can_refund_from(day, place) { @recorded_as_refundable(place) } else { [] }
  }

  @check_not_past(day)
  can_refund = match place {
    :booking(id) => @bookings.get(id)?.money_state(day, :refundable) is some(:unspent(:refundable))
    :credit(_) => true
    :taxes(_) | :refund | :penalty(_) => false
  }

  if can_refund { @recorded_as_refundable(place) } else { [] }
}

// The ledger only locks money at an event, so a ladder may have overtaken this.
fn Account.recorded_as_refundable(self, place: Place) -> List<Holding> {
  claim every holding in result {
    @ledger.has(holding)
      and holding.position.place == place
      and holding.position.kind == :refundable
  }

  @ledger.holdings(place).filter(holding => holding.position.kind == :refundable)
}

fn Account.ladder(self, name: Name) -> read Ladder {
  @ladders.get(name) else fail Refusal.unknown_ladder(name)
}

// Returns the credit that money on a booking came from, or none if it was paid directly.
pub fn Account.credit_behind(self, holding: Holding) -> read Credit? {
  @credits.get(try holding.position.via) else panic("credits are never removed")
}

fn Account.check_payable(self, day: Date, id: Name, for_fare: Amount, for_taxes: Amount) {
  booking = @booking(id)
  booking.check_active(day)
  (fare_due, taxes_due) = (@amount_due(id), @taxes_due(id))
  if for_fare <= fare_due and for_taxes <= taxes_due { return }
  if booking.taxes == 0 and for_taxes == 0 { fail Refusal.overpaid(fare_due) }
  fail Refusal.overpaid_with_taxes(fare_due, taxes_due)
}

fn Account.check_credits_allow(
  self,
  id: Name,
  guest: Name,
  trip: Trip,
  leave_promotions: Bool = false,
) {
  claim if succeeds and not leave_promotions { @ledger.held(:booking(id), @barred_from(trip)) == 0 }

  holdings = @ledger.holdings(:booking(id))
  for at, holding in holdings {
    invariant leave_promotions
      or holdings[..at].sum(each => each.held(:booking(id), @barred_from(trip))) == 0

    credit = @credit_behind(holding) else continue
    if not (leave_promotions and credit.is_left_behind_by(trip)) {
      credit.check_allows(guest, trip)
    }
  }
}

fn Account.book(edit self, day: Date, request: Book) {
  claim every id, was in old @bookings { @bookings.get(id) == was }
  claim if succeeds { @has_followed_taxes(old self, :book(request)) }

  if @bookings.has(request.booking) { fail Refusal.name_taken(request.booking) }
  trip = Trip { sails: request.sails, fare: request.fare, ladder: @ladder(request.ladder) }
  trip.check_not_sailed(day)
  @bookings[request.booking] = Booking(request.guest, trip, request.taxes)
}

fn Account.pay(edit self, day: Date, request: Pay) {
  claim identical(@bookings, old @bookings)
  claim if succeeds { @has_followed_taxes(old self, :pay(request)) }

  Pay { id, booking, payer, amount, taxes } = request
  if taxes > amount { fail Refusal.taxes_exceed_payment(amount) }
  @check_payable(day, booking, for_fare: amount - taxes, for_taxes: taxes)
  position = Position { place: :booking(booking), kind: :refundable }
  @ledger.receive(day, Holding { source: id, owner: payer, position, amount }, taxes)
}

fn Account.grant(edit self, day: Date, request: Promotion) {
  claim if succeeds {
    @ledger.funds.get(request.id) is some(new)
      and new.is_promotion()
      and new.amount == request.amount
      and new.owner == request.owner
  }

  claim if succeeds {
    @credits.get(request.id) is some(new)
      and new.expires == request.expires
      and new.restrictions == request.restrictions
  }

  claim identical(@bookings, old @bookings)

  Promotion { id, owner, amount, expires, restrictions } = request
  credit = Credit { id, owner, expires, restrictions, is_promotional: true }
  if @credits.has(id) { fail Refusal.name_taken(id) }
  if expires < day { fail Refusal.expired(id, expires) }
  if restrictions.ladders is some(allowed) {
    for name in allowed { _ = @ladder(name) }
  }

  position = Position { place: :credit(id), kind: :promotional }
  @ledger.receive(day, Holding { source: id, owner, position, amount })
  @credits[id] = credit
}

fn Account.redeem(edit self, day: Date, request: Redeem) {
  claim identical(@bookings, old @bookings)

  @check_payable(day, request.booking, for_fare: request.amount, for_taxes: 0)
  booking = @booking(request.booking)
  credit = @credit(request.credit)
  if credit.is_expired(day) { fail Refusal.expired(credit.id, credit.last_day()) }
  credit.check_allows(booking.guest, booking.trip)

  available = @ledger.balance(:credit(request.credit))
  if request.amount > available { fail Refusal.not_enough_credit(credit.id, available) }

  // Refundable money is spent last, so that what stays in the credit can still be cashed out.
  holdings = @ledger.holdings(:credit(request.credit))
  var needed: Amount = request.amount
  for holding in holdings.sorted_by(each => each.position.kind == :refundable) {
    invariant every id: Name {
      @ledger.held(:penalty(id), :everything) == (old @ledger).held(:penalty(id), :everything)
    }

    if needed == 0 { break }
    amount = min(needed, holding.amount)
    to = Position { ..holding.position, place: :booking(request.booking), via: request.credit }
    @ledger.transfer(day, Holding { ..holding, amount }, to)
    needed -= amount
  }
}

fn Account.swap_guest(edit self, day: Date, request: SwapGuest) {
  claim @has_followed_taxes(old self, :swap_guest(request))
  claim every id, was in old @bookings {
    @bookings.get(id) is some(now)
      and now.trip == was.trip
      and now.reached(day) == was.reached(day)
      and now.penalty_on_paid(day) == was.penalty_on_paid(day)
  }

  booking = @booking(request.booking)
  booking.check_active(day)
  @check_credits_allow(request.booking, request.guest, booking.trip)
  @bookings[request.booking].swap_guest(request.guest)
}
