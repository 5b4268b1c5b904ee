// A fund is the money from one payment or one promotion. It's never mixed with other money, so it
// can be followed however it's split up, and it has one owner for good.
import time { Date }
import ./money { Amount, Money, PositiveAmount }
import ./names { Name }

// These are in order, from the most refundable to the least.
pub type Kind =
  | tax  // Paid for a booking's taxes. All the other kinds are fare money.
  | refundable
  | locked  // Not refundable, unless the line cancels the booking that it's on.
  | non_refundable
  | promotional

// A booking's fare money is in `booking`. Its tax money is kept apart in `taxes`, where the rules
// for fares and penalties never look. A penalty is named after the booking that it was charged on.
pub type Place = booking(Name) | taxes(Name) | credit(Name) | refund | penalty(Name)

pub spec fn Place.is_final(self) -> Bool { self is :refund | :penalty(_) }

pub data Position {
  place: Place,
  kind: Kind,
  via: Name? = none,  // For money on a booking, the credit that it came from.
}

// Returns where a payment's tax money starts, given where its fare money does. A promotion starts
// in a credit and has no tax money, so it gets a position that stays empty. That lets a fund's code
// and claims treat both alike, with taxes of 0.
pub fn Position.for_taxes(self) -> Position {
  Position { place: if @place is :booking(id) { :taxes(id) } else { @place }, kind: :tax }
}

// The money that a claim adds up.
pub type Counted = everything | paid_only | promotions_except(credits: List<Name>)

pub spec fn Position.counts(self, place: Place, counted: Counted) -> Bool {
  @place == place and match counted {
    :everything => true
    :paid_only => @kind != :promotional
    :promotions_except(ids) => @kind == :promotional and not (@via is some(id) and ids.has(id))
  }
}

pub data Movement { day: Date, amount: PositiveAmount, from: Position, to: Position }

pub type Fund {
  pub readonly id: Name,
  pub readonly owner: Name,
  pub readonly amount: PositiveAmount,
  pub readonly taxes: Amount,  // The part of `amount` that's tax money.
  pub readonly received: Date,
  pub readonly start: Position,  // Where the rest of it came in.
  pub readonly trail: List<Movement>,
  pub readonly balances: Map<Position, PositiveAmount>,
}
  // Every cent is somewhere, and the trail says how it got there.
  claim @balances.values().sum() == @amount
  claim every position: Position {
    (@balances.get(position) else 0).units
      == (if position == @start { @amount.units - @taxes.units } else { 0 })
        + (if position == @start.for_taxes() { @taxes.units } else { 0 })
        + net_cents(@trail, position)
  }
  claim can_start(@start, @amount, @taxes)
  // A promotion stays promotional, and paid money never becomes so.
  claim every position, _ in @balances {
    (position.kind == :promotional) == (@start.kind == :promotional)
  }
  claim every position, _ in @balances { position.kind != :locked or position.place is :booking(_) }
  // Its tax money is on the booking that it was paid for, or was refunded. No other money joins it.
  claim (@balances.get(@start.for_taxes()) else 0)
      + (@balances.get(Position { place: :refund, kind: :tax }) else 0)
    == @taxes
  claim every position, _ in @balances {
    if position.kind == :tax {
      @start.place is :booking(_)
        and (position == @start.for_taxes() or position == Position { place: :refund, kind: :tax })
    } else {
      position.place is not :taxes(_)
    }
  }
  // Only refundable money and tax money are ever refunded.
  claim every position, _ in @balances {
    position.place != :refund or position.kind is :refundable | :tax
  }
  // Money never leaves a refund or a penalty, and only changes its kind as `may_become` allows.
  claim every step in @trail { is_allowed(step.from, step.to) }

// Only a payment on a booking has a part for taxes.
pub spec fn can_start(start: Position, amount: Amount, taxes: Amount) -> Bool {
  start.place is :booking(_) | :credit(_)
    and start.kind is :refundable | :promotional
    and (taxes == 0
      or (taxes <= amount and start.place is :booking(_) and start.kind == :refundable))
}

spec fn net_cents(trail: [Movement], position: Position) -> Int {
  trail.sum(step => if step.to == position { step.amount.units } else { 0 })
    - trail.sum(step => if step.from == position { step.amount.units } else { 0 })
}

table may_become(from: Kind, to: Kind) -> Bool {
  :tax            | :tax                                      => true
  :refundable     | :refundable or :locked                    => true
  :locked         | :refundable or :locked or :non_refundable => true
  :non_refundable | :non_refundable                           => true
  :promotional    | :promotional                              => true
  _               | _                                         => false
}

// Once locked money has left its booking, nothing can make it refundable again.
pub fn Kind.off_booking(self) -> Kind {
  if self == :locked { :non_refundable } else { self }
}

pub spec fn is_allowed(from: Position, to: Position) -> Bool {
  may_become(from.kind, to.kind)
    and not from.place.is_final()
    and (from.kind != :locked or to.kind == :non_refundable or to.place == from.place)
    and (to.kind != :locked or to.place is :booking(_))
    and (to.place != :refund or (from.kind is :refundable | :tax and to.kind == from.kind))
    and (from.kind != :tax or to == Position { place: :refund, kind: :tax })
    and to.place is not :taxes(_)
}

pub fn Fund.new(
  take id: Name,
  take owner: Name,
  amount: PositiveAmount,
  received: Date,
  take start: Position,
  taxes: Amount = 0,
) -> Fund {
  proved require can_start(start, amount, taxes)

  var balances = Map<Position, PositiveAmount>()
  if amount > taxes { balances[start] = amount - taxes }
  if taxes > 0 { balances[start.for_taxes()] = taxes }
  Fund { id, owner, amount, taxes, received, start, trail: [], balances }
}

pub fn Fund.is_promotion(self) -> Bool { @start.kind == :promotional }

// Returns its fare money and its tax money as they came in, leaving out a part that it doesn't
// have.
pub fn Fund.parts(self) -> List<(Position, Amount)> {
  both: List<(Position, Amount)> = [(@start, @amount - @taxes), (@start.for_taxes(), @taxes)]
  both.filter(((_, amount)) => amount > 0)
}

pub fn Fund.balance(self, position: Position) -> Amount { @balances.get(position) else 0 }

pub spec fn Fund.held(self, place: Place, counted: Counted) -> Money {
  @balances.entry_list()
    .sum(entry => if entry.key.counts(place, counted) { entry.value } else { 0 })
}

// How much of this fund has ever been made refundable again while it was in a place.
pub spec fn Fund.unlocked_in(self, place: Place) -> Money {
  @trail.sum(
    step => if step.from.place == place
        and step.from.kind != :refundable
        and step.to.kind == :refundable {
      step.amount
    } else {
      0
    }
  )
}

pub fn Fund.record(edit self, take movement: Movement) {
  proved require is_allowed(movement.from, movement.to)
  require movement.amount <= @balance(movement.from)

  claim every place: Place {
    every counted: Counted {
      @held(place, counted)
        == (old self).held(place, counted)
          + (if movement.to.counts(place, counted) { movement.amount } else { 0 })
          - (if movement.from.counts(place, counted) { movement.amount } else { 0 })
    }
  }

  left = @balance(movement.from) - movement.amount
  if left > 0 { @balances[movement.from] = left } else { _ = @balances.swap_remove(movement.from) }
  @balances[movement.to] = (@balances.get(movement.to) else 0) + movement.amount
  @trail.push(movement)
}

pub proof fn a_promotion_is_never_refunded(promotion: Fund) {
  require promotion.is_promotion()

  claim every position, _ in promotion.balances { position.place != :refund }
}
