// The things that can happen in a history.
import json { Json }
import time { Date }
import ./credit { Restrictions }
import ./money { Amount, PositiveAmount }
import ./names { Name }

pub type Event =
  | book(Book)
  | pay(Pay)
  | promotion(Promotion)
  | redeem(Redeem)
  | swap_guest(SwapGuest)
  | move(Move)
  | line_cancel(LineCancel)
  | cancel(Cancel)
  | cash_out(CashOut)
  | set_taxes(SetTaxes)

pub Event is Json { tag = :member("event") }

pub data Book {
  booking: Name,
  guest: Name,
  sails: Date,
  fare: PositiveAmount,
  ladder: Name,
  taxes: Amount = 0,  // Taxes and port fees, which are owed on top of the fare.
}

// `taxes` is the part of `amount` that's for taxes. The rest is for the fare.
pub data Pay { id: Name, booking: Name, payer: Name, amount: PositiveAmount, taxes: Amount = 0 }

// The line gives a credit that nobody paid for.
pub data Promotion {
  id: Name,
  owner: Name,
  amount: PositiveAmount,
  expires: Date,
  restrictions: Restrictions = Restrictions {},
}

// Puts money from a credit on a booking.
pub data Redeem { credit: Name, booking: Name, amount: PositiveAmount }

pub data SwapGuest { booking: Name, guest: Name }

// Changes a booking's sailing. The fare, the ladder and the taxes stay the same unless they're
// given. With `leave_promotions`, a promotion that doesn't allow the new trip comes off the
// booking, where it would otherwise stop the move.
pub data Move {
  booking: Name,
  sails: Date,
  fare: PositiveAmount? = none,
  ladder: Name? = none,
  taxes: Amount? = none,
  leave_promotions: Bool = false,
}

// The line cancels the trip. The guest can then move or cancel with no penalty, at any time.
pub data LineCancel { booking: Name }

// With `as_credit`, refundable money goes into a credit, where it stays refundable.
pub data Cancel { booking: Name, as_credit: Bool = false }

// Refunds all the refundable money in a credit, even if the credit has expired.
pub data CashOut { credit: Name }

// Changes a booking's taxes. It's allowed after the sailing day too, unless it raises them.
pub data SetTaxes { booking: Name, taxes: Amount }
