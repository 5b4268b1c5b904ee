import time { Date }
import ./money { Amount }
import ./names { Name }

// Why an event can't happen.
pub type Refusal =
  | already_canceled
  | canceled_by_line
  | sailed(Date)
  | name_taken(Name)
  | too_much_money
  | out_of_order(Date)
  | unknown_booking(Name)
  | unknown_credit(Name)
  | unknown_ladder(Name)
  | overpaid(due: Amount)
  | overpaid_with_taxes(fare_due: Amount, taxes_due: Amount)
  | taxes_exceed_payment(amount: Amount)
  | taxes_raised_too_late(sailed: Date, taxes: Amount)
  | not_enough_credit(credit: Name, left: Amount)
  | expired(credit: Name, last: Date)
  | wrong_guest(credit: Name, owner: Name)
  | sails_too_late(credit: Name, last: Date)
  | wrong_ladder(credit: Name, ladder: Name)
  | nothing_refundable(credit: Name)

pub Refusal is Shown {
  fn text(self) -> Text {
    match self {
      :already_canceled => "the booking is already canceled"
      :canceled_by_line => "the line canceled this trip, so it can only be moved or canceled"
      :sailed(day) => "the ship sailed on {day}"
      :name_taken(name) => "the name {name} is already in use"
      :too_much_money => "the amounts add up to more than can be counted"
      :out_of_order(last) => "the history has already reached {last}"
      :unknown_booking(id) => "there is no booking {id}"
      :unknown_credit(id) => "there is no credit {id}"
      :unknown_ladder(name) => "there is no ladder {name}"
      :overpaid(due) => "only {money.format(due)} is due on the booking"
      :overpaid_with_taxes(fare, taxes) =>
        "only {money.format(fare)} is due on the fare, and {money.format(taxes)} on taxes"
      :taxes_exceed_payment(amount) =>
        "the part for taxes is more than the whole payment of {money.format(amount)}"
      :taxes_raised_too_late(day, taxes) =>
        "the ship sailed on {day}, so the taxes can't go above {money.format(taxes)}"
      :not_enough_credit(id, left) => "credit {id} holds only {money.format(left)}"
      :expired(id, last) => "credit {id} had to be used by {last}"
      :wrong_guest(id, owner) => "credit {id} can only pay for {owner}"
      :sails_too_late(id, last) => "credit {id} is only good for sailings through {last}"
      :wrong_ladder(id, name) => "credit {id} isn't good for {name} fares"
      :nothing_refundable(id) => "credit {id} holds no refundable money"
    }
  }
}
