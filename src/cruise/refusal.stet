import time { Date }
import ./names { Name }

// Why an event can't happen.
pub type Refusal =
  | already_canceled
  | canceled_by_line
  | sailed(Date)
  | name_taken(Name)
  | too_much_money

pub Refusal is Shown {
  fn text(self) -> Text {
    match self {
      :already_canceled => "the booking is already canceled"
      :canceled_by_line => "the line canceled this trip, so it can only be moved or canceled"
      :sailed(day) => "the ship sailed on {day}"
      :name_taken(name) => "the name {name} is already in use"
      :too_much_money => "the amounts add up to more than can be counted"
    }
  }
}
