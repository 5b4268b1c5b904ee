import time { Date }

// Why an event can't happen.
pub type Refusal = already_canceled | canceled_by_line | sailed(Date)

pub Refusal is Shown {
  fn text(self) -> Text {
    match self {
      :already_canceled => "the booking is already canceled"
      :canceled_by_line => "the line canceled this trip, so it can only be moved or canceled"
      :sailed(day) => "the ship sailed on {day}"
    }
  }
}
