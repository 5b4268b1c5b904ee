// Exact amounts of the one currency that a history is kept in.

pub type Money = Decimal(2)
pub type Amount = Money where it >= 0, "can't be negative"
pub type PositiveAmount = Money where it > 0, "must be more than 0"

pub fn format(amount: Money) -> Text { amount.text().with_commas() }

expect format(1234.5) == "1,234.50"
