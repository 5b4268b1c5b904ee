// Phrases and tables that the command's reports share.
import time { Date }
import unicode
import ./cruise/credit { Credit }
import ./cruise/fund { Kind }
import ./cruise/ledger
import ./cruise/money { Amount }

pub table kind_name(kind: Kind) -> Str {
  :tax            => "taxes"
  :refundable     => "refundable"
  :locked         => "no longer refundable"
  :non_refundable => "non-refundable"
  :promotional    => "promotional"
}

pub fn terms(credit: Credit, day: Date) -> Text {
  limits = credit.restrictions
  var text = if credit.is_expired(day) {
    "expired {credit.last_day()}"
  } else {
    "use by {credit.last_day()}"
  }

  if limits.sail_by is some(last) { text.add(", sail by {last}") }
  if limits.ladders is some(names) { text.add(", only for fares: {names.join("/")}") }
  text + if limits.transferable { ", transferable" } else { ", not transferable" }
}

pub fn penalty_on_paid(amount: Amount) -> Text {
  "For paid money the penalty is {money.format(amount)}, since what promotions covered doesn't count."
}

pub fn holding_row(holding: ledger.Holding, note: Str) -> List<Text> {
  [money.format(holding.amount), "{holding.owner}'s {holding.source}", note]
}

// Returns the lines of an indented table.
pub fn columns(rows: [List<Text>], alignments: [unicode.Align]) -> List<Text> {
  unicode.format_table(rows, alignments).lines().map(line => "  {line.trim_end()}")
}
