// Words a quote for the agent who has to explain it to a guest.
import time { Date }
import ./cruise/account { Account }
import ./cruise/ledger
import ./cruise/money
import ./cruise/quote { Aftermath, ForgoneRenewal, Offer, Quote, Request }
import ./cruise/receipt { Line, Totals }
import ./wording { columns, kind_name }

pub fn lines(account: Account, day: Date, request: Request) -> List<Text> {
  quoted = Quote(account, day, request)
  today = quoted.today
  action: Text = match request {
    :cancel(cancel) => "Canceling {cancel.booking}"
    :move(move) => "Moving {move.booking} to the {move.sails} sailing"
  }

  var out: List<Text> = ["{action} on {day} returns {summary(today.receipt.totals())}."]
  out += receipt_table(today)
  if quoted.aftermath is some(after) {
    out += what_travels(today) + what_falls_due(after) + canceling_after(after)
  }

  out.push("")
  out + outlook(quoted) + cash_in_credits(account, day)
}

fn summary(totals: Totals) -> Text {
  var parts = List<Text>()
  if totals.cash > 0 { parts.push("{money.format(totals.cash)} in cash") }
  if totals.credit > 0 { parts.push("{money.format(totals.credit)} in credit") }
  if parts.is_empty() { "nothing" } else { parts.join(" and ") }
}

// Says what a move doesn't escape.
fn what_travels(offer: Offer) -> List<Text> {
  Offer { carried, covered, locked, .. } = offer
  var out = List<Text>()
  if carried > 0 {
    out.push("A penalty of {money.format(carried)} travels with it.")
  }

  if covered > 0 { out.push(wording.penalty_on_paid(carried + covered)) }
  if locked > 0 {
    out.push("{money.format(locked)} is no longer refundable, and moving won't change that.")
  }

  out
}

fn what_falls_due(after: Aftermath) -> List<Text> {
  var out = List<Text>()
  if after.due > 0 {
    out.push("{money.format(after.due)} would be due on the new fare.")
  }

  if after.taxes_due > 0 {
    out.push("{money.format(after.taxes_due)} would be due on taxes.")
  }

  out
}

// Says how canceling would go once the move is made, beginning with the renewals that it has lost.
fn canceling_after(after: Aftermath) -> List<Text> {
  var out = after.forgone_renewals.map(describe_forgone)
  out.push("Canceling right after would return {summary(after.if_canceled)}.")
  if after.worse_from is some(worse) {
    out.push("After this move, canceling gets worse from {worse}.")
  }

  out
}

fn describe_forgone(renewal: ForgoneRenewal) -> Text {
  ForgoneRenewal { credit, amount, use_by, new_date } = renewal
  "Moving doesn't renew {money.format(amount)} from credit {credit} (use by {use_by}). "
    + "Canceling instead would renew it until {new_date}."
}

fn receipt_table(offer: Offer) -> List<Text> {
  columns(offer.receipt.lines.map(line => receipt_row(line, offer.day)), [:right])
}

fn receipt_row(line: Line, day: Date) -> List<Text> {
  holding = line.holding
  outcome: Text = match line.outcome {
    :cash if holding.position.kind == :tax => "cash (taxes)"
    :cash => "cash"
    :credit(credit) => "{kind_name(holding.position.kind.off_booking())} credit {credit.id} ({wording.terms(credit, day)})"
    :expired(credit) => "lost, since credit {credit.id} expired {credit.last_day()}"
    :penalty => "penalty"
  }

  wording.holding_row(holding, outcome)
}

fn outlook(quoted: Quote) -> List<Text> {
  is_move = quoted.aftermath is not none
  var out = List<Text>()
  if quoted.worse.first() is some(next) {
    var rows: List<List<Text>> = [["From", "Cash", "Credit", "Expired", "Penalty"]]
    if is_move { rows[0].push("Penalty that travels") }
    rows[0].push("No longer refundable")
    offers = [quoted.today] + quoted.worse
    for offer in offers { rows.push(["{offer.day}"] + figures(offer, is_move)) }
    out.push("Waiting makes this worse from {next.day}:")
    out += columns(rows, [:left, :right, :right, :right, :right, :right, :right])
    for at, offer in quoted.worse {
      if figures(offer, is_move) != figures(offers[at], is_move) { continue }
      out.push("From {offer.day} the totals stay the same, but other money pays the penalty:")
      out += receipt_table(offer)
    }
  } else if is_move {
    out.push("Waiting doesn't make the move itself worse.")
  } else {
    out.push("Waiting doesn't make this worse.")
  }

  if quoted.last_day is some(last) { out.push("The last day to do it is {last}.") }
  out
}

fn figures(offer: Offer, is_move: Bool) -> List<Text> {
  Totals { cash, credit, expired, penalty } = offer.receipt.totals()
  var row = List<Text>()
  for amount in [cash, credit, expired, penalty] { row.push(money.format(amount)) }
  if is_move { row.push(money.format(offer.carried)) }
  row.push(money.format(offer.locked))
  row
}

// A guest who wants cash may have some that isn't on the booking at all.
fn cash_in_credits(account: Account, day: Date) -> List<Text> {
  var out = List<Text>()
  for id, credit in account.credits {
    cash = ledger.total_of(account.refundable(day, :credit(id)))
    if cash > 0 {
      out.push(
        "Apart from this, {credit.owner} can cash out {money.format(cash)} from credit {id} at any time."
      )
    }
  }

  out
}
