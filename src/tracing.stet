// Follows each payment and promotion from the day it came in to where it is now.
import time { Date }
import ./cruise/account { Account }
import ./cruise/fund { Fund, Kind, Movement, Place }
import ./cruise/money { Amount }
import ./wording { columns, kind_name }

pub fn lines(account: Account, day: Date) -> List<Text> {
  var out: List<Text> = ["Trace on {day}"]
  for _, source in account.ledger.funds {
    label = if source.is_promotion() { "Promotion" } else { "Payment" }
    out += ["", "{label} {source.id}: {money.format(source.amount)}, owned by {source.owner}"]
    out += columns(rows(account, source, day), [:left, :right])
  }

  out
}

fn rows(account: Account, source: Fund, day: Date) -> List<List<Text>> {
  var found = List<List<Text>>()
  for (start, amount) in source.parts() {
    found.push(row("{source.received}", amount, start.kind, "into {place_name(start.place)}"))
  }

  for step in source.trail {
    found.push(row("{step.day}", step.amount, step.to.kind, describe(step)))
  }

  for position, amount in source.balances {
    var place = place_name(position.place)
    if position.place is :credit(id) {
      place.add(" ({kind_name(position.kind)}, {wording.terms(account.credits[id], day)})")
    }

    found.push(row("now", amount, position.kind, place))
  }

  found
}

fn row(when: Str, amount: Amount, kind: Kind, note: Str) -> List<Text> {
  [when, money.format(amount), if kind == :tax { "{note} (taxes)" } else { note }]
}

fn describe(step: Movement) -> Text {
  from = place_name(step.from.place)
  if step.from.place == step.to.place { return "marked {kind_name(step.to.kind)} on {from}" }
  "{from} -> {place_name(step.to.place)}"
}

fn place_name(place: Place) -> Text {
  match place {
    :booking(id) | :taxes(id) => "booking {id}"
    :credit(id) => "credit {id}"
    :refund => "refund"
    :penalty(id) => "penalty on {id}"
  }
}
