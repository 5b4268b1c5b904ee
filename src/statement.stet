// Shows where all the money is on a given day.
import time { Date }
import ./cruise/account { Account }
import ./cruise/booking { Booking, PastSailing }
import ./cruise/fund { Place }
import ./cruise/ledger { Holding }
import ./cruise/money { Money }
import ./cruise/names { Name }
import ./wording { columns, holding_row, kind_name }

table Category | title: Str {
  bookings     | "On bookings"
  credits      | "In credits"
  expired      | "Lost in expired credits"
  refunds      | "Refunded"
  penalties    | "Penalties"
}

pub fn lines(account: Account, day: Date) -> List<Text> {
  var out: List<Text> = ["Statement on {day}"]
  for id, booking in account.bookings { out += booking_lines(account, id, booking, day) }
  for id, credit in account.credits {
    out += section(
      account,
      :credit(id),
      "Credit {id} for {credit.owner}: {wording.terms(credit, day)}",
    )
  }

  out += section(account, :refund, "Refunded")
  for id, _ in account.bookings { out += section(account, :penalty(id), "Penalty on {id}") }
  out.push("")
  out + summary(account, day)
}

fn section(account: Account, place: Place, title: Str) -> List<Text> {
  rows = account.ledger.holdings(place).map(holding => {
    holding_row(holding, if place is :credit(_) { kind_name(holding.position.kind) } else { "" })
  })

  heading: List<Text> = ["", title]
  if rows.is_empty() { [] } else { heading + columns(rows, [:right]) }
}

fn booking_lines(account: Account, id: Name, booking: Booking, day: Date) -> List<Text> {
  trip = booking.trip
  has_sailed = booking.status == :active and trip.sails < day
  state: Text = match booking.status {
    :active if has_sailed => "sailed {trip.sails}"
    :active => "sails {trip.sails}, {money.format(account.amount_due(id))} due"
    :canceled_by_line =>
      "the line canceled the {trip.sails} sailing, so it's free to move or cancel"
    :canceled => "canceled"
  }

  var out: List<Text> = [
    "",
    "Booking {id} for {booking.guest}, {trip.ladder.name} fare of {money.format(trip.fare)}: {state}",
  ]
  out += booking.moves.map(describe_move)
  if not has_sailed and booking.penalty(day) > 0 {
    out.push(
      "  A penalty of {money.format(booking.penalty(day))} comes out before anything is returned."
    )
  }

  if not has_sailed and booking.penalty_on_paid(day) > booking.penalty(day) {
    out.push("  {wording.penalty_on_paid(booking.penalty_on_paid(day))}")
  }

  rows = account.ledger.holdings(:booking(id)).map(holding => {
    // The ledger only locks money at an event, but the ladder may have got there already.
    is_locked = holding.position.kind == :refundable and booking.is_credit_only(day)
    note = if has_sailed {
      "spent"
    } else {
      kind_name(if is_locked { :locked } else { holding.position.kind })
    }

    holding_row(
      holding,
      if holding.position.via is some(origin) { "{note}, from credit {origin}" } else { note },
    )
  })

  out + columns(rows, [:right])
}

fn describe_move(past: PastSailing) -> Text {
  reason: Text = if past.status == :canceled_by_line {
    "which the line canceled"
  } else {
    "where the penalty was {money.format(past.penalty)}"
  }

  "  Moved on {past.left_on} from the {past.sails} sailing, {reason}."
}

fn summary(account: Account, day: Date) -> List<Text> {
  var paid = Map<Category, Money>(), promotional = Map<Category, Money>()
  for _, source in account.ledger.funds {
    edit sums = if source.is_promotion() { promotional } else { paid }
    for position, amount in source.balances {
      category: Category = match position.place {
        :booking(_) | :taxes(_) => :bookings
        :credit(id) if position.kind != :refundable and account.credits[id].is_expired(day) =>
          :expired
        :credit(_) => :credits
        :refund => :refunds
        :penalty(_) => :penalties
      }

      sums.get_or_insert(category, 0) += amount
    }
  }

  var rows: List<List<Text>> = [["", "Paid", "Promotional"]]
  for category in Category.all {
    rows.push([
      category.title,
      money.format(paid.get(category) else 0),
      money.format(promotional.get(category) else 0),
    ])
  }

  rows.push(["Total", money.format(paid.values().sum()), money.format(promotional.values().sum())])
  columns(rows, [:left, :right, :right])
}
