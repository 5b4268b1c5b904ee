// Shows where all the money is on a given day.
import time { Date }
import ./cruise/account { Account }
import ./cruise/booking { Booking, PastSailing }
import ./cruise/fund { Kind, Place }
import ./cruise/ledger { Holding }
import ./cruise/money { Money }
import ./cruise/names { Name }
import ./wording { columns, holding_row, kind_name }

table Category | title: Str {
  bookings     | "On bookings"
  credits      | "In credits"
  expired      | "Lost in expired credits"
  refunds      | "Refunded"
  penalties    | "Penalties"
}

// The columns of the totals.
table Column  | title: Str {
  paid        | "Paid"
  taxes       | "Taxes"
  promotional | "Promotional"
}

table column_of(kind: Kind) -> Column {
  :refundable or :locked or :non_refundable => :paid
  :tax                                      => :taxes
  :promotional                              => :promotional
}

pub fn lines(account: Account, day: Date) -> List<Text> {
  var out: List<Text> = ["Statement on {day}"]
  for id, booking in account.bookings { out += booking_lines(account, id, booking, day) }
  for id, credit in account.credits {
    out += section(
      account,
      :credit(id),
      "Credit {id} for {credit.owner}: {wording.terms(credit, day)}",
    )
  }

  out += section(account, :refund, "Refunded")
  for id, _ in account.bookings { out += section(account, :penalty(id), "Penalty on {id}") }
  out.push("")
  out + summary(account, day)
}

fn section(account: Account, place: Place, title: Str) -> List<Text> {
  rows = account.ledger.holdings(place).map(holding => {
    kind = holding.position.kind
    holding_row(holding, if place is :credit(_) or kind == :tax { kind_name(kind) } else { "" })
  })

  heading: List<Text> = ["", title]
  if rows.is_empty() { [] } else { heading + columns(rows, [:right]) }
}

fn booking_lines(account: Account, id: Name, booking: Booking, day: Date) -> List<Text> {
  var out: List<Text> = ["", booking_heading(account, id, booking, day)]
  if booking.taxes > 0 { out.push(describe_taxes(account, id, booking)) }
  out += booking.moves.map(describe_move)
  out += penalty_lines(booking, day)

  fare_rows = account.ledger.holdings(:booking(id)).map(holding => fare_row(holding, booking, day))
  tax_rows =
    account.ledger.holdings(:taxes(id)).map(holding => holding_row(holding, kind_name(:tax)))
  out + columns(fare_rows + tax_rows, [:right])
}

fn booking_heading(account: Account, id: Name, booking: Booking, day: Date) -> Text {
  trip = booking.trip
  has_sailed = booking.has_sailed(day)
  due = account.amount_due(id)
  fare_due = "{money.format(due)} due" + if booking.taxes > 0 { " on the fare" } else { "" }
  state: Text = match booking.status {
    :active if has_sailed and due == 0 => "sailed {trip.sails}"
    :active if has_sailed => "sailed {trip.sails}, {fare_due}"
    :active => "sails {trip.sails}, {fare_due}"
    :canceled_by_line =>
      "the line canceled the {trip.sails} sailing, so it's free to move or cancel"
    :canceled => "canceled"
  }

  "Booking {id} for {booking.guest}, {trip.ladder.name} fare of {money.format(trip.fare)}: {state}"
}

fn describe_taxes(account: Account, id: Name, booking: Booking) -> Text {
  taxes = "  Taxes are {money.format(booking.taxes)}"
  if booking.status != :active { return "{taxes}." }
  "{taxes}, with {money.format(account.taxes_due(id))} due."
}

fn describe_move(past: PastSailing) -> Text {
  reason: Text = if past.status == :canceled_by_line {
    "which the line canceled"
  } else {
    "where the penalty was {money.format(past.penalty)}"
  }

  "  Moved on {past.left_on} from the {past.sails} sailing, {reason}."
}

// A penalty isn't charged once the guest has sailed, so it's then left out.
fn penalty_lines(booking: Booking, day: Date) -> List<Text> {
  if booking.has_sailed(day) { return [] }

  (penalty, on_paid) = (booking.penalty(day), booking.penalty_on_paid(day))
  var out = List<Text>()
  if penalty > 0 {
    returned = if booking.taxes > 0 { "any fare money" } else { "anything" }
    out.push("  A penalty of {money.format(penalty)} comes out before {returned} is returned.")
  }

  if on_paid > penalty { out.push("  {wording.penalty_on_paid(on_paid)}") }
  out
}

fn fare_row(holding: Holding, booking: Booking, day: Date) -> List<Text> {
  var note: Text = match booking.money_state(day, holding.position.kind) {
    :unspent(kind) => kind_name(kind)
    :spent => "spent"
  }

  if holding.position.via is some(origin) { note.add(", from credit {origin}") }
  holding_row(holding, note)
}

fn summary(account: Account, day: Date) -> List<Text> {
  var sums = Map<(Category, Column), Money>(), totals = Map<Column, Money>()
  for _, source in account.ledger.funds {
    for position, amount in source.balances {
      category: Category = match position.place {
        :booking(_) | :taxes(_) => :bookings
        :credit(id) if position.kind != :refundable and account.credits[id].is_expired(day) =>
          :expired
        :credit(_) => :credits
        :refund => :refunds
        :penalty(_) => :penalties
      }

      column = column_of(position.kind)
      sums.get_or_insert((category, column), 0) += amount
      totals.get_or_insert(column, 0) += amount
    }
  }

  shown = Column.all.filter(column => column != :taxes or totals.has(column))
  var rows: List<List<Text>> = [[""]]
  for column in shown { rows[0].push(column.title) }
  for category in Category.all {
    rows.push(totals_row(category.title, shown.map(column => sums.get((category, column)) else 0)))
  }

  rows.push(totals_row("Total", shown.map(column => totals.get(column) else 0)))
  columns(rows, [:left, :right, :right, :right])
}

fn totals_row(title: Str, amounts: [Money]) -> List<Text> {
  var row: List<Text> = [title]
  for amount in amounts { row.push(money.format(amount)) }
  row
}
