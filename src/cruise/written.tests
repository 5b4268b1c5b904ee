// Writes histories in JSON, as a user would. The fields are spelled out here, and not by the
// library's own encoder, so that tests notice if the format changes. A field that's none is left
// out.
import json
import ./money { Money }

const rebooked_json: Str = embed "../../examples/rebooked.json"
const taxes_json: Str = embed "../../examples/taxes.json"

// The day of any event that isn't given another.
const first_day = "2027-01-08"

pub data History { json: Text }

// The JSON object for one event.
pub data Entry { json: Text }

pub fn rebooked_example() -> History { History { json: rebooked_json } }

pub fn taxes_example() -> History { History { json: taxes_json } }

// Returns a history of these events, on the ladders of examples/rebooked.json.
pub fn History.new(events: [Entry]) -> History {
  ladders = rebooked_json.cut_text(`"events"`).0
  History { json: ladders + `"events": [` + events.map(event => event.json).join(", ") + "]}" }
}

// Returns this history with more events after its last.
pub fn History.then(self, more: [Entry]) -> History {
  so_far = @json.cut_last(']').0
  History { json: so_far + more.map(event => ", {event.json}").join("") + "]}" }
}

// Unless a test says otherwise, Ann books B at a fare of 2,000, to sail on 2027-09-01 on
// "standard". The other events are about that booking too.
pub fn book(
  booking: Str = "B",
  sails: Str = "2027-09-01",
  fare: Money = 2000,
  ladder: Str = "standard",
  guest: Str = "Ann",
  taxes: Money? = none,
  on: Str = first_day,
) -> Entry {
  entry(on, "book", [
    text("booking", booking),
    text("guest", guest),
    text("sails", sails),
    number("fare", fare),
    number("taxes", taxes),
    text("ladder", ladder),
  ])
}

pub fn pay(
  id: Str,
  amount: Money,
  taxes: Money? = none,
  booking: Str = "B",
  payer: Str = "Ann",
  on: Str = first_day,
) -> Entry {
  entry(on, "pay", [
    text("id", id),
    text("booking", booking),
    text("payer", payer),
    number("amount", amount),
    number("taxes", taxes),
  ])
}

pub fn promotion(
  id: Str,
  amount: Money,
  expires: Str,
  sail_by: Str? = none,
  only_ladder: Str? = none,
  transferable: Bool? = none,
  owner: Str = "Ann",
) -> Entry {
  restrictions = [
    flag("transferable", transferable),
    text("sail_by", sail_by),
    field("ladders", only_ladder.map(name => "[{json.quote(name)}]")),
  ]
  entry(first_day, "promotion", [
    text("id", id),
    text("owner", owner),
    number("amount", amount),
    text("expires", expires),
    if restrictions.all(each => each is none) {
      none
    } else {
      field("restrictions", object(restrictions))
    },
  ])
}

pub fn redeem(credit: Str, amount: Money, booking: Str = "B", on: Str = first_day) -> Entry {
  entry(on, "redeem", [text("credit", credit), text("booking", booking), number("amount", amount)])
}

pub fn swap_guest(guest: Str, on: Str) -> Entry {
  entry(on, "swap_guest", [text("booking", "B"), text("guest", guest)])
}

pub fn move(
  booking: Str = "B",
  sails: Str,
  fare: Money? = none,
  leave_promotions: Bool? = none,
  on: Str = first_day,
) -> Entry {
  entry(on, "move", [
    text("booking", booking),
    text("sails", sails),
    number("fare", fare),
    flag("leave_promotions", leave_promotions),
  ])
}

pub fn line_cancel(booking: Str = "B", on: Str = first_day) -> Entry {
  entry(on, "line_cancel", [text("booking", booking)])
}

pub fn cancel(booking: Str = "B", as_credit: Bool? = none, on: Str = first_day) -> Entry {
  entry(on, "cancel", [text("booking", booking), flag("as_credit", as_credit)])
}

pub fn cash_out(credit: Str, on: Str) -> Entry { entry(on, "cash_out", [text("credit", credit)]) }

pub fn set_taxes(taxes: Money, on: Str) -> Entry {
  entry(on, "set_taxes", [text("booking", "B"), number("taxes", taxes)])
}

fn entry(on: Str, kind: Str, fields: [Text?]) -> Entry {
  Entry { json: object([text("date", on), text("event", kind)] + fields) }
}

fn object(fields: [Text?]) -> Text { "\{" + fields.filter_map(each => each).join(", ") + "}" }

fn field(name: Str, value: Text?) -> Text? { "{json.quote(name)}: {try value}" }

fn text(name: Str, value: Str?) -> Text? { field(name, json.quote(try value)) }

fn number(name: Str, value: Money?) -> Text? {
  field(name, (try value).text().without_trailing_zeros())
}

fn flag(name: Str, value: Bool?) -> Text? { field(name, "{try value}") }
