// Checks what a statement prints against what the library answers, in made-up histories.
import random
import ./cruise/fixtures { random_event, random_ladders }

// Visits a history on the day of each event, and on a later day, when some trips have sailed.
fn for_each_day<E>(seed: u32, visit: fn(Account, Date) fails E) {
  var rng = random.new(seed), account = Account(random_ladders(edit rng)), today = 0
  for _ in 0..40 {
    today += rng.below(3) * rng.below(10)
    _ = account.apply(fixtures.day(today), random_event(edit rng, account, today)) catch _ {
      continue
    }

    for number in [today, today + rng.below(200)] { visit(account, fixtures.day(number)) }
  }
}

// Returns the words of each row that's marked as refundable, up to that mark.
fn marked_refundable(printed: [Text]) -> List<Text> {
  printed.filter_map(line => {
    [amount, owner, source, note, ..] = line.words().list() else return none
    if note.trim_suffix(",") == "refundable" { "{amount} {owner} {source}" } else { none }
  })
}

test "the library calls just the money refundable that the statement does" (seed: u32) {
  for_each_day(seed, (account, day) => {
    var places = List<Place>()
    for id, _ in account.bookings { places += [:booking(id), :taxes(id), :penalty(id)] }
    for id, _ in account.credits { places.push(:credit(id)) }
    places.push(:refund)

    listed = places
      .flat_map(place => account.refundable(day, place))
      .map(holding => "{money.format(holding.amount)} {holding.owner}'s {holding.source}")
    expect listed == marked_refundable(lines(account, day))
  })
}

// Returns the amount that comes before the word "due" in a line, if there is one.
fn shown_due(line: Str) -> Text {
  (before, after) = line.cut_text(" due")
  if after is none { return money.format(0) }
  before.words().last() else panic("an amount comes first")
}

test "a statement shows just what the library says is due" (seed: u32) {
  for_each_day(seed, (account, day) => {
    printed = lines(account, day)
    for id, booking in account.bookings {
      at = printed.find_where(line => line.starts_with("Booking {id} ")) else panic("it's listed")
      expect shown_due(printed[at]) == money.format(account.amount_due(id))
      for_taxes = if booking.taxes > 0 { shown_due(printed[at + 1]) } else { money.format(0) }
      expect for_taxes == money.format(account.taxes_due(id))
    }
  })
}
