// Checks what a statement prints against what the library answers, in made-up histories.
import random
import ./cruise/changes { random_changes }
import ./cruise/fixtures { random_ladders }

// Returns an account as it stood after each event, to be asked on that day and on a later one, when
// some trips have sailed.
fn occasions(seed: u32) -> List<(Account, Date)> {
  var rng = random.new(seed), found = List<(Account, Date)>()
  start = Account(random_ladders(edit rng))
  for change in random_changes(edit rng, start, tries: 40) {
    later = Date.from_day_number(change.on.day_number() + rng.below(200))
    found += [(change.after, change.on), (change.after, later)]
  }

  found
}

// Returns the words of each row that's marked as refundable, up to that mark.
fn marked_refundable(printed: [Text]) -> List<Text> {
  printed.filter_map(line => {
    [amount, owner, source, note, ..] = line.words().list() else return none
    if note.trim_suffix(",") == "refundable" { "{amount} {owner} {source}" } else { none }
  })
}

test "the library calls just the money refundable that the statement does" (seed: u32) {
  for (account, day) in occasions(seed) {
    var places = List<Place>()
    for id, _ in account.bookings { places += [:booking(id), :taxes(id), :penalty(id)] }
    for id, _ in account.credits { places.push(:credit(id)) }
    places.push(:refund)

    listed = places
      .flat_map(place => account.refundable(day, place))
      .map(holding => "{money.format(holding.amount)} {holding.owner}'s {holding.source}")
    expect listed == marked_refundable(lines(account, day))
  }
}

// Returns the amount that comes before the word "due" in a line, if there is one.
fn shown_due(line: Str) -> Text {
  (before, after) = line.cut_text(" due")
  if after is none { return money.format(0) }
  before.words().last() else panic("an amount comes first")
}

test "a statement shows just what the library says is due" (seed: u32) {
  for (account, day) in occasions(seed) {
    printed = lines(account, day)
    for id, booking in account.bookings {
      at = printed.find_where(line => line.starts_with("Booking {id} ")) else panic("it's listed")
      expect shown_due(printed[at]) == money.format(account.amount_due(id))
      for_taxes = if booking.taxes > 0 { shown_due(printed[at + 1]) } else { money.format(0) }
      expect for_taxes == money.format(account.taxes_due(id))
    }
  }
}
