// Checks the moves that leave a promotion behind.
import random
import ./account { Account }
import ./changes { check_never_beats_canceling }
import ./credit { Restrictions }
import ./event { Event, Move }
import ./fixtures {
  book, booked, cancel, day, line_cancel, move, pay, promotion, random_ladders, random_promotion,
  redeem, swap_guest,
}
import ./money { Amount, PositiveAmount }
import ./names { Name }
import ./pair { Pair }
import ./receipt { Receipt, Totals }

// Ann puts promotion G on B1, and then these events happen. G is for standard fares through
// day 200.
fn promoted(amount: PositiveAmount, more: [Event]) -> Account {
  terms = Restrictions { sail_by: day(200), ladders: ["standard"] }
  booked([promotion("G", amount, restrictions: terms), redeem("G", "B1", amount)] + more)
}

fn leave(fare: PositiveAmount? = none) -> Event { move("B1", 201, fare, leave_promotions: true) }

// Lists each amount, with where it came from and the credit that it went to, if any.
fn listed(given: Receipt) -> List<(Amount, Name, Name?)> {
  given.lines.map(line => {
    to: Name? = if line.outcome is :credit(credit) { credit.id } else { none }
    (line.holding.amount, line.holding.source, to)
  })
}

test "a promotion is left behind just when it doesn't allow the date or the ladder" {
  (sails, ladder) = (each(200, 201), each("standard", "saver"))
  returned: Amount = if sails == 200 and ladder == "standard" { 0 } else { 50 }
  var account = promoted(50, [pay("P", "B1", 950)])
  given = account.apply(day(0), move("B1", sails, ladder: ladder, leave_promotions: true))
  expect given.totals() == Totals { credit: returned }
  expect account.ledger.balance(:credit("G")) == returned and account.amount_due("B1") == returned
}

test "a promotion that allows the trip takes the place of one that doesn't" {
  var account = promoted(300, [promotion("H", 200), redeem("H", "B1", 200), pay("P", "B1", 500)])
  expect listed(account.apply(day(0), leave(fare: 600))) == [(300, "G", "G"), (100, "H", "H")]
  expect account.amount_due("B1") == 0
}

test "a promotion that's left behind pays what the other money can't of the penalty" {
  paid: Amount = each(500, 499.99, 100)  // On day 40 the penalty is 500.
  var account = promoted(500, [pay("P", "B1", paid)])
  expect account.apply(day(40), leave()).totals() == Totals { credit: paid, penalty: 500 - paid }
  expect account.booking("B1").carried == paid and account.booking("B1").carried_on_paid == 500
  expect account.apply(day(40), cancel("B1")).totals() == Totals { penalty: paid }
}

test "leaving a promotion behind doesn't save it from a penalty of the whole fare" {
  var account = promoted(1000, [])
  expect account.apply(day(100), leave()).totals() == Totals { penalty: 1000 }
}

test "another promotion's surplus pays the penalty before one that's left behind does" {
  var account = promoted(400, [promotion("H", 600), redeem("H", "B1", 600)])
  expect listed(account.apply(day(40), leave(fare: 100)))
    == [(400, "G", "G"), (400, "H", none), (100, "H", "H")]
}

test "a promotion that's left behind is renewed in its turn, if the line canceled" {
  var account = promoted(400, [promotion("H", 600), redeem("H", "B1", 600), line_cancel("B1")])
  expect listed(account.apply(day(99), leave(fare: 100)))
    == [(400, "G", "FCC-B1-1"), (500, "H", "FCC-B1-2")]
}

test "a move that's refused for another reason leaves the promotion on the booking" {
  var account = promoted(50, [])
  expect account.apply(
    day(5),
    move("B1", 4, ladder: "saver", leave_promotions: true),
  ) fails :sailed(_)
  expect account.apply(
    day(5),
    move("B1", 201, ladder: "suite", leave_promotions: true),
  ) fails :unknown_ladder("suite")
  expect account.apply(day(101), leave()) fails :sailed(_)
  expect account.apply(day(5), swap_guest("B1", "Bo")) fails :wrong_guest("G", "Ann")
  expect account == promoted(50, [])
}

// Checks a move that has the option against its credits' terms, and the same move without it.
fn check_move(before: Account, today: Int, request: Move) {
  var moved = copy before, strict = copy before
  given = moved.apply(day(today), :move(request))
  now = moved.booking("B")
  for holding in moved.ledger.holdings(:booking("B")) {
    if moved.credit_behind(holding) is some(credit) { credit.check_allows(now.guest, now.trip) }
  }

  without = Event.move(Move { ..request, leave_promotions: false })
  same: Receipt? = strict.apply(day(today), without) catch reason {
    expect reason is :sails_too_late(_, _) | :wrong_ladder(_, _)
    none
  }

  if same is some(receipt) { expect receipt == given and strict == moved }
}

// A random history seldom leaves several promotions behind, or one that the penalty needs.
test "moves that leave promotions behind match the model, and never beat canceling" (seed: u32) {
  var rng = random.new(seed), today = 0
  var pair = Pair(random_ladders(edit rng))
  pair.apply(today, book("B", 50, fare: 1500))
  for round in 0..5 {
    if rng.chance(0.6) { pair.apply(today, pay("P{round}", "B", 150)) }
    for number in 0..2 {
      pair.apply(today, random_promotion(edit rng, "G{round}-{number}", today))
    }

    for name in pair.real.credits.keys() { pair.apply(today, redeem(name, "B", 100)) }
    if rng.chance(0.2) { pair.apply(today, line_cancel("B")) }

    today += rng.below(3) * 20
    request = Move {
      booking: "B",
      sails: day(today + 40 + rng.below(3) * rng.below(200)),
      fare: rng.choice([100, 250, 450, 1500, 1500]),
      ladder: if rng.chance(0.5) { "standard" } else { "saver" },
      leave_promotions: true,
    }

    check_move(pair.real, today, request)
    check_never_beats_canceling(pair.real, day(today), request)
    pair.apply(today, :move(request))
  }
}
