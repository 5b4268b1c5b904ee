// Checks the promotions that are renewed when money leaves a trip which the line canceled.
import random
import ./credit { Credit, Restrictions }
import ./event { Event }
import ./fixtures {
  book, booked, cancel, cash_out, day, line_cancel, move, pay, promotion, random_ladders,
  random_promotion, redeem,
}
import ./names { Name }
import ./pair { Pair }

// Ann puts 100 of each promotion on B1, and cancels after the line does. The new date is day 365.
fn renewed(gifts: [Event]) -> List<Credit> {
  var account = booked(gifts)
  for id in account.credits.keys() { _ = account.apply(day(0), redeem(id, "B1", 100)) }
  for next in [line_cancel("B1"), cancel("B1")] { _ = account.apply(day(0), next) }
  copy account.credits.values()[gifts.size..]
}

test "a renewal keeps a later expiry, and issues nothing for a promotion that lasts" {
  terms = Restrictions { sail_by: day(129), ladders: ["standard"] }
  expect renewed([promotion("G", 100, 900, terms)]) == [
    Credit {
      id: "FCC-B1-1",
      owner: "Ann",
      expires: day(900),
      restrictions: Restrictions { ..terms, sail_by: day(365) },
      is_promotional: true,
    },
  ]
  expect renewed([promotion("G", 100, 365, Restrictions { sail_by: day(365) })]) == []
}

test "promotions share a credit just when they end up with the same owner and terms" {
  terms = Restrictions { transferable: true, sail_by: day(200), ladders: ["standard", "saver"] }
  (other, count) = each(
    (promotion("H", 100, 20, Restrictions { ..terms, sail_by: day(100) }), 1),
    (promotion("H", 100, 10, Restrictions { ..terms, ladders: ["saver", "standard", "saver"] }), 1),
    (promotion("H", 100, 366, terms), 2),
    (promotion("H", 100, 10, Restrictions { ..terms, sail_by: day(366) }), 2),
    (promotion("H", 100, 10, Restrictions { ..terms, sail_by: none }), 2),
    (promotion("H", 100, 10, Restrictions { ..terms, ladders: ["standard"] }), 2),
    (promotion("H", 100, 10, Restrictions { ..terms, ladders: none }), 2),
    (promotion("H", 100, 10, Restrictions { ..terms, transferable: false }), 2),
    (
      Event.promotion(event.Promotion {
        id: "H",
        owner: "Bo",
        amount: 100,
        expires: day(10),
        restrictions: terms,
      }),
      2,
    ),
  )
  expect renewed([promotion("G", 100, 10, terms), other]).size == count
}

// A random history seldom renews several promotions, or one twice, so this test nearly always does.
test "promotions that are renewed again and again match the model, and stay out of cash" (
  seed: u32,
) {
  var rng = random.new(seed), today = 0
  var pair = Pair(random_ladders(edit rng))
  for round in 0..4 {
    id: Name = "B{round}"
    pair.apply(today, book(id, today + 50, fare: 5000))
    pair.apply(today, pay("P{round}", id, 300))
    for number in 0..3 {
      pair.apply(today, random_promotion(edit rng, "G{round}-{number}", today))
    }

    for name in pair.real.credits.keys() { pair.apply(today, redeem(name, id, 100)) }
    pair.apply(today, line_cancel(id))

    today += rng.below(3) * 40
    if rng.chance(0.4) {
      pair.apply(today, move(id, today, fare: rng.choice([250, 450, 5000])))
    }

    pair.apply(today, cancel(id, as_credit: rng.chance(0.5)))
  }

  for name in pair.real.credits.keys() { pair.apply(today, cash_out(name)) }
  expect pair.real.ledger.holdings(:refund).all(holding => holding.source.starts_with("P"))
}
