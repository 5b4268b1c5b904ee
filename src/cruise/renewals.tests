// Checks the promotions that are renewed when money leaves a trip which the line canceled.
import random
import ./account { Account }
import ./credit { Credit, Restrictions }
import ./event { Event }
import ./fixtures {
  book, booked, cancel, cash_out, day, line_cancel, move, pay, promotion, random_ladders, redeem,
}
import ./model { Model }
import ./names { Name }

// Ann puts 100 of each promotion on B1, and cancels after the line does. The new date is day 365.
fn renewed(gifts: [Event]) -> List<Credit> {
  var account = booked(gifts)
  for id in account.credits.keys() { _ = account.apply(day(0), redeem(id, "B1", 100)) }
  for next in [line_cancel("B1"), cancel("B1")] { _ = account.apply(day(0), next) }
  copy account.credits.values()[gifts.size..]
}

test "a renewal keeps a later expiry, and issues nothing for a promotion that lasts" {
  terms = Restrictions { sail_by: day(129), ladders: ["standard"] }
  expect renewed([promotion("G", 100, 900, terms)]) == [
    Credit {
      id: "FCC-B1-1",
      owner: "Ann",
      expires: day(900),
      restrictions: Restrictions { ..terms, sail_by: day(365) },
      is_promotional: true,
    },
  ]
  expect renewed([promotion("G", 100, 365, Restrictions { sail_by: day(365) })]) == []
}

test "promotions share a credit just when they end up with the same owner and terms" {
  terms = Restrictions { transferable: true, sail_by: day(200), ladders: ["standard", "saver"] }
  (other, count) = each(
    (promotion("H", 100, 20, Restrictions { ..terms, sail_by: day(100) }), 1),
    (promotion("H", 100, 10, Restrictions { ..terms, ladders: ["saver", "standard", "saver"] }), 1),
    (promotion("H", 100, 366, terms), 2),
    (promotion("H", 100, 10, Restrictions { ..terms, sail_by: day(366) }), 2),
    (promotion("H", 100, 10, Restrictions { ..terms, sail_by: none }), 2),
    (promotion("H", 100, 10, Restrictions { ..terms, ladders: ["standard"] }), 2),
    (promotion("H", 100, 10, Restrictions { ..terms, ladders: none }), 2),
    (promotion("H", 100, 10, Restrictions { ..terms, transferable: false }), 2),
    (
      Event.promotion(event.Promotion {
        id: "H",
        owner: "Bo",
        amount: 100,
        expires: day(10),
        restrictions: terms,
      }),
      2,
    ),
  )
  expect renewed([promotion("G", 100, 10, terms), other]).size == count
}

pub fn random_promotion(edit rng: random.Rng, id: Name, today: Int) -> Event {
  lists: List<List<Name>?> = [
    none,
    none,
    ["standard"],
    ["standard", "saver"],
    ["saver", "standard"],
  ]
  restrictions = Restrictions {
    transferable: rng.chance(0.7),
    sail_by: if rng.chance(0.5) { day(today + 50 + rng.below(3) * 200) } else { none },
    ladders: lists[rng.below(lists.size)],
  }

  owner: Name = if rng.chance(0.8) { "Ann" } else { "Bo" }
  expires = day(today + rng.below(3) * 200)
  :promotion(event.Promotion { id, owner, amount: 200, expires, restrictions })
}

pub data Pair { real: Account, plain: Model }

// Applies an event to both, unless the model refuses it.
pub fn Pair.apply(edit self, today: Int, next: Event) {
  if not @plain.refusals(day(today), next).is_empty() {
    expect @real.apply(day(today), next) fails _
    return
  }

  expect @real.apply(day(today), next).lines == @plain.apply(day(today), next)
  expect @real.credits == @plain.credits
  for lot in @plain.lots {
    expect @real.ledger.funds[lot.source].balance(lot.position) == lot.amount
  }
}

// A random history seldom renews several promotions, or one twice, so this test nearly always does.
test "promotions that are renewed again and again match the model, and stay out of cash" (
  seed: u32,
) {
  var rng = random.new(seed), today = 0
  ladders = random_ladders(edit rng)
  var pair = Pair { real: Account(ladders), plain: Model(ladders) }
  for round in 0..4 {
    id: Name = "B{round}"
    pair.apply(today, book(id, today + 50, fare: 5000))
    pair.apply(today, pay("P{round}", id, 300))
    for number in 0..3 {
      pair.apply(today, random_promotion(edit rng, "G{round}-{number}", today))
    }

    for name in pair.real.credits.keys() { pair.apply(today, redeem(name, id, 100)) }
    pair.apply(today, line_cancel(id))

    today += rng.below(3) * 40
    if rng.chance(0.4) {
      pair.apply(today, move(id, today, fare: rng.choice([250, 450, 5000])))
    }

    pair.apply(today, cancel(id, as_credit: rng.chance(0.5)))
  }

  for name in pair.real.credits.keys() { pair.apply(today, cash_out(name)) }
  expect pair.real.ledger.holdings(:refund).all(holding => holding.source.starts_with("P"))
}
