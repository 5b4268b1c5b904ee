import random
import time { Date }
import ./account { Account }
import ./credit { Restrictions }
import ./event { Event }
import ./ladder { Ladder, Percent, Step }
import ./money { Amount, Money, PositiveAmount }
import ./names { Name }

// Tests count days from New Year's Day 2026, which is day 0.
pub fn day(number: Int) -> Date { Date.from_day_number(20_454 + number) }

pub fn standard() -> Ladder {
  Ladder {
    name: "standard",
    credit_months: 12,
    steps: [
      Step { days_before: 90, percent: 25, minimum: 100 },
      Step { days_before: 60, percent: 50 },
      Step { days_before: 30, percent: 75, credit_only: true },
      Step { days_before: 10, percent: 100 },
    ],
  }
}

// A fare that never returns cash, and costs 100 to cancel from the day it's booked.
pub fn saver() -> Ladder {
  Ladder {
    name: "saver",
    credit_months: 3,
    credit_transferable: true,
    steps: [
      Step { days_before: none, minimum: 100, credit_only: true },
      Step { days_before: 60, percent: 50 },
    ],
  }
}

// Makes up two ladders with the names of those above. Their steps may be missing, tied or out of
// order, and may ask no more than an earlier one.
pub fn random_ladders(edit rng: random.Rng) -> List<Ladder> {
  [random_ladder(edit rng, "standard"), random_ladder(edit rng, "saver")]
}

pub fn random_ladder(edit rng: random.Rng, name: Name) -> Ladder {
  percents: List<Percent> = [0, 0, 0, 12.5, 33.33, 50, 100]
  minimums: List<Amount> = [0, 0, 100, 200, 500]
  var steps = List<Step>()
  for _ in 0..rng.below(5) {
    steps.push(Step {
      days_before: if rng.chance(0.2) { none } else { rng.below(10) * 10 },
      percent: rng.choice(percents) else panic("there are percents"),
      minimum: rng.choice(minimums) else panic("there are minimums"),
      credit_only: rng.chance(0.3),
    })
  }

  Ladder { name, steps, credit_months: rng.between(1, 12), credit_transferable: rng.chance(0.5) }
}

pub fn book(
  booking: Name,
  sails: Int,
  fare: PositiveAmount = 1000,
  ladder: Name = "standard",
  guest: Name = "Ann",
  taxes: Amount = 0,
) -> Event {
  :book(event.Book { booking, guest, sails: day(sails), fare, ladder, taxes })
}

pub fn pay(
  id: Name,
  booking: Name,
  amount: PositiveAmount,
  payer: Name = "Ann",
  taxes: Amount = 0,
) -> Event {
  :pay(event.Pay { id, booking, payer, amount, taxes })
}

pub fn promotion(
  id: Name,
  amount: PositiveAmount,
  expires: Int = 300,
  restrictions: Restrictions = Restrictions {},
) -> Event {
  :promotion(event.Promotion { id, owner: "Ann", amount, expires: day(expires), restrictions })
}

pub fn redeem(credit: Name, booking: Name, amount: PositiveAmount) -> Event {
  :redeem(event.Redeem { credit, booking, amount })
}

pub fn swap_guest(booking: Name, guest: Name) -> Event {
  :swap_guest(event.SwapGuest { booking, guest })
}

pub fn move(
  booking: Name,
  sails: Int,
  fare: PositiveAmount? = none,
  ladder: Name? = none,
  taxes: Amount? = none,
  leave_promotions: Bool = false,
) -> Event {
  :move(event.Move { booking, sails: day(sails), fare, ladder, taxes, leave_promotions })
}

pub fn set_taxes(booking: Name, taxes: Amount) -> Event {
  :set_taxes(event.SetTaxes { booking, taxes })
}

pub fn line_cancel(booking: Name) -> Event { :line_cancel(event.LineCancel { booking }) }

pub fn cancel(booking: Name, as_credit: Bool = false) -> Event {
  :cancel(event.Cancel { booking, as_credit })
}

pub fn cash_out(credit: Name) -> Event { :cash_out(event.CashOut { credit }) }

// Ann has booked B1, a standard fare of 1,000 that sails on day 100. The events happen on day 0.
pub fn booked(events: [Event]) -> Account {
  var account = Account([standard(), saver()])
  _ = account.apply(day(0), book("B1", 100))
  for each in events { _ = account.apply(day(0), each) }
  account
}

// Makes up a promotion whose owner and terms often match another's.
pub fn random_promotion(edit rng: random.Rng, id: Name, today: Int) -> Event {
  lists: List<List<Name>?> = [
    none,
    none,
    ["standard"],
    ["standard", "saver"],
    ["saver", "standard"],
  ]
  restrictions = Restrictions {
    transferable: rng.chance(0.7),
    sail_by: if rng.chance(0.5) { day(today + 50 + rng.below(3) * 200) } else { none },
    ladders: lists[rng.below(lists.size)],
  }

  owner: Name = if rng.chance(0.8) { "Ann" } else { "Bo" }
  expires = day(today + rng.below(3) * 200)
  :promotion(event.Promotion { id, owner, amount: 200, expires, restrictions })
}

// Makes up an event that the account is likely to accept.
pub fn random_event(edit rng: random.Rng, account: Account, today: Int) -> Event {
  person = rng.choice(["Ann", "Ann", "Bo"]) else panic("there are people")
  ladder_name = rng.choice(["standard", "standard", "saver"]) else panic("there are ladders")
  amount = Money.units((1 + rng.below(6)) * 10_000 - rng.below(2))
  fare = amount * (1 + rng.below(5))
  taxes = Money.units(rng.below(4) * 10_000)
  later = today + rng.below(200)
  id = "N{account.bookings.size + account.ledger.funds.size}"

  open = account.bookings.keys().filter(name => {
    candidate = account.bookings[name]
    candidate.status == :canceled_by_line
      or (candidate.status == :active and candidate.trip.sails >= day(today))
  })

  booking = rng.choice(open) else return book(id, later, fare, ladder_name, person, taxes)
  credit = rng.choice(account.credits.keys()) else return promotion(id, amount, later)
  balance = account.ledger.balance(:credit(credit))
  for_taxes = min(account.taxes_due(booking), Money.units(rng.below(3) * 7_500))

  match rng.below(22) {
    0 => book(id, later, fare, ladder_name, person, taxes)
    1..=5 => pay(id, booking, amount + for_taxes, person, for_taxes)
    6 => {
      sail_by = day(later + rng.between(-60, 90))
      promotion(id, amount, later, Restrictions { transferable: true, sail_by })
    }
    7..=12 => redeem(credit, booking, if 0 < balance < amount { balance } else { amount })
    13 => swap_guest(booking, person)
    14 | 15 => move(
      booking,
      later,
      fare,
      ladder_name,
      if rng.chance(0.5) { taxes } else { none },
      leave_promotions: rng.chance(0.5),
    )
    16 => line_cancel(booking)
    17 | 18 => cancel(booking, as_credit: rng.below(2) == 0)
    19 => pay(id, booking, 50, person, taxes: 50)
    20 => set_taxes(booking, taxes)
    else => cash_out(credit)
  }
}

// Makes up an event whose names may be unknown, taken or closed, and whose dates may have passed.
pub fn careless_event(edit rng: random.Rng, account: Account, today: Int) -> Event {
  unknown: List<Name> = ["X{rng.below(1000)}"]
  booking = rng.choice(account.bookings.keys() + unknown) else panic("there is a name")
  credit = rng.choice(account.credits.keys() + unknown) else panic("there is a name")
  fund = rng.choice(account.ledger.funds.keys()) else credit
  ids: List<Name> = [unknown[0], "FCC-{booking}-1", credit, fund]
  id = rng.choice(ids) else panic("there is a name")
  ladder_name: Name = rng.choice(["standard", "saver", "suite"]) else panic("there are ladders")
  near = today + rng.between(-1, 2)

  match rng.below(12) {
    0 => book(if rng.chance(0.5) { booking } else { id }, near, 500, ladder_name)
    1 => pay(
      id,
      booking,
      100,
      taxes: if rng.chance(0.5) { 0 } else { Money.units(rng.between(9_999, 10_001)) },
    )
    2 => promotion(id, 500, near + rng.below(2) * 100, Restrictions { ladders: [ladder_name] })
    3 => redeem(credit, booking, 100)
    4 => swap_guest(booking, "Cy")
    5 => move(booking, near, ladder: ladder_name, leave_promotions: rng.chance(0.5))
    6 => move(booking, today + 300, leave_promotions: rng.chance(0.5))
    7 => line_cancel(booking)
    8 => cancel(booking)
    9 | 10 => set_taxes(booking, Money.units(rng.below(3) * 10_000 + rng.below(2)))
    else => cash_out(credit)
  }
}
