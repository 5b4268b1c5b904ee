// Checks that tax money is kept apart from fare money.
import random
import time { Date }
import ./account { Account }
import ./event { Event }
import ./fixtures {
  book, booked, cancel, day, line_cancel, move, pay, promotion, random_event, random_ladders,
  redeem, set_taxes, swap_guest,
}
import ./money { Amount }
import ./names { Name }
import ./receipt { Receipt, Totals }

// Ann has booked T, a standard fare of 1,000 with taxes of 300, which sails on day 100.
fn taxed(events: [Event]) -> Account { booked([book("T", 100, taxes: 300)] + events) }

// Returns what's due on T's fare, and on its taxes.
fn due_after(events: [Event]) -> (Amount, Amount) {
  account = taxed(events)
  (account.amount_due("T"), account.taxes_due("T"))
}

test "each part of a payment pays only what it's for" {
  expect due_after([pay("P", "T", 400, taxes: 300)]) == (900, 0)
  expect due_after([pay("P", "T", 1000)]) == (0, 300)
  expect due_after([pay("P", "T", 120, taxes: 120)]) == (1000, 180)
}

test "a payment is refused whole if either part is too much" {
  var account = taxed([])
  too_much = each(
    pay("P", "T", 1000.01),
    pay("P", "T", 1300, taxes: 299.99),
    pay("P", "T", 400, taxes: 300.01),
  )
  expect account.apply(day(0), too_much) fails :overpaid_with_taxes(1000, 300)
  expect account.apply(day(0), pay("P", "T", 100, taxes: 100.01)) fails :taxes_exceed_payment(100)
  expect account.apply(day(0), pay("P", "B1", 100, taxes: 1)) fails :overpaid_with_taxes(1000, 0)
  expect account == taxed([])
}

test "credit doesn't pay taxes" {
  var account = taxed([pay("P", "T", 1000), promotion("GIFT", 300)])
  expect account.apply(day(0), redeem("GIFT", "T", 0.01)) fails :overpaid_with_taxes(0, 300)
}

// Lists the tax money that came back in cash, by payer.
fn tax_refunds(given: Receipt) -> List<(Name, Amount)> {
  given.lines
    .filter(line => line.holding.position.kind == :tax and line.outcome is :cash)
    .map(line => (line.holding.owner, line.holding.amount))
}

test "a cancellation returns tax money in cash, however late and even as credit" {
  (on, expected) = each(
    (9, Totals { cash: 300, credit: 1000 }),
    (70, Totals { cash: 300, credit: 250, penalty: 750 }),
    (100, Totals { cash: 300, penalty: 1000 }),
  )
  var account = taxed([pay("P", "T", 1300, taxes: 300)])
  expect account.apply(day(on), cancel("T", as_credit: true)).totals() == expected
}

test "tax money doesn't make up a penalty that fare money can't cover" {
  var account = taxed([pay("P", "T", 400, taxes: 300)])
  expect account.apply(day(40), cancel("T")).totals() == Totals { cash: 300, penalty: 100 }
}

test "tax money waits on a trip that the line canceled, and then goes to whoever paid it" {
  var account = taxed([
    pay("P", "T", 1200, taxes: 200),
    pay("Q", "T", 100, "Bo", taxes: 100),
    swap_guest("T", "Cy"),
  ])
  expect account.apply(day(95), line_cancel("T")) == Receipt {}
  expect tax_refunds(account.apply(day(200), cancel("T"))) == [("Bo", 100), ("Ann", 200)]
}

test "lower taxes refund the last paid first, and higher ones are due" {
  var account = taxed([pay("P", "T", 1200, taxes: 200), pay("Q", "T", 100, "Bo", taxes: 100)])
  lowered = each(move("T", 400, taxes: 150), set_taxes("T", 150))
  expect tax_refunds(account.apply(day(70), lowered)) == [("Bo", 100), ("Ann", 50)]
  raised = each(move("T", 400, taxes: 400), set_taxes("T", 400))
  expect account.apply(day(70), raised) == Receipt {}
  expect account.taxes_due("T") == 250
}

test "a move never makes up one part from the other's surplus" {
  paid = pay("P", "T", 1300, taxes: 300)
  expect due_after([paid, move("T", 400, fare: 500, taxes: 400)]) == (0, 100)
  expect due_after([paid, move("T", 400, fare: 1200, taxes: 0)]) == (200, 0)
  expect due_after([move("T", 400, fare: 500)]) == (500, 300)
}

test "taxes can rise through the sailing day, and only fall after it" {
  var account = taxed([pay("P", "T", 300, taxes: 300)])
  _ = account.apply(day(100), set_taxes("T", 340))
  expect account.apply(day(101), set_taxes("T", 340.01)) fails :taxes_raised_too_late(_, 340)
  expect account.apply(day(101), set_taxes("T", 340)) == Receipt {}
  expect account.apply(day(101), pay("Q", "T", 40, taxes: 40)) fails :sailed(_)
  expect tax_refunds(account.apply(day(9999), set_taxes("T", 0))) == [("Ann", 300)]
}

test "taxes can't be set once the guest cancels, or until a trip that the line canceled is moved" {
  on = day(each(0, 101))
  var canceled = taxed([cancel("T")]), dropped = taxed([line_cancel("T")])
  expect canceled.apply(on, set_taxes("T", 0)) fails :already_canceled
  expect dropped.apply(on, set_taxes("T", 0)) fails :canceled_by_line
  for next in [move("T", 400), set_taxes("T", 500)] { _ = dropped.apply(on, next) }
  expect dropped.taxes_due("T") == 500
}

// Returns none if the event is only about taxes.
fn without_taxes(next: Event) -> Event? {
  match next {
    :book(new) => :book(event.Book { ..new, taxes: 0 })
    :pay(new) if new.taxes == new.amount => none
    :pay(new) => :pay(event.Pay { ..new, amount: new.amount - new.taxes, taxes: 0 })
    :move(request) => :move(event.Move { ..request, taxes: none })
    :set_taxes(_) => none
    else => next
  }
}

// The same history twice, with and without its taxes.
data Twins { full: Account, bare: Account }

fn Twins.apply(edit self, on: Date, next: Event) {
  given = @full.apply(on, next) catch _ {
    // A random payment that has a part for the fare never has too much for taxes.
    if without_taxes(next) is some(plain) { expect @bare.apply(on, plain) fails _ }
    return
  }

  expected = if without_taxes(next) is some(plain) { @bare.apply(on, plain) } else { Receipt {} }
  expect given.lines.filter(line => line.holding.position.kind != :tax) == expected.lines
  expect @full.credits == @bare.credits
  for id, booking in @full.bookings {
    var untaxed = copy booking
    untaxed.set_taxes(0)
    expect untaxed == @bare.bookings[id]
  }

  for id, fund in @full.ledger.funds {
    expect fund.trail.filter(step => step.from.kind != :tax)
      == (@bare.ledger.funds.get(id)?.trail else [])
  }
}

test "taxes make no difference to fare money in a random history" (seed: u32) {
  var rng = random.new(seed), today = 0
  ladders = random_ladders(edit rng)
  var twins = Twins { full: Account(ladders), bare: Account(ladders) }
  for _ in 0..80 {
    today += rng.below(3) * rng.below(10)
    twins.apply(day(today), random_event(edit rng, twins.full, today))
  }
}
