// Checks what the library tells a caller is due, and is refundable.
import time { Date }
import ./account { Account }
import ./event { Cancel, Move }
import ./history
import ./money { Amount }
import ./names { Name }
import ./quote { Quote }
import ./written { History, book, line_cancel, pay, rebooked_example, taxes_example }

fn date(text: Str) -> Date { Date.parse(text) else panic("a test's dates are valid") }

fn replayed(given: History) -> Account { history.replay(given.json) }

// Returns what's due on a booking's fare, and on its taxes.
fn due(account: Account, id: Name) -> (Amount, Amount) {
  (account.amount_due(id), account.taxes_due(id))
}

test "nothing is due once the guest has canceled" {
  var account = replayed(taxes_example())
  _ = account.apply(date("2027-03-02"), :cancel(Cancel { booking: "MED" }))
  expect due(account, "MED") == (0, 0)
  expect due(replayed(rebooked_example()), "ALASKA") == (0, 0)
}

test "nothing is due on a trip that the line canceled, until it's moved" {
  deposit = History([book(taxes: 300), pay("P", 300)])
  expect due(replayed(deposit), "B") == (1700, 300)

  var account = replayed(deposit.then([line_cancel(on: "2027-03-02")]))
  expect due(account, "B") == (0, 0)

  (on, moved) = (date("2027-03-03"), Move { booking: "B", sails: date("2027-10-01") })
  after = Quote(account, on, :move(moved)).aftermath else panic("it's a move")
  expect (after.due, after.taxes_due) == (1700, 300)
  _ = account.apply(on, :move(moved))
  expect due(account, "B") == (1700, 300)
}

fn refundable_on(account: Account, on: Str) -> Amount {
  account.refundable(date(on), :booking("B")).sum(holding => holding.amount)
}

test "the library doesn't call money on a credit-only fare refundable, unless the line cancels" {
  saver = History([book(ladder: "saver"), pay("P", 2000)])
  expect refundable_on(replayed(saver), "2027-01-08") == 0

  account = replayed(saver.then([line_cancel(on: "2027-03-02")]))
  expect refundable_on(account, "2027-03-02") == 2000
  expect refundable_on(account, "2027-03-01") fails :out_of_order(_)
}

test "the library calls money refundable until its ladder turns credit-only" {
  account = replayed(History([book(), pay("P", 2000)]))
  expect refundable_on(account, "2027-08-01") == 2000
  expect refundable_on(account, each("2027-08-02", "2027-09-02")) == 0
}
