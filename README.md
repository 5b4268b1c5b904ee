# Cruise Credits and Rebookings

A library, with a small command, that follows a fare through moved sailings, cancellations and future
cruise credits. Given the line's penalty ladders and a party's history, it says where each amount is,
what canceling or moving today would return and in what form, and when that gets worse.

## The command

    stet build    # writes tmp/main
    tmp/main statement    examples/rebooked.json --on 2027-01-08
    tmp/main trace        examples/rebooked.json --on 2027-01-08
    tmp/main quote-move   examples/rebooked.json CARIB 2027-12-04 --fare 2400 --on 2027-01-08
    tmp/main quote-cancel examples/rebooked.json CARIB --on 2027-01-08

In that history, Ann has rebooked three times and now wants cash. The last command prints:

    Canceling CARIB on 2027-01-08 returns 1,700.00 in cash and 550.00 in credit.
        750.00  Ann's VISA-1    penalty
        350.00  Ann's VISA-1    non-refundable credit FCC-ALASKA-1 (use by 2027-03-02, not transferable)
      1,700.00  Ben's AMEX-2    cash
        200.00  Ann's COMEBACK  promotional credit COMEBACK (use by 2027-01-31, sail by 2027-12-31, not transferable)

    Waiting makes this worse from 2027-02-01:
      From            Cash  Credit  Expired   Penalty  No longer refundable
      2027-01-08  1,700.00  550.00     0.00    750.00                  0.00
      2027-02-01  1,700.00  350.00   200.00    750.00                  0.00
      2027-03-03  1,700.00    0.00   550.00    750.00                  0.00
      2027-06-15  1,300.00    0.00   200.00  1,500.00                  0.00
      2027-07-15      0.00  550.00   200.00  2,250.00                550.00
      2027-07-31      0.00    0.00     0.00  3,000.00                  0.00
    The last day to do it is 2027-08-14.

Without `--on`, the day is today. The command never changes the file. It exits with 1 if the history
or the request is refused, with 2 for a wrong command line, and with 101 if its output can't be written.

## The history file

It's JSON, with a list of `ladders` and a list of `events`, as in
[examples/rebooked.json](examples/rebooked.json). Amounts are in one currency, with two decimal places.

A ladder has a `name`, its `steps`, the `credit_months` that its credits last, and optionally
`credit_transferable`. A step begins `days_before` the sailing, or at booking if that's left out. It
may set a `percent` of the fare and a `minimum` as the penalty, and `credit_only` if the rest is no
longer refundable. The harshest step reached counts.

Events are in date order. Each has a `date`, an `event`, and these fields (`?` marks an optional one):

| `event` | Fields | What it does |
|-|-|-|
| `book` | `booking`, `guest`, `sails`, `fare`, `ladder`, `taxes?` | Opens a booking. |
| `pay` | `id`, `booking`, `payer`, `amount`, `taxes?` | Adds money, which stays the payer's. `taxes` is the part of it that's for taxes. |
| `promotion` | `id`, `owner`, `amount`, `expires`, `restrictions?` | Gives a promotional credit. The restrictions are `transferable?`, `sail_by?` and `ladders?`. |
| `redeem` | `credit`, `booking`, `amount` | Puts credit toward a booking's fare. |
| `swap_guest` | `booking`, `guest` | Changes who sails. |
| `move` | `booking`, `sails`, `fare?`, `ladder?`, `taxes?`, `leave_promotions?` | Changes the sailing. The penalty reached so far travels along. |
| `line_cancel` | `booking` | The line cancels. The guest's next `move` or `cancel` has no penalty. |
| `cancel` | `booking`, `as_credit?` | Charges the penalty and returns the rest. With `as_credit`, fare money that would be cash is taken as refundable credit. |
| `cash_out` | `credit` | Refunds a credit's refundable money, even after it expires. |
| `set_taxes` | `booking`, `taxes` | Changes a booking's taxes. After the sailing day, it can't raise them. |

Two people who share a cabin should have a booking each. On one booking they don't share a penalty:
the money that was there first bears it.

When money leaves a trip that the line canceled, a promotion with less time left than a new credit
would have is renewed. It comes back in a new promotional credit, for the same people and ladders.

The credits that a booking B gives rise to are named `FCC-B-1`, `FCC-B-2` and so on.
[NOTES.md](NOTES.md) has the finer rules.

## Leaving a promotion behind

A move is refused if a promotion on the booking doesn't allow the new sailing's date or ladder. With
`"leave_promotions": true`, that promotion comes off instead, and goes back to its credit for another
trip. It's lost if that credit has expired, unless the line canceled the trip, which renews it as
above. Other promotions and money go toward the new fare as usual, and any shortfall is due.

Ann's promotion is only good for sailings through 2027-12-31, so

    tmp/main quote-move examples/rebooked.json CARIB 2028-02-05 --leave-promotions --on 2027-01-08

begins:

    Moving CARIB to the 2028-02-05 sailing on 2027-01-08 returns 200.00 in credit.
      200.00  Ann's COMEBACK  promotional credit COMEBACK (use by 2027-01-31, sail by 2027-12-31, not transferable)
    A penalty of 750.00 travels with it.
    200.00 would be due on the new fare.
    Canceling right after would return 1,700.00 in cash and 350.00 in credit.

The option is no way around a penalty. If the penalty reached is more than the booking's other fare
money, the promotion pays the difference, and only the rest of it comes back. The quote shows that
charge, or the day on which it would begin (question 15 in NOTES.md).

## Taxes and port fees

A booking's `taxes` are owed on top of its fare, and are 0 if left out. The part of a payment that's
for them is tax money, and the rest is fare money. Money never crosses between the two, and credit
pays only the fare.

Penalties are figured on the fare, and taken only from fare money. When the guest cancels, all tax
money goes back in cash to whoever paid it, however late that is. In
[examples/taxes.json](examples/taxes.json), Ann has paid a fare of 2,000 and 300 in taxes. The taxes
then rose by 40, which Ben paid. Two weeks before she sails,

    tmp/main quote-cancel examples/taxes.json MED --on 2027-08-18

prints:

    Canceling MED on 2027-08-18 returns 340.00 in cash.
      2,000.00  Ann's VISA-1  penalty
         40.00  Ben's AMEX-2  cash (taxes)
        300.00  Ann's VISA-1  cash (taxes)

    Waiting doesn't make this worse.
    The last day to do it is 2027-09-01.

Taxes change by `set_taxes`, or by a `move` that gives them, which `quote-move --taxes 150` tries out.
Tax money beyond the new taxes comes back in cash at once, the last paid first, and any shortfall is
due. If the ship skips a port, or the guest misses it, use `set_taxes` to lower them after the sailing.

## The library

It's in src/cruise/, and uses no files or clock. Make an `Account` from the ladders and `apply` each
event to it, or have `history.replay` do so from JSON. From a module in src/:

```stet
import time { Date }
import ./cruise/event { Cancel }
import ./cruise/history
import ./cruise/money { Amount }
import ./cruise/quote { Quote }

// Returns the cash for canceling today, and the first day that's worse.
pub fn cash_back(history_json: Str, today: Date) -> (Amount, Date?) {
  account = history.replay(history_json)
  quoted = Quote(account, today, :cancel(Cancel { booking: "CARIB" }))
  (quoted.today.receipt.totals().cash, quoted.worse.first()?.day)
}
```

`account.ledger.funds` has each payment and promotion, with its owner, trail and balances. Tax money
has the kind `:tax`, there and on receipts, whose cash includes it. A booking's fare money is in the
place `:booking(id)`, and its tax money in `:taxes(id)`. `account.amount_due` gives what's due on the
fare, and `account.taxes_due` what's due on taxes. A move's quote has both in its `aftermath`.

## What's proved, and what's tested

Proved, for every call that returns. The main claims are in src/cruise/account.stet, and their terms
are defined in promises.stet beside it.
- A promotion is recorded as promotional, stays so however often it's renewed, and no part of it is
  ever recorded as refunded.
- At each move or cancellation, promotions make no difference to how much paid money stays, how much
  is charged, or how much of the penalty it still owes. That a whole history treats each payment just
  as it would without promotions is only tested.
- Each payment is recorded in full on its booking, and keeps its owner. The part for taxes is tax
  money, and the rest is refundable. Its parts in bookings, credits, refunds and penalties always add
  up to it, and agree with its trail, which is only ever added to.
- Every cent of a payment's tax money is on the booking that it was paid for, or is recorded as
  refunded under that payment. No other money becomes tax money.
- A booking has the taxes that it was last given. It never holds more tax money than that, and holds
  none once the guest has canceled. Short of that cancellation, only what's beyond its taxes leaves.
- `set_taxes` changes no fare money, credit, trip or penalty. At a move or a cancellation, taxes make
  no difference to how much fare money stays, how much is charged, or what penalty travels. That a
  whole history treats fare money just as it would without taxes is only tested.
- A booking has the sailing, fare and ladder that it was booked on or last moved to.
- A promotion is never on a booking whose sailing or ladder its credit doesn't allow.
- A move keeps all the fare money that fits the new fare, apart from promotions that don't allow the
  new trip. Only a move with `leave_promotions` has any of those. That a move without any does just the
  same with the option as without it is only tested.
- The booking or credit where a cent lies exists, and a credit holds only its owner's money. It never
  holds both promotional and paid money.
- Money never leaves a refund or a penalty.
- Only refundable money and tax money are refunded. Nothing makes money refundable again, except that
  the line's cancellation may unlock what's on that booking. That it does, and that a credit-only step
  locks the money in the first place, is only tested.
- The guest's cancellation empties the booking and charges exactly its penalty, as far as its fare
  money goes. A move charges the part of that which the money that stays can't cover, and the rest of
  the penalty travels. No other event charges anything. After a promotion has been charged at a move,
  paid money has a higher penalty of its own (question 5 in NOTES.md).
- Moving and then canceling on the same day is never charged less than just canceling.
- No event lowers a booking's penalty, counting what's been charged, except that booking's
  cancellation by the guest or the line. Waiting doesn't lower it either.
- A promotion gets the expiry and restrictions that it was given with. A credit's owner, expiry and
  restrictions never change. That money on a booking remembers the right credit, and stays bound by its
  terms, is only tested.
- On the receipt of a move or a cancellation, money from a credit that comes back as credit goes to
  that same one, unless the line canceled the trip and the credit ends before a new one would. Then its
  expiry and any sail-by date are each moved up to that day, if they're earlier. Who may use it, and on
  which ladders, stays the same.
- On the receipt for a trip that the line canceled, every promotional amount goes to a credit that can
  be used at least until the day on which a new credit would expire.
- A credit that hasn't expired allows its owner to sail that day, on any ladder that it's good for.
- A refused event changes nothing. No claim says which events are refused.

Checked at run time: no more money leaves a place than is there.

Only tested, by examples, and by random histories on random ladders. Those are compared with a plain
model of the whole account (src/cruise/model.tests), which calls none of the library's functions.
- the day on which each step begins
- which events are refused, and why, including for a credit's expiry and restrictions
- whose money is charged or comes back, whether as cash, credit or expired credit
- that the tax money which was paid last comes back first
- how new credits are numbered, and which amounts share one
- that a receipt and its totals agree with the ledger, though the penalty of a move or a cancellation
  is proved to
- quotes, which run the real event on a copy. The model is tried on every day, and a day counts as
  worse there if it leaves any one person with less, charges another of their credits, or leaves
  the booking owing more

Only tested by examples: reading the JSON, what a quote says would follow a move, and all that the
command prints.
