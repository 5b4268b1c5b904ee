# Cruise Credits and Rebookings

This is a library, with a small command, for a reservation agent whose guest has rebooked several times
and now wants money back. It follows each payment through moved sailings, cancellations and future
cruise credits. It says where the money is, what canceling or moving today would return and in what
form, and when that gets worse.

You give it two things:
- The cruise line's **ladders**. A ladder is the schedule of penalties for canceling one kind of fare.
  Its steps get harsher as the sailing nears, such as 25% of the fare from 90 days before, and 50% from
  60 days. A step can also be **credit-only**. That **locks** what the penalty leaves, so that it comes
  back as credit and not as cash.
- A party's **history**, which lists its bookings, payments, moves and cancellations.

A **credit** is money that's held for a future cruise, and has an owner, an expiry and perhaps
restrictions. A **promotion** is a credit that the line gave away, and all other money is **paid money**.
When a guest moves to another sailing, the penalty that she has reached **travels** with the booking, so
it still applies if she cancels later.

## Getting a quote

In [examples/rebooked.json](examples/rebooked.json), Ann has rebooked three times and now wants cash.
To build the command, and ask what canceling her booking CARIB would return, run this in the project's
top folder:

    stet build
    tmp/main quote-cancel examples/rebooked.json CARIB --on 2027-01-08

The second command prints:

    Canceling CARIB on 2027-01-08 returns 1,700.00 in cash and 550.00 in credit.
        750.00  Ann's VISA-1    penalty
        350.00  Ann's VISA-1    non-refundable credit FCC-ALASKA-1 (use by 2027-03-02, not transferable)
      1,700.00  Ben's AMEX-2    cash
        200.00  Ann's COMEBACK  promotional credit COMEBACK (use by 2027-01-31, sail by 2027-12-31, not transferable)

    Waiting makes this worse from 2027-02-01:
      From            Cash  Credit  Expired   Penalty  No longer refundable
      2027-01-08  1,700.00  550.00     0.00    750.00                  0.00
      2027-02-01  1,700.00  350.00   200.00    750.00                  0.00
      2027-03-03  1,700.00    0.00   550.00    750.00                  0.00
      2027-06-15  1,300.00    0.00   200.00  1,500.00                  0.00
      2027-07-15      0.00  550.00   200.00  2,250.00                550.00
      2027-07-31      0.00    0.00     0.00  3,000.00                  0.00
    The last day to do it is 2027-08-14.

The first rows say what becomes of each payment and promotion. The table has a row for today, and one for
each later day on which the answer gets worse. Add `--as-credit` to take refundable money as credit.

There are three other commands:

    tmp/main quote-move examples/rebooked.json CARIB 2027-12-04 --fare 2400 --on 2027-01-08
    tmp/main statement  examples/rebooked.json --on 2027-01-08
    tmp/main trace      examples/rebooked.json --on 2027-01-08

- `quote-move` quotes a move to another sailing, which may have a new `--fare`, `--ladder` or `--taxes`.
  It also says what canceling right after the move would return, and the first day on which canceling
  would then get worse, if there is one. What it says about waiting is only about the move itself.
- `statement` shows where all the money is.
- `trace` follows each payment and promotion from the day that it came in.

Without `--on`, the day is today. The command never changes the file. It exits with 1 if the history
or the request is refused, with 2 for a wrong command line, and with 101 if its output can't be written.

## The history file

The file is JSON, with a list of `ladders` and a list of `events`. Amounts are in one currency, with two
decimal places.

A ladder has a `name`, its `steps`, the `credit_months` that its credits last, and optionally
`credit_transferable`. A step begins `days_before` the sailing, or at booking if that's left out. It
may set a `percent` of the fare and a `minimum` as the penalty, and `credit_only` if the rest is no
longer refundable. The harshest step reached counts.

Events are in date order. Each has a `date`, an `event`, and these fields (`?` marks an optional one):

| `event` | Fields | What it does |
|-|-|-|
| `book` | `booking`, `guest`, `sails`, `fare`, `ladder`, `taxes?` | Opens a booking. |
| `pay` | `id`, `booking`, `payer`, `amount`, `taxes?` | Adds money, which stays the payer's. `taxes` is the part of it that's for taxes. |
| `promotion` | `id`, `owner`, `amount`, `expires`, `restrictions?` | Gives a promotional credit. The restrictions are `transferable?`, `sail_by?` and `ladders?`. |
| `redeem` | `credit`, `booking`, `amount` | Puts credit toward a booking's fare. |
| `swap_guest` | `booking`, `guest` | Changes who sails. The money is still its payer's, and the penalty stays. |
| `move` | `booking`, `sails`, `fare?`, `ladder?`, `taxes?`, `leave_promotions?` | Changes the sailing. The penalty reached so far travels along. |
| `line_cancel` | `booking` | The line cancels. The guest's next `move` or `cancel` has no penalty. |
| `cancel` | `booking`, `as_credit?` | Charges the penalty and returns the rest. With `as_credit`, fare money that would be cash is taken as refundable credit. |
| `cash_out` | `credit` | Refunds a credit's refundable money, even after it expires. |
| `set_taxes` | `booking`, `taxes` | Changes a booking's taxes. After the sailing day, it can't raise them. |

The credits that a booking B gives rise to are named `FCC-B-1`, `FCC-B-2` and so on.

## What happens to the money

This section has the rules that an agent meets most often, and [NOTES.md](NOTES.md) has the finer ones.

### Sharing a cabin

Two people who share a cabin should have a booking each, because payers on one booking don't share its
penalty. Money bears it in a fixed order, whoever owns it, so one payer can be charged all of it
while the other gets cash. NOTES.md gives the order.

### When the line cancels

The guest can then move or cancel with no penalty. When money leaves that trip, a promotion with less
time left than a new credit would have is **renewed**. It comes back in a new promotional credit, for the
same people and ladders. Paid money that would go back to such a short-lived credit gets more time too.

A move renews no money that stays on the booking. So its quote has a line for each credit whose money
would stay, and would be renewed by canceling that day instead, without `as_credit`.

### Leaving a promotion behind

A move is refused if a promotion on the booking doesn't allow the new sailing's date or ladder. With
`"leave_promotions": true`, that promotion comes off instead, and goes back to its credit for another
trip. It's lost if that credit has expired, unless the line canceled the trip, which renews it as
above. Other promotions and money go toward the new fare as usual, and any shortfall is due.

Ann's promotion is only good for sailings through 2027-12-31, so

    tmp/main quote-move examples/rebooked.json CARIB 2028-02-05 --leave-promotions --on 2027-01-08

begins:

    Moving CARIB to the 2028-02-05 sailing on 2027-01-08 returns 200.00 in credit.
      200.00  Ann's COMEBACK  promotional credit COMEBACK (use by 2027-01-31, sail by 2027-12-31, not transferable)
    A penalty of 750.00 travels with it.
    200.00 would be due on the new fare.
    Canceling right after would return 1,700.00 in cash and 350.00 in credit.
    After this move, canceling gets worse from 2027-03-03.

The option is no way around a penalty. If the penalty reached is more than the booking's other fare
money, the promotion pays the difference, and only the rest of it comes back. The quote shows that
charge, or the day on which it would begin.

### Taxes and port fees

A booking's `taxes` are owed on top of its fare, and are 0 if left out. The part of a payment that's
for them is tax money, and the rest is fare money. Money never crosses between the two, and credit
pays only the fare.

Penalties are figured on the fare, and taken only from fare money. When the guest cancels, all tax
money goes back in cash to whoever paid it, however late that is. In
[examples/taxes.json](examples/taxes.json), Ann has paid a fare of 2,000 and 300 in taxes. The taxes
then rose by 40, which Ben paid. Two weeks before she sails,

    tmp/main quote-cancel examples/taxes.json MED --on 2027-08-18

prints:

    Canceling MED on 2027-08-18 returns 340.00 in cash.
      2,000.00  Ann's VISA-1  penalty
         40.00  Ben's AMEX-2  cash (taxes)
        300.00  Ann's VISA-1  cash (taxes)

    Waiting doesn't make this worse.
    The last day to do it is 2027-09-01.

Taxes change by `set_taxes`, or by a `move` that gives them, which `quote-move --taxes 150` tries out.
Tax money beyond the new taxes comes back in cash at once, the last paid first, and any shortfall is
due. If the ship skips a port, or the guest misses it, use `set_taxes` to lower them after the sailing.

## The library

The library is in src/cruise/, and uses no files or clock. Make an `Account` from the ladders and
`apply` each event to it, or have `history.replay` do so from JSON. This example is for a module in src/:

```stet
import time { Date }
import ./cruise/event { Cancel }
import ./cruise/history
import ./cruise/money { Amount }
import ./cruise/quote { Quote }

// Returns the cash for canceling today, and the first day that's worse.
pub fn cash_back(history_json: Str, today: Date) -> (Amount, Date?) {
  account = history.replay(history_json)
  quoted = Quote(account, today, :cancel(Cancel { booking: "CARIB" }))
  (quoted.today.receipt.totals().cash, quoted.worse.first()?.day)
}
```

`account.ledger.funds` has each payment and promotion, with its owner, trail and balances. Tax money
has the kind `:tax`, there and on receipts, whose cash includes it. A booking's fare money is in the
place `:booking(id)`, and its tax money in `:taxes(id)`. `account.amount_due` gives what's due on the
fare, and `account.taxes_due` what's due on taxes. Both are 0 once the guest has canceled, and on a trip
that the line canceled until it's moved. A move's quote has both in its `aftermath`, along with
`worse_from`, the first day on which canceling would get worse after that move, and
`forgone_renewals`, the money that canceling instead would renew.

**A balance's kind is as it was last recorded, and a ladder can have overtaken it.** Money that's recorded
as `:refundable` may be on a fare that has turned credit-only, or has sailed. So ask
`account.refundable(day, place)`, which lists just the fare money that the statement marks as refundable
that day. That's before any penalty, so ask for a quote to learn what canceling would return.

## What's proved, and what's tested

### The three promises

[SPEC.md](SPEC.md) makes three promises. The proofs are about the library's bookings and its ledger, which
is its record of where the money is, and they hold within [the limits below](#the-limits-of-the-proofs).
What the command prints is only tested.

1. **Promotional credit never turns into cash.** It's proved that a promotion stays promotional however
   often it's renewed, and that no part of it is ever recorded as refunded. It's also proved that at each
   move or cancellation, promotions make no difference to how much paid money stays or is charged, or to
   the penalty that paid money still owes. That they make no difference to any payment over a whole
   history is only tested.
2. **Moving never erases a penalty already reached, unless the line canceled the trip.** It's proved that
   a booking's penalty, counting what's been charged, is never lowered by waiting, or by any event but
   that booking's cancellation by the guest or the line. It's also proved that moving and then canceling
   on the same day is never charged less than just canceling.
3. **Every cent paid is traceable to a booking, credit, refund or penalty.** It's proved that each payment
   is recorded in full on its booking, and keeps its owner. Its parts in bookings, credits, refunds and
   penalties always add up to it, and agree with its trail, which is only ever added to.

### What else is proved

The main claims are in src/cruise/account.stet, and their terms are defined in promises.stet beside it.

These rules are proved of all money:
- The part of a payment that's for taxes comes in as tax money, and the rest as refundable money.
- Money is never in a booking or credit that doesn't exist. A credit holds only its owner's money, and
  never both promotional and paid money.
- Money never leaves a refund or a penalty.
- Only refundable money and tax money are refunded. Only the line's cancellation can make money
  refundable again, and only on that booking.
- A refused event changes nothing.

These are proved of moves and penalties:
- A booking has the sailing, fare and ladder that it was booked on or last moved to.
- The guest's cancellation empties the booking and charges exactly its penalty, as far as its fare
  money goes. Once a promotion has been charged at a move, paid money owes a higher penalty of its own.
- A move keeps all the fare money that fits the new fare. With `leave_promotions`, that leaves out
  promotions that don't allow the new trip.
- A move charges what canceling would have, less the fare money that stays on the booking. The rest of
  the penalty travels. No other event charges anything.

These are proved of promotions and credits:
- A promotion is never on a booking whose sailing or ladder its credit doesn't allow.
- A promotion's credit has the expiry and restrictions that it was given with. No credit's owner, expiry
  or restrictions ever change.
- Money from a credit that comes back as credit goes to that same one, unless it's renewed. It's renewed
  only if the line canceled the trip, and the credit ends before a new one would.
- A renewal's expiry, and any sail-by date, are moved up to the day on which a new credit would expire,
  if they're earlier. Who may use it, and on which ladders, stays the same.
- Promotional money that leaves a trip which the line canceled can be used at least until that day.
- Until a credit expires, its restrictions let its owner sail, on any ladder that it's good for.

These are proved of taxes:
- Every cent of tax money is on the booking that it was paid for, or is recorded as refunded under its
  payment. No other money becomes tax money.
- A booking has the taxes that it was last given, and never holds more tax money than that. The guest's
  cancellation refunds all of it. Otherwise, only what's beyond the taxes is refunded.
- `set_taxes` changes no fare money, credit, trip or penalty.
- At each move or cancellation, taxes make no difference to how much fare money stays or is charged, or
  to the penalty that travels.

These are proved of the library's answers:
- Nothing is due on a booking that's marked as canceled, by the guest or the line. On any other, what's
  due is its fare less its fare money, and its taxes less its tax money.
- `account.refundable` lists only money that's recorded as refundable, in a credit or on a booking that
  hasn't sailed or turned credit-only. It's refused just for a day before the last event.

### The limits of the proofs

The proofs cover every call that returns. That no more money leaves a place than is there isn't proved,
but is checked on every call as the program runs. The proved rules also rely on these five things, which
are only tested:
- **A cancellation is remembered.** The line's marks the trip as canceled, which is what forgives its
  penalty and renews its credits. The guest's closes the booking.
- **A ladder is applied as it was given,** with each step beginning on the right day.
- **Money on a booking remembers the right credit.** The rules about a credit's terms are proved for the
  credit that it remembers.
- **A receipt and its totals agree with the ledger.** Which credit money goes back to, and its renewal,
  are proved of the receipt. The penalty of a move or a cancellation is proved of both.
- **The right events are accepted, and the others refused.** No claim says that any event is accepted,
  or that a credit is refused once it has expired, or for the wrong guest.

### What's only tested

Most tests are either examples, or random histories on random ladders. Those histories are compared with
a plain model of the whole account (src/cruise/model.tests), which calls none of the library's functions.
For quotes, the model is tried on every day. These things are tested in those ways, and aren't proved:
- The right person's money is charged or comes back, and it comes back in the right form, whether that's
  cash, credit or expired credit.
- `redeem` moves the amount asked for, and `cash_out` moves all of a credit's refundable money.
- A credit-only step locks money, and the line's cancellation unlocks it.
- A new credit for directly paid money lasts, and is transferable, as its ladder says.
- New credits are numbered in order, and the right amounts share one.
- A move that no promotion would have stopped is the same with `leave_promotions` as without.
- Over a whole history, promotions make no difference to any payment, and taxes make none to fare money.
- The tax money that was paid last comes back first.
- `account.refundable` leaves out no refundable money.
- The statement and the library agree on what's due and what's refundable.
- A quote matches what the real event would do, and lists the renewals that a move gives up.
- A quote names the days on which it gets worse, and none of its figures does so before a day that it names.

Examples are the only tests of reading the JSON, of what a quote says would be due after a move, and of
the rest of what the command prints. The command's tests are in src/main.tests, and in src/command/ by
subject.

To check all of this, run `stet prove --thorough`, and then `stet test --thorough --scripts`.
