# Reviews

## 2027-01-08, after "Let a move leave a promotion behind"

No bug found. Three things are left for the owner, below.

Tried, through the built command:
- 5,000 random histories on random ladders, with promotions, taxes, swaps and the line's cancellations.
  The statement and the trace always added up to what came in, and no promotion was refunded.
- About 14,000 quotes on them. Each agreed with the statement after the real event, and was asked again
  for every day through its last: none got worse without warning. Moving and then canceling never beat
  canceling, and `--leave-promotions` changed no move that was allowed without it.
- Odd JSON (repeated, misspelled and null fields, fractions of a cent, a file cut short or given twice,
  other encodings), odd names and options, links, pipes and time zones.
- The largest amount, the ends of months, and the years 1 and 9999.
- Size: 100,000 bookings take about 1 s. A quote takes 6 s if one of them holds 100 promotions that
  expire on different days, and 8 s for a lone booking with 2,000 such promotions.

### For the owner to decide
In each, Ann's booking B has a fare of 2,000 on "standard", from examples/rebooked.json.

1. **A promotion that's left behind can be charged, though the ticket says that it comes back**
   (question 15 in NOTES.md). B sails 2027-09-01, and holds 100 of her money and a promotion of 1,900
   that's good for sailings through 2027-12-31.
   `quote-move B 2028-03-01 --leave-promotions --on 2027-07-03` charges 900 of the promotion. It stays
   lost even if she pays the 1,900 that day and sails, and she can't pay first, since nothing is due.
   In the ticket's own history, moving on 2027-08-18, paying the 50 and then canceling is charged 2,050
   on a fare of 2,000. The quote does show the charge.
2. **"Waiting doesn't make this worse" doesn't cover the line just above it.** B sails 2027-09-01 and is
   paid in full. `quote-move B 2027-04-15 --on 2027-01-08` says "Canceling right after would return
   2,000.00 in cash", and then that waiting doesn't make this worse. On 2027-03-20, the same request
   says "500.00 in credit", since the new sailing's ladder has begun. The move itself is no worse, but
   an agent could take rule 5 in NOTES.md to cover that figure too.
3. **After the line cancels, a move gives up the renewal of a credit, and the quote doesn't say so.** B
   sails 2028-03-01, and holds 1,000 from a non-refundable credit that expired on 2028-01-08. The line
   cancels on 2028-02-20. The next day, `quote-cancel B` returns the 1,000 in a credit that lasts until
   2029-02-21. `quote-move B 2028-10-01` shows no penalty, and says only "Canceling right after would
   return nothing". That follows NOTES.md ("Only the money that leaves is renewed"), but nothing tells
   the agent why, or that canceling and booking again would keep the guest's paid money safe.

### What's called proved
In a scratch copy, `stet prove` passed with all six of these slips at once. README.md now says that
each of those jobs is only tested.
- The line's cancellation doesn't mark the trip as canceled, so nothing is renewed.
- The guest's cancellation leaves the booking open.
- A new credit for money that was paid directly expires at once, and is transferable.
- `redeem` moves at most 1.00.
- `cash_out` leaves one amount of its receipt in the credit.
- A new account drops the steps of its ladders.

## 2027-01-08, a second review, where the first didn't look

One bug found, which only a caller of the library sees. Three more things are left for the owner.

Tried:
- A separate caller of the library: README.md's example, what an account answers before and after each
  kind of cancellation, and going on after a refused event or quote.
- 2,000 random histories with many ties, each run through the built command in six forms that should
  mean the same: steps and ladders reordered, payments split, redemptions split, extra moves to the same
  sailing, swaps repeated, and a person renamed. All the money ended up in the same places.
- Two payers on one booking, deposits that were never topped up, `--as-credit` across a credit's expiry,
  the largest `days_before` and `credit_months`, and names that imitate a line of the output.
- Size, on one booking or one fund: 5,000 payers (2 s), 4,800 moves that each issue a credit, and one
  promotion spread over 5,000 bookings (under 1 s each). 50,000 cancellations take under 2 s.

### Bugs
1. **The library says that a canceled booking owes its whole fare and taxes again.**
   - Input: `history.replay` of examples/taxes.json, where MED is paid in full. Apply
     `:cancel(Cancel { booking: "MED" })` on 2027-03-02, which refunds 2,340 with no penalty. Then ask
     `account.amount_due("MED")` and `account.taxes_due("MED")`.
   - Right answer: 0 and 0, or a refusal. README.md says that these give "what's due", and NOTES.md
     says that a cancellation "bills nothing more". The account itself refuses any payment on MED.
   - What it did: it answered 2000.00 and 340.00, where both were 0.00 before the cancellation. In
     examples/rebooked.json as it stands, `amount_due("ALASKA")` is 1800.00, though Ann canceled that
     and paid its penalty. A caller who adds up what a party owes would bill them for canceled trips.
     The command doesn't print these figures.

### For the owner to decide
In each, Ann's booking B has a fare of 2,000 and sails 2027-09-01, on a ladder from
examples/rebooked.json. These are numbered on from the first review's.

4. **Of two payers, the one who paid last can bear the whole penalty.** README.md and question 7 say
   that "the money that was there first bears it". Ben pays 1,000 toward B, on "standard", on 2027-01-08.
   On 2027-02-01, Ann adds 1,000 from a refundable credit of her own.
   `quote-cancel B --on 2027-07-03` charges Ann all 1,000, and gives Ben 1,000 in cash. That follows the
   order under "Other rules" in NOTES.md, so the two passages disagree. It also goes beyond question 6:
   if B is Ben's, he can swap Ann in that day, add her non-refundable, non-transferable credit and cancel.
   He gets 1,000 in cash, where he'd have had nothing.
5. **The library calls money refundable when the ladder has already made it credit-only.** B is on
   "saver", and is paid in full. `account.refundable(:booking("B"))` lists all 2,000, and its balance in
   `account.ledger.funds` has the kind `:refundable`. Canceling returns no cash. The statement and quotes
   get this right, but README.md sends callers to those balances without a warning.
6. **An unpaid fare drops out of the statement after the sailing day.** B has taxes of 300, and Ann has
   paid only 300, toward the fare. On 2027-09-02 the statement says "sailed", and that 300 of taxes is
   due. It no longer mentions the 1,700 of fare that was never paid. Question 14 covers only taxes.
