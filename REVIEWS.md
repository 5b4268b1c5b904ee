# Reviews

## 2027-01-08, after "Let a move leave a promotion behind"

No bug found. Three things are left for the owner, below.

Tried, through the built command:
- 5,000 random histories on random ladders, with promotions, taxes, swaps and the line's cancellations.
  The statement and the trace always added up to what came in, and no promotion was refunded.
- About 14,000 quotes on them. Each agreed with the statement after the real event, and was asked again
  for every day through its last: none got worse without warning. Moving and then canceling never beat
  canceling, and `--leave-promotions` changed no move that was allowed without it.
- Odd JSON (repeated, misspelled and null fields, fractions of a cent, a file cut short or given twice,
  other encodings), odd names and options, links, pipes and time zones.
- The largest amount, the ends of months, and the years 1 and 9999.
- Size: 100,000 bookings take about 1 s. A quote takes 6 s if one of them holds 100 promotions that
  expire on different days, and 8 s for a lone booking with 2,000 such promotions.

### For the owner to decide
In each, Ann's booking B has a fare of 2,000 on "standard", from examples/rebooked.json.

1. **A promotion that's left behind can be charged, though the ticket says that it comes back**
   (question 15 in NOTES.md). B sails 2027-09-01, and holds 100 of her money and a promotion of 1,900
   that's good for sailings through 2027-12-31.
   `quote-move B 2028-03-01 --leave-promotions --on 2027-07-03` charges 900 of the promotion. It stays
   lost even if she pays the 1,900 that day and sails, and she can't pay first, since nothing is due.
   In the ticket's own history, moving on 2027-08-18, paying the 50 and then canceling is charged 2,050
   on a fare of 2,000. The quote does show the charge.
2. **"Waiting doesn't make this worse" doesn't cover the line just above it.** B sails 2027-09-01 and is
   paid in full. `quote-move B 2027-04-15 --on 2027-01-08` says "Canceling right after would return
   2,000.00 in cash", and then that waiting doesn't make this worse. On 2027-03-20, the same request
   says "500.00 in credit", since the new sailing's ladder has begun. The move itself is no worse, but
   an agent could take rule 5 in NOTES.md to cover that figure too.
3. **After the line cancels, a move gives up the renewal of a credit, and the quote doesn't say so.** B
   sails 2028-03-01, and holds 1,000 from a non-refundable credit that expired on 2028-01-08. The line
   cancels on 2028-02-20. The next day, `quote-cancel B` returns the 1,000 in a credit that lasts until
   2029-02-21. `quote-move B 2028-10-01` shows no penalty, and says only "Canceling right after would
   return nothing". That follows NOTES.md ("Only the money that leaves is renewed"), but nothing tells
   the agent why, or that canceling and booking again would keep the guest's paid money safe.

### What's called proved
In a scratch copy, `stet prove` passed with all six of these slips at once. README.md now says that
each of those jobs is only tested.
- The line's cancellation doesn't mark the trip as canceled, so nothing is renewed.
- The guest's cancellation leaves the booking open.
- A new credit for money that was paid directly expires at once, and is transferable.
- `redeem` moves at most 1.00.
- `cash_out` leaves one amount of its receipt in the credit.
- A new account drops the steps of its ladders.
