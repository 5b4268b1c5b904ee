# Notes

## Open questions
None.

## Rules that must always hold
1. Promotional credit never turns into cash, however often it's renewed. Over a whole history, it
   makes no difference to how much paid money comes back.
2. Moving to another sailing, or swapping the guest, never erases a penalty already reached, unless
   the line canceled the trip.
3. Every cent paid is traceable to a booking, credit, refund or penalty, and money never leaves a refund
   or a penalty.
4. Money keeps its owner, expiry and restrictions, however often it's rebooked and whoever sails. Only
   the line's cancellation gives it more time, and no renewal changes who may use it, or on which ladders.
5. Promotional money that leaves a trip which the line canceled can be used at least until the new
   date, which is the day on which a new credit issued then would expire.
6. A promotion is never on a booking whose sailing or ladder it doesn't allow.
7. A move that no promotion would have stopped does just the same with `leave_promotions` as without.
8. Every cent of tax money is on the booking that it was paid for, or was refunded in cash to its
   payer, and no other money ever becomes tax money. A booking never holds more of it than its taxes, and
   a canceled one holds none.
9. Taxes make no difference to what happens to fare money: its penalties, credits and refunds are as
   they'd be without them.
10. What the agent is quoted is what the guest gets, and if nothing else happens, no figure in a quote
    gets worse before a day that the quote names.
11. Nothing is due on a canceled booking, or on a trip that the line canceled until it's moved.
12. The library and the statement agree on what's due and what's refundable.
13. An event that's refused changes nothing.

## Other rules
These are the rules that neither SPEC.md nor README.md gives.

### The order in which money is used
- Fares and penalties use non-refundable money first, then refundable money, then promotions, whoever
  owns it. Within each, the earliest "use by" day goes first, and then the payment that first reached the
  booking. Of one payment's parts, non-refundable goes before locked, and then by the credit's name.
  - Promotions come last because any other order would turn one into the cash that it freed.
  - So a non-refundable credit can pay a penalty in place of cash, even another payer's, and even if it's
    added just before canceling. That's allowed because it's paid money, and nobody gets more cash than
    they had as refundable money.
- A credit with both kinds of paid money spends the non-refundable first.

### Penalties
- A ladder's penalty is rounded down to the cent, and is at most the fare of the sailing that it's
  reached on. It travels as an amount, and a statement shows it in full, even if it's more than the guest
  has paid so far, or more than the new fare.
- A cancellation takes a penalty only from the fare money that the booking holds, and bills nothing more.
  A penalty that travels isn't charged if the guest sails.
- A move to a cheaper fare gives the surplus back. If the penalty is more than the new fare, the
  difference is first charged from that surplus, and only the rest travels. What any move charges is lost
  even if the guest sails.
- What a promotion pays of a penalty at a move isn't asked of promotions again, but still travels for
  paid money. So a guest can lose the promotion and also pay the whole penalty in money, and the move's
  quote warns of it. Any other rule would undo a penalty or free cash.
- A move during a credit-only step locks the fare money that's on the booking, and not later payments.

### Credits
- A new credit lasts, and is transferable, as the ladder of the sailing that's being left says.
- A credit's "use by" day is the earlier of its expiry and its sail-by date. It has expired once that
  day has passed.
- Money from a credit goes back to that same credit, unless it's refunded or renewed. If the credit has
  expired meanwhile, its non-refundable and promotional money is lost, and stays listed under it. That
  includes money that was refundable until it went on a credit-only fare, and the quote gives the day.
- A swap is refused if any credit on the booking doesn't allow the new guest. A move is refused if one
  doesn't allow the new trip, unless it's a promotion and the move has `leave_promotions`. That's so even
  if all of the credit's money would leave as surplus, and even on a trip that the line canceled.

### When the line cancels
- The line's cancellation forgives all of the penalty that still travels with that booking, even from
  its earlier sailings, and it alone unlocks the booking's locked money. It doesn't undo a penalty that
  was already charged, or make an earlier non-refundable credit refundable.
- The trip takes no payments, swaps or `set_taxes` until it's moved. Its tax money stays on it until the
  guest moves or cancels.
- Money from a credit that leaves the trip as credit, by a cancellation, as a move's surplus or by being
  left behind, goes back to its credit if that can be used until the new date. Otherwise it's renewed in
  a new credit, whose expiry, and sail-by date if it has one, are each the later of the old date and the
  new date. That goes for paid money as well as promotions, but not for what's still in the old credit.
- A renewed promotion is numbered after the credits that the same event issues for paid money, and
  never shares one with it. Promotions that one event renews with the same owner and terms share a
  credit, in whatever order they list their ladders.

### Leaving a promotion behind
- The move takes all of that promotion off the booking, even if its renewal would allow the new trip.
  The other money is kept, charged or returned just as if that promotion weren't there.
- The promotion is charged only after all the other fare money is counted, whatever their "use by" days.
  But it's listed, and its renewal is numbered, in its usual turn among the promotions.
- It can't always come back whole, since that could erase a penalty. Say a fare of 2,000 is paid with 100
  and a promotion of 1,900, and the penalty is 1,000. If all 1,900 came back, moving and then canceling
  would cost 100 and not 1,000. So the move charges 900.

### What's refused
- A payment is refused whole if its `taxes` exceeds its `amount`, or if either part exceeds what's due
  for that part, so a booking never holds more fare money than its fare. The refusal for paying or
  redeeming too much gives both amounts due if the booking has taxes, or if the payment has a part for taxes.
- A booking can be changed through its sailing day. After that, the only change is a `set_taxes` that
  doesn't raise its taxes. So an unpaid fare or unpaid taxes can no longer be paid, though a statement
  goes on showing them as due.
- Names are compared exactly, so Ann and ann are two people. No two payments or promotions share an id.
- A statement, trace or quote for a day before the history's last event is refused, and so is asking
  what's refundable on such a day.
- A history that was written under older rules, and no longer adds up, is refused at that event and has
  to be corrected by hand. That happens if it spends money from a promotion's old credit that has now
  been renewed or charged, or names a credit whose number a renewal has taken.

### Quotes, receipts and statements
- A day is worse for a quote if the penalty or the "no longer refundable" figure is higher, or if any
  one person's money, taken credit by credit, comes back less in cash, less refundable or less usable,
  or is charged more. It isn't worse just because canceling instead of moving would renew more by then.
- A move's quote lists the renewals that it gives up in order of the credits' names, compared as text, so
  FCC-B-10 comes before FCC-B-2. It leaves out a credit's refundable money, which would come back in cash.
- A receipt lists tax money after fare money.
- A statement gives a booking's taxes unless they're 0, and what's due on them unless the guest or the
  line has canceled. Its totals have a column for taxes once any tax money has been paid.
- Only money on a booking or in a credit is called refundable, and not what's been refunded or charged.
  A booking or credit that doesn't exist has none.
