# Notes

## Open questions
None. The owner has decided questions 1 to 15, which are at the end.

## Rules that must always hold
1. Promotional credit never turns into cash, however often it's renewed. Over a whole history, it
   makes no difference to how much paid money comes back.
2. Moving to another sailing, or swapping the guest, never erases a penalty already reached, unless
   the line canceled the trip.
3. Every cent paid is traceable to a booking, credit, refund or penalty.
4. Money keeps its owner, expiry and restrictions, however often it's rebooked. Only the line's
   cancellation gives it more time, and no renewal changes who may use it, or on which ladders.
5. What the agent is quoted is what the guest gets, and if nothing else happens, no figure in a quote
   gets worse before a day that the quote names.
6. An event that's refused changes nothing.
7. Money never leaves a refund or a penalty.
8. Promotional money that leaves a trip which the line canceled can be used at least until the new
   date, which is the day on which a new credit issued then would expire.
9. Every cent of tax money is on the booking that it was paid for, or was refunded in cash to its
   payer. No other money ever becomes tax money.
10. A booking never holds more tax money than its taxes, and a canceled one holds none.
11. Taxes make no difference to what happens to fare money: its penalties, credits and refunds are as
    they'd be without them.
12. A promotion is never on a booking whose sailing or ladder it doesn't allow.
13. A move that no promotion would have stopped does just the same with `leave_promotions` as without.
14. Nothing is due on a canceled booking, or on a trip that the line canceled until it's moved.
15. The library and the statement agree on what's due and what's refundable.

## Other rules
- A ladder's penalty is rounded down to the cent, and is at most the fare of the sailing that it's
  reached on. Once it travels, it can be more than the new fare, and a statement shows it in full.
- A cancellation takes a penalty only from the fare money that the booking holds, and bills nothing more.
- Fares and penalties use non-refundable money first, then refundable money, then promotions. Within
  each, the earliest "use by" day goes first, and then the payment that first reached the booking,
  whoever paid it. Of one payment's parts, non-refundable goes before locked, and then by the credit's
  name.
- A move to a cheaper fare gives the surplus back. If the penalty is more than the new fare, the
  difference is first charged from that surplus, and only the rest travels. What a promotion pays of
  it isn't asked of promotions again, but still travels for paid money.
- A move during a credit-only step locks the fare money that's on the booking, and not later payments.
  Only the line's cancellation of that booking unlocks it.
- A new credit lasts, and is transferable, as the ladder of the sailing that's being left says.
- Money from a credit goes back to that same credit, unless it's refunded or renewed. If the credit
  has expired meanwhile, its non-refundable and promotional money is lost, and stays listed under it.
- A promotion whose `sail_by` comes before its `expires` has expired once that day has passed.
- When money leaves a trip that the line canceled, paid money gets a credit that lasts at least as
  long as a new one, with its old restrictions.
- Promotional money that leaves such a trip, by a cancellation, as a move's surplus or by being left
  behind, goes back to its credit if that can be used until the new date. Otherwise it's renewed in a
  new promotional credit, whose expiry, and sail-by date if it has one, are each the later of the old
  date and the new date.
- Only the money that leaves is renewed. What's in the old credit, or stays on the booking, isn't.
- A move's quote lists the renewals that it gives up in order of the credits' names, compared as text, so
  FCC-B-10 comes before FCC-B-2. It leaves out a credit's refundable money, which would come back in cash.
- A renewed promotion is numbered after the credits that the same event issues for paid money, and
  never shares one with it. Promotions that one event renews with the same owner and terms share a
  credit, in whatever order they list their ladders.
- A credit with both kinds of paid money spends the non-refundable first.
- A swap is refused if any credit on the booking doesn't allow the new guest. A move is refused if one
  doesn't allow the new trip, unless it's a promotion and the move has `leave_promotions`.
- Such a move takes all of that promotion off the booking, even if its renewal would allow the new
  trip. The other money is kept, charged or returned just as if that promotion weren't there.
- A promotion that's left behind is charged only what the penalty exceeds all the other fare money by,
  whatever their "use by" days (question 15). It's listed, and its renewal is numbered, in its usual
  turn among the promotions.
- A booking can't hold more fare money than its fare. It can be changed through its sailing day. After
  that, the only change is a `set_taxes` that doesn't raise its taxes.
- A trip that the line canceled takes no payments, swaps or `set_taxes` until it's moved. Its tax money
  stays on it until the guest moves or cancels.
- A payment is refused whole if its `taxes` exceeds its `amount`, or if either part exceeds what's due
  for that part. Credit pays only the fare.
- The refusal for paying or redeeming too much gives both amounts due if the booking has taxes, or if
  the payment has a part for taxes.
- Tax money beyond a booking's taxes comes back in cash at once, after a move or `set_taxes`, and all
  of it does when the guest cancels. The last paid goes first, and a receipt lists it after fare money.
- A statement gives a booking's taxes unless they're 0, and what's due on them unless the guest or the
  line has canceled. Its totals have a column for taxes once any tax money has been paid.
- After the sailing day, a statement goes on showing an unpaid fare as due, though it can't be paid.
- Names are compared exactly, so Ann and ann are two people. No two payments or promotions share an id.
- A day is worse for a quote if the penalty or the "no longer refundable" figure is higher, or if any
  one person's money, taken credit by credit, comes back less in cash, less refundable or less usable,
  or is charged more. It isn't worse just because canceling instead of moving would renew more by then.
- A statement, trace or quote for a day before the history's last event is refused, and so is asking
  what's refundable on such a day.
- Only money on a booking or in a credit is called refundable, and not what's been refunded or charged.
  A booking or credit that doesn't exist has none.

### Decided by the owner
1. **Paid money pays a penalty first,** and promotional credit only when that runs out. The other
   order would turn a promotion into the cash that it freed.
2. **A penalty travels as an amount, and in full,** even if it's more than the guest has paid so far,
   or more than the new fare.
3. **The line's cancellation forgives all that still travels with that booking,** even from its earlier
   sailings. It doesn't undo a penalty that was already charged, or make an earlier non-refundable
   credit refundable.
4. **After a guest swap, the money is still its payer's.** The penalty stays with the booking.
5. **A promotion that's charged at a move doesn't lower the penalty on later payments.** So a guest can
   lose the promotion and also pay the whole penalty in money. The move's quote warns of it, and the
   other ways undo a penalty or free cash.
6. **A non-refundable credit may pay a penalty in place of cash,** even if it's added just before
   canceling. It's the guest's own paid money, and she never gets more cash than she had as refundable
   money.
7. **Two payers don't share a penalty.** Their money bears it in the order under "Other rules", whoever
   owns it. So credit that's added later can bear it, and spare another payer's cash.
8. **A refundable credit keeps its expiry on a credit-only fare,** so canceling after that date loses
   all of it. The quote gives the day.
9. **A promotion gets more time when the line cancels,** as the rules above say.
10. **A penalty that travels isn't charged if the guest sails.** Only a cancellation charges it, or a
    move whose fare can't hold it. For a move that leaves a promotion behind, see question 15.
11. **Of two promotions, the one with the earlier "use by" day is used first.** That's the earlier of
    its expiry and its sail-by date.
12. **Without `leave_promotions`, a move past a promotion's sail-by date is refused,** even if all of
    that promotion would leave as surplus, and even on a trip that the line canceled.
13. **A history that no longer adds up by newer rules is refused at that event,** and has to be
    corrected by hand. That happens if it spends money from a promotion's old credit that has now been
    renewed or charged, or names a credit whose number a renewal has taken.
14. **Taxes that are still due can't be paid after the sailing day,** since `set_taxes` is the one
    change allowed then. The statement goes on showing them as due.
15. **A promotion that's left behind doesn't come back whole if the penalty needs it.** It pays the part
    of the penalty that the booking's other fare money can't cover, and the rest comes back. Say a fare
    of 2,000 is paid with 100 and a promotion of 1,900, and the penalty is 1,000. If all 1,900 came
    back, moving and then canceling would cost 100 and not 1,000, which breaks rule 2. So the move
    charges 900, and the quote shows it. As with a cheaper fare, that's lost even if she sails, and
    question 5 applies.
