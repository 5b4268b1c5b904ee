# Notes

## Open questions
SPEC.md is a brief, so these were decided without the owner.

1. **Which money pays a penalty?** Paid money does, and promotional credit only when that runs out.
   The other order would let a guest spend a promotion on the penalty and take the cash that it
   freed, which turns the promotion into cash.
2. **Does a penalty travel as an amount or as a percentage?** As an amount, and in full, even if it's
   more than the guest has paid so far, or more than the new fare. Capping it at that fare would let
   two moves, to a cheap fare and back, erase it.
3. **What does a cancellation by the line forgive?** All that still travels with that booking, even
   from its earlier sailings. It doesn't undo a penalty that was already charged, or make an earlier
   non-refundable credit refundable.
4. **Who gets the money after a guest swap?** Whoever paid it. The penalty stays with the booking.
5. **Does a promotion that's charged at a move lower the penalty on later payments?** No, since the
   cash that it spared would be the promotion in another form. So a guest who moves to a cheap fare,
   pays more later and then cancels can lose the promotion and also pay the whole penalty in money.
   The kinder way is to give the promotion back then, but that would undo a penalty already charged.
6. **May a non-refundable credit pay a penalty in place of cash?** Yes, since it's paid money. So a
   guest who has paid 1,000 and owes 500 can add a credit of 500 just before canceling, and get all
   1,000 back in cash. Charging cash first, as with promotions, would stop that.
7. **Do two payers share a penalty?** No, it's taken in turn. If Ann and then Ben pay 1,000 each and the
   penalty is 1,000, Ann loses all of hers and Ben none. The other way is to split it in proportion.
8. **Does a refundable credit keep its expiry on a credit-only fare?** Yes, so canceling after that
   date loses all of it. Had the guest cashed it out and paid with the cash, she'd get a new credit.
   The other way is to give her a new one here too.
9. **Does a promotion get more time when the line cancels?** No. One that expired while it was on the
   booking is lost when the guest takes her money back. The other way is to renew it, like paid money.
10. **Is a penalty that travels ever charged if the guest sails?** No. A guest who owes the whole fare
    two days out can move to a later sailing and take it at no cost. The other way is to charge it at
    the move.
11. **Which of two promotions is used first?** The one whose `expires` is sooner, even if the other's
    `sail_by` ends it earlier, so the guest can get back the one with less time left. Going by the
    earlier date would be kinder, but would divide cancellations that are already recorded differently.

## Rules that must always hold
1. Promotional credit never turns into cash. Over a whole history, it makes no difference to how much
   paid money comes back.
2. Moving to another sailing, or swapping the guest, never erases a penalty already reached, unless
   the line canceled the trip.
3. Every cent paid is traceable to a booking, credit, refund or penalty.
4. Money keeps its owner, expiry and restrictions, however often it's rebooked. Only the line's
   cancellation gives it more time.
5. What the agent is quoted is what the guest gets, and it doesn't get worse before the quoted day.
6. An event that's refused changes nothing.
7. Money never leaves a refund or a penalty.

## Other rules
- A ladder's penalty is rounded down to the cent, and is at most the fare of the sailing that it's
  reached on. Once it travels, it can be more than the new fare, and a statement shows it in full.
- A cancellation takes a penalty only from what the booking holds, and bills nothing more.
- Fares and penalties use non-refundable money first, then refundable money, then promotions. Within
  each, what expires soonest goes first, and then the payment that first reached the booking, whoever
  paid it. Of one payment's parts, non-refundable goes before locked, and then by the credit's name.
- A move to a cheaper fare gives the surplus back. If the penalty is more than the new fare, the
  difference is first charged from that surplus, and only the rest travels. What a promotion pays of
  it isn't asked of promotions again, but still travels for paid money.
- A move during a credit-only step locks the money that's on the booking, and not later payments.
  Only the line's cancellation of that booking unlocks it.
- A new credit lasts, and is transferable, as the ladder of the sailing that's being left says.
- Money from a credit goes back to that same credit, unless it's refunded. If the credit has expired
  meanwhile, its non-refundable and promotional money is lost, and stays listed under it.
- A promotion whose `sail_by` comes before its `expires` has expired once that day has passed.
- When money leaves a trip that the line canceled, paid money gets a credit that lasts at least as
  long as a new one, with its old restrictions. A promotion keeps its expiry even then.
- A credit with both kinds of paid money spends the non-refundable first.
- A move or a swap is refused if any credit on the booking doesn't allow the new trip or guest.
- A booking can't hold more than its fare. It can be changed through its sailing day, and not after.
- A trip that the line canceled takes no payments or swaps until it's moved.
- Names are compared exactly, so Ann and ann are two people. No two payments or promotions share an id.
- A day is worse for a quote if the penalty is higher, or if any one person's money, taken credit by
  credit, comes back less in cash, less refundable or less usable, or is charged more.
- A statement, trace or quote for a day before the history's last event is refused.
