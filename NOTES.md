# Notes

## Open questions
SPEC.md is a brief, so these were decided without the owner.

1. **Which money pays a penalty?** Paid money does, and promotional credit only when that runs out.
   The other order would let a guest spend a promotion on the penalty and take the cash that it
   freed, which turns the promotion into cash.
2. **Does a penalty travel as an amount or as a percentage?** As an amount, and in full, even if it's
   more than the guest has paid so far.
3. **What does a cancellation by the line forgive?** All that still travels with that booking, even
   from its earlier sailings. It doesn't undo a penalty that was already charged, or make an earlier
   non-refundable credit refundable.
4. **Who gets the money after a guest swap?** Whoever paid it. The penalty stays with the booking.

## Rules that must always hold
1. Promotional credit never turns into cash.
2. Moving to another sailing, or swapping the guest, never erases a penalty already reached, unless
   the line canceled the trip.
3. Every cent paid is traceable to a booking, credit, refund or penalty.
4. Money keeps its owner, expiry and restrictions, however often it's rebooked.
5. What the agent is quoted is what the guest gets, and it doesn't get worse before the quoted day.
6. An event that's refused changes nothing.
