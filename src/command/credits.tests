// Checks how long a credit lasts, and whom it can pay for.
import server/scenarios
import ../cruise/written { History, book, cancel, pay, promotion, redeem }
import ../main { refused, run }

test "a year's credit from a leap day lasts through the next February" with scenarios {
  history = History([book(sails: "2028-09-01", ladder: "saver"), pay("P", 2000)])
  expect run(history, "quote-cancel B --on 2028-02-29").stdout.lines()[..3] == [
    "Canceling B on 2028-02-29 returns 1,900.00 in credit.",
    "    100.00  Ann's P  penalty",
    "  1,900.00  Ann's P  non-refundable credit FCC-B-1 (use by 2029-02-28, not transferable)",
  ]
}

test "a promotion for ann pays for Ann only if it's transferable" with scenarios {
  personal =
    History([book(), promotion("G", 100, expires: "2027-12-31", owner: "ann"), redeem("G", 100)])
  expect run(personal, "quote-cancel B --on 2027-01-08")
    == refused("events[2], on 2027-01-08: credit G can only pay for ann")

  transferable = History([
    book(),
    promotion("G", 100, expires: "2027-12-31", transferable: true, owner: "ann"),
    redeem("G", 100),
  ])
  expect run(transferable, "quote-cancel B --on 2027-01-08").stdout.lines()[1]
    == "  100.00  ann's G  promotional credit G (use by 2027-12-31, transferable)"
}

test "a refundable credit keeps its expiry on a credit-only fare" with scenarios {
  history = History([
    book("A"),
    pay("P", 2000, booking: "A"),
    cancel("A", as_credit: true),
    book(sails: "2028-09-01", ladder: "saver"),
    redeem("FCC-A-1", 2000),
  ])
  expect run(history, "quote-cancel B --on 2027-01-08").stdout.lines() == [
    "Canceling B on 2027-01-08 returns 1,900.00 in credit.",
    "    100.00  Ann's P  penalty",
    "  1,900.00  Ann's P  non-refundable credit FCC-A-1 (use by 2028-01-08, not transferable)",
    "",
    "Waiting makes this worse from 2028-01-09:",
    "  From        Cash    Credit   Expired   Penalty  No longer refundable",
    "  2027-01-08  0.00  1,900.00      0.00    100.00              1,900.00",
    "  2028-01-09  0.00      0.00  1,900.00    100.00                  0.00",
    "  2028-07-03  0.00      0.00      0.00  2,000.00                  0.00",
    "The last day to do it is 2028-09-01.",
  ]
}
