// Checks what a quote says besides its receipt: what would follow a move, and when things get
// worse.
import server/scenarios
import ../cruise/written { History, book, cancel, move, pay, promotion, rebooked_example, redeem }
import ../main { refused, run }

test "a quote to move says what's due, what's locked, or why it's refused" with scenarios {
  late = run(rebooked_example(), "quote-move CARIB 2027-12-04 --fare 3400 --on 2027-07-20").stdout
  expect late.contains("\n400.00 would be due")
    and late.contains("\n1,700.00 is no longer refundable")

  restricted = History([
    book(),
    promotion("COMEBACK", 200, expires: "2027-01-31", only_ladder: "standard"),
    redeem("COMEBACK", 200),
  ])
  expect run(restricted, "quote-move B 2027-12-04 --ladder saver --on 2027-01-08")
    == refused("credit COMEBACK isn't good for saver fares")
}

test "a quote points out cash that's waiting in a credit" with scenarios {
  history = rebooked_example()
    .then([cancel("CARIB", as_credit: true), book("MED", fare: 900, guest: "Ben")])
  expect run(history, "quote-cancel MED --on 2027-01-08").stdout.lines() == [
    "Canceling MED on 2027-01-08 returns nothing.",
    "",
    "Waiting doesn't make this worse.",
    "The last day to do it is 2027-09-01.",
    "Apart from this, Ben can cash out 1,700.00 from credit FCC-CARIB-1 at any time.",
  ]
}

test "a quote explains a worse day that its totals don't show" with scenarios {
  history = History([
    book(sails: "2027-06-01", fare: 4000),
    pay("P1", 500),
    // FCC-A-1 is refundable, and FCC-S-1 isn't.
    book("A", sails: "2027-12-01", fare: 3000),
    pay("P2", 3000, booking: "A"),
    cancel("A", as_credit: true),
    book("S", sails: "2027-12-01", fare: 600, ladder: "saver", on: "2027-01-09"),
    pay("P3", 600, booking: "S", on: "2027-01-09"),
    cancel("S", on: "2027-01-09"),
    // A penalty of 500 travels with C, which then gets money from both.
    book("C", sails: "2027-04-01", on: "2027-01-09"),
    move("C", sails: "2027-09-01", fare: 650, on: "2027-01-09"),
    redeem("FCC-A-1", 150, booking: "C", on: "2027-01-09"),
    redeem("FCC-S-1", 500, booking: "C", on: "2027-01-09"),
  ])
  lines = run(history, "quote-cancel C --as-credit --on 2027-01-09").stdout.lines()
  expect lines[2].contains("150.00  Ann's P2  refundable credit FCC-A-1")
  expect lines[4..] == [
    "Waiting makes this worse from 2027-08-02:",
    "  From        Cash  Credit  Expired  Penalty  No longer refundable",
    "  2027-01-09  0.00  150.00     0.00   500.00                  0.00",
    "  2027-08-02  0.00  150.00     0.00   500.00                  0.00",
    "  2027-08-18  0.00    0.00     0.00   650.00                  0.00",
    "From 2027-08-02 the totals stay the same, but other money pays the penalty:",
    "  150.00  Ann's P2  penalty",
    "  350.00  Ann's P3  penalty",
    "  150.00  Ann's P3  non-refundable credit FCC-S-1 (use by 2028-01-09, not transferable)",
    "The last day to do it is 2027-09-01.",
    "Apart from this, Ann can cash out 2,850.00 from credit FCC-A-1 at any time.",
  ]
}

test "a quote to move says when canceling would get worse after it" with scenarios {
  history = History([book(), pay("P", 2000)])
  expect run(history, "quote-move B 2027-04-15 --on 2027-01-08").stdout.lines() == [
    "Moving B to the 2027-04-15 sailing on 2027-01-08 returns nothing.",
    "Canceling right after would return 2,000.00 in cash.",
    "After this move, canceling gets worse from 2027-01-15.",
    "",
    "Waiting doesn't make the move itself worse.",
    "The last day to do it is 2027-04-15.",
  ]
}

test "a step that asks no more than the penalty that travels isn't a worse day" with scenarios {
  history = History([book(), pay("P", 2000)])
  moving = "quote-move B 2028-03-01"
  expect run(history, "{moving} --on 2027-01-08").stdout.lines()[2..5] == [
    "After this move, canceling gets worse from 2027-12-02.",
    "",
    "Waiting makes this worse from 2027-06-03:",
  ]
  expect run(history, "{moving} --on 2027-07-03").stdout.lines()[3..6] == [
    "After this move, canceling gets worse from 2028-01-31.",
    "",
    "Waiting makes this worse from 2027-08-02:",
  ]
  expect run(history, "{moving} --on 2027-08-18").stdout.lines()[3..] == [
    "Canceling right after would return nothing.",
    "",
    "Waiting doesn't make the move itself worse.",
    "The last day to do it is 2027-09-01.",
  ]
}
