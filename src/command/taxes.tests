// Checks that the command keeps taxes apart from the fare.
import server/scenarios
import ../cruise/written {
  History, book, cancel, line_cancel, pay, promotion, redeem, set_taxes, swap_guest,
}
import ../main { refused, run }

fn paid_in_full() -> History { History([book(taxes: 300), pay("P", 2300, taxes: 300)]) }

test "a payment that doesn't fit the fare and the taxes is refused" with scenarios {
  both_due = "events[1], on 2027-01-08: only 2,000.00 is due on the fare, and 300.00 on taxes"
  (payment, reason) = each(
    (pay("P", 2300), both_due),
    (pay("P", 400, taxes: 300.01), both_due),
    (
      pay("P", 100, taxes: 200),
      "events[1], on 2027-01-08: the part for taxes is more than the whole payment of 100.00",
    ),
    (pay("P", 100, taxes: -1), `"events[1].taxes": can't be negative`),
  )
  expect run(History([book(taxes: 300), payment]), "statement --on 2027-01-08") == refused(reason)
}

test "once the fare is paid, only tax money is accepted" with scenarios {
  fare_paid = History([book(taxes: 300), pay("P", 2000)])
  printed = run(fare_paid, "statement --on 2027-01-08").stdout
  expect printed.contains(" 0.00 due on the fare\n  Taxes are 300.00, with 300.00 due.\n")
  expect printed.contains(" Paid  Promotional\n")

  by_credit = fare_paid.then([promotion("G", 300, expires: "2027-12-31"), redeem("G", 300)])
  expect run(by_credit, "statement --on 2027-01-08")
    == refused("events[3], on 2027-01-08: only 0.00 is due on the fare, and 300.00 on taxes")

  by_payment = fare_paid.then([pay("Q", 300, taxes: 300)])
  expect run(by_payment, "statement --on 2027-01-08").stdout
    .contains("Taxes are 300.00, with 0.00 due.\n")
}

test "a saver fare returns its tax money in cash, and its credit can't pay the next taxes"
    with scenarios {
  saver = History([
    book(ladder: "saver", taxes: 300),
    pay("P", 1800, taxes: 300),
    promotion("G", 500, expires: "2027-12-31"),
    redeem("G", 500),
  ])
  expect run(saver, "quote-cancel B --on 2027-01-08").stdout.lines()[1..5] == [
    "    100.00  Ann's P  penalty",
    "  1,400.00  Ann's P  non-refundable credit FCC-B-1 (use by 2028-01-08, not transferable)",
    "    500.00  Ann's G  promotional credit G (use by 2027-12-31, not transferable)",
    "    300.00  Ann's P  cash (taxes)",
  ]

  rebooked = saver.then([cancel(), book("C", sails: "2027-12-01", fare: 1000, taxes: 250)])
  too_much = rebooked.then([redeem("FCC-B-1", 1000.01, booking: "C")])
  expect run(too_much, "statement --on 2027-01-08")
    == refused("events[6], on 2027-01-08: only 1,000.00 is due on the fare, and 250.00 on taxes")

  fare_paid = rebooked.then([redeem("FCC-B-1", 1000, booking: "C")])
  printed = run(fare_paid, "statement --on 2027-01-08").stdout
  expect printed.contains(" 0.00 due on the fare\n  Taxes are 250.00, with 250.00 due.\n")
  expect printed.contains("\n  400.00  Ann's P  non-refundable\n")
}

test "a quote's cash includes tax money on every day" with scenarios {
  expect run(paid_in_full(), "quote-cancel B --on 2027-01-08").stdout.lines() == [
    "Canceling B on 2027-01-08 returns 2,300.00 in cash.",
    "  2,000.00  Ann's P  cash",
    "    300.00  Ann's P  cash (taxes)",
    "",
    "Waiting makes this worse from 2027-06-03:",
    "  From            Cash  Credit  Expired   Penalty  No longer refundable",
    "  2027-01-08  2,300.00    0.00     0.00      0.00                  0.00",
    "  2027-06-03  1,800.00    0.00     0.00    500.00                  0.00",
    "  2027-07-03  1,300.00    0.00     0.00  1,000.00                  0.00",
    "  2027-08-02    300.00  500.00     0.00  1,500.00                500.00",
    "  2027-08-18    300.00    0.00     0.00  2,000.00                  0.00",
    "The last day to do it is 2027-09-01.",
  ]
  expect run(paid_in_full(), "quote-cancel B --as-credit --on 2027-01-08").stdout.lines()[..3] == [
    "Canceling B on 2027-01-08 returns 300.00 in cash and 2,000.00 in credit.",
    "  2,000.00  Ann's P  refundable credit FCC-B-1 (use by 2028-01-08, not transferable)",
    "    300.00  Ann's P  cash (taxes)",
  ]
}

test "a quote to move to lower taxes returns the last paid first" with scenarios {
  history =
    History([book(taxes: 300), pay("P", 2200, taxes: 200), pay("Q", 100, taxes: 100, payer: "Ben")])
  expect run(history, "quote-move B 2028-03-01 --taxes 150 --on 2027-08-02").stdout.lines()[..8]
    == [
      "Moving B to the 2028-03-01 sailing on 2027-08-02 returns 150.00 in cash.",
      "  100.00  Ben's Q  cash (taxes)",
      "   50.00  Ann's P  cash (taxes)",
      "A penalty of 1,500.00 travels with it.",
      "2,000.00 is no longer refundable, and moving won't change that.",
      "Canceling right after would return 150.00 in cash and 500.00 in credit.",
      "After this move, canceling gets worse from 2028-02-16.",
      "",
    ]
}

test "a quote to move says what's due on taxes, whatever the fare has over" with scenarios {
  moving = "quote-move B 2028-03-01 --fare 1500 --taxes 400"
  expect run(paid_in_full(), "{moving} --on 2027-01-08").stdout.lines()[..6] == [
    "Moving B to the 2028-03-01 sailing on 2027-01-08 returns 500.00 in cash.",
    "  500.00  Ann's P  cash",
    "100.00 would be due on taxes.",
    "Canceling right after would return 1,800.00 in cash.",
    "After this move, canceling gets worse from 2027-12-02.",
    "",
  ]
  expect run(paid_in_full(), "{moving} --on 2027-08-18").stdout.lines()[..7] == [
    "Moving B to the 2028-03-01 sailing on 2027-08-18 returns nothing.",
    "  500.00  Ann's P  penalty",
    "A penalty of 1,500.00 travels with it.",
    "1,500.00 is no longer refundable, and moving won't change that.",
    "100.00 would be due on taxes.",
    "Canceling right after would return 300.00 in cash.",
    "",
  ]
  expect run(paid_in_full(), "quote-move B 2028-03-01 --taxes=-1 --on 2027-01-08").exit_code == 2
}

// Ann paid, Ben is now the guest, and the line has canceled.
fn swapped_and_line_canceled() -> History {
  paid_in_full().then([swap_guest("Ben", on: "2027-03-01"), line_cancel(on: "2027-08-20")])
}

test "after the line cancels, tax money moves along or goes back to its payer" with scenarios {
  history = swapped_and_line_canceled()
  expect run(history, "quote-move B 2028-03-01 --on 2027-08-20").stdout.lines()[..4] == [
    "Moving B to the 2028-03-01 sailing on 2027-08-20 returns nothing.",
    "Canceling right after would return 2,300.00 in cash.",
    "After this move, canceling gets worse from 2027-12-02.",
    "",
  ]
  expect run(history, "quote-cancel B --as-credit --on 2027-08-20").stdout.lines()[..3] == [
    "Canceling B on 2027-08-20 returns 300.00 in cash and 2,000.00 in credit.",
    "  2,000.00  Ann's P  refundable credit FCC-B-1 (use by 2028-08-20, not transferable)",
    "    300.00  Ann's P  cash (taxes)",
  ]
}

test "the line's cancellation returns no tax money, and ends changes to the taxes" with scenarios {
  (history, on) = (swapped_and_line_canceled(), "2027-08-20")
  expect run(history, "statement --on {on}").stdout
    .contains("On bookings              2,000.00  300.00 ")
  expect run(history.then([set_taxes(0, on)]), "statement --on {on}") == refused(
    "events[4], on 2027-08-20: the line canceled this trip, so it can only be moved or canceled"
  )

  canceled = history.then([cancel(as_credit: true, on: on)])
  expect run(canceled.then([set_taxes(0, on)]), "statement --on {on}")
    == refused("events[5], on 2027-08-20: the booking is already canceled")
}

test "a statement keeps taxes apart from the fare, on the booking and once refunded"
    with scenarios {
  deposit = History([book(taxes: 300), pay("P", 400, taxes: 300)])
  expect run(deposit, "statement --on 2027-07-03").stdout.lines()[2..10] == [
    "Booking B for Ann, standard fare of 2,000.00: sails 2027-09-01, 1,900.00 due on the fare",
    "  Taxes are 300.00, with 0.00 due.",
    "  A penalty of 1,000.00 comes out before any fare money is returned.",
    "  100.00  Ann's P  refundable",
    "  300.00  Ann's P  taxes",
    "",
    "                             Paid   Taxes  Promotional",
    "  On bookings              100.00  300.00         0.00",
  ]

  canceled = deposit.then([cancel(on: "2027-07-03")])
  expect run(canceled, "statement --on 2027-07-03").stdout.lines()[2..] == [
    "Booking B for Ann, standard fare of 2,000.00: canceled",
    "  Taxes are 300.00.",
    "",
    "Refunded",
    "  300.00  Ann's P  taxes",
    "",
    "Penalty on B",
    "  100.00  Ann's P",
    "",
    "                             Paid   Taxes  Promotional",
    "  On bookings                0.00    0.00         0.00",
    "  In credits                 0.00    0.00         0.00",
    "  Lost in expired credits    0.00    0.00         0.00",
    "  Refunded                   0.00  300.00         0.00",
    "  Penalties                100.00    0.00         0.00",
    "  Total                    100.00  300.00         0.00",
  ]
}

test "taxes rise before the sailing, and come back after it" with scenarios {
  raised = paid_in_full().then([set_taxes(340, on: "2027-03-01")])
  for on in ["2027-03-01", "2027-09-05"] {
    expect run(raised, "statement --on {on}").stdout
      .contains("  Taxes are 340.00, with 40.00 due.\n")
  }

  lowered = raised.then([
    pay("Q", 40, taxes: 40, payer: "Ben", on: "2027-03-01"),
    set_taxes(280, on: "2027-09-05"),
  ])
  expect run(lowered, "statement --on 2027-09-05").stdout.lines()[2..10] == [
    "Booking B for Ann, standard fare of 2,000.00: sailed 2027-09-01",
    "  Taxes are 280.00, with 0.00 due.",
    "  2,000.00  Ann's P  spent",
    "    280.00  Ann's P  taxes",
    "",
    "Refunded",
    "  40.00  Ben's Q  taxes",
    "  20.00  Ann's P  taxes",
  ]

  raised_again = lowered.then([set_taxes(280.01, on: "2027-09-06")])
  expect run(raised_again, "statement --on 2027-09-06") == refused(
    "events[5], on 2027-09-06: the ship sailed on 2027-09-01, so the taxes can't go above 280.00"
  )

  waived = lowered.then([set_taxes(0, on: "2027-09-06")])
  expect run(waived, "statement --on 2027-09-06").stdout.lines()[3..8] == [
    "  2,000.00  Ann's P  spent",
    "",
    "Refunded",
    "   40.00  Ben's Q  taxes",
    "  300.00  Ann's P  taxes",
  ]
  expect run(waived, "trace --on 2027-09-06").stdout.lines()[2..] == [
    "Payment P: 2,300.00, owned by Ann",
    "  2027-01-08  2,000.00  into booking B",
    "  2027-01-08    300.00  into booking B (taxes)",
    "  2027-09-05     20.00  booking B -> refund (taxes)",
    "  2027-09-06    280.00  booking B -> refund (taxes)",
    "  now         2,000.00  booking B",
    "  now           300.00  refund (taxes)",
    "",
    "Payment Q: 40.00, owned by Ben",
    "  2027-03-01  40.00  into booking B (taxes)",
    "  2027-09-05  40.00  booking B -> refund (taxes)",
    "  now         40.00  refund (taxes)",
  ]
}
