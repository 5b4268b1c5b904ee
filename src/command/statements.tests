// Checks what a statement says of money as time passes.
import server/scenarios
import ../cruise/written { History, book, cancel, line_cancel, move, pay, rebooked_example }
import ../main { refused, run }

test "a statement doesn't call money refundable once it's too late" with scenarios {
  expect run(rebooked_example(), "statement --on 2027-07-15").stdout
    .contains("AMEX-2    no longer refundable")
  expect run(rebooked_example(), "statement --on 2027-08-15").stdout.contains("AMEX-2    spent")
}

test "an expired credit is lost, apart from its refundable money" with scenarios {
  history = rebooked_example().then([cancel("CARIB", as_credit: true)])
  printed = run(history, "statement --on 2029-01-01").stdout
  expect printed.contains("Credit FCC-CARIB-1 for Ben: expired 2028-01-08, not transferable\n")
  expect printed.contains("In credits               1,700.00         0.00\n")
  expect printed.contains("Lost in expired credits    350.00       200.00\n")
}

test "an unpaid fare is still due after the sailing, but can't be paid" with scenarios {
  after_sailing = "statement --on 2027-09-02"
  heading = "Booking B for Ann, standard fare of 2,000.00: sailed 2027-09-01"
  taxed = History([book(taxes: 300), pay("P", 300)])
  expect run(taxed, after_sailing).stdout.lines()[2..4]
    == ["{heading}, 1,700.00 due on the fare", "  Taxes are 300.00, with 300.00 due."]
  expect run(taxed.then([pay("Q", 1700, on: "2027-09-02")]), after_sailing)
    == refused("events[2], on 2027-09-02: the ship sailed on 2027-09-01")

  untaxed = History([book(), pay("P", 300)])
  expect run(untaxed, after_sailing).stdout.lines()[2] == "{heading}, 1,700.00 due"

  paid_in_full = History([book(), pay("P", 2000)])
  expect run(paid_in_full, after_sailing).stdout.lines()[2] == heading
}

test "a penalty that traveled isn't charged once the guest has sailed" with scenarios {
  history = History([book(), pay("P", 2000), move(sails: "2028-03-01", on: "2027-07-03")])
  expect run(history, "statement --on 2028-03-02").stdout.lines()[2..] == [
    "Booking B for Ann, standard fare of 2,000.00: sailed 2028-03-01",
    "  Moved on 2027-07-03 from the 2027-09-01 sailing, where the penalty was 1,000.00.",
    "  2,000.00  Ann's P  spent",
    "",
    "                               Paid  Promotional",
    "  On bookings              2,000.00         0.00",
    "  In credits                   0.00         0.00",
    "  Lost in expired credits      0.00         0.00",
    "  Refunded                     0.00         0.00",
    "  Penalties                    0.00         0.00",
    "  Total                    2,000.00         0.00",
  ]
  expect run(history, "quote-cancel B --on 2028-03-02") == refused("the ship sailed on 2028-03-01")
}

test "money on a trip that the line canceled is still refundable after its sailing day"
    with scenarios {
  history = History([book(taxes: 300), pay("P", 2300, taxes: 300), line_cancel(on: "2027-08-20")])
  expect run(history, "statement --on 2027-10-01").stdout.lines()[2..7] == [
    "Booking B for Ann, standard fare of 2,000.00: the line canceled the 2027-09-01 sailing, so it's free to move or cancel",
    "  Taxes are 300.00.",
    "  2,000.00  Ann's P  refundable",
    "    300.00  Ann's P  taxes",
    "",
  ]
}

test "a history with no events has no money, and nothing to quote" with scenarios {
  empty = History([])
  expect run(empty, "statement --on 2027-01-08").stdout.lines() == [
    "Statement on 2027-01-08",
    "",
    "                           Paid  Promotional",
    "  On bookings              0.00         0.00",
    "  In credits               0.00         0.00",
    "  Lost in expired credits  0.00         0.00",
    "  Refunded                 0.00         0.00",
    "  Penalties                0.00         0.00",
    "  Total                    0.00         0.00",
  ]
  expect run(empty, "trace --on 2027-01-08").stdout == "Trace on 2027-01-08\n"
  expect run(empty, "quote-cancel B --on 2027-01-08") == refused("there is no booking B")
}
