// Checks what a statement says of money as time passes.
import server/scenarios
import ../cruise/written { History, book, cancel, pay, rebooked_example }
import ../main { refused, run }

test "a statement doesn't call money refundable once it's too late" with scenarios {
  expect run(rebooked_example(), "statement --on 2027-07-15").stdout
    .contains("AMEX-2    no longer refundable")
  expect run(rebooked_example(), "statement --on 2027-08-15").stdout.contains("AMEX-2    spent")
}

test "an expired credit is lost, apart from its refundable money" with scenarios {
  history = rebooked_example().then([cancel("CARIB", as_credit: true)])
  printed = run(history, "statement --on 2029-01-01").stdout
  expect printed.contains("Credit FCC-CARIB-1 for Ben: expired 2028-01-08, not transferable\n")
  expect printed.contains("In credits               1,700.00         0.00\n")
  expect printed.contains("Lost in expired credits    350.00       200.00\n")
}

test "an unpaid fare is still due after the sailing, but can't be paid" with scenarios {
  after_sailing = "statement --on 2027-09-02"
  heading = "Booking B for Ann, standard fare of 2,000.00: sailed 2027-09-01"
  taxed = History([book(taxes: 300), pay("P", 300)])
  expect run(taxed, after_sailing).stdout.lines()[2..4]
    == ["{heading}, 1,700.00 due on the fare", "  Taxes are 300.00, with 300.00 due."]
  expect run(taxed.then([pay("Q", 1700, on: "2027-09-02")]), after_sailing)
    == refused("events[2], on 2027-09-02: the ship sailed on 2027-09-01")

  untaxed = History([book(), pay("P", 300)])
  expect run(untaxed, after_sailing).stdout.lines()[2] == "{heading}, 1,700.00 due"

  paid_in_full = History([book(), pay("P", 2000)])
  expect run(paid_in_full, after_sailing).stdout.lines()[2] == heading
}
