// Checks which money pays a penalty, and what the agent is told of one that travels.
import server/scenarios
import ../cruise/written { History, book, move, pay, promotion, redeem }
import ../main { run }

test "a promotion that pays a penalty doesn't come back as cash, and the agent is told"
    with scenarios {
  promoted = History([
    book(sails: "2027-06-01", fare: 4000),
    pay("P1", 500),
    promotion("GIFT", 1500, expires: "2028-12-31"),
    redeem("GIFT", 1500),
  ])
  warning = "For paid money the penalty is 2,000.00, since what promotions covered doesn't count.\n"
  expect run(promoted, "quote-move B 2028-01-01 --fare 500 --on 2027-04-10").stdout
    .contains(warning)

  paid_up = promoted.then([
    move(sails: "2028-01-01", fare: 500, on: "2027-04-10"),
    move(sails: "2028-02-01", fare: 4000, on: "2027-04-10"),
    pay("P2", 3500, on: "2027-04-10"),
  ])
  expect run(paid_up, "statement --on 2027-04-10").stdout.contains(warning)
  expect run(paid_up, "quote-cancel B --on 2027-04-10").stdout
    .contains("returns 2,000.00 in cash.\n")
}

test "a penalty that's more than the new fare is shown in full, but never billed" with scenarios {
  history = History([
    book(sails: "2027-06-01", fare: 4000),
    pay("P1", 500),
    move(sails: "2028-01-01", fare: 1200, on: "2027-04-10"),
  ])
  printed = run(history, "statement --on 2027-04-10").stdout
  expect printed.contains("fare of 1,200.00: sails 2028-01-01, 700.00 due\n")
  expect printed.contains("A penalty of 2,000.00 comes out before anything is returned.\n")
  expect run(history, "quote-cancel B --on 2027-04-10").stdout
    .starts_with("Canceling B on 2027-04-10 returns nothing.\n  500.00  Ann's P1  penalty\n\n")
}

test "the promotion that has to be used sooner pays the penalty" with scenarios {
  history = History([
    book(sails: "2027-06-01"),
    promotion("YEAR", 500, expires: "2027-12-31"),
    promotion("SPRING", 500, expires: "2028-12-31", sail_by: "2027-06-30"),
    redeem("YEAR", 500),
    redeem("SPRING", 500),
  ])
  expect run(history, "quote-cancel B --on 2027-03-10").stdout.lines()[..3] == [
    "Canceling B on 2027-03-10 returns 500.00 in credit.",
    "  500.00  Ann's SPRING  penalty",
    "  500.00  Ann's YEAR    promotional credit YEAR (use by 2027-12-31, not transferable)",
  ]
}
