// Checks the credits that are renewed when the line cancels, and the renewals that a move gives up.
import server/scenarios
import ../cruise/written {
  Entry, History, book, cancel, cash_out, line_cancel, move, pay, promotion, redeem,
}
import ../main { refused, run }

// Ann pays a fare of 4,000 with 3,500, and with 500 of this promotion, whose name is G.
fn paid_with(given: Entry) -> History {
  History([book(fare: 4000), pay("P", 3500), given, redeem("G", 500)])
}

// G is 600 in all, and has long expired when the line cancels.
fn lapsed_promotion() -> Entry {
  promotion("G", 600, expires: "2027-01-31", sail_by: "2027-09-30")
}

fn line_canceled(given: Entry) -> History { paid_with(given).then([line_cancel(on: "2027-08-20")]) }

test "a quote shows an expired promotion renewed, once the line has canceled" with scenarios {
  history = line_canceled(lapsed_promotion())
  expect run(history, "quote-cancel B --on 2027-08-20").stdout.lines() == [
    "Canceling B on 2027-08-20 returns 3,500.00 in cash and 500.00 in credit.",
    "  3,500.00  Ann's P  cash",
    "    500.00  Ann's G  promotional credit FCC-B-1 (use by 2028-08-20, sail by 2028-08-20, not transferable)",
    "",
    "Waiting doesn't make this worse.",
  ]
}

test "an expired promotion is lost if the line never canceled" with scenarios {
  history = paid_with(lapsed_promotion())
  expect run(history, "quote-cancel B --on 2027-03-01").stdout.lines()[1..3]
    == ["  3,500.00  Ann's P  cash", "    500.00  Ann's G  lost, since credit G expired 2027-01-31"]
}

test "only the part of a promotion that was on the trip is renewed" with scenarios {
  history = line_canceled(lapsed_promotion()).then([cancel(on: "2027-08-20")])
  expect run(history, "statement --on 2027-08-20").stdout.lines()[4..12] == [
    "Credit G for Ann: expired 2027-01-31, sail by 2027-09-30, not transferable",
    "  100.00  Ann's G  promotional",
    "",
    "Credit FCC-B-1 for Ann: use by 2028-08-20, sail by 2028-08-20, not transferable",
    "  500.00  Ann's G  promotional",
    "",
    "Refunded",
    "  3,500.00  Ann's P",
  ]
}

test "a credit is lost once its last sailing date has passed, apart from what's renewed"
    with scenarios {
  history = History([
    book(sails: "2027-06-01", fare: 4000),
    pay("P1", 500),
    promotion("GIFT", 300, expires: "2028-12-31", sail_by: "2027-06-30"),
    redeem("GIFT", 200),
    line_cancel(on: "2027-05-01"),
  ])
  (command, expected) = each(
    ("quote-cancel B --on 2027-06-30", "Waiting doesn't make this worse.\n"),
    ("quote-cancel B --on 2027-06-30", "returns 500.00 in cash and 200.00 in credit.\n"),
    ("quote-cancel B --on 2027-07-01", "returns 500.00 in cash and 200.00 in credit.\n"),
    ("quote-cancel B --on 2027-07-01", "FCC-B-1 (use by 2028-07-01, sail by 2028-07-01, "),
    ("statement --on 2027-06-30", "GIFT for Ann: use by 2027-06-30, sail by 2027-06-30"),
    ("statement --on 2027-07-01", "GIFT for Ann: expired 2027-06-30, sail by 2027-06-30"),
    ("statement --on 2027-07-01", "Lost in expired credits    0.00       100.00\n"),
  )
  expect run(history, command).stdout.contains(expected)
}

test "a renewed promotion can't be cashed out, or pay for a later trip or another guest"
    with scenarios {
  on = "2027-09-01"
  renewed = line_canceled(lapsed_promotion()).then([
    cancel(on: "2027-08-20"),
    book("L", sails: "2028-08-21", on: on),
    book("O", sails: "2028-08-20", guest: "Ben", on: on),
  ])
  (tried, reason) = each(
    (cash_out("FCC-B-1", on), "holds no refundable money"),
    (redeem("FCC-B-1", 500, booking: "L", on: on), "is only good for sailings through 2028-08-20"),
    (redeem("FCC-B-1", 500, booking: "O", on: on), "can only pay for Ann"),
  )
  expect run(renewed.then([tried]), "statement --on {on}")
    == refused("events[8], on 2027-09-01: credit FCC-B-1 {reason}")
}

test "the guest's own cancellation doesn't renew a promotion again" with scenarios {
  history = line_canceled(lapsed_promotion()).then([
    cancel(on: "2027-08-20"),
    book("C", sails: "2028-08-20", on: "2027-09-01"),
    redeem("FCC-B-1", 500, booking: "C", on: "2027-09-01"),
    cancel("C", on: "2027-09-01"),
  ])
  expect run(history, "trace --on 2027-09-01").stdout.lines()[7..] == [
    "Promotion G: 600.00, owned by Ann",
    "  2027-01-08  600.00  into credit G",
    "  2027-01-08  500.00  credit G -> booking B",
    "  2027-08-20  500.00  booking B -> credit FCC-B-1",
    "  2027-09-01  500.00  credit FCC-B-1 -> booking C",
    "  2027-09-01  500.00  booking C -> credit FCC-B-1",
    "  now         100.00  credit G (promotional, expired 2027-01-31, sail by 2027-09-30, not transferable)",
    "  now         500.00  credit FCC-B-1 (promotional, use by 2028-08-20, sail by 2028-08-20, not transferable)",
  ]
}

test "a renewed promotion doesn't share a credit with paid money on the same terms" with scenarios {
  history = line_canceled(promotion("G", 600, expires: "2027-01-31"))
  expect run(history, "quote-cancel B --as-credit --on 2027-08-20").stdout.lines()[1..3] == [
    "  3,500.00  Ann's P  refundable credit FCC-B-1 (use by 2028-08-20, not transferable)",
    "    500.00  Ann's G  promotional credit FCC-B-2 (use by 2028-08-20, not transferable)",
  ]
}

test "a promotion is renewed for its sail-by date, unless that lasts as well" with scenarios {
  (given, expected) = each(
    (
      promotion("G", 600, expires: "2028-12-31", sail_by: "2027-09-30", only_ladder: "standard"),
      "FCC-B-1 (use by 2028-08-20, sail by 2028-08-20, only for fares: standard, not transferable)",
    ),
    (
      promotion("G", 600, expires: "2028-08-20", sail_by: "2028-08-20"),
      "G (use by 2028-08-20, sail by 2028-08-20, not transferable)",
    ),
  )
  expect run(line_canceled(given), "quote-cancel B --on 2027-08-20").stdout
    .contains("500.00  Ann's G  promotional credit {expected}\n")
}

test "a move renews the surplus, and what stays keeps its old terms" with scenarios {
  history = line_canceled(lapsed_promotion())
  fare = each(4000, 3800, 3500)
  expect run(history, "quote-move B 2027-10-06 --fare {fare} --on 2027-08-20")
    == refused("credit G is only good for sailings through 2027-09-30")
  expect run(history, "quote-move B 2027-09-15 --fare 3800 --on 2027-08-20").stdout.lines()[..2]
    == [
      "Moving B to the 2027-09-15 sailing on 2027-08-20 returns 200.00 in credit.",
      "  200.00  Ann's G  promotional credit FCC-B-1 (use by 2028-08-20, sail by 2028-08-20, not transferable)",
    ]
}

test "an expired promotion that was moved to another trip is lost by canceling that"
    with scenarios {
  history = line_canceled(lapsed_promotion())
    .then([move(sails: "2027-09-15", fare: 3800, on: "2027-08-20")])
  expect run(history, "quote-cancel B --on 2027-08-20").stdout.lines()[1..4] == [
    "  2,850.00  Ann's P  penalty",
    "    650.00  Ann's P  non-refundable credit FCC-B-2 (use by 2028-08-20, not transferable)",
    "    300.00  Ann's G  lost, since credit G expired 2027-01-31",
  ]
}

// B sails on 2028-03-01, and holds 1,000 from a non-refundable credit that expires on 2028-01-08.
fn rebooked_from_saver() -> History {
  History([
    book("A", fare: 1100, ladder: "saver"),
    pay("PA", 1100, booking: "A"),
    cancel("A"),
    book(sails: "2028-03-01"),
    redeem("FCC-A-1", 1000),
  ])
}

fn not_renewed(amount: Str, credit: Str, use_by: Str) -> Text {
  "Moving doesn't renew {amount} from credit {credit} (use by {use_by}). Canceling instead would renew it until 2029-02-21."
}

test "a quote to move says what canceling would renew instead" with scenarios {
  moving = "quote-move B 2028-10-01 --on 2028-02-21"
  history = rebooked_from_saver().then([line_cancel(on: "2028-02-20")])
  expect run(history, moving).stdout.lines() == [
    "Moving B to the 2028-10-01 sailing on 2028-02-21 returns nothing.",
    "1,000.00 would be due on the new fare.",
    not_renewed("1,000.00", "FCC-A-1", "2028-01-08"),
    "Canceling right after would return nothing.",
    "After this move, canceling gets worse from 2028-07-03.",
    "",
    "Waiting doesn't make the move itself worse.",
    "The last day to do it is 2028-10-01.",
  ]
  expect run(history, "{moving} --fare 600").stdout.lines()[..4] == [
    "Moving B to the 2028-10-01 sailing on 2028-02-21 returns 400.00 in credit.",
    "  400.00  Ann's PA  non-refundable credit FCC-B-1 (use by 2029-02-21, not transferable)",
    not_renewed("600.00", "FCC-A-1", "2028-01-08"),
    "Canceling right after would return nothing.",
  ]

  still_sailing = run(rebooked_from_saver(), moving)
  expect still_sailing.exit_code == 0 and not still_sailing.stdout.contains("renew")
}

test "a quote to move has a line for each credit that would be renewed, and no other"
    with scenarios {
  history = rebooked_from_saver().then([
    promotion("G", 200, expires: "2028-06-30"),
    promotion("H", 100, expires: "2029-02-21"),
    redeem("G", 200),
    redeem("H", 100),
    pay("P", 700),
    line_cancel(on: "2028-02-20"),
  ])
  expect run(history, "quote-move B 2028-10-01 --on 2028-02-21").stdout.lines()[1..5] == [
    not_renewed("1,000.00", "FCC-A-1", "2028-01-08"),
    not_renewed("200.00", "G", "2028-06-30"),
    "Canceling right after would return 700.00 in cash and 300.00 in credit.",
    "After this move, canceling gets worse from 2028-07-01.",
  ]
}

test "the renewals that a move gives up are in order of their names as text" with scenarios {
  history = History([
    book(),
    promotion("G2", 200, expires: "2027-06-30"),
    promotion("G10", 100, expires: "2027-12-31"),
    redeem("G2", 200),
    redeem("G10", 100),
    pay("P", 1700),
    line_cancel(on: "2027-03-02"),
  ])
  expect run(history, "quote-move B 2027-10-01 --on 2027-03-03").stdout.lines()[..5] == [
    "Moving B to the 2027-10-01 sailing on 2027-03-03 returns nothing.",
    "Moving doesn't renew 100.00 from credit G10 (use by 2027-12-31). Canceling instead would renew it until 2028-03-03.",
    "Moving doesn't renew 200.00 from credit G2 (use by 2027-06-30). Canceling instead would renew it until 2028-03-03.",
    "Canceling right after would return 1,700.00 in cash and 300.00 in credit.",
    "After this move, canceling gets worse from 2027-07-01.",
  ]
}
