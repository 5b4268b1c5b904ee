// Checks what the command says of a move that leaves a promotion behind.
import server/scenarios
import ../cruise/written { Entry, History, book, line_cancel, move, pay, promotion, redeem }
import ../main { refused, run }

// Ann puts 50 of this promotion, whose name is G, on B. She pays the rest, and taxes of 300.
fn paid_with(given: Entry) -> History {
  History([book(taxes: 300), given, redeem("G", 50), pay("P", 2250, taxes: 300)])
}

fn for_2027_sailings() -> Entry {
  promotion("G", 50, expires: "2027-12-31", sail_by: "2027-12-31")
}

const moving_to_2028 = "quote-move B 2028-03-01 --leave-promotions"

const g_comes_back =
  "Ann's G  promotional credit G (use by 2027-12-31, sail by 2027-12-31, not transferable)"

test "a promotion still stops a move that doesn't ask to leave it" with scenarios {
  history = paid_with(for_2027_sailings())
  reason = "credit G is only good for sailings through 2027-12-31"
  expect run(history, "quote-move B 2028-03-01 --on 2027-03-01") == refused(reason)

  for strict in [
    move(sails: "2028-03-01", leave_promotions: false, on: "2027-03-01"),
    move(sails: "2028-03-01", on: "2027-03-01"),
  ] {
    expect run(history.then([strict]), "statement --on 2027-03-01")
      == refused("events[4], on 2027-03-01: {reason}")
  }
}

test "a quote lists the promotion that's left behind, and what would be due" with scenarios {
  history = paid_with(for_2027_sailings())
  expect run(history, "{moving_to_2028} --on 2027-03-01").stdout.lines()[..9] == [
    "Moving B to the 2028-03-01 sailing on 2027-03-01 returns 50.00 in credit.",
    "  50.00  {g_comes_back}",
    "50.00 would be due on the new fare.",
    "Canceling right after would return 2,250.00 in cash.",
    "After this move, canceling gets worse from 2027-12-02.",
    "",
    "Waiting makes this worse from 2027-06-03:",
    "  From        Cash  Credit  Expired  Penalty  Penalty that travels  No longer refundable",
    "  2027-03-01  0.00   50.00     0.00     0.00                  0.00                  0.00",
  ]
  expect run(history, "{moving_to_2028} --on 2027-07-03").stdout.lines()[..5] == [
    "Moving B to the 2028-03-01 sailing on 2027-07-03 returns 50.00 in credit.",
    "  50.00  {g_comes_back}",
    "A penalty of 1,000.00 travels with it.",
    "50.00 would be due on the new fare.",
    "Canceling right after would return 1,250.00 in cash.",
  ]
}

test "a promotion that was left behind is back in its credit, for another trip" with scenarios {
  on = "2027-03-01"
  moved =
    paid_with(for_2027_sailings()).then([move(sails: "2028-03-01", leave_promotions: true, on: on)])
  expect run(moved, "trace --on {on}").stdout.lines()[2..7] == [
    "Promotion G: 50.00, owned by Ann",
    "  2027-01-08  50.00  into credit G",
    "  2027-01-08  50.00  credit G -> booking B",
    "  2027-03-01  50.00  booking B -> credit G",
    "  now         50.00  credit G (promotional, use by 2027-12-31, sail by 2027-12-31, not transferable)",
  ]
  expect run(moved, "statement --on {on}").stdout.lines()[2..10] == [
    "Booking B for Ann, standard fare of 2,000.00: sails 2028-03-01, 50.00 due on the fare",
    "  Taxes are 300.00, with 0.00 due.",
    "  Moved on 2027-03-01 from the 2027-09-01 sailing, where the penalty was 0.00.",
    "  1,950.00  Ann's P  refundable",
    "    300.00  Ann's P  taxes",
    "",
    "Credit G for Ann: use by 2027-12-31, sail by 2027-12-31, not transferable",
    "  50.00  Ann's G  promotional",
  ]

  put_back = moved.then([redeem("G", 50, on: on)])
  expect run(put_back, "statement --on {on}")
    == refused("events[5], on 2027-03-01: credit G is only good for sailings through 2027-12-31")

  used_elsewhere = moved.then([
    book("C", sails: "2027-12-01", fare: 900, on: on),
    redeem("G", 50, booking: "C", on: on),
  ])
  expect run(used_elsewhere, "statement --on {on}").stdout
    .contains("sails 2027-12-01, 850.00 due\n  50.00  Ann's G  promotional, from credit G\n")
}

test "the option makes no difference if the promotion allows the new sailing" with scenarios {
  history = paid_with(for_2027_sailings())
  moving = "quote-move B 2027-12-31 --on 2027-03-01"
  quoted = run(history, "{moving} --leave-promotions")
  expect quoted == run(history, moving)
  expect quoted.stdout.lines()[..4] == [
    "Moving B to the 2027-12-31 sailing on 2027-03-01 returns nothing.",
    "Canceling right after would return 2,250.00 in cash and 50.00 in credit.",
    "After this move, canceling gets worse from 2027-10-02.",
    "",
  ]
}

test "a promotion is left behind for its ladder" with scenarios {
  history = paid_with(promotion("G", 50, expires: "2027-12-31", only_ladder: "standard"))
  quoted = run(history, "quote-move B 2027-10-01 --ladder saver --leave-promotions --on 2027-03-01")
  expect quoted.stdout.lines()[..3] == [
    "Moving B to the 2027-10-01 sailing on 2027-03-01 returns 50.00 in credit.",
    "  50.00  Ann's G  promotional credit G (use by 2027-12-31, only for fares: standard, not transferable)",
    "50.00 would be due on the new fare.",
  ]
}

test "an expired promotion that's left behind is lost" with scenarios {
  history = paid_with(promotion("G", 50, expires: "2027-02-28", sail_by: "2027-12-31"))
  lines = run(history, "{moving_to_2028} --on 2027-03-01").stdout.lines()
  expect lines[..3] == [
    "Moving B to the 2028-03-01 sailing on 2027-03-01 returns nothing.",
    "  50.00  Ann's G  lost, since credit G expired 2027-02-28",
    "50.00 would be due on the new fare.",
  ]
  expect lines[8].starts_with("  2027-03-01  0.00    0.00    50.00 ")
  expect run(history, "{moving_to_2028} --on 2027-02-28").stdout
    .contains("Waiting makes this worse from 2027-03-01:\n")

  moved = history.then([move(sails: "2028-03-01", leave_promotions: true, on: "2027-03-01")])
  expect run(moved, "statement --on 2027-03-01").stdout
    .contains("Lost in expired credits      0.00    0.00        50.00\n")
}

test "a cheaper fare keeps what it can of the promotion that allows it" with scenarios {
  history = History([
    book(taxes: 300),
    promotion("G", 300, expires: "2027-12-31", sail_by: "2027-12-31"),
    promotion("H", 200, expires: "2028-06-30"),
    redeem("G", 300),
    redeem("H", 200),
    pay("P", 1800, taxes: 300),
  ])
  expect run(history, "{moving_to_2028} --fare 1600 --on 2027-03-01").stdout.lines()[..6] == [
    "Moving B to the 2028-03-01 sailing on 2027-03-01 returns 400.00 in credit.",
    "  300.00  {g_comes_back}",
    "  100.00  Ann's H  promotional credit H (use by 2028-06-30, not transferable)",
    "Canceling right after would return 1,800.00 in cash and 100.00 in credit.",
    "After this move, canceling gets worse from 2027-12-02.",
    "",
  ]
}

test "a promotion that's left behind after the line cancels is renewed, and can go back on"
    with scenarios {
  on = "2027-08-20"
  history = paid_with(for_2027_sailings()).then([line_cancel(on: on)])
  expect run(history, "{moving_to_2028} --on {on}").stdout.lines()[..3] == [
    "Moving B to the 2028-03-01 sailing on 2027-08-20 returns 50.00 in credit.",
    "  50.00  Ann's G  promotional credit FCC-B-1 (use by 2028-08-20, sail by 2028-08-20, not transferable)",
    "50.00 would be due on the new fare.",
  ]

  put_back = history.then([
    move(sails: "2028-03-01", leave_promotions: true, on: on),
    redeem("FCC-B-1", 50, on: on),
  ])
  expect run(put_back, "statement --on {on}").stdout
    .contains("sails 2028-03-01, 0.00 due on the fare\n")
}

test "a quote warns when the penalty needs a promotion that's left behind" with scenarios {
  history = paid_with(for_2027_sailings())
  expect run(history, "{moving_to_2028} --on 2027-08-17").stdout
    .contains("Waiting makes this worse from 2027-08-18:\n")
  expect run(history, "{moving_to_2028} --on 2027-08-18").stdout.lines()[..4] == [
    "Moving B to the 2028-03-01 sailing on 2027-08-18 returns nothing.",
    "  50.00  Ann's G  penalty",
    "A penalty of 1,950.00 travels with it.",
    "For paid money the penalty is 2,000.00, since what promotions covered doesn't count.",
  ]
}

test "a penalty can need both a promotion that's left behind and another's surplus" with scenarios {
  history = History([
    book(),
    promotion("G", 300, expires: "2027-12-31", sail_by: "2027-12-31"),
    promotion("H", 400, expires: "2028-06-30"),
    redeem("G", 300),
    redeem("H", 400),
    pay("P", 200, payer: "Ben"),
  ])
  expect run(history, "{moving_to_2028} --fare 500 --on 2027-07-03").stdout.lines()[..6] == [
    "Moving B to the 2028-03-01 sailing on 2027-07-03 returns nothing.",
    "  300.00  Ann's G  penalty",
    "  100.00  Ann's H  penalty",
    "A penalty of 600.00 travels with it.",
    "For paid money the penalty is 1,000.00, since what promotions covered doesn't count.",
    "Canceling right after would return nothing.",
  ]
}
