// These tests run the real main on a simulated machine.
import server/scenarios { CommandResult, run_command, write_file }
import ./cruise/written { History }

const example: Str = embed "../examples/rebooked.json"
const taxes_example: Str = embed "../examples/taxes.json"
const expected_statement: Str = embed "../test/expected/statement.txt"
const expected_trace: Str = embed "../test/expected/trace.txt"
const expected_cancel: Str = embed "../test/expected/quote-cancel.txt"
const expected_move: Str = embed "../test/expected/quote-move.txt"

// Runs a command such as "quote-cancel B", with the history as the file that follows its first
// word.
pub fn run(given: History, command: Str) -> CommandResult {
  (name, rest) = command.cut(' ')
  var outcome = CommandResult {}
  scenarios.run(main, autostart: false, files: [("in", given.json)], () => {
    outcome = run_command("{name} in {rest else ""}")
  })

  outcome
}

pub fn refused(reason: Str) -> CommandResult {
  CommandResult { exit_code: 1, stderr: "cruise: {reason}\n" }
}

// The file `in` is the example, with these events added to its end.
fn with_history(more: [Str], scene: fn()) {
  last_event = `"sails": "2027-08-14"}`
  text = example.replace(last_event, last_event + more.map(event => ", {event}").join(""))
  scenarios.run(main, autostart: false, files: [("in", text)], scene)
}

test "the example's statement" with scenarios {
  with_history([], () => {
    expect run_command("statement in --on 2027-01-08")
      == CommandResult { stdout: expected_statement }
  })
}

test "a trace follows money into credits, penalties and refunds" with scenarios {
  events = [
    `{"date": "2027-07-20", "event": "move", "booking": "CARIB", "sails": "2027-12-01"}`,
    `{"date": "2027-08-01", "event": "line_cancel", "booking": "CARIB"}`,
    `{"date": "2027-08-02", "event": "cancel", "booking": "CARIB", "as_credit": true}`,
    `{"date": "2027-08-03", "event": "cash_out", "credit": "FCC-CARIB-2"}`,
  ]
  with_history(events, () => {
    expect run_command("trace in --on 2027-08-03") == CommandResult { stdout: expected_trace }
  })
}

test "the example's quotes" with scenarios {
  with_history([], () => {
    expect run_command("quote-cancel in CARIB --on 2027-01-08")
      == CommandResult { stdout: expected_cancel }
    expect run_command("quote-move in CARIB 2027-12-04 --fare 2400 --on 2027-01-08")
      == CommandResult { stdout: expected_move }
    as_credit = run_command("quote-cancel in CARIB --as-credit --on 2027-01-08").stdout
    expect as_credit.contains("returns 2,250.00 in credit.")
  })
}

// Returns a history with the example's ladders, and these events in place of its own.
fn history_of(events: [Str]) -> Text {
  example.cut_text(`"events"`).0 + `"events": [` + events.join(", ") + `]}`
}

fn with_events(events: [Str], scene: fn()) {
  scenarios.run(main, autostart: false, files: [("in", history_of(events))], scene)
}

const line_cancels = `{"date": "2027-08-20", "event": "line_cancel", "booking": "B"}`

const taxed_booking = `{"date": "2027-01-08", "event": "book", "booking": "B", "guest": "Ann", "sails": "2027-09-01", "fare": 2000, "taxes": 300, "ladder": "standard"}`

// Ann has booked B, at a fare of 2,000 with taxes of 300, and then these events happen.
fn with_taxes(more: [Str], scene: fn()) { with_events([taxed_booking] + more, scene) }

// Replaces the events that follow that booking.
fn write_taxed(more: [Str]) { write_file("in", history_of([taxed_booking] + more)) }

test "the example of taxes in README.md" with scenarios {
  scenarios.run(main, autostart: false, files: [("in", taxes_example)], () => {
    expect run_command("quote-cancel in MED --on 2027-08-18").stdout.lines() == [
      "Canceling MED on 2027-08-18 returns 340.00 in cash.",
      "  2,000.00  Ann's VISA-1  penalty",
      "     40.00  Ben's AMEX-2  cash (taxes)",
      "    300.00  Ann's VISA-1  cash (taxes)",
      "",
      "Waiting doesn't make this worse.",
      "The last day to do it is 2027-09-01.",
    ]
  })
}

// Ann's payment on B, with these fields for its amounts.
fn payment(id: Str, amounts: Str) -> Text {
  `{"date": "2027-01-08", "event": "pay", "booking": "B", "payer": "Ann", "id": "`
    + id
    + `", `
    + amounts
    + `}`
}

const promotion_g = `{"date": "2027-01-08", "event": "promotion", "id": "G", "owner": "Ann", "amount": 50, "expires": "2027-12-31", "restrictions": {"sail_by": "2027-12-31"}}`
const moving_late = "quote-move in B 2028-03-01 --leave-promotions"

const g_comes_back =
  "Ann's G  promotional credit G (use by 2027-12-31, sail by 2027-12-31, not transferable)"

fn redemption(on: Str, credit: Str, booking: Str, amount: Int) -> Text {
  `{"event": "redeem", "date": "`
    + on
    + `", "credit": "`
    + credit
    + `", "booking": "`
    + booking
    + `", "amount": `
    + "{amount}"
    + `}`
}

// Ann is given this promotion G, puts 50 of it on B, and pays the rest.
fn paid_with(given: Str) -> List<Text> {
  [given, redemption("2027-01-08", "G", "B", 50), payment("P", `"amount": 2250, "taxes": 300`)]
}

fn moved_leaving(on: Str) -> Text {
  `{"date": "`
    + on
    + `", "event": "move", "booking": "B", "sails": "2028-03-01", "leave_promotions": true}`
}

test "the example of leaving a promotion behind in README.md" with scenarios {
  with_history([], () => {
    quoted = run_command("quote-move in CARIB 2028-02-05 --leave-promotions --on 2027-01-08")
    expect quoted.stdout.lines()[..6] == [
      "Moving CARIB to the 2028-02-05 sailing on 2027-01-08 returns 200.00 in credit.",
      "  200.00  Ann's COMEBACK  promotional credit COMEBACK (use by 2027-01-31, sail by 2027-12-31, not transferable)",
      "A penalty of 750.00 travels with it.",
      "200.00 would be due on the new fare.",
      "Canceling right after would return 1,700.00 in cash and 350.00 in credit.",
      "After this move, canceling gets worse from 2027-03-03.",
    ]
  })
}

test "a promotion still stops a move that doesn't ask to leave it" with scenarios {
  reason = "credit G is only good for sailings through 2027-12-31"
  moved = moved_leaving("2027-03-01")
  with_taxes([], () => {
    write_taxed(paid_with(promotion_g))
    expect run_command("quote-move in B 2028-03-01 --on 2027-03-01") == refused(reason)

    for strict in [
      moved.replace("true", "false"),
      moved.replace(`, "leave_promotions": true`, ""),
    ] {
      write_taxed(paid_with(promotion_g) + [strict])
      expect run_command("statement in --on 2027-03-01")
        == refused("events[4], on 2027-03-01: {reason}")
    }
  })
}

test "a quote lists the promotion that's left behind, and what would be due" with scenarios {
  with_taxes([], () => {
    write_taxed(paid_with(promotion_g))
    expect run_command("{moving_late} --on 2027-03-01").stdout.lines()[..9] == [
      "Moving B to the 2028-03-01 sailing on 2027-03-01 returns 50.00 in credit.",
      "  50.00  {g_comes_back}",
      "50.00 would be due on the new fare.",
      "Canceling right after would return 2,250.00 in cash.",
      "After this move, canceling gets worse from 2027-12-02.",
      "",
      "Waiting makes this worse from 2027-06-03:",
      "  From        Cash  Credit  Expired  Penalty  Penalty that travels  No longer refundable",
      "  2027-03-01  0.00   50.00     0.00     0.00                  0.00                  0.00",
    ]
    expect run_command("{moving_late} --on 2027-07-03").stdout.lines()[..5] == [
      "Moving B to the 2028-03-01 sailing on 2027-07-03 returns 50.00 in credit.",
      "  50.00  {g_comes_back}",
      "A penalty of 1,000.00 travels with it.",
      "50.00 would be due on the new fare.",
      "Canceling right after would return 1,250.00 in cash.",
    ]
  })
}

test "a promotion that was left behind is back in its credit, for another trip" with scenarios {
  events = paid_with(promotion_g) + [moved_leaving("2027-03-01")]
  other: Text = `{"date": "2027-03-01", "event": "book", "booking": "C", "guest": "Ann", "sails": "2027-12-01", "fare": 900, "ladder": "standard"}`
  with_taxes([], () => {
    write_taxed(events)
    expect run_command("trace in --on 2027-03-01").stdout.lines()[2..7] == [
      "Promotion G: 50.00, owned by Ann",
      "  2027-01-08  50.00  into credit G",
      "  2027-01-08  50.00  credit G -> booking B",
      "  2027-03-01  50.00  booking B -> credit G",
      "  now         50.00  credit G (promotional, use by 2027-12-31, sail by 2027-12-31, not transferable)",
    ]
    expect run_command("statement in --on 2027-03-01").stdout.lines()[2..10] == [
      "Booking B for Ann, standard fare of 2,000.00: sails 2028-03-01, 50.00 due on the fare",
      "  Taxes are 300.00, with 0.00 due.",
      "  Moved on 2027-03-01 from the 2027-09-01 sailing, where the penalty was 0.00.",
      "  1,950.00  Ann's P  refundable",
      "    300.00  Ann's P  taxes",
      "",
      "Credit G for Ann: use by 2027-12-31, sail by 2027-12-31, not transferable",
      "  50.00  Ann's G  promotional",
    ]

    write_taxed(events + [redemption("2027-03-01", "G", "B", 50)])
    expect run_command("statement in --on 2027-03-01")
      == refused("events[5], on 2027-03-01: credit G is only good for sailings through 2027-12-31")

    write_taxed(events + [other, redemption("2027-03-01", "G", "C", 50)])
    expect run_command("statement in --on 2027-03-01").stdout
      .contains("sails 2027-12-01, 850.00 due\n  50.00  Ann's G  promotional, from credit G\n")
  })
}

test "the option makes no difference if the promotion allows the new sailing" with scenarios {
  moving = "quote-move in B 2027-12-31 --on 2027-03-01"
  with_taxes([], () => {
    write_taxed(paid_with(promotion_g))
    quoted = run_command("{moving} --leave-promotions")
    expect quoted == run_command(moving)
    expect quoted.stdout.lines()[..4] == [
      "Moving B to the 2027-12-31 sailing on 2027-03-01 returns nothing.",
      "Canceling right after would return 2,250.00 in cash and 50.00 in credit.",
      "After this move, canceling gets worse from 2027-10-02.",
      "",
    ]
  })
}

test "a promotion is left behind for its ladder" with scenarios {
  with_taxes([], () => {
    write_taxed(
      paid_with(promotion_g.replace(`"sail_by": "2027-12-31"`, `"ladders": ["standard"]`))
    )
    expect run_command(
      "quote-move in B 2027-10-01 --ladder saver --leave-promotions --on 2027-03-01"
    ).stdout.lines()[..3]
      == [
        "Moving B to the 2027-10-01 sailing on 2027-03-01 returns 50.00 in credit.",
        "  50.00  Ann's G  promotional credit G (use by 2027-12-31, only for fares: standard, not transferable)",
        "50.00 would be due on the new fare.",
      ]
  })
}

test "an expired promotion that's left behind is lost" with scenarios {
  events = paid_with(promotion_g.replace(`"expires": "2027-12-31"`, `"expires": "2027-02-28"`))
  with_taxes([], () => {
    write_taxed(events)
    lines = run_command("{moving_late} --on 2027-03-01").stdout.lines()
    expect lines[..3] == [
      "Moving B to the 2028-03-01 sailing on 2027-03-01 returns nothing.",
      "  50.00  Ann's G  lost, since credit G expired 2027-02-28",
      "50.00 would be due on the new fare.",
    ]
    expect lines[8].starts_with("  2027-03-01  0.00    0.00    50.00 ")
    expect run_command("{moving_late} --on 2027-02-28").stdout
      .contains("Waiting makes this worse from 2027-03-01:\n")

    write_taxed(events + [moved_leaving("2027-03-01")])
    expect run_command("statement in --on 2027-03-01").stdout
      .contains("Lost in expired credits      0.00    0.00        50.00\n")
  })
}

test "a cheaper fare keeps what it can of the promotion that allows it" with scenarios {
  events: List<Text> = [
    promotion_g.replace(`"amount": 50`, `"amount": 300`),
    `{"date": "2027-01-08", "event": "promotion", "id": "H", "owner": "Ann", "amount": 200, "expires": "2028-06-30"}`,
    redemption("2027-01-08", "G", "B", 300),
    redemption("2027-01-08", "H", "B", 200),
    payment("P", `"amount": 1800, "taxes": 300`),
  ]
  with_taxes([], () => {
    write_taxed(events)
    expect run_command("{moving_late} --fare 1600 --on 2027-03-01").stdout.lines()[..6] == [
      "Moving B to the 2028-03-01 sailing on 2027-03-01 returns 400.00 in credit.",
      "  300.00  {g_comes_back}",
      "  100.00  Ann's H  promotional credit H (use by 2028-06-30, not transferable)",
      "Canceling right after would return 1,800.00 in cash and 100.00 in credit.",
      "After this move, canceling gets worse from 2027-12-02.",
      "",
    ]
  })
}

test "a promotion that's left behind after the line cancels is renewed, and can go back on"
    with scenarios {
  events = paid_with(promotion_g) + [line_cancels]
  with_taxes([], () => {
    write_taxed(events)
    expect run_command("{moving_late} --on 2027-08-20").stdout.lines()[..3] == [
      "Moving B to the 2028-03-01 sailing on 2027-08-20 returns 50.00 in credit.",
      "  50.00  Ann's G  promotional credit FCC-B-1 (use by 2028-08-20, sail by 2028-08-20, not transferable)",
      "50.00 would be due on the new fare.",
    ]

    write_taxed(
      events + [moved_leaving("2027-08-20"), redemption("2027-08-20", "FCC-B-1", "B", 50)]
    )
    expect run_command("statement in --on 2027-08-20").stdout
      .contains("sails 2028-03-01, 0.00 due on the fare\n")
  })
}

test "a quote warns when the penalty needs a promotion that's left behind" with scenarios {
  with_taxes([], () => {
    write_taxed(paid_with(promotion_g))
    expect run_command("{moving_late} --on 2027-08-17").stdout
      .contains("Waiting makes this worse from 2027-08-18:\n")
    expect run_command("{moving_late} --on 2027-08-18").stdout.lines()[..4] == [
      "Moving B to the 2028-03-01 sailing on 2027-08-18 returns nothing.",
      "  50.00  Ann's G  penalty",
      "A penalty of 1,950.00 travels with it.",
      "For paid money the penalty is 2,000.00, since what promotions covered doesn't count.",
    ]
  })
}

test "a name can't send control codes to the terminal" with scenarios {
  with_history([], () => {
    write_file("in", example.replace("Ann", `A\u001b[2J`))
    printed = run_command("statement in --on 2027-01-08").stdout
    expect printed.contains("[2J") and not printed.has(27)
  })
}

test "a mistake prints no report" with scenarios {
  with_history([], () => {
    expect run_command("statement x --on 2027-01-08")
      == CommandResult { exit_code: 1, stderr: "cruise: \"x\": no such file or folder\n" }
    expect run_command("statement in --on 2026-11-19") == CommandResult {
      exit_code: 1,
      stderr: "cruise: the history has already reached 2026-11-20\n",
    }

    expect run_command("statement in --on soon").exit_code == 2
  })
}
