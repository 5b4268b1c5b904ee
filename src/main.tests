// These tests run the real main on a simulated machine, for the examples and for bad input. Those
// in command/ run it too, with a file for each subject.
import server/scenarios { CommandResult, run_command }
import ./cruise/written {
  History, cancel, cash_out, line_cancel, move, rebooked_example, taxes_example,
}

const expected_statement: Str = embed "../test/expected/statement.txt"
const expected_trace: Str = embed "../test/expected/trace.txt"
const expected_cancel: Str = embed "../test/expected/quote-cancel.txt"
const expected_move: Str = embed "../test/expected/quote-move.txt"

// Runs a command such as "quote-cancel B" on a history. The file's name is put in for you.
pub fn run(given: History, command: Str) -> CommandResult {
  (name, rest) = command.cut(' ')
  var outcome = CommandResult {}
  scenarios.run(main, autostart: false, files: [("in", given.json)], () => {
    outcome = run_command("{name} in {rest else ""}")
  })

  outcome
}

pub fn refused(reason: Str) -> CommandResult {
  CommandResult { exit_code: 1, stderr: "cruise: {reason}\n" }
}

test "the example's statement" with scenarios {
  expect run(rebooked_example(), "statement --on 2027-01-08")
    == CommandResult { stdout: expected_statement }
}

test "a trace follows money into credits, penalties and refunds" with scenarios {
  later = rebooked_example().then([
    move("CARIB", sails: "2027-12-01", on: "2027-07-20"),
    line_cancel("CARIB", on: "2027-08-01"),
    cancel("CARIB", as_credit: true, on: "2027-08-02"),
    cash_out("FCC-CARIB-2", on: "2027-08-03"),
  ])
  expect run(later, "trace --on 2027-08-03") == CommandResult { stdout: expected_trace }
}

test "the example's quotes" with scenarios {
  example = rebooked_example()
  expect run(example, "quote-cancel CARIB --on 2027-01-08")
    == CommandResult { stdout: expected_cancel }
  expect run(example, "quote-move CARIB 2027-12-04 --fare 2400 --on 2027-01-08")
    == CommandResult { stdout: expected_move }
  expect run(example, "quote-cancel CARIB --as-credit --on 2027-01-08").stdout
    .contains("returns 2,250.00 in credit.")
}

test "the example of taxes in README.md" with scenarios {
  expect run(taxes_example(), "quote-cancel MED --on 2027-08-18").stdout.lines() == [
    "Canceling MED on 2027-08-18 returns 340.00 in cash.",
    "  2,000.00  Ann's VISA-1  penalty",
    "     40.00  Ben's AMEX-2  cash (taxes)",
    "    300.00  Ann's VISA-1  cash (taxes)",
    "",
    "Waiting doesn't make this worse.",
    "The last day to do it is 2027-09-01.",
  ]
}

test "the example of leaving a promotion behind in README.md" with scenarios {
  quoted = run(rebooked_example(), "quote-move CARIB 2028-02-05 --leave-promotions --on 2027-01-08")
  expect quoted.stdout.lines()[..6] == [
    "Moving CARIB to the 2028-02-05 sailing on 2027-01-08 returns 200.00 in credit.",
    "  200.00  Ann's COMEBACK  promotional credit COMEBACK (use by 2027-01-31, sail by 2027-12-31, not transferable)",
    "A penalty of 750.00 travels with it.",
    "200.00 would be due on the new fare.",
    "Canceling right after would return 1,700.00 in cash and 350.00 in credit.",
    "After this move, canceling gets worse from 2027-03-03.",
  ]
}

test "a name can't send control codes to the terminal" with scenarios {
  renamed = History { json: rebooked_example().json.replace("Ann", `A\u001b[2J`) }
  printed = run(renamed, "statement --on 2027-01-08").stdout
  expect printed.contains("[2J") and not printed.has(27)
}

test "a mistake prints no report" with scenarios {
  expect run(rebooked_example(), "statement --on 2026-11-19")
    == refused("the history has already reached 2026-11-20")
  expect run(rebooked_example(), "statement --on soon").exit_code == 2
  scenarios.run(main, autostart: false, () => {
    expect run_command("statement x --on 2027-01-08") == refused(`"x": no such file or folder`)
  })
}
