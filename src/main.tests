// These tests run the real main on a simulated machine.
import server/scenarios { CommandResult, run_command, write_file }
import ./cruise/written { History }

const example: Str = embed "../examples/rebooked.json"
const taxes_example: Str = embed "../examples/taxes.json"
const expected_statement: Str = embed "../test/expected/statement.txt"
const expected_trace: Str = embed "../test/expected/trace.txt"
const expected_cancel: Str = embed "../test/expected/quote-cancel.txt"
const expected_move: Str = embed "../test/expected/quote-move.txt"

// Runs a command such as "quote-cancel B", with the history as the file that follows its first
// word.
pub fn run(given: History, command: Str) -> CommandResult {
  (name, rest) = command.cut(' ')
  var outcome = CommandResult {}
  scenarios.run(main, autostart: false, files: [("in", given.json)], () => {
    outcome = run_command("{name} in {rest else ""}")
  })

  outcome
}

pub fn refused(reason: Str) -> CommandResult {
  CommandResult { exit_code: 1, stderr: "cruise: {reason}\n" }
}

// The file `in` is the example, with these events added to its end.
fn with_history(more: [Str], scene: fn()) {
  last_event = `"sails": "2027-08-14"}`
  text = example.replace(last_event, last_event + more.map(event => ", {event}").join(""))
  scenarios.run(main, autostart: false, files: [("in", text)], scene)
}

test "the example's statement" with scenarios {
  with_history([], () => {
    expect run_command("statement in --on 2027-01-08")
      == CommandResult { stdout: expected_statement }
  })
}

test "a trace follows money into credits, penalties and refunds" with scenarios {
  events = [
    `{"date": "2027-07-20", "event": "move", "booking": "CARIB", "sails": "2027-12-01"}`,
    `{"date": "2027-08-01", "event": "line_cancel", "booking": "CARIB"}`,
    `{"date": "2027-08-02", "event": "cancel", "booking": "CARIB", "as_credit": true}`,
    `{"date": "2027-08-03", "event": "cash_out", "credit": "FCC-CARIB-2"}`,
  ]
  with_history(events, () => {
    expect run_command("trace in --on 2027-08-03") == CommandResult { stdout: expected_trace }
  })
}

test "the example's quotes" with scenarios {
  with_history([], () => {
    expect run_command("quote-cancel in CARIB --on 2027-01-08")
      == CommandResult { stdout: expected_cancel }
    expect run_command("quote-move in CARIB 2027-12-04 --fare 2400 --on 2027-01-08")
      == CommandResult { stdout: expected_move }
    as_credit = run_command("quote-cancel in CARIB --as-credit --on 2027-01-08").stdout
    expect as_credit.contains("returns 2,250.00 in credit.")
  })
}

test "the example of taxes in README.md" with scenarios {
  scenarios.run(main, autostart: false, files: [("in", taxes_example)], () => {
    expect run_command("quote-cancel in MED --on 2027-08-18").stdout.lines() == [
      "Canceling MED on 2027-08-18 returns 340.00 in cash.",
      "  2,000.00  Ann's VISA-1  penalty",
      "     40.00  Ben's AMEX-2  cash (taxes)",
      "    300.00  Ann's VISA-1  cash (taxes)",
      "",
      "Waiting doesn't make this worse.",
      "The last day to do it is 2027-09-01.",
    ]
  })
}

test "the example of leaving a promotion behind in README.md" with scenarios {
  with_history([], () => {
    quoted = run_command("quote-move in CARIB 2028-02-05 --leave-promotions --on 2027-01-08")
    expect quoted.stdout.lines()[..6] == [
      "Moving CARIB to the 2028-02-05 sailing on 2027-01-08 returns 200.00 in credit.",
      "  200.00  Ann's COMEBACK  promotional credit COMEBACK (use by 2027-01-31, sail by 2027-12-31, not transferable)",
      "A penalty of 750.00 travels with it.",
      "200.00 would be due on the new fare.",
      "Canceling right after would return 1,700.00 in cash and 350.00 in credit.",
      "After this move, canceling gets worse from 2027-03-03.",
    ]
  })
}

test "a name can't send control codes to the terminal" with scenarios {
  with_history([], () => {
    write_file("in", example.replace("Ann", `A\u001b[2J`))
    printed = run_command("statement in --on 2027-01-08").stdout
    expect printed.contains("[2J") and not printed.has(27)
  })
}

test "a mistake prints no report" with scenarios {
  with_history([], () => {
    expect run_command("statement x --on 2027-01-08")
      == CommandResult { exit_code: 1, stderr: "cruise: \"x\": no such file or folder\n" }
    expect run_command("statement in --on 2026-11-19") == CommandResult {
      exit_code: 1,
      stderr: "cruise: the history has already reached 2026-11-20\n",
    }

    expect run_command("statement in --on soon").exit_code == 2
  })
}
