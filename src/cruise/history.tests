const example: [u8] = embed "../../examples/rebooked.json"

fn problem_after(from: Str, to: Str) -> Text {
  _ = replay(example.replace(from, to)) catch e { return "{e}" }
  "accepted"
}

test "the example replays" {
  account = replay(example)
  expect account.booking("CARIB").carried == 750
  expect account.ledger.balance(:penalty("ALASKA")) == 100
}

test "a mistake says where it is" {
  expect problem_after("1700", "1700.01")
    == "events[7], on 2026-06-15: only 1,700.00 is due on the booking"
  expect problem_after("saver", "standard") == "ladders: the name standard is already in use"
}

test "a bad value or a misspelled field is refused" {
  (from, to, start) = each(
    ("1700", "-5", `"events[7].amount": must be more than 0`),
    ("1700", "1.001", `"events[7].amount": must have at most 2 digits`),
    ("1700", "1e30", `"events[7].amount": is out of range`),
    ("75,", "101,", `"ladders[0].steps[2].percent": must be 0 to 100`),
    ("03-02", "02-30", `"events[2].date": must be a date`),
    ("Ben", " ", `"events[7].payer": can't be blank`),
    ("line_cancel", "sink", `"events[8].event": must be book`),
    ("sail_by", "sailby", `"events[3].restrictions": line 26: sailby isn't allowed`),
    ("restrictions", "limits", `"events[3]": line 26`),
  )
  expect problem_after(from, to).starts_with(start)
}

test "a damaged history is refused or replayed, and never panics" (position: u16, new_byte: u8?) {
  var damaged = copy example
  index = Int(position) % damaged.size
  if new_byte is some(byte) { damaged[index] = byte } else { damaged.truncate(index) }
  _ = replay(damaged) catch _ { return }
}
