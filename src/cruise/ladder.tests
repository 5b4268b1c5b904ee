import ./fixtures { day, saver, standard }

test "a step begins on its own day" {
  expect standard().penalty(1000, 91) == 0
  expect standard().penalty(1000, 90) == 250
  expect standard().penalty(1000, 61) == 250
  expect standard().penalty(1000, 60) == 500
  expect standard().penalty(1000, 0) == 1000
  expect not standard().is_credit_only(31)
  expect standard().is_credit_only(each(30, 0))
}

test "a penalty is at least the minimum, at most the fare, and rounded down" {
  expect standard().penalty(200, 90) == 100
  expect standard().penalty(80, 90) == 80
  expect standard().penalty(999.99, 90) == 249.99
}

test "a step with no day applies from the start" {
  expect saver().penalty(1000, 100_000) == 100
  expect saver().step_dates(day(200)) == [day(140)]
}

test "the largest fare and the earliest step don't overflow" {
  fare = Money.units(Int.max_value())
  early = Ladder { ..standard(), steps: [Step { days_before: Int.max_value(), percent: 100 }] }
  expect early.penalty(fare, 5) == fare
  expect early.step_dates(day(0)).is_empty()
}

test "waiting never helps, however the steps are ordered" (
  any_ladder: Ladder,
  fare: Amount,
  days: u8,
) {
  expect any_ladder.penalty(fare, days) >= any_ladder.penalty(fare, Int(days) + 1)
  expect any_ladder.is_credit_only(days) or not any_ladder.is_credit_only(Int(days) + 1)
}
