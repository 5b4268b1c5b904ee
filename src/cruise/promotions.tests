// Checks that a whole history treats paid money just as it would if there were no promotions.
import random
import time { Date }
import ./account { Account }
import ./credit { Restrictions }
import ./event { Event }
import ./fixtures { booked, cancel, day, line_cancel, move, pay, promotion, random_event, redeem }

// The same history twice. `bare` never spends a promotion. It's only given one where the other has
// one renewed, to take up the same name, so that their later credits are numbered alike.
data Twins { promoted: Account, bare: Account }

fn Twins.new() -> Twins { Twins { promoted: booked([]), bare: booked([]) } }

fn Twins.apply(edit self, on: Date, next: Event) {
  older_credits = @promoted.credits.size
  receipt = @promoted.apply(on, next) catch _ { return }
  is_promotional = match next {
    :promotion(_) => true
    :redeem(request) => @promoted.credit(request.credit).is_promotional
    else => false
  }

  if not is_promotional {
    expect receipt.lines.filter(line => line.holding.position.kind != :promotional)
      == @bare.apply(on, next).lines
    for issued in @promoted.credits.values()[older_credits..] {
      if issued.is_promotional { _ = @bare.apply(on, promotion(issued.id, 1, expires: 9999)) }
    }
  }

  expect @promoted.ledger.funds.values().filter(fund => not fund.is_promotion())
    == @bare.ledger.funds.values().filter(fund => not fund.is_promotion())
}

test "promotions make no difference to any payment in a random history" (seed: u32) {
  var rng = random.new(seed), twins = Twins(), today = 0
  for _ in 0..60 {
    today += rng.below(3) * rng.below(10)
    twins.apply(day(today), random_event(edit rng, twins.promoted, today))
  }
}

// On day 40 the penalty is 500, which is more than the deposit or the cheaper fares.
fn try_every_sequel(twins: Twins, events_left: Int, leave_promotions: Bool = false) {
  if events_left == 0 { return }
  choices = [
    pay("P{events_left}", "B1", 400),
    redeem("GIFT", "B1", 300),
    move("B1", 400, fare: 50, leave_promotions: leave_promotions),
    move("B1", 60, fare: 200),
    move("B1", 400, fare: 1000, leave_promotions: leave_promotions),
    line_cancel("B1"),
    cancel("B1"),
  ]
  for next in choices {
    var branch = copy twins
    branch.apply(day(40), next)
    if branch.promoted != twins.promoted {
      try_every_sequel(branch, events_left - 1, leave_promotions)
    }
  }
}

test "promotions make no difference to any payment, whichever six events follow a deposit" {
  var twins = Twins()
  for next in [pay("DEPOSIT", "B1", 100), promotion("GIFT", 900)] { twins.apply(day(0), next) }
  try_every_sequel(twins, 6)
}

test "nor does a promotion that's left behind, whichever five events follow a deposit" {
  var twins = Twins()
  gift = promotion("GIFT", 900, restrictions: Restrictions { sail_by: day(100) })
  for next in [pay("DEPOSIT", "B1", 100), gift] { twins.apply(day(0), next) }
  try_every_sequel(twins, 5, leave_promotions: true)
}
