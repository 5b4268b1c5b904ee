// Checks the rules after every event of many made-up histories.
import random
import time { Date }
import ./account { Account }
import ./event { Event }
import ./fixtures { booked, cancel, day, random_event }
import ./money { Money }
import ./names { Name }
import ./receipt { Totals }

data Change { on: Date, event: Event, totals: Totals, before: Account, after: Account }

fn for_each_change<E>(seed: u32, visit: fn(Change) fails E) {
  var rng = random.new(seed), current = booked([]), today = 0
  for _ in 0..60 {
    today += rng.below(3) * rng.below(10)
    next = random_event(edit rng, current, today)
    before = current
    totals = current.apply(day(today), next).totals() catch _ { continue }
    visit(Change { on: day(today), event: next, totals, before, after: current })
  }
}

test "money is only ever where it's allowed to be" (seed: u32) {
  for_each_change(seed, change => {
    now = change.after
    for id, booking in now.bookings {
      room: Money = if booking.status == :canceled { 0 } else { booking.trip.fare }
      expect now.ledger.balance(:booking(id)) <= room
      expect now.ledger.balance(:penalty(id)) == booking.charged
    }

    for _, fund in now.ledger.funds {
      for position, _ in fund.balances {
        if position.place is :credit(id) { expect now.credit(id).owner == fund.owner }
        if position.place is :booking(id) and position.via is some(origin) {
          now.credit(origin).check_allows(now.booking(id).guest, now.booking(id).trip)
        }
      }
    }
  })
}

test "a receipt shows every refund and penalty" (seed: u32) {
  var cash: Money = 0, penalties: Money = 0
  for_each_change(seed, change => {
    cash += change.totals.cash
    penalties += change.totals.penalty
    expect change.after.ledger.balance(:refund) == cash
    expect change.after.bookings.values().sum(booking => booking.charged) == penalties
  })
}

test "moving and then canceling never beats canceling" (seed: u32) {
  for_each_change(seed, change => {
    :move(request) = change.event else return
    var unmoved = copy change.before, moved = copy change.after
    direct = unmoved.apply(change.on, cancel(request.booking)).totals()
    (first, second) = (change.totals, moved.apply(change.on, cancel(request.booking)).totals())

    expect first.penalty + second.penalty >= direct.penalty
    expect first.cash + second.cash <= direct.cash
    expect first.cash + second.cash + first.credit + second.credit <= direct.cash + direct.credit
  })
}

// A plain model of one booking, in cents, which calls nothing in the library.
data Model {
  sails: Date,
  fare: Int,
  ladder: Name,
  held: Int = 0,
  promotional: Int = 0,  // This much of what's held.
  owed: Int = 0,
  owed_by_paid: Int = 0,
  is_free: Bool = false,
}

fn Model.penalty(self, on: Date) -> Int {
  if @is_free { return 0 }
  days = time.days_between(on, @sails)
  percent = match (@ladder == "saver", days) {
    (false, 0..=10) => 100
    (false, 11..=30) => 75
    (_, 0..=60) => 50
    (false, 61..=90) => 25
    else => 0
  }

  minimum = if @ladder == "saver" or days <= 90 { 10_000 } else { 0 }
  max(@owed, min(@fare, max(minimum, @fare * percent / 100)))
}

fn Model.paid(self) -> Int { @held - @promotional }

fn Model.penalty_on_paid(self, on: Date) -> Int {
  if @is_free { 0 } else { max(@owed_by_paid, @penalty(on)) }
}

fn Model.cost(self, on: Date) -> Int {
  max(min(@held, @penalty(on)), min(@paid(), @penalty_on_paid(on)))
}

test "what's charged and returned matches a plain model" (seed: u32) {
  var models = Map<Name, Model>()
  models["B1"] = Model { sails: day(100), fare: 100_000, ladder: "standard" }
  for_each_change(seed, change => {
    var charged = 0, released = 0
    match change.event {
      :book(new) => models[new.booking] = Model {
        sails: new.sails,
        fare: new.fare.units,
        ladder: new.ladder,
      }
      :pay(request) => models[request.booking].held += request.amount.units
      :redeem(request) => {
        models[request.booking].held += request.amount.units
        if not request.credit.starts_with("FCC-") {
          models[request.booking].promotional += request.amount.units
        }
      }
      :line_cancel(request) => models[request.booking].is_free = true
      :cancel(request) => {
        released = models[request.booking].held
        charged = models[request.booking].cost(change.on)
      }
      :move(request) => {
        was = models[request.booking]
        fare = request.fare?.units else was.fare
        released = max(was.held - fare, 0)
        charged = max(was.cost(change.on) - fare, 0)
        from_paid = max(min(was.penalty_on_paid(change.on), was.paid()) - fare, 0)
        models[request.booking] = Model {
          sails: request.sails,
          fare,
          ladder: request.ladder else was.ladder,
          held: was.held - released,
          promotional: max(was.promotional - released, 0),
          owed: was.penalty(change.on) - charged,
          owed_by_paid: was.penalty_on_paid(change.on) - from_paid,
        }
      }
      :promotion(_) | :swap_guest(_) => {}
      :cash_out(_) => return
    }

    totals = change.totals
    expect totals.penalty.units == charged
    expect (totals.cash + totals.credit + totals.expired).units == released - charged
  })
}
