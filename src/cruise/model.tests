// A plain model of an account, written from README.md and NOTES.md.
// It uses the library's data types, but mustn't call its functions, or a slip would be in both.
import time { Date }
import ./booking { Status }
import ./credit { Credit, Restrictions }
import ./event { Event }
import ./fund { Kind, Place, Position }
import ./ladder { Ladder, Step }
import ./ledger { Holding }
import ./money { Money }
import ./names { Name }
import ./receipt { Line, Outcome }
import ./refusal { Refusal }

pub data Berth {
  guest: Name,
  sails: Date,
  fare: Money,
  taxes: Money,
  ladder: Name,
  status: Status = :active,
  owed: Money = 0,
  owed_by_paid: Money = 0,
}

pub data Model {
  ladders: Map<Name, Ladder>,
  last_event_day: Date? = none,
  berths: Map<Name, Berth> = Map(),
  credits: Map<Name, Credit> = Map(),
  lots: List<Holding> = [],  // All the money.
  arrivals: List<(Place, Name)> = [],
}

pub fn Model.new(ladders: [Ladder]) -> Model {
  Model { ladders: Map.of(ladders, each => (each.name, each)) }
}

fn Model.steps_reached(self, berth: Berth, on: Date) -> List<Step> {
  if berth.status != :active { return [] }
  @ladders[berth.ladder].steps.filter(step => {
    days = step.days_before else return true
    on.day_number() + days >= berth.sails.day_number()
  })
}

fn Model.penalty(self, berth: Berth, on: Date) -> Money {
  var asked: List<Money> = [0]
  for step in @steps_reached(berth, on) {
    asked += [step.minimum, Money.units(berth.fare.units * step.percent.units / 10_000)]
  }

  max(berth.owed, min(berth.fare, asked.max() else panic("it starts with 0")))
}

pub fn Model.lots_in(self, place: Place) -> List<Holding> {
  @lots.filter(lot => lot.position.place == place).sorted_by(lot => {
    arrival = @arrivals.find((place, lot.source)) else panic("it has arrived")
    Position { kind, via, .. } = lot.position
    (arrival, kind == :refundable, kind == :locked, via else "")
  })
}

fn Model.held(self, place: Place) -> Money { @lots_in(place).sum(lot => lot.amount) }

fn Model.ladder_refusals(self, name: Name) -> List<Refusal> {
  if @ladders.has(name) { [] } else { [:unknown_ladder(name)] }
}

// No trip sails before it's paid for, so a credit can't be spent after its last sailing either.
pub fn last_use(terms: Credit) -> Date {
  if terms.restrictions.sail_by is some(last) and last < terms.expires {
    last
  } else {
    terms.expires
  }
}

fn restriction_refusals(terms: Credit, berth: Berth) -> List<Refusal> {
  Restrictions { transferable, sail_by, ladders } = terms.restrictions
  var found = List<Refusal>()
  if not transferable and berth.guest != terms.owner {
    found.push(:wrong_guest(terms.id, terms.owner))
  }

  if sail_by is some(last) and last < berth.sails { found.push(:sails_too_late(terms.id, last)) }
  if ladders?.has(berth.ladder) == false { found.push(:wrong_ladder(terms.id, berth.ladder)) }
  found
}

fn Model.booking_refusals(self, on: Date, id: Name, needs_trip: Bool) -> List<Refusal> {
  berth = @berths.get(id) else return [:unknown_booking(id)]
  match berth.status {
    :active if berth.sails < on => [:sailed(berth.sails)]
    :canceled_by_line if needs_trip => [:canceled_by_line]
    :canceled => [:already_canceled]
    else => []
  }
}

fn Model.payment_refusals(self, on: Date, id: Name, amount: Money, taxes: Money) -> List<Refusal> {
  var found = @booking_refusals(on, id, needs_trip: true)
  if taxes > amount { found.push(:taxes_exceed_payment(amount)) }
  berth = @berths.get(id) else return found
  due = berth.fare - @held(:booking(id))
  taxes_due = berth.taxes - @held(:taxes(id))
  if amount > due + taxes or taxes > taxes_due {
    found.push(
      if berth.taxes + taxes > 0 { :overpaid_with_taxes(due, taxes_due) } else { :overpaid(due) }
    )
  }

  found
}

fn Model.change_refusals(self, id: Name, changed: Berth, left: [Name] = []) -> List<Refusal> {
  @lots_in(:booking(id))
    .filter_map(lot => lot.position.via)
    .filter(origin => not left.has(origin))
    .flat_map(origin => restriction_refusals(@credits[origin], changed))
}

// Returns the promotional credits whose date or ladder would stop a move, if it's to leave them.
fn Model.left_behind(self, request: event.Move) -> List<Name> {
  if not request.leave_promotions { return [] }
  berth = @berths[request.booking]
  moved = Berth { ..berth, sails: request.sails, ladder: request.ladder else berth.ladder }
  @lots_in(:booking(request.booking))
    .filter(lot => lot.position.kind == :promotional)
    .filter_map(lot => lot.position.via)
    .filter(
      origin => restriction_refusals(@credits[origin], moved)
        .any(why => why is not :wrong_guest(_, _))
    )
}

// Lists every reason to refuse an event, since the rules don't say which of several is given.
pub fn Model.refusals(self, on: Date, next: Event) -> List<Refusal> {
  var found = List<Refusal>()
  if @last_event_day is some(last) and on < last { found.push(:out_of_order(last)) }
  match next {
    :book(new) => {
      found += @ladder_refusals(new.ladder)
      if @berths.has(new.booking) { found.push(:name_taken(new.booking)) }
      if new.sails < on { found.push(:sailed(new.sails)) }
    }
    :pay(new) => {
      found += @payment_refusals(on, new.booking, new.amount, new.taxes)
      if @lots.any(lot => lot.source == new.id) { found.push(:name_taken(new.id)) }
    }
    :promotion(new) => {
      if new.restrictions.ladders is some(allowed) {
        found += allowed.flat_map(name => @ladder_refusals(name))
      }

      if new.expires < on { found.push(:expired(new.id, new.expires)) }
      if @credits.has(new.id) or @lots.any(lot => lot.source == new.id) {
        found.push(:name_taken(new.id))
      }
    }
    :redeem(request) => {
      found += @payment_refusals(on, request.booking, request.amount, taxes: 0)
      terms =
        @credits.get(request.credit) else return found + [Refusal.unknown_credit(request.credit)]
      left = @held(:credit(terms.id))
      if last_use(terms) < on { found.push(:expired(terms.id, last_use(terms))) }
      if left < request.amount { found.push(:not_enough_credit(terms.id, left)) }
      if @berths.get(request.booking) is some(berth) { found += restriction_refusals(terms, berth) }
    }
    :swap_guest(request) => {
      found += @booking_refusals(on, request.booking, needs_trip: true)
      berth = @berths.get(request.booking) else return found
      found += @change_refusals(request.booking, Berth { ..berth, guest: request.guest })
    }
    :move(request) => {
      found += @booking_refusals(on, request.booking, needs_trip: false)
      berth = @berths.get(request.booking) else return found
      moved = Berth { ..berth, sails: request.sails, ladder: request.ladder else berth.ladder }
      found += @ladder_refusals(moved.ladder)
      found += @change_refusals(request.booking, moved, @left_behind(request))
      if moved.sails < on { found.push(:sailed(moved.sails)) }
    }
    :line_cancel(request) => found += @booking_refusals(on, request.booking, needs_trip: true)
    :cancel(request) => found += @booking_refusals(on, request.booking, needs_trip: false)
    :set_taxes(request) => {
      berth =
        @berths.get(request.booking) else return found + [Refusal.unknown_booking(request.booking)]
      match berth.status {
        :canceled => found.push(:already_canceled)
        :canceled_by_line => found.push(:canceled_by_line)
        :active => if berth.sails < on and berth.taxes < request.taxes {
          found.push(:taxes_raised_too_late(berth.sails, berth.taxes))
        }
      }
    }
    :cash_out(request) => if not @credits.has(request.credit) {
      found.push(:unknown_credit(request.credit))
    } else if @lots_in(:credit(request.credit)).all(lot => lot.position.kind != :refundable) {
      found.push(:nothing_refundable(request.credit))
    }
  }

  found
}

// Carries out an event that has no refusals, and returns the lines of its receipt.
pub fn Model.apply(edit self, on: Date, next: Event) -> List<Line> {
  @last_event_day = on
  var lines = List<Line>()
  match next {
    :book(new) => @berths[new.booking] = Berth {
      guest: new.guest,
      sails: new.sails,
      fare: new.fare,
      taxes: new.taxes,
      ladder: new.ladder,
    }
    :pay(new) => {
      parts: List<(Position, Money)> = [
        (Position { place: :booking(new.booking), kind: :refundable }, new.amount - new.taxes),
        (Position { place: :taxes(new.booking), kind: :tax }, new.taxes),
      ]
      for (position, amount) in parts {
        if amount > 0 {
          @add(Holding { source: new.id, owner: new.payer, position, amount })
        }
      }
    }
    :promotion(new) => {
      event.Promotion { id, owner, amount, expires, restrictions } = new
      @credits[id] = Credit { id, owner, expires, restrictions, is_promotional: true }
      position = Position { place: :credit(id), kind: :promotional }
      @add(Holding { source: id, owner, position, amount })
    }
    :redeem(request) => {
      var needed: Money = request.amount
      while needed > 0 {
        lots = @lots_in(:credit(request.credit))
        lot = lots.first_where(each => each.position.kind != :refundable) else lots[0]
        amount = min(needed, lot.amount)
        to = Position {
          place: :booking(request.booking),
          kind: lot.position.kind,
          via: request.credit,
        }

        @shift(Holding { ..lot, amount }, to)
        needed -= amount
      }
    }
    :swap_guest(request) => @berths[request.booking].guest = request.guest
    :move(request) => {
      fare: Money = request.fare else @berths[request.booking].fare
      lines = @settle(on, request.booking, fare, as_credit: false, left: @left_behind(request))
      taxes: Money = request.taxes else @berths[request.booking].taxes
      lines += @return_taxes(request.booking, taxes)
      edit berth = @berths[request.booking]
      ladder = request.ladder else berth.ladder
      berth = Berth { ..berth, sails: request.sails, fare, taxes, ladder, status: :active }
    }
    :set_taxes(request) => {
      lines = @return_taxes(request.booking, request.taxes)
      @berths[request.booking].taxes = request.taxes
    }
    :line_cancel(request) => {
      @relabel(request.booking, :locked, :refundable)
      edit berth = @berths[request.booking]
      berth = Berth { ..berth, status: :canceled_by_line, owed: 0, owed_by_paid: 0 }
    }
    :cancel(request) => {
      lines = @settle(on, request.booking, 0, request.as_credit)
      lines += @return_taxes(request.booking, 0)
      @berths[request.booking].status = :canceled
    }
    :cash_out(request) => for lot in @lots_in(:credit(request.credit)) {
      if lot.position.kind != :refundable { continue }
      @shift(lot, Position { place: :refund, kind: :refundable })
      lines.push(Line { holding: lot, outcome: :cash })
    }
  }

  lines
}

// Lays the booking's money end to end. What's before `fare` stays, what's between that and the
// penalty is charged, and the rest goes back. Money from the credits in `left` is laid after all
// the rest, and none of it stays.
fn Model.settle(
  edit self,
  on: Date,
  id: Name,
  fare: Money,
  as_credit: Bool,
  left: [Name] = [],
) -> List<Line> {
  berth = @berths[id]
  if @steps_reached(berth, on).any(step => step.credit_only) { @relabel(id, :refundable, :locked) }
  penalty = @penalty(berth, on)
  penalty_on_paid = max(penalty, berth.owed_by_paid)
  @berths[id] = Berth { ..berth, owed: penalty, owed_by_paid: penalty_on_paid }

  queue = @lots_in(:booking(id)).sorted_by(lot => {
    Position { kind, via, .. } = lot.position
    use_by = if via is some(origin) { last_use(@credits[origin]) } else { on }
    (kind == :promotional, kind == :refundable, via is none, use_by)
  })

  older_credits = @credits.size
  behind = queue.filter(lot => lot.position.via is some(origin) and left.has(origin))
  laid = queue.filter(lot => not behind.has(lot)) + behind
  var lines = List<Line>()
  for lot in queue {
    start: Money = laid[..laid.find(lot) else panic("every lot is laid")].sum(each => each.amount)
    end = start + lot.amount
    stays: Money = if behind.has(lot) { 0 } else { fare }
    kind: Kind = if lot.position.kind == :locked { :non_refundable } else { lot.position.kind }
    mark = if kind == :promotional { penalty } else { penalty_on_paid }
    charged = min(end, mark) - max(start, stays)
    returned = end - max(start, max(stays, mark))

    if charged > 0 {
      holding = Holding { ..lot, amount: charged }
      @shift(holding, Position { place: :penalty(id), kind })
      lines.push(Line { holding, outcome: :penalty })
      @berths[id].owed = max(@berths[id].owed - charged, 0)
      if kind != :promotional { @berths[id].owed_by_paid -= charged }
    }

    if returned > 0 {
      holding = Holding { ..lot, amount: returned }
      var place = Place.refund, outcome = Outcome.cash
      if @terms_for(lot, berth, on, as_credit) is some(terms) {
        given = if @credits.get(terms.id) == terms {
          terms
        } else {
          @issue(terms, id, older_credits)
        }

        place = :credit(given.id)
        outcome = if last_use(given) < on { :expired(given) } else { :credit(given) }
      }

      @shift(holding, Position { place, kind })
      lines.push(Line { holding, outcome })
    }
  }

  lines
}

// Lays the booking's tax money end to end, as it was paid. What's past `taxes` goes back.
fn Model.return_taxes(edit self, id: Name, taxes: Money) -> List<Line> {
  var lines = List<Line>(), start: Money = 0
  for lot in @lots_in(:taxes(id)) {
    end = start + lot.amount
    returned = end - max(start, taxes)
    start = end
    if returned <= 0 { continue }
    holding = Holding { ..lot, amount: returned }
    @shift(holding, Position { place: :refund, kind: :tax })
    lines.insert(0, Line { holding, outcome: :cash })
  }

  lines
}

// Returns none if the money comes back as cash.
fn Model.terms_for(self, lot: Holding, berth: Berth, on: Date, as_credit: Bool) -> Credit? {
  Position { kind, via, .. } = lot.position
  leaving = @ladders[berth.ladder]
  expires = on.plus_months(leaving.credit_months) else panic("tests stay in the calendar")
  restrictions = Restrictions { transferable: leaving.credit_transferable }
  var terms = Credit { id: "unnamed", owner: lot.owner, expires, restrictions }
  if via is some(origin) { terms = @credits[origin] }
  if berth.status == :canceled_by_line {
    terms.expires = max(terms.expires, expires)
    if kind == :promotional and terms.restrictions.sail_by is some(last) and last < expires {
      terms.restrictions.sail_by = expires
    }
  }

  if kind == :refundable and (not as_credit or last_use(terms) < on) { none } else { terms }
}

fn Model.issue(edit self, terms: Credit, from: Name, older_credits: Int) -> Credit {
  var number = 1
  loop {
    named = Credit { ..terms, id: "FCC-{from}-{number}" }
    if not @credits.has(named.id) { @credits[named.id] = named }
    for issued in @credits.values()[older_credits..] {
      if tidied(issued) == tidied(named) { return issued }
    }

    number += 1
  }
}

fn tidied(take terms: Credit) -> Credit {
  if edit terms.restrictions.ladders is some(names) {
    names.sort()
    names.dedup()
  }

  terms
}

fn Model.relabel(edit self, id: Name, from: Kind, to: Kind) {
  for lot in @lots_in(:booking(id)) {
    if lot.position.kind == from { @shift(lot, Position { ..lot.position, kind: to }) }
  }
}

fn Model.find(self, lot: Holding) -> Int? {
  @lots.find_where(each => each.source == lot.source and each.position == lot.position)
}

fn Model.add(edit self, lot: Holding) {
  @arrivals.push((lot.position.place, lot.source))
  if @find(lot) is some(at) { @lots[at].amount += lot.amount } else { @lots.push(lot) }
}

fn Model.shift(edit self, lot: Holding, to: Position) {
  at = @find(lot) else panic("the money is there")
  if @lots[at].amount == lot.amount { _ = @lots.remove(at) } else { @lots[at].amount -= lot.amount }
  @add(Holding { ..lot, position: to })
}
