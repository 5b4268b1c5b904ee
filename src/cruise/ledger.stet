// The ledger keeps every fund, and finds the money that's in a place.
import time { Date }
import ./fund { Counted, Fund, Movement, Place, Position }
import ./money { Amount, Money, PositiveAmount }
import ./names { Name }
import ./refusal { Refusal }

// The part of a fund that's in one position.
pub data Holding { source: Name, owner: Name, position: Position, amount: PositiveAmount }

pub fn Holding.is_paid(self) -> Bool { @position.kind != :promotional }

pub type Ledger {
  pub readonly funds: Map<Name, Fund> = Map(),
  // Since this fits in an Amount, so does any sum of holdings.
  total: Amount = 0,
  // The funds that have ever been in each place, in the order that they first arrived.
  arrivals: Map<Place, Set<Name>> = Map(),
}
  claim @total == @funds.values().sum(each => each.amount)
  claim every id, each in @funds {
    every position, _ in each.balances {
      @arrivals.get(position.place) is some(ids) and ids.has(id)
    }
  }

// No fund was dropped, resized, handed to someone else, or changed from a promotion to a payment.
// Its trail was only added to, and nothing was taken out of its refunds or penalties.
pub spec fn Ledger.keeps_funds_of(self, earlier: Ledger) -> Bool {
  every id, was in earlier.funds {
    @funds.get(id) is some(now)
      and now.owner == was.owner
      and now.amount == was.amount
      and now.taxes == was.taxes
      and now.start == was.start
      and was.trail.is_prefix_of(now.trail)
      and every position: Position {
        if position.place.is_final() { now.balance(position) >= was.balance(position) }
      }
  }
}

// Every cent of fare money is where it was, and is of the same kind.
pub spec fn Ledger.keeps_fare_money_of(self, earlier: Ledger) -> Bool {
  every id, was in earlier.funds {
    @funds.get(id) is some(now) and every position: Position {
      position.kind == :tax or now.balance(position) == was.balance(position)
    }
  }
}

pub spec fn Ledger.tax_money(self, booking: Name) -> Money { @held(:taxes(booking), :everything) }

pub spec fn Ledger.unlocked_in(self, place: Place) -> Money {
  @funds.values().sum(each => each.unlocked_in(place))
}

pub spec fn Ledger.has(self, holding: Holding) -> Bool {
  @funds.get(holding.source) is some(source)
    and source.owner == holding.owner
    and source.balances.get(holding.position) == holding.amount
}

// Adds up a place's money from the funds themselves, without the index of arrivals.
pub spec fn Ledger.held(self, place: Place, counted: Counted) -> Money {
  @funds.values().sum(each => each.held(place, counted))
}

pub proof fn nothing_held(books: Ledger, place: Place, counted: Counted) {
  require books.held(place, counted) == 0

  claim every _, each in books.funds {
    every position, _ in each.balances { not position.counts(place, counted) }
  }

  prove every _, each in books.funds { each.held(place, counted) == 0 }
}

pub spec fn Holding.held(self, place: Place, counted: Counted) -> Money {
  if @position.counts(place, counted) { @amount } else { 0 }
}

pub fn Ledger.new() -> Ledger { Ledger {} }

// `taxes` is the part of the holding that goes to its booking's taxes.
pub fn Ledger.receive(edit self, day: Date, holding: Holding, taxes: Amount = 0) {
  proved require fund.can_start(holding.position, holding.amount, taxes)

  claim @keeps_funds_of(old self)
  claim every place: Place { @unlocked_in(place) == (old self).unlocked_in(place) }
  claim if fails { identical(self, old self) }
  claim every place: Place {
    every counted: Counted {
      fails
        or @held(place, counted)
          == (old self).held(place, counted)
            + (if holding.position.counts(place, counted) { holding.amount - taxes } else { 0 })
            + (if holding.position.for_taxes().counts(place, counted) { taxes } else { 0 })
    }
  }

  Holding { source, owner, position, amount } = holding
  if @funds.has(source) { fail Refusal.name_taken(source) }
  @total = @total.checked_add(amount) else fail Refusal.too_much_money
  @funds[source] = Fund(source, owner, amount, day, position, taxes)
  if amount > taxes { @arrivals.get_or_insert(position.place, Set()).add(source) }
  if taxes > 0 {
    @arrivals.get_or_insert(position.for_taxes().place, Set()).add(source)
  }
}

pub fn Ledger.transfer(edit self, day: Date, holding: Holding, to: Position) {
  proved require fund.is_allowed(holding.position, to)

  claim if holding.position.kind == :tax { @keeps_fare_money_of(old self) }
  claim @keeps_funds_of(old self)
  claim every place: Place {
    @unlocked_in(place) == (old self).unlocked_in(place)
      or (place == holding.position.place
        and holding.position.kind != :refundable
        and to.kind == :refundable)
  }

  claim every place: Place {
    every counted: Counted {
      @held(place, counted)
        == (old self).held(place, counted)
          + (if to.counts(place, counted) { holding.amount } else { 0 })
          - holding.held(place, counted)
    }
  }

  claim every id, now in @funds {
    (old @funds).get(id) is some(was)
      and now.owner == was.owner
      and every position, _ in now.balances {
        was.balances.has(position) or (id == holding.source and position == to)
      }
  }

  edit source = @funds.get(holding.source) else panic("a holding comes from this ledger")
  source.record(Movement { day, amount: holding.amount, from: holding.position, to })
  @arrivals.get_or_insert(to.place, Set()).add(holding.source)
}

// Lists the funds in the order that they first arrived.
pub fn Ledger.holdings(self, place: Place) -> List<Holding> {
  claim every holding in result { @has(holding) and holding.position.place == place }
  claim every holding in result { holding.position.kind != :locked or place is :booking(_) }
  claim every holding in result {
    if place is :taxes(_) {
      holding.position == Position { place, kind: :tax }
    } else {
      place == :refund or holding.position.kind != :tax
    }
  }

  claim every counted: Counted {
    result.sum(holding => holding.held(place, counted)) == @held(place, counted)
  }

  var found = List<Holding>()
  sources = @arrivals.get(place) else return found
  spec var done: [Name] = []
  for source in sources {
    invariant every id: Name { done.has(id) == (sources.has(id) and not _rest.has(id)) }
    invariant every counted: Counted {
      found.sum(holding => holding.held(place, counted)) == @held_by(done, place, counted)
    }

    held = @funds.get(source) else panic("funds are never removed")
    add_parts(edit found, source, held, place)
    prove every counted: Counted {
      @held_by(done + [source], place, counted)
        == @held_by(done, place, counted) + held.held(place, counted)
    } by {
      one_more_fund(self, done, source, place, counted)
    }

    spec done = done + [source]
  }

  found
}

spec fn Ledger.held_by(self, sources: [Name], place: Place, counted: Counted) -> Money {
  @funds.entry_list()
    .sum(entry => if sources.has(entry.key) { entry.value.held(place, counted) } else { 0 })
}

proof fn one_more_fund(books: Ledger, done: [Name], next: Name, place: Place, counted: Counted) {
  require books.funds.has(next) and not done.has(next)

  claim books.held_by(done + [next], place, counted)
    == books.held_by(done, place, counted) + books.funds[next].held(place, counted)

  if books.funds.position(next) is some(at) {
    sum_differs_at(
      books.funds.entry_list(),
      at,
      entry => if (done + [next]).has(entry.key) {
        entry.value.held(place, counted).units
      } else {
        0
      },
      entry => if done.has(entry.key) { entry.value.held(place, counted).units } else { 0 },
    )
  }
}

// A fund's balances are in no useful order, so its parts are sorted: the least refundable comes
// first, and then they go by credit.
fn add_parts(edit found: List<Holding>, source: Name, whole: Fund, place: Place) {
  claim every part in found {
    (old found).has(part)
      or (part.source == source
        and part.owner == whole.owner
        and part.position.place == place
        and whole.balances.get(part.position) == part.amount)
  }

  claim every counted: Counted {
    found.sum(part => part.held(place, counted))
      == (old found).sum(part => part.held(place, counted)) + whole.held(place, counted)
  }

  first = found.size
  for position, amount in whole.balances {
    if position.place == place {
      found.push(Holding { source, owner: whole.owner, position, amount })
    }
  }

  found[first..].sort_by(part => (-Int(part.position.kind), part.position.via else ""))
}

pub fn Ledger.balance(self, place: Place) -> Amount {
  claim result == @held(place, :everything)

  total_of(@holdings(place))
}

pub fn total_of(holdings: [Holding]) -> Amount { holdings.sum(holding => holding.amount) }
