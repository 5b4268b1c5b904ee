// The terms and lemmas that carry the proof of `release` from dividing a booking's money, through
// its receipt, to the ledger. None of this is built into the program.
part of account

spec fn Account.is_on(self, id: Name, holding: Holding) -> Bool {
  holding.position.place == :booking(id)
    and holding.position.kind != :tax
    and @ledger.funds.get(holding.source)?.owner == holding.owner
}

spec fn Account.is_origin_of(self, stake: Stake) -> Bool {
  Holding { owner, position, .. } = stake.holding
  id = position.via else return stake.origin is none
  stake.origin == @credits.get(id) and may_hold(@credits, id, owner, position.kind)
}

spec fn leaving(shares: [Share], id: Name, counted: Counted) -> Money {
  shares.sum(share => if share.stake.holding.position.counts(:booking(id), counted) {
    share.charged + share.returned
  } else {
    0
  })
}

// The shares charge what they should, and take off the booking all that it doesn't keep.
spec fn Account.is_settled_by(self, day: Date, id: Name, next: Trip?, shares: [Share]) -> Bool {
  (place, barred) = (Place.booking(id), @barred_from(next))
  total_charged(shares, :all) == @charge(day, id, next, :everything)
    and total_charged(shares, :paid) == @charge(day, id, next, :paid_only)
    and leaving(shares, id, :everything)
      == @ledger.held(place, :everything) - @kept(id, next, :everything)
    and leaving(shares, id, :paid_only)
      == @ledger.held(place, :paid_only) - @kept(id, next, :paid_only)
    and leaving(shares, id, barred) == @ledger.held(place, barred)
}

// Matches the ledger's ways of counting money with the groups of stakes.
proof fn sum_what_leaves(shares: [Share], id: Name, barred: Counted) {
  require every share in shares {
    share.stake.holding.position.place == :booking(id)
      and share.stake.is_left_behind == share.stake.holding.position.counts(:booking(id), barred)
  }

  claim leaving(shares, id, :everything)
    == total_charged(shares, :all) + total_returned(shares, :all)
  claim leaving(shares, id, :paid_only)
    == total_charged(shares, :paid) + total_returned(shares, :paid)
  claim leaving(shares, id, barred)
    == total_charged(shares, :left_behind) + total_returned(shares, :left_behind)
}

spec fn taken(lines: [Line], id: Name, counted: Counted) -> Money {
  lines.sum(line => line.holding.held(:booking(id), counted))
}

spec fn Account.can_post(self, id: Name, line: Line) -> Bool {
  @is_on(id, line.holding) and match line.outcome {
    :cash => line.holding.position.kind == :refundable
    :credit(credit) | :expired(credit) =>
      may_hold(@credits, credit.id, line.holding.owner, line.holding.position.kind)
    :penalty => true
  }
}

proof fn none_barred(now: Account, earlier: Account, id: Name, next: Trip?) {
  require now.ledger.held(:booking(id), earlier.barred_from(next)) == 0
  require every name, credit in earlier.credits { now.credits.get(name) == credit }

  claim if next is some(trip) { now.promotions_allow(id, trip) }

  ledger.nothing_held(now.ledger, :booking(id), earlier.barred_from(next))
}
