// The rules for money that leaves a booking: which money goes, and in what form.
import time { Date }
import ./booking { Booking }
import ./credit { Credit, Restrictions }
import ./fund { Kind }
import ./ledger { Holding }
import ./money { Amount }

// A credit that would last past the end of the calendar lasts until this day.
const end_of_calendar = Date { year: 9999, month: 12, day: 31 }

// Money on a booking, and the credit that it came from unless it was paid directly.
pub data Stake {
  holding: Holding,
  origin: Credit?,
  is_left_behind: Bool = false,  // It's a promotion that doesn't allow the booking's next trip.
}

pub data Share { stake: Stake, kept: Amount, charged: Amount, returned: Amount }
pub type Form = cash | same_credit(Credit) | new_credit(expires: Date, restrictions: Restrictions)

// Fares and penalties use money in this order. Promotions come last, since any use of one while
// paid money is handed back would trade the promotion for that money.
table turn(kind: Kind) -> Int {
  :non_refundable or :locked => 0
  :refundable or :tax        => 1  // Tax money is never a stake, since it has a place of its own.
  :promotional               => 2
}

fn Stake.kind(self) -> Kind { @holding.position.kind }

pub spec fn Stake.is_paid(self) -> Bool { @kind() != :promotional }

// Within a turn, what has to be used soonest goes first, and then what reached the booking first.
fn in_turn(stakes: [Stake]) -> List<Stake> {
  claim is_permutation(result, stakes)
  claim every at in 1..result.size { result[at - 1].is_paid() or not result[at].is_paid() }

  stakes.sorted_by(stake => (turn(stake.kind()), stake.origin?.last_day() else end_of_calendar))
}

// Keeps up to `keep` on the booking, takes a penalty, and returns the rest. The penalty is up to
// `paid_charge` of paid money, and if that comes to less than `charge`, promotions make it up.
// What's left behind has no part in that. None of it is kept, and it pays up to `uncovered`.
pub fn divide(
  stakes: [Stake],
  keep: Amount,
  charge: Amount,
  paid_charge: Amount,
  uncovered: Amount = 0,
) -> List<Share> {
  proved require charge <= paid_charge
  proved require every stake in stakes { not (stake.is_left_behind and stake.is_paid()) }

  spec held = stakes.sum(stake => if stake.is_left_behind { 0 } else { stake.holding.amount })
  spec left = stakes.sum(stake => if stake.is_left_behind { stake.holding.amount } else { 0 })
  spec paid = stakes.sum(stake => if stake.is_paid() { stake.holding.amount } else { 0 })
  spec from_paid = min(paid_charge, max(paid - keep, 0))
  spec penalty = max(from_paid, min(charge, held - keep))

  claim every share in result { stakes.has(share.stake) }
  claim every share in result {
    share.kept + share.charged + share.returned == share.stake.holding.amount
  }

  claim every share in result { share.charged <= max(paid_charge, uncovered) }
  claim result.sum(share => share.kept) == min(keep, held)
  claim result.sum(share => share.charged) == penalty + min(uncovered, left)
  claim result.sum(share => share.returned)
    == max(held - keep - penalty, 0) + max(left - uncovered, 0)
  claim result.sum(share => if share.stake.is_left_behind {
    share.charged + share.returned
  } else {
    0
  }) == left

  // Promotions make no difference to how much paid money is charged, or comes back.
  claim result.sum(share => if share.stake.is_paid() { share.charged } else { 0 }) == from_paid
  claim result.sum(share => if share.stake.is_paid() { share.returned } else { 0 })
    == max(paid - keep - paid_charge, 0)

  ordered = in_turn(stakes)
  var shares = List<Share>(), to_keep = keep, taken: Amount = 0, to_cover = uncovered
  for at, stake in ordered {
    spec seen = ordered[..at].sum(each => if each.is_left_behind { 0 } else { each.holding.amount })
    spec left_seen =
      ordered[..at].sum(each => if each.is_left_behind { each.holding.amount } else { 0 })
    spec paid_seen = ordered[..at].sum(each => if each.is_paid() { each.holding.amount } else { 0 })
    spec paid_taken = min(paid_charge, max(paid_seen - keep, 0))

    invariant seen >= 0 and to_keep == max(keep - seen, 0)
    invariant left_seen >= 0 and to_cover == max(uncovered - left_seen, 0)
    invariant taken <= max(seen - keep, 0)
    invariant taken == max(paid_taken, min(charge, seen - keep))
    invariant shares.sum(share => share.kept) == keep - to_keep
    invariant shares.sum(share => share.charged) == taken + uncovered - to_cover
    invariant shares.sum(share => share.returned)
      == seen + left_seen - (keep - to_keep) - taken - (uncovered - to_cover)
    invariant shares.sum(share => if share.stake.is_left_behind {
      share.charged + share.returned
    } else {
      0
    }) == left_seen

    invariant if at == 0 or ordered[at - 1].is_paid() { paid_seen == seen }
    invariant shares.sum(share => if share.stake.is_paid() { share.charged } else { 0 })
      == paid_taken
    invariant shares.sum(share => if share.stake.is_paid() { share.returned } else { 0 })
      == max(paid_seen - keep - paid_charge, 0)

    amount = stake.holding.amount
    if stake.is_left_behind {
      covered = min(amount, to_cover)
      shares.push(Share { stake, kept: 0, charged: covered, returned: amount - covered })
      to_cover -= covered
      continue
    }

    kept = min(amount, to_keep)
    limit = if stake.holding.is_paid() { paid_charge } else { charge }
    charged = min(amount - kept, max(limit - taken, 0))
    shares.push(Share { stake, kept, charged, returned: amount - kept - charged })
    to_keep -= kept
    taken += charged
  }

  shares
}

// The day on which a new credit from this booking would expire.
pub spec fn new_date(booking: Booking, day: Date) -> Date {
  day.plus_months(booking.trip.ladder.credit_months) else end_of_calendar
}

// Says how a stake comes back from a booking. With `as_credit`, the guest prefers credit to cash.
pub fn Stake.form(self, booking: Booking, day: Date, as_credit: Bool) -> Form {
  claim if result is :cash { @kind() == :refundable }
  claim if @kind() == :refundable and not as_credit { result is :cash }

  // Rebooking never sheds a restriction, and only the line's cancellation gives more time.
  claim if result is :same_credit(credit) { @origin == credit }
  claim if result is :new_credit(expires, restrictions) and @origin is some(origin) {
    booking.status == :canceled_by_line
      and restrictions == Restrictions { ..origin.restrictions, sail_by: restrictions.sail_by }
      and expires >= origin.expires
  }

  is_refundable = @kind() == :refundable
  if is_refundable and not as_credit { return :cash }

  ladder = booking.trip.ladder
  expires = day.plus_months(ladder.credit_months) else end_of_calendar
  origin = @origin
    else return :new_credit(expires, Restrictions { transferable: ladder.credit_transferable })

  if booking.status == :canceled_by_line and origin.last_day() < expires {
    sail_by = origin.restrictions.sail_by.map(last => max(last, expires))
    return :new_credit(max(origin.expires, expires), Restrictions {
      ..origin.restrictions,
      sail_by,
    })
  }

  if is_refundable and origin.is_expired(day) { :cash } else { :same_credit(origin) }
}
