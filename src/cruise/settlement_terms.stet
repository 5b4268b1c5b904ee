// The terms for claims about money that leaves a booking. None of this is built into the program.
part of settlement

// The day on which a new credit from this booking would expire. The code works that out for itself.
pub spec fn new_date(booking: Booking, day: Date) -> Date {
  day.plus_months(booking.trip.ladder.credit_months) else end_of_calendar
}

// The stakes that a claim adds up. Those that aren't left behind are eligible for the next fare.
pub type Group = all | paid | eligible | left_behind

pub spec fn Stake.is_paid(self) -> Bool { @kind() != :promotional }

pub spec fn Stake.is_in(self, group: Group) -> Bool {
  match group {
    :all => true
    :paid => @is_paid()
    :eligible => not @is_left_behind
    :left_behind => @is_left_behind
  }
}

pub spec fn held(stakes: [Stake], group: Group) -> Money {
  stakes.sum(stake => if stake.is_in(group) { stake.holding.amount } else { 0 })
}

pub spec fn total_kept(shares: [Share]) -> Money { shares.sum(share => share.kept) }

pub spec fn total_charged(shares: [Share], group: Group) -> Money {
  shares.sum(share => if share.stake.is_in(group) { share.charged } else { 0 })
}

pub spec fn total_returned(shares: [Share], group: Group) -> Money {
  shares.sum(share => if share.stake.is_in(group) { share.returned } else { 0 })
}

// The fare keeps all the eligible money that fits it, and the surplus pays as much of the penalty
// as lies beyond the fare. What's left behind all leaves, and pays what eligible money can't cover.
pub spec fn is_divided(stakes: [Stake], dues: Dues, shares: [Share]) -> Bool {
  Dues { fare, penalty, penalty_on_paid } = dues
  (paid, eligible, left) =
    (held(stakes, :paid), held(stakes, :eligible), held(stakes, :left_behind))
  from_paid = max(min(paid, penalty_on_paid) - fare, 0)
  from_eligible = max(from_paid, min(eligible, penalty) - fare)
  from_left = min(left, max(penalty - eligible, 0))

  total_kept(shares) == min(eligible, fare)
    and total_charged(shares, :all) == from_eligible + from_left
    and total_returned(shares, :all) == max(eligible - fare - from_eligible, 0) + left - from_left
    and total_charged(shares, :left_behind) + total_returned(shares, :left_behind) == left
    // Promotions make no difference to how much paid money is charged, or comes back.
    and total_charged(shares, :paid) == from_paid
    and total_returned(shares, :paid) == max(paid - max(fare, penalty_on_paid), 0)
}

// No one stake is charged more than lies beyond the fare, or beyond all the eligible money.
pub spec fn highest_charge(stakes: [Stake], dues: Dues) -> Money {
  max(max(dues.penalty_on_paid - dues.fare, dues.penalty - held(stakes, :eligible)), 0)
}

// Where `divide` stands once it has drawn on the stakes that it has `seen`.
spec fn has_shared_out(seen: [Stake], needs: Needs, shares: [Share], unmet: Needs) -> Bool {
  (paid, eligible, left) = (held(seen, :paid), held(seen, :eligible), held(seen, :left_behind))
  kept = min(eligible, needs.fare)
  from_paid = min(needs.charge_on_paid, max(paid - needs.fare, 0))
  from_eligible = max(from_paid, min(needs.charge, eligible - needs.fare))
  from_left = min(left, needs.uncovered)

  0 <= paid <= eligible
    and left >= 0
    and unmet.fare == needs.fare - kept
    and unmet.charge == max(needs.charge - from_eligible, 0)
    and unmet.charge_on_paid == needs.charge_on_paid - from_eligible
    and unmet.uncovered == needs.uncovered - from_left
    and total_kept(shares) == kept
    and total_charged(shares, :all) == from_eligible + from_left
    and total_returned(shares, :all) == eligible - kept - from_eligible + left - from_left
    and total_charged(shares, :left_behind) + total_returned(shares, :left_behind) == left
    and total_charged(shares, :paid) == from_paid
    and total_returned(shares, :paid) == max(paid - needs.fare - needs.charge_on_paid, 0)
}

pub proof fn paid_money_is_eligible(stakes: [Stake]) {
  require every stake in stakes { not (stake.is_left_behind and stake.is_paid()) }

  claim 0 <= held(stakes, :paid) <= held(stakes, :eligible)
}
