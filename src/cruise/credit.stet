// The terms of a future cruise credit. Its money is in the ledger.
import time { Date }
import ./booking { Trip }
import ./names { Name }
import ./refusal { Refusal }

pub data Restrictions {
  transferable: Bool = false,  // It may pay for a guest other than its owner.
  sail_by: Date? = none,
  ladders: List<Name>? = none,  // It only pays for fares on these ladders. With none, any will do.
}

pub data Credit {
  id: Name,
  owner: Name,
  expires: Date,  // As it was issued. An earlier `sail_by` cuts it short, so see `last_day`.
  restrictions: Restrictions,
  is_promotional: Bool = false,  // A credit holds promotional money or paid money, and never both.
}

// Returns the last day on which it can be put on a booking. No trip that it allows is left after
// `sail_by`.
pub fn Credit.last_day(self) -> Date { min(@expires, @restrictions.sail_by else @expires) }

pub fn Credit.is_expired(self, day: Date) -> Bool { @last_day() < day }

pub spec fn Credit.is_good_for(self, ladder: Name) -> Bool {
  @restrictions.ladders?.has(ladder) != false
}

pub spec fn Credit.allows(self, trip: Trip) -> Bool {
  trip.sails <= (@restrictions.sail_by else trip.sails) and @is_good_for(trip.ladder.name)
}

// Says whether the two differ only in name, or in how they list the same ladders.
pub fn Credit.has_terms_of(self, other: Credit) -> Bool {
  claim if result {
    every name: Name { @is_good_for(name) == other.is_good_for(name) }
  }

  (mine, theirs) = (@restrictions, other.restrictions)
  @owner == other.owner
    and @expires == other.expires
    and @is_promotional == other.is_promotional
    and mine.transferable == theirs.transferable
    and mine.sail_by == theirs.sail_by
    and mine.covers_ladders_of(theirs)
    and theirs.covers_ladders_of(mine)
}

fn Restrictions.covers_ladders_of(self, other: Restrictions) -> Bool {
  allowed = @ladders else return true
  wanted = other.ladders else return false
  wanted.all(name => allowed.has(name))
}

// Says whether this is a promotion that doesn't allow the trip's date or ladder.
pub fn Credit.is_left_behind_by(self, trip: Trip) -> Bool {
  claim result == (@is_promotional and not @allows(trip))

  @is_promotional and @refusal_of(trip) is not none
}

// The restrictions go on applying for as long as the credit's money is on a booking.
pub fn Credit.check_allows(self, guest: Name, trip: Trip) {
  // A credit that hasn't expired is worth something: it pays for its owner to sail that very day.
  claim if not @is_expired(trip.sails)
      and guest == @owner
      and @restrictions.ladders?.has(trip.ladder.name) != false {
    succeeds
  }

  claim if succeeds { @allows(trip) }

  if guest != @owner and not @restrictions.transferable { fail Refusal.wrong_guest(@id, @owner) }
  if @refusal_of(trip) is some(reason) { fail reason }
}

// Returns none if the credit allows the trip's date and ladder.
fn Credit.refusal_of(self, trip: Trip) -> Refusal? {
  if @restrictions.sail_by is some(last) and trip.sails > last { return :sails_too_late(@id, last) }
  if @restrictions.ladders is some(allowed) and not allowed.has(trip.ladder.name) {
    return :wrong_ladder(@id, trip.ladder.name)
  }

  none
}
