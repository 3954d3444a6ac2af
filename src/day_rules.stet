// The rules about a day, as NOTES.md gives them. day.stet is proved to follow them, and the store
// tests them on every save. They share no code with day.stet, so that one slip can't change both.
import ../share/plan { TeamId }
import ./day { Booking, Day }

pub fn desks_taken(bookings: [Booking]) -> Size { bookings.count(booking => booking.seat is :desk) }

pub fn desks_held(bookings: [Booking], team_id: TeamId) -> Size {
  bookings.count(booking => booking.seat is :desk and booking.team_id == team_id)
}

pub fn over_share(on: Day, team_id: TeamId) -> Int {
  desks_held(on.bookings, team_id) - on.plan.share_of(team_id)
}

// Whether a desk at this position in the order is within the team's share.
pub fn is_in_share(on: Day, position: Size, team_id: TeamId) -> Bool {
  require position <= on.bookings.size

  desks_held(on.bookings[..position], team_id) < on.plan.share_of(team_id)
}

// ## True of every day

pub fn is_sound(on: Day) -> Bool {
  is_within_capacity(on) and has_everyone_once(on) and wastes_no_desk(on)
}

pub fn is_within_capacity(on: Day) -> Bool { desks_taken(on.bookings) <= on.plan.desks }

pub fn has_everyone_once(on: Day) -> Bool {
  every i, first in on.bookings {
    every j, second in on.bookings { j <= i or first.person_id != second.person_id }
  }
}

pub fn wastes_no_desk(on: Day) -> Bool {
  desks_taken(on.bookings) >= on.plan.desks or on.bookings.all(booking => booking.seat is :desk)
}

pub fn is_numbered(on: Day) -> Bool {
  every i, booking in on.bookings {
    booking.number < (on.bookings.get(i + 1)?.number else on.next_number)
  }
}

// ## True until the cutoff

// Together these say that the first of a team to book, up to its share, all have desks.
pub fn honors_shares(on: Day) -> Bool { only_borrowers_wait(on) and serves_teammates_in_order(on) }

pub fn only_borrowers_wait(on: Day) -> Bool {
  on.bookings.all(booking => booking.seat is :desk or over_share(on, booking.team_id) >= 0)
}

// Nobody waits while a teammate who booked later has a desk.
pub fn serves_teammates_in_order(on: Day) -> Bool {
  every i, first in on.bookings {
    first.seat is :desk or every j, second in on.bookings {
      j <= i or second.team_id != first.team_id or second.seat is not :desk
    }
  }
}

// ## Who is displaced

// Whether this is the latest borrower from the team furthest over its share, with ties going
// against the latest booking.
pub fn must_give_way(on: Day, position: Int) -> Bool {
  chosen = on.bookings.get(position) else return false
  furthest = over_share(on, chosen.team_id)
  chosen.seat is :desk and furthest > 0 and every i, other in on.bookings {
    other.seat is not :desk
      or over_share(on, other.team_id) < furthest
      or (over_share(on, other.team_id) == furthest and i <= position)
  }
}

pub spec fn is_latest_borrower(on: Day, position: Int) -> Bool {
  chosen = on.bookings.get(position) else return false
  chosen.seat is :desk and over_share(on, chosen.team_id) > 0 and every i, other in on.bookings {
    i <= position or other.seat is not :desk or other.team_id != chosen.team_id
  }
}

// Everyone who had a desk still has it, apart from `leaver_id` if their booking is gone altogether.
pub fn keeps_desks(before: Day, after: Day, leaver_id: Str?) -> Bool {
  before.bookings.all(booking => {
    booking.seat is not :desk
      or after.bookings.has(booking)
      or (leaver_id is some(id) and booking.person_id == id and not has_booked(after, id))
  })
}

pub fn has_booked(on: Day, person_id: Str) -> Bool {
  on.bookings.any(booking => booking.person_id == person_id)
}

// ## Who gets a desk that comes free

// Whether this is whoever booked first among those waiting whose team has some of its share left,
// or else whoever booked first.
pub fn is_next_in_line(on: Day, position: Int) -> Bool {
  chosen = on.bookings.get(position) else return false
  is_owed = over_share(on, chosen.team_id) < 0
  chosen.seat is not :desk and every i, other in on.bookings {
    other.seat is :desk
      or if (over_share(on, other.team_id) < 0) == is_owed { position <= i } else { is_owed }
  }
}

// ## Where a canceled booking goes back

pub spec fn is_place_for(on: Day, position: Int, canceled: Booking) -> Bool {
  0 <= position <= on.bookings.size and every i, other in on.bookings {
    if i <= position { (other.number > canceled.number) == (i == position) }
  }
}

pub fn without(take on: Day, position: Size) -> Day {
  require position < on.bookings.size

  on.bookings.remove(position)
  on
}
