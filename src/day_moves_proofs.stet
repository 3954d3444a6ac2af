// Why each change to a day is fair. None of this is compiled.
import ../share/plan { TeamId }
import ./day { Booking, Day }
import ./day_moves { had_desk, lost_desk, was_seated, was_waiting }
import ./day_rules { desks_taken, has_everyone_once, is_sound, only_borrowers_wait, over_share }

// ## Days that have the same bookings, in the same positions

pub spec fn only_seats_differ(before: Day, after: Day) -> Bool {
  after.bookings.size == before.bookings.size and every i, booking in before.bookings {
    after.bookings[i] == Booking { ..booking, seat: after.bookings[i].seat }
  }
}

// The booking at `position` has gained a desk or lost one, and no other has changed.
pub spec fn moves_one(before: Day, after: Day, position: Int) -> Bool {
  moved = before.bookings.get(position) else return false
  only_seats_differ(before, after)
    and (after.bookings[position].seat is :desk) == (moved.seat is not :desk)
    and (every i, booking in before.bookings { i == position or after.bookings[i] == booking })
    and every id: TeamId {
      over_share(after, id) - over_share(before, id)
        == if id != moved.team_id { 0 } else if moved.seat is :desk { -1 } else { 1 }
    }
}

spec fn is_lost(before: Day, after: Day, position: Int) -> Bool {
  0 <= position < before.bookings.size
    and position < after.bookings.size
    and before.bookings[position].seat is :desk
    and after.bookings[position].seat is not :desk
}

pub spec fn nobody_lost(before: Day, after: Day) -> Bool {
  every i, _ in after.bookings { not is_lost(before, after, i) }
}

// These three are the rules in day_moves.stet, by position.

spec fn gains_are_owed(before: Day, after: Day) -> Bool {
  every i, booking in after.bookings {
    if is_lost(after, before, i) { over_share(after, booking.team_id) <= 0 }
  }
}

spec fn losses_in_order(before: Day, after: Day) -> Bool {
  every position, loser in after.bookings {
    if is_lost(before, after, position) {
      over = over_share(after, loser.team_id)
      over >= 0 and every i, other in after.bookings {
        if other.seat is :desk {
          if other.team_id == loser.team_id {
            i < position
          } else {
            over_share(after, other.team_id) <= over + Int(i < position)
          }
        }
      }
    }
  }
}

spec fn gains_in_order(before: Day, after: Day) -> Bool {
  every position, seated in after.bookings {
    every i, other in after.bookings {
      if is_lost(after, before, position)
          and other.seat is not :desk
          and not is_lost(before, after, i) {
        was_owed = over_share(after, seated.team_id) <= 0
        is_owed = over_share(after, other.team_id) < 0
        if other.team_id == seated.team_id or is_owed == was_owed { position < i } else { was_owed }
      }
    }
  }
}

// ## The three stages of a new plan

pub spec fn has_seated_owed(first: Day, on: Day) -> Bool {
  only_seats_differ(first, on)
    and nobody_lost(first, on)
    and gains_are_owed(first, on)
    and gains_in_order(first, on)
}

pub spec fn has_displaced(first: Day, on: Day) -> Bool {
  only_seats_differ(first, on)
    and only_borrowers_wait(on)
    and gains_are_owed(first, on)
    and gains_in_order(first, on)
    and losses_in_order(first, on)
}

pub spec fn has_seated_borrowers(first: Day, on: Day) -> Bool {
  only_seats_differ(first, on)
    and only_borrowers_wait(on)
    and nobody_lost(first, on)
    and gains_in_order(first, on)
}

pub proof fn seating_one_owed(first: Day, before: Day, after: Day) {
  require has_seated_owed(first, before) and not only_borrowers_wait(before)
  require before.next_in_line() is some(at) and moves_one(before, after, at)
  claim has_seated_owed(first, after)
}

pub proof fn displacing_one(first: Day, before: Day, after: Day) {
  require has_displaced(first, before)
  require before.next_to_displace() is some(at) and moves_one(before, after, at)
  claim has_displaced(first, after)
}

pub proof fn seating_one_borrower(first: Day, before: Day, after: Day) {
  require has_seated_borrowers(first, before)
  require before.next_in_line() is some(at) and moves_one(before, after, at)
  claim has_seated_borrowers(first, after)
}

pub proof fn reseating_is_fair(before: Day, after: Day) {
  require has_everyone_once(before)
  require has_displaced(before, after) or has_seated_borrowers(before, after)
  claim day_moves.are_fair(before, after)

  prove every i, booking in after.bookings {
    had_desk(before, booking) == (before.bookings[i].seat is :desk)
  }

  prove every i, booking in after.bookings {
    was_waiting(before, booking) == (before.bookings[i].seat is not :desk)
  }
}

// ## A new booking

// The last booking in `after` is new. If it has a desk in a full office, a borrower gave way.
pub spec fn adds_one(before: Day, after: Day) -> Bool {
  added = after.bookings.last() else return false
  reclaims = added.seat is :desk and desks_taken(before.bookings) >= before.plan.desks
  loser: Int = if reclaims { before.next_to_displace() else -1 } else { -1 }
  after.bookings.size == before.bookings.size + 1
    and (not reclaims or (loser >= 0 and over_share(before, added.team_id) < 0))
    and (every i, booking in before.bookings {
      booking.person_id != added.person_id
        and after.bookings[i] == Booking { ..booking, seat: after.bookings[i].seat }
        and (after.bookings[i].seat is :desk) == (booking.seat is :desk and i != loser)
    })
    and every id: TeamId {
      over_share(after, id) - over_share(before, id)
        == Int(added.seat is :desk and added.team_id == id)
          - Int(reclaims and before.bookings[loser].team_id == id)
    }
}

pub proof fn booking_is_fair(before: Day, after: Day) {
  require is_sound(before) and adds_one(before, after)
  claim day_moves.are_fair(before, after)

  prove every i, booking in after.bookings {
    had_desk(before, booking) == (i < before.bookings.size and before.bookings[i].seat is :desk)
  }

  prove every i, booking in after.bookings {
    was_waiting(before, booking)
      == (i < before.bookings.size and before.bookings[i].seat is not :desk)
  }
}

// ## A cancellation, and a change of team

// `rest` is the day without the canceled booking, before anyone has been given its desk.
pub proof fn canceling_is_fair(before: Day, rest: Day, after: Day) {
  require has_everyone_once(before)
    and every booking in rest.bookings { before.bookings.has(booking) }
  require identical(after, rest) or (rest.next_in_line() is some(at) and moves_one(rest, after, at))
  claim day_moves.are_fair(before, after)

  prove only_seats_differ(rest, after)
  prove every i, booking in after.bookings {
    had_desk(before, booking) == (rest.bookings[i].seat is :desk)
  }

  prove every i, booking in after.bookings {
    was_waiting(before, booking) == (rest.bookings[i].seat is not :desk)
  }
}

// Only the leaver's team can be short of its share, and by one desk, which then goes to that team.
pub proof fn seating_restores_shares(rest: Day, after: Day, team_id: TeamId) {
  require day_rules.serves_teammates_in_order(rest)
  require every booking in rest.bookings {
    booking.seat is :desk or over_share(rest, booking.team_id) >= -Int(booking.team_id == team_id)
  }

  require (identical(after, rest) and only_borrowers_wait(rest))
    or (rest.next_in_line() is some(at) and moves_one(rest, after, at))
  claim day_rules.honors_shares(after)
}

// `queued` is the day with the new booking at the end of the waiting list, before anyone has moved.
pub proof fn rebooking_is_fair(before: Day, queued: Day, after: Day) {
  require has_everyone_once(before) and has_everyone_once(queued)
  require every i, booking in queued.bookings {
    if i < queued.bookings.size - 1 {
      before.bookings.has(booking)
    } else {
      booking.seat is :waiting and not day_moves.has_booking(before, booking)
    }
  }

  require only_seats_differ(queued, after) and day_moves.are_fair(queued, after)
  claim day_moves.are_fair(before, after)

  prove every i, booking in after.bookings {
    had_desk(before, booking) == (queued.bookings[i].seat is :desk)
      and had_desk(queued, booking) == (queued.bookings[i].seat is :desk)
  }

  prove every i, booking in after.bookings {
    was_waiting(queued, booking) == (queued.bookings[i].seat is not :desk)
      and was_waiting(before, booking)
        == (queued.bookings[i].seat is not :desk and i < queued.bookings.size - 1)
  }
}
