// Who may lose a desk, and who may gain one, when a day goes from `before` to `after`. These
// compare just the two ends, so they fit any change, however many people it moves.
import ../share/plan { TeamId }
import ./day { Booking, Day }
import ./day_rules { has_booked, is_in_share, over_share }

pub fn are_fair(before: Day, after: Day) -> Bool {
  displaces_in_order(before, after)
    and displaces_only_for_shares(before, after)
    and seats_in_order(before, after)
    and new_bookings_borrow_last(before, after)
}

// Anyone who lost a desk, if they alone had it back, would be the latest borrower from the team
// furthest over its share, with ties going against the latest booking.
pub fn displaces_in_order(before: Day, after: Day) -> Bool {
  over = after.bookings.map(booking => over_share(after, booking.team_id))
  every position, loser in after.bookings {
    not lost_desk(before, loser)
      or (over[position] >= 0 and every i, other in after.bookings {
        other.seat is not :desk
          or if other.team_id == loser.team_id {
            i < position
          } else {
            over[i] <= over[position] + Int(i < position)
          }
      })
  }
}

// Nobody is displaced so that someone else can borrow. Since nobody waits while a desk is free,
// this settles how many lose their desks.
pub fn displaces_only_for_shares(before: Day, after: Day) -> Bool {
  not after.bookings.any(booking => lost_desk(before, booking)) or every i, it in after.bookings {
    not has_new_desk(before, it) or is_owed_desk(before, after, i)
  }
}

// Whoever got a desk from the waiting list was ahead of everyone who is still on it. Those whose
// teams have share left go first, and then whoever booked first.
pub fn seats_in_order(before: Day, after: Day) -> Bool {
  over = after.bookings.map(booking => over_share(after, booking.team_id))
  every position, seated in after.bookings {
    not was_seated(before, seated) or every i, other in after.bookings {
      (was_owed, is_owed) = (over[position] <= 0, over[i] < 0)
      goes_by_time = other.team_id == seated.team_id or is_owed == was_owed
      was_ahead = if goes_by_time { position < i } else { was_owed }
      other.seat is :desk or was_ahead or not was_waiting(before, other)
    }
  }
}

// A new booking only borrows a desk if nobody is waiting, even one that a change of team makes.
pub fn new_bookings_borrow_last(before: Day, after: Day) -> Bool {
  after.bookings.all(it => it.seat is :desk) or every i, it in after.bookings {
    it.seat is not :desk or has_booking(before, it) or is_owed_desk(before, after, i)
  }
}

// A booking that's put back may be within the share, though teammates who booked later borrow. Any
// other new booking is the last, so for that the two tests agree.
fn is_owed_desk(before: Day, after: Day, position: Size) -> Bool {
  require position < after.bookings.size

  booking = after.bookings[position]
  over_share(after, booking.team_id) <= 0
    or (not has_booking(before, booking) and is_in_share(after, position, booking.team_id))
}

pub fn lost_desk(before: Day, booking: Booking) -> Bool {
  booking.seat is not :desk and had_desk(before, booking)
}

pub fn was_seated(before: Day, booking: Booking) -> Bool {
  booking.seat is :desk and was_waiting(before, booking)
}

fn has_new_desk(before: Day, booking: Booking) -> Bool {
  booking.seat is :desk and not had_desk(before, booking)
}

pub fn had_desk(before: Day, booking: Booking) -> Bool {
  before.bookings.any(earlier => earlier.seat is :desk and is_same(earlier, booking))
}

pub fn was_waiting(before: Day, booking: Booking) -> Bool {
  before.bookings.any(earlier => earlier.seat is not :desk and is_same(earlier, booking))
}

pub fn has_booking(on: Day, booking: Booking) -> Bool {
  on.bookings.any(other => is_same(other, booking))
}

// Nobody has gained or lost a booking but `person_id`, and any that they've gained is under
// `team_id`.
pub spec fn rebooks_only(before: Day, after: Day, person_id: Str?, team_id: TeamId?) -> Bool {
  (every it in before.bookings { has_booking(after, it) or person_id == it.person_id })
    and every it in after.bookings {
      has_booking(before, it) or (person_id == it.person_id and team_id == it.team_id)
    }
}

// Any new booking was made at `now`, for someone who had one already.
pub spec fn only_renews(before: Day, after: Day, now: Moment) -> Bool {
  every it in after.bookings {
    has_booking(before, it) or (it.booked_at == now and has_booked(before, it.person_id))
  }
}

// Only a booking's seat can change. One that's made afresh, as under another team, is a different
// one.
pub fn is_same(first: Booking, second: Booking) -> Bool {
  first.number == second.number
    and first.booked_at == second.booked_at
    and first.team_id == second.team_id
    and first.person_id == second.person_id
}
