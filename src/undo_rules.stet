// What an undo may bring back, and whom it may displace. store_rules.stet tests each of these on
// every save. They share no code with cancellations.stet, so that one slip can't change both.
import time { Date }
import ./day { Booking, Day }
import ./day_moves { is_same, lost_desk }
import ./day_rules { desks_taken, has_booked, is_in_share, over_share }
import ./state { Cancellation, State }

// Whether this is the user's own booking as it was when they canceled it, and they may still undo.
pub fn may_put_back(
  before: State,
  user_id: Str,
  date: Date,
  booking: Booking,
  now: Moment,
) -> Bool {
  // The owner is tested first, since reading the row copies it.
  booking.person_id == user_id
    and before.cancellations.get((user_id, date)) is some(last)
    and is_same(last.booking, booking)
    and now < last.at + 5m
    and not last.has_changed_team
}

// The position in `saved` of the booking that this change puts back, if it's an undo.
pub fn put_back(before: State, user_id: Str, date: Date, saved: Day?, now: Moment) -> Size? {
  if not before.cancellations.has((user_id, date)) { return none }
  (try saved).bookings.find_where(booking => may_put_back(before, user_id, date, booking, now))
}

// What an undo has to meet besides `day_changes.moves_fairly`. That counts the desk that's put
// back, so it would let an undo displace the teammate who moved into the share. This asks that the
// loser's team was over its share already, the office was full, and the booking is within the
// share.
pub fn displaces_only_borrowers(before: Day?, after: Day?, restored: Size) -> Bool {
  (was, saved) = (before else return true, after else return true)
  is_full = desks_taken(was.bookings) >= was.plan.desks
  may_displace = is_full and is_in_share(saved, restored, saved.bookings[restored].team_id)
  saved.bookings.all(booking => {
    not lost_desk(was, booking) or (may_displace and over_share(was, booking.team_id) > 0)
  })
}

// Unless the team has share left, whoever loses a desk to an undo had none just before the
// cancellation.
pub fn spares_bystanders(
  before: State,
  user_id: Str,
  date: Date,
  old_day: Day?,
  new_day: Day?,
  now: Moment,
) -> Bool {
  last = before.cancellations.get((user_id, date)) else return true
  (was, saved) = (old_day else return true, new_day else return true)
  is_undone = not has_booked(was, user_id)
    and saved.bookings.any(it => may_put_back(before, user_id, date, it, now))
  not is_undone or over_share(was, last.booking.team_id) < 0 or saved.bookings.all(it => {
    not lost_desk(was, it) or (last.desk_holders is some(ids) and not ids.has(it.person_id))
  })
}

// A row only ever has a booking that its owner had, the time at which they gave that up, and who
// had desks until then. Only a change of their team since then marks it.
pub fn is_true_record(
  before: State,
  after: State,
  key: (Text, Date),
  user_id: Str,
  now: Moment,
) -> Bool {
  last = after.cancellations.get(key) else return true
  if before.cancellations.get(key) is some(was)
      and last == Cancellation { ..was, has_changed_team: true }
      and after.memberships.get(key.0) != before.memberships.get(key.0) {
    return true
  }

  key.0 == user_id
    and last.booking.person_id == user_id
    and last.at == now
    and not last.has_changed_team
    and before.days.get(key.1) is some(earlier)
    and earlier.bookings.has(last.booking)
    and last.desk_holders
      == earlier.bookings.filter(it => it.seat is :desk).map(it => copy it.person_id)
    and not is_on(after.days.get(key.1), user_id)
}

// Booking a day, or undoing, leaves the user no earlier cancellation of it to go back to.
pub fn ends_undo(after: State, user_id: Str, date: Date, was: Day?, saved: Day?) -> Bool {
  is_on(was, user_id) or not is_on(saved, user_id) or not after.cancellations.has((user_id, date))
}

fn is_on(saved: Day?, person_id: Str) -> Bool { saved is some(it) and has_booked(it, person_id) }
