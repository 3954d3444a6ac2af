// Undoing a cancellation.
import calls { Seen }
import time { Date }
import server/backend { Tx, User }
import ./access { Viewer }
import ./day { Booking, UndoRefusal }
import ./day_rules { desks_taken, has_booked, over_share }
import ./days
import ./office_time
import ./standing_rules { is_standing }
import ./standings { Standing }
import ./state { Cancellation, State }

const time_to_undo = 5m

// A cancellation as its owner saw it when they chose to undo it.
pub data OwnCancellation { date: Date, canceled_at: Moment }

// It's offered in a full office too, where whether it can be done changes with each booking.
pub fn on_offer(db: State, viewer: Viewer, date: Date) -> OwnCancellation? {
  claim (result is not none)
    == (db.cancellations.row((viewer.id, date)) is some(it)
      and viewer.now < it.at + 5m
      and not it.has_changed_team
      and date >= viewer.today
      and office_time.is_open(db.schedule, date))

  last = try access.last_cancellation(db, viewer.id, date)
  if date < viewer.today or why_not(db, date, last, viewer.now) is not none { return none }
  OwnCancellation { date, canceled_at: last.at }
}

// Returns where they now stand.
export mutation undo(
  user: User,
  edit db: State,
  edit tx: Tx,
  seen: Seen<OwnCancellation>,
) -> Standing {
  spec was = days.get(old db, seen.value.date)
  spec today = office_time.today(old db.schedule, old tx.now)
  spec record = old db.cancellations.row((old tx.user_id, seen.value.date))
  spec is_valid = record is some(it)
    and it.at == seen.value.canceled_at
    and old tx.now < it.at + 5m
    and not it.has_changed_team
    and ((old db.memberships).has(user.id) or access.is_manager(user))
    and today <= seen.value.date <= office_time.last_bookable(today)
    and office_time.is_open(old db.schedule, seen.value.date)
    and not has_booked(was, old tx.user_id)
  spec is_contested = desks_taken(was.bookings) >= was.plan.desks
    and old tx.now < was.cutoff
    and record is some(it)
    and over_share(was, it.booking.team_id) >= 0

  // A valid undo can only be refused in a full office, before the cutoff, with the share used.
  claim if succeeds { is_valid }
  claim if user.id == tx.user_id and is_valid and not is_contested { succeeds }

  // It changes nothing, or else the booking is back with its time, and the answer says how it
  // stands.
  claim if fails { identical(db, old db) }
  claim if succeeds {
    record is some(it)
      and db.days.row(seen.value.date) is some(saved)
      and any at, booking in saved.bookings {
        booking == Booking { ..it.booking, seat: booking.seat } and is_standing(saved, at, result)
      }
  }

  date = seen.value.date
  var booked = access.viewer(db, user, tx.now).day_to_change(db, date)
  if booked.position_of(tx.user_id) is not none {
    fail calls.invalid("You already have a booking for that day, so there's nothing to undo.")
  }

  last = access.last_cancellation(db, tx.user_id, date) else fail calls.invalid(too_late)
  if why_not(db, date, last, tx.now) is some(reason) { fail calls.invalid(reason) }
  seen.check_unchanged(
    OwnCancellation { date, canceled_at: last.at },
    message: "You've canceled that day again since then. Check it, and then try again.",
  )

  // If an earlier build kept no record of who had desks, anyone who has one now may have had it.
  desk_holders = last.desk_holders else booked.desk_holders()
  position = booked.restore(last.booking, desk_holders, tx.now) catch refusal {
    fail calls.invalid(explain(refusal))
  }

  standing = standings.of_everyone(booked)[position]
  db.cancellations.remove((tx.user_id, date))
  days.save(edit db, edit tx, date, booked)
  standing
}

const too_late = "A cancellation can only be undone for five minutes."

fn explain(refusal: UndoRefusal) -> Str {
  match refusal {
    :displaces_bystander => "The office is full, and someone else would lose their desk, so that can't be undone. You can join the waiting list."
    :displaces_teammate_in_share | :waits_behind_later_teammate => "The office is full, and an undo can't take a desk from the teammate who now has your place. You can join the waiting list."
  }
}

fn why_not(db: State, date: Date, last: Cancellation, now: Moment) -> Str? {
  if has_expired(last, now) { return too_late }
  if last.has_changed_team {
    return "Your team has changed since you canceled, so that can't be undone."
  }

  if not office_time.is_open(db.schedule, date) { return "The office is closed that day." }
  none
}

fn has_expired(last: Cancellation, now: Moment) -> Bool { now >= last.at + time_to_undo }

// Comparing teams wouldn't be enough, since someone who moved and moved back would then skip the
// back of the line. Nor would it be right, since a final day's booking stays under the old team.
pub fn note_change_of_team(edit db: State, person_id: Str) {
  claim are_only_marked(old db, db, person_id)
  claim every date: Date {
    db.cancellations.row((person_id, date))?.has_changed_team != false
  }

  keys = db.cancellations.all().under(person_id).keys()
  for done, key in keys {
    invariant are_only_marked(old db, db, person_id)
    invariant every it in keys[..done] { db.cancellations.row(it)?.has_changed_team != false }

    last = db.cancellations.get(key) else continue
    db.cancellations.put(key, Cancellation { ..last, has_changed_team: true })
  }
}

spec fn are_only_marked(before: State, after: State, person_id: Str) -> Bool {
  every key: (Text, Date) {
    identical(after.cancellations.row(key), before.cancellations.row(key))
      or (key.0 == person_id
        and before.cancellations.row(key) is some(was)
        and identical(
          after.cancellations.row(key),
          some(Cancellation { ..was, has_changed_team: true }),
        ))
  }
}

pub fn forget_expired(edit db: State, now: Moment) {
  for key in db.cancellations.all().keys() {
    invariant every it: (Text, Date) {
      db.cancellations.row(it) is none
        or identical(db.cancellations.row(it), old db.cancellations.row(it))
    }

    if db.cancellations.get(key) is some(last) and has_expired(last, now) {
      db.cancellations.remove(key)
    }
  }
}
