// Undoing a cancellation.
import calls { Seen }
import time { Date }
import server/backend { Tx, User }
import ./access { Viewer }
import ./days
import ./office_time
import ./standings { Standing }
import ./state { Cancellation, State }

const time_to_undo = 5m

// A cancellation as its owner saw it when they chose to undo it.
pub data OwnCancellation { date: Date, canceled_at: Moment }

// It's offered in a full office too, where whether it can be done changes with each booking.
pub fn on_offer(db: State, viewer: Viewer, date: Date) -> OwnCancellation? {
  last = try access.last_cancellation(db, viewer.id, date)
  if date < viewer.today or why_not(db, date, last, viewer.now) is not none { return none }
  OwnCancellation { date, canceled_at: last.at }
}

// Returns where they now stand.
export mutation undo(
  user: User,
  edit db: State,
  edit tx: Tx,
  seen: Seen<OwnCancellation>,
) -> Standing {
  date = seen.value.date
  var booked = access.viewer(db, user, tx.now).day_to_change(db, date)
  if booked.position_of(tx.user_id) is not none {
    fail calls.invalid("You already have a booking for that day, so there's nothing to undo.")
  }

  last = access.last_cancellation(db, tx.user_id, date) else fail calls.invalid(too_late)
  if why_not(db, date, last, tx.now) is some(reason) { fail calls.invalid(reason) }
  seen.check_unchanged(
    OwnCancellation { date, canceled_at: last.at },
    message: "You've canceled that day again since then. Check it, and then try again.",
  )

  position = booked.restore(last.booking, tx.now) else fail calls.invalid(teammate_has_desk)
  standing = standings.of_everyone(booked)[position]
  db.cancellations.remove((tx.user_id, date))
  days.save(edit db, edit tx, date, booked)
  standing
}

const too_late = "A cancellation can only be undone for five minutes."

const teammate_has_desk = "The office is full, and an undo can't take a desk from the teammate who now has your place. You can join the waiting list."

fn why_not(db: State, date: Date, last: Cancellation, now: Moment) -> Str? {
  if has_expired(last, now) { return too_late }
  if last.has_changed_team or db.memberships.get(last.booking.person_id) != last.booking.team_id {
    return "Your team has changed since you canceled, so that can't be undone."
  }

  if not office_time.is_open(db.schedule, date) { return "The office is closed that day." }
  none
}

fn has_expired(last: Cancellation, now: Moment) -> Bool { now >= last.at + time_to_undo }

// Comparing teams wouldn't be enough, since someone who moved and moved back would then skip the
// back of the line.
pub fn note_change_of_team(edit db: State, person_id: Str) {
  for key in db.cancellations.all().under(person_id).keys() {
    _ = db.cancellations.update(key, last => { last.has_changed_team = true })
  }
}

pub fn forget_expired(edit db: State, now: Moment) {
  for key, last in db.cancellations.all().to_map() {
    if has_expired(last, now) { db.cancellations.remove(key) }
  }
}
