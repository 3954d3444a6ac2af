// Who may see and do what. Queries and mutations get their rows from these functions, and don't
// test the user themselves. Exports that are only for managers take `Staff` instead.
import calls
import time { Date }
import server/backend { User }
import server/private_rows { Private }
import ../share/plan { TeamId }
import ./day { Day }
import ./days
import ./office_time
import ./roles
import ./state { Cancellation, State }

pub fn is_manager(user: User) -> Bool { roles.is_manager(user.role) }

// Returns none if the row is someone else's.
pub fn own<T>(user: User, stored: Private<T>) -> read T? {
  from stored

  claim if result is not none { stored.owner == user.id }

  stored.read(private_rows.read_as(user.id))
}

// A manager, or someone in a team. Only this module can make one, so a query can't skip the check.
pub check Viewer {
  pub readonly id: Text,
  pub readonly team_id: TeamId?,
  pub readonly now: Moment,
  pub readonly today: Date,
  sees_past_days: Bool,
}

pub fn viewer(db: State, user: User, now: Moment) -> Viewer {
  claim succeeds == (db.memberships.has(user.id) or is_manager(user))

  team_id = db.memberships.get(user.id)
  if team_id is none and not is_manager(user) {
    fail calls.forbidden("Ask the office manager to put you in a team.").with_code("no_team")
  }

  today = office_time.today(db.schedule, now)
  Viewer { id: user.id, team_id, now, today, sees_past_days: is_manager(user) }
}

pub fn team_to_book_for(db: State, user_id: Str) -> TeamId {
  db.memberships.get(user_id) else fail calls.forbidden("You need to be in a team to book a desk.")
}

pub fn last_cancellation(db: State, user_id: Str, date: Date) -> Cancellation? {
  last = try db.cancellations.get((user_id, date))
  if last.booking.person_id != user_id { panic("a cancellation is saved under its owner's id") }
  last
}

pub fn Viewer.day_to_show(self, db: State, date: Date) -> Day {
  if date >= @today or not @sees_past_days { return @day_to_change(db, date) }
  db.days.get(date) else fail calls.not_found("There's no record of that day.")
}

pub fn Viewer.day_to_change(self, db: State, date: Date) -> Day {
  if date < @today { fail calls.forbidden("That day has passed.") }
  if date > office_time.last_bookable(@today) {
    fail calls.forbidden("Booking hasn't opened for that day yet.")
  }

  days.get(db, date)
}
