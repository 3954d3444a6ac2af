// The days that can be booked, as one person sees them.
import time { Date }
import server/backend { Now, User }
import ../share/plan { TeamId }
import ../share/schedule { Schedule }
import ./access { Viewer }
import ./bookings { OwnBooking }
import ./cancellations { OwnCancellation }
import ./day { Day, Offer }
import ./days
import ./office_time
import ./standing_rules { is_standing }
import ./standings { Standing }
import ./state { State }

// What a person has on a day, or else what they can do about it.
pub type Position = booked(booking: OwnBooking, standing: Standing) | offered(Offer) | unavailable

pub data ShareUse { name: Text, share: Int, used: Int }

pub data DaySummary {
  key date: Date,
  is_open: Bool,
  is_final: Bool,
  desks: Int,
  borrowed: Int,
  free: Int,
  waiting: Int,
  my_team: ShareUse?,
  position: Position,
  undo: OwnCancellation?,

  // They've booked a day that's closed, or was when it ended, so they aren't shown their standing.
  is_on_hold: Bool,
}

// `days` runs from today, and has the closed days too.
pub data Calendar { today: Date, schedule: Schedule, days: List<DaySummary> }

export query upcoming(user: User, db: State, now: Now) -> Calendar {
  claim if succeeds and not access.is_manager(user) { db.memberships.has(user.id) }

  viewer = access.viewer(db, user, now)
  dates = office_time.bookable_dates(viewer.today)
  days = dates.map(date => summarize(db, viewer, date, viewer.day_to_show(db, date)))
  Calendar { today: viewer.today, schedule: db.schedule, days }
}

pub fn summarize(db: State, viewer: Viewer, date: Date, on: Day) -> DaySummary {
  claim if on.position_of(viewer.id) is some(at) {
    result.position is :booked(_, standing) and is_standing(on, at, standing)
  } else {
    result.position is not :booked(_, _)
  }

  everyone = standings.of_everyone(on)
  is_open = days.counts_as_open(on, date, db.schedule, viewer.today)
  position: Position = if on.position_of(viewer.id) is some(at) {
    :booked(OwnBooking(date, on.bookings[at]), everyone[at])
  } else if viewer.team_id is some(team_id) and is_open and date >= viewer.today {
    :offered(on.offer(team_id, viewer.now))
  } else {
    :unavailable
  }

  DaySummary {
    date,
    is_open,
    is_final: on.is_final(viewer.now),
    desks: on.plan.desks,
    borrowed: everyone.count(standing => standing is :borrowing(_)),
    free: on.free_desks(),
    waiting: everyone.count(standing => standing is :waiting(_)),
    my_team: viewer.team_id.map(id => share_use(db, on, id)),
    is_on_hold: position is :booked(_, _) and not is_open,
    position,
    undo: cancellations.on_offer(db, viewer, date),
  }
}

pub fn share_use(db: State, on: Day, id: TeamId) -> ShareUse {
  ShareUse { name: team_name(db, on, id), share: on.plan.share_of(id), used: on.used_by(id) }
}

// A day that's final may be older than the team, or may have outlived it.
pub fn team_name(db: State, on: Day, id: TeamId) -> Text {
  db.plan.team(id)?.name else (on.plan.team(id)?.name else "Former team")
}
