// Who has booked one day.
import time { Date }
import server/backend { Now, User }
import ../share/plan { TeamId }
import ./access
import ./account
import ./calendar { DaySummary, ShareUse }
import ./day { Day }
import ./standing_rules { is_standing }
import ./standings { Standing }
import ./state { State }
import ./office_time

pub data Attendee {
  name: Text,
  team_id: TeamId,
  team: Text,
  booked_at: Moment,
  standing: Standing,
  was_displaced: Bool,
  is_me: Bool,
}

pub data TeamDay { key id: TeamId, share_use: ShareUse }

// `people` is in the order that they booked.
pub data Roster {
  summary: DaySummary,
  today: Date,
  cutoff: Moment,
  zone: Text,
  teams: List<TeamDay>,
  people: List<Attendee>,
}

export query of_day(user: User, db: State, now: Now, date: Date) -> Roster {
  claim if succeeds and not access.is_manager(user) {
    db.memberships.has(user.id) and date >= office_time.today(db.schedule, now)
  }

  viewer = access.viewer(db, user, now)
  shown = viewer.day_to_show(db, date)
  team_ids =
    Set.of(shown.plan.teams.map(team => team.id) + shown.bookings.map(booking => booking.team_id))
  var teams = List<TeamDay>()
  for id in team_ids {
    teams.push(TeamDay { id, share_use: calendar.share_use(db, shown, id) })
  }

  Roster {
    summary: calendar.summarize(db, viewer, date, shown),
    today: viewer.today,
    cutoff: shown.cutoff,
    zone: db.schedule.zone,
    teams,
    people: attendees(db, shown, viewer.id),
  }
}

fn attendees(db: State, on: Day, viewer_id: Str) -> List<Attendee> {
  claim result.size == on.bookings.size and every i, person in result {
    person.name == account.name_of(db, on.bookings[i].person_id)
      and is_standing(on, i, person.standing)
  }

  var people = List<Attendee>()
  for position, standing in standings.of_everyone(on) {
    booking = on.bookings[position]
    people.push(Attendee {
      name: account.name_of(db, booking.person_id),
      team_id: booking.team_id,
      team: calendar.team_name(db, on, booking.team_id),
      booked_at: booking.booked_at,
      standing,
      was_displaced: booking.seat is :displaced,
      is_me: booking.person_id == viewer_id,
    })
  }

  people
}
