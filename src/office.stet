// What a manager decides for the whole office.
import calls { Edit }
import time { Date }
import tzdata
import unicode
import server/backend { Now, Staff, Tx }
import ../share/plan { Plan }
import ../share/schedule { Schedule }
import ./days
import ./notices
import ./office_time
import ./state { State }

export query current_plan(_: Staff, db: State) -> Plan { db.plan }

// allow(mass-assignment): a manager may set all of the plan.
export mutation set_plan(_: Staff, edit db: State, edit tx: Tx, change: Edit<Plan>) -> Plan {
  wanted = change.over(db.plan)
  check_teams_differ(wanted)
  check_removed_teams_are_empty(db, wanted)
  db.plan = wanted
  days.carry(edit db, edit tx, :plan(wanted))
  wanted
}

// How many bookings would lose their desks if this plan were saved.
// allow(mass-assignment): nothing is saved.
export query desks_lost_under(_: Staff, db: State, now: Now, wanted: Plan) -> Int {
  var lost = 0
  for date in days.dates_ahead(db, now) {
    before = days.get(db, date)
    if before.is_final(now) { continue }
    var after = copy before
    after.replan(wanted)
    lost += after.moved_since(before).count(booking => not booking.has_desk())
  }

  lost
}

fn check_teams_differ(wanted: Plan) {
  var ids = Set<Int>(), names = Set<Text>()
  for team in wanted.teams {
    name = unicode.name_key(team.name)
    if names.has(name) or ids.has(team.id) {
      fail calls.invalid("{team.name.trim()} is listed twice. Give each team a name of its own.")
    }

    names.add(name)
    ids.add(team.id)
  }
}

fn check_removed_teams_are_empty(db: State, wanted: Plan) {
  teams_with_people = Set.of(db.memberships.all().values())
  for team in db.plan.teams {
    if teams_with_people.has(team.id) and not wanted.has_team(team.id) {
      fail calls.invalid("{team.name} still has people in it. Move them to other teams first.")
    }
  }
}

export query current_schedule(_: Staff, db: State) -> Schedule { db.schedule }

export query zone_names(_: Staff, _db: State) -> List<Text> { tzdata.names() }

// `confirmed` has the days that the manager has agreed to make final.
// allow(mass-assignment): a manager may set all of the schedule.
export mutation set_schedule(
  _: Staff,
  edit db: State,
  edit tx: Tx,
  change: Edit<Schedule>,
  confirmed: List<Date> = [],
) -> Schedule {
  spec today = office_time.today(old db.schedule, old tx.now)
  claim if succeeds {
    every date in today.through(office_time.last_bookable(today)) {
      (was, saved) = (days.get(old db, date), days.get(db, date))
      is_in_use = office_time.is_open(db.schedule, date) or not saved.bookings.is_empty()
      if is_in_use and saved.cutoff <= tx.now < was.cutoff { confirmed.has(date) }
    }
  }

  wanted = change.over(db.schedule)
  if not office_time.is_zone(wanted.zone) {
    fail calls.invalid("Choose a time zone from the list, such as Europe/London.")
  }

  days.carry(edit db, edit tx, :schedule(wanted))
  earlier = replace(edit db.schedule, wanted)
  notices.post_closures(edit db, edit tx, earlier)
  wanted
}
