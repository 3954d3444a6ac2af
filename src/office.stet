// What a manager decides for the whole office.
import calls { Edit }
import time { Date }
import tzdata
import unicode
import server/backend { Now, Staff, Tx }
import ../share/schedule { Schedule, unconfirmed }
import ../share/week_plan { WeekPlan }
import ./days
import ./notices
import ./office_time
import ./state { State }

export query current_plan(_: Staff, db: State) -> WeekPlan { db.plan }

// allow(mass-assignment): a manager may set all of the plan.
export mutation set_plan(
  _: Staff,
  edit db: State,
  edit tx: Tx,
  change: Edit<WeekPlan>,
) -> WeekPlan {
  // The days that the form warns of are just the open ones that miss their weekday's new figures.
  claim if succeeds {
    every date: Date {
      if date >= office_time.today(db.schedule, old tx.now) {
        new_plan = db.plan.on(date.weekday())
        keeps_figures(old db, db.plan, date, old tx.now)
          == (office_time.is_open(db.schedule, date)
            and not new_plan.has_same_figures(old db.plan.on(date.weekday()))
            and db.days.row(date) is some(saved)
            and not new_plan.has_same_figures(saved.plan))
      }
    }
  }

  wanted = change.over(db.plan)
  check_teams_differ(wanted)
  check_removed_teams_are_empty(db, wanted)
  earlier = replace(edit db.plan, wanted)
  days.carry(edit db, edit tx, :plan(earlier, wanted))
  wanted
}

pub data DesksLost { key date: Date, people: Int }

// The dates on which people would lose their desks if this plan were saved.
// allow(mass-assignment): nothing is saved.
export query desks_lost_under(_: Staff, db: State, now: Now, wanted: WeekPlan) -> List<DesksLost> {
  var lost = List<DesksLost>()
  for date in days.dates_ahead(db, now) {
    before = days.get(db, date)
    if before.is_final(now) { continue }
    var after = copy before
    after.replan(days.new_plan_for(date, db.plan, wanted) else continue)
    people = after.moved_since(before).count(booking => not booking.has_desk())
    if people > 0 { lost.push(DesksLost { date, people }) }
  }

  lost
}

pub data KeptDay { key date: Date, desks: Int, taken: Int }

// The open days that wouldn't get their new desks or shares if this plan were saved.
// allow(mass-assignment): nothing is saved.
export query days_kept_under(_: Staff, db: State, now: Now, wanted: WeekPlan) -> List<KeptDay> {
  claim if succeeds {
    every date: Date {
      result.any(it => it.date == date)
        == (date >= office_time.today(db.schedule, now) and keeps_figures(db, wanted, date, now))
    }
  }

  dates = days.dates_ahead(db, now)
  var kept = List<KeptDay>()
  for done, date in dates {
    invariant every other: Date {
      kept.any(it => it.date == other)
        == (dates[..done].has(other) and keeps_figures(db, wanted, other, now))
    }

    if not keeps_figures(db, wanted, date, now) { continue }
    saved = days.get(db, date)
    kept.push(KeptDay {
      date,
      desks: saved.plan.desks,
      taken: saved.plan.desks - saved.free_desks(),
    })
  }

  kept
}

fn keeps_figures(db: State, wanted: WeekPlan, date: Date, now: Moment) -> Bool {
  (saved, new_plan) = (db.days.get(date) else return false, wanted.on(date.weekday()))
  saved.is_final(now)
    and office_time.is_open(db.schedule, date)
    and not new_plan.has_same_figures(db.plan.on(date.weekday()))
    and not new_plan.has_same_figures(saved.plan)
}

fn check_teams_differ(wanted: WeekPlan) {
  var ids = Set<Int>(), names = Set<Text>()
  for team in wanted.teams {
    name = unicode.name_key(team.name)
    if names.has(name) or ids.has(team.id) {
      fail calls.invalid("{team.name.trim()} is listed twice. Give each team a name of its own.")
    }

    names.add(name)
    ids.add(team.id)
  }
}

fn check_removed_teams_are_empty(db: State, wanted: WeekPlan) {
  teams_with_people = Set.of(db.memberships.all().values())
  for team in db.plan.teams {
    if teams_with_people.has(team.id) and not wanted.has_team(team.id) {
      fail calls.invalid("{team.name} still has people in it. Move them to other teams first.")
    }
  }
}

export query current_schedule(_: Staff, db: State) -> Schedule { db.schedule }

export query zone_names(_: Staff, _db: State) -> List<Text> { tzdata.names() }

// `confirmed` has the days that the manager has agreed to make final.
// allow(mass-assignment): a manager may set all of the schedule.
export mutation set_schedule(
  _: Staff,
  edit db: State,
  edit tx: Tx,
  change: Edit<Schedule>,
  confirmed: List<Date> = [],
) -> Schedule {
  claim if succeeds {
    every date in dates_to_book(old db, old tx.now) {
      if days.get(old db, date) returns was and days.get(db, date) returns saved {
        is_in_use = office_time.is_open(db.schedule, date) or not saved.bookings.is_empty()
        if is_in_use and saved.cutoff <= old tx.now < was.cutoff { confirmed.has(date) }
      }
    }
  }

  wanted = change.over(db.schedule)
  check_zone(wanted)
  if not made_final(db, wanted, tx.now).all(date => confirmed.has(date)) {
    fail calls.invalid("Confirm each day that this would make final.").with_code(unconfirmed)
  }

  days.carry(edit db, edit tx, :schedule(wanted))
  earlier = replace(edit db.schedule, wanted)

  // This goes first, since it compares a day that's brought back with its old record.
  notices.post_closures(edit db, edit tx, earlier)
  days.record_openings(edit db, tx.now)
  wanted
}

// The days to ask about, if this change were saved now.
// allow(mass-assignment): nothing is saved.
export query days_made_final(_: Staff, db: State, now: Now, change: Edit<Schedule>) -> List<Date> {
  wanted = change.over(db.schedule)
  check_zone(wanted)
  made_final(db, wanted, now)
}

fn check_zone(wanted: Schedule) {
  if not office_time.is_zone(wanted.zone) {
    fail calls.invalid("Choose a time zone from the list, such as Europe/London.")
  }
}

// The open or booked days that a schedule would at once put past their cutoffs.
fn made_final(db: State, wanted: Schedule, now: Moment) -> List<Date> {
  claim dates_to_book(db, now) returns _
  claim every date in dates_to_book(db, now) { is_listed_if_due(result, db, wanted, date, now) }

  dates = dates_to_book(db, now)
  var found = List<Date>()
  for done, date in dates {
    invariant every it in dates[..done] { is_listed_if_due(found, db, wanted, it, now) }

    if makes_final(db, wanted, date, now) { found.push(date) }
  }

  found
}

fn makes_final(db: State, wanted: Schedule, date: Date, now: Moment) -> Bool {
  booked = days.get(db, date)
  is_in_use = office_time.is_open(wanted, date) or not booked.bookings.is_empty()
  is_in_use and not booked.is_final(now) and now >= office_time.cutoff_for(wanted, date)
}

// The time library isn't proved to return, so this also records that it did.
spec fn is_listed_if_due(
  found: [Date],
  db: State,
  wanted: Schedule,
  date: Date,
  now: Moment,
) -> Bool {
  makes_final(db, wanted, date, now) returns _
    and (found.has(date) or not makes_final(db, wanted, date, now))
}

fn dates_to_book(db: State, now: Moment) -> List<Date> {
  today = office_time.today(db.schedule, now)
  today.through(office_time.last_bookable(today))
}
