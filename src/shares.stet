// Saving the desks and the teams' shares, and the two warnings that the form gives beforehand.
import calls
import time { Date }
import unicode
import server/backend { Tx }
import ../share/week_plan { WeekPlan }
import ./days
import ./office_time
import ./state { State }

pub fn save(edit db: State, edit tx: Tx, wanted: WeekPlan) {
  check_teams_differ(wanted)
  check_removed_teams_are_empty(db, wanted)
  earlier = replace(edit db.plan, wanted)
  days.carry(edit db, edit tx, :plan(earlier, wanted))
}

fn check_teams_differ(wanted: WeekPlan) {
  var ids = Set<Int>(), names = Set<Text>()
  for team in wanted.teams {
    name = unicode.name_key(team.name)
    if names.has(name) or ids.has(team.id) {
      fail calls.invalid("{team.name.trim()} is listed twice. Give each team a name of its own.")
    }

    names.add(name)
    ids.add(team.id)
  }
}

fn check_removed_teams_are_empty(db: State, wanted: WeekPlan) {
  teams_with_people = Set.of(db.memberships.all().values())
  for team in db.plan.teams {
    if teams_with_people.has(team.id) and not wanted.has_team(team.id) {
      fail calls.invalid("{team.name} still has people in it. Move them to other teams first.")
    }
  }
}

// ## The warning of lost desks

pub data DesksLost { key date: Date, people: Int }

// The dates on which people would lose their desks if this plan were saved.
pub fn desks_lost(db: State, wanted: WeekPlan, now: Moment) -> List<DesksLost> {
  var lost = List<DesksLost>()
  for date in days.dates_ahead(db, now) {
    before = days.get(db, date)
    if before.is_final(now) { continue }
    var after = copy before
    after.replan(days.new_plan_for(date, db.plan, wanted) else continue)
    people = after.moved_since(before).count(booking => not booking.has_desk())
    if people > 0 { lost.push(DesksLost { date, people }) }
  }

  lost
}

// ## The warning of days that keep their figures

pub data KeptDay { key date: Date, desks: Int, taken: Int }

// The open days that wouldn't get their new desks or shares if this plan were saved.
pub fn days_kept(db: State, wanted: WeekPlan, now: Moment) -> List<KeptDay> {
  claim are_days_kept(result, db, wanted, now)

  dates = days.dates_ahead(db, now)
  var kept = List<KeptDay>()
  for done, date in dates {
    invariant every other: Date {
      kept.any(it => it.date == other)
        == (dates[..done].has(other) and keeps_figures(db, wanted, other, now))
    }

    if not keeps_figures(db, wanted, date, now) { continue }
    saved = days.get(db, date)
    kept.push(KeptDay {
      date,
      desks: saved.plan.desks,
      taken: saved.plan.desks - saved.free_desks(),
    })
  }

  kept
}

// Only the figures count as a change here, unlike in `days.new_plan_for`. A final day misses a
// team's new name too, but that costs nobody a desk, so it's nothing to warn of.
fn keeps_figures(db: State, wanted: WeekPlan, date: Date, now: Moment) -> Bool {
  (saved, new_plan) = (db.days.get(date) else return false, wanted.on(date.weekday()))
  saved.is_final(now)
    and office_time.is_open(db.schedule, date)
    and not new_plan.has_same_figures(db.plan.on(date.weekday()))
    and not new_plan.has_same_figures(saved.plan)
}

// The warning has each day from today on that `keeps_figures`, and no other.
pub spec fn are_days_kept(kept: [KeptDay], db: State, wanted: WeekPlan, now: Moment) -> Bool {
  every date: Date {
    kept.any(it => it.date == date)
      == (date >= office_time.today(db.schedule, now) and keeps_figures(db, wanted, date, now))
  }
}

// And those are just the open days that a save then leaves without their weekday's new figures.
pub spec fn kept_as_warned(before: State, after: State, now: Moment) -> Bool {
  every date: Date {
    if date >= office_time.today(after.schedule, now) {
      new_plan = after.plan.on(date.weekday())
      keeps_figures(before, after.plan, date, now)
        == (office_time.is_open(after.schedule, date)
          and not new_plan.has_same_figures(before.plan.on(date.weekday()))
          and after.days.row(date) is some(saved)
          and not new_plan.has_same_figures(saved.plan))
    }
  }
}
