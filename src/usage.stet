// Which teams keep borrowing, leaving desks empty or being turned away, and on which weekdays.
import fields
import time { Date }
import server/backend { Now, Staff }
import ../share/plan { TeamId }
import ../share/schedule { Weekday, weekdays }
import ../share/week_plan { WeekPlan, WeekTeam }
import ./day { Day }
import ./day_rules { over_share }
import ./office_time { add_days }
import ./state { State }

// The first three end today.
pub type Period = two_weeks | four_weeks | twelve_weeks | days_ahead

// One team on one day, with the share that it had then.
pub data DayUse { key date: Date, share: Int, used: Int, borrowed: Int, unused: Int, waiting: Int }

// Something that a team may keep doing. It did so on `days` days of the whole period, with `total`
// desks or bookings in all. `is_kept` is true if it keeps doing so over the period, or on any of
// the weekdays in `kept_on`.
pub data Habit { days: Int, total: Int, is_kept: Bool, kept_on: List<Weekday> }

// A team's present share of one weekday, and all that it booked on those `days` that count for it.
pub data WeekdayUse { weekday: Weekday, share: Int, bookings: Size, days: Size }

pub data TeamUse {
  key id: TeamId,
  name: Text,
  by_weekday: List<WeekdayUse>,
  average_wanted: F64,
  borrowed: Habit,
  unused: Habit,
  waiting: Habit,
  days: List<DayUse>,
}

pub TeamUse is fields.Fields

// `weekdays` leaves out any that's closed and has none of the `dates`.
pub data Report { dates: List<Date>, weekdays: List<Weekday>, teams: List<TeamUse> }

export query report(_: Staff, db: State, now: Now, period: Period) -> Report {
  report_on(db, period, now)
}

pub fn report_on(db: State, period: Period, now: Moment) -> Report {
  claim has_shares_of(db.plan, result.teams)

  counted = days_in(db, period, office_time.today(db.schedule, now))
  Report {
    dates: counted.map(((date, _)) => date),
    weekdays: weekdays.filter(weekday => {
      db.schedule.open_days.has(weekday) or counted.any(((date, _)) => date.weekday() == weekday)
    }),
    teams: db.plan.teams.map(team => total(team, use_by(team.id, counted))),
  }
}

pub spec fn has_shares_of(present: WeekPlan, used: [TeamUse]) -> Bool {
  used.size == present.teams.size and every i, team in present.teams {
    used[i].by_weekday.size == 7
      and every at in 0..7 { used[i].by_weekday[at].share == team.shares[at] }
  }
}

// A closed day doesn't count, even if it has bookings, since the rest of the office couldn't book
// it. A day with no bookings is an empty office only once it has come.
fn days_in(db: State, period: Period, today: Date) -> List<(Date, Day)> {
  (first, last) = match period {
    :two_weeks => (add_days(today, -13), today)
    :four_weeks => (add_days(today, -27), today)
    :twelve_weeks => (add_days(today, -83), today)
    :days_ahead => (add_days(today, 1), office_time.last_bookable(today))
  }

  db.days.all().from(first).through(last).to_list().filter(((date, saved)) => {
    saved.is_open and (date <= today or not saved.bookings.is_empty())
  })
}

// Leaves out the days from before the team was made. It can book one that was already final then,
// though it has no share in it.
fn use_by(team_id: TeamId, counted: [(Date, Day)]) -> List<DayUse> {
  // Every desk that the team borrowed is counted, and so is every booking that it made.
  claim result.sum(it => it.borrowed) == counted.sum(it => max(0, over_share(it.1, team_id)))
  claim result.sum(it => it.used + it.waiting)
    == counted.sum(it => it.1.bookings.count(booking => booking.team_id == team_id))

  since_made = counted.filter(
    ((_, saved)) => saved.plan.has_team(team_id)
      or saved.bookings.any(booking => booking.team_id == team_id)
  )
  since_made.map(((date, saved)) => use_on(date, saved, team_id))
}

fn use_on(date: Date, saved: Day, team_id: TeamId) -> DayUse {
  (share, used) = (saved.plan.share_of(team_id), saved.used_by(team_id))
  wanted = saved.bookings.count(booking => booking.team_id == team_id)
  DayUse {
    date,
    share,
    used,
    borrowed: max(0, used - share),
    unused: max(0, share - wanted),
    waiting: wanted - used,
  }
}

fn total(team: WeekTeam, take days: List<DayUse>) -> TeamUse {
  TeamUse {
    id: team.id,
    name: team.name,
    by_weekday: weekdays.map(weekday => use_on_weekday(team, weekday, days)),
    average_wanted: F64(days.sum(it => it.used + it.waiting)) / F64(max(1, days.size)),
    borrowed: habit_of(days, it => it.borrowed),
    unused: habit_of(days, it => it.unused),
    waiting: habit_of(days, it => it.waiting),
    days,
  }
}

fn use_on_weekday(team: WeekTeam, weekday: Weekday, days: [DayUse]) -> WeekdayUse {
  those = falling_on(weekday, days)
  WeekdayUse {
    weekday,
    share: team.share_on(weekday),
    bookings: those.sum(it => it.used + it.waiting),
    days: those.size,
  }
}

fn habit_of(days: [DayUse], amount: fn(DayUse) -> Int) -> Habit {
  times = days.count(it => amount(it) > 0)
  kept_on = weekdays.filter(weekday => {
    those = falling_on(weekday, days)
    is_habit(those.count(it => amount(it) > 0), those.size)
  })

  Habit {
    days: times,
    total: days.sum(it => amount(it)),
    is_kept: is_habit(times, days.size) or not kept_on.is_empty(),
    kept_on,
  }
}

fn falling_on(weekday: Weekday, days: [DayUse]) -> List<DayUse> {
  days.filter(it => it.date.weekday() == weekday)
}

// Two days in five is enough, so that a team which borrows midweek and is away on Mondays and
// Fridays shows up for both.
fn is_habit(times: Int, out_of: Int) -> Bool { times >= 2 and times * 5 >= out_of * 2 }
