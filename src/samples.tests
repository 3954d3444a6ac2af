// The dates, teams, plans and days that the tests share. Nothing here needs a server.
import time { Date }
import ../share/plan { Plan, Team, TeamId }
import ../share/schedule { Weekday }
import ../share/week_plan { WeekPlan, all_week }
import ./day { Booking, Day }

// ## Dates

pub fn march(day: Int) -> Date { Date.of(2027, 3, day) else panic("no such day") }
pub fn moment(text: Str) -> Moment { time.parse(text) else panic("no such time") }

// The week in which every scene starts.
pub const monday = Date { year: 2027, month: 3, day: 1 }
pub const tuesday = Date { year: 2027, month: 3, day: 2 }
pub const wednesday = Date { year: 2027, month: 3, day: 3 }
pub const thursday = Date { year: 2027, month: 3, day: 4 }
pub const friday = Date { year: 2027, month: 3, day: 5 }

// ## Teams and their shares

pub const design = 1
pub const sales = 2
pub const support = 3

// `shares` are those of Design, Sales and Support, for as many teams as it lists.
pub fn plan_of(desks: Int, shares: [Int]) -> Plan {
  names: [Str] = ["Design", "Sales", "Support"]
  teams = List.filled_by(shares.size, i => Team { id: i + 1, name: names[i], share: shares[i] })
  Plan { desks, teams }
}

// Gives each team the same share on every weekday.
pub fn week_of(desks: Int, shares: [Int]) -> WeekPlan { all_week(plan_of(desks, shares)) }

pub fn with_shares(take week: WeekPlan, weekday: Weekday, shares: [Int]) -> WeekPlan {
  var teams = copy week.teams
  for i, share in shares { teams[i].shares[weekday - 1] = share }
  WeekPlan { desks: week.desks, teams }
}

// Each team has two of the four desks, but Design has three on Tuesdays and none on Wednesdays.
pub fn uneven_week() -> WeekPlan {
  with_shares(with_shares(week_of(4, [2, 2]), 2, [3, 1]), 3, [0, 4])
}

// ## A day by itself

pub const cutoff = Moment.epoch() + 17h
pub const in_time = cutoff - 1ms

// In these tests a name's first letter gives the team: d1 is in Design, s1 in Sales and u1 in
// Support.
pub fn team_of(name: Str) -> TeamId {
  match name[0] {
    'd' => design
    's' => sales
    else => support
  }
}

// Returns a day that these people have booked, in this order.
pub fn booked_day(desks: Int, shares: [Int], names: Str) -> Day {
  var booked = Day { plan: plan_of(desks, shares), cutoff }
  for name in names.words() { booked.book(name, team_of(name), in_time) }
  booked
}

// Returns the booking that was canceled.
pub fn cancel_for(edit booked: Day, name: Str) -> Booking {
  canceled = copy booked.bookings[booked.position_of(name) else panic("they haven't booked")]
  booked.cancel(name)
  canceled
}
