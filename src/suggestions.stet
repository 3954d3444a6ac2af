// Shares that would fit what the teams have booked. They only fill in the manager's form.
import server/backend { Now, Staff }
import ../share/schedule { weekdays }
import ../share/week_plan { WeekPlan, WeekTeam }
import ./state { State }
import ./usage { Period, TeamUse, WeekdayUse }

// The form gets both at once, so that it never mixes a suggestion with another plan than its own.
pub data Suggestion { saved: WeekPlan, suggested: WeekPlan }

export query from_usage(_: Staff, db: State, now: Now, period: Period) -> Suggestion {
  Suggestion { saved: db.plan, suggested: suggest(db.plan, usage.report_on(db, period, now).teams) }
}

// `used` has the plan's teams, in the same order.
fn suggest(present: WeekPlan, used: [TeamUse]) -> WeekPlan {
  by_weekday = weekdays.map(weekday => shares_for(used.map(team => team.by_weekday[weekday - 1])))
  teams = List.filled_by(present.teams.size, i => {
    WeekTeam { ..present.teams[i], shares: by_weekday.map(shares => shares[i]) }
  })

  WeekPlan { desks: present.desks, teams }
}

// Suggests each team's share of one weekday.
fn shares_for(teams: [WeekdayUse]) -> List<Int> {
  weights = whole_averages(teams)
  if weights.sum() == 0 { return teams.map(team => team.share) }

  pooled = teams.sum(team => if team.days > 0 { team.share } else { 0 })
  parts = apportion(pooled, weights)
  List.filled_by(teams.size, i => if teams[i].days > 0 { parts[i] } else { teams[i].share })
}

// The averages, scaled up to whole numbers so that they compare exactly. A team with none gets 0.
// No period has more than twelve of a weekday, so the scale is small.
fn whole_averages(teams: [WeekdayUse]) -> List<Int> {
  var scale = 1
  for team in teams {
    if team.days > 0 { scale = scale / scale.gcd(team.days) * team.days }
  }

  teams.map(team => if team.days > 0 { team.bookings * (scale / team.days) } else { 0 })
}

// Each gets the whole part of its proportion. The desks left go one each to the largest fractions,
// and on a tie to the first.
fn apportion(desks: Int, weights: [Int]) -> List<Int> {
  total = weights.sum()
  var parts = weights.map(weight => desks * weight / total)
  var fractions = weights.map(weight => desks * weight % total)
  for _ in 0..desks - parts.sum() {
    largest = fractions.max() else never
    first = fractions.find(largest) else never
    parts[first] += 1
    fractions[first] = 0
  }

  parts
}
