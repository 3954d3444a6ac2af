// Shares that would fit what the teams have booked. They only fill in the manager's form.
import server/backend { Now, Staff }
import ../share/week_plan { WeekPlan, WeekTeam }
import ./state { State }
import ./usage { Period, TeamUse, WeekdayUse }

// The form gets both at once, so that it never mixes a suggestion with another plan than its own.
pub data Suggestion { saved: WeekPlan, suggested: WeekPlan }

export query from_usage(_: Staff, db: State, now: Now, period: Period) -> Suggestion {
  claim if succeeds {
    result.saved == db.plan and keeps_totals(db.plan, result.suggested)
  }

  Suggestion { saved: db.plan, suggested: suggest(db.plan, usage.report_on(db, period, now).teams) }
}

spec fn keeps_totals(present: WeekPlan, suggested: WeekPlan) -> Bool {
  suggested.desks == present.desks
    and every at in 0..7 { total_at(suggested.teams, at) == total_at(present.teams, at) }
}

// Monday is at 0.
spec fn total_at(teams: [WeekTeam], at: Int) -> Int { teams.sum(team => team.shares[at]) }

fn suggest(present: WeekPlan, used: [TeamUse]) -> WeekPlan {
  proved require usage.has_shares_of(present, used)
  claim keeps_totals(present, result)

  columns = List.filled_by(7, at => shares_for(used.map(team => team.by_weekday[at])))
  teams = List.filled_by(present.teams.size, i => {
    WeekTeam { ..present.teams[i], shares: columns.map(column => column[i]) }
  })

  prove every at in 0..7 { total_at(teams, at) == total_at(present.teams, at) } by {
    column_has_total(teams, at, columns[at])
    column_has_total(present.teams, at, used.map(team => team.by_weekday[at]).map(it => it.share))
  }

  WeekPlan { desks: present.desks, teams }
}

// Suggests each team's share of one weekday.
fn shares_for(teams: [WeekdayUse]) -> List<Int> {
  claim result.size == teams.size and result.sum() == teams.sum(team => team.share)
  claim every i, team in teams { team.days > 0 or result[i] == team.share }
  claim if teams.all(team => team.bookings == 0) { result == teams.map(team => team.share) }

  weights = whole_averages(teams)
  if weights.all(weight => weight == 0) { return teams.map(team => team.share) }

  pooled = teams.sum(team => if team.days > 0 { team.share } else { 0 })
  var shares = apportion(pooled, weights)
  for done, team in teams {
    invariant shares.size == teams.size
    invariant shares.sum()
      == teams[..done].sum(it => it.share)
        + pooled
        - teams[..done].sum(it => if it.days > 0 { it.share } else { 0 })
    invariant every i, it in teams {
      it.days > 0 or shares[i] == if i < done { it.share } else { 0 }
    }

    if team.days == 0 { shares[done] = team.share }
  }

  shares
}

// The averages, scaled up to whole numbers so that they compare exactly. A team with none gets 0.
// No period has more than twelve of a weekday, so the scale is small.
fn whole_averages(teams: [WeekdayUse]) -> List<Int> {
  var scale = 1
  for team in teams {
    if team.days > 0 { scale = scale / scale.gcd(team.days) * team.days }
  }

  teams.map(team => if team.days > 0 { team.bookings * (scale / team.days) } else { 0 })
}

// Each gets the whole part of its proportion. The desks left go one each to the largest fractions,
// and on a tie to the first.
fn apportion(desks: Int, weights: [Int]) -> List<Int> {
  require desks >= 0 and weights.all(weight => weight >= 0) and weights.sum() > 0
  claim result.size == weights.size and result.sum() == desks

  // Nobody gets as much as a whole desk more, or less, than their exact part.
  claim every i, weight in weights {
    (result[i] - 1) * weights.sum() < desks * weight < (result[i] + 1) * weights.sum()
  }

  total = weights.sum()
  var parts = weights.map(weight => desks * weight / total)
  var fractions = weights.map(weight => desks * weight % total)
  proof nothing_is_lost(desks, total, weights, parts, fractions)
  while parts.sum() < desks {
    invariant parts.size == weights.size and fractions.size == weights.size
    invariant parts.sum() <= desks and fractions.sum() >= (desks - parts.sum()) * total
    invariant every i, weight in weights {
      0 <= fractions[i] < total
        and if fractions[i] > 0 {
          parts[i] * total + fractions[i] == desks * weight
        } else {
          parts[i] * total - total < desks * weight <= parts[i] * total
        }
    }

    largest = fractions.max() else never
    first = fractions.find(largest) else never
    prove fractions.sum() > 0
    prove largest > 0
    parts[first] += 1
    fractions[first] = 0
  }

  parts
}

// ## Lemmas

proof fn column_has_total(teams: [WeekTeam], at: Int, column: [Int]) {
  require 0 <= at < 7 and column.size == teams.size
  require every i, team in teams { team.shares[at] == column[i] }
  claim total_at(teams, at) == column.sum()

  if not teams.is_empty() {
    column_has_total(teams[..teams.size - 1], at, column[..teams.size - 1])
  }
}

proof fn nothing_is_lost(desks: Int, total: Int, weights: [Int], parts: [Int], fractions: [Int]) {
  require parts.size == weights.size and fractions.size == weights.size
  require every i, weight in weights { parts[i] * total + fractions[i] == desks * weight }
  claim parts.sum() * total + fractions.sum() == desks * weights.sum()

  if weights.is_empty() { return }
  last = weights.size - 1
  nothing_is_lost(desks, total, weights[..last], parts[..last], fractions[..last])
}
