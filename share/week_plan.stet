// How the manager has divided the desks for each weekday. A form shows the message that follows
// each `where`.
import json { Json }
import server/store
import ./plan { DeskCount, Plan, Team, TeamId, TeamName }
import ./schedule { Weekday }

// From Monday to Sunday.
pub type Shares = List<DeskCount> where it.size == 7, "Enter a share for each weekday."

pub data WeekTeam { key id: TeamId, name: TeamName, shares: Shares }

pub fn WeekTeam.share_on(self, weekday: Weekday) -> DeskCount { @shares[weekday - 1] }

pub fn total_on(teams: [WeekTeam], weekday: Weekday) -> Int {
  teams.sum(team => team.share_on(weekday))
}

// The shares have to fit on a closed weekday too, since it can be opened at any time.
pub data WeekPlan { desks: DeskCount = 0, teams: List<WeekTeam> = [] }
  where every weekday in 1..=7 { total_on(teams, weekday) <= desks },
    "The shares add up to more desks than there are."

pub WeekPlan is Json

// The office used to have one Plan for every day.
pub WeekPlan is store.Row {
  version = 2
  fn upgrade(take old: Plan) -> WeekPlan { all_week(old) }
}

pub fn all_week(daily: Plan) -> WeekPlan {
  WeekPlan {
    desks: daily.desks,
    teams: daily.teams.map(team => WeekTeam {
      id: team.id,
      name: team.name,
      shares: List.filled(7, team.share),
    }),
  }
}

pub fn WeekPlan.team(self, id: TeamId) -> WeekTeam? { @teams.first_where(team => team.id == id) }
pub fn WeekPlan.has_team(self, id: TeamId) -> Bool { @teams.any(team => team.id == id) }

// The plan for any day that falls on this weekday.
pub fn WeekPlan.on(self, weekday: Weekday) -> Plan {
  claim never panics
  claim result.desks == @desks and result.teams.size == @teams.size
  claim every i, team in @teams {
    result.teams[i] == Team { id: team.id, name: team.name, share: team.shares[weekday - 1] }
  }

  teams = @teams.map(team => Team { id: team.id, name: team.name, share: team.share_on(weekday) })
  prove teams.sum(team => team.share) == total_on(@teams, weekday)
  Plan { desks: @desks, teams }
}

// So old data has the plan that it had, on every weekday.
pub proof fn all_week_is_the_same(daily: Plan, weekday: Weekday) {
  claim all_week(daily).on(weekday) == daily
}

// A weekday's plan doesn't depend on the shares of any other.
pub proof fn weekdays_are_apart(before: WeekPlan, after: WeekPlan, weekday: Weekday) {
  require after.desks == before.desks and after.teams.size == before.teams.size
  require every i, team in before.teams {
    after.teams[i].id == team.id
      and after.teams[i].name == team.name
      and after.teams[i].shares[weekday - 1] == team.shares[weekday - 1]
  }

  claim after.on(weekday) == before.on(weekday)
}
