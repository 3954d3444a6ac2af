// How the manager has divided the desks for each weekday. A form shows the message that follows
// each `where`.
import bytes { Bytes }
import json { Json }
import ./plan { DeskCount, Plan, Team, TeamId, TeamName }
import ./schedule { Weekday, weekdays }

// From Monday to Sunday.
pub type Shares = List<DeskCount> where it.size == 7, "Enter a share for each weekday."

pub data WeekTeam { key id: TeamId, name: TeamName, shares: Shares }

pub fn WeekTeam.share_on(self, weekday: Weekday) -> DeskCount { @shares[weekday - 1] }

// The shares have to fit on a closed weekday too, since it can be opened at any time.
pub data WeekPlan { desks: DeskCount = 0, teams: List<WeekTeam> = [] }
  where every weekday in 1..=7 { teams.sum(team => team.shares[weekday - 1]) <= desks },
    "The shares add up to more desks than there are."

pub WeekPlan is Json

// The office used to have one Plan for every day.
pub WeekPlan is Bytes {
  version = 2
  fn upgrade(take old: Plan) -> WeekPlan { all_week(old) }
}

pub fn all_week(daily: Plan) -> WeekPlan {
  WeekPlan {
    desks: daily.desks,
    teams: daily.teams.map(team => WeekTeam {
      id: team.id,
      name: team.name,
      shares: List.filled(7, team.share),
    }),
  }
}

pub fn WeekPlan.team(self, id: TeamId) -> WeekTeam? { @teams.first_where(team => team.id == id) }
pub fn WeekPlan.has_team(self, id: TeamId) -> Bool { @teams.any(team => team.id == id) }

// The plan for any day that falls on this weekday.
pub fn WeekPlan.on(self, weekday: Weekday) -> Plan {
  Plan {
    desks: @desks,
    teams: @teams.map(team => Team { id: team.id, name: team.name, share: team.share_on(weekday) }),
  }
}
