// How the desks are divided on one day. A form shows the message that follows each `where`.
import json { Json }

pub type DeskCount = Int where 0 <= it <= 10_000, "Enter a whole number from 0 to 10,000."

pub type TeamId = Int

pub type TeamName = Text
  where not it.is_blank() and it.char_count() <= 40, "Enter a name of up to 40 characters."

pub data Team { key id: TeamId, name: TeamName, share: DeskCount }

// Any desks that are in no team's share are there for anyone to borrow.
pub data Plan { desks: DeskCount = 0, teams: List<Team> = [] }
  where teams.sum(team => team.share) <= desks, "The shares add up to more desks than there are."

pub Plan is Json

pub fn Plan.team(self, id: TeamId) -> Team? { @teams.first_where(team => team.id == id) }
pub fn Plan.has_team(self, id: TeamId) -> Bool { @teams.any(team => team.id == id) }

// A team that isn't in the plan has no share, so all of its people borrow.
pub fn Plan.share_of(self, id: TeamId) -> DeskCount {
  claim if @teams.any(team => team.id == id) {
    any team in @teams { team.id == id and team.share == result }
  } else {
    result == 0
  }

  @team(id)?.share else 0
}

// The teams' names and order don't matter, and nor does a team that has no share.
pub fn Plan.has_same_figures(self, other: Plan) -> Bool {
  claim result
    == (@desks == other.desks and every id: TeamId { @share_of(id) == other.share_of(id) })

  @desks == other.desks
    and @teams.all(team => @share_of(team.id) == other.share_of(team.id))
    and other.teams.all(team => @share_of(team.id) == other.share_of(team.id))
}
