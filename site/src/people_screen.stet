// A manager's list of accounts. For anyone else the query is refused, and they get the error page.
import avatar { Avatar }
import calls
import icons { Icon }
import extra/data_table { DataTable }
import widgets/dialog
import widgets/menus
import ../../share/week_plan { WeekTeam }
import ../../src/office
import ../../src/people { Person }
import ../../src/roles { Role }
import ./invite_dialog { InviteDialog }
import ./layout { Shell }

view PeopleScreen() at "/people" in Shell {
  live everyone = await Server.people.list()
  live office_plan = await Server.office.current_plan()
  live newcomers = @everyone.count(
    person => person.team_id is none and person.may_change and not person.is_disabled
  )
  live columns = [
    data_table.column("name", "Name", also_shows: ["email"]),
    data_table.column("team", "Team", filter: true),
    data_table.column("role", "Role", filter: true),
    data_table.actions_column("Actions"),
  ]
  live table = data_table.table(@everyone, person => person.id, @columns, default_sort: "name")
  var is_inviting = false

  <title>"People"</title>
  <main class="flow">
    <header>
      <hgroup>
        <h1>"People"</h1>
        <p>"Someone can see the office and book once they're in a team."</p>
      </hgroup>
      <button class="primary" on.click={@is_inviting = true}>
        <Icon name={icons.user_plus}/>"Invite someone"
      </button>
    </header>
    if @newcomers > 0 {
      <p class="alert warning">
        "{@newcomers.with_noun("person has", "people have")} no team yet."
      </p>
    }
    <DataTable table={@table} label="People">
      view cell(person, field) {
        match field {
          "name" => <NameCell person={person}/>
          "team" => <TeamMenu person={person} teams={@office_plan.teams}/>
          "actions" => if person.may_change { <AccountActions person={person}/> }
          else => "{@table.cell_text(person, field)}"
        }
      }
    </DataTable>
    if @is_inviting {
      <InviteDialog teams={@office_plan.teams} on.close={@is_inviting = false}/>
    }
  </main>
}

view NameCell(person: Person) {
  <span class="row">
    <Avatar name={person.name}/>
    <span class="name">
      <strong>{person.name}</strong><small class="muted">{person.email}</small>
    </span>
    if person.is_invited { <span class="badge">"Invited"</span> }
    if person.is_disabled { <span class="badge danger">"Disabled"</span> }
  </span>
}

view TeamMenu(person: Person, teams: [WeekTeam]) {
  live decision = calls.deciding_on(person.team_id)

  action move_to(team: WeekTeam) {
    skip if running

    if person.team_id == team.id { return }
    detail =
      "Their bookings are made afresh under {team.name}, so on a full day they may have to wait."
    if person.team_id is none
        or await dialog.confirm(
          "Move {person.name} to {team.name}?",
          detail: detail,
          accept: "Move",
        ) {
      await Server.people.set_team(person.id, @decision.seen, team.id)
    }
  }

  <menus.Menu
    class="small"
    aria-label="Team of {person.email}"
    disabled={person.is_disabled or teams.is_empty()}
  >
    view label() {
      {person.team}
      <Icon name={icons.chevron_down}/>
    }
    for team in teams {
      <menus.RadioItem checked={person.team_id == team.id} on.click={move_to(team)}>
        {team.name}
      </menus.RadioItem>
    }
  </menus.Menu>
}

view AccountActions(person: Person) {
  action disable() {
    skip if running

    detail = "They're signed out and leave their team. Their bookings are canceled, apart from desks that are already final."
    if await dialog.confirm(
      "Disable {person.name}?",
      detail: detail,
      accept: "Disable",
      is_destructive: true,
    ) {
      await Server.people.set_disabled(person.id, true)
    }
  }

  <menus.Menu class="ghost icon small" aria-label="Change {person.email}">
    view label() { <Icon name={icons.ellipsis}/> }
    for role in Role.all if role != person.role key role {
      <menus.MenuItem on.click={await Server.people.set_role(person.id, role)}>
        "Make {role.name}"
      </menus.MenuItem>
    }
    if person.is_disabled {
      <menus.MenuItem on.click={await Server.people.set_disabled(person.id, false)}>
        "Enable account"
      </menus.MenuItem>
    } else {
      <menus.MenuItem on.click={disable()}>"Disable account"</menus.MenuItem>
    }
    if person.is_invited {
      <menus.MenuItem on.click={await Server.people.withdraw(person.id)}>
        "Withdraw invitation"
      </menus.MenuItem>
    }
  </menus.Menu>
}
