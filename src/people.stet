// What managers do to other people's accounts. They can demote or disable each other, but not
// themselves, so a manager is always left.
//
// Nothing here sets a password or an address, since whoever can do that can sign in as anyone, and
// read what's private to them. People choose their own passwords, by a link that's mailed to them.
import calls { Seen }
import fields
import server/backend { After, Staff, Tx }
import server/members
import server/password_reset
import ../share/plan { TeamId }
import ./account
import ./account { UserName }
import ./account_mail
import ./cancellations
import ./days
import ./roles { Role }
import ./state { database, State }

// If the role went to whoever joined first, a stranger could take over a new server. If no manager
// can sign in, a new ADMIN_EMAIL adds another, who can then disable the old ones.
pub fn add_first_manager() {
  members.add_admin_from_env_with(
    "ADMIN_EMAIL",
    "ADMIN_PASSWORD",
    database,
    Role.manager.rank(),
    (draft, manager) => { draft.state.names.insert(manager.id, "Office manager") },
  )
}

pub data Person {
  key id: Text,
  name: Text,
  email: Text,
  role: Role,
  team_id: TeamId?,
  team: Text,
  is_invited: Bool,
  is_disabled: Bool,
  may_change: Bool,
}

pub Person is fields.Fields

export query list(staff: Staff) -> List<Person> {
  db = database.state()
  database.members().list().items.map(member => Person {
    id: member.id,
    name: account.name_of(db, member.id),
    email: member.name,
    role: roles.with_rank(member.role),
    team_id: db.memberships.get(member.id),
    team: account.team_of(db, member.id)?.name else "No team",
    is_invited: member.invited,
    is_disabled: member.disabled,
    may_change: member.id != staff.id,
  })
}

// Adds a member, and mails them a link. Until they've used it, inviting them again sends a new one.
// Checking the mail settings needs a port, which a transaction can't use. So this returns `After`,
// and Invitation's `save` is the transaction.
export mutation invite(
  _: Staff,
  name: UserName,
  email: Text,
  role: Role,
  team_id: TeamId? = none,
) -> After<Invitation, ()> {
  account_mail.check_can_send()
  After(Invitation { name, email, role, team_id })
}

data Invitation { name: UserName, email: Text, role: Role, team_id: TeamId? }

Invitation is backend.Change {
  fn save(self, staff: Staff, edit db: State, edit tx: Tx) {
    member = password_reset.invite(edit tx, @email, members.as_staff(staff), database)
    members.set_role(edit tx, member.id, @role.rank(), members.as_staff(staff), database)
    db.names.put(member.id, @name)
    if @team_id is some(team_id) {
      join_team(edit db, edit tx, member.id, team_id)
    } else {
      leave_team(edit db, edit tx, member.id)
    }
  }
}

// `seen` is the team that the manager's screen showed, which another manager may have changed.
export mutation set_team(
  _: Staff,
  edit db: State,
  edit tx: Tx,
  id: Text,
  seen: Seen<TeamId?>,
  team_id: TeamId,
) {
  member = tx.members.get(id) else fail calls.not_found("That account has been removed.")
  if member.disabled {
    fail calls.invalid("That account is disabled. Enable it first.")
  }

  seen.check_unchanged(
    db.memberships.get(id),
    message: "Another manager has just changed their team.",
  )
  join_team(edit db, edit tx, id, team_id)
}

fn join_team(edit db: State, edit tx: Tx, id: Str, team_id: TeamId) {
  if not db.plan.has_team(team_id) { fail calls.invalid("That team has been removed.") }
  if db.memberships.get(id) == team_id { return }
  db.memberships.put(id, team_id)
  cancellations.note_change_of_team(edit db, id)
  days.carry(edit db, edit tx, :team(id, team_id))
}

fn leave_team(edit db: State, edit tx: Tx, id: Str) {
  if not db.memberships.has(id) { return }
  db.memberships.remove(id)
  cancellations.note_change_of_team(edit db, id)
  days.carry(edit db, edit tx, :leaver(id))
}

// Removes someone who hasn't accepted, which ends their link and frees their address.
export mutation withdraw(staff: Staff, edit db: State, edit tx: Tx, id: Text) {
  members.withdraw_invitation(edit tx, id, members.as_staff(staff), database)
  db.names.remove(id)
  leave_team(edit db, edit tx, id)
}

export mutation set_role(staff: Staff, edit _db: State, edit tx: Tx, id: Text, role: Role) {
  members.set_role(edit tx, id, role.rank(), members.as_staff(staff), database)
}

// For someone who has left. They're signed out, can't sign in, and leave their team.
export mutation set_disabled(
  staff: Staff,
  edit db: State,
  edit tx: Tx,
  id: Text,
  is_disabled: Bool,
) {
  if is_disabled {
    members.disable(edit tx, id, members.as_staff(staff), database)
    leave_team(edit db, edit tx, id)
  } else {
    members.enable(edit tx, id, members.as_staff(staff), database)
  }
}
