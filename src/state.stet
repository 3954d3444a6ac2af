// What the server saves, and the rules that it follows. Rows are held in memory, and each change is
// synced to a log on disk before the reply is sent.
import server/members
import server/saved_state
import server/store
import ../share/plan { Plan, TeamId }
import ../share/schedule { Schedule }
import ./roles { Role }

// A form shows the message that follows each `where`.
pub type UserName = Text
  where not it.is_blank() and it.char_count() <= 100, "Enter a name of up to 100 characters."

pub type State {
  pub plan: Plan = Plan {},
  pub schedule: Schedule = Schedule {},

  // By user id. Show these to others, and not email addresses.
  pub names: store.Table<Text, UserName> = store.Table(),
  pub memberships: store.Table<Text, TeamId> = store.Table(),  // each person's team, by user id
}

pub State is store.Tables

pub const database = saved_state.Database<State>.new()

// Users sign in with an email address that they've shown is theirs. Their session is in a cookie.
pub const store_options: saved_state.Options = saved_state.Options {
  members: members.Options {
    token_transport: :cookie,
    names: :confirmed_emails,
    top_role: Role.manager.rank(),  // so that a manager who leaves can be removed by another
  },
}

pub State is saved_state.Stored {
  keeps_members = true
  keeps_jobs = true
  staff_role = Role.manager.rank()  // The lowest rank for an export that takes `Staff`.

  // This runs after every change, whichever mutation, job or sign-up made it. If a rule is broken,
  // nothing is saved. A `proved require` shows that no mutation or job can break its rule.
  fn rules(before: State, after: State, edit tx: saved_state.Tx) {
    State { plan: _, schedule: _, names, memberships } = after
    is_manager = roles.is_manager(tx.role)

    only_own_name = names.all_changes(before.names, (id, _, _) => id == tx.user_id)
    tx.guard_rule("only a manager can set someone else's name", only_own_name or is_manager)

    same_office = after.plan == before.plan and after.schedule == before.schedule
    kept_office = tx.keeps_rule("only a manager sets up the office", same_office or is_manager)
    proved require kept_office

    same_teams = memberships.all_changes(before.memberships, (_, _, _) => false)
    kept_teams = tx.keeps_rule("only a manager puts people in teams", same_teams or is_manager)
    proved require kept_teams
  }

  // These are true of all the rows, so a new release also tests them on the rows that it finds.
  fn invariants(before: State, after: State, edit checks: saved_state.Checks) {
    teams_exist = if after.plan == before.plan {
      after.memberships.all_new_values(before.memberships, id => id, id => after.plan.has_team(id))
    } else {
      after.memberships.all().values().all(id => after.plan.has_team(id))
    }

    checks.guard_rule("everyone's team exists", teams_exist)
  }
}
