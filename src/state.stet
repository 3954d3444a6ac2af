// What the server saves. Rows are held in memory, and each change is synced to a log on disk before
// the reply is sent. Its part store_rules.stet has the rules that every change has to pass.
import time { Date }
import server/members
import server/private_rows { Private }
import server/saved_state
import server/store
import ../share/plan { TeamId }
import ../share/schedule { Schedule }
import ../share/week_plan { WeekPlan }
import ./day { Booking, Day }
import ./day_changes
import ./day_copies
import ./day_rules
import ./news { Cause }
import ./office_time
import ./roles { Role }
import ./undo_rules

part store_rules

// A form shows the message that follows each `where`.
pub type UserName = Text
  where not it.is_blank() and it.char_count() <= 100, "Enter a name of up to 100 characters."

// Says that there's news of someone's booking, until they dismiss it.
pub data Notice { has_desk: Bool, at: Moment, cause: Cause = :move }

// Someone's last cancellation of a day, which they may be able to undo. `booking` is as it was
// then, and `desk_holders` has the id of everyone who had a desk just before. Earlier builds didn't
// record those.
pub data Cancellation {
  booking: Booking,
  at: Moment,
  has_changed_team: Bool = false,
  desk_holders: List<Text>? = none,
}

// No mail about a booking goes until the pause `ends`. `held` is the news that's waiting for that.
pub data MailPause { ends: Moment, held: Cause? }

pub data PauseIndexes { ends: store.Due }

pub PauseIndexes is store.Indexes<(Text, Date), MailPause> {
  fn add_keys(edit self, _key: (Text, Date), pause: MailPause) { @ends.add(pause.ends) }
}

pub type State {
  pub plan: WeekPlan = WeekPlan {},
  pub schedule: Schedule = Schedule {},

  // By user id. Show these to others, and not email addresses.
  pub names: store.Table<Text, UserName> = store.Table(),
  pub memberships: store.Table<Text, TeamId> = store.Table(),  // each person's team, by user id
  pub days: store.Table<Date, Day> = store.Table(),
  pub notices: store.Table<(Text, Date), Private<Notice>> = store.Table(),  // by user id and day

  // These are keyed as notices are.
  pub cancellations: store.Table<(Text, Date), Cancellation> = store.Table(),
  pub mail_pauses: store.Table<(Text, Date), MailPause, store.InMemory, PauseIndexes> =
    store.Table(),
}

pub State is store.Tables

pub const database = saved_state.Database<State>.new()

// Users sign in with an email address that they've shown is theirs. Their session is in a cookie.
pub const store_options: saved_state.Options = saved_state.Options {
  members: members.Options {
    token_transport: :cookie,
    names: :confirmed_emails,
    top_role: Role.manager.rank(),  // so that a manager who leaves can be removed by another
  },
}
