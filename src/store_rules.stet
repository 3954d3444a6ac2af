// The rules that every save has to pass. If one is broken, nothing is saved.
//
// Where each rule in NOTES.md is checked. A name with no module is in this file.
//   Who may   the start of State.rules, and access.stet for what people see
//   1         the `where` on WeekPlan, in share/week_plan.stet
//   2, 3, 4   State.invariants
//   5         keep_shares_honored
//   6, 8      keep_displacing_to_reclaims, and for an undo, keep_undos_to_borrowers
//   7, 12, 13 keep_moves_fair
//   9         keep_cutoffs
//   10        keep_past_days
//   11        keep_copies_current
//   14        keep_to_own_booking and keep_bookings_owned
//   15        keep_closures_told, and for what people are told, the claim on notices.mine
//   16        keep_places_in_line
//   17        the claim on office.set_schedule
//   18        keep_other_weekdays
//   19        the claim on suggestions.from_usage
//   20        the claims on cancellations.undo
//   21        keep_undos_honest
//   22        keep_bystanders_seated
//   23        the claims on office.set_plan and office.days_kept_under
//   24        keep_openings_recorded
//
// Each rule here is tested on every save. How it's written says how much of it is proved as well:
// - `guard_rule` by itself isn't proved.
// - `keeps_rule`, followed by `proved require`, is proved of every mutation and job, whatever rows
//   that starts from.
// - `guard_rule`, followed by `if not tx.skips_proof { proved require … }`, is proved of them too,
//   but only from days that are sound, as `invariants` shows that saved days are. `keeps_rule`
//   can't take such a condition. The `if`, which `keeps_rule` has built in, leaves out the tests
//   that break a rule on purpose. package.stet forbids the program itself to skip a proof.
part of state

pub State is saved_state.Stored {
  keeps_members = true
  keeps_jobs = true
  staff_role = Role.manager.rank()  // The lowest rank for an export that takes `Staff`.

  // This runs after every change, whichever mutation, job or sign-up made it.
  fn rules(before: State, after: State, edit tx: saved_state.Tx) {
    // A new table won't compile until it's listed here, as a reminder to give it rules.
    State {
      plan: _,
      schedule: _,
      names,
      memberships,
      days: _,
      notices,
      cancellations: _,
      mail_pauses: _,
    } = after

    // Who may do what. These stay here, since the prover only leaves the helpers' proofs to each
    // mutation if this function has a `proved require` of its own.
    is_manager = roles.is_manager(tx.role)

    only_own_name = names.all_changes(before.names, (id, _, _) => id == tx.user_id)
    tx.guard_rule("only a manager can set someone else's name", only_own_name or is_manager)

    same_office = day_copies.has_same_office(before, after)
    kept_office = tx.keeps_rule("only a manager sets up the office", same_office or is_manager)
    proved require kept_office

    same_teams = memberships.all_changes(before.memberships, (_, _, _) => false)
    kept_teams = tx.keeps_rule("only a manager puts people in teams", same_teams or is_manager)
    proved require kept_teams

    is_addressed_right = notices.all_changes(
      before.notices,
      (key, _, notice) => notice is none or notice?.owner == key.0,
    )
    tx.guard_rule("a notice can only be read by the person that it's about", is_addressed_right)

    // A manager who is changing the office or a team isn't booking, or giving up their desk.
    booker_id: Text? = if same_office and same_teams { copy tx.user_id } else { none }

    // New shares or a change of team can move many people, so the rules for one booking don't fit.
    is_one_booking = after.plan == before.plan and same_teams

    // The log only names the first rule that's broken, so the cutoff goes first, and the broadest
    // rule last. The rest are in the order of NOTES.md.
    keep_cutoffs(before, after, booker_id, edit tx)
    keep_shares_honored(before, after, edit tx)
    if is_one_booking { keep_displacing_to_reclaims(before, after, edit tx) }
    keep_past_days(before, after, edit tx)
    keep_copies_current(before, after, edit tx)
    if is_one_booking { keep_to_own_booking(before, after, edit tx) }
    keep_bookings_owned(before, after, booker_id, edit tx)
    if after.schedule != before.schedule {
      keep_closures_told(before, after, edit tx)
      keep_places_in_line(before, after, edit tx)
    }

    if after.plan != before.plan { keep_other_weekdays(before, after, edit tx) }
    keep_undos_honest(before, after, edit tx)
    if is_one_booking { keep_undos_to_borrowers(before, after, edit tx) }
    keep_bystanders_seated(before, after, edit tx)
    keep_openings_recorded(before, after, edit tx)
    keep_moves_fair(before, after, edit tx)
  }

  // Rules 2, 3 and 4, and two that the code relies on. These are true of all the rows, so a new
  // release also tests them on the rows that it finds.
  fn invariants(before: State, after: State, edit checks: saved_state.Checks) {
    teams_exist = if after.plan == before.plan {
      after.memberships.all_new_values(before.memberships, id => id, id => after.plan.has_team(id))
    } else {
      after.memberships.all().values().all(id => after.plan.has_team(id))
    }

    checks.guard_rule("everyone's team exists", teams_exist)

    are_numbered = after.days.all_changes(
      before.days,
      (_, _, new_day) => day_rules.is_numbered(new_day else return true),
    )
    checks.guard_rule("each day's bookings are numbered in order", are_numbered)

    days_are_sound = after.days.all_changes(
      before.days,
      (_, _, new_day) => day_rules.is_sound(new_day else return true),
    )
    checks.guard_rule("nobody is overbooked, booked twice or kept from a free desk", days_are_sound)
    proved require if before.has_sound_days() and checks.have_passed() { after.has_sound_days() }
  }
}

pub spec fn State.has_sound_days(self) -> Bool {
  every date: Date {
    if @days.row(date) is some(saved) { day_rules.is_sound(saved) }
  }
}

pub proof fn new_state_has_sound_days() { claim State {}.has_sound_days() }

// ## Desks

// Rule 5.
fn keep_shares_honored(before: State, after: State, edit tx: saved_state.Tx) {
  keeps_shares = after.days.all_changes(
    before.days,
    (_, old_day, new_day) => day_changes.keeps_shares(old_day, new_day, tx.now),
  )
  tx.guard_rule("until the cutoff, everyone within their share has a desk", keeps_shares)
  if not tx.skips_proof {
    proved require if before.has_sound_days() { keeps_shares and after.has_sound_days() }
  }
}

// Rules 6 and 8, for anything but an undo.
fn keep_displacing_to_reclaims(before: State, after: State, edit tx: saved_state.Tx) {
  team_id = before.memberships.get(tx.user_id)
  is_fair = after.days.all_changes(before.days, (date, old_day, new_day) => {
    undo_rules.put_back(before, tx.user_id, date, new_day, tx.now) is not none
      or day_changes.displaces_only_to_reclaim(old_day, new_day, team_id)
  })

  tx.guard_rule("only the borrower whose turn it is can be displaced", is_fair)
}

// Rules 7, 12 and 13, for a booking, a cancellation, an undo, new shares and a change of team
// alike.
fn keep_moves_fair(before: State, after: State, edit tx: saved_state.Tx) {
  are_fair = after.days.all_changes(
    before.days,
    (_, old_day, new_day) => day_changes.moves_fairly(old_day, new_day),
  )
  tx.guard_rule("desks are only lost and gained in turn", are_fair)
  if not tx.skips_proof {
    proved require if before.has_sound_days() { are_fair }
  }
}

// Rule 9.
fn keep_cutoffs(before: State, after: State, leaver_id: Str?, edit tx: saved_state.Tx) {
  respects_cutoffs = after.days.all_changes(
    before.days,
    (_, old_day, new_day) => day_changes.respects_cutoff(old_day, new_day, leaver_id, tx.now),
  )
  tx.guard_rule("after the cutoff, nobody loses their desk", respects_cutoffs)
  if not tx.skips_proof {
    proved require if before.has_sound_days() { respects_cutoffs }
  }
}

// Rule 10.
fn keep_past_days(before: State, after: State, edit tx: saved_state.Tx) {
  // A day that a new time zone brings back is no longer over, so that save can close or reopen it.
  only_ahead = after.days.all_changes(before.days, (date, old_day, new_day) => {
    date >= office_time.today(before.schedule, tx.now)
      or (date >= office_time.today(after.schedule, tx.now)
        and day_changes.only_opens_or_closes(old_day, new_day))
  })

  kept_past = tx.keeps_rule("a day that's over never changes", only_ahead)
  proved require kept_past
}

// Rule 11.
fn keep_copies_current(before: State, after: State, edit tx: saved_state.Tx) {
  follows_plan = after.days.all_changes(
    before.days,
    (date, old_day, new_day) => day_changes.follows_plan(
      old_day,
      new_day,
      after.plan.on(date.weekday()),
    ),
  )
  tx.guard_rule("a day's shares are the ones that the manager set", follows_plan)

  keep_up = day_copies.keep_up(before, after, office_time.today(before.schedule, tx.now), tx.now)
  kept_copies = tx.keeps_rule("until its cutoff, a day has the office's shares and cutoff", keep_up)
  proved require kept_copies
}

// Rule 14, for a change that's about one booking.
fn keep_to_own_booking(before: State, after: State, edit tx: saved_state.Tx) {
  team_id = before.memberships.get(tx.user_id)
  only_own = after.days.all_changes(before.days, (date, old_day, new_day) => {
    restored = undo_rules.put_back(before, tx.user_id, date, new_day, tx.now)
    day_changes.books_only_for(old_day, new_day, tx.user_id, team_id, restored)
  })

  tx.guard_rule("people book and cancel only for themselves", only_own)
}

// Rule 14, for any change. A new booking goes last, under its owner's team, unless it's an undo's.
fn keep_bookings_owned(before: State, after: State, booker_id: Str?, edit tx: saved_state.Tx) {
  by_owner = after.days.all_changes(before.days, (date, old_day, new_day) => {
    day_changes.all_not_in(
      old_day,
      new_day,
      gone => may_rebook(before, after, booker_id, gone.person_id),
    )
      and day_changes.all_not_in(new_day, old_day, added => {
        may_rebook(before, after, booker_id, added.person_id)
          and (after.memberships.get(added.person_id) == added.team_id
            or undo_rules.may_put_back(before, tx.user_id, date, added, tx.now))
      })
  })

  kept_bookings =
    tx.keeps_rule("only its owner, or a change of their team, makes or cancels a booking", by_owner)
  proved require kept_bookings

  keeps_order = after.days.all_changes(
    before.days,
    (date, old_day, new_day) => day_changes.keeps_order(
      old_day,
      new_day,
      undo_rules.put_back(before, tx.user_id, date, new_day, tx.now),
    ),
  )
  tx.guard_rule("bookings stay in the order that they were made", keeps_order)
}

fn may_rebook(before: State, after: State, booker_id: Str?, person_id: Str) -> Bool {
  booker_id == person_id or after.memberships.get(person_id) != before.memberships.get(person_id)
}

// ## The schedule

// Rule 15.
fn keep_closures_told(before: State, after: State, edit tx: saved_state.Tx) {
  all_are_told = tells_of_closures(before, after, tx.now)
  tx.guard_rule("whoever has booked a day is told when it's closed or reopened", all_are_told)
}

fn tells_of_closures(before: State, after: State, now: Moment) -> Bool {
  today = max(office_time.today(before.schedule, now), office_time.today(after.schedule, now))
  after.days.all().from(today).keys().all(date => {
    office_time.is_open(before.schedule, date) == office_time.is_open(after.schedule, date)
      or (after.days.get(date) else return true).bookings.all(booking => {
        notice = Notice { has_desk: booking.has_desk(), at: now, cause: :schedule }
        after.notices.get((booking.person_id, date)) == Private(booking.person_id, notice)
      })
  })
}

// Rule 16.
fn keep_places_in_line(before: State, after: State, edit tx: saved_state.Tx) {
  moves_nobody = after.days.all_changes(
    before.days,
    (_, old_day, new_day) => day_changes.moves_nobody(old_day, new_day),
  )
  kept_places = tx.keeps_rule("a new schedule changes nobody's desk or place in line", moves_nobody)
  proved require kept_places
}

// ## Each weekday's shares

// Rule 18.
fn keep_other_weekdays(before: State, after: State, edit tx: saved_state.Tx) {
  same_days = after.days.all_changes(before.days, (date, _, _) => is_replanned(before, after, date))
  kept_days = tx.keeps_rule("new shares move nobody on another weekday", same_days)
  proved require kept_days

  same_notices =
    after.notices.all_changes(before.notices, (key, _, _) => is_replanned(before, after, key.1))
  kept_notices = tx.keeps_rule("new shares change no notice about another weekday", same_notices)
  proved require kept_notices
}

fn is_replanned(before: State, after: State, date: Date) -> Bool {
  after.plan.on(date.weekday()) != before.plan.on(date.weekday())
}

// ## Undo

// The rules above only know of an undo as an exception: the one booking that `undo_rules` says may
// be put back has its old team and place. All that's asked of an undo in particular is here.

// Rule 21.
fn keep_undos_honest(before: State, after: State, edit tx: saved_state.Tx) {
  have_true_times = after.days.all_changes(before.days, (date, old_day, new_day) => {
    day_changes.all_not_in(new_day, old_day, added => {
      added.booked_at == tx.now or undo_rules.may_put_back(before, tx.user_id, date, added, tx.now)
    })
  })

  kept_times = tx.keeps_rule("only an undo gives a booking an earlier time", have_true_times)
  proved require kept_times

  are_true = after.cancellations.all_changes(
    before.cancellations,
    (key, _, _) => undo_rules.is_true_record(before, after, key, tx.user_id, tx.now),
  )
  tx.guard_rule("only a booking that its owner canceled is kept for an undo", are_true)
  if not tx.skips_proof {
    proved require if before.has_sound_days() { are_true }
  }

  are_ended = after.days.all_changes(
    before.days,
    (date, old_day, new_day) => undo_rules.ends_undo(after, tx.user_id, date, old_day, new_day),
  )
  kept_last = tx.keeps_rule("booking a day ends its undo", are_ended)
  proved require kept_last

  // The proof has to go by rows first, and only then by the walk that tests them.
  if not tx.skips_proof {
    prove every key: (Text, Date) {
      after.memberships.row(key.0) == before.memberships.row(key.0)
        or after.cancellations.row(key)?.has_changed_team != false
    }
  }

  are_marked = after.memberships.all_changes(
    before.memberships,
    (id, _, _) => after.cancellations.all().under(id).values().all(last => last.has_changed_team),
  )
  kept_marks = tx.keeps_rule("a change of team ends every undo", are_marked)
  proved require kept_marks
}

// Rule 8, for an undo.
fn keep_undos_to_borrowers(before: State, after: State, edit tx: saved_state.Tx) {
  is_fair = after.days.all_changes(before.days, (date, old_day, new_day) => {
    restored = undo_rules.put_back(before, tx.user_id, date, new_day, tx.now) else return true
    undo_rules.displaces_only_borrowers(old_day, new_day, restored)
  })

  tx.guard_rule("an undo only displaces a borrower, for someone within the share", is_fair)
}

// Rule 22.
fn keep_bystanders_seated(before: State, after: State, edit tx: saved_state.Tx) {
  are_spared = after.days.all_changes(
    before.days,
    (date, old_day, new_day) => undo_rules.spares_bystanders(
      before, tx.user_id, date, old_day, new_day, tx.now,
    ),
  )
  tx.guard_rule("with the share used, an undo takes no desk that was held before", are_spared)
  if not tx.skips_proof {
    proved require if before.has_sound_days() { are_spared }
  }
}

// ## Usage

// Rule 24, since Usage goes by this record. Which days are over goes by the time zone as the change
// leaves it.
fn keep_openings_recorded(before: State, after: State, edit tx: saved_state.Tx) {
  today = office_time.today(after.schedule, tx.now)

  are_true = after.days.all_changes(before.days, (date, old_day, new_day) => {
    new_day?.is_open == old_day?.is_open
      or (date >= today and new_day?.is_open == office_time.is_open(after.schedule, date))
  })

  are_current = after.schedule == before.schedule or after.days.all().keys().all(date => {
    date < today or after.days.get(date)?.is_open == office_time.is_open(after.schedule, date)
  })

  kept_records =
    tx.keeps_rule("a day is recorded as open or closed as it last was", are_true and are_current)
  proved require kept_records
}
