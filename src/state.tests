// These tests break each rule in store_rules.stet on purpose. The mutations never do, so nothing
// else would notice if a rule were weakened or removed.
import ./day
import ./samples {
  booked_day, cancel_for, cutoff, design, in_time, plan_of, sales, support, team_of, week_of,
  with_shares,
}

// The rules are run on January 1, 1970.
const tomorrow = Date { year: 1970, month: 1, day: 2 }

// Returns the first rule that stops `user_id` from making this edit to `before`, if any does.
fn broken_from(
  before: State,
  user_id: Str,
  now: Moment,
  manager_id: Str = "meg",
  make_edit: fn(edit State),
) -> Text? {
  role = if user_id == manager_id { Role.manager } else { Role.employee }
  var after = copy before, tx = saved_state.fake_tx(user_id, now, role.rank())
  make_edit(edit after)
  saved_state.run_rules(before, after, edit tx)
  tx.broken_rule.map(rule => "{rule.text()}")
}

// The same, in an office where tomorrow is full, with d2 and then s2 borrowing from Support.
fn broken_rule(
  user_id: Str,
  now: Moment = in_time,
  waiting: Str = "",
  manager_id: Str = "meg",
  make_edit: fn(edit State),
) -> Text? {
  var before = State { plan: week_of(4, [1, 1, 2]) }
  for name in "d1 d2 d3 s1 s2 u1".words() { before.memberships.put(name, team_of(name)) }
  before.days.put(tomorrow, booked_day(4, [1, 1, 2], "d1 d2 s1 s2 {waiting}"))
  broken_from(before, user_id, now, manager_id, make_edit)
}

fn broken_day_rule(user_id: Str, now: Moment = in_time, make_edit: fn(edit Day)) -> Text? {
  broken_rule(user_id, now, db => { _ = db.days.update(tomorrow, saved => make_edit(edit saved)) })
}

fn force_booking(
  edit saved: Day,
  name: Str,
  seat: day.Seat,
  displacing: Int? = none,
  now: Moment = in_time,
) {
  if displacing is some(position) { saved.bookings[position].seat = :displaced }
  saved.bookings.push(Booking {
    person_id: name,
    team_id: team_of(name),
    booked_at: now,
    seat,
    number: saved.next_number,
  })

  saved.next_number += 1
}

test "only a manager can set someone else's name" {
  expect broken_rule(each("ann", "meg"), db => db.names.put("ann", "Ann")) is none
  expect broken_rule("bo", db => db.names.put("ann", "Ann"))
    == "only a manager can set someone else's name"
}

test "only a manager sets up the office" {
  expect broken_rule("meg", cutoff, db => { db.plan = week_of(9, [3, 3, 3]) }) is none
  expect broken_rule("ann", db => { db.plan = week_of(9, [3, 3, 3]) })
    == "only a manager sets up the office"
  expect broken_rule("ann", db => { db.schedule.zone = "Asia/Tokyo" })
    == "only a manager sets up the office"
}

test "only a manager puts people in teams, and only in ones that exist" {
  expect broken_rule("meg", db => db.memberships.put("zed", design)) is none
  expect broken_rule("zed", db => db.memberships.put("zed", design))
    == "only a manager puts people in teams"
  expect broken_rule("meg", db => db.memberships.put("zed", 99)) == "everyone's team exists"
  expect broken_rule("meg", cutoff, db => { db.plan = week_of(4, [2, 2]) })
    == "everyone's team exists"
}

test "nobody is overbooked, booked twice or kept from a free desk" {
  rule = "nobody is overbooked, booked twice or kept from a free desk"
  expect broken_day_rule("u1", saved => force_booking(edit saved, "u1", :desk)) == rule
  expect broken_rule("meg", db => {
    db.memberships.put("d2", sales)
    _ = db.days.update(tomorrow, saved => match each("twice", "idle") {
      "twice" => {
        force_booking(edit saved, "d2", :waiting)
        saved.bookings[4].team_id = sales
      }
      else => saved.bookings[3].seat = :displaced
    })
  }) == rule
}

test "after the cutoff, nobody loses their desk" {
  rule = "after the cutoff, nobody loses their desk"
  expect broken_day_rule("s2", cutoff, saved => saved.cancel("s2")) is none
  expect broken_day_rule("u1", cutoff, saved => saved.book("u1", support, in_time)) == rule
  expect broken_day_rule("meg", cutoff, saved => saved.cancel("s2")) == rule
  expect broken_day_rule("meg", cutoff, saved => { saved.cutoff += 1h }) == rule
  expect broken_day_rule("meg", cutoff, saved => saved.replan(plan_of(4, [2, 2]))) == rule
  expect broken_rule("meg", cutoff, db => db.days.remove(tomorrow)) == rule
}

test "after the cutoff, your own desk can't become a place on the waiting list" {
  broken = broken_rule("s2", cutoff, waiting: "d3", db => {
    _ = db.days.update(tomorrow, saved => {
      saved.cancel("s2")
      saved.book("s2", sales, cutoff)
    })
  })

  expect broken == "after the cutoff, nobody loses their desk"
}

test "after the cutoff, a manager's change can't cost them their own desk" {
  broken = broken_rule("s2", cutoff, manager_id: "s2", db => {
    match each("plan", "schedule", "team") {
      "plan" => db.plan.desks = 5
      "schedule" => db.schedule.open_days = [1]
      else => db.memberships.put("s2", design)
    }

    _ = db.days.update(tomorrow, saved => saved.cancel("s2"))
  })

  expect broken == "after the cutoff, nobody loses their desk"
}

test "until the cutoff, everyone within their share has a desk" {
  rule = "until the cutoff, everyone within their share has a desk"
  expect broken_day_rule(
    "u1",
    cutoff,
    saved => force_booking(edit saved, "u1", :waiting, now: cutoff),
  ) is none
  expect broken_day_rule("u1", saved => force_booking(edit saved, "u1", :waiting)) == rule
  expect broken_day_rule("u1", saved => force_booking(edit saved, "u1", :desk, displacing: 2))
    == rule
}

test "only the borrower whose turn it is can be displaced" {
  rule = "only the borrower whose turn it is can be displaced"
  expect broken_day_rule("u1", saved => force_booking(edit saved, "u1", :desk, displacing: 3))
    is none
  expect broken_day_rule("u1", saved => force_booking(edit saved, "u1", :desk, displacing: 1))
    == rule
  expect broken_day_rule("d3", saved => force_booking(edit saved, "d3", :desk, displacing: 3))
    == rule
}

// Meg saves a plan with one desk fewer, and takes it from the booking at `position`.
fn broken_by_shrinking(position: Int) -> Text? {
  broken_rule("meg", db => {
    smaller = plan_of(3, [1, 1, 1])
    db.plan = week_of(3, [1, 1, 1])
    _ = db.days.update(tomorrow, saved => {
      saved.plan = smaller
      saved.bookings[position].seat = :displaced
    })
  })
}

test "new shares only displace the borrower whose turn it is" {
  expect broken_by_shrinking(3) is none
  expect broken_by_shrinking(1) == "desks are only lost and gained in turn"
}

test "a change of team only displaces the borrower whose turn it is" {
  position = each(1, 3)
  broken = broken_rule("meg", waiting: "d3", db => {
    db.memberships.put("d3", support)
    _ = db.days.update(tomorrow, saved => {
      saved.bookings[position].seat = :displaced
      (saved.bookings[4].team_id, saved.bookings[4].seat) = (support, :desk)
    })
  })

  expect broken == if position == 3 { none } else { some("desks are only lost and gained in turn") }
}

test "a freed desk only goes to whoever is next in line" {
  position = each(3, 4)
  broken = broken_rule("d2", waiting: "s3 d3", db => {
    _ = db.days.update(tomorrow, saved => {
      saved.bookings.remove(1)
      saved.bookings[position].seat = :desk
    })
  })

  expect broken == if position == 3 { none } else { some("desks are only lost and gained in turn") }
}

test "people book and cancel only for themselves" {
  rule = "people book and cancel only for themselves"
  expect broken_day_rule(each("d1", "meg"), saved => saved.cancel("d2")) == rule
  expect broken_day_rule("d1", saved => saved.book("d3", design, in_time)) == rule
  expect broken_day_rule("d3", saved => saved.book("d3", sales, in_time)) == rule
  expect broken_day_rule("d2", saved => saved.bookings.swap(0, 1)) == rule
}

test "a change of team leaves everyone else's bookings alone" {
  rule = "only its owner, or a change of their team, makes or cancels a booking"
  expect broken_by_move(saved => saved.rebook("d2", support, in_time)) is none
  expect broken_by_move(saved => saved.rebook("d2", sales, in_time)) == rule
  expect broken_by_move(saved => saved.cancel("s2")) == rule
  expect broken_by_move(saved => saved.book("d3", design, in_time)) == rule
  expect broken_by_move(saved => saved.bookings.swap(1, 3))
    == "bookings stay in the order that they were made"
}

test "a booking that's made afresh can't go ahead of earlier ones" {
  position = each(0..4)
  broken = broken_by_move(saved => {
    moved = saved.bookings.remove(1)
    saved.bookings.insert(position, Booking {
      ..moved,
      team_id: support,
      number: saved.next_number,
    })

    saved.next_number += 1
  })

  expect broken
    == if position == 3 { none } else { some("bookings stay in the order that they were made") }
}

// Meg moves d2 to Support, and makes this edit in the same change.
fn broken_by_move(make_edit: fn(edit Day)) -> Text? {
  broken_rule("meg", db => {
    db.memberships.put("d2", support)
    _ = db.days.update(tomorrow, saved => make_edit(edit saved))
  })
}

test "a day's shares are the ones that the manager set" {
  expect broken_day_rule("d2", saved => saved.replan(plan_of(4, [2, 2])))
    == "a day's shares are the ones that the manager set"
}

test "until its cutoff, a day has the office's shares and cutoff" {
  rule = "until its cutoff, a day has the office's shares and cutoff"
  expect broken_rule("meg", db => { db.plan = week_of(9, [3, 3, 3]) }) == rule
  expect broken_rule("meg", db => { db.schedule.cutoff.hour = 18 }) == rule
  expect broken_day_rule(each("d1", "meg"), saved => { saved.cutoff += each(1h, -1h) }) == rule
  expect broken_rule("meg", db => {
    db.schedule.cutoff.hour = 18
    _ = db.days.update(tomorrow, saved => { saved.cutoff += 1h })
  }) is none

  day_after = office_time.add_days(tomorrow, 1)
  expect broken_rule("d1", db => db.days.put(day_after, Day {
    plan: db.plan.on(day_after.weekday()),
    cutoff,
  })) == rule

  expect broken_rule("d1", db => db.days.put(day_after, Day {
    plan: db.plan.on(day_after.weekday()),
    cutoff: cutoff + 24h,
    is_open: false,
  })) is none
}

// Meg gives one weekday new shares, and makes this edit in the same change. Tomorrow is a Friday.
fn broken_by_resharing(weekday: Int, make_edit: fn(edit State)) -> Text? {
  broken_rule("meg", db => {
    db.plan = with_shares(db.plan, weekday, [2, 2, 0])
    make_edit(edit db)
  })
}

test "a day only takes the new shares of its own weekday" {
  weekday = each(4, 5)
  unchanged = broken_by_resharing(weekday, _ => {})
  replanned = broken_by_resharing(weekday, db => {
    _ = db.days.update(tomorrow, saved => saved.replan(plan_of(4, [2, 2, 0])))
  })

  if weekday == 5 {
    expect unchanged == "until its cutoff, a day has the office's shares and cutoff"
    expect replanned is none
  } else {
    expect unchanged is none and replanned == "a day's shares are the ones that the manager set"
  }
}

test "new shares change nobody's desk or notice on another weekday" {
  expect broken_by_resharing(4, db => {
    db.memberships.remove("d2")
    _ = db.days.update(tomorrow, saved => saved.cancel("d2"))
  }) == "new shares move nobody on another weekday"

  notice = Private("d1", Notice { has_desk: true, at: in_time })
  expect broken_by_resharing(4, db => db.notices.put(("d1", tomorrow), notice))
    == "new shares change no notice about another weekday"
}

test "a day that's behind the office, since the clock was set back, can still be booked" {
  var before = State { plan: week_of(9, [3, 3, 3]) }
  before.memberships.put("d1", design)
  before.days.put(tomorrow, booked_day(4, [1, 1, 2], ""))
  booked = booked_day(4, [1, 1, 2], "d1")
  expect broken_from(before, "d1", in_time, db => db.days.put(tomorrow, booked)) is none
}

test "a day that's over never changes" {
  midnight = Moment.epoch() + 48h
  expect broken_day_rule("d1", midnight - 1ms, saved => saved.cancel("d1")) is none
  expect broken_day_rule("d1", midnight, saved => saved.cancel("d1"))
    == "a day that's over never changes"
}

test "a notice can only be read by the person that it's about" {
  notice = Private("d1", Notice { has_desk: true, at: in_time })
  expect broken_rule("u1", db => db.notices.put(("d1", tomorrow), notice)) is none
  expect broken_rule("u1", db => db.notices.put(("d2", tomorrow), notice))
    == "a notice can only be read by the person that it's about"
}

test "a new schedule changes nobody's desk or place in line" {
  broken = broken_rule("meg", db => {
    db.schedule.open_days = [5]
    db.memberships.remove("d2")
    _ = db.days.update(tomorrow, saved => saved.cancel("d2"))
  })

  expect broken == "a new schedule changes nobody's desk or place in line"
}

// Meg closes tomorrow, and gives these people a notice.
fn broken_by_closing(names: Str, cause: Cause) -> Text? {
  broken_rule("meg", db => {
    db.schedule.open_days = [1]
    _ = db.days.update(tomorrow, saved => { saved.is_open = false })
    for name in names.words() {
      db.notices.put((name, tomorrow), Private(name, Notice { has_desk: true, at: in_time, cause }))
    }
  })
}

test "whoever has booked a day is told when it's closed or reopened" {
  rule = "whoever has booked a day is told when it's closed or reopened"
  expect broken_by_closing("d1 d2 s1 s2", :schedule) is none
  expect broken_by_closing("d1 d2 s1", :schedule) == rule
  expect broken_by_closing("d1 d2 s1 s2", :move) == rule
}

// Meg sets this time zone and may close tomorrow, which has been open, and then makes this edit.
fn broken_by_rezoning(now: Moment, zone: Str, closes: Bool, make_edit: fn(edit Day)) -> Text? {
  broken_rule("meg", now, db => {
    db.schedule.zone = zone
    if closes { db.schedule.open_days = [1] }
    _ = db.days.update(tomorrow, saved => make_edit(edit saved))
  })
}

test "a day is recorded as open or closed as it last was" {
  rule = "a day is recorded as open or closed as it last was"
  midnight = Moment.epoch() + 48h
  expect broken_day_rule("meg", saved => { saved.is_open = false }) == rule
  expect broken_by_rezoning(midnight, "America/New_York", closes: true, _ => {}) == rule
  expect broken_by_rezoning(midnight - 1h, "Asia/Tokyo", closes: true, _ => {}) is none
  expect broken_by_rezoning(midnight - 1h, "Asia/Tokyo", closes: true, saved => {
    saved.is_open = false
  }) == rule
}

test "the save that brings a day back can only close or reopen it" {
  (midnight, rule) = (Moment.epoch() + 48h, "a day that's over never changes")
  (zone, adds_number, broken) = each(
    ("America/New_York", false, ""),
    ("America/New_York", true, rule),
    ("Europe/London", false, rule),
  )

  expect (broken_by_rezoning(midnight, zone, closes: true, saved => {
    saved.is_open = false
    saved.next_number += Int(adds_number)
  }) else "") == broken
}

// ## Undoing a cancellation

// `name` had booked tomorrow among `names`, and canceled it at `in_time`. They make this edit,
// which is given the canceled booking. The four desks have shares of 2, 1 and 1.
fn broken_after_cancel(
  names: Str,
  name: Str,
  user_id: Str? = none,
  now: Moment = in_time + 1ms,
  has_changed_team: Bool = false,
  make_edit: fn(edit State, Booking),
) -> Text? {
  var before = State { plan: week_of(4, [2, 1, 1]) }, saved = booked_day(4, [2, 1, 1], names)
  for it in names.words() { before.memberships.put(it, team_of(it)) }
  desk_holders = saved.desk_holders()
  booking = cancel_for(edit saved, name)
  saved.cutoff += 1h
  before.days.put(tomorrow, saved)
  before.cancellations.put((name, tomorrow), Cancellation {
    booking,
    at: in_time,
    has_changed_team,
    desk_holders,
  })

  broken_from(before, user_id else name, now, db => make_edit(edit db, booking))
}

fn force_undo(edit db: State, booking: Booking, position: Int, displacing: Int? = none) {
  db.cancellations.remove((booking.person_id, tomorrow))
  _ = db.days.update(tomorrow, saved => {
    saved.bookings.insert(position, booking)
    if displacing is some(loser) { saved.bookings[loser].seat = :displaced }
  })
}

test "only an undo gives a booking an earlier time" {
  rule = "only an undo gives a booking an earlier time"
  expect broken_day_rule("u1", saved => saved.book("u1", support, in_time - 1ms)) == rule
  expect broken_day_rule("d1", saved => { saved.bookings[0].booked_at -= 1ms }) == rule
  expect broken_after_cancel("d1 d2", "d2", (db, booking) => {
    force_undo(edit db, Booking { ..booking, booked_at: booking.booked_at - 1ms }, 1)
  }) == rule

  (waited, has_changed_team, is_allowed) =
    each((5m - 1ms, false, true), (5m, false, false), (1ms, true, false))
  broken = broken_after_cancel(
    "d1 d2",
    "d2",
    now: in_time + waited,
    has_changed_team: has_changed_team,
    (db, booking) => force_undo(edit db, booking, 1),
  )
  expect broken == if is_allowed { none } else { some(rule) }
}

test "nobody undoes someone else's cancellation" {
  expect broken_after_cancel("d1 d2", "d1", user_id: "d2", (db, it) => force_undo(edit db, it, 0))
    == "people book and cancel only for themselves"
}

test "a booking is only put back in its own place" {
  position = each(0..3)
  expect broken_after_cancel("d1 d2 d3", "d2", (db, it) => force_undo(edit db, it, position))
    == if position == 1 { none } else { some("each day's bookings are numbered in order") }
}

test "an undo only displaces a borrower, for someone within the share" {
  rule = "an undo only displaces a borrower, for someone within the share"
  expect broken_after_cancel("d1 d2 d3 s1 s2", "d1", (db, it) => force_undo(edit db, it, 0, 4))
    is none
  expect broken_after_cancel("d1 d2 s1 u1 d3", "d1", (db, it) => force_undo(edit db, it, 0, 4))
    == rule
  expect broken_after_cancel("d1 d2 d3 s1 d4", "d3", (db, it) => force_undo(edit db, it, 2, 4))
    == rule
  expect broken_after_cancel("d1 s1 s2 u1 u2", "d1", (db, it) => force_undo(edit db, it, 0, 2))
    == "desks are only lost and gained in turn"
}

test "with the share used, an undo takes no desk that was held before" {
  expect broken_after_cancel("s1 u1 u2 u3 s2", "s1", (db, it) => force_undo(edit db, it, 0, 3))
    == "with the share used, an undo takes no desk that was held before"
}

test "a change of team ends every undo, and nothing else marks one so" {
  (moves, marks, rule) = each(
    (true, true, ""),
    (true, false, "a change of team ends every undo"),
    (false, true, "only a booking that its owner canceled is kept for an undo"),
  )

  broken = broken_after_cancel("d1", "d1", user_id: "meg", (db, _) => {
    if moves { db.memberships.put("d1", sales) }
    if marks {
      _ = db.cancellations.update(("d1", tomorrow), last => { last.has_changed_team = true })
    }
  })

  expect (broken else "") == rule
}

test "booking a day ends its undo" {
  expect broken_after_cancel("d1 d2", "d1", (db, _) => {
    _ = db.days.update(tomorrow, saved => saved.book("d1", design, in_time + 1ms))
  }) == "booking a day ends its undo"
}

test "only a booking that its owner canceled is kept for an undo" {
  rule = "only a booking that its owner canceled is kept for an undo"
  slip = each(
    "nothing",
    "earlier time",
    "longer undo",
    "other owner",
    "not canceled",
    "holder left out",
    "marked",
    "no holders",
  )
  broken = broken_rule("d2", db => {
    var saved = db.days.get(tomorrow) else never
    desk_holders: List<Text> = ["d1", "d2", "s1", "s2"]
    var last = Cancellation { booking: cancel_for(edit saved, "d2"), at: in_time, desk_holders }
    if slip == "holder left out" { last.desk_holders = desk_holders[..3].list() }
    if slip == "marked" { last.has_changed_team = true }
    if slip == "no holders" { last.desk_holders = none }
    if slip == "earlier time" { last.booking.booked_at -= 1ms }
    if slip == "longer undo" { last.at += 1ms }
    if slip != "not canceled" { db.days.put(tomorrow, saved) }
    db.cancellations.put((if slip == "other owner" { "d3" } else { "d2" }, tomorrow), last)
  })

  expect broken == if slip == "nothing" { none } else { some(rule) }
  expect broken_after_cancel("d1", "d1", has_changed_team: true, (db, _) => {
    _ = db.cancellations.update(("d1", tomorrow), last => { last.has_changed_team = false })
  }) == rule
}
