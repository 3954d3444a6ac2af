import calls { Seen }
import server/access_test { Customer }
import server/scenarios { TestClient, anonymous }
import server/two_worlds
import ./bookings
import ./main { play }
import ./notices
import ./office
import ./people
import ./samples { design, march, sales, tuesday, week_of }
import ./scenes {
  Office, book_any, cancel_with_undo, divide, employee, full_office, id_of, invited, joined,
  new_office, press_undo, signed_in, wait_until,
}

// This fails if a user can see or change what's another's, or use what's only for managers. It
// finds each export by itself. What the app is meant to share is listed here.
test "each route keeps users apart" with scenarios {
  set_time_limit(5m)
  access_test.run(play_in_office, set_up_users, [
    :shared("/_calls/account/join"),
    :shared("/_calls/reset/*"),
    :shared_reply("/_calls/calendar/* /_calls/roster/*"),  // Colleagues see who has booked.
    // A day's row has everyone's bookings, and `State.rules` guards each one.
    :shared_table("days"),
  ])
}

// The test above lets a `:shared` route send anything. This one plays a scene twice, changing only
// a secret, and fails if any route then sends an outsider something different.
test "only a manager can tell what someone's email address is" with scenarios {
  set_time_limit(5m)
  two_worlds.run(play, worlds => {
    admin = signed_in("admin")
    divide(admin, 2, [1, 1])
    outsiders = [employee("bo", design), joined("mal"), anonymous()]
    _ = worlds.secretly_either(
      owner: admin,
      outsiders: outsiders,
      () => admin.post_call(Server.people.invite("Ann", "ann@example.com", :employee)),
      () => admin.post_call(Server.people.invite("Ann", "amy@example.com", :employee)),
    )

    everyone = admin.send(Server.people.list())
    ann = everyone.first_where(person => person.name == "Ann") else panic("not listed")
    moving = Server.people.set_team(ann.id, Seen.of(none), design)
    for outsider in outsiders {
      expect outsider.send(moving) fails e and e.kind is :forbidden | :signed_out
    }

    admin.send(moving)
    try_previewing_shares(admin, outsiders)
  })
}

test "a newcomer or a visitor can't tell that anyone has booked" with scenarios {
  set_time_limit(5m)
  two_worlds.run(play, worlds => {
    ann = new_office(2, [1, 1]).ann
    _ = worlds.secretly(
      owner: ann,
      outsiders: [joined("mal"), anonymous()],
      () => ann.post_call(Server.bookings.book(tuesday, :share)),
    )
  })
}

test "an employee can't tell who came on a day that's over" with scenarios {
  set_time_limit(5m)
  two_worlds.run(play, worlds => {
    Office { manager, ann, bo, .. } = new_office(2, [1, 1])
    _ = worlds.secretly(
      owner: manager,
      outsiders: [bo],
      () => ann.post_call(Server.bookings.book(march(1), :share)),
    )
    wait_until(tuesday, "00:00")
    try_changing_team(manager, [copy bo])
    try_previewing_shares(manager, [bo])
  })
}

test "not even a manager can tell that someone has dismissed a notice" with scenarios {
  set_time_limit(5m)
  two_worlds.run(play, worlds => {
    Office { manager, bo, ed, .. } = full_office()
    book_any(ed, tuesday)
    dismissing = Server.notices.dismiss(bo.send(Server.notices.mine())[0])
    _ = worlds.secretly(owner: bo, outsiders: [manager, copy ed], () => bo.post_call(dismissing))
    ed.send(dismissing)
    try_changing_team(manager, [copy ed])
    try_previewing_shares(manager, [ed])
    manager.send(Server.people.invite("di", "di@example.com", :employee))
    manager.send(Server.people.withdraw(id_of(manager, "di")))
  })
}

// two_worlds can't make up a call to set_team, so this gives it one to copy.
fn try_changing_team(manager: TestClient, others: [TestClient]) {
  moving = Server.people.set_team(id_of(manager, "bo"), Seen.of(some(design)), sales)
  for other in others { expect other.send(moving) fails e and e.kind is :forbidden }
  manager.send(moving)
}

// Nor can it try every plan, so this has the others ask about one that would displace people.
fn try_previewing_shares(manager: TestClient, others: [TestClient]) {
  asking = Server.office.desks_lost_under(week_of(0, [0, 0]))
  asking_kept = Server.office.days_kept_under(week_of(0, [0, 0]))
  for other in others {
    expect other.send(asking) fails e and e.kind is :forbidden | :signed_out
    expect other.send(asking_kept) fails e and e.kind is :forbidden | :signed_out
  }

  _ = (manager.send(asking), manager.send(asking_kept))
}

// The office has two desks, both in Sales's share.
fn play_in_office(scene: fn()) {
  play(() => {
    divide(signed_in("admin"), 2, [0, 2])
    scene()
  })
}

// A route that's added later is covered too.
const needs_signing_in = """
  /_calls/* except /_calls/account/join /_calls/account/sign_in /_calls/reset/* /_calls/session
  /_calls/sign_out
  """

// This is called for each of two users, on one server. If the test can't make an export work, it
// prints a line to add here, and a release waits for that.
fn set_up_users(name: Str) -> Customer {
  admin = signed_in("admin")
  (user, signed_out) = (employee(name, design), joined("old-{name}"))
  expect signed_out.post("/_calls/sign_out", "").status() == 204
  (first, second) = (employee("first-{name}", sales), employee("second-{name}", sales))
  (leaver, leaver_id) = invited("left-{name}", :manager, sales)
  admin.send(Server.people.set_disabled(leaver_id, true))

  // Sales takes back both of its desks, which leaves the user with a notice.
  date = if name == access_test.names[0] { march(2) } else { march(3) }
  expect user.send(Server.bookings.book(date, :borrow)) is :borrow
  expect first.send(Server.bookings.book(date, :share)) is :share
  expect second.send(Server.bookings.book(date, :reclaim)) is :reclaim
  try_previewing_shares(admin, [copy user])

  // The test can't make up an undo, so this gives it one to copy.
  later = march(date.day + 7)
  book_any(user, later)
  press_undo(user, cancel_with_undo(user, later))

  Customer {
    people: [user],
    staff: [copy admin],  // They may see every user's data.
    staff_only: [
      "/_calls/people/*", "/_calls/office/*", "/_calls/suggestions/*", "/_calls/usage/*",
    ],

    // `leavers` only tries private records that have ids, and a day is shared.
    refused: [(signed_out, needs_signing_in), (leaver, needs_signing_in)],
  }
}
