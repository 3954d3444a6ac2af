import server/access_test { Customer }
import server/scenarios { anonymous }
import server/two_worlds
import ./account { joined, signed_in }
import ./bookings { book_any, small_office, tuesday }
import ./main { play }
import ./office { design, divide }
import ./office_time { march }
import ./people { employee, invited }

// This fails if a user can see or change what's another's, or use what's only for managers. It
// finds each export by itself. What the app is meant to share is listed here.
test "each route keeps users apart" with scenarios {
  set_time_limit(5m)
  access_test.run(play, set_up_users, [
    :shared("/_calls/account/join"),
    :shared("/_calls/reset/*"),
    :shared_reply("/_calls/calendar/* /_calls/roster/*"),  // Colleagues see who has booked.
    // A day's row has everyone's bookings, and `State.rules` guards each one.
    :shared_table("days"),
  ])
}

// The test above lets a `:shared` route send anything. This one plays a scene twice, changing only
// a secret, and fails if any route then sends an outsider something different.
test "only a manager can tell what someone's email address is" with scenarios {
  set_time_limit(5m)
  two_worlds.run(play, worlds => {
    (admin, (bo, _)) = (signed_in("admin"), invited("bo"))
    _ = worlds.secretly_either(
      owner: admin,
      outsiders: [bo, anonymous()],
      () => admin.post_call(Server.people.invite("Ann", "ann@example.com", :employee)),
      () => admin.post_call(Server.people.invite("Ann", "amy@example.com", :employee)),
    )
  })
}

test "a newcomer or a visitor can't tell that anyone has booked" with scenarios {
  set_time_limit(5m)
  two_worlds.run(play, worlds => {
    ann = small_office().ann
    _ = worlds.secretly(
      owner: ann,
      outsiders: [joined("mal"), anonymous()],
      () => ann.post_call(Server.bookings.book(tuesday, :share)),
    )
  })
}

// This is called for each of two users, on one server. If the test can't make an export work, it
// prints a line to add here, and a release waits for that.
fn set_up_users(name: Str) -> Customer {
  admin = signed_in("admin")
  divide(admin, 4, [2, 2])
  (user, signed_out) = (employee(name, design), joined("old-{name}"))
  book_any(user, if name == access_test.names[0] { march(2) } else { march(3) })
  expect signed_out.post("/_calls/sign_out", "").status() == 204
  (leaver, leaver_id) = invited("left-{name}", :manager)

  // Closing every desk and then opening them again leaves the user with a notice.
  divide(admin, 0, [0, 0])
  divide(admin, 6, [3, 3])

  Customer {
    people: [user],
    staff: [copy admin],  // They may see every user's data.
    staff_only: ["/_calls/people/*", "/_calls/office/*", "/_calls/usage/*"],
    refused: [(signed_out, "/_calls/account/me")],
    leavers: [(leaver, admin.new_call(Server.people.set_disabled(leaver_id, true)))],
  }
}
