// Scenes run the real main on a simulated network, disk and clock. `joined` is imported so that
// `stet eval src/main.stet` has it.
import test_tabs { open_tab }
import server/scenarios { checkpoint, kill, start, stored_rows, wait }
import ./office
import ./roster
import ./samples { march, uneven_week, week_of }
import ./scenes {
  cancel_with_undo, card, joined, mailed_code, mails_to, offered_undo, press_undo, save_plan,
  sign_in_by_form, signed_in,
}
import ./usage

// Starts the server and runs a scene.
pub fn play(scene: fn()) { play_on([], scene) }

// The same, on a disk that starts with these files.
fn play_on(files: [(Str, [u8])], scene: fn()) {
  settings: [Str] = [
    "ADMIN_EMAIL=admin@example.com",
    "ADMIN_PASSWORD=a-password",
    "SMTP={scenarios.mail_relay_address("smtp")}",
    "MAIL_FROM=app@example.com",
    "SITE_URL=https://app.example",
  ]

  scenarios.run(main, settings: settings, files: files, scene)
}

// The same, on the data that an earlier build saved. Its log, state.1, was `log_size` bytes long,
// and is kept without the zeros at its end.
fn play_on_old_data(folder: [(Str, [u8])], log_size: Int, scene: fn()) {
  restored = folder.map(((name, bytes)) => {
    zeros = if name == "state.1" { log_size - bytes.size } else { 0 }
    ("data/{name}", concat([bytes, List.filled(zeros, u8(0))]))
  })

  var files = List<(Str, [u8])>()
  for (path, bytes) in restored { files.push((path, bytes)) }
  play_on(files, scene)
}

test "the README's steps lead from an empty office to a reclaimed desk" with scenarios, test_tabs {
  play(() => {
    (tab, since) = (open_tab("/"), checkpoint())
    sign_in_by_form(tab, "admin", "a-password")
    tab.click("Divide the desks")
    tab.type("Desks in the office", "2")
    for i, name in ["Design", "Sales"] {
      tab.click("Add a team")
      tab.type("Name of team {i + 1}", name)
      tab.type("Share of team {i + 1} all week", "1")
    }

    tab.click("Save shares")
    tab.click("People")
    people = [("ann", "Design", "Book"), ("bo", "Design", "Borrow"), ("ed", "Sales", "Reclaim")]
    for (name, team, _) in people {
      tab.click("Invite someone")
      tab.type("Their name", name)
      tab.type("Their email", "{name}@example.com")
      tab.type("Their team", team)
      tab.click("Invite")
    }

    for (name, _, verb) in people {
      tab.visit("/reset#{mailed_code(name, since)}")
      tab.type("Password", "try-team-desks")
      tab.click("Set password")
      tab.click("Sign in with it")
      sign_in_by_form(tab, name, "try-team-desks")
      tab.click("{verb} a desk on Wed, Mar 10")
    }

    wait(10s)
    expect card(tab, 10) == ["Full, 1 waiting", "Within your share", "Give up desk"]
    expect mails_to("bo", since).last() == "You no longer have a desk on Wednesday, March 10"
  })
}

// ## Data that earlier builds saved

// A scene saved these when a team had one share for the whole week. Design had three of the four
// desks, and Sales one. Ann, Ed and Flo booked March 1, Ann, Bo, Cy, Ed and Flo booked the 4th, and
// the server was stopped on the 2nd.
const one_share_data = embed "../test/one_share_data/"

test "data with one share for each team opens with that share on every weekday" with scenarios {
  play_on_old_data(one_share_data, log_size: 81_920, () => {
    since = checkpoint()
    wait(25h)
    manager = signed_in("admin")
    expect manager.send(Server.office.current_plan()) == week_of(4, [3, 1])

    ahead = manager.send(Server.roster.of_day(march(4))).people
    expect ahead.map(it => copy it.name) == ["ann", "bo", "cy", "ed", "flo"]
    expect ahead[..4].all(it => it.standing is :within_share) and ahead[4].standing == :waiting(1)
    expect stored_rows("notices").is_empty() and since.outgoing_calls("MAIL").is_empty()

    past = manager.send(Server.usage.report(:two_weeks)).teams.flat_map(team => copy team.days)
    expect past.map(it => (it.date.day, it.share, it.used, it.borrowed, it.unused))
      == [(1, 3, 1, 0, 2), (1, 1, 2, 1, 0)]

    // A booking that was saved without a number gets its place back too.
    bo = signed_in("bo")
    press_undo(bo, cancel_with_undo(bo, march(4)))
    people = manager.send(Server.roster.of_day(march(4))).people
    expect people.map(it => (copy it.name, it.booked_at, it.standing))
      == ahead.map(it => (copy it.name, it.booked_at, it.standing))

    // Shares that are saved over the old ones aren't upgraded again.
    save_plan(manager, uneven_week())
    kill()
    start([])
    expect manager.send(Server.office.current_plan()) == uneven_week()
  })
}

// A scene saved these when a pause between mails was a job, and a cancellation didn't say who had
// desks. Ann had just given up her desk for March 3, and Cy had been mailed that it was his. Bo had
// been mailed that he'd lost his for the 4th, and the news that he had it back was being held.
const paused_mail_data = embed "../test/paused_mail_data/"

test "after an upgrade, held mail goes once, and an earlier undo displaces nobody" with scenarios {
  play_on_old_data(paused_mail_data, log_size: 73_728, () => {
    // Each scene numbers its calls' keys from the start, and the data remembers the last one's.
    (since, ann) = (checkpoint(), signed_in("ann").with_header("idempotency-key", "upgraded"))
    shown = offered_undo(ann, march(3)) else panic("no undo is offered")
    expect press_undo(ann, shown) fails e and e.message.contains("someone else would lose")

    wait(5m)
    expect since.outgoing_calls("MAIL").is_empty()
    wait(1h)
    mails = since.outgoing_calls("MAIL")
    expect mails.size == 1 and mails[0].contains("bo@example.com")
    expect mails[0].body.starts_with("You have a desk on Thursday, March 4.")
    expect stored_rows("mail_pauses").is_empty()
  })
}
