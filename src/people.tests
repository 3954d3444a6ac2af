import test_tabs { css }
import server/scenarios { anonymous, checkpoint, wait }
import ./main { play }
import ./people
import ./reset
import ./roles { Role }
import ./roster
import ./samples { design, monday, sales, tuesday }
import ./scenes {
  Office, book_any, cancel_call, change_team, disable, divide, employee, full_office, id_of,
  invited, joined, mailed_code, new_office, signed_in, wait_until,
}

test "a manager invites someone as a manager, demotes them, and disables them"
    with scenarios, test_tabs {
  play(() => {
    (office, since) = (signed_in("admin").open_tab("/account"), checkpoint())
    office.click("People")
    office.click("Invite someone")
    office.type("Their name", "ann")
    office.type("Their email", "ann@example.com")
    office.type("Their role", "manager")
    office.click("Invite")
    anonymous().send(Server.reset.set_password(mailed_code("ann", since), "a-password"))

    ann = signed_in("ann")
    expect ann.send(Server.people.list()).size == 2
    wait(3s)
    office.click("Change ann@example.com")
    office.click("Make employee")
    expect ann.send(Server.people.list()) fails e and e.kind is :forbidden
    office.click("Change ann@example.com")
    office.click("Disable account")
    office.click("Disable")
    expect ann.send(Server.people.list()) fails e and e.kind is :signed_out
  })
}

test "a manager can disable another, even the first, but not themselves" with scenarios {
  play(() => {
    ((ann, ann_id), first) = (invited("ann", :manager), signed_in("admin"))
    ann.send(Server.people.set_disabled(id_of(ann, "admin"), true))
    expect first.send(Server.people.list()) fails e and e.kind is :signed_out
    expect ann.send(Server.people.set_disabled(ann_id, true)) fails e and e.kind is :forbidden
  })
}

test "a leaver's open screen, password and mailed link all stop working" with scenarios, test_tabs {
  play(() => {
    Office { manager, ann, bo, ed, .. } = full_office()
    (tab, asked) = (bo.open_tab("/days/{tuesday}"), checkpoint())
    anonymous().send(Server.reset.send_link("bo@example.com"))
    code = mailed_code("bo", asked)
    canceling = cancel_call(bo, tuesday)
    wait_until(monday, "17:00")
    disable(manager, "bo")

    since = checkpoint()
    book_any(ed, tuesday)
    wait(90s)
    expect not tab.is_visible("ed") and since.outgoing_calls("MAIL bo@example.com").is_empty()
    expect ann.open_tab("/days/{tuesday}").is_visible("ed")
    expect bo.send(Server.roster.of_day(tuesday)) fails e and e.kind is :signed_out
    expect bo.send(canceling) fails e and e.kind is :signed_out
    expect anonymous().send(Server.reset.set_password(code, "another-password")) fails _
    expect anonymous().send(Server.account.sign_in("bo@example.com", "a-password")) fails _
  })
}

test "a manager puts a newcomer in a team" with scenarios, test_tabs {
  play(() => {
    manager = signed_in("admin")
    divide(manager, 4, [2, 2])
    (ann, _) = (joined("ann"), employee("bo", design))
    tab = manager.open_tab("/people")
    expect tab.is_visible("1 person has no team yet.")
    tab.click("Team of ann@example.com")
    tab.click(css("[role=menuitemradio]", text: "Sales"))
    expect ann.send(Server.account.me()).team == "Sales"
    expect tab.texts(css("td strong")) == ["ann", "bo", "Office manager"]
    expect tab.texts(css("[aria-label^='Team of']")) == ["Sales", "Design", "No team"]
    expect tab.count(css(".alert")) == 0
  })
}

test "someone who is invited again with no team sees nothing of the office" with scenarios {
  play(() => {
    manager = full_office().manager
    since = checkpoint()
    manager.send(Server.people.invite("di", "di@example.com", :employee, sales))
    _ = mailed_code("di", since)
    expect invited("di").0.send(Server.roster.of_day(tuesday)) fails e and e.code == "no_team"
  })
}

test "nothing is left of an invitation that another has replaced" with scenarios {
  play(() => {
    manager = signed_in("admin")
    divide(manager, 4, [2, 2])
    for name in ["Di", "Diana"] {
      (role, team_id) = (each(Role.employee, Role.manager), each(some(design), some(sales), none))
      manager.send(Server.people.invite(name, "di@example.com", role, team_id))
      listed = manager.send(Server.people.list()).filter(person => person.is_invited)
      expect listed.map(it => (copy it.name, it.role, it.team_id)) == [(Text(name), role, team_id)]
    }
  })
}

test "withdrawing an invitation takes them off the list, and ends their link"
    with scenarios, test_tabs {
  play(() => {
    (manager, since) = (new_office(4, [2, 2]).manager, checkpoint())
    manager.send(Server.people.invite("di", "di@example.com", :employee, sales))
    code = mailed_code("di", since)
    tab = manager.open_tab("/people")
    tab.click("Change di@example.com")
    tab.click("Withdraw invitation")
    expect tab.texts(css("td strong")) == ["ann", "bo", "cy", "ed", "flo", "gus", "Office manager"]
    expect anonymous().send(Server.reset.set_password(code, "a-password")) fails e
      and e.message == "This link has been used or has expired."
  })
}

test "nobody chooses their own team, and a stale screen doesn't undo a move" with scenarios {
  play(() => {
    manager = signed_in("admin")
    divide(manager, 4, [2, 2])
    (ann, id) = invited("ann", team_id: design)
    expect ann.send(Server.people.set_team(id, Seen.of(some(design)), sales)) fails e
      and e.kind is :forbidden
    expect change_team(manager, "ann", from: none, to: sales) fails e
      and e.message == "Another manager has just changed their team."
    expect change_team(manager, "ann", from: design, to: 99) fails e
      and e.message == "That team has been removed."
  })
}

test "a team can be removed once its people have left" with scenarios {
  play(() => {
    manager = signed_in("admin")
    divide(manager, 4, [2, 2])
    _ = employee("ann", sales)
    expect divide(manager, 4, [4]) fails e
      and e.message.starts_with("Sales still has people in it.")
    disable(manager, "ann")
    divide(manager, 4, [4])
    expect change_team(manager, "ann", from: none, to: design) fails e
      and e.message.starts_with("That account is disabled.")
  })
}
