import test_tabs { BrowserTab, css }
import server/scenarios { TestClient, wait }
import ./main { play }
import ./samples { march, monday, sales, team_of, thursday, tuesday, uneven_week, wednesday }
import ./scenes {
  Office, book_all, book_any, change_team, divide, employee, full_office, new_office, reschedule,
  save_plan, set_holidays, signed_in, wait_until,
}

with scenarios

// Has these people join and book Tuesday, in this order. Their first letters give their teams.
fn join_and_book(names: Str) -> List<TestClient> {
  people = names.words().list().map(name => employee(name, team_of(name)))
  for person in people { book_any(person, tuesday) }
  people
}

fn advice(tab: BrowserTab) -> Text { tab.texts(css(".your-day p")).join("") }

test "a day shows who is in, who would be displaced next, and who waits" with test_tabs {
  play(() => {
    divide(signed_in("admin"), 6, [1, 1, 3])
    people = join_and_book("d1 d2 d3 d4 s1 s2 s3 u1")
    tab = people[5].open_tab("/")
    tab.click("Tue, Mar 2")
    expect tab.is_visible("Borrowers can be displaced until 5:00 PM on Mar 1.")
    expect tab.texts(css(".stats dd")) == ["6", "0", "3", "2"]
    expect tab.texts(css(".team p"))
      == ["Share of 1, borrowing 2", "Share of 1, borrowing 1", "Share of 3, 2 unused"]
    expect tab.texts(css(".desks .is-within div span")) == ["d1", "s1", "u1"]
    expect tab.texts(css(".desks .is-borrowing div span")) == ["d2", "d3", "s2 (you)"]
    expect tab.count(css(".vacant")) == 2
    expect tab.texts(css(".borrowers .name")) == ["d3", "s2 (you)", "d2"]
    teams = tab.texts(css(".borrowers small")).map(line => Text(line.cut(',').0))
    expect teams == ["Design", "Sales", "Design"]
    expect tab.texts(css(".waiting-list :is(.name, .badge)")) == ["d4", "Displaced", "s3"]
  })
}

test "a borrower is told how close they are to being displaced" with test_tabs {
  play(() => {
    divide(signed_in("admin"), 5, [1, 1])
    people = join_and_book("d1 d2 d3")
    expect advice(people[1].open_tab("/days/{tuesday}"))
      .ends_with("no team has enough share left to displace you.")
    expect advice(people[2].open_tab("/days/{tuesday}"))
      .ends_with("at least 3 more bookings to displace you.")
  })
}

test "an open screen changes by itself at the cutoff" with test_tabs {
  play(() => {
    bo = full_office().bo
    wait_until(monday, "16:59")
    tab = bo.open_tab("/days/{tuesday}")
    expect tab.is_visible("First to be displaced")
    wait(70s)
    expect advice(tab) == "The cutoff has passed, so this desk is yours."
    expect tab.count(css(".borrowers")) == 0
  })
}

test "a day that nobody has booked can be booked from its screen" with test_tabs {
  play(() => {
    tab = full_office().ann.open_tab("/days/2027-03-03")
    expect tab.is_visible("Nobody is borrowing.") and tab.is_visible("Nobody is waiting.")
    tab.click("Book a desk on Wed, Mar 3")
    expect advice(tab) == "Nobody can displace you."
    expect tab.texts(css(".stats dd")) == ["2", "1", "0", "0"]
  })
}

test "each unused desk has a tile, unless a team has more than twelve" with test_tabs {
  play(() => {
    ann = new_office(26, [13, 13]).ann
    book_any(ann, thursday)
    tab = ann.open_tab("/days/{thursday}")
    expect tab.texts(css(".team :is(h3, .vacant)")).join(", ")
      == "Design, {["Unused share"; 12].join(", ")}, Sales, 13 unused"
  })
}

test "a team with a share of 0 is told that it has none, and not that it's used" with test_tabs {
  play(() => {
    Office { manager, ann, bo, ed, flo, gus, .. } = new_office(4, [2, 2])
    save_plan(manager, uneven_week())
    tab = ann.open_tab("/days/{march(3)}")
    expect advice(tab)
      == "Your team has no share that day. You can borrow a desk, but may be displaced before the cutoff."
    expect tab.texts(css(".team p")) == ["No share that day", "Share of 4, 4 unused"]

    tab.set_network(:offline)
    book_all([ed, flo, gus, bo], march(3))
    tab.click("Borrow a desk on Wed, Mar 3")
    tab.set_network(:ok)
    wait(20s)
    expect tab.has_text(css("body"), "The office is full, and your team has no share that day.")
    expect tab.texts(css(".team p")) == ["No share that day, borrowing 1", "Share of 4, 1 unused"]
  })
}

test "after the cutoff too, a share is only used if there is one" with test_tabs {
  play(() => {
    Office { manager, ann, bo, .. } = new_office(2, [1, 1])
    (share, why) = each((0, "Your team has no share that day"), (1, "Your team's share is used"))
    divide(manager, 2, [share, 1])
    book_any(ann, tuesday)
    wait_until(monday, "17:00")
    expect advice(bo.open_tab("/days/{tuesday}")) == "{why}, but a desk is free."
  })
}

const cutoff_and_counts = "hgroup:has(h1) p, .stats dd, .team p, .vacant"

test "a closed day's screen has no cutoff and no counts, until it reopens" with test_tabs {
  play(() => {
    Office { manager, bo, ed, .. } = full_office()
    if each("in time", "final") == "final" { wait_until(monday, "17:00") }
    tab = [bo, ed][each(0, 1)].open_tab("/days/{tuesday}")
    while_open = tab.texts(css(cutoff_and_counts))
    expect while_open.size == 8

    set_holidays(manager, [tuesday])
    wait(3s)
    expect tab.texts(css(cutoff_and_counts)).is_empty()

    set_holidays(manager, [])
    wait(3s)
    expect tab.texts(css(cutoff_and_counts)) == while_open
  })
}

test "a day that's over has its counts if it was open when it ended" with test_tabs {
  play(() => {
    (manager, was_open) = (full_office().manager, each(true, false))
    if not was_open { set_holidays(manager, [tuesday]) }
    wait_until(wednesday, "01:00")
    reschedule(manager, wanted => {
      wanted.holidays = []
      if was_open { wanted.open_days = [1, 3] }
    })

    counts = manager.open_tab("/days/{tuesday}").texts(css(".stats dd"))
    expect counts.join(" ") == if was_open { "2 0 1 0" } else { "" }
  })
}

const standings_and_queues =
  ".standing, .is-within, .is-borrowing, .is-waiting, .borrowers, .waiting-list"

test "those who haven't booked a closed day see the plain list, until it reopens" with test_tabs {
  play(() => {
    Office { manager, ann, bo, cy, ed, flo, gus } = new_office(4, [2, 2])
    book_all([ann, bo, cy, ed, flo], march(3))
    set_holidays(manager, [march(3), march(4)])
    tab = [gus, copy manager][each(0, 1)].open_tab("/days/{march(4)}")
    expect tab.is_visible("Nobody has booked.")

    tab.visit("/days/{march(3)}")
    expect tab.texts(css(".kept .name")) == ["ann", "bo", "cy", "ed", "flo"]
    expect tab.count(css(standings_and_queues)) == 0
    for words in ["Borrowing", "First to be displaced", "Waiting list"] {
      expect not tab.has_text(css("main"), words)
    }

    set_holidays(manager, [])
    wait(3s)
    expect tab.texts(css(".waiting-list .name")) == ["cy"] and tab.count(css(".kept")) == 0
  })
}

test "a day that ended closed has the plain list, even for a manager who booked it" with test_tabs {
  play(() => {
    manager = full_office().manager
    change_team(manager, "admin", from: none, to: sales)
    book_any(manager, tuesday)
    set_holidays(manager, [tuesday])
    wait_until(wednesday, "01:00")
    set_holidays(manager, [])
    tab = manager.open_tab("/days/{tuesday}")
    expect tab.texts(css(".kept .name")) == ["ann", "bo", "Office manager (you)"]
    expect advice(tab) == "This day is over." and tab.count(css(standings_and_queues)) == 0
  })
}

test "only a manager sees who came on a day that's over" {
  play(() => {
    Office { manager, ann, .. } = full_office()
    wait_until(wednesday, "09:00")
    expect manager.send(Server.roster.of_day(tuesday)).people.size == 2
    expect ann.send(Server.roster.of_day(tuesday)) fails e and e.message == "That day has passed."
    expect manager.send(Server.roster.of_day(Date { year: 0, month: 1, day: 1 })) fails e
      and e.kind is :not_found
  })
}
