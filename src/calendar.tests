import test_tabs { css }
import server/scenarios { becomes_true, wait }
import ./main { play }
import ./samples { march, monday, sales, thursday, tuesday, uneven_week, wednesday }
import ./scenes {
  Office, book_any, card, change_team, crowded_office, divide, full_office, joined, new_office,
  reschedule, save_plan, set_holidays, signed_in, standing_on, wait_until,
}

with scenarios

test "the calendar has the open days from today to the fourth week's end" with test_tabs {
  play(() => {
    ann = new_office(2, [1, 1]).ann
    wait_until(thursday, "18:00")
    tab = ann.open_tab("/")
    expect tab.texts(css("h2")) == ["This week", "Next week", "Week of Mar 15", "Week of Mar 22"]
    dates = tab.texts(css(".day a"))
    expect dates[..3] == ["Thu, Mar 4", "Fri, Mar 5", "Mon, Mar 8"]
    expect dates.size == 17 and dates.last() == "Fri, Mar 26"
    expect tab.texts(css(".day .badge")) == ["Today", "Final"]
  })
}

test "a card shows the office's desks, and the reader's own team" with test_tabs {
  play(() => {
    Office { manager, ann, bo, ed, .. } = new_office(2, [1, 1])
    divide(manager, 7, [1, 4])
    book_any(ann, tuesday)
    expect card(bo.open_tab("/"), 2)
      == ["6 of 7 desks free", "Design has 0 of its 1 left", "Borrow a desk"]
    book_any(bo, tuesday)
    tab = ed.open_tab("/")
    expect card(tab, 2) == ["5 of 7 desks free", "Sales has 4 of its 4 left", "Book a desk"]

    tab.click("Book a desk on Tue, Mar 2")
    expect card(tab, 2) == ["4 of 7 desks free", "Within your share", "Give up desk"]
    widths =
      [1, 2, 3].map(n => tab.attribute(css(".is-within .bar :nth-child({n})"), "style") else "")
    expect widths == ["flex-grow: 2;", "flex-grow: 1;", "flex-grow: 4;"]
  })
}

test "a card has its own weekday's share, and says if the team has none" with test_tabs {
  play(() => {
    Office { manager, ann, ed, .. } = new_office(2, [1, 1])
    save_plan(manager, uneven_week())
    (tab, no_share) = (ann.open_tab("/"), "Design has no share that day")
    expect card(tab, 2) == ["4 of 4 desks free", "Design has 3 of its 3 left", "Book a desk"]
    expect card(tab, 3) == ["4 of 4 desks free", no_share, "Borrow a desk"]
    expect card(ed.open_tab("/"), 3)[1] == "Sales has 4 of its 4 left"

    tab.click("Borrow a desk on Wed, Mar 3")
    expect card(tab, 3) == ["3 of 4 desks free", "Borrowing", no_share, "Give up desk"]

    set_holidays(manager, [march(10)])
    wait(3s)
    expect card(tab, 10) == ["Closed"] and card(tab, 17)[1] == no_share
  })
}

test "a borrower sees themselves displaced, and then given a desk again" with test_tabs {
  play(() => {
    Office { bo, ed, .. } = full_office()
    (borrower, owner) = (bo.open_tab("/"), ed.open_tab("/"))
    expect card(borrower, 2) == ["Full", "Borrowing", "Give up desk"]
    owner.click("Reclaim a desk on Tue, Mar 2")
    wait(3s)
    expect card(borrower, 2) == ["Full, 1 waiting", "Waiting, no. 1", "Leave waiting list"]

    owner.click("Give up desk on Tue, Mar 2")
    owner.click("Keep my place")
    expect standing_on(ed, tuesday) == :within_share
    owner.click("Give up desk on Tue, Mar 2")
    owner.click(css("dialog button", text: "Give up desk"))
    expect becomes_true(3s, () => card(borrower, 2) == ["Full", "Borrowing", "Give up desk"])
  })
}

test "a screen from before the cutoff displaces nobody after it" with test_tabs {
  play(() => {
    Office { bo, ed, .. } = full_office()
    wait_until(monday, "16:59")
    tab = ed.open_tab("/")

    // The page would follow the cutoff by itself, so it's cut off from the server meanwhile.
    tab.set_network(:offline)
    wait(2m)
    tab.click("Reclaim a desk on Tue, Mar 2")
    tab.set_network(:ok)
    wait(20s)
    expect tab.has_text(css("body"), "The cutoff has passed, so nobody can be displaced.")
    expect card(tab, 2) == ["Full", "Sales has 1 of its 1 left", "Join waiting list"]
    expect standing_on(bo, tuesday) == :borrowing(1)
  })
}

test "a desk is booked once, whatever the network does" with test_tabs {
  play(() => {
    tab = new_office(2, [1, 1]).ann.open_tab("/")
    tab.set_network(each(:lost_request(1), :lost_reply(1), :repeat(5s)))
    tab.click("Book a desk on Tue, Mar 2")
    wait(45s)
    expect card(tab, 2) == ["1 of 2 desks free", "Within your share", "Give up desk"]
    expect not tab.has_text(css("body"), "already booked")
  })
}

test "a newcomer's calendar appears once they're in a team" with test_tabs {
  play(() => {
    (manager, tab) = (new_office(2, [1, 1]).manager, joined("di").open_tab("/"))
    expect tab.is_visible("You're not in a team yet")
    change_team(manager, "di", from: none, to: sales)
    expect becomes_true(15s, () => tab.is_visible("This week"))
  })
}

const kept = "Your booking is kept in case it reopens."

test "a holiday takes no new bookings, and keeps those already made" with test_tabs {
  play(() => {
    Office { manager, ann, ed, .. } = full_office()
    settings = manager.open_tab("/office")
    settings.click("Add a holiday")
    settings.type("Holiday 1", "{tuesday}")
    settings.click("Save schedule")

    expect card(ed.open_tab("/"), 2) == ["Closed"]
    expect book_any(ed, tuesday) fails e and e.message == "The office is closed that day."
    expect card(ann.open_tab("/"), 2) == ["Closed", kept, "Cancel booking"]
  })
}

test "a closed day shows nobody their standing, until it reopens" with test_tabs {
  play(() => {
    Office { manager, ann, bo, cy, .. } = crowded_office()
    who = each(0..3)
    tab = [ann, bo, cy][who].open_tab("/")
    set_holidays(manager, [tuesday])
    wait(3s)
    expect card(tab, 2) == ["Closed", kept, "Cancel booking"]
    expect tab.count(css(".is-within, .is-borrowing, .is-waiting")) == 0

    tab.visit("/days/{tuesday}")
    expect tab.texts(css(".your-day :is(strong, p, button)"))
      == ["The office is closed on this day. {kept}", "Cancel booking"]
    expect tab.count(css(".is-within, .is-borrowing, .is-waiting, .borrowers, .waiting-list")) == 0
    var names: List<Text> = ["ann", "bo", "cy"]
    names[who] += " (you)"
    expect tab.texts(css(".kept .name")) == names

    set_holidays(manager, [])
    wait(3s)
    expect tab.texts(css(".standing"))
      == [["Within your share", "Borrowing", "Waiting, no. 1"][who]]
  })
}

test "canceling on a closed day that's full asks first, and the desk moves on" with test_tabs {
  play(() => {
    Office { manager, bo, cy, .. } = crowded_office()
    set_holidays(manager, [tuesday])
    tab = bo.open_tab("/")
    tab.click("Cancel booking on Tue, Mar 2")
    expect tab.is_visible("If the day reopens, you may not get your place back.")
    tab.click(css("dialog button", text: "Cancel booking"))
    expect card(tab, 2) == ["Closed"] and standing_on(cy, tuesday) == :borrowing(1)
  })
}

test "a booking for a day that's over isn't kept in case its weekday reopens" with test_tabs {
  play(() => {
    manager = new_office(2, [1, 1]).manager
    change_team(manager, "admin", from: none, to: sales)
    book_any(manager, tuesday)
    wait_until(wednesday, "01:00")
    reschedule(manager, wanted => { wanted.open_days = [1, 3] })
    expect manager.open_tab("/days/{tuesday}").texts(css(".your-day :is(strong, p)"))
      == ["Within your share", "This day is over."]
  })
}

test "a booking on a weekday that has since been closed can still be canceled" with test_tabs {
  play(() => {
    Office { manager, ann, .. } = new_office(2, [1, 1])
    book_any(ann, tuesday)
    reschedule(manager, wanted => { wanted.open_days = [1, 3] })
    tab = ann.open_tab("/")
    tab.click("Cancel booking on Tue, Mar 2")
    expect tab.texts(css(".day a"))[..2] == ["Mon, Mar 1", "Wed, Mar 3"]
  })
}

test "a day that's final shows the desks and shares that it had" with test_tabs {
  play(() => {
    Office { manager, cy, ed, .. } = full_office()
    wait_until(monday, "17:00")
    divide(manager, 9, [4, 5])
    tab = ed.open_tab("/")
    expect card(tab, 2) == ["Full", "Sales has 1 of its 1 left", "Join waiting list"]
    expect card(tab, 3) == ["9 of 9 desks free", "Sales has 5 of its 5 left", "Book a desk"]
    expect card(cy.open_tab("/"), 2)[1] == "Design has 0 of its 1 left"
  })
}

test "today and the cutoff go by the office's clocks" with test_tabs {
  play(() => {
    Office { manager, ed, .. } = full_office()
    reschedule(manager, confirmed: [tuesday], wanted => { wanted.zone = "Asia/Tokyo" })

    // It's already evening in Tokyo, and at 15:00 UTC it's Tuesday there.
    expect book_any(ed, tuesday) is :wait
    wait_until(monday, "15:00")
    expect book_any(ed, march(1)) fails e and e.message == "That day has passed."
    tab = ed.open_tab("/days/2027-03-03")
    expect tab.is_visible("Borrowers can be displaced until 5:00 PM on Mar 2.")
  })
}

test "a new office asks its manager to divide the desks, and isn't shown as full" with test_tabs {
  play(() => {
    tab = signed_in("admin").open_tab("/")
    expect tab.count(css(".day")) == 0
    tab.click("Divide the desks")
    expect tab.address() == "/office"
  })
}
