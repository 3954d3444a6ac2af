// What a manager's changes do to days that people have already booked.
import calls { Edit }
import tasks
import test_tabs { css }
import server/scenarios { TestClient, checkpoint, move_clock, wait }
import ./main { play }
import ./notices
import ./office
import ./roster
import ./samples {
  design, march, monday, sales, support, tuesday, uneven_week, week_of, with_shares,
}
import ./scenes {
  Office, book_all, book_any, cancel_booking, change_team, disable, divide, full_office, new_office,
  position_on, reschedule, save_plan, shares_on, standing_on, wait_until,
}

with scenarios

fn set_cutoff(manager: TestClient, hour: time.Hour, confirmed: List<Date> = []) {
  reschedule(manager, confirmed, wanted => { wanted.cutoff.hour = hour })
}

test "a new plan reaches the days ahead, but not one that's final" {
  play(() => {
    Office { manager, ann, bo, .. } = full_office()
    book_all([ann, copy bo], march(3))
    wait_until(monday, "17:00")
    divide(manager, 1, [1, 0])
    expect standing_on(bo, tuesday) == :borrowing(1) and standing_on(bo, march(3)) == :waiting(1)
  })
}

test "the cutoff can be moved until it has passed, and not after" {
  play(() => {
    Office { manager, ed, .. } = full_office()
    set_cutoff(manager, 20)
    wait_until(monday, "18:00")
    expect position_on(ed, tuesday) == :offered(:reclaim)
    set_cutoff(manager, 18, confirmed: [march(2)])
    expect position_on(ed, tuesday) == :offered(:wait)
    set_cutoff(manager, 23)
    expect book_any(ed, tuesday) is :wait
  })
}

test "someone's bookings follow them to a new team, until the cutoff" {
  play(() => {
    Office { manager, ann, bo, .. } = full_office()
    book_all([ann, copy bo], march(3))
    wait_until(monday, "17:00")
    change_team(manager, "bo", from: design, to: sales)
    expect standing_on(bo, tuesday) == :borrowing(1) and standing_on(bo, march(3)) == :within_share
  })
}

test "someone who goes on waiting through a change of team isn't shown as displaced" {
  play(() => {
    Office { manager, cy, .. } = full_office()
    expect book_any(cy, tuesday) is :wait
    change_team(manager, "bo", from: design, to: sales)
    people = manager.send(Server.roster.of_day(march(2))).people
    expect people.map(it => it.standing) == [:within_share, :waiting(1), :within_share]
    expect not people.any(it => it.was_displaced)
  })
}

test "a change of team doesn't hand one borrower's desk to another" {
  play(() => {
    Office { manager, ann, bo, ed, flo, gus, .. } = new_office(2, [1, 1])
    divide(manager, 4, [0, 1, 1])
    book_all([ann, copy bo, copy ed, flo, copy gus], tuesday)

    // Ed has a desk before the move and after it, so there's no need to take Bo's.
    change_team(manager, "ed", from: sales, to: support)
    expect standing_on(ed, tuesday) == :within_share
    expect standing_on(bo, tuesday) == :borrowing(1) and standing_on(gus, tuesday) == :waiting(1)
  })
}

test "choosing the team that someone is already in doesn't cost them their place" {
  play(() => {
    Office { manager, ann, .. } = full_office()
    change_team(manager, "ann", from: design, to: design)
    expect standing_on(ann, tuesday) == :within_share
  })
}

test "a leaver's desks are freed, and they wait for none" {
  play(() => {
    Office { manager, ann, bo, ed, .. } = full_office()
    book_all([copy ed, copy ann, copy bo], march(3))
    wait_until(monday, "17:00")
    expect book_any(ed, tuesday) is :wait
    disable(manager, "ed")
    expect standing_on(bo, march(3)) == :borrowing(1)
    cancel_booking(ann, tuesday)
    expect position_on(ann, tuesday) == :offered(:borrow)
  })
}

test "a leaver's desk isn't taken away after the cutoff" {
  play(() => {
    Office { manager, ed, .. } = full_office()
    wait_until(monday, "17:00")
    disable(manager, "bo")
    expect book_any(ed, tuesday) is :wait
  })
}

// ## A share for each weekday

// The shares are those of `uneven_week`. All six have booked these days in March, Sales before
// Design, and Ann has booked Wednesday the 3rd.
fn booked_uneven_week(days_of_month: [Int]) -> Office {
  office = new_office(4, [2, 2])
  save_plan(office.manager, uneven_week())
  for day in days_of_month { book_all(sales_first(office).values(), march(day)) }
  expect book_any(office.ann, march(3)) is :borrow
  office
}

fn sales_first(office: Office) -> Map<Text, TestClient> {
  Office { ann, bo, cy, ed, flo, gus, .. } = office
  named = [("ed", ed), ("flo", flo), ("gus", gus), ("ann", ann), ("bo", bo), ("cy", cy)]
  Map.of(named, ((name, person)) => (Text(name), copy person))
}

// Everyone who has booked, in that order. "+" marks a borrower, and a number is a place on the
// waiting list.
fn lineup(office: Office, day_of_month: Int) -> Text {
  shown = office.manager.send(Server.roster.of_day(march(day_of_month)))
  shown.people
    .map(person => match person.standing {
      :within_share => copy person.name
      :borrowing(_) => "{person.name}+"
      :waiting(place) => "{person.name}{place}"
    })
    .join(" ")
}

fn told_of(office: Office, day_of_month: Int) -> Text {
  everyone = sales_first(office)
  told = everyone.keys().filter(name => {
    everyone[name].send(Server.notices.mine()).any(notice => notice.date == march(day_of_month))
  })

  told.join(" ")
}

fn dismiss_notices(office: Office) {
  for _, person in sales_first(office) {
    for notice in person.send(Server.notices.mine()) { person.send(Server.notices.dismiss(notice)) }
  }
}

test "each day goes by the shares of its own weekday" {
  play(() => {
    office = booked_uneven_week([2, 4])
    expect lineup(office, 2) == "ed flo1 gus2 ann bo cy" and told_of(office, 2) == "flo gus"
    expect lineup(office, 3) == "ann+"
    expect lineup(office, 4) == "ed flo gus1 ann bo cy2" and told_of(office, 4) == "gus"
  })
}

test "new shares for Tuesdays reach each Tuesday that isn't final, and no other day"
    with test_tabs {
  play(() => {
    (office, is_late) = (booked_uneven_week([2, 4, 9]), each(false, true))
    dismiss_notices(office)
    tab = office.manager.open_tab("/office")
    tab.type("Share of team 1 on Tuesday", "1")
    tab.type("Share of team 2 on Tuesday", "3")
    warnings: List<Text> = ["2 people on Tuesday, Mar 2", "2 people on Tuesday, Mar 9"]
    expect tab.texts(css(".alert li")) == warnings
    if is_late { move_clock(7h) }
    tab.click("Save shares")

    for day in if is_late { [9][..] } else { [2, 9][..] } {
      expect lineup(office, day) == "ed flo gus ann bo1 cy2"
      expect told_of(office, day) == "flo gus bo cy"
    }

    if is_late {
      expect lineup(office, 2) == "ed flo1 gus2 ann bo cy" and told_of(office, 2) == ""
      expect shares_on(office.manager, tuesday) == [3, 1]
    }

    expect lineup(office, 3) == "ann+" and lineup(office, 4) == "ed flo gus1 ann bo cy2"
    expect tab.count(css(".alert")) == 0
    expect told_of(office, 3) == "" and told_of(office, 4) == ""
  })
}

test "a change of team goes by each day's own shares" {
  play(() => {
    office = booked_uneven_week([2, 4])
    change_team(office.manager, "ann", from: design, to: sales)
    expect lineup(office, 2) == "ed flo+ gus1 bo cy ann2"
    expect lineup(office, 3) == "ann"
    expect lineup(office, 4) == "ed flo gus1 bo cy ann2"
  })
}

test "new shares for Tuesdays only mail those who move on a Tuesday" {
  play(() => {
    (office, since) = (booked_uneven_week([2, 4]), checkpoint())
    save_plan(office.manager, with_shares(uneven_week(), 2, [2, 2]))
    wait(1h)
    mails = since.outgoing_calls("MAIL")
    expect mails.size == 2 and mails.all(mail => mail.body.contains("Tuesday, March 2"))
    expect ["flo", "cy"].all(name => since.outgoing_calls("MAIL {name}@example.com").size == 1)
  })
}

test "new shares for another weekday move nobody, even after the clock is set back" {
  play(() => {
    Office { manager, bo, ed, .. } = full_office()
    wait_until(monday, "17:00")
    expect book_any(ed, tuesday) is :wait
    divide(manager, 2, [0, 2])
    move_clock(-1h)
    save_plan(manager, with_shares(week_of(2, [0, 2]), 3, [1, 1]))
    expect standing_on(bo, tuesday) == :borrowing(1) and standing_on(ed, tuesday) == :waiting(1)
  })
}

test "two managers race to change different weekdays, and just one weekday changes" {
  play(() => {
    office = booked_uneven_week([2, 4])
    savings = [2, 4].map(weekday => {
      Server.office.set_plan(Edit.of(uneven_week(), with_shares(uneven_week(), weekday, [1, 3])))
    })

    are_saved = simulate(only: [], () => {
      tasks.map_index(2, i => office.manager.post_call(savings[i]).status() == 200)
    })

    moved = "ed flo gus ann bo1 cy2"
    expect are_saved[0] != are_saved[1]
    expect lineup(office, 2) == if are_saved[0] { moved } else { "ed flo1 gus2 ann bo cy" }
    expect lineup(office, 4) == if are_saved[1] { moved } else { "ed flo gus1 ann bo cy2" }
  })
}
