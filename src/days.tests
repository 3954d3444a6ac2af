// What a manager's changes do to days that people have already booked.
import calls { Edit, Seen }
import test_tabs { css }
import server/scenarios { TestClient, wait }
import ./bookings { SmallOffice, book_any, full_office, small_office }
import ./calendar { position_on, seen_booking, standing_on }
import ./main { play }
import ./office { design, divide, reschedule, sales, support }
import ./office_time { march }
import ./people { employee, id_of }
import ./roster

with scenarios

fn set_cutoff(manager: TestClient, hour: time.Hour, confirmed: List<Date> = []) {
  reschedule(manager, confirmed, wanted => { wanted.cutoff.hour = hour })
}

test "a new plan reaches the days ahead, but not one that's final" {
  play(() => {
    SmallOffice { manager, ann, bo, .. } = full_office()
    for person in [ann, copy bo] { book_any(person, march(3)) }
    wait(8h)
    divide(manager, 1, [1, 0])
    expect standing_on(bo) == :borrowing(1) and standing_on(bo, march(3)) == :waiting(1)
  })
}

test "a manager is warned of the desks that a plan would take away" with test_tabs {
  play(() => {
    SmallOffice { manager, ann, bo, cy } = full_office()
    for person in [ann, bo, cy] {
      for date in [march(3), march(4)] { book_any(person, date) }
    }

    wait(8h)
    tab = manager.open_tab("/office")
    tab.type("Desks in the office", "3")
    tab.type("Share of team 2", "0")
    expect tab.count(css(".alert")) == 0
    tab.type("Desks in the office", "1")
    expect tab.texts(css(".alert")) == ["Saving this moves 2 bookings to the waiting list."]
  })
}

test "the cutoff can be moved until it has passed, and not after" {
  play(() => {
    SmallOffice { manager, cy, .. } = full_office()
    set_cutoff(manager, 20)
    wait(9h)
    expect position_on(cy) == :offered(:reclaim)
    set_cutoff(manager, 18, confirmed: [march(2)])
    expect position_on(cy) == :offered(:wait)
    set_cutoff(manager, 23)
    expect book_any(cy) is :wait
  })
}

test "someone's bookings follow them to a new team, until the cutoff" {
  play(() => {
    SmallOffice { manager, ann, bo, .. } = full_office()
    for person in [ann, copy bo] { book_any(person, march(3)) }
    wait(8h)
    manager.send(Server.people.set_team(id_of(manager, "bo"), Seen.of(some(design)), sales))
    expect standing_on(bo) == :borrowing(1) and standing_on(bo, march(3)) == :within_share
  })
}

test "someone who goes on waiting through a change of team isn't shown as displaced" {
  play(() => {
    manager = full_office().manager
    expect book_any(employee("di", design)) is :wait
    manager.send(Server.people.set_team(id_of(manager, "bo"), Seen.of(some(design)), sales))
    people = manager.send(Server.roster.of_day(march(2))).people
    expect people.map(it => it.standing) == [:within_share, :waiting(1), :within_share]
    expect not people.any(it => it.was_displaced)
  })
}

test "a change of team doesn't hand one borrower's desk to another" {
  play(() => {
    SmallOffice { manager, ann, bo, cy } = small_office()
    divide(manager, 4, [0, 1, 1])
    (di, ed) = (employee("di", sales), employee("ed", sales))
    for person in [ann, copy bo, copy cy, di, copy ed] { book_any(person) }

    // Cy has a desk before the move and after it, so there's no need to take Bo's.
    manager.send(Server.people.set_team(id_of(manager, "cy"), Seen.of(some(sales)), support))
    expect standing_on(cy) == :within_share
    expect standing_on(bo) == :borrowing(1) and standing_on(ed) == :waiting(1)
  })
}

test "choosing the team that someone is already in doesn't cost them their place" {
  play(() => {
    SmallOffice { manager, ann, .. } = full_office()
    manager.send(Server.people.set_team(id_of(manager, "ann"), Seen.of(some(design)), design))
    expect standing_on(ann) == :within_share
  })
}

test "a leaver's desks are freed, and they wait for none" {
  play(() => {
    SmallOffice { manager, ann, bo, cy } = full_office()
    for person in [copy cy, copy ann, copy bo] { book_any(person, march(3)) }
    wait(8h)
    expect book_any(cy) is :wait
    manager.send(Server.people.set_disabled(id_of(manager, "cy"), true))
    expect standing_on(bo, march(3)) == :borrowing(1)
    ann.send(Server.bookings.cancel(seen_booking(ann)))
    expect position_on(ann) == :offered(:borrow)
  })
}

test "a leaver's desk isn't taken away after the cutoff" {
  play(() => {
    SmallOffice { manager, cy, .. } = full_office()
    wait(8h)
    manager.send(Server.people.set_disabled(id_of(manager, "bo"), true))
    expect book_any(cy) is :wait
  })
}
