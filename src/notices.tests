import test_tabs { css }
import server/scenarios { TestClient, wait }
import ./bookings { SmallOffice, book_any, full_office }
import ./calendar { seen_booking }
import ./main { play }
import ./office { divide }

with scenarios

fn news(person: TestClient) -> List<Bool> {
  person.send(Server.notices.mine()).map(notice => notice.has_desk)
}

test "a borrower is told when they're displaced, and when they have a desk again" with test_tabs {
  play(() => {
    SmallOffice { ann, bo, cy, .. } = full_office()
    tab = bo.open_tab("/")
    book_any(cy)
    wait(3s)
    expect tab.texts(css(".notices a"))
      == ["You no longer have a desk on Tuesday, Mar 2, and are on the waiting list."]
    expect news(ann).is_empty() and news(cy).is_empty()

    cy.send(Server.bookings.cancel(seen_booking(cy)))
    wait(4s)
    expect tab.texts(css(".notices a")) == ["You now have a desk on Tuesday, Mar 2."]
    tab.click("Dismiss the notice for Tuesday, Mar 2")
    expect news(bo).is_empty()
  })
}

test "dismissing an old notice doesn't hide a newer one" {
  play(() => {
    SmallOffice { manager, bo, .. } = full_office()
    divide(manager, 1, [1, 0])
    dismissing = Server.notices.dismiss(bo.send(Server.notices.mine())[0])
    divide(manager, 2, [1, 1])
    bo.send(dismissing)
    expect news(bo) == [true]
  })
}

test "a notice goes when its booking is canceled, or its day is over" {
  play(() => {
    SmallOffice { bo, cy, .. } = full_office()
    book_any(cy)
    expect news(bo) == [false]
    if each(true, false) { bo.send(Server.bookings.cancel(seen_booking(bo))) } else { wait(40h) }
    expect news(bo).is_empty()
  })
}
