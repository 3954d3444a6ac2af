import server/scenarios { checkpoint, kill, set_peer, start, wait }
import ./bookings { SmallOffice, book_any, full_office }
import ./calendar { seen_booking }
import ./main { play }

with scenarios

test "only the person who loses or gains a desk is mailed" {
  play(() => {
    (cy, since) = (full_office().cy, checkpoint())
    book_any(cy)
    wait(10s)
    cy.send(Server.bookings.cancel(seen_booking(cy)))
    wait(10s)

    mails = since.outgoing_calls("MAIL bo@example.com")
    expect mails.size == 2 and since.outgoing_calls("MAIL").size == 2
    expect mails[0].body.starts_with("You no longer have a desk on Tuesday, March 2.")
    expect mails[1].body.starts_with("You have a desk on Tuesday, March 2.")
    expect mails[1].body.contains("https://app.example/days/2027-03-02")
  })
}

test "mail that's held up outlasts a restart, and says how things stand when it's sent" {
  play(() => {
    cy = full_office().cy
    set_peer("smtp", :down)
    book_any(cy)
    cy.send(Server.bookings.cancel(seen_booking(cy)))
    wait(10s)
    kill()
    since = checkpoint()
    set_peer("smtp", :ok)
    start([])
    wait(5m)

    mails = since.outgoing_calls("MAIL bo@example.com")
    expect not mails.is_empty() and mails.all(sent => sent.body.starts_with("You have a desk"))
  })
}

test "booking and canceling over and over doesn't flood a borrower with mail" {
  play(() => {
    (cy, since) = (full_office().cy, checkpoint())
    for _ in 0..15 {
      book_any(cy)
      wait(1s)
      cy.send(Server.bookings.cancel(seen_booking(cy)))
    }

    wait(1h)
    expect since.outgoing_calls("MAIL").size == 2
  })
}

test "a mail doesn't overtake an earlier one that the relay is slow to take" {
  play(() => {
    cy = full_office().cy

    // A queue only sends several mails at once after some have gone well.
    book_any(cy)
    wait(1h)
    since = checkpoint()
    set_peer("smtp", :slow(20s))
    cy.send(Server.bookings.cancel(seen_booking(cy)))
    wait(1s)
    set_peer("smtp", :ok)
    book_any(cy)
    wait(15s)
    expect since.outgoing_calls("MAIL").size == 1
  })
}
