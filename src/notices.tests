import tasks
import test_tabs { css }
import server/scenarios { TestClient, checkpoint, kill, set_peer, start, wait }
import ./main { play }
import ./samples { march, monday, tuesday, wednesday }
import ./scenes {
  Office, book_all, book_any, cancel_booking, crowded_office, disable, divide, full_office,
  mails_to, new_office, reschedule, set_holidays, standing_on, wait_until,
}

with scenarios

fn news_for(person: TestClient) -> List<News> {
  person.send(Server.notices.mine()).map(notice => notice.news)
}

test "a borrower is told when they're displaced, and when they have a desk again" with test_tabs {
  play(() => {
    Office { ann, bo, ed, .. } = full_office()
    tab = bo.open_tab("/")
    book_any(ed, tuesday)
    wait(3s)
    expect tab.texts(css(".notices a"))
      == ["You no longer have a desk on Tuesday, Mar 2, and are on the waiting list."]
    expect news_for(ann).is_empty() and news_for(ed).is_empty()

    cancel_booking(ed, tuesday)
    wait(4s)
    expect tab.texts(css(".notices a")) == ["You now have a desk on Tuesday, Mar 2."]
    tab.click("Dismiss the notice for Tuesday, Mar 2")
    expect news_for(bo).is_empty()
  })
}

test "dismissing an old notice doesn't hide a newer one" {
  play(() => {
    Office { manager, bo, .. } = full_office()
    divide(manager, 1, [1, 0])
    dismissing = Server.notices.dismiss(bo.send(Server.notices.mine())[0])
    divide(manager, 2, [1, 1])
    bo.send(dismissing)
    expect news_for(bo) == [:moved(true)]
  })
}

test "a notice goes when its booking is canceled, or its day is over" {
  play(() => {
    Office { bo, ed, .. } = full_office()
    book_any(ed, tuesday)
    expect news_for(bo) == [:moved(false)]
    if each(true, false) { cancel_booking(bo, tuesday) } else { wait_until(wednesday, "01:00") }
    expect news_for(bo).is_empty()
  })
}

// ## Closing a day, and reopening it

fn notices_of(person: TestClient) -> List<Text> {
  tab = person.open_tab("/")
  shown = tab.texts(css(".notices a"))
  tab.close()
  shown
}

const closed_notice = "The office is closed on Tuesday, Mar 2."
const closed_mail = "The office is closed on Tuesday, March 2"

test "everyone who has booked a day hears that it's closed, and no more until it reopens"
    with test_tabs {
  play(() => {
    (Office { manager, ann, bo, cy, ed, .. }, at_first) = (crowded_office(), checkpoint())
    set_holidays(manager, [tuesday])
    wait(10s)
    for name in ["ann", "bo", "cy"] { expect mails_to(name, at_first) == [closed_mail] }
    for person in [copy ann, copy bo, copy cy] { expect notices_of(person) == [closed_notice] }
    expect mails_to("ed", at_first).is_empty() and notices_of(ed).is_empty()

    since = checkpoint()
    bo.open_tab("/").click("Dismiss the notice for Tuesday, Mar 2")
    wait(8m)
    reschedule(manager, wanted => { wanted.cutoff.hour = 16 })
    wait(2m)
    cancel_booking(ann, tuesday)
    wait(10m)
    expect since.outgoing_calls("MAIL").is_empty()
    expect notices_of(bo).is_empty() and notices_of(cy) == [closed_notice]

    set_holidays(manager, [])
    wait(10s)
    for (name, person) in [("bo", copy bo), ("cy", copy cy)] {
      expect mails_to(name, since)
        == ["The office is open again on Tuesday, March 2, and you have a desk"]
      expect notices_of(person)
        == ["The office is open again on Tuesday, Mar 2, and you have a desk."]
    }

    expect standing_on(bo, tuesday) == :within_share and standing_on(cy, tuesday) == :borrowing(1)
    expect mails_to("ann", since).is_empty() and notices_of(ann).is_empty()
  })
}

test "a mail that was held back says that its day has since been closed" with test_tabs {
  play(() => {
    (Office { manager, bo, ed, .. }, at_first) = (crowded_office(), checkpoint())
    book_any(ed, tuesday)
    wait(1m)
    cancel_booking(ed, tuesday)
    wait(1m)
    expect mails_to("bo", at_first) == ["You no longer have a desk on Tuesday, March 2"]

    since = checkpoint()
    set_holidays(manager, [tuesday])
    expect notices_of(bo) == [closed_notice]
    wait(10s)
    for name in ["ann", "cy"] { expect mails_to(name, since) == [closed_mail] }
    wait(4m + 40s)
    expect mails_to("bo", since).is_empty()
    wait(20s)
    expect mails_to("bo", since) == [closed_mail]
    wait(1h)
    expect since.outgoing_calls("MAIL").size == 3
  })
}

test "closing a weekday and opening it again is told for each day, even a final one"
    with test_tabs {
  play(() => {
    (Office { manager, ann, cy, ed, .. }, at_first) = (crowded_office(), checkpoint())
    book_any(ann, march(9))
    wait_until(monday, "18:00")
    reschedule(manager, wanted => { wanted.open_days = [1, 3, 4, 5] })
    wait(10m)
    expect notices_of(ann) == [closed_notice, "The office is closed on Tuesday, Mar 9."]
    expect mails_to("ann", at_first).sorted()
      == [closed_mail, "The office is closed on Tuesday, March 9"]
    for name in ["bo", "cy"] { expect mails_to(name, at_first) == [closed_mail] }

    since = checkpoint()
    reschedule(manager, wanted => { wanted.open_days = [1, 2, 3, 4, 5] })
    wait(10s)
    reopened = "The office is open again on Tuesday,"
    expect mails_to("ann", since).sorted()
      == [2, 9].map(day_of_month => "{reopened} March {day_of_month}, and you have a desk")
    expect mails_to("bo", since) == ["{reopened} March 2, and you have a desk"]
    expect mails_to("cy", since) == ["{reopened} March 2, and you're on the waiting list"]
    expect notices_of(cy) == ["{reopened} Mar 2, and you're on the waiting list."]
    expect book_any(ed, tuesday) is :wait
  })
}

test "someone who moves before they've been mailed of a reopening still hears of it" {
  play(() => {
    Office { manager, ed, .. } = crowded_office()
    set_holidays(manager, [tuesday])
    wait(1m)
    since = checkpoint()
    set_holidays(manager, [])
    book_any(ed, tuesday)
    wait(6m)
    cancel_booking(ed, tuesday)
    wait(6m)
    expect mails_to("bo", since) == [
      "The office is open again on Tuesday, March 2, and you're on the waiting list",
      "You have a desk on Tuesday, March 2",
    ]
  })
}

test "closing today is told too, through an outage and a restart" {
  play(() => {
    Office { manager, cy, .. } = crowded_office()
    wait_until(tuesday, "07:00")
    set_peer("smtp", :down)
    set_holidays(manager, [tuesday])
    wait(10s)
    kill()
    since = checkpoint()
    set_peer("smtp", :ok)
    start([])
    wait(10m)
    for name in ["ann", "bo", "cy"] { expect mails_to(name, since) == [closed_mail] }
    expect news_for(cy) == [:closed]
  })
}

test "a leaver who still has a desk is told of a closure, and one who was waiting isn't" {
  play(() => {
    Office { manager, ann, bo, cy, ed, flo, .. } = new_office(4, [2, 2])
    book_all([ann, bo, ed, flo], monday)
    expect book_any(cy, monday) is :wait
    since = checkpoint()
    for name in ["ann", "cy"] { disable(manager, name) }
    set_holidays(manager, [monday])
    wait(1h)
    for name in ["ann", "bo", "ed", "flo"] {
      expect mails_to(name, since) == ["The office is closed on Monday, March 1"]
    }

    for name in ["cy", "gus"] { expect mails_to(name, since).is_empty() }
  })
}

test "people hear that a day is closed if a new time zone brings it back so" {
  play(() => {
    Office { manager, bo, .. } = crowded_office()
    wait_until(wednesday, "01:00")
    reschedule(manager, wanted => { wanted.open_days = [1, 3, 4, 5] })
    expect news_for(bo).is_empty()
    reschedule(manager, wanted => { wanted.zone = "Pacific/Honolulu" })
    expect news_for(bo) == [:closed]
  })
}

test "a closure races with a cancellation, and the last word is that the day is closed" {
  play(() => {
    (Office { manager, ann, cy, .. }, since) = (crowded_office(), checkpoint())
    _ = simulate(only: [], () => tasks.map_index(2, racer => match racer {
      0 => set_holidays(manager, [tuesday])
      else => cancel_booking(ann, tuesday)
    }))

    wait(6m)
    expect news_for(cy) == [:closed] and mails_to("cy", since).last() == closed_mail
    expect news_for(ann).is_empty() and standing_on(cy, tuesday) == :borrowing(1)
  })
}
