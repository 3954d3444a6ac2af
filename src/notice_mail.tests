import server/scenarios {
  Checkpoint, OutgoingCall, TestClient, checkpoint, kill, now, set_peer, start, wait,
}
import ./main { play }
import ./samples { march, tuesday }
import ./scenes {
  Office, book_all, book_any, cancel_booking, crowded_office, divide, full_office, mails_to,
  new_office, reschedule, set_holidays, standing_on,
}

with scenarios

test "only the person who loses or gains a desk is mailed" {
  play(() => {
    (ed, since) = (full_office().ed, checkpoint())
    book_any(ed, tuesday)
    wait(10s)
    cancel_booking(ed, tuesday)
    expect since.outgoing_calls("MAIL").size == 1
    wait(5m + 10s)

    mails = since.outgoing_calls("MAIL bo@example.com")
    expect mails.size == 2 and since.outgoing_calls("MAIL").size == 2
    expect mails[0].body.starts_with("You no longer have a desk on Tuesday, March 2.")
    expect mails[1].body.starts_with("You have a desk on Tuesday, March 2.")
    expect mails[1].body.contains("https://app.example/days/2027-03-02")
  })
}

test "mail that's held up outlasts a restart, and says how things stand when it's sent" {
  play(() => {
    ed = full_office().ed
    set_peer("smtp", :down)
    book_any(ed, tuesday)
    cancel_booking(ed, tuesday)
    wait(10s)
    kill()
    since = checkpoint()
    set_peer("smtp", :ok)
    start([])
    wait(5m)

    mails = since.outgoing_calls("MAIL bo@example.com")
    expect not mails.is_empty() and mails.all(sent => sent.body.starts_with("You have a desk"))
  })
}

test "booking and canceling over and over doesn't flood a borrower with mail" {
  play(() => {
    (ed, since) = (full_office().ed, checkpoint())
    for _ in 0..15 {
      book_any(ed, tuesday)
      wait(1s)
      cancel_booking(ed, tuesday)
    }

    wait(1h)
    expect since.outgoing_calls("MAIL").size == 2
  })
}

test "a mail doesn't overtake an earlier one that the relay is slow to take" {
  play(() => {
    ed = full_office().ed

    // A queue only sends several mails at once after some have gone well.
    book_any(ed, tuesday)
    wait(1h)
    since = checkpoint()
    set_peer("smtp", :slow(20s))
    cancel_booking(ed, tuesday)
    wait(1s)
    set_peer("smtp", :ok)
    book_any(ed, tuesday)
    wait(15s)
    expect since.outgoing_calls("MAIL").size == 1
  })
}

test "a mail is only held back by a recent one about the same day" {
  play(() => {
    Office { ann, bo, ed, .. } = full_office()
    book_all([ann, bo], march(3))
    since = checkpoint()
    for date in [march(2), march(3)] {
      book_any(ed, date)
      wait(10s)
    }

    expect since.outgoing_calls("MAIL").size == 2
    wait(5m)
    cancel_booking(ed, tuesday)
    wait(10s)
    expect since.outgoing_calls("MAIL").size == 3
  })
}

type Minutes = Int where 0 <= it <= 7

// To `flip` a day, Ed reclaims Bo's desk or gives it back.
type Step = flip_tuesday | flip_wednesday | pause(Minutes) | outage

test "mail about a day is five minutes apart, and the last says how things stand" (
  steps: [Step; 10],
) {
  set_time_limit(5m)
  play(() => {
    Office { ann, bo, ed, .. } = full_office()
    book_all([ann, bo], march(3))
    since = checkpoint()
    var has_desk = Map<Int, Bool>()
    for step in steps {
      match step {
        :flip_tuesday | :flip_wednesday => {
          day_of_month = if step is :flip_tuesday { 2 } else { 3 }
          had_desk = has_desk.get(day_of_month) else true
          if had_desk {
            book_any(ed, march(day_of_month))
          } else {
            cancel_booking(ed, march(day_of_month))
          }

          has_desk[day_of_month] = not had_desk
        }
        :pause(minutes) => {
          wait(1m * minutes + 1s)
          set_peer("smtp", :ok, optional: true)
        }
        :outage => set_peer("smtp", :down, optional: true)
      }
    }

    set_peer("smtp", :ok, optional: true)
    wait(30m)
    for day_of_month, ends_with_desk in has_desk {
      mails = since.outgoing_calls("MAIL bo@example.com")
        .filter(sent => sent.body.contains("March {day_of_month}."))
      expect mails.last()?.body.starts_with("You have a desk") == ends_with_desk
      for i in 1..mails.size { expect mails[i].at - mails[i - 1].at >= 5m.ms() }
    }
  })
}

// ## Outages, and the log

// The queues and the timed changes only write to the log when something is wrong.
fn warnings(since: Checkpoint) -> List<Text> {
  since.log_lines().filter(line => line.contains("jobs:"))
}

// Flo takes back the desk that Cy was borrowing.
fn displace_cy(office: Office, date: Date) {
  book_all([copy office.ann, copy office.bo, copy office.cy, copy office.ed], date)
  expect book_any(office.flo, date) is :reclaim
}

test "while the relay works, the log warns of nothing, even while a mail waits" {
  play(() => {
    (office, since) = (new_office(4, [2, 2]), checkpoint())
    displace_cy(office, march(18))
    wait(1m)
    expect since.outgoing_calls("MAIL cy@example.com").size == 1
    cancel_booking(office.flo, march(18))
    wait(5m - 1s)
    expect since.outgoing_calls("MAIL cy@example.com").size == 1
    wait(2s)
    expect since.outgoing_calls("MAIL cy@example.com").size == 2
    wait(54m)
    expect warnings(since) == []
  })
}

test "a mail outlasts four days without a relay, unless its day is over" {
  play(() => {
    (office, since) = (new_office(4, [2, 2]), checkpoint())
    set_peer("smtp", :down)
    for date in [march(3), march(18)] { displace_cy(office, date) }
    wait(96h)
    expect since.was_logged("the relay isn't accepting mail")
    set_peer("smtp", :ok)
    wait(1h)
    expect mails_to("cy", since) == ["You no longer have a desk on Thursday, March 18"]
  })
}

type DaysAhead = Int where 1 <= it <= 27
type OutageDays = Int where 0 <= it <= 30

test "a mail outlasts an outage of any length, until its day is over" (
  ahead: DaysAhead,
  outage: OutageDays,
  is_held_back: Bool,
  restarts: Bool,
) {
  set_time_limit(5m)
  play(() => {
    Office { manager, ann, bo, ed, .. } = new_office(2, [1, 1])
    reschedule(manager, wanted => { wanted.open_days = [1, 2, 3, 4, 5, 6, 7] })
    date = march(1 + ahead)
    book_all([ann, bo], date)
    if is_held_back {
      book_any(ed, date)
      wait(10s)
      cancel_booking(ed, date)
    }

    since = checkpoint()
    set_peer("smtp", :down)
    book_any(ed, date)
    wait(24h * outage + 10m, jumps: 20)
    expect not warnings(since).is_empty()
    if restarts {
      kill()
      start([])
    }

    set_peer("smtp", :ok, optional: true)
    wait(1h, jumps: 20)
    mails = since.outgoing_calls("MAIL")
    expect mails.size == Int(outage <= ahead)
    expect mails.all(sent => sent.body.starts_with("You no longer have a desk"))

    // Nothing is left in the queue to go on warning of.
    afterward = checkpoint()
    wait(1h, jumps: 20)
    expect warnings(afterward) == []
  })
}

test "an address that the relay refuses is given up on" {
  play(() => {
    (ed, since) = (full_office().ed, checkpoint())
    set_peer("smtp", :status(550))
    book_any(ed, tuesday)
    wait(10s)
    set_peer("smtp", :ok)
    wait(1h)
    expect since.was_logged("the mail was refused") and since.outgoing_calls("MAIL").is_empty()
  })
}

// ## Closed days

type Who = Int where 0 <= it <= 3
type Event = flip_holiday | flip_weekday | book_or_cancel(Who) | set_shares(Bool) | pause(Minutes)

// What someone needs to know before they set out.
type Outlook = closed | desk | no_desk

// An outlook, and when it began. It's none while the person has no booking.
data Spell { from: Int, outlook: Outlook? }

fn outlook_in(mail_text: Str) -> Outlook {
  if mail_text.contains("is closed") { return :closed }
  if mail_text.lower_ascii().contains("you have a desk") { :desk } else { :no_desk }
}

fn outlook_for(person: TestClient, is_closed: Bool) -> Outlook? {
  match try standing_on(person, tuesday) {
    _ if is_closed => :closed
    :waiting(_) => :no_desk
    else => :desk
  }
}

test "people are mailed just when their outlook changes, and each mail is true when it's sent" (
  events: [Event; 10],
) {
  set_time_limit(5m)
  play(() => {
    (Office { manager, ann, bo, cy, ed, .. }, since) = (crowded_office(), checkpoint())
    people = [ann, bo, cy, ed]
    var is_holiday = false, opens_tuesdays = true
    var histories = people.map(person => List.filled(1, Spell {
      from: now(),
      outlook: outlook_for(person, false),
    }))

    for event in events {
      began = now()
      match event {
        :flip_holiday => {
          is_holiday = not is_holiday
          if is_holiday { set_holidays(manager, [tuesday]) } else { set_holidays(manager, []) }
        }
        :flip_weekday => {
          opens_tuesdays = not opens_tuesdays
          reschedule(manager, wanted => {
            wanted.open_days = [if opens_tuesdays { 2 } else { 3 }]
          })
        }
        :book_or_cancel(who) => if standing_on(people[who], tuesday) is not none {
          cancel_booking(people[who], tuesday)
        } else if opens_tuesdays and not is_holiday {
          book_any(people[who], tuesday)
        }
        :set_shares(has_two) => divide(manager, 1 + Int(has_two), [1, Int(has_two)])
        :pause(minutes) => wait(1m * minutes)
      }

      for who, person in people {
        outlook = outlook_for(person, is_holiday or not opens_tuesdays)
        if histories[who].last()?.outlook != outlook {
          histories[who].push(Spell { from: began, outlook })
        }
      }

      wait(2s)
    }

    wait(6m)
    expect warnings(since) == []
    for who, name in ["ann", "bo", "cy", "ed"] {
      check_mails(since.outgoing_calls("MAIL {name}@example.com"), histories[who])
    }
  })
}

fn check_mails(mails: [OutgoingCall], history: [Spell]) {
  for i, sent in mails {
    expect history.last_where(spell => spell.from <= sent.at)?.outlook == outlook_in(sent.body)
    if i > 0 { expect sent.at - mails[i - 1].at >= 5m.ms() }
  }

  // Booking or canceling is no news to whoever did it.
  var news_times = List<Int>()
  for i in 1..history.size {
    if history[i - 1].outlook is none or history[i].outlook is none { continue }
    news_times.push(history[i].from)
    if i == history.size - 1 {
      expect mails.last() is some(sent) and 0 <= sent.at - history[i].from <= (5m + 1s).ms()
    }
  }

  for i, sent in mails {
    expect news_times.any(from => from <= sent.at and (i == 0 or from > mails[i - 1].at))
  }
}
