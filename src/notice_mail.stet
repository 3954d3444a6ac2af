// Each notice is mailed too, so that nobody travels in for a desk that they've lost.
import error
import json { Json }
import smtp
import time { Date }
import zone
import server/backend { Tx }
import server/jobs
import server/mail
import ./mail_settings { Mailer }
import ./office_time
import ./state { database }

// Mail can go late or out of order, so a job only names the booking, and reads it when it's sent.
data MovedBooking { person_id: Text, date: Date }

MovedBooking is Json { is_saved = true }

data NoticeMails {}

NoticeMails is jobs.Queue {
  name = "notice_mails"
  Value = MovedBooking
}

pub fn queue(edit tx: Tx, person_id: Str, date: Date) {
  NoticeMails {}.add(edit tx, person_id, MovedBooking { person_id, date })
}

// Runs until the server stops. `account_mail.send_links` logs what's wrong with the settings.
pub fn send_queued() {
  (mailer, site_url) = (mail_settings.mailer(), mail_settings.site_url()) catch _ { return }
  NoticeMails {}.run_calls(database, :one_peer, job => send(mailer, site_url, job.value))
}

fn send(mailer: Mailer, site_url: Href, moved: MovedBooking) {
  has_desk = has_desk_now(moved) else return
  member = database.members().get(moved.person_id) else return
  address =
    smtp.Address.parse_international(member.name) else fail jobs.give_up(error.other("bad address"))

  day = zone.format("%A, %B %-d", moved.date.start_of_day())
  (subject, explanation) = if has_desk {
    (
      "You have a desk on {day}",
      "You're off the waiting list. If you no longer need the desk, please give it up.",
    )
  } else {
    (
      "You no longer have a desk on {day}",
      "You're on the waiting list, and we'll write again if you get a desk.",
    )
  }

  link: Href = "{site_url}/days/{moved.date}"
  message = smtp.Mail {
    sender: smtp.Mailbox { name: "Team Desks", address: mailer.sender },
    to: [smtp.Mailbox { name: "", address }],
    subject,
    text: "{subject}. {explanation}\n\n{link}\n",
  }

  jobs.require_sent(mail.try_send_smtp(mailer.relay, "", message))
}

// Returns none if the booking has been canceled, or its day is over.
fn has_desk_now(moved: MovedBooking) -> Bool? {
  db = database.state()
  if moved.date < office_time.today(db.schedule, Clock.now()) { return none }
  booked = try db.days.get(moved.date)
  booked.bookings[try booked.position_of(moved.person_id)].has_desk()
}
