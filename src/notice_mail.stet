// Each notice is mailed too, so that nobody travels in for a desk that they've lost, or to an
// office that's closed.
import error
import json { Json }
import smtp
import time { Date }
import zone
import server/backend { Tx }
import server/jobs
import server/mail
import ./mail_settings { Mailer }
import ./news { Cause, News }
import ./office_time
import ./old_pauses
import ./state { database, MailPause, State }

// The time between mails about one booking. Without it, a colleague who kept reclaiming a desk and
// giving it up could flood the borrower, and one mail could overtake another.
const pause = 5m

// A job to mail someone the news of their booking, whether they've moved or their day has been
// closed or reopened. Mail can go late, so it only names the booking, and reads it when it's sent.
pub data MailJob {
  person_id: Text,
  date: Date,
  timing: old_pauses.Timing = :at_once,  // Only old_pauses.stet reads this.
  cause: Cause = :move,
}

MailJob is Json { is_saved = true }

data NoticeMails {}

NoticeMails is jobs.Queue {
  name = "notice_mails"
  Value = MailJob
}

fn MailJob.owner(self) -> Text { "{@person_id} {@date}" }

// A booking has a job or a pause, but never both, and later news replaces either with a new pause.
pub fn queue(edit db: State, edit tx: Tx, person_id: Str, date: Date, cause: Cause) {
  job = MailJob { person_id, date, cause }
  (owner, paused) = (job.owner(), db.mail_pauses.get((person_id, date)))
  if paused is none and NoticeMails {}.count_for(tx, owner) == 0 {
    return NoticeMails {}.add(edit tx, owner, job)
  }

  // A move mustn't swallow the news of a reopening that hasn't been mailed yet.
  unsent = if paused is some(it) { it.held } else { unsent_cause(tx, owner) }
  held = if unsent is some(:schedule) { Cause.schedule } else { cause }
  NoticeMails {}.remove_for(edit tx, owner)
  start_pause(edit db, edit tx, job, held)
}

// After a rollback, a job may be one that this build can't read, which mustn't stop a booking.
fn unsent_cause(tx: Tx, owner: Str) -> Cause? {
  queued = try (NoticeMails {}.first_for(tx, owner) catch _ { return none })
  if old_pauses.is_pause(queued.value) { return old_pauses.held_by(queued.value) }
  queued.value.cause
}

// Runs until the server stops. `account_mail.send_links` logs what's wrong with the settings.
pub fn send_queued() {
  (mailer, site_url) = (mail_settings.mailer(), mail_settings.site_url()) catch _ { return }
  NoticeMails {}.run(
    database,
    :one_peer,
    queued => run_job(mailer, site_url, queued.value),
    start_pause,
    // No job goes on for good, since there's nothing to send once its day is over.
    options: jobs.Options { give_up: :not_ever },
  )
}

// Returns any news that it hasn't sent, for the pause that follows to hold.
fn run_job(mailer: Mailer, site_url: Href, job: MailJob) -> Cause? {
  if old_pauses.is_pause(job) { return old_pauses.held_by(job) }
  send(mailer, site_url, job)
  none
}

fn start_pause(edit db: State, edit tx: Tx, job: MailJob, held: Cause?) {
  db.mail_pauses.put((job.person_id, job.date), MailPause { ends: tx.now + pause, held })
}

// Runs until the server stops.
pub fn end_pauses() {
  jobs.when_due(database, db => db.mail_pauses.times(it => it.ends), end_pause)
}

fn end_pause(edit db: State, edit tx: Tx, key: (Text, Date)) {
  ended = db.mail_pauses.get(key) else panic("a row that's due is there")
  db.mail_pauses.remove(key)
  job = MailJob { person_id: key.0, date: key.1, cause: ended.held else return }
  NoticeMails {}.add(edit tx, job.owner(), job)
}

fn send(mailer: Mailer, site_url: Href, job: MailJob) {
  latest = news_now(job) else return
  member = database.members().get(job.person_id) else return
  address =
    smtp.Address.parse_international(member.name) else fail jobs.give_up(error.other("bad address"))

  day = zone.format("%A, %B %-d", job.date.start_of_day())
  (subject, explanation) = wording(latest, day)
  link: Href = "{site_url}/days/{job.date}"
  message = smtp.Mail {
    sender: smtp.Mailbox { name: "Team Desks", address: mailer.sender },
    to: [smtp.Mailbox { name: "", address }],
    subject,
    text: "{subject}. {explanation}\n\n{link}\n",
  }

  // This queue never gives up by itself, even on an address that the relay refuses.
  verdict = mail.try_send_smtp(mailer.relay, "", message)
  if verdict is :give_up(reason, _) { fail jobs.give_up(reason) }
  jobs.require_sent(verdict)
}

fn wording(latest: News, day: Str) -> (Text, Text) {
  match latest {
    :moved(true) => (
      "You have a desk on {day}",
      "You're off the waiting list. If you no longer need the desk, please give it up.",
    )
    :moved(false) => (
      "You no longer have a desk on {day}",
      "You're on the waiting list, and we'll write again if you get a desk.",
    )
    :closed => (
      "The office is closed on {day}",
      "Your booking is kept in case it reopens, and we'll write again if it does.",
    )
    :reopened(true) => (
      "The office is open again on {day}, and you have a desk",
      "If you no longer need the desk, please give it up.",
    )
    :reopened(false) => (
      "The office is open again on {day}, and you're on the waiting list",
      "We'll write again if you get a desk.",
    )
  }
}

// Returns none if the booking has been canceled, or its day is over.
fn news_now(job: MailJob) -> News? {
  db = database.state()
  if job.date < office_time.today(db.schedule, Clock.now()) { return none }
  booked = try db.days.get(job.date)
  booking = booked.bookings[try booked.position_of(job.person_id)]
  news.about(db.schedule, job.date, job.cause, booking.has_desk())
}
