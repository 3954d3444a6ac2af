// Earlier builds kept a pause between mails as a job in the queue, where today's is a MailPause
// row. Nothing makes such a job any more, but an upgrade may find some. Each sends nothing, and
// becomes a MailPause that holds the same news.
import ./news { Cause }
import ./notice_mail { MailJob }

// All of today's jobs are `at_once`. One that's `after_pause` had news to send when its pause
// ended, and one that's `only_pause` followed a mail, whose cause it still has.
pub type Timing = at_once | after_pause | only_pause

pub fn is_pause(job: MailJob) -> Bool { job.timing is not :at_once }

pub fn held_by(pause: MailJob) -> Cause? {
  if pause.timing is :after_pause { pause.cause } else { none }
}
