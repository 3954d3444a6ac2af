// What a notice or a mail says about someone's booking.
import time { Date }
import ../share/schedule { Schedule }
import ./office_time

// Either they've gained or lost a desk, or the schedule has closed or reopened their day.
pub type Cause = move | schedule

pub type News = moved(has_desk: Bool) | closed | reopened(has_desk: Bool)

// This goes by the schedule as it is when they're told, so old news can't promise a desk in an
// office that has since been closed.
pub fn about(hours: Schedule, date: Date, cause: Cause, has_desk: Bool) -> News {
  if not office_time.is_open(hours, date) { return :closed }
  match cause {
    :move => :moved(has_desk)
    :schedule => :reopened(has_desk)
  }
}
