// The words for days and standings that several screens use.
import locale
import time { Date }
import ../../share/schedule { Weekday }
import ../../src/calendar { DaySummary }
import ../../src/standings { Standing }

pub fn short_day(date: Date) -> Text {
  "{locale.date(date, :short_weekday)}, {locale.date(date, :month_and_day)}"
}

pub fn long_day(date: Date) -> Text {
  "{locale.date(date, :weekday)}, {locale.date(date, :month_and_day)}"
}

// As in "Tuesdays and Fridays".
pub fn weekdays(listed: [Weekday]) -> Text {
  locale.list(listed.map(weekday => "{locale.weekday_name(weekday)}s"))
}

pub fn desks(count: Int) -> Text { count.with_noun("desk", "desks") }

pub const booking_kept = "Your booking is kept in case it reopens."

pub fn standing(shown: Standing) -> Text {
  match shown {
    :within_share => "Within your share"
    :borrowing(_) => "Borrowing"
    :waiting(place) => "Waiting, no. {place}"
  }
}

pub fn availability(day: DaySummary) -> Text {
  if not day.is_open { return "Closed" }
  if day.free > 0 { return "{day.free} of {desks(day.desks)} free" }
  if day.waiting > 0 { "Full, {day.waiting} waiting" } else { "Full" }
}
