// Dates and times by the office's clocks, wherever the server and the reader are.
import time { Date }
import tzdata
import zone { LocalTime, Zone }
import ../share/schedule { Schedule }

// People can book this many weeks, counting the present one.
pub const bookable_weeks = 4

pub fn is_zone(name: Str) -> Bool { tzdata.load(name) is not none }

fn zone_of(hours: Schedule) -> Zone {
  tzdata.load(hours.zone) else panic("only a known zone is saved")
}

pub fn today(hours: Schedule, now: Moment) -> Date { zone_of(hours).to_local(now).date }

pub fn hour(hours: Schedule, now: Moment) -> Int { zone_of(hours).to_local(now).time.hour }

pub fn add_days(date: Date, count: Int) -> Date {
  date.plus_days(count) else panic("only dates near today are used")
}

pub fn last_bookable(on: Date) -> Date { add_days(on.monday(), bookable_weeks * 7 - 1) }

// The dates that can be booked on this one, if they're open.
pub fn bookable_dates(on: Date) -> List<Date> { on.through(last_bookable(on)) }

pub fn is_open(hours: Schedule, date: Date) -> Bool {
  hours.open_days.has(date.weekday()) and not hours.holidays.any(holiday => holiday.date == date)
}

// If the clocks change at the cutoff, it's the later of the two moments that it could be, so that
// nobody has less time than they expected.
pub fn cutoff_for(hours: Schedule, date: Date) -> Moment {
  match zone_of(hours).to_moment(LocalTime { date: add_days(date, -1), time: hours.cutoff }) {
    :unique(moment) | :ambiguous(_, moment) | :skipped(_, moment) => moment
  }
}
