// When the office is open, and when each day's desks become final.
import json { Json }
import time { Date, TimeOfDay }

// From 1 for Monday to 7 for Sunday.
pub type Weekday = Int where 1 <= it <= 7

pub const weekdays: [Weekday; 7] = [1, 2, 3, 4, 5, 6, 7]

pub type OpenDays = List<Weekday> where 1 <= it.size <= 7, "Choose at least one day."

pub data Holiday { key id: Int, date: Date }

// `cutoff` is what the office's clocks show on the day before, and `zone` is where those are.
pub data Schedule {
  cutoff: TimeOfDay = TimeOfDay { hour: 17, minute: 0, second: 0, ms: 0 },
  zone: Text = "UTC",
  open_days: OpenDays = [1, 2, 3, 4, 5],
  holidays: List<Holiday> = [],
}

pub Schedule is Json

// The code that a schedule is refused with if it would make a day final that wasn't confirmed.
pub const unconfirmed = "unconfirmed"
