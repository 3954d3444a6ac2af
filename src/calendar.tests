import calls { Seen }
import server/scenarios { TestClient }
import ./bookings { tuesday }

pub fn position_on(person: TestClient, date: Date = tuesday) -> Position {
  days = person.send(Server.calendar.upcoming()).days
  days.first_where(summary => summary.date == date)?.position else panic("not in the calendar")
}

pub fn standing_on(person: TestClient, date: Date = tuesday) -> Standing? {
  if position_on(person, date) is :booked(_, standing) { standing } else { none }
}

pub fn seen_booking(person: TestClient, date: Date = tuesday) -> Seen<OwnBooking> {
  :booked(booking, _) = position_on(person, date) else panic("they haven't booked")
  Seen.of(booking)
}
