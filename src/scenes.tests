// What the scenes share: the people, the office, what they do and what they're shown. A helper that
// only one feature needs stays with that feature's tests. `play`, in main.tests, runs a scene.
import calls { Edit, ExportCall, Seen }
import test_tabs { BrowserTab, css }
import time { Date }
import server/scenarios {
  Checkpoint, Reply, TestClient, anonymous, as_user, becomes_true, checkpoint, last_as_reply,
  move_clock, wait,
}
import ../share/joining { anyone_may_join }
import ../share/plan { TeamId }
import ../share/schedule { Holiday, Schedule }
import ../share/week_plan { WeekPlan }
import ./account
import ./bookings { OwnBooking }
import ./calendar { Position }
import ./cancellations { OwnCancellation }
import ./day { Offer }
import ./office
import ./people
import ./reset
import ./roles { Role }
import ./roster
import ./samples { design, march, moment, monday, sales, tuesday, week_of }
import ./standings { Standing }

// ## People

// `Server.FILE.NAME(…)` makes the call that the page would. A client's `send` sends it and returns
// the result, or fails as it would on the page. `post_call` returns the whole reply.
pub fn joined(name: Str) -> TestClient {
  if not anyone_may_join { return invited(name).0 }
  since = checkpoint()
  _ = post_join(name, none)
  as_user(name).with_login(post_join(name, mailed_code(name, since)))
}

pub fn post_join(name: Str, code: Text?) -> Reply {
  anonymous().post_call(Server.account.join(name, "{name}@example.com", "a-password", code))
}

// Returns the code in the newest mail to them, which starts with that or with a link that ends in
// it.
pub fn mailed_code(name: Str, since: Checkpoint) -> Text {
  to_them: Text = "MAIL {name.lower_ascii()}@example.com"
  expect becomes_true(20s, () => not since.outgoing_calls(to_them).is_empty())
  line = copy last_as_reply(since.outgoing_calls(to_them)).body.lines()[0]
  Text(line.cut('#').1 else line)
}

// The settings in `play` add a manager, who is `signed_in("admin")`.
pub fn signed_in(name: Str) -> TestClient {
  signing_in = Server.account.sign_in("{name}@example.com", "a-password")
  as_user(name).with_login(anonymous().post_call(signing_in))
}

pub fn sign_in_by_form(tab: BrowserTab, name: Str, password: Str) {
  tab.type("Email", "{name}@example.com")
  tab.type("Password", password)
  tab.click("Sign in")
}

// Returns someone whom the manager has invited, and their account's id.
pub fn invited(name: Str, role: Role = :employee, team_id: TeamId? = none) -> (TestClient, Text) {
  admin = signed_in("admin")
  (invited_by(admin, name, role, team_id), id_of(admin, name))
}

fn invited_by(manager: TestClient, name: Str, role: Role, team_id: TeamId?) -> TestClient {
  since = checkpoint()
  manager.send(Server.people.invite(name, "{name}@example.com", role, team_id))
  anonymous().send(Server.reset.set_password(mailed_code(name, since), "a-password"))
  signed_in(name)
}

pub fn employee(name: Str, team_id: TeamId) -> TestClient { invited(name, team_id: team_id).0 }

pub fn id_of(staff: TestClient, name: Str) -> Text {
  everyone = staff.send(Server.people.list())
  copy (everyone.first_where(it => it.email == "{name}@example.com") else panic("not listed")).id
}

// ## Time

// Waits until the server's clock shows this time in UTC, such as "17:00". `jumps` is as in `wait`.
pub fn wait_until(date: Date, clock_time: Str, jumps: Int? = none) {
  left = Duration.from_ms(moment("{date}T{clock_time}:00Z").ms() - checkpoint().at)
  expect left >= 0ms
  if jumps is some(count) { wait(left, jumps: count) } else { wait(left) }
}

// ## The office

// Ann, Bo and Cy are in Design, and Ed, Flo and Gus are in Sales.
pub data Office {
  manager: TestClient,
  ann: TestClient,
  bo: TestClient,
  cy: TestClient,
  ed: TestClient,
  flo: TestClient,
  gus: TestClient,
}

// It's 10:00 on Monday, and nobody has booked. The office is on UTC, is open from Monday to Friday,
// and has a cutoff of 17:00. `shares` are those of Design and Sales, on every weekday.
pub fn new_office(desks: Int, shares: [Int]) -> Office {
  manager = signed_in("admin")
  divide(manager, desks, shares)
  [ann, bo, cy] =
    ["ann", "bo", "cy"].map(it => invited_by(manager, it, :employee, design)) else never
  [ed, flo, gus] =
    ["ed", "flo", "gus"].map(it => invited_by(manager, it, :employee, sales)) else never

  // A simulation repeats all of this, and tries fewer orders and faults the longer that it takes.
  // So the clock is moved, and the hour isn't waited out.
  move_clock(1h)
  Office { manager, ann, bo, cy, ed, flo, gus }
}

// Each team has one of two desks. On Tuesday Ann has Design's, and Bo is borrowing the other.
pub fn full_office() -> Office {
  full = new_office(2, [1, 1])
  expect book_any(full.ann, tuesday) is :share and book_any(full.bo, tuesday) is :borrow
  full
}

// The same, with Cy waiting too.
pub fn crowded_office() -> Office {
  crowded = full_office()
  expect book_any(crowded.cy, tuesday) is :wait
  crowded
}

// Returns the manager, at 22:00 on Friday, March 26. There have been four desks since March 1, with
// two in each team's share, and Di is in Design too.
pub fn after_four_weeks() -> TestClient {
  Office { ann, bo, cy, ed, flo, gus, .. } = new_office(4, [2, 2])
  (designers, sellers) = ([ann, bo, cy, employee("di", design)], [ed, flo, gus])
  for week in 0..4 {
    bookings = [([1, 2, 2, 2][week], 2), ([4, 4, 3, 3][week], 1), (2, 2), (2, 3)]
    for offset, (by_design, by_sales) in bookings {
      book_all(designers[..by_design] + sellers[..by_sales], march(1 + week * 7 + offset))
    }
  }

  // The Fridays, which nobody booked, are recorded each evening.
  for day in [5, 12, 19, 26] {
    wait_until(march(day), "19:00", jumps: 20)
    wait_until(march(day), "22:00", jumps: 20)
  }

  signed_in("admin")
}

// ## What a manager does

pub fn save_plan(manager: TestClient, wanted: WeekPlan) {
  seen = manager.send(Server.office.current_plan())
  _ = manager.send(Server.office.set_plan(Edit.of(seen, wanted)))
}

pub fn divide(manager: TestClient, desks: Int, shares: [Int]) {
  save_plan(manager, week_of(desks, shares))
}

pub fn reschedule(manager: TestClient, confirmed: List<Date> = [], make_edit: fn(edit Schedule)) {
  seen = manager.send(Server.office.current_schedule())
  var wanted = copy seen
  make_edit(edit wanted)
  _ = manager.send(Server.office.set_schedule(Edit.of(seen, wanted), confirmed))
}

pub fn set_holidays(manager: TestClient, dates: [Date]) {
  holidays = List.filled_by(dates.size, i => Holiday { id: i, date: dates[i] })
  reschedule(manager, wanted => { wanted.holidays = holidays })
}

// `from` is the team that the manager's screen shows them in.
pub fn change_team(manager: TestClient, name: Str, from: TeamId?, to: TeamId) {
  manager.send(Server.people.set_team(id_of(manager, name), Seen.of(from), to))
}

pub fn disable(manager: TestClient, name: Str) {
  manager.send(Server.people.set_disabled(id_of(manager, name), true))
}

// This leaves them signed out, and in no team.
pub fn disable_and_enable(manager: TestClient, name: Str) {
  disable(manager, name)
  manager.send(Server.people.set_disabled(id_of(manager, name), false))
}

// ## What an employee does

// Takes whatever is on offer.
pub fn book_any(person: TestClient, date: Date) -> ignorable Offer {
  person.send(Server.bookings.book(date, :wait))
}

pub fn book_all(people: [TestClient], date: Date) {
  for person in people { book_any(person, date) }
}

// The call that would cancel their booking as it now stands, for a test that sends it later.
pub fn cancel_call(person: TestClient, date: Date) -> ExportCall<()> {
  Server.bookings.cancel(seen_booking(person, date))
}

pub fn cancel_booking(person: TestClient, date: Date) { person.send(cancel_call(person, date)) }

// Cancels their booking, and returns the Undo that their screen then has to offer.
pub fn cancel_with_undo(person: TestClient, date: Date) -> ignorable OwnCancellation {
  cancel_booking(person, date)
  offered_undo(person, date) else panic("no undo is offered")
}

pub fn press_undo(person: TestClient, shown: OwnCancellation) -> ignorable Standing {
  person.send(Server.cancellations.undo(Seen.of(shown)))
}

// ## What people are shown

pub fn position_on(person: TestClient, date: Date) -> Position {
  days = person.send(Server.calendar.upcoming()).days
  days.first_where(summary => summary.date == date)?.position else panic("not in the calendar")
}

pub fn standing_on(person: TestClient, date: Date) -> Standing? {
  if position_on(person, date) is :booked(_, standing) { standing } else { none }
}

pub fn seen_booking(person: TestClient, date: Date) -> Seen<OwnBooking> {
  :booked(booking, _) = position_on(person, date) else panic("they haven't booked")
  Seen.of(booking)
}

pub fn offered_undo(person: TestClient, date: Date) -> OwnCancellation? {
  person.send(Server.roster.of_day(date)).summary.undo
}

pub fn shares_on(person: TestClient, date: Date) -> List<Int> {
  person.send(Server.roster.of_day(date)).teams.map(team => team.share_use.share)
}

// Returns the first sentence of each mail that someone has been sent.
pub fn mails_to(name: Str, since: Checkpoint) -> List<Text> {
  since.outgoing_calls("MAIL {name}@example.com").map(sent => Text(sent.body.cut('.').0))
}

// Returns the lines and the button on the card for a day in March.
pub fn card(tab: BrowserTab, day_of_month: Int) -> List<Text> {
  tab.texts(css(".day:has([href='/days/{march(day_of_month)}']) :is(p, button)"))
}

// Each share that's marked on the shares form, as what it is now and what it was.
pub fn marked(tab: BrowserTab) -> List<Text> {
  var found = List<Text>()
  for number in 1..=tab.count(css(".share-row.team")) {
    for day in "Monday Tuesday Wednesday Thursday Friday Saturday Sunday".words() {
      label = "Share of team {number} on {day}"
      mark = tab.texts(css(".changed:has([aria-label='{label}']) .was")).join("")
      if not mark.is_empty() { found.push("{number} {day}: {tab.value(label)}, {mark}") }
    }
  }

  found
}

// The shares form's lines about the days that will keep their figures.
pub fn kept_days(tab: BrowserTab) -> List<Text> { tab.texts(css(".kept li")) }
