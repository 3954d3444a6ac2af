// The first screen has a card for each day that can be booked.
import icons { Icon }
import locale
import time { Date }
import ../../share/schedule { Weekday, weekdays }
import ../../src/account
import ../../src/calendar { Calendar, DaySummary }
import ../../src/notices
import ./booking_buttons { BookingButton, StandingLabel, tint }
import ./layout { Shell }
import ./notice_list { NoticeList }
import ./wording

view CalendarScreen() at "/" in Shell {
  live me = await Server.account.me()
  live upcoming = await Server.calendar.upcoming()
  live news = await Server.notices.mine()
  live cutoff = "{locale.time(@upcoming.schedule.cutoff)} ({@upcoming.schedule.zone})"

  <title>"Book a desk"</title>
  <main class="flow">
    if @me.team is none and @upcoming.days.all(day => day.desks == 0) {
      <NewOffice/>
    } else {
      <header>
        <hgroup>
          <h1>"Book a desk"</h1>
          <p>"Your team's share is guaranteed if you book before {@cutoff} on the day before."</p>
        </hgroup>
        <ul class="legend">
          <li class="in-share">"In a share"</li>
          <li class="borrowed">"Borrowed"</li>
          <li>"Free"</li>
        </ul>
      </header>
      <NoticeList shown={@news}/>
      if @me.team is none {
        <div class="alert">
          <p>"To book for yourself, " <a href="/people">"join a team"</a> "."</p>
        </div>
      }
      <Weeks upcoming={@upcoming}/>
    }
  </main>
}

// Only a manager gets this far without a team.
view NewOffice() {
  <div class="empty">
    <Icon name={icons.building_2}/>
    <h1>"Set up your office"</h1>
    <p>
      "Say how many desks there are, give each team its share of each weekday, and choose a cutoff. Then invite people into their teams."
    </p>
    <a class="button primary" href="/office">"Divide the desks"</a>
  </div>
}

view Weeks(upcoming: Calendar) {
  live today = upcoming.today
  live columns = weekdays_to_show(upcoming)
  live days = upcoming.days.filter(day => @columns.has(day.date.weekday()))
  live mondays = Set.of(@days.map(day => day.date.monday()))

  for monday in @mondays key "{monday}" {
    <div class="stack week-group">
      <h2>{week_name(monday, @today)}</h2>
      <ul class="week" style.--days={@columns.size}>
        for weekday in @columns if monday == @today.monday() and weekday < @today.weekday() {
          <li class="gone" aria-hidden="true">{locale.weekday_name(weekday, short: true)}</li>
        }
        for day in @days if day.date.monday() == monday {
          <DayCard day={day} is_today={day.date == @today}/>
        }
      </ul>
    </div>
  }
}

// A weekday that has been closed keeps its column while the reader still has a booking on it.
fn weekdays_to_show(upcoming: Calendar) -> List<Weekday> {
  weekdays.filter(weekday => {
    upcoming.days.any(
      day => day.date.weekday() == weekday and (day.is_open or day.position is :booked(_, _))
    )
  })
}

fn week_name(monday: Date, today: Date) -> Text {
  match time.days_between(today.monday(), monday) {
    0 => "This week"
    7 => "Next week"
    else => "Week of {locale.date(monday, :month_and_day)}"
  }
}

view DayCard(day: DaySummary, is_today: Bool) {
  <li class="card day {tint(day)}" class.closed={not day.is_open} tabindex="-1">
    <h3>
      <a href="/days/{day.date}">{wording.short_day(day.date)}<Icon name={icons.chevron_right}/></a>
      if is_today {
        <span class="badge primary">"Today"</span>
      } else if day.is_final and day.is_open {
        <span class="badge" data-tip="The cutoff has passed, so nobody can be displaced.">
          <Icon name={icons.lock}/>"Final"
        </span>
      }
    </h3>
    if day.is_open {
      <div class="bar" aria-hidden="true">
        <span class="in-share" style.flex-grow={day.desks - day.free - day.borrowed}></span>
        <span class="borrowed" style.flex-grow={day.borrowed}></span>
        <span style.flex-grow={day.free}></span>
      </div>
    }
    <div class="figures">
      <p>{wording.availability(day)}</p>
      if day.is_on_hold {
        <p>{wording.booking_kept}</p>
      } else if day.position is :booked(_, standing) {
        <p><StandingLabel standing={standing}/></p>
      }
      if day.is_open and day.my_team is some(team) {
        if team.share == 0 {
          <p class="muted">"{team.name} has no share that day"</p>
        } else if day.position is not :booked(_, _) {
          <p class="muted">
            "{team.name} has {max(0, team.share - team.used)} of its {team.share} left"
          </p>
        }
      }
    </div>
    <BookingButton summary={day}/>
  </li>
}
