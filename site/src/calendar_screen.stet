// The first screen has a card for each day that can be booked.
import icons { Icon }
import locale
import time { Date }
import ../../src/account
import ../../src/calendar { Calendar, DaySummary }
import ../../src/notices
import ./booking_buttons { BookingButton, StandingLabel, tint }
import ./layout { Shell }
import ./notice_list { NoticeList }
import ./wording

view CalendarScreen() at "/" in Shell {
  live me = await Server.account.me()
  live upcoming = await Server.calendar.upcoming()
  live news = await Server.notices.mine()
  live cutoff = "{locale.time(@upcoming.schedule.cutoff)} ({@upcoming.schedule.zone})"
  live weekdays = weekdays_to_show(@upcoming)
  live days = @upcoming.days.filter(day => @weekdays.has(day.date.weekday()))
  live mondays = Set.of(@days.map(day => day.date.monday()))

  <title>"Book a desk"</title>
  <main class="flow">
    <header>
      <hgroup>
        <h1>"Book a desk"</h1>
        <p>"Your team's share is guaranteed until {@cutoff} on the day before."</p>
      </hgroup>
      <ul class="legend">
        <li class="in-share">"In a share"</li>
        <li class="borrowed">"Borrowed"</li>
        <li>"Free"</li>
      </ul>
    </header>
    <NoticeList shown={@news}/>
    if @me.team is none {
      <p class="alert">
        <span>
          "To book for yourself, "
          <a href="/office">"divide the desks"</a>
          " and then "
          <a href="/people">"join a team"</a> "."
        </span>
      </p>
    }
    for monday in @mondays key "{monday}" {
      <div class="stack week-group">
        <h2>{week_name(monday, @upcoming.today)}</h2>
        <ul class="week" style.--days={@weekdays.size}>
          if monday == @upcoming.today.monday() {
            for weekday in @weekdays if weekday < @upcoming.today.weekday() {
              <li class="gone" aria-hidden="true">{locale.weekday_name(weekday, short: true)}</li>
            }
          }
          for day in @days if day.date.monday() == monday {
            <DayCard day={day} is_today={day.date == @upcoming.today}/>
          }
        </ul>
      </div>
    }
  </main>
}

// A weekday that has been closed keeps its column while the reader still has a booking on it.
fn weekdays_to_show(upcoming: Calendar) -> List<Int> {
  [1, 2, 3, 4, 5, 6, 7].filter(weekday => {
    upcoming.days.any(
      day => day.date.weekday() == weekday and (day.is_open or day.position is :booked(_, _))
    )
  })
}

fn week_name(monday: Date, today: Date) -> Text {
  match time.days_between(today.monday(), monday) {
    0 => "This week"
    7 => "Next week"
    else => "Week of {locale.date(monday, :month_and_day)}"
  }
}

view DayCard(day: DaySummary, is_today: Bool) {
  <li class="card day {tint(day)}" class.closed={not day.is_open} tabindex="-1">
    <h3>
      <a href="/days/{day.date}">{wording.short_day(day.date)}<Icon name={icons.chevron_right}/></a>
      if is_today {
        <span class="badge primary">"Today"</span>
      } else if day.is_final and day.is_open {
        <span class="badge" data-tip="The cutoff has passed, so nobody can be displaced.">
          <Icon name={icons.lock}/>"Final"
        </span>
      }
    </h3>
    if day.is_open {
      <div class="bar" aria-hidden="true">
        <span class="in-share" style.flex-grow={day.desks - day.free - day.borrowed}></span>
        <span class="borrowed" style.flex-grow={day.borrowed}></span>
        <span style.flex-grow={day.free}></span>
      </div>
    }
    <div class="figures">
      <p>{wording.availability(day)}</p>
      if day.position is :booked(_, standing) {
        <p><StandingLabel standing={standing}/></p>
      } else if day.is_open and day.my_team is some(team) {
        <p class="muted">
          "{team.name} has {max(0, team.share - team.used)} of its {team.share} left"
        </p>
      }
    </div>
    <BookingButton summary={day}/>
  </li>
}
