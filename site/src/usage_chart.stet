// Each team's days, as bars above its share for what it borrowed, and below for what it left.
import locale
import time { Date }
import ../../src/usage { DayUse, Report }
import ./wording

pub view UsageChart(report: Report) {
  // All the teams have one scale, so that their bars can be compared.
  live tallest = max(
    1,
    report.teams.flat_map(team => team.days.map(day => day.borrowed + day.unused)).max() else 0,
  )

  <div class="stack">
    <div class="row">
      <h2>"Day by day"</h2>
      <ul class="legend end">
        <li class="borrowed">"Borrowed"</li>
        <li class="unused">"Unused"</li>
      </ul>
    </div>
    <div class="chart">
      for team in report.teams {
        <h3>{team.name}</h3>
        <div class="days">
          for date in report.dates key "{date}" {
            if team.days.first_where(day => day.date == date) is some(day) {
              <DayBars team={team.name} day={day} tallest={@tallest}/>
            } else {
              <span></span>
            }
          }
        </div>
      }
      <Axis dates={report.dates}/>
    </div>
  </div>
}

view DayBars(team: Str, day: DayUse, tallest: Int) {
  live label = "{team}, {wording.short_day(day.date)}: {day.used} in, with a share of {day.share}"

  <a href="/days/{day.date}" aria-label={@label} data-tip={@label}>
    <span class="borrowed" style.height="{day.borrowed * 100 / tallest}%"></span>
    <span class="unused" style.height="{day.unused * 100 / tallest}%"></span>
  </a>
}

// Beyond this many days there's no room for each one's letter.
const max_lettered_days = 28

view Axis(dates: [Date]) {
  if dates.size <= max_lettered_days {
    <div class="axis letters muted" aria-hidden="true">
      for date in dates key "{date}" {
        <small>{locale.date(date, :short_weekday).first_bytes(1)}</small>
      }
    </div>
  }
  <div class="axis muted">
    if dates.first() is some(first) { <span>{wording.short_day(first)}</span> }
    if dates.size > 1 and dates.last() is some(last) { <span>{wording.short_day(last)}</span> }
  </div>
}
