// Each team's present share of each weekday, beside what it books on average.
import locale
import extra/data_table
import ../../src/usage { Report, WeekdayUse }

pub view WeekdayTable(report: Report) {
  live weekday_columns = report.weekdays.map(weekday => {
    name = locale.weekday_name(weekday)
    data_table.column("{weekday}", name, numeric: true, has_data: false)
  })

  live columns = [data_table.column("name", "Team")] + @weekday_columns
  live table = data_table.table(report.teams, team => "{team.id}", @columns)

  <div class="stack by-weekday">
    <hgroup>
      <h2>"By weekday"</h2>
      <p>"Each team's share now, and its average bookings, including those left waiting."</p>
    </hgroup>
    <data_table.Table table={@table} label="By weekday">
      view cell(team, field) {
        if team.by_weekday.first_where(it => "{it.weekday}" == field) is some(usage) {
          <ShareAndAverage usage={usage}/>
        } else {
          "{@table.cell_text(team, field)}"
        }
      }
    </data_table.Table>
    if @table.page_count > 1 { <data_table.Footer table={@table}/> }
  </div>
}

view ShareAndAverage(usage: WeekdayUse) {
  <div class="figures">
    <span class="share muted">"Share of {usage.share}"</span>
    if usage.days > 0 {
      average = F64(usage.bookings) / F64(usage.days)
      <span class="average">"{locale.number(average, decimals: 1)} booked"</span>
    }
  </div>
}
