// Where a manager sees whether the shares fit what the teams book.
import icons { Icon }
import locale
import extra/data_table
import widgets/tabs
import ../../src/usage { Period, Report, TeamUse }
import ./layout { Shell }
import ./usage_chart { UsageChart }
import ./wording

view UsageScreen(edit period: Period = :four_weeks) at "/usage" in Shell {
  live report = await Server.usage.report(@period)

  <title>"Usage"</title>
  <main class="flow">
    <header>
      <hgroup>
        <h1>"Usage"</h1>
        <p>"What each team has booked, against its share."</p>
      </hgroup>
      <a class="button" href="/office">"Change the shares"</a>
    </header>
    <tabs.Tabs
      id="periods"
      aria-label="Period"
      items={Period.all}
      selected={@period}
      on.select={@period = value}
    >
      view label(choice) { {period_name(choice)} }
    </tabs.Tabs>
    <tabs.Panel id="periods" class="stack" style.--gap="2rem">
      if @report.dates.is_empty() {
        <p class="empty">"There are no bookings in this period yet."</p>
      } else {
        <div class="columns">
          <Borrowers teams={@report.teams}/>
          <Lenders teams={@report.teams}/>
        </div>
        <UsageChart report={@report}/>
        <Totals report={@report}/>
      }
    </tabs.Panel>
  </main>
}

table period_name(period: Period) -> Str {
  :two_weeks    => "Last 2 weeks"
  :four_weeks   => "4 weeks"
  :twelve_weeks => "12 weeks"
  :days_ahead   => "Booked ahead"
}

view Borrowers(teams: [TeamUse]) {
  live listed = teams.filter(team => team.keeps_borrowing).sorted_by(team => -team.borrowed)

  <div class="card stack habit borrowed">
    <h2 class="standing"><Icon name={icons.trending_up}/>"Keep borrowing"</h2>
    <ul class="list">
      for team in @listed {
        <HabitRow
          name={team.name}
          desks={team.borrowed}
          days={team.days_over}
          out_of={team.days.size}
        />
      }
      if @listed.is_empty() { <li class="muted">"No team borrows regularly."</li> }
    </ul>
  </div>
}

view Lenders(teams: [TeamUse]) {
  live listed = teams.filter(team => team.keeps_leaving_empty).sorted_by(team => -team.unused)

  <div class="card stack habit unused">
    <h2 class="standing"><Icon name={icons.trending_down}/>"Keep leaving desks empty"</h2>
    <ul class="list">
      for team in @listed {
        <HabitRow
          name={team.name}
          desks={team.unused}
          days={team.days_under}
          out_of={team.days.size}
        />
      }
      if @listed.is_empty() {
        <li class="muted">"No team leaves desks empty regularly."</li>
      }
    </ul>
  </div>
}

view HabitRow(name: Str, desks: Int, days: Int, out_of: Int) {
  <li>
    <div><strong>{name}</strong></div>
    <span>"On {days} of {out_of} days, {wording.desks(desks)} in all"</span>
  </li>
}

view Totals(report: Report) {
  live columns = [
    data_table.column("name", "Team"),
    data_table.column("share", "Share now"),
    data_table.column("average_wanted", "Bookings a day"),
    data_table.column("days_over", "Days over"),
    data_table.column("borrowed", "Desks borrowed"),
    data_table.column("days_under", "Days under"),
    data_table.column("unused", "Desks unused"),
    data_table.column("waiting", "Left waiting"),
  ]
  live table =
    data_table.table(report.teams, team => "{team.id}", @columns, default_sort: "-borrowed")

  <div class="stack">
    <h2>"Totals for {report.dates.size.with_noun("day", "days")}"</h2>
    <data_table.Table table={@table} label="Totals">
      view cell(team, field) {
        match field {
          "average_wanted" => "{locale.number(team.average_wanted, decimals: 1)}"
          else => "{@table.cell_text(team, field)}"
        }
      }
    </data_table.Table>
    if @table.page_count > 1 { <data_table.Footer table={@table}/> }
  </div>
}
