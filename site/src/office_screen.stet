// Where a manager sets up the office.
import ../../src/office
import ./layout { Shell }
import ./plan_form { PlanForm }
import ./schedule_form { ScheduleForm }

view OfficeScreen() at "/office" in Shell {
  live plan = await Server.office.current_plan()
  live schedule = await Server.office.current_schedule()

  <title>"Office"</title>
  <main class="flow">
    <h1>"Office"</h1>
    <PlanForm saved={@plan} open_days={@schedule.open_days}/>
    <ScheduleForm saved={@schedule}/>
  </main>
}
